type Number = Int where 0 <= it <= 5
type Seats = Int where 0 <= it <= 3

fn id(number: Size) -> ApplicantId { ApplicantId { district: 0, number } }

// The school likes the lowest numbers best, and doesn't rank number 5.
fn intake_with(seats: Size) -> Intake {
  ranking = Ranking.of(List.filled_by(5, number => id(number))) else panic("they all differ")
  Intake.new(School { name: "oak", seats, ranking })
}

test "a better applicant displaces the worst, whose stale application can't bring them back" {
  var intake = intake_with(2)
  expect intake.consider(id(3)) is none
  expect intake.consider(id(5)) == id(5)
  expect intake.consider(id(1)) is none
  expect intake.consider(id(4)) == id(4)
  expect intake.consider(id(0)) == id(3)
  expect intake.consider(id(3)) is none
  expect intake.roster() == [id(0), id(1)]
}

test "it holds the best who applied, and rejects each of the others once" (
  seats: Seats,
  numbers: List<Number>,
) {
  var intake = intake_with(seats), rejected = List<Int>()
  for number in numbers {
    if intake.consider(id(number)) is some(applicant) { rejected.push(applicant.number) }
  }

  applied = Set.of(numbers).keys().sorted()
  best = copy applied.filter(number => number != 5).first_items(seats)
  expect intake.roster() == best.map(number => id(number)) and intake.filled == best.size
  expect rejected.sorted() == applied.filter(number => not best.has(number))
}
