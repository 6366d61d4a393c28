// Markets for other modules' tests.
import random
import ./market { Applicant, ApplicantId, District, Market, Ranking, School, SchoolId }
import ./market_file

// A market of one to three districts, with seats to spare as a rule.
pub fn random_market(seed: Int, applicant_count: Size, school_count: Size) -> Market {
  var rng = random.new(seed)
  district_count = rng.between(1, 3)
  draw_market(edit rng, district_count, applicant_count, school_count, applicant_count / 2)
}

// A market of up to 12 districts, 24 applicants and 8 schools, with about as many seats as
// applicants, so that many of them are displaced.
pub fn crowded_market(seed: Int) -> Market {
  var rng = random.new(seed)
  district_count = rng.between(1, 12)
  applicant_count = rng.between(1, 24)
  school_count = rng.between(1, 8)
  most_seats = 2 * applicant_count / school_count
  draw_market(edit rng, district_count, applicant_count, school_count, most_seats)
}

// One applicant too many for a ring of schools. Each rejection leads to the next, so only one
// notice can be on its way at a time, and a round is as long as its choices allow.
pub fn chain_market(length: Size) -> Market {
  var text = "district extra\napplicant a{length}: s0\n"
  for i in 0..length {
    displacer = if i == 0 { "a{length - 1} a{length}" } else { "a{i - 1}" }
    text.add("district d{i}\nschool s{i} 1: {displacer} a{i}\n")
    text.add("applicant a{i}: s{i} s{(i + 1) % length}\n")
  }

  market_file.parse(text)
}

// One applicant, in the first district, who tries schools with no seats all over the market. Their
// list is on a line that begins with `start`, such as "late ann:".
pub fn long_list_market(start: Str, length: Size, district_count: Size) -> Market {
  var text = "district d0\n{start} {List.filled_by(length, i => "s{i}").join(" ")}\n"
  for district in 0..district_count {
    if district > 0 { text.add("district d{district}\n") }
    for i in district..length by district_count { text.add("school s{i} 0:\n") }
  }

  market_file.parse(text)
}

// The same market, with about one applicant in five late and one in five withdrawing. If it has any
// applicants, it has a second round.
pub fn with_late_and_leaving(market: Market, seed: Int) -> Market {
  var rng = random.new(seed)
  loop {
    var districts = market.districts
    for edit members in districts {
      for edit applicant in members.applicants {
        applicant.attendance = match rng.below(5) {
          0 => :late
          1 => :withdraws
          else => :stays
        }
      }
    }

    drawn = Market(districts)
    if drawn.has_second_round or drawn.districts.all(members => members.applicants.is_empty()) {
      return drawn
    }
  }
}

// The same market, in which about half of those who stay have changed their lists. A new list owes
// nothing to the old one, and can have any length.
pub fn with_new_lists(market: Market, seed: Int) -> Market {
  var rng = random.new(seed), districts = market.districts, schools = List<SchoolId>()
  for district, members in market.districts {
    for number in 0..members.schools.size { schools.push(SchoolId { district, number }) }
  }

  for edit members in districts {
    for edit applicant in members.applicants {
      if applicant.attendance is :stays and rng.below(2) == 0 {
        rng.shuffle(edit schools)
        length = rng.between(0, schools.size)
        list = Ranking.of(copy schools[..length]) else panic("each is listed once")
        applicant.new_choices = Frozen.of(list)
      }
    }
  }

  Market(districts)
}

// The same market, with withdrawals, late applicants and changed lists.
pub fn with_everything(market: Market, seed: Int) -> Market {
  with_new_lists(with_late_and_leaving(market, seed), seed + 1)
}

// Some districts are empty, some schools have no seats, and most rankings leave someone out.
fn draw_market(
  edit rng: random.Rng,
  district_count: Size,
  applicant_count: Size,
  school_count: Size,
  most_seats: Size,
) -> Market {
  applicants = scatter(edit rng, applicant_count, district_count)
    .map(((district, number)) => ApplicantId { district, number })
  schools = scatter(edit rng, school_count, district_count)
    .map(((district, number)) => SchoolId { district, number })

  var districts =
    List.filled_by(district_count, i => District { name: "d{i}", applicants: [], schools: [] })
  for i, id in applicants {
    choices = random_ranking(edit rng, schools)
    districts[id.district].applicants.push(Applicant { name: "a{i}", choices })
  }

  for i, id in schools {
    seats = if rng.below(10) == 0 { 0 } else { rng.between(1, max(1, most_seats)) }
    ranking = random_ranking(edit rng, applicants)
    districts[id.district].schools.push(School { name: "s{i}", seats, ranking })
  }

  Market(districts)
}

// Puts each of `count` members in some district, and returns their districts and numbers.
fn scatter(edit rng: random.Rng, count: Size, district_count: Size) -> List<(Size, Size)> {
  var members = List<(Size, Size)>()
  for _ in 0..count {
    district = rng.below(district_count)
    members.push((district, members.count(member => member.0 == district)))
  }

  members
}

fn random_ranking<T: Key + Copy>(edit rng: random.Rng, everyone: [T]) -> Ranking<T> {
  var order = everyone.filter(_ => rng.below(8) > 0)
  rng.shuffle(edit order)
  Ranking.of(order) else panic("everyone is listed once")
}

// The market as a file. A district's schools and applicants come in a mixed order.
pub fn file_text(market: Market) -> Text {
  var text = ""
  for members in market.districts {
    text.add("district {members.name}\n")
    for number in 0..max(members.applicants.size, members.schools.size) {
      if members.applicants.get(number) is some(applicant) {
        names = applicant.choices.order.map(id => copy market.school(id).name)
        word = if applicant.attendance is :late { "late" } else { "applicant" }
        text.add("{word} {applicant.name}: {names.join(" ")}\n")
        if applicant.attendance is :withdraws { text.add("withdraw {applicant.name}\n") }
        if applicant.new_choices is some(list) {
          new_names = list.order.map(id => copy market.school(id).name)
          text.add("change {applicant.name}: {new_names.join(" ")}\n")
        }
      }

      if members.schools.get(number) is some(school) {
        names = school.ranking.order.map(id => copy market.applicant(id).name)
        text.add("school {school.name} {school.seats}: {names.join(" ")}\n")
      }
    }
  }

  text
}
