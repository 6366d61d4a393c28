import ./market_file
import ./samples

fn school_names(text: Str) -> List<Text> {
  parsed = market_file.parse(text)
  solve(parsed)[0].map(seat => if seat is some(id) { copy parsed.school(id).name } else { "-" })
}

test "of two stable placements, the applicants get the one that they like better" {
  text = """
    district north
    applicant ann: oak elm
    applicant bo: elm oak
    school oak 1: bo ann
    school elm 1: ann bo
    """
  expect school_names(text) == ["oak", "elm"]
}

test "a seat stays empty rather than go to someone who wasn't ranked" {
  text = """
    district north
    applicant ann: oak
    applicant bo: elm
    school oak 2: bo
    school elm 0: bo
    """
  expect school_names(text) == ["-", "-"]
}

// The rest of this file checks the spec's own words, by trying every possible placement.

fn applicant_ids(market: Market) -> List<ApplicantId> {
  var ids = List<ApplicantId>()
  for district, members in market.districts {
    for number in 0..members.applicants.size { ids.push(ApplicantId { district, number }) }
  }

  ids
}

// Every way to give each applicant one of their choices or none, in the order of `applicant_ids`.
fn every_assignment(market: Market) -> List<List<SchoolId?>> {
  var assignments: List<List<SchoolId?>> = [[]]
  for id in applicant_ids(market) {
    var options: List<SchoolId?> = [none]
    for school in market.applicant(id).choices.order { options.push(school) }
    assignments = assignments.flat_map(start => options.map(option => start + [option]))
  }

  assignments
}

// Lower is better, and having no seat is worst.
fn choice_number(market: Market, id: ApplicantId, seat: SchoolId?) -> Int {
  choices = market.applicant(id).choices.order
  choices.find_where(school => seat == school) else choices.size
}

fn is_stable(market: Market, seats: [SchoolId?]) -> Bool {
  ids = applicant_ids(market)
  for i, id in ids {
    for choice, wanted in market.applicant(id).choices.order {
      school = market.school(wanted)
      is_pupil =
        school.ranking.order.map(other => seats[ids.find(other) else panic("an id")] == wanted)
      rank = school.ranking.order.find(id)
      pupil_count = seats.count(seat => seat == wanted)
      if seats[i] == wanted and (rank is none or pupil_count > school.seats) { return false }
      if choice < choice_number(market, id, seats[i]) and rank is some(at) {
        if pupil_count < school.seats or is_pupil[at..].has(true) { return false }
      }
    }
  }

  true
}

test "the placement is stable, and no stable one is better for anyone" {
  var markets_with_a_choice = 0
  for seed in 0..400 {
    market = samples.random_market(seed, 4, 3)
    found = solve(market).flat_map(seats => copy seats)
    stable = every_assignment(market).filter(seats => is_stable(market, seats))
    expect stable.has(found)
    if stable.size > 1 { markets_with_a_choice += 1 }
    for other in stable {
      for i, id in applicant_ids(market) {
        expect choice_number(market, id, found[i]) <= choice_number(market, id, other[i])
      }
    }
  }

  // Where only one placement is stable, being the best one says nothing.
  expect markets_with_a_choice >= 10
}
