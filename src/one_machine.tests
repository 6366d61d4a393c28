import ./market { Ranking }
import ./market_file
import ./samples

fn school_names(text: Str) -> List<Text> {
  parsed = market_file.parse(text)
  solve(parsed).first[0]
    .map(seat => if seat is some(id) { copy parsed.school(id).name } else { "-" })
}

test "of two stable placements, the applicants get the one that they like better" {
  text = """
    district north
    applicant ann: oak elm
    applicant bo: elm oak
    school oak 1: bo ann
    school elm 1: ann bo
    """
  expect school_names(text) == ["oak", "elm"]
}

test "a seat stays empty rather than go to someone who wasn't ranked" {
  text = """
    district north
    applicant ann: oak
    applicant bo: elm
    school oak 2: bo
    school elm 0: bo
    """
  expect school_names(text) == ["-", "-"]
}

// A slow model of "applicant-optimal and stable", which tries every possible placement, and the
// tests that compare each round with it. It must share no logic with `solve`.

fn applicant_ids(market: Market) -> List<ApplicantId> {
  var ids = List<ApplicantId>()
  for district, members in market.districts {
    for number in 0..members.applicants.size { ids.push(ApplicantId { district, number }) }
  }

  ids
}

// Every way to give each applicant one of their choices or none, in the order of `applicant_ids`.
fn every_assignment(market: Market) -> List<List<SchoolId?>> {
  var assignments: List<List<SchoolId?>> = [[]]
  for id in applicant_ids(market) {
    var options: List<SchoolId?> = [none]
    for school in market.applicant(id).choices.order { options.push(school) }
    assignments = assignments.flat_map(start => options.map(option => start + [option]))
  }

  assignments
}

// Lower is better, and having no seat is worst.
fn choice_number(market: Market, id: ApplicantId, seat: SchoolId?) -> Int {
  choices = market.applicant(id).choices.order
  choices.find_where(school => seat == school) else choices.size
}

fn is_stable(market: Market, seats: [SchoolId?]) -> Bool {
  ids = applicant_ids(market)
  for i, id in ids {
    for choice, wanted in market.applicant(id).choices.order {
      school = market.school(wanted)
      is_pupil =
        school.ranking.order.map(other => seats[ids.find(other) else panic("an id")] == wanted)
      rank = school.ranking.order.find(id)
      pupil_count = seats.count(seat => seat == wanted)
      if seats[i] == wanted and (rank is none or pupil_count > school.seats) { return false }
      if choice < choice_number(market, id, seats[i]) and rank is some(at) {
        if pupil_count < school.seats or is_pupil[at..].has(true) { return false }
      }
    }
  }

  true
}

// Returns how many stable placements there are.
fn expect_best_stable(market: Market, placement: Placement) -> Size {
  found = placement.flat_map(seats => copy seats)
  stable = every_assignment(market).filter(seats => is_stable(market, seats))
  expect stable.has(found)
  for other in stable {
    for i, id in applicant_ids(market) {
      expect choice_number(market, id, found[i]) <= choice_number(market, id, other[i])
    }
  }

  stable.size
}

test "the placement is stable, and no stable one is better for anyone" {
  var markets_with_a_choice = 0
  for seed in 0..400 {
    market = samples.random_market(seed, 4, 3)
    if expect_best_stable(market, solve(market).first) > 1 { markets_with_a_choice += 1 }
  }

  // Where only one placement is stable, being the best one says nothing.
  expect markets_with_a_choice >= 10
}

// The second round, as an ordinary market. Those who withdraw list nothing, a changed list takes
// the old one's place, and each school ranks the holders of its first offers first. With
// `can_fall_back`, a first offer that was left off a changed list comes at its end.
fn second_market(market: Market, first: Placement, can_fall_back: Bool = true) -> Market {
  var districts = market.districts
  for district in 0..districts.size {
    for number, edit applicant in districts[district].applicants {
      if applicant.new_choices.take() is some(list) {
        var order = list.order
        if can_fall_back and first[district][number] is some(offer) { order.push_unique(offer) }
        applicant.choices = Ranking.of(order) else panic("nothing was added twice")
      }

      if applicant.attendance is :withdraws {
        applicant.choices = Ranking.of(List<SchoolId>()) else panic("it's empty")
      }
    }

    for number, edit school in districts[district].schools {
      here = SchoolId { district, number }
      order = school.ranking.order.sorted_by(id => first[id.district][id.number] != here)
      school.ranking = Ranking.of(order) else panic("only the order changed")
    }
  }

  Market(districts)
}

test "the second placement is the best stable one, once schools rank their first offers first" {
  var markets_with_a_choice = 0
  for seed in 0..400 {
    market = samples.with_late_and_leaving(samples.random_market(seed, 4, 3), seed)
    Placements { first, second: some(second) } = solve(market) else panic("it has two rounds")
    if expect_best_stable(second_market(market, first), second) > 1 { markets_with_a_choice += 1 }
  }

  expect markets_with_a_choice >= 3
}

test "with changed lists, the second placement is the best stable one on the new lists" {
  var markets_with_a_choice = 0
  for seed in 0..400 {
    drawn = samples.random_market(seed, 4, 3)
    for market in [samples.with_new_lists(drawn, seed), samples.with_everything(drawn, seed)] {
      Placements { first, second: some(second) } = solve(market) else continue
      if expect_best_stable(second_market(market, first), second) > 1 { markets_with_a_choice += 1 }
    }
  }

  expect markets_with_a_choice >= 3
}

// How the two rounds relate. These markets are too large to try every placement.

test "falling back changes a market's result only if someone would go from a seat to none" {
  var clash_count = 0
  for seed in 0..400 {
    market = samples.with_everything(samples.crowded_market(seed), seed)
    Placements { first, second: some(second) } = solve(market) else panic("it has two rounds")
    as_written = second_market(market, first, can_fall_back: false)
    unprotected = solve_round(
      as_written,
      :withdraws,
      (id, at) => as_written.applicant(id).choices.order.get(at),
      (_, _) => false,
    )
    someone_loses = applicant_ids(market).any(
      id => market.applicant(id).attendance is :stays
        and first[id.district][id.number] is not none
        and unprotected[id.district][id.number] is none
    )
    expect (second != unprotected) == someone_loses
    if someone_loses { clash_count += 1 }
  }

  expect 40 <= clash_count <= 360
}

test "a changed list makes no difference to anyone's first offer" (seed: u32) {
  drawn = samples.crowded_market(seed)
  market = each(drawn, samples.with_late_and_leaving(drawn, seed))
  expect solve(samples.with_new_lists(market, Int(seed) + 1)).first == solve(market).first
}

// Takes the late applicants' lines out of the file, and their names out of the schools' lists.
fn without_late(market: Market) -> Market {
  lines = samples.file_text(market)
    .replace(":", " :")
    .lines()
    .map(line => line.words().map(word => copy word))
  late = lines.filter(words => words[0] == "late").map(words => words[1])
  kept = lines.filter(words => words[0] != "late" and words[0] != "withdraw")
  market_file.parse(
    kept.map(words => words.filter(word => not late.has(word)).join(" ")).join("\n")
  )
}

fn first_offers_by_name(market: Market) -> List<(Text, SchoolId)> {
  first = solve(market).first
  applicant_ids(market)
    .filter_map(id => (copy market.applicant(id).name, try first[id.district][id.number]))
}

test "the first round is as if the late applicants and withdrawals weren't in the file" (
  seed: u32,
) {
  market = samples.with_late_and_leaving(samples.crowded_market(seed), seed)
  expect first_offers_by_name(market) == first_offers_by_name(without_late(market))
}

test "nobody who stays ends with less than their first offer" (seed: u32) {
  market = samples.with_late_and_leaving(samples.crowded_market(seed), seed)
  Placements { first, second: some(second) } = solve(market) else panic("it has two rounds")
  for id in applicant_ids(market) {
    (before, after) = (first[id.district][id.number], second[id.district][id.number])
    if market.applicant(id).attendance is :withdraws {
      expect after is none
    } else {
      expect choice_number(market, id, after) <= choice_number(market, id, before)
    }
  }
}

test "whoever changes their list keeps their seat, or gets one that's higher on the new list" (
  seed: u32,
) {
  market = samples.with_everything(samples.crowded_market(seed), seed)
  Placements { first, second: some(second) } = solve(market) else panic("it has two rounds")
  for id in applicant_ids(market) {
    applicant = market.applicant(id)
    (before, after) = (first[id.district][id.number], second[id.district][id.number])
    if applicant.attendance is :stays and after != before {
      wanted = applicant.new_choices?.order else applicant.choices.order
      expect after is some(school)
        and wanted.find(school) is some(at)
        and not wanted[..at].any(better => before == better)
    }
  }
}
