// Why the round is over when the districts' balances add up to 0. Only claims use this module.
//
// Each filled seat belongs to a different applicant who hasn't run out of choices. So if there are
// as many filled seats as such applicants, every one of them has a seat.
import ./history { application_count, holds, is_lawful, is_within }
import ./market { ApplicantId, Market, SchoolId }
import ./notice { Notice }
import ./settling { current_choice, holds_all_that_fit, holds_only_current_choice, is_settled }
import ./stability { has_applicant, has_school, ranking_of, seats_of }

pub spec fn is_over(market: Market, history: [Notice]) -> Bool {
  total_balance(market, history, market.districts.size) <= 0
}

// The sum of the first `count` districts' balances.
pub spec fn total_balance(market: Market, history: [Notice], count: Size) -> Int {
  if count == 0 {
    0
  } else {
    total_balance(market, history, count - 1) + balance_of(market, history, count - 1)
  }
}

pub spec fn balance_of(market: Market, history: [Notice], district: Size) -> Int {
  hopeful_count(market, history, applicants_in(market, district))
    - filled_count(market, history, schools_in(market, district))
}

pub spec fn hopeful_count(market: Market, history: [Notice], applicants: [ApplicantId]) -> Int {
  applicants.count(applicant => current_choice(market, history, applicant) is not none)
}

pub spec fn filled_count(market: Market, history: [Notice], schools: [SchoolId]) -> Int {
  schools.sum(school => filled_seats(market, history, school))
}

pub spec fn filled_seats(market: Market, history: [Notice], school: SchoolId) -> Int {
  min(seats_of(market, school), application_count(history, ranking_of(market, school), school))
}

pub spec fn applicants_in(market: Market, district: Size) -> [ApplicantId] {
  claim every id: ApplicantId {
    if id.district == district and has_applicant(market, id) {
      id.number < result.size and result[id.number] == id and result.has(id)
    }
  }

  members = market.districts.get(district) else return []
  range_list(0, members.applicants.size).map(number => ApplicantId { district, number })
}

pub spec fn schools_in(market: Market, district: Size) -> [SchoolId] {
  claim every id: SchoolId {
    if id.district == district and has_school(market, id) {
      id.number < result.size and result[id.number] == id and result.has(id)
    }
  }

  members = market.districts.get(district) else return []
  range_list(0, members.schools.size).map(number => SchoolId { district, number })
}

// So a stale balance is never too low.
pub proof fn balance_never_rises(
  market: Market,
  history: [Notice],
  later: [Notice],
  district: Size,
) {
  require is_within(history, later)
  claim balance_of(market, later, district) <= balance_of(market, history, district)

  applicants = applicants_in(market, district)
  schools = schools_in(market, district)
  prove every applicant in applicants {
    current_choice(market, later, applicant) is none
      or current_choice(market, history, applicant) is not none
  }

  prove every school in schools {
    filled_seats(market, history, school) <= filled_seats(market, later, school)
  }
}

pub proof fn total_never_rises(market: Market, history: [Notice], later: [Notice], count: Size) {
  require is_within(history, later)
  claim total_balance(market, later, count) <= total_balance(market, history, count)

  if count > 0 {
    total_never_rises(market, history, later, count - 1)
    balance_never_rises(market, history, later, count - 1)
  }
}

pub proof fn over_is_settled(market: Market, history: [Notice]) {
  require is_lawful(market, history), is_over(market, history)
  claim is_settled(market, history)

  applicants = all_applicants(market, market.districts.size)
  total_is_over_everyone(market, history, market.districts.size)
  filled_is_seated(market, history)
  prove every applicant in applicants {
    current_choice(market, history, applicant) is none or is_seated(market, history, applicant)
  }
}

// So the nodes never wait for a sum that can't come.
pub proof fn settled_adds_up_to_zero(market: Market, history: [Notice]) {
  require is_lawful(market, history), is_settled(market, history)
  claim total_balance(market, history, market.districts.size) == 0

  applicants = all_applicants(market, market.districts.size)
  total_is_over_everyone(market, history, market.districts.size)
  filled_is_seated(market, history)
  prove every applicant in applicants {
    (current_choice(market, history, applicant) is not none)
      == is_seated(market, history, applicant)
  }
}

proof fn filled_is_seated(market: Market, history: [Notice]) {
  require is_lawful(market, history)

  spec applicants = all_applicants(market, market.districts.size)
  spec schools = all_schools(market, market.districts.size)
  claim filled_count(market, history, schools)
    == applicants.count(applicant => is_seated(market, history, applicant))

  // Count the seats that are held by school, and then by applicant.
  prove every school in schools {
    filled_seats(market, history, school)
      == applicants.count(applicant => holds(market, history, applicant, school))
  } by {
    holders_are_listed(market, history, applicants, school)
  }

  count_by_applicant(market, history, applicants, schools)
  prove every applicant in applicants {
    schools.count(school => holds(market, history, applicant, school))
      == Int(is_seated(market, history, applicant))
  } by {
    one_seat_if_seated(market, history, applicant, schools)
  }
}

spec fn is_seated(market: Market, history: [Notice], applicant: ApplicantId) -> Bool {
  current_choice(market, history, applicant) is some(school)
    and holds(market, history, applicant, school)
}

// The applicants of the first `count` districts.
pub spec fn all_applicants(market: Market, count: Size) -> [ApplicantId] {
  claim result.all_distinct(id => id) and every id in result { id.district < count }
  claim every id: ApplicantId {
    if id.district < count and has_applicant(market, id) { result.has(id) }
  }

  if count == 0 {
    []
  } else {
    all_applicants(market, count - 1) + applicants_in(market, count - 1)
  }
}

spec fn all_schools(market: Market, count: Size) -> [SchoolId] {
  claim result.all_distinct(id => id) and every id in result { id.district < count }
  claim every id: SchoolId {
    if id.district < count and has_school(market, id) { result.has(id) }
  }

  if count == 0 {
    []
  } else {
    all_schools(market, count - 1) + schools_in(market, count - 1)
  }
}

proof fn total_is_over_everyone(market: Market, history: [Notice], count: Size) {
  claim total_balance(market, history, count)
    == hopeful_count(market, history, all_applicants(market, count))
      - filled_count(market, history, all_schools(market, count))

  if count > 0 { total_is_over_everyone(market, history, count - 1) }
}

proof fn holders_are_listed(
  market: Market,
  history: [Notice],
  applicants: [ApplicantId],
  school: SchoolId,
) {
  require is_lawful(market, history), applicants.all_distinct(id => id)
  require every id: ApplicantId {
    if has_applicant(market, id) { applicants.has(id) }
  }

  claim filled_seats(market, history, school)
    == applicants.count(applicant => holds(market, history, applicant, school))

  ranking = ranking_of(market, school)
  holders = ranking.filter(applicant => holds(market, history, applicant, school))
  holds_all_that_fit(market, history, school, ranking.size)
  prove every holder in holders { applicants.has(holder) }

  listed = applicants.filter(applicant => holds(market, history, applicant, school))
  pigeonhole(holders, holder => holder, listed)
  pigeonhole(listed, holder => holder, holders)
}

proof fn count_by_applicant(
  market: Market,
  history: [Notice],
  applicants: [ApplicantId],
  schools: [SchoolId],
) {
  claim schools.sum(
    school => applicants.count(applicant => holds(market, history, applicant, school))
  )
    == applicants.sum(
      applicant => schools.count(school => holds(market, history, applicant, school))
    )
}

proof fn one_seat_if_seated(
  market: Market,
  history: [Notice],
  applicant: ApplicantId,
  schools: [SchoolId],
) {
  require is_lawful(market, history), schools.all_distinct(id => id)
  require every id: SchoolId {
    if has_school(market, id) { schools.has(id) }
  }

  claim schools.count(school => holds(market, history, applicant, school))
    == Int(is_seated(market, history, applicant))

  prove every school in schools {
    if holds(market, history, applicant, school) {
      current_choice(market, history, applicant) == school
    }
  } by {
    holds_only_current_choice(market, history, applicant, school)
  }
}
