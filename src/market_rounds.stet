// Each round is ordinary deferred acceptance, on lists of its own. A district works out its part of
// those alone. Whoever sits a round out has an empty list in it, so ids are the same in both.
part of market

pub fn District.in_first_round(self) -> District {
  claim never panics
  claim result == first_district(self)

  District { ..self, applicants: @applicants.map(applicant => applicant.unless(:late)) }
}

// `offers` has each applicant's first offer, and `rosters` has those who hold each school's.
pub fn District.in_second_round(
  self,
  offers: [SchoolId?],
  rosters: [List<ApplicantId>],
) -> District {
  proved require offers.size == @applicants.size, rosters.size == @schools.size
  proved require every number, offer in offers { is_on_list(offer, @applicants[number]) }
  claim never panics
  claim every district: Size {
    every first: Placement {
      if are_offers_in(offers, district, first) and are_rosters_in(rosters, district, first) {
        result == second_district(self, district, first)
      }
    }
  }

  District {
    name: @name,
    applicants: List.filled_by(
      @applicants.size,
      number => @applicants[number].in_second_round(offers[number]),
    ),
    schools: List.filled_by(@schools.size, number => @schools[number].favoring(rosters[number])),
  }
}

fn Applicant.unless(self, absent: Attendance) -> Applicant {
  if @attendance == absent { Applicant { ..self, choices: Ranking { order: [] } } } else { self }
}

// A first offer is a guarantee, so one that's left off a changed list becomes its last choice.
fn Applicant.in_second_round(self, offer: SchoolId?) -> Applicant {
  proved require is_on_list(offer, self)
  claim result == second_applicant(self, offer)

  if @attendance is not :withdraws and @new_choices is some(list) {
    var order = list.order
    if offer is some(school) { order.push_unique(school) }
    return Applicant { ..self, choices: Ranking { order } }
  }

  @unless(:withdraws)
}

fn School.favoring(self, roster: [ApplicantId]) -> School {
  claim every id: SchoolId {
    every first: Placement {
      if is_roster_in(roster, id, first) { result == second_school(self, id, first) }
    }
  }

  holders = Set.of(roster)
  order =
    @ranking.order.filter(id => holders.has(id)) + @ranking.order.filter(id => not holders.has(id))
  School { name: @name, seats: @seats, ranking: Ranking { order } }
}

// The rest of this file says what the two rounds are, for claims.

// The late applicants apply nowhere.
pub spec fn first_market(market: Market) -> Market {
  districts = market.districts.map(members => first_district(members))
  Market { districts, has_second_round: market.has_second_round }
}

spec fn first_district(members: District) -> District {
  District {
    ..members,
    applicants: members.applicants.map(applicant => first_applicant(applicant)),
  }
}

spec fn first_applicant(applicant: Applicant) -> Applicant {
  Applicant {
    ..applicant,
    choices: if applicant.attendance is :late { Ranking { order: [] } } else { applicant.choices },
  }
}

// Those who withdraw apply nowhere. Changed lists and the schools' rankings depend on the `first`
// placement.
pub spec fn second_market(market: Market, first: Placement) -> Market {
  opaque

  claim result.districts.size == market.districts.size
  claim every district, members in market.districts {
    result.districts[district] == second_district(members, district, first)
  }

  districts = range_list(0, market.districts.size)
    .map(district => second_district(market.districts[district], district, first))
  Market { districts, has_second_round: market.has_second_round }
}

spec fn second_district(members: District, district: Size, first: Placement) -> District {
  District {
    name: members.name,
    applicants: range_list(0, members.applicants.size).map(number => {
      second_applicant(members.applicants[number], seat_of(first, ApplicantId { district, number }))
    }),
    schools: range_list(0, members.schools.size)
      .map(number => second_school(members.schools[number], SchoolId { district, number }, first)),
  }
}

// A changed list takes the old one's place, followed by the old one's `offer` if it was left off.
spec fn second_applicant(applicant: Applicant, offer: SchoolId?) -> Applicant {
  claim result.new_choices == applicant.new_choices and result.attendance == applicant.attendance
  claim every school in result.choices.order {
    applicant.choices.order.has(school)
      or (applicant.new_choices is some(list) and list.order.has(school))
  }

  if applicant.attendance is :withdraws {
    return Applicant { ..applicant, choices: Ranking { order: [] } }
  }

  list = applicant.new_choices else return applicant
  if offer is some(school) and applicant.choices.order.has(school) and not list.order.has(school) {
    Applicant { ..applicant, choices: Ranking { order: list.order + [school] } }
  } else {
    Applicant { ..applicant, choices: list.value }
  }
}

// It ranks first those who hold its first offer, and then the rest, each in the list's order.
spec fn second_school(school: School, id: SchoolId, first: Placement) -> School {
  holders = school.ranking.order.filter(applicant => seat_of(first, applicant) == id)
  others = school.ranking.order.filter(applicant => seat_of(first, applicant) != id)
  School { ..school, ranking: Ranking { order: holders + others } }
}

spec fn is_on_list(offer: SchoolId?, applicant: Applicant) -> Bool {
  if offer is some(school) { applicant.choices.order.has(school) } else { true }
}

spec fn are_offers_in(offers: [SchoolId?], district: Size, placement: Placement) -> Bool {
  every number, offer in offers {
    offer == seat_of(placement, ApplicantId { district, number })
  }
}

pub spec fn are_rosters_in(
  rosters: [List<ApplicantId>],
  district: Size,
  placement: Placement,
) -> Bool {
  every number, roster in rosters {
    is_roster_in(roster, SchoolId { district, number }, placement)
  }
}

spec fn is_roster_in(roster: [ApplicantId], school: SchoolId, placement: Placement) -> Bool {
  every applicant: ApplicantId {
    roster.has(applicant) == (seat_of(placement, applicant) == school)
  }
}
