// Each round is ordinary deferred acceptance, on lists of its own. A district works out its part of
// those alone. Whoever sits a round out has an empty list in it, so ids are the same in both.
part of market

pub fn District.in_first_round(self) -> District {
  claim never panics
  claim result == first_district(self)

  District { ..self, applicants: @applicants.map(applicant => applicant.unless(:late)) }
}

// `rosters` has those who hold each school's first offer.
pub fn District.in_second_round(self, rosters: [List<ApplicantId>]) -> District {
  proved require rosters.size == @schools.size
  claim never panics
  claim every district: Size {
    every first: Placement {
      if are_rosters_in(rosters, district, first) {
        result == second_district(self, district, first)
      }
    }
  }

  District {
    name: @name,
    applicants: @applicants.map(applicant => applicant.unless(:withdraws)),
    schools: List.filled_by(@schools.size, number => @schools[number].favoring(rosters[number])),
  }
}

fn Applicant.unless(self, absent: Attendance) -> Applicant {
  if @attendance == absent { Applicant { ..self, choices: Ranking { order: [] } } } else { self }
}

fn School.favoring(self, roster: [ApplicantId]) -> School {
  claim every id: SchoolId {
    every first: Placement {
      if is_roster_in(roster, id, first) { result == second_school(self, id, first) }
    }
  }

  holders = Set.of(roster)
  order =
    @ranking.order.filter(id => holders.has(id)) + @ranking.order.filter(id => not holders.has(id))
  School { name: @name, seats: @seats, ranking: Ranking { order } }
}

// The rest of this file says what the two rounds are, for claims.

// The late applicants apply nowhere.
pub spec fn first_market(market: Market) -> Market {
  districts = market.districts.map(members => first_district(members))
  Market { districts, has_second_round: market.has_second_round }
}

spec fn first_district(members: District) -> District {
  District { ..members, applicants: without_lists(members.applicants, :late) }
}

// Those who withdraw apply nowhere, and the schools' rankings depend on the `first` placement.
pub spec fn second_market(market: Market, first: Placement) -> Market {
  opaque

  claim result.districts.size == market.districts.size
  claim every district, members in market.districts {
    result.districts[district] == second_district(members, district, first)
  }

  districts = range_list(0, market.districts.size)
    .map(district => second_district(market.districts[district], district, first))
  Market { districts, has_second_round: market.has_second_round }
}

spec fn second_district(members: District, district: Size, first: Placement) -> District {
  District {
    name: members.name,
    applicants: without_lists(members.applicants, :withdraws),
    schools: range_list(0, members.schools.size)
      .map(number => second_school(members.schools[number], SchoolId { district, number }, first)),
  }
}

// It ranks first those who hold its first offer, and then the rest, each in the list's order.
spec fn second_school(school: School, id: SchoolId, first: Placement) -> School {
  holders = school.ranking.order.filter(applicant => seat_of(first, applicant) == id)
  others = school.ranking.order.filter(applicant => seat_of(first, applicant) != id)
  School { ..school, ranking: Ranking { order: holders + others } }
}

spec fn without_lists(applicants: [Applicant], absent: Attendance) -> [Applicant] {
  applicants.map(applicant => Applicant {
    ..applicant,
    choices: if applicant.attendance == absent { Ranking { order: [] } } else { applicant.choices },
  })
}

pub spec fn are_rosters_in(
  rosters: [List<ApplicantId>],
  district: Size,
  placement: Placement,
) -> Bool {
  every number, roster in rosters {
    is_roster_in(roster, SchoolId { district, number }, placement)
  }
}

spec fn is_roster_in(roster: [ApplicantId], school: SchoolId, placement: Placement) -> Bool {
  every applicant: ApplicantId {
    roster.has(applicant) == (seat_of(placement, applicant) == school)
  }
}
