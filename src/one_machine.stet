// Deferred acceptance as one machine would run it, with the whole market in view. Simulated rounds
// are compared with this, so it must share no logic with the nodes.
import ./market { Applicant, ApplicantId, Attendance, Market, Placement, Placements, SchoolId }

pub fn solve(market: Market) -> Placements {
  first = solve_round(
    market,
    :late,
    (id, at) => market.applicant(id).choices.order.get(at),
    (_, _) => false,
  )
  if not market.has_second_round { return Placements { first, second: none } }
  second = solve_round(
    market,
    :withdraws,
    (id, at) => second_round_choice(market.applicant(id), first[id.district][id.number], at),
    (school, id) => first[id.district][id.number] == school,
  )

  Placements { first, second }
}

// Someone who has tried all of a changed list goes back to their first offer.
fn second_round_choice(applicant: Applicant, first_offer: SchoolId?, at: Int) -> SchoolId? {
  list = applicant.new_choices else return applicant.choices.order.get(at)
  if at == list.order.size { first_offer } else { list.order.get(at) }
}

// Places everyone but those who are `absent`. A school ranks those who have priority there first.
// `choice` gives the school at a place in an applicant's list, or none past its end.
fn solve_round(
  market: Market,
  absent: Attendance,
  choice: fn(ApplicantId, Int) -> SchoolId?,
  has_priority: fn(SchoolId, ApplicantId) -> Bool,
) -> Placement {
  // A rank is a place in the school's list, plus the list's length for someone without priority.
  var ranks = Map<(SchoolId, ApplicantId), Size>(), waiting = List<ApplicantId>()
  for district, members in market.districts {
    for number, applicant in members.applicants {
      if applicant.attendance != absent { waiting.push(ApplicantId { district, number }) }
    }

    for number, school in members.schools {
      id = SchoolId { district, number }
      for place, applicant in school.ranking.order {
        ranks[(id, applicant)] = if has_priority(id, applicant) {
          place
        } else {
          place + school.ranking.order.size
        }
      }
    }
  }

  var placement: Placement =
    market.districts.map(d => List<SchoolId?>.filled(d.applicants.size, none))
  var tried = Map<ApplicantId, Int>(), held_ranks = Map<SchoolId, Heap<Size>>()
  while waiting.pop() is some(applicant) {
    school = choice(applicant, tried.get(applicant) else 0) else continue
    tried.increment(applicant)
    rank = ranks.get((school, applicant)) else {
      waiting.push(applicant)
      continue
    }

    edit held = held_ranks.get_or_insert(school, Heap())
    held.push(rank, (a, b) => a > b)
    placement[applicant.district][applicant.number] = school
    if held.size > market.school(school).seats and held.pop((a, b) => a > b) is some(worst) {
      order = market.school(school).ranking.order
      rejected = order[worst % order.size]
      placement[rejected.district][rejected.number] = none
      waiting.push(rejected)
    }
  }

  placement
}
