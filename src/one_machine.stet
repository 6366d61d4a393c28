// Deferred acceptance as one machine would run it, with the whole market in view. Simulated rounds
// are compared with this, so it must share no logic with the nodes.
import ./market { ApplicantId, Market, Placement, SchoolId }

pub fn solve(market: Market) -> Placement {
  var ranks = Map<(SchoolId, ApplicantId), Size>(), waiting = List<ApplicantId>()
  for district, members in market.districts {
    for number in 0..members.applicants.size { waiting.push(ApplicantId { district, number }) }
    for number, school in members.schools {
      for rank, applicant in school.ranking.order {
        ranks[(SchoolId { district, number }, applicant)] = rank
      }
    }
  }

  var placement: Placement =
    market.districts.map(d => List<SchoolId?>.filled(d.applicants.size, none))
  var tried = Map<ApplicantId, Int>(), held_ranks = Map<SchoolId, Heap<Size>>()
  while waiting.pop() is some(applicant) {
    school =
      market.applicant(applicant).choices.order.get(tried.get(applicant) else 0) else continue
    tried.increment(applicant)
    rank = ranks.get((school, applicant)) else {
      waiting.push(applicant)
      continue
    }

    edit held = held_ranks.get_or_insert(school, Heap())
    held.push(rank, (a, b) => a > b)
    placement[applicant.district][applicant.number] = school
    if held.size > market.school(school).seats and held.pop((a, b) => a > b) is some(worst) {
      rejected = market.school(school).ranking.order[worst]
      placement[rejected.district][rejected.number] = none
      waiting.push(rejected)
    }
  }

  placement
}
