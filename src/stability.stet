// What "the applicant-optimal stable matching" means. Only claims use this module.
//
// An id that's not in the market acts as an applicant with no choices, or a school with no seats.
import ./market { ApplicantId, Market, Placement, SchoolId }

pub spec fn is_applicant_optimal(market: Market, placement: Placement) -> Bool {
  is_stable(market, placement) and every other: Placement {
    if is_stable(market, other) {
      every applicant: ApplicantId {
        not prefers(market, applicant, seat_of(other, applicant), seat_of(placement, applicant))
      }
    }
  }
}

pub spec fn is_stable(market: Market, placement: Placement) -> Bool {
  (every applicant: ApplicantId {
    is_acceptable(market, applicant, seat_of(placement, applicant))
  })
    and (every school: SchoolId {
      pupil_count(market, placement, school) <= seats_of(market, school)
    })
    and every applicant: ApplicantId {
      every school: SchoolId { not would_both_rather(market, placement, applicant, school) }
    }
}

// Nobody is matched with someone whom they left off their list.
pub spec fn is_acceptable(market: Market, applicant: ApplicantId, seat: SchoolId?) -> Bool {
  if seat is some(school) {
    choices_of(market, applicant).has(school) and ranking_of(market, school).has(applicant)
  } else {
    true
  }
}

// The applicant prefers this school to what they got, and the school has a free seat for them or a
// pupil whom it ranks lower.
pub spec fn would_both_rather(
  market: Market,
  placement: Placement,
  applicant: ApplicantId,
  school: SchoolId,
) -> Bool {
  ranking = ranking_of(market, school)
  prefers(market, applicant, school, seat_of(placement, applicant))
    and ranking.find(applicant) is some(rank)
    and (pupil_count(market, placement, school) < seats_of(market, school)
      or any lower in rank + 1..ranking.size { seat_of(placement, ranking[lower]) == school })
}

pub spec fn prefers(
  market: Market,
  applicant: ApplicantId,
  seat: SchoolId?,
  other: SchoolId?,
) -> Bool {
  position_of(market, applicant, seat) < position_of(market, applicant, other)
}

// Having no seat comes after all of the applicant's choices.
pub spec fn position_of(market: Market, applicant: ApplicantId, seat: SchoolId?) -> Int {
  choices = choices_of(market, applicant)
  if seat is some(school) and choices.find(school) is some(position) {
    position
  } else {
    choices.size
  }
}

pub spec fn pupil_count(market: Market, placement: Placement, school: SchoolId) -> Int {
  ranking_of(market, school).count(applicant => seat_of(placement, applicant) == school)
}

pub spec fn seat_of(placement: Placement, applicant: ApplicantId) -> SchoolId? {
  seats = placement.get(applicant.district) else return none
  if applicant.number < seats.size { seats[applicant.number] } else { none }
}

pub spec fn has_applicant(market: Market, id: ApplicantId) -> Bool {
  id.district < market.districts.size and id.number < market.districts[id.district].applicants.size
}

pub spec fn has_school(market: Market, id: SchoolId) -> Bool {
  id.district < market.districts.size and id.number < market.districts[id.district].schools.size
}

pub spec fn choices_of(market: Market, id: ApplicantId) -> [SchoolId] {
  claim result.all_distinct(school => school)

  if not has_applicant(market, id) { return [] }
  market.districts[id.district].applicants[id.number].choices.order
}

pub spec fn ranking_of(market: Market, id: SchoolId) -> [ApplicantId] {
  claim result.all_distinct(applicant => applicant)

  if not has_school(market, id) { return [] }
  market.districts[id.district].schools[id.number].ranking.order
}

pub spec fn seats_of(market: Market, id: SchoolId) -> Int {
  claim result >= 0

  if has_school(market, id) { market.districts[id.district].schools[id.number].seats } else { 0 }
}
