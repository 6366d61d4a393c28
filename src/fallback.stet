// Why a first offer is a guarantee to fall back on. Only claims use this module.
//
// A school has a seat for each of its first offers, and ranks their holders first. So it never
// rejects one of them, and none of them has to look further down their list. A changed list
// always has the first offer on it somewhere.
import ./history { has_room, is_lawful, saved_is_due }
import ./market { Applicant, ApplicantId, Market, Placement, SchoolId, first_market, second_market }
import ./notice { Notice, rejection }
import ./settling { current_choice }
import ./stability {
  choices_of, has_applicant, is_acceptable, is_stable, pupil_count, ranking_of, seat_of, seats_of,
}

// They keep what they had, or get a school that's on their latest list and above it. Any school on
// that list is above no seat, and above a school that's left off.
pub spec fn is_no_worse(applicant: Applicant, before: SchoolId?, after: SchoolId?) -> Bool {
  wanted = applicant.new_choices?.order else applicant.choices.order
  after == before
    or (after is some(school)
      and wanted.find(school) is some(place)
      and every higher in 0..place { before != wanted[higher] })
}

// `history` is the second round's, at any moment.
pub proof fn first_offer_is_a_floor(
  market: Market,
  first: Placement,
  history: [Notice],
  applicant: ApplicantId,
) {
  require is_stable(first_market(market), first)
  require is_lawful(second_market(market, first), history)
  require has_applicant(market, applicant), market.applicant(applicant).attendance is :stays
  claim is_no_worse(
    market.applicant(applicant),
    seat_of(first, applicant),
    current_choice(second_market(market, first), history, applicant),
  )

  offer = seat_of(first, applicant)
  prove is_acceptable(first_market(market), applicant, offer)
  second = second_market(market, first)
  if offer is some(school) {
    holder_has_room(market, first, history, applicant, school)
    if history.has(rejection(applicant, school)) {
      saved_is_due(second, history, rejection(applicant, school))
    }
  }

  choices = choices_of(second, applicant)
  wanted =
    market.applicant(applicant).new_choices?.order else market.applicant(applicant).choices.order
  prove if offer is some(school) and not wanted.has(school) {
    choices == wanted + [school]
  } else {
    choices == wanted
  }

  prove if offer is some(school) {
    choices.has(school) and not history.has(rejection(applicant, school))
  }
}

proof fn holder_has_room(
  market: Market,
  first: Placement,
  history: [Notice],
  applicant: ApplicantId,
  school: SchoolId,
) {
  require is_stable(first_market(market), first), seat_of(first, applicant) == school
  claim has_room(second_market(market, first), history, applicant, school)

  ranking = ranking_of(market, school)
  holders = ranking.filter(other => seat_of(first, other) == school)
  promoted = ranking_of(second_market(market, first), school)
  prove ranking_of(first_market(market), school) == ranking
  prove is_acceptable(first_market(market), applicant, school)
  prove holders.has(applicant)
  prove holders.size == pupil_count(first_market(market), first, school)
  prove holders.size <= seats_of(second_market(market, first), school)
  prove holders.is_prefix_of(promoted)
  prove promoted.find(applicant) is some(rank) and rank < holders.size
}
