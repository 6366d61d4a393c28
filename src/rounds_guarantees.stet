// Rules that tie the two rounds together, after any events at all. Those in cluster_guarantees hold
// of each round by itself.
part of rounds

// This goes by the applicant's own list in the file, or the new one if they changed it, and holds
// as soon as their district has both offers, whatever the others are doing.
pub proof fn nobody_who_stays_ends_with_less(rounds: Rounds, applicant: ApplicantId) {
  require has_applicant(rounds.market, applicant)
  require rounds.market.applicant(applicant).attendance is :stays
  claim if rounds.first.final_offers(applicant.district) is some(before)
      and rounds.second?.final_offers(applicant.district) is some(after) {
    is_no_worse(
      rounds.market.applicant(applicant),
      before[applicant.number],
      after[applicant.number],
    )
  }

  if rounds.second is some(second) {
    first = current_placement(rounds.first.market, rounds.first.history)
    settled_is_optimal(rounds.first.market, rounds.first.history, first)
    first_offer_is_a_floor(rounds.market, first, second.history, applicant)
  }
}

pub proof fn nobody_gets_a_seat_in_a_round_that_they_sit_out(
  rounds: Rounds,
  applicant: ApplicantId,
) {
  require has_applicant(rounds.market, applicant)

  spec attendance = rounds.market.applicant(applicant).attendance
  claim if attendance is :late and rounds.first.final_offers(applicant.district) is some(offers) {
    offers[applicant.number] is none
  }

  claim if attendance is :withdraws
      and rounds.second?.final_offers(applicant.district) is some(offers) {
    offers[applicant.number] is none
  }
}

// Every method meets the `require`, so `later` can be any later state, even in the second round.
pub proof fn first_offers_never_change(rounds: Rounds, later: Rounds, district: Size) {
  require is_later(rounds.first, later.first), district < rounds.market.districts.size
  claim if rounds.first.final_offers(district) is some(offers)
      and later.is_running(:first, district) {
    later.first.final_offers(district) == offers
  }

  final_offers_never_change(rounds.first, later.first, district)
}

// The two runs can have gone through quite different faults, and one may have no second round.
pub proof fn changed_lists_leave_first_offers_alone(
  rounds: Rounds,
  other: Rounds,
  applicant: ApplicantId,
) {
  require differ_only_in_changes(rounds.market, other.market),
    has_applicant(rounds.market, applicant)
  claim if rounds.first.final_offers(applicant.district) is some(offers)
      and other.first.final_offers(applicant.district) is some(other_offers) {
    offers[applicant.number] == other_offers[applicant.number]
  }

  if rounds.first.final_offers(applicant.district) is not none
      and other.first.final_offers(applicant.district) is not none {
    placement = current_placement(rounds.first.market, rounds.first.history)
    other_placement = current_placement(other.first.market, other.first.history)
    settled_is_optimal(rounds.first.market, rounds.first.history, placement)
    settled_is_optimal(other.first.market, other.first.history, other_placement)
    first_placements_agree(rounds.market, other.market, placement, other_placement, applicant)
  }
}
