// Why a changed list makes no difference to a first offer. Only claims use this module.
//
// The first round reads nothing that a change alters, and only one placement is the best stable
// one.
import ./market { ApplicantId, Market, Placement, SchoolId, first_market }
import ./stability {
  choices_of, is_acceptable, is_applicant_optimal, is_stable, prefers, pupil_count, ranking_of,
  seat_of, seats_of, would_both_rather,
}

// Either may have any changed lists, or none.
pub spec fn differ_only_in_changes(market: Market, other: Market) -> Bool {
  market.districts.size == other.districts.size and every district, members in market.districts {
    members.schools == other.districts[district].schools
      and members.applicants.size == other.districts[district].applicants.size
      and every number, applicant in members.applicants {
        applicant.choices == other.districts[district].applicants[number].choices
          and applicant.attendance == other.districts[district].applicants[number].attendance
      }
  }
}

pub proof fn first_placements_agree(
  market: Market,
  other: Market,
  placement: Placement,
  other_placement: Placement,
  applicant: ApplicantId,
) {
  require differ_only_in_changes(market, other)
  require is_applicant_optimal(first_market(market), placement)
  require is_applicant_optimal(first_market(other), other_placement)
  claim seat_of(placement, applicant) == seat_of(other_placement, applicant)

  (round, other_round) = (first_market(market), first_market(other))
  first_lists_agree(market, other)
  stays_stable(round, other_round, placement)
  stays_stable(other_round, round, other_placement)
  (seat, other_seat) = (seat_of(placement, applicant), seat_of(other_placement, applicant))
  prove not prefers(round, applicant, other_seat, seat)
  prove not prefers(other_round, applicant, seat, other_seat)
  prove is_acceptable(round, applicant, seat) and is_acceptable(round, applicant, other_seat)
}

spec fn have_same_lists(market: Market, other: Market) -> Bool {
  (every id: ApplicantId { choices_of(market, id) == choices_of(other, id) })
    and every id: SchoolId {
      ranking_of(market, id) == ranking_of(other, id)
        and seats_of(market, id) == seats_of(other, id)
    }
}

proof fn first_lists_agree(market: Market, other: Market) {
  require differ_only_in_changes(market, other)
  claim have_same_lists(first_market(market), first_market(other))
}

proof fn stays_stable(market: Market, other: Market, placement: Placement) {
  require have_same_lists(market, other), is_stable(market, placement)
  claim is_stable(other, placement)
}
