// Where a lawful history leaves each applicant, and what follows once they're all settled.
// Only claims use this module.
import ./history {
  application_count, has_room, holds, is_due, is_lawful, is_within, stays_due,
  rejections_are_forced, saved_is_due,
}
import ./market { ApplicantId, Market, Placement, SchoolId }
import ./notice { Notice, rejection }
import ./stability {
  choices_of, is_applicant_optimal, is_stable, prefers, pupil_count, ranking_of, seat_of, seats_of,
  would_both_rather,
}

// The applicant's favorite among the schools that haven't rejected them.
pub spec fn current_choice(market: Market, history: [Notice], applicant: ApplicantId) -> SchoolId? {
  choices = choices_of(market, applicant)
  position =
    choices.find_where(school => not history.has(rejection(applicant, school))) else return none
  choices[position]
}

pub spec fn current_placement(market: Market, history: [Notice]) -> Placement {
  claim every applicant: ApplicantId {
    seat_of(result, applicant) == current_choice(market, history, applicant)
  }

  range_list(0, market.districts.size).map(district => {
    range_list(0, market.districts[district].applicants.size)
      .map(number => current_choice(market, history, ApplicantId { district, number }))
  })
}

// Everyone holds a seat at their current choice, or has run out of choices.
pub spec fn is_settled(market: Market, history: [Notice]) -> Bool {
  every applicant: ApplicantId {
    if current_choice(market, history, applicant) is some(school) {
      holds(market, history, applicant, school)
    }
  }
}

// So nobody holds two seats.
pub proof fn holds_only_current_choice(
  market: Market,
  history: [Notice],
  applicant: ApplicantId,
  school: SchoolId,
) {
  require is_lawful(market, history), holds(market, history, applicant, school)
  claim current_choice(market, history, applicant) == school

  if history.has(rejection(applicant, school)) {
    saved_is_due(market, history, rejection(applicant, school))
  }
}

// A school holds as many as it has seats for, out of the ranked applicants who have applied.
pub proof fn holds_all_that_fit(market: Market, history: [Notice], school: SchoolId, end: Int) {
  require 0 <= end <= ranking_of(market, school).size
  claim ranking_of(market, school)[..end]
      .count(applicant => holds(market, history, applicant, school))
    == min(
      seats_of(market, school),
      application_count(history, ranking_of(market, school)[..end], school),
    )
  decreases end

  if end > 0 { holds_all_that_fit(market, history, school, end - 1) }
}

// Once all is settled, any notice that could still turn up is one that has been acted on already.
pub proof fn nothing_is_pending(market: Market, history: [Notice], notice: Notice) {
  require is_lawful(market, history), is_settled(market, history), is_due(market, history, notice)
  claim history.has(notice)
}

// So a lawful history can only go on by repeating itself.
pub proof fn settled_is_complete(market: Market, history: [Notice], later: [Notice]) {
  require is_lawful(market, history), is_settled(market, history)
  require is_lawful(market, later), history.is_prefix_of(later)
  claim every applicant: ApplicantId {
    current_choice(market, later, applicant) == current_choice(market, history, applicant)
  }

  claim is_settled(market, later)

  prove every end in 0..=later.size { is_within(later[..end], history) } by {
    if end > 0 {
      stays_due(market, later[..end - 1], history, later[end - 1])
      nothing_is_pending(market, history, later[end - 1])
    }
  }

  prove every notice: Notice { later.has(notice) == history.has(notice) }
}

pub proof fn settled_is_optimal(market: Market, history: [Notice], placement: Placement) {
  require is_lawful(market, history), is_settled(market, history)
  require every applicant: ApplicantId {
    seat_of(placement, applicant) == current_choice(market, history, applicant)
  }

  claim is_applicant_optimal(market, placement)

  settled_is_stable(market, history, placement)
  prove every other: Placement {
    if is_stable(market, other) {
      every applicant: ApplicantId {
        not prefers(market, applicant, seat_of(other, applicant), seat_of(placement, applicant))
      }
    }
  } by {
    rejections_are_forced(market, history, other)
  }
}

proof fn settled_is_stable(market: Market, history: [Notice], placement: Placement) {
  require is_lawful(market, history), is_settled(market, history)
  require every applicant: ApplicantId {
    seat_of(placement, applicant) == current_choice(market, history, applicant)
  }

  claim is_stable(market, placement)

  prove every applicant: ApplicantId {
    every school: SchoolId {
      (seat_of(placement, applicant) == school) == holds(market, history, applicant, school)
    }
  } by {
    if holds(market, history, applicant, school) {
      holds_only_current_choice(market, history, applicant, school)
    }
  }

  prove every school: SchoolId {
    pupil_count(market, placement, school) == min(
      seats_of(market, school),
      application_count(history, ranking_of(market, school), school),
    )
  } by {
    ranking = ranking_of(market, school)
    holds_all_that_fit(market, history, school, ranking.size)
  }

  prove every applicant: ApplicantId {
    every school: SchoolId { not would_both_rather(market, placement, applicant, school) }
  } by {
    if prefers(market, applicant, school, seat_of(placement, applicant)) {
      saved_is_due(market, history, rejection(applicant, school))
      no_room_further_down(market, history, applicant, school)
    }
  }
}

// A school with no room for someone whom it ranked is full, and has no room for anyone below them.
proof fn no_room_further_down(
  market: Market,
  history: [Notice],
  applicant: ApplicantId,
  school: SchoolId,
) {
  require not has_room(market, history, applicant, school)

  spec ranking = ranking_of(market, school)
  claim if ranking.find(applicant) is some(rank) {
    application_count(history, ranking, school) >= seats_of(market, school)
      and every lower in rank..ranking.size {
        not has_room(market, history, ranking[lower], school)
      }
  }
}
