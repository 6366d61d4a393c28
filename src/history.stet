// Deferred acceptance in any order. A history is all the notices that have been saved anywhere, and
// each has to be due, given those before it. Only claims use this module.
import ./market { ApplicantId, Market, Placement, SchoolId }
import ./notice { Notice, application, rejection }
import ./stability {
  choices_of, has_applicant, has_school, is_stable, ranking_of, seat_of, seats_of,
  would_both_rather,
}

pub spec fn is_lawful(market: Market, history: [Notice]) -> Bool {
  every i in 0..history.size { is_due(market, history[..i], history[i]) }
}

pub spec fn is_due(market: Market, history: [Notice], notice: Notice) -> Bool {
  match notice.kind {
    :application => may_apply(market, history, notice.applicant, notice.school)
    :rejection => history.has(application(notice.applicant, notice.school))
      and not has_room(market, history, notice.applicant, notice.school)
  }
}

// The applicant chose this school, and every better choice has rejected them.
pub spec fn may_apply(
  market: Market,
  history: [Notice],
  applicant: ApplicantId,
  school: SchoolId,
) -> Bool {
  choices = choices_of(market, applicant)
  choices.find(school) is some(position)
    and every better in 0..position { history.has(rejection(applicant, choices[better])) }
}

// The school ranked this applicant, and those above them who have applied don't take every seat.
pub spec fn has_room(
  market: Market,
  history: [Notice],
  applicant: ApplicantId,
  school: SchoolId,
) -> Bool {
  ranking = ranking_of(market, school)
  ranking.find(applicant) is some(rank)
    and application_count(history, ranking[..rank], school) < seats_of(market, school)
}

pub spec fn application_count(
  history: [Notice],
  applicants: [ApplicantId],
  school: SchoolId,
) -> Int {
  applicants.count(applicant => history.has(application(applicant, school)))
}

pub spec fn holds(
  market: Market,
  history: [Notice],
  applicant: ApplicantId,
  school: SchoolId,
) -> Bool {
  history.has(application(applicant, school)) and has_room(market, history, applicant, school)
}

pub spec fn is_within(history: [Notice], later: [Notice]) -> Bool {
  every notice in history { later.has(notice) }
}

// This is why a late or repeated notice does no harm.
pub proof fn stays_due(market: Market, history: [Notice], later: [Notice], notice: Notice) {
  require is_within(history, later), is_due(market, history, notice)
  claim is_due(market, later, notice)

  ranking = ranking_of(market, notice.school)
  if ranking.find(notice.applicant) is some(rank) {
    applications_add_up(history, later, ranking[..rank], notice.school)
  }
}

pub proof fn applications_add_up(
  history: [Notice],
  later: [Notice],
  applicants: [ApplicantId],
  school: SchoolId,
) {
  require is_within(history, later)
  claim application_count(history, applicants, school)
    <= application_count(later, applicants, school)
}

pub proof fn saved_is_due(market: Market, history: [Notice], notice: Notice) {
  require is_lawful(market, history), history.has(notice)
  claim is_due(market, history, notice)

  if history.find(notice) is some(i) { stays_due(market, history[..i], history, notice) }
}

// A market only ranks its own members, so a notice that's due has a node to go to.
pub proof fn due_names_members(market: Market, history: [Notice], notice: Notice) {
  require is_lawful(market, history), is_due(market, history, notice)
  claim has_applicant(market, notice.applicant) and has_school(market, notice.school)
  claim choices_of(market, notice.applicant).has(notice.school)
}

pub proof fn stays_lawful(market: Market, history: [Notice], more: [Notice]) {
  require is_lawful(market, history), every notice in more { is_due(market, history, notice) }
  claim is_lawful(market, history + more)

  later = history + more
  prove every i in 0..later.size { is_due(market, later[..i], later[i]) } by {
    if i >= history.size { stays_due(market, history, later[..i], later[i]) }
  }
}

// Gale and Shapley's argument: nobody is rejected by a school that a stable placement gives them.
pub proof fn rejections_are_forced(market: Market, history: [Notice], stable: Placement) {
  require is_lawful(market, history), is_stable(market, stable)
  claim avoids_rejections(history, stable)
  decreases history.size

  if history.last() is some(last) {
    earlier = history[..history.size - 1]
    rejections_are_forced(market, earlier, stable)
    if last.kind is :rejection and seat_of(stable, last.applicant) == last.school {
      has_room_for_stable_pupil(market, earlier, stable, last.applicant, last.school)
    }
  }
}

pub spec fn avoids_rejections(history: [Notice], placement: Placement) -> Bool {
  every notice in history {
    notice.kind is :application or seat_of(placement, notice.applicant) != notice.school
  }
}

// Everyone above this pupil who has applied must be a pupil too, so they can't take every seat.
proof fn has_room_for_stable_pupil(
  market: Market,
  history: [Notice],
  stable: Placement,
  pupil: ApplicantId,
  school: SchoolId,
) {
  require is_lawful(market, history), is_stable(market, stable), avoids_rejections(history, stable)
  require seat_of(stable, pupil) == school
  claim has_room(market, history, pupil, school)

  ranking = ranking_of(market, school)
  if ranking.find(pupil) is some(rank) {
    prove every rival in ranking[..rank] {
      if history.has(application(rival, school)) { seat_of(stable, rival) == school }
    } by {
      // The rival was rejected by every better choice, so anywhere else they'd prefer this school.
      saved_is_due(market, history, application(rival, school))

      // The school would prefer them to this pupil too, which stability rules out.
      prove not would_both_rather(market, stable, rival, school)
    }

    prove application_count(history, ranking[..rank], school)
      <= ranking[..rank].count(rival => seat_of(stable, rival) == school)
  }
}
