// How a node's ledger relates to the history of the whole round. Only claims use this module.
import ./balances { applicants_in, balance_of, filled_seats, schools_in }
import ./history { application_count, holds, is_due, is_lawful, saved_is_due }
import ./intake { count_applied }
import ./ledger { Ledger }
import ./market { ApplicantId, Market, SchoolId }
import ./notice { Notice, application, rejection }
import ./settling { current_choice }

pub spec fn is_ledger_of(market: Market, ledger: Ledger) -> Bool {
  ledger.district < market.districts.size and ledger.is_about(market.districts[ledger.district])
}

// The ledger has nothing that a crash could lose.
pub spec fn is_saved(history: [Notice], ledger: Ledger) -> Bool {
  every notice: Notice {
    if ledger.has_received(notice) { history.has(notice) }
  }
}

// The ledger has everything that its district ever saved.
pub spec fn is_up_to_date(history: [Notice], ledger: Ledger) -> Bool {
  every notice in history {
    if notice.recipient() == ledger.district { ledger.has_received(notice) }
  }
}

pub proof fn issued_is_due(market: Market, history: [Notice], ledger: Ledger, notice: Notice) {
  require is_ledger_of(market, ledger), is_saved(history, ledger), ledger.has_issued(notice)
  claim is_due(market, history, notice)

  (applicant, school) = (notice.applicant, notice.school)
  if notice.kind is :rejection {
    intake = ledger.intakes[school.number]
    if intake.ranking.order.find(applicant) is some(rank) {
      applications_are_saved(history, ledger, school, intake.ranking.order[..rank])
    }
  }
}

// The converse. Whatever the round needs next, its sender knows that it has to send.
pub proof fn due_is_issued(market: Market, history: [Notice], ledger: Ledger, notice: Notice) {
  require is_lawful(market, history), is_ledger_of(market, ledger), is_up_to_date(history, ledger)
  require is_due(market, history, notice), notice.sender() == ledger.district
  require notice.kind is :rejection
    or not ledger.has_received(rejection(notice.applicant, notice.school))
  claim ledger.stands_by(notice)

  (applicant, school) = (notice.applicant, notice.school)
  if notice.kind is :rejection {
    intake = ledger.intakes[school.number]
    if intake.ranking.order.find(applicant) is some(rank) {
      prove every rival in intake.ranking.order[..rank] {
        if history.has(application(rival, school)) { intake.applied.has(rival) }
      }
    }
  }
}

proof fn applications_are_saved(
  history: [Notice],
  ledger: Ledger,
  school: SchoolId,
  applicants: [ApplicantId],
) {
  require is_saved(history, ledger),
    school.district == ledger.district,
    school.number < ledger.intakes.size
  claim count_applied(applicants, ledger.intakes[school.number].applied)
    <= application_count(history, applicants, school)
}

pub proof fn balance_is_not_too_low(market: Market, history: [Notice], ledger: Ledger) {
  require is_ledger_of(market, ledger), is_saved(history, ledger)
  claim ledger.balance >= balance_of(market, history, ledger.district)

  applicants = applicants_in(market, ledger.district)
  prove every i, search in ledger.searches {
    if search.current() is none { current_choice(market, history, applicants[i]) is none }
  }

  schools = schools_in(market, ledger.district)
  prove every i, intake in ledger.intakes {
    intake.filled <= filled_seats(market, history, schools[i])
  }
}

pub proof fn balances_agree(market: Market, history: [Notice], ledger: Ledger) {
  require is_ledger_of(market, ledger), is_saved(history, ledger), is_up_to_date(history, ledger)
  claim ledger.balance == balance_of(market, history, ledger.district)

  applicants = applicants_in(market, ledger.district)
  prove every i, search in ledger.searches {
    search.current() == current_choice(market, history, applicants[i])
  } by {
    choices_agree(market, history, ledger, applicants[i])
  }

  schools = schools_in(market, ledger.district)
  prove every i, intake in ledger.intakes {
    intake.filled == filled_seats(market, history, schools[i])
  }
}

pub proof fn choices_agree(
  market: Market,
  history: [Notice],
  ledger: Ledger,
  applicant: ApplicantId,
) {
  require is_ledger_of(market, ledger), is_saved(history, ledger), is_up_to_date(history, ledger)
  require applicant.district == ledger.district, applicant.number < ledger.searches.size
  claim ledger.searches[applicant.number].current() == current_choice(market, history, applicant)
}

pub proof fn holders_agree(market: Market, history: [Notice], ledger: Ledger, school: SchoolId) {
  require is_ledger_of(market, ledger), is_saved(history, ledger), is_up_to_date(history, ledger)
  require school.district == ledger.district, school.number < ledger.intakes.size

  spec intake = ledger.intakes[school.number]
  claim every applicant: ApplicantId {
    holds(market, history, applicant, school)
      == (intake.applied.has(applicant) and intake.has_room_for(applicant))
  }

  prove every applicant: ApplicantId {
    intake.applied.has(applicant) == history.has(application(applicant, school))
  }
}

// Even with applications that it hasn't saved yet, a school only holds those whose current choice
// it is.
pub proof fn held_is_current(
  market: Market,
  history: [Notice],
  ledger: Ledger,
  applicant: ApplicantId,
  school: SchoolId,
) {
  require is_lawful(market, history), is_ledger_of(market, ledger), is_up_to_date(history, ledger)
  require school.district == ledger.district, school.number < ledger.intakes.size
  require is_due(market, history, application(applicant, school))
  require ledger.intakes[school.number].has_room_for(applicant)
  claim current_choice(market, history, applicant) == school

  intake = ledger.intakes[school.number]
  if history.has(rejection(applicant, school))
      and intake.ranking.order.find(applicant) is some(rank) {
    saved_is_due(market, history, rejection(applicant, school))
    rivals = intake.ranking.order[..rank]
    prove every rival in rivals {
      if history.has(application(rival, school)) { intake.applied.has(rival) }
    }
  }
}
