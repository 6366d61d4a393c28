// Why a history can't go on growing, and can't stop short. Only claims use this module.
import ./balances { all_applicants }
import ./history { due_names_members, is_due, is_lawful, is_within }
import ./market { ApplicantId, Market, Placement, SchoolId, second_market }
import ./notice { Notice, application, rejection }
import ./settling { current_choice, is_settled }
import ./stability { choices_of, has_applicant }

// The length of all the applicants' lists together.
pub spec fn choice_count(market: Market) -> Int {
  all_applicants(market, market.districts.size).sum(applicant => choices_of(market, applicant).size)
}

pub proof fn shorter_lists_have_fewer_choices(market: Market, round: Market) {
  require round.districts.size == market.districts.size
  require every district, members in market.districts {
    round.districts[district].applicants.size == members.applicants.size
  }

  require every id: ApplicantId { choices_of(round, id).size <= choices_of(market, id).size }
  claim choice_count(round) <= choice_count(market)
}

// The same, with each changed list in the old one's place, and one more choice to fall back on.
pub spec fn second_choice_count(market: Market) -> Int {
  all_applicants(market, market.districts.size)
    .sum(applicant => second_list_size(market, applicant))
}

spec fn second_list_size(market: Market, id: ApplicantId) -> Int {
  if has_applicant(market, id)
      and market.districts[id.district].applicants[id.number].new_choices is some(list) {
    list.order.size + 1
  } else {
    choices_of(market, id).size
  }
}

pub proof fn second_lists_are_bounded(market: Market, first: Placement) {
  claim choice_count(second_market(market, first)) <= second_choice_count(market)

  round = second_market(market, first)
  prove every id: ApplicantId { choices_of(round, id).size <= second_list_size(market, id) }
}

// An application, and perhaps a rejection.
pub const notices_per_choice = 2

// How many more notices could ever be saved.
pub spec fn unused_count(market: Market, history: [Notice]) -> Int {
  claim 0 <= result <= notices_per_choice * choice_count(market)

  all_applicants(market, market.districts.size)
    .sum(applicant => unused_by(market, history, applicant))
}

spec fn unused_by(market: Market, history: [Notice], applicant: ApplicantId) -> Int {
  claim 0 <= result <= notices_per_choice * choices_of(market, applicant).size

  choices = choices_of(market, applicant)
  choices.count(school => not history.has(application(applicant, school)))
    + choices.count(school => not history.has(rejection(applicant, school)))
}

// Until everyone is settled, some notice is due that hasn't been saved. So saving all that's due
// uses one up.
pub proof fn saving_all_uses_one_up(market: Market, history: [Notice], later: [Notice]) {
  require is_lawful(market, history), not is_settled(market, history), is_within(history, later)
  require every notice: Notice {
    if is_due(market, history, notice) { later.has(notice) }
  }

  claim unused_count(market, later) < unused_count(market, history)

  prove every notice: Notice {
    if is_due(market, history, notice) and not history.has(notice) {
      unused_count(market, later) < unused_count(market, history)
    }
  } by {
    uses_one_up(market, history, later, notice)
  }

  prove every applicant: ApplicantId {
    if current_choice(market, history, applicant) is some(school) {
      is_due(market, history, application(applicant, school))
        and not history.has(rejection(applicant, school))
    }
  }
}

proof fn uses_one_up(market: Market, history: [Notice], later: [Notice], notice: Notice) {
  require is_lawful(market, history), is_due(market, history, notice), is_within(history, later)
  require later.has(notice), not history.has(notice)
  claim unused_count(market, later) < unused_count(market, history)

  due_names_members(market, history, notice)
  prove every applicant: ApplicantId {
    unused_by(market, later, applicant) <= unused_by(market, history, applicant)
  }

  prove unused_by(market, later, notice.applicant) < unused_by(market, history, notice.applicant)
}
