// Puts results into words.
import ./market { Market, Placements, SchoolId }
import ./node { Message }
import ./notice { Notice }
import ./simulation { Event, Outcome }

// One line for each applicant, in the order of the market's file.
pub fn placements(market: Market, seats: Placements) -> Text {
  var text = ""
  for district, members in market.districts {
    for number, applicant in members.applicants {
      first = seats.first[district][number]
      last = if seats.second is some(second) { second[district][number] } else { first }
      (before, after) = (seat_text(market, first), seat_text(market, last))
      match applicant.attendance {
        :late => text.add("{applicant.name}: applied late -> {after}\n")
        :withdraws => text.add("{applicant.name}: {before} -> has withdrawn\n")
        :stays if first == last => text.add("{applicant.name}: {before}\n")
        :stays => text.add("{applicant.name}: {before} -> {after}\n")
      }
    }
  }

  text
}

fn seat_text(market: Market, seat: SchoolId?) -> Str {
  if seat is some(school) { market.school(school).name } else { "no seat" }
}

// Describes a run whose placement was found to be right.
pub fn summary(seed: Int, outcome: Outcome) -> Text {
  counts = outcome.counts
  "seed {seed}: final by tick {outcome.last_closed_at}, and the same as on one machine "
    + "(packets {counts.sent}, lost {counts.lost}, repeated {counts.repeated}, crashes {counts.crashes})"
}

// One line of a trace.
pub fn event(market: Market, tick: Int, happened: Event) -> Text {
  description = match happened {
    :started(district) => "{market.districts[district].name} starts"
    :saved(district, count) =>
      "{market.districts[district].name} saves {count.with_noun("notice", "notices")}"
    :crashed(district, written, unsaved) =>
      "{market.districts[district].name} crashes, having saved {written} of {unsaved} new notices"
    :closed(:first, district) => "{market.districts[district].name} makes its offers final"
    :closed(:second, district) => "{market.districts[district].name} makes its second offers final"
    :packet(fate, serial, round, envelope) => {
      route = "{market.districts[envelope.from].name} > {market.districts[envelope.to].name}"
      label = if market.has_second_round { "[round {round.number}] " } else { "" }
      "#{serial} {fate.name} {route}: {label}{message_text(market, envelope.message)}"
    }
  }

  "{"{tick}".pad_start(5)} {description}"
}

fn message_text(market: Market, message: Message) -> Text {
  match message {
    :notice(notice) => notice_text(market, notice)
    :receipt(notice) => "receipt for ({notice_text(market, notice)})"
    :question => "what's your balance?"
    :balance(balance) => "my balance is {balance}"
  }
}

fn notice_text(market: Market, notice: Notice) -> Text {
  applicant = market.applicant(notice.applicant).name
  school = market.school(notice.school).name
  match notice.kind {
    :application => "{applicant} applies to {school}"
    :rejection => "{school} rejects {applicant}"
  }
}
