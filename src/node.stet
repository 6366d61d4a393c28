// The rules that one district's node follows.
//
// It saves each notice that it receives, and says nothing that rests on one until that's saved. It
// repeats each notice of its own until it gets a receipt. It closes the round, which makes its
// offers final, when the districts' balances add up to 0. Balances never rise, so a stale one can
// only make it wait. The longer it has waited, the less often it asks for them.
import ./ledger { Ledger, count_overflowed }
import ./market { ApplicantId, District, SchoolId }
import ./notice { Notice }

// A node's pause between questions grows by one for every so many retries. So a pause delays the
// end of a round by at most an eighth of the time that it has taken.
const retries_per_longer_pause = 8

pub type Message =
  | notice(Notice)
  | receipt(Notice)  // The sender has saved this notice.
  | question         // What's your balance?
  | balance(Int)

pub data Envelope { from: Size, to: Size, message: Message }

// All that survives a crash.
pub data Journal { notices: List<Notice> = [], is_closed: Bool = false }

pub type Node {
  pub readonly ledger: Ledger,
  pub readonly unsaved: List<Notice> = [],
  unconfirmed: Set<Notice> = Set(),
  outbox: List<Envelope> = [],
  pub readonly balances: List<Int?>,  // the lowest that each district has reported
  pub readonly is_closed: Bool,
  pub readonly pause: Size = 0,  // how many retries will pass before one asks for balances
  next_pause: Size = 0,          // how long the pause after that question will be
  retries_in_cycle: Size = 0,    // `next_pause` grows each time that this comes around to 0
}
  claim @ledger.district < @balances.size
  claim @pause <= @next_pause < @balances.size and @retries_in_cycle < retries_per_longer_pause
  claim every notice in @unconfirmed { @ledger.has_issued(notice) }
  claim every envelope in @outbox { is_backed_by(envelope, @ledger) }
  claim every envelope in @outbox {
    envelope.message is :notice(_) or envelope.to < @balances.size
  }

// The node has stopped repeating a notice that the round needs. Only a receipt makes it do that.
pub spec fn Node.is_done_with(self, notice: Notice) -> Bool {
  @ledger.stands_by(notice) and not @unconfirmed.has(notice)
}

// The next `commit` will hand this over.
pub spec fn Node.will_send(self, envelope: Envelope) -> Bool { @outbox.has(envelope) }

// The ledger bears out what this envelope says.
pub spec fn is_backed_by(envelope: Envelope, ledger: Ledger) -> Bool {
  envelope.from == ledger.district and match envelope.message {
    :notice(notice) => ledger.has_issued(notice) and envelope.to == notice.recipient()
    :receipt(notice) => ledger.has_received(notice)
    :question => true
    :balance(balance) => balance >= ledger.balance
  }
}

pub spec fn add_up_to_zero(balances: [Int?]) -> Bool {
  (every balance in balances { balance is not none })
    and balances.sum(balance => balance else 0) == 0
}

// Starts a node from what it has saved, which at first is nothing.
pub fn Node.start(
  district: Size,
  members: District,
  district_count: Size,
  journal: Journal,
) -> Node {
  proved require district < district_count
  claim result.ledger.district == district and result.ledger.is_about(members)
  claim every notice: Notice {
    result.ledger.has_received(notice) == journal.notices.has(notice)
  }

  claim result.unsaved.is_empty() and result.is_closed == journal.is_closed
  claim result.balances.size == district_count
    and every balance in result.balances { balance is none }
  claim every notice: Notice { not result.is_done_with(notice) }

  // Receipts aren't saved, so every notice that the journal leads to has to go out again.
  var ledger = Ledger.new(district, members), unconfirmed = Set<Notice>()
  for notice in journal.notices {
    invariant every other: Notice {
      if other.kind is :rejection and ledger.stands_by(other) { unconfirmed.has(other) }
    }

    if ledger.receive(notice) is some(next) and next.kind is :rejection { unconfirmed.add(next) }
  }

  unconfirmed.extend(ledger.current_applications())
  balances = List<Int?>.filled(district_count, none)
  Node { ledger, unconfirmed, balances, is_closed: journal.is_closed }
}

// This changes only the node's memory. Its answers wait for the next `commit`.
pub fn Node.receive(edit self, from: Size, message: Message) {
  proved require from < @balances.size
  proved require if message is :notice(notice) { @ledger.can_receive(notice) }
  claim never panics except [count_overflowed]
  claim @ledger.district == old @ledger.district and @is_closed == old @is_closed
  claim @pause == old @pause
  claim every members: District {
    if (old @ledger).is_about(members) { @ledger.is_about(members) }
  }

  claim every notice: Notice {
    @ledger.has_received(notice)
      == (message == :notice(notice) or (old @ledger).has_received(notice))
  }

  claim @unsaved
    == if message is :notice(notice) and not (old @ledger).has_received(notice) {
      old @unsaved + [notice]
    } else {
      old @unsaved
    }

  claim @balances == old @balances
    or (message is :balance(balance)
      and from < @balances.size
      and @balances == (old @balances).with_item_at(from, balance))

  claim every notice: Notice {
    if @is_done_with(notice) {
      message == :receipt(notice) or (old self).is_done_with(notice)
    }
  }

  claim every envelope: Envelope {
    if (old self).will_send(envelope) { @will_send(envelope) }
  }

  // It answers every time, even after the round is closed, and keeps the lowest balance it's told.
  claim match message {
    :notice(notice) =>
      @will_send(Envelope { from: @ledger.district, to: from, message: :receipt(notice) })
    :receipt(notice) => @is_done_with(notice) or not @ledger.stands_by(notice)
    :question =>
      @will_send(Envelope { from: @ledger.district, to: from, message: :balance(@ledger.balance) })
    :balance(balance) => @balances[from] == min(balance, (old @balances)[from] else balance)
  }

  match message {
    :notice(notice) => {
      if not @ledger.has_received(notice) {
        @unsaved.push(notice)
        if @ledger.receive(notice) is some(next) {
          @unconfirmed.add(next)
          @send(next.recipient(), :notice(next))
        }
      }

      @send(from, :receipt(notice))
    }
    :receipt(notice) => { @unconfirmed.swap_remove(notice) }
    :question => @send(from, :balance(@ledger.balance))
    :balance(balance) => @balances[from] = min(balance, @balances[from] else balance)
  }
}

// Repeats the node's notices, and asks for balances unless it's pausing. Call it after a start, and
// then on a timer.
pub fn Node.retry(edit self) {
  claim identical(self, Node {
    ..old self,
    outbox: @outbox,
    pause: @pause,
    next_pause: @next_pause,
    retries_in_cycle: @retries_in_cycle,
  })

  claim every envelope: Envelope {
    if (old self).will_send(envelope) { @will_send(envelope) }
  }

  // Until the round is closed, it repeats each notice that's needed and has had no receipt.
  claim @is_closed or every notice: Notice {
    if @ledger.stands_by(notice) and not @is_done_with(notice) {
      @will_send(Envelope {
        from: @ledger.district,
        to: notice.recipient(),
        message: :notice(notice),
      })
    }
  }

  // And it either asks every other district for its balance, or gets one retry nearer to that.
  claim @is_closed or @pause < old @pause or every to in 0..@balances.size {
    to == @ledger.district
      or @will_send(Envelope { from: @ledger.district, to, message: :question })
  }

  if @is_closed { return }
  from = @ledger.district
  for notice in @unconfirmed {
    @outbox.push(Envelope { from, to: notice.recipient(), message: :notice(notice) })
  }

  @grow_next_pause()
  if @pause > 0 {
    @pause -= 1
    return
  }

  @pause = @next_pause
  for to in 0..@balances.size {
    if to != from { @outbox.push(Envelope { from, to, message: :question }) }
  }
}

// At the longest pause, a node among N districts asks the others on every Nth retry. That's less
// than one question for each retry, on average, so the pause grows no further.
fn Node.grow_next_pause(edit self) {
  longest_pause = @balances.size - 1
  @retries_in_cycle = (@retries_in_cycle + 1) % retries_per_longer_pause
  if @retries_in_cycle == 0 and @next_pause < longest_pause { @next_pause += 1 }
}

// Saves what the node has learned, and only then hands over its messages. They have no other way
// out.
pub fn Node.commit(edit self, edit journal: Journal) -> List<Envelope> {
  claim journal.notices == old journal.notices + old @unsaved and @unsaved.is_empty()
  claim @pause == old @pause
  claim identical(@ledger, old @ledger)
    and every envelope in result { is_backed_by(envelope, @ledger) }
  claim @balances == (old @balances).with_item_at(@ledger.district, @ledger.balance)
  claim @is_closed == (old @is_closed or add_up_to_zero(@balances))
  claim journal.is_closed == (old journal.is_closed or add_up_to_zero(@balances))
  claim every envelope: Envelope { result.has(envelope) == (old self).will_send(envelope) }
  claim every notice: Notice { @is_done_with(notice) == (old self).is_done_with(notice) }

  journal.notices.append(replace(edit @unsaved, []))
  @balances[@ledger.district] = @ledger.balance
  if nobody_is_looking(@balances) {
    journal.is_closed = true
    @is_closed = true
  }

  replace(edit @outbox, [])
}

// The school of each of this district's applicants, once the offers are final.
pub fn Node.final_offers(self) -> List<SchoolId?>? {
  if not @is_closed { return none }
  @ledger.searches.map(search => search.current())
}

// Who holds a seat at each of this district's schools, once the offers are final.
pub fn Node.final_rosters(self) -> List<List<ApplicantId>>? {
  if not @is_closed { return none }
  @ledger.intakes.map(intake => intake.roster())
}

fn Node.send(edit self, to: Size, message: Message) {
  proved require is_backed_by(Envelope { from: @ledger.district, to, message }, @ledger)
  proved require message is :notice(_) or to < @balances.size

  @outbox.push(Envelope { from: @ledger.district, to, message })
}

fn nobody_is_looking(balances: [Int?]) -> Bool {
  claim result == add_up_to_zero(balances)

  var total = 0
  for balance in balances {
    total = total.checked_add(balance else return false) else count_overflowed()
  }

  total == 0
}
