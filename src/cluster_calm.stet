// What can happen once every node is back and nothing fails any more, and what each such step
// achieves. The program doesn't call this code. It's here for the proof that a round ends.
part of cluster

// A step that's `elsewhere` only concerns the other round.
pub type CalmStep = retry(district: Size) | commit(district: Size) | arrive(packet: Int) | elsewhere

pub spec fn is_calm_step(before: Cluster, after: Cluster, step: CalmStep) -> Bool {
  loses_nothing(before, after, step) and has_its_effect(before, after, step)
}

pub fn Cluster.after_retry(self, district: Size) -> Cluster {
  proved require all_are_running(self), district < @servers.size
  claim is_calm_step(self, result, :retry(district))

  var next = self
  next.retry(district)
  prove every notice: Notice {
    if notice.sender() == district
        and is_due(@market, @history, notice)
        and not @history.has(notice) {
      is_in_outbox(next, envelope_for(notice))
    }
  } by {
    what_is_due_is_repeated(next, notice)
  }

  next
}

pub fn Cluster.after_commit(self, district: Size) -> Cluster {
  proved require all_are_running(self), district < @servers.size
  claim is_calm_step(self, result, :commit(district))

  var next = self
  next.commit(district)
  proof total_never_rises(@market, @history, next.history, @servers.size)
  prove every other in 0..@servers.size { balance_at(next, other) == balance_at(self, other) }
  proof if may_close_now(self, district) { last_balances_add_up_to_zero(next, district) }
  next
}

pub fn Cluster.after_arrival(self, packet: Int) -> Cluster {
  proved require all_are_running(self), @packets.has(packet)
  claim is_calm_step(self, result, :arrive(packet))

  proof if is_over(@market, @history) and @packets[packet].message is :notice(notice) {
    over_is_settled(@market, @history)
    nothing_is_pending(@market, @history, notice)
  }

  var next = self
  next.deliver(packet)
  next.discard(packet)
  next
}

pub spec fn all_are_running(cluster: Cluster) -> Bool {
  every server in cluster.servers { server.node is not none }
}

// Whatever had been done or sent still has been, apart from the packet that arrives. Only a node's
// own retry changes its pause.
spec fn loses_nothing(before: Cluster, after: Cluster, step: CalmStep) -> Bool {
  all_are_running(after)
    and after.market == before.market
    and is_within(before.history, after.history)
    and (every notice: Notice {
      not has_received(before, notice) or has_received(after, notice)
    })
    and (every district: Size {
      not is_closed(before, district) or is_closed(after, district)
    })
    and (every district: Size {
      step == :retry(district) or pause_at(after, district) == pause_at(before, district)
    })
    and (every envelope: Envelope {
      if is_in_outbox(before, envelope) {
        is_in_outbox(after, envelope) or is_on_network(after, envelope)
      }
    })
    and (every packet, envelope in before.packets {
      step == :arrive(packet) or after.packets.get(packet) == envelope
    })
    and (not is_over(before.market, before.history) or keeps_balances(before, after))
}

// Once the round is over, no balance changes, and none is forgotten.
spec fn keeps_balances(before: Cluster, after: Cluster) -> Bool {
  count = before.servers.size
  is_over(after.market, after.history) and every district in 0..count {
    balance_at(after, district) == balance_at(before, district) and every other in 0..count {
      if knows(before, district, other) { knows(after, district, other) }
    }
  }
}

spec fn has_its_effect(before: Cluster, after: Cluster, step: CalmStep) -> Bool {
  match step {
    :retry(district) => district >= before.servers.size or has_asked_again(before, after, district)
    :commit(district) =>
      district >= before.servers.size or has_saved_and_sent(before, after, district)
    :arrive(packet) => if before.packets.get(packet) is some(envelope) {
      has_acted_on(after, envelope)
    } else {
      true
    }
    :elsewhere => true
  }
}

spec fn has_asked_again(before: Cluster, after: Cluster, from: Size) -> Bool {
  (every notice: Notice {
    if notice.sender() == from and is_due(before.market, before.history, notice) {
      before.history.has(notice) or is_in_outbox(after, envelope_for(notice))
    }
  })
    and every to in 0..before.servers.size {
      to == from
        or is_closed(before, from)
        or is_in_outbox(after, question_for(from, to))
        or pause_at(after, from) < pause_at(before, from)
    }
}

spec fn has_saved_and_sent(before: Cluster, after: Cluster, district: Size) -> Bool {
  (every notice: Notice {
    if notice.recipient() == district and has_received(before, notice) { after.history.has(notice) }
  })
    and (every envelope: Envelope {
      if envelope.from == district and is_in_outbox(before, envelope) {
        is_on_network(after, envelope)
      }
    })
    and (not may_close_now(before, district) or is_closed(after, district))
}

spec fn has_acted_on(cluster: Cluster, envelope: Envelope) -> Bool {
  match envelope.message {
    :notice(notice) => has_received(cluster, notice)
    :receipt(_) => true
    :question => is_in_outbox(cluster, answer_from(cluster, envelope.to, envelope.from))
    :balance(balance) =>
      balance > balance_at(cluster, envelope.from) or knows(cluster, envelope.to, envelope.from)
  }
}

spec fn may_close_now(cluster: Cluster, district: Size) -> Bool {
  is_over(cluster.market, cluster.history) and every other in 0..cluster.servers.size {
    other == district or knows(cluster, district, other)
  }
}

// The district has heard the other's present balance, or no longer needs it.
spec fn knows(cluster: Cluster, district: Size, other: Size) -> Bool {
  is_closed(cluster, district) or has_heard(cluster, district, other)
}

spec fn has_heard(cluster: Cluster, district: Size, other: Size) -> Bool {
  node_at(cluster, district) is some(node)
    and other < node.balances.size
    and node.balances[other] is some(balance)
    and balance <= balance_at(cluster, other)
}

spec fn node_at(cluster: Cluster, district: Size) -> Node? {
  if district < cluster.servers.size { cluster.servers[district].node } else { none }
}

spec fn is_closed(cluster: Cluster, district: Size) -> Bool {
  district < cluster.servers.size and cluster.servers[district].journal.is_closed
}

spec fn balance_at(cluster: Cluster, district: Size) -> Int {
  if node_at(cluster, district) is some(node) { node.ledger.balance } else { 0 }
}

spec fn pause_at(cluster: Cluster, district: Size) -> Int {
  if node_at(cluster, district) is some(node) { node.pause } else { 0 }
}

spec fn has_received(cluster: Cluster, notice: Notice) -> Bool {
  node_at(cluster, notice.recipient()) is some(node) and node.ledger.has_received(notice)
}

spec fn is_in_outbox(cluster: Cluster, envelope: Envelope) -> Bool {
  node_at(cluster, envelope.from) is some(node) and node.will_send(envelope)
}

spec fn is_on_network(cluster: Cluster, envelope: Envelope) -> Bool {
  any _, packet in cluster.packets { packet == envelope }
}

spec fn envelope_for(notice: Notice) -> Envelope {
  Envelope { from: notice.sender(), to: notice.recipient(), message: :notice(notice) }
}

spec fn question_for(from: Size, to: Size) -> Envelope { Envelope { from, to, message: :question } }

spec fn answer_from(cluster: Cluster, from: Size, to: Size) -> Envelope {
  Envelope { from, to, message: :balance(balance_at(cluster, from)) }
}

// A node that has every district's last balance, its own included, sees that the round is over.
proof fn last_balances_add_up_to_zero(cluster: Cluster, district: Size) {
  require all_are_running(cluster), is_over(cluster.market, cluster.history)

  spec has_heard_all = every other in 0..cluster.servers.size {
    has_heard(cluster, district, other)
  }

  claim if node_at(cluster, district) is some(node) and has_heard_all {
    add_up_to_zero(node.balances)
  }

  (market, history) = (cluster.market, cluster.history)
  over_is_settled(market, history)
  settled_adds_up_to_zero(market, history)
  prove every other in 0..cluster.servers.size {
    balance_at(cluster, other) == balance_of(market, history, other)
  } by {
    if cluster.servers[other].node is some(node) {
      prove every notice in node.unsaved { history.has(notice) } by {
        nothing_is_pending(market, history, notice)
      }

      balances_agree(market, history, node.ledger)
    }
  }

  if node_at(cluster, district) is some(node) and has_heard_all {
    prove every count in 0..=node.balances.size {
      node.balances[..count].sum(balance => balance else 0) == total_balance(market, history, count)
    }
  }
}
