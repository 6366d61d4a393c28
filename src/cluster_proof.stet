// What stays true of a cluster whatever happens to it, and why.
part of cluster

spec fn is_sound(market: Market, history: [Notice], district: Int, server: Server) -> Bool {
  journal = server.journal
  (every notice: Notice {
    journal.notices.has(notice) == (history.has(notice) and notice.recipient() == district)
  })
    and (not journal.is_closed or is_over(market, history))
    and if server.node is some(node) {
      node.ledger.district == district
        and follows_journal(node, journal)
        and is_well_informed(market, history, node)
    } else {
      true
    }
}

// The node knows what it has saved and what it's about to save, and nothing else.
spec fn follows_journal(node: Node, journal: Journal) -> Bool {
  node.is_closed == journal.is_closed and every notice: Notice {
    node.ledger.has_received(notice) == (journal.notices.has(notice) or node.unsaved.has(notice))
  }
}

spec fn is_well_informed(market: Market, history: [Notice], node: Node) -> Bool {
  is_ledger_of(market, node.ledger)
    and (every notice in node.unsaved { is_due(market, history, notice) })
    and are_not_too_low(market, history, node.balances)
    and every notice: Notice {
      if node.is_done_with(notice) { history.has(notice) }
    }
}

spec fn are_not_too_low(market: Market, history: [Notice], balances: [Int?]) -> Bool {
  balances.size == market.districts.size and every district in 0..market.districts.size {
    if balances[district] is some(balance) { balance >= balance_of(market, history, district) }
  }
}

// The packet rests only on what's saved, so no crash can make it false.
spec fn is_truthful(market: Market, history: [Notice], envelope: Envelope) -> Bool {
  match envelope.message {
    :notice(notice) => is_due(market, history, notice) and envelope.to == notice.recipient()
    :receipt(notice) => history.has(notice)
    :question => true
    :balance(balance) => balance >= balance_of(market, history, envelope.from)
  }
}

// One node's save leaves the history lawful, the other nodes sound and every packet truthful.
proof fn saving_disturbs_nothing(cluster: Cluster, district: Size, saved: [Notice]) {
  require district < cluster.servers.size
  require cluster.servers[district].node is some(node) and is_within(saved, node.unsaved)

  spec later = cluster.history + saved
  claim is_lawful(cluster.market, later)
  claim every notice in saved { notice.recipient() == district }
  claim if is_over(cluster.market, cluster.history) { is_over(cluster.market, later) }
  claim every other, server in cluster.servers {
    other == district or is_sound(cluster.market, later, other, server)
  }

  claim every _, envelope in cluster.packets { is_truthful(cluster.market, later, envelope) }

  (market, history) = (cluster.market, cluster.history)
  stays_lawful(market, history, saved)
  total_never_rises(market, history, later, market.districts.size)

  prove every _, envelope in cluster.packets { is_truthful(market, later, envelope) } by {
    balance_never_rises(market, history, later, envelope.from)
  }
}

proof fn stays_well_informed(market: Market, history: [Notice], later: [Notice], node: Node) {
  require is_within(history, later), is_well_informed(market, history, node)
  claim is_well_informed(market, later, node)

  prove every notice in node.unsaved { is_due(market, later, notice) } by {
    stays_due(market, history, later, notice)
  }

  prove every district in 0..market.districts.size {
    balance_of(market, later, district) <= balance_of(market, history, district)
  } by {
    balance_never_rises(market, history, later, district)
  }
}

// A node that has just saved all it knows may speak, and may close the round.
proof fn may_speak(market: Market, history: [Notice], node: Node, envelopes: [Envelope]) {
  require is_ledger_of(market, node.ledger), is_saved(history, node.ledger)
  require is_lawful(market, history)
  require every envelope in envelopes { is_backed_by(envelope, node.ledger) }
  claim every envelope in envelopes {
    envelope.message is not :notice(_) or envelope.to < market.districts.size
  }

  claim every envelope in envelopes { is_truthful(market, history, envelope) }
  claim node.ledger.balance >= balance_of(market, history, node.ledger.district)

  balance_is_not_too_low(market, history, node.ledger)
  prove every envelope in envelopes { is_truthful(market, history, envelope) } by {
    if envelope.message is :notice(notice) { issued_is_due(market, history, node.ledger, notice) }
  }
}

proof fn may_close(market: Market, history: [Notice], balances: [Int?]) {
  require are_not_too_low(market, history, balances)
  claim if add_up_to_zero(balances) { is_over(market, history) }
}

// Whatever a node receives after the round is over, it had already saved.
proof fn closed_node_is_current(cluster: Cluster, district: Size) {
  require district < cluster.servers.size, cluster.servers[district].journal.is_closed
  claim is_settled(cluster.market, cluster.history)
  claim if cluster.servers[district].node is some(node) {
    every number, search in node.ledger.searches {
      search.current()
        == current_choice(cluster.market, cluster.history, ApplicantId { district, number })
    }
  }

  (market, history) = (cluster.market, cluster.history)
  over_is_settled(market, history)
  if cluster.servers[district].node is some(node) {
    prove every notice in node.unsaved { history.has(notice) } by {
      nothing_is_pending(market, history, notice)
    }

    prove every number, search in node.ledger.searches {
      search.current() == current_choice(market, history, ApplicantId { district, number })
    } by {
      choices_agree(market, history, node.ledger, ApplicantId { district, number })
    }
  }
}

proof fn closed_rosters_are_current(cluster: Cluster, district: Size) {
  require district < cluster.servers.size, cluster.servers[district].journal.is_closed

  spec market = cluster.market
  spec history = cluster.history
  claim is_settled(market, history)
  claim if cluster.servers[district].node is some(node) {
    every number, intake in node.ledger.intakes {
      every applicant: ApplicantId {
        (intake.applied.has(applicant) and intake.has_room_for(applicant))
          == (current_choice(market, history, applicant) == SchoolId { district, number })
      }
    }
  }

  over_is_settled(market, history)
  if cluster.servers[district].node is some(node) {
    prove every notice in node.unsaved { history.has(notice) } by {
      nothing_is_pending(market, history, notice)
    }

    prove every number, intake in node.ledger.intakes {
      every applicant: ApplicantId {
        (intake.applied.has(applicant) and intake.has_room_for(applicant))
          == (current_choice(market, history, applicant) == SchoolId { district, number })
      }
    } by {
      school = SchoolId { district, number }
      holders_agree(market, history, node.ledger, school)
      if holds(market, history, applicant, school) {
        holds_only_current_choice(market, history, applicant, school)
      }
    }
  }
}

proof fn pupils_are_current(cluster: Cluster, school: SchoolId) {
  spec market = cluster.market
  spec history = cluster.history
  claim if cluster.servers.get(school.district) is some(server)
      and server.node is some(node)
      and node.ledger.intakes.get(school.number) is some(intake) {
    every pupil: ApplicantId {
      if intake.applied.has(pupil) and intake.has_room_for(pupil) {
        current_choice(market, history, pupil) == school
      }
    }
  }

  if cluster.servers.get(school.district) is some(server)
      and server.node is some(node)
      and node.ledger.intakes.get(school.number) is some(intake) {
    prove every pupil: ApplicantId {
      if intake.applied.has(pupil) and intake.has_room_for(pupil) {
        current_choice(market, history, pupil) == school
      }
    } by {
      if history.has(application(pupil, school)) {
        saved_is_due(market, history, application(pupil, school))
      }

      held_is_current(market, history, node.ledger, pupil, school)
    }
  }
}
