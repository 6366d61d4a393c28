// Rules that hold of a cluster after any events at all. `Cluster.placement` has the claim that the
// result is the applicant-optimal one, and `Cluster.roster` that no school is overfilled.
part of cluster

pub proof fn nobody_has_two_seats(
  cluster: Cluster,
  applicant: ApplicantId,
  school: SchoolId,
  other: SchoolId,
) {
  require has_school(cluster.market, school), has_school(cluster.market, other)
  claim if cluster.roster(school) is some(these) and cluster.roster(other) is some(those) {
    if these.has(applicant) and those.has(applicant) { school == other }
  }
}

// A final offer is a seat that the school's own node holds for that applicant, whether or not the
// school's district has closed the round yet. No other school holds one for them.
pub proof fn a_final_offer_is_a_held_seat(
  cluster: Cluster,
  applicant: ApplicantId,
  school: SchoolId,
) {
  require has_applicant(cluster.market, applicant), has_school(cluster.market, school)
  claim if cluster.final_offers(applicant.district) is some(offers)
      and cluster.roster(school) is some(pupils) {
    pupils.has(applicant) == (offers[applicant.number] == school)
  }

  (market, history) = (cluster.market, cluster.history)
  if cluster.final_offers(applicant.district) is not none
      and cluster.servers[school.district].node is some(node) {
    prove every notice in node.unsaved { history.has(notice) } by {
      nothing_is_pending(market, history, notice)
    }

    holders_agree(market, history, node.ledger, school)
  }
}

// Once any district has closed the round, no application or rejection is news to its recipient,
// whether it's on the network or some node has yet to send it.
pub proof fn nothing_can_displace_a_final_offer(cluster: Cluster, district: Size, notice: Notice) {
  require district < cluster.servers.size, cluster.servers[district].journal.is_closed
  require (any _, envelope in cluster.packets { envelope.message == :notice(notice) })
    or any server in cluster.servers {
      server.node is some(node) and node.ledger.has_issued(notice)
    }

  claim notice.recipient() < cluster.servers.size
    and cluster.servers[notice.recipient()].journal.notices.has(notice)

  (market, history) = (cluster.market, cluster.history)
  over_is_settled(market, history)
  prove every server in cluster.servers {
    if server.node is some(node) and node.ledger.has_issued(notice) {
      is_due(market, history, notice)
    }
  } by {
    if server.node is some(node) {
      prove every unsaved in node.unsaved { history.has(unsaved) } by {
        nothing_is_pending(market, history, unsaved)
      }

      issued_is_due(market, history, node.ledger, notice)
    }
  }

  // So the notice is due either way, and a settled history has every notice that's due.
  nothing_is_pending(market, history, notice)
  due_names_members(market, history, notice)
}

// Every method keeps the market and only adds to the history, so `later` can be any later state.
pub proof fn final_offers_never_change(cluster: Cluster, later: Cluster, district: Size) {
  require later.market == cluster.market, cluster.history.is_prefix_of(later.history)
  require district < cluster.servers.size
  claim if cluster.final_offers(district) is some(offers)
      and later.final_offers(district) is some(later_offers) {
    later_offers == offers
  }

  if cluster.final_offers(district) is not none {
    settled_is_complete(cluster.market, cluster.history, later.history)
  }
}

// So no crash can lose a notice that its sender has stopped repeating.
pub proof fn a_receipt_is_for_a_saved_notice(cluster: Cluster, notice: Notice) {
  require any _, envelope in cluster.packets { envelope.message == :receipt(notice) }
  claim cluster.servers.get(notice.recipient()) is some(server)
    and server.journal.notices.has(notice)
}

// `Node.retry` repeats every needed notice that the node isn't done with. So a node, restarted or
// not, goes on sending each one until its recipient has saved it.
pub proof fn no_notice_is_given_up(cluster: Cluster, district: Size, notice: Notice) {
  require district < cluster.servers.size
  require cluster.servers[district].node is some(node) and node.is_done_with(notice)
  claim cluster.servers.get(notice.recipient()) is some(server)
    and server.journal.notices.has(notice)

  saved_is_due(cluster.market, cluster.history, notice)
}

// Each notice that the rules call for has been saved, or else its sender's next retry repeats it.
pub proof fn what_is_due_is_repeated(cluster: Cluster, notice: Notice) {
  require is_due(cluster.market, cluster.history, notice), not cluster.history.has(notice)
  claim notice.sender() < cluster.servers.size and notice.recipient() < cluster.servers.size
  claim if cluster.servers[notice.sender()].node is some(node) {
    not node.is_closed and node.ledger.stands_by(notice) and not node.is_done_with(notice)
  }

  (market, history) = (cluster.market, cluster.history)
  due_names_members(market, history, notice)
  if is_over(market, history) {
    over_is_settled(market, history)
    nothing_is_pending(market, history, notice)
  }

  if cluster.servers[notice.sender()].node is some(node) {
    answer = rejection(notice.applicant, notice.school)
    if history.has(answer) { saved_is_due(market, history, answer) }
    due_is_issued(market, history, node.ledger, notice)
  }
}
