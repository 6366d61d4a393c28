// One round's nodes and journals, and the packets between them. Its methods are all the things that
// can happen, and its caller chooses their order.
part cluster_guarantees, cluster_proof, cluster_calm, cluster_errands, cluster_ending

import ./agreement {
  balance_is_not_too_low, balances_agree, choices_agree, due_is_issued, held_is_current,
  holders_agree, is_ledger_of, is_saved, issued_is_due,
}
import ./balances {
  balance_never_rises, balance_of, is_over, over_is_settled, settled_adds_up_to_zero, total_balance,
  total_never_rises,
}
import ./history {
  due_names_members, holds, is_due, is_lawful, is_within, saved_is_due, stays_due, stays_lawful,
}
import ./ledger { count_overflowed }
import ./market { ApplicantId, District, Market, Placement, SchoolId, are_rosters_in }
import ./node { Envelope, Journal, Node, add_up_to_zero, is_backed_by }
import ./notice { Notice, application, rejection }
import ./progress { choice_count, notices_per_choice, saving_all_uses_one_up, unused_count }
import ./settling {
  current_choice, current_placement, holds_only_current_choice, is_settled, nothing_is_pending,
  settled_is_complete, settled_is_optimal,
}
import ./stability { has_applicant, has_school, is_applicant_optimal, seats_of }

// `node` is none from a crash until the restart.
pub data Server { journal: Journal = Journal {}, node: Node? = none }

pub type Cluster {
  // The round's lists, which no code needs all together. Each node is given its part as it starts.
  pub readonly market: ProofOnly<Market>,
  pub readonly servers: List<Server>,
  pub readonly packets: Map<Int, Envelope> = Map(),
  pub readonly sent_count: Int = 0,  // Packets are numbered from 0, in the order they were sent.
  // what the journals hold, in the order saved
  pub readonly history: ProofOnly<List<Notice>> = proof_only([]),
}
  claim @servers.size == @market.districts.size and is_lawful(@market, @history)
  claim every district, server in @servers { is_sound(@market, @history, district, server) }
  claim every _, envelope in @packets { is_truthful(@market, @history, envelope) }
  claim every number, envelope in @packets {
    number < @sent_count and envelope.from < @servers.size and envelope.to < @servers.size
  }

  claim every method { (old @history).is_prefix_of(@history) }
  // No crash or restart reopens a district's round.
  claim every method {
    @market == old @market and every district, server in old @servers {
      not server.journal.is_closed or @servers[district].journal.is_closed
    }
  }

// No node is running yet.
pub fn Cluster.new(market: ProofOnly<Market>, district_count: Size) -> Cluster {
  proved require district_count == market.districts.size
  claim result.market == market

  Cluster { market, servers: List.filled(district_count, Server {}) }
}

pub fn Cluster.is_running(self, district: Size) -> Bool { @servers[district].node is not none }

// Starts a district's node. It gets its own part of the market and its own journal, and no more.
pub fn Cluster.start(edit self, district: Size, members: District) {
  require district < @servers.size
  proved require members == @market.districts[district]
  claim never panics except [count_overflowed]
  claim terminates

  // So restarting the nodes that are down always leaves them all running.
  claim @is_running(district)
  claim every other, server in old @servers {
    other == district or identical(@servers[other], server)
  }

  @servers[district].node = Node.start(district, members, @servers.size, @servers[district].journal)
}

// Stops a node, which loses its memory. If it was in the middle of a save, then the first
// `written` of its unsaved notices have reached the disk.
pub fn Cluster.crash(edit self, district: Size, written: Size) {
  require district < @servers.size
  claim never panics
  claim terminates
  claim not @is_running(district)

  edit server = @servers[district]
  node = server.node.take() else return
  saved = node.unsaved.first_items(written)
  server.journal.notices.extend(saved)
  proof saving_disturbs_nothing(old self, district, saved)
  @history = proof_only(@history + saved)
}

// Hands a packet to its node, if that's running. It can be delivered again until it's discarded.
pub fn Cluster.deliver(edit self, packet: Int) {
  proved require @packets.has(packet)
  claim never panics except [count_overflowed]
  claim terminates

  envelope = @packets[packet]
  if edit @servers[envelope.to].node is some(node) { node.receive(envelope.from, envelope.message) }
}

pub fn Cluster.discard(edit self, packet: Int) { _ = @packets.swap_remove(packet) }

pub fn Cluster.retry(edit self, district: Size) {
  require district < @servers.size
  claim never panics
  claim terminates

  if edit @servers[district].node is some(node) { node.retry() }
}

// Has a node save its work, and puts its messages on the network.
pub fn Cluster.commit(edit self, district: Size) {
  require district < @servers.size
  claim never panics except [count_overflowed]
  claim terminates
  claim every number, envelope in old @packets { @packets.get(number) == envelope }
  claim if (old @servers)[district].node is some(node) {
    @history == old @history + node.unsaved and every envelope: Envelope {
      if node.will_send(envelope) { is_on_network(self, envelope) }
    }
  }

  edit server = @servers[district]
  edit node = server.node else return
  spec later = @history + node.unsaved
  proof saving_disturbs_nothing(old self, district, node.unsaved)
  proof stays_well_informed(@market, @history, later, node)
  envelopes = node.commit(edit server.journal)
  @history = proof_only(later)
  proof may_speak(@market, later, node, envelopes)
  proof may_close(@market, later, node.balances)
  prove is_sound(@market, later, district, server)
  for at, envelope in envelopes {
    invariant every number, sent in old @packets { @packets.get(number) == sent }
    invariant @sent_count == old @sent_count + at
      and every i in 0..at { @packets.get(old @sent_count + i) == envelopes[i] }

    @packets[@sent_count] = envelope
    @sent_count = @sent_count.checked_add(1) else count_overflowed()
  }
}

// A district's offers, if its node is running and has made them final.
pub fn Cluster.final_offers(self, district: Size) -> List<SchoolId?>? {
  require district < @servers.size
  claim never panics
  claim (result is not none) == (@is_running(district) and @servers[district].journal.is_closed)

  // Each offer is the applicant's current choice, and nothing anywhere can change that any more.
  claim if result is some(offers) {
    is_settled(@market, @history)
      and offers.size == @market.districts[district].applicants.size
      and every number, offer in offers {
        offer == current_choice(@market, @history, ApplicantId { district, number })
      }
  }

  proof if @servers[district].journal.is_closed { closed_node_is_current(self, district) }
  (try @servers[district].node).final_offers()
}

// Who holds a seat at each of a district's schools, if its node is running and has closed the
// round.
pub fn Cluster.final_rosters(self, district: Size) -> List<List<ApplicantId>>? {
  require district < @servers.size
  claim never panics
  claim (result is not none) == (@is_running(district) and @servers[district].journal.is_closed)

  // So a school needs no message to learn who holds its final offers.
  claim if result is some(rosters) {
    is_settled(@market, @history)
      and rosters.size == @market.districts[district].schools.size
      and are_rosters_in(rosters, district, current_placement(@market, @history))
  }

  proof if @servers[district].journal.is_closed { closed_rosters_are_current(self, district) }
  (try @servers[district].node).final_rosters()
}

// The result, once every district has final offers.
pub fn Cluster.placement(self) -> Placement? {
  claim never panics
  claim if result is some(placement) { is_applicant_optimal(@market, placement) }
  claim if result is some(placement) { placement == current_placement(@market, @history) }
  claim (result is not none)
    == every district in 0..@servers.size { @final_offers(district) is not none }
  claim if result is some(placement) {
    every district in 0..@servers.size { placement.get(district) == @final_offers(district) }
  }

  var placement: Placement = []
  for district in 0..@servers.size {
    invariant placement.size == district
      and every done in 0..district { placement[done] == @final_offers(done) }

    placement.push(try @final_offers(district))
  }

  proof settled_is_optimal(@market, @history, placement)
  placement
}

// Those who hold a seat at this school, tentatively or not, if its node is running.
pub fn Cluster.roster(self, school: SchoolId) -> List<ApplicantId>? {
  proved require has_school(@market, school)
  claim (result is not none) == @is_running(school.district)
  claim if result is some(pupils) {
    pupils.size <= seats_of(@market, school) and pupils.all_distinct(pupil => pupil)
  }

  // They're the school's favorites among those whose applications its node has received.
  claim if result is some(pupils) and @servers[school.district].node is some(node) {
    every applicant: ApplicantId {
      pupils.has(applicant) == holds(@market, @history + node.unsaved, applicant, school)
    }
  }

  // An applicant has only one current choice, so nobody is on two rosters.
  claim if result is some(pupils) {
    every pupil in pupils { current_choice(@market, @history, pupil) == school }
  }

  proof pupils_are_current(self, school)
  proof if @servers[school.district].node is some(node) {
    holders_agree(@market, @history + node.unsaved, node.ledger, school)
  }

  (try @servers[school.district].node).ledger.intakes[school.number].roster()
}
