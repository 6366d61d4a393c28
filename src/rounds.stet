// Both rounds on the same machines. A district's machine runs a node for the first round, and one
// for the second as soon as its own first offers are final. Each has its own journal, and they
// crash and restart together. The first goes on answering, since other districts may still need it.
part rounds_guarantees, rounds_ending

import ./cluster {
  CalmStep, Cluster, all_are_running, ends_within, enough_laps_finish_a_stage,
  final_offers_never_change, has_advanced, is_calm_step, is_in_lap, is_lap_of, lap_begins,
  lap_goes_on, laps_per_stage, no_stage_left_is_the_end, stage_limit, stages_are_bounded,
}
import ./fallback { first_offer_is_a_floor, is_no_worse }
import ./first_offers { differ_only_in_changes, first_placements_agree }
import ./ledger { count_overflowed }
import ./market { ApplicantId, Market, Placements, first_market, second_market }
import ./node { Envelope }
import ./progress {
  choice_count, second_choice_count, second_lists_are_bounded, shorter_lists_have_fewer_choices,
}
import ./settling { current_placement, is_settled, settled_is_complete, settled_is_optimal }
import ./stability { has_applicant, is_applicant_optimal }

pub table Round | number: Int {
  first         | 1
  second        | 2
}

// A packet says which round it belongs to, and only that round's node ever sees it. Each round
// numbers its own packets.
pub data PacketId { round: Round, number: Int }

pub type Rounds {
  pub readonly market: Market,
  pub readonly first: Cluster,
  pub readonly second: Cluster? = none,  // none until some district starts it
}
  // So all that's proved of a cluster holds of each round, with the lists that the round should
  // have.
  claim @first.market == first_market(@market)
  claim if @second is some(second) { follows(@market, @first, second) }

  // A machine is in the second round just when it's running and its own first offers are final.
  claim every district in 0..@market.districts.size {
    runs_node(@second, district)
      == (@market.has_second_round and has_final_offers(@first, district))
  }

  claim every method { @market == old @market and is_later(old @first, @first) }
  claim every method {
    if (old @second) is some(before) { @second is some(now) and is_later(before, now) }
  }

spec fn follows(market: Market, first: Cluster, second: Cluster) -> Bool {
  market.has_second_round
    and is_settled(first.market, first.history)
    and second.market == second_market(market, current_placement(first.market, first.history))
}

spec fn runs_node(cluster: Cluster?, district: Size) -> Bool {
  cluster is some(started)
    and started.servers.get(district) is some(server)
    and server.node is not none
}

spec fn has_final_offers(cluster: Cluster, district: Size) -> Bool {
  cluster.servers.get(district) is some(server)
    and server.node is not none
    and server.journal.is_closed
}

// Nothing that was saved is lost, and no district has reopened the round.
spec fn is_later(before: Cluster, now: Cluster) -> Bool {
  now.market == before.market
    and before.history.is_prefix_of(now.history)
    and every district, server in before.servers {
      not server.journal.is_closed or now.servers[district].journal.is_closed
    }
}

// No node is running yet.
pub fn Rounds.new(take market: Market) -> Rounds {
  claim result.market == old market

  first = Cluster(proof_only(first_market(market)), market.districts.size)
  Rounds { market, first }
}

pub fn Rounds.cluster(self, round: Round) -> read Cluster? {
  match round {
    :first => @first
    :second => if @second is some(second) { second } else { none }
  }
}

pub fn Rounds.is_running(self, round: Round, district: Size) -> Bool {
  @cluster(round) is some(cluster) and cluster.is_running(district)
}

// A machine runs its first round's node whenever it's up, even after that round has ended.
pub fn Rounds.is_up(self, district: Size) -> Bool { @first.is_running(district) }

// A machine's unsaved notices are all from one round, since nothing is news to a node that has
// closed its round.
pub fn Rounds.unsaved_count(self, district: Size) -> Size {
  round: Round = if @is_running(:second, district) { :second } else { :first }
  node = @cluster(round)?.servers[district].node else panic("the machine has to be up")
  node.unsaved.size
}

// The district has saved that its offers in this round are final.
pub fn Rounds.is_closed(self, round: Round, district: Size) -> Bool {
  @cluster(round) is some(cluster) and cluster.servers[district].journal.is_closed
}

pub fn Rounds.has_packet(self, packet: PacketId) -> Bool {
  @cluster(packet.round) is some(cluster) and cluster.packets.has(packet.number)
}

pub fn Rounds.envelope(self, packet: PacketId) -> Envelope {
  cluster = @cluster(packet.round) else panic("the round that sent a packet has started")
  cluster.packets[packet.number]
}

pub fn Rounds.sent_count(self, round: Round) -> Int { @cluster(round)?.sent_count else 0 }

pub fn Rounds.last_round(self) -> Round {
  if @market.has_second_round { :second } else { :first }
}

// Starts a district's machine, from its own part of the market and its own journals.
pub fn Rounds.start(edit self, district: Size) {
  require district < @market.districts.size
  claim never panics except [count_overflowed]
  claim terminates

  // So restarting the machines that are down always leaves them all running.
  claim @is_up(district)
  claim every other in 0..@market.districts.size {
    if (old self).is_up(other) { @is_up(other) }
  }

  members = @market.districts[district]
  if @market.has_second_round {
    @first.start(district, members.in_first_round())
    start_second_round(@market, @first, edit @second, district)
  } else {
    // For speed: nobody is late, so `in_first_round` would only copy every list on each restart.
    @first.start(district, members)
  }
}

// If it was in the middle of a save, then the first `written` of its unsaved notices have reached
// the disk.
pub fn Rounds.crash(edit self, district: Size, written: Size) {
  require district < @market.districts.size
  claim never panics
  claim terminates
  claim not @is_running(:first, district) and not @is_running(:second, district)

  @first.crash(district, written)
  proof if @second is not none { placement_is_fixed(old @first, @first) }
  if edit @second is some(second) { second.crash(district, written) }
}

// A district that hasn't started the packet's round misses it, just as if it were down.
pub fn Rounds.deliver(edit self, packet: PacketId) {
  proved require @has_packet(packet)
  claim never panics except [count_overflowed]
  claim terminates
  claim if packet.round is :second { identical(@first, old @first) }

  match packet.round {
    :first => @first.deliver(packet.number)
    :second => if edit @second is some(second) { second.deliver(packet.number) }
  }
}

pub fn Rounds.discard(edit self, packet: PacketId) {
  match packet.round {
    :first => @first.discard(packet.number)
    :second => if edit @second is some(second) { second.discard(packet.number) }
  }
}

pub fn Rounds.retry(edit self, district: Size) {
  require district < @market.districts.size
  claim never panics
  claim terminates

  @first.retry(district)
  if edit @second is some(second) { second.retry(district) }
}

// Has a machine save its work and send its messages. If that makes its first offers final, it
// starts the second round.
pub fn Rounds.commit(edit self, district: Size) {
  require district < @market.districts.size
  claim never panics except [count_overflowed]
  claim terminates

  was_closed = @is_closed(:first, district)
  @first.commit(district)
  proof if @second is not none { placement_is_fixed(old @first, @first) }
  if edit @second is some(second) { second.commit(district) }
  if @market.has_second_round and not was_closed {
    start_second_round(@market, @first, edit @second, district)
  }
}

// The result, once every district has final offers in every round.
pub fn Rounds.placements(self) -> Placements? {
  claim never panics
  claim (result is not none)
    == (@first.placement() is not none
      and (not @market.has_second_round
        or (@second is some(second) and second.placement() is not none)))
  claim if result is some(Placements { first, second }) {
    first == @first.placement()
      and is_applicant_optimal(first_market(@market), first)
      and (second is not none) == @market.has_second_round
  }

  claim if result is some(Placements { first, second: some(second) }) {
    second == @second?.placement() and is_applicant_optimal(second_market(@market, first), second)
  }

  first = try @first.placement()
  if not @market.has_second_round { return Placements { first, second: none } }
  Placements { first, second: try (try @second).placement() }
}

// Does nothing unless the district is running and its first offers are final. The new lists and
// rankings aren't saved, since a restarted node has the same offers and rosters.
fn start_second_round(market: Market, first: Cluster, edit second: Cluster?, district: Size) {
  proved require district < market.districts.size, market.has_second_round
  proved require first.market == first_market(market)
  proved require if second is some(cluster) { follows(market, first, cluster) }
  claim never panics
  claim if second is some(cluster) { follows(market, first, cluster) }
  claim if (old second) is some(before) { second is some(now) and is_later(before, now) }
  claim has_final_offers(first, district) or identical(second, old second)
  claim every other: Size {
    runs_node(second, other)
      == (runs_node(old second, other) or (other == district and has_final_offers(first, district)))
  }

  offers = first.final_offers(district) else return
  rosters = first.final_rosters(district) else return
  if second is none {
    second = Cluster(
      proof_only(second_market(market, current_placement(first.market, first.history))),
      market.districts.size,
    )
  }

  if edit second is some(cluster) {
    cluster.start(district, market.districts[district].in_second_round(offers, rosters))
  }
}

proof fn placement_is_fixed(before: Cluster, now: Cluster) {
  require is_later(before, now), is_settled(before.market, before.history)
  claim is_settled(now.market, now.history)
  claim current_placement(now.market, now.history)
    == current_placement(before.market, before.history)

  settled_is_complete(before.market, before.history, now.history)
}
