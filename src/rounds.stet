// Both rounds on the same machines. A district's machine runs a node for the first round, and one
// for the second as soon as its own first offers are final. Each has its own journal, and they
// crash and restart together. The first goes on answering, since other districts may still need it.
import ./cluster { Cluster }
import ./market { Market, Placements, first_market, second_market }
import ./outcome { current_placement }

pub table Round | number: Int {
  first         | 1
  second        | 2
}

// A packet says which round it belongs to, and only that round's node ever sees it.
pub data PacketId { round: Round, number: Int }

pub type Rounds {
  pub readonly market: Market,
  pub readonly first: Cluster,
  pub readonly second: Cluster? = none,  // none until some district starts it
}

// No node is running yet.
pub fn Rounds.new(take market: Market) -> Rounds {
  first = Cluster(proof_only(first_market(market)), market.districts.size)
  Rounds { market, first }
}

pub fn Rounds.cluster(self, round: Round) -> read Cluster? {
  match round {
    :first => @first
    :second => if @second is some(second) { second } else { none }
  }
}

pub fn Rounds.is_running(self, round: Round, district: Size) -> Bool {
  @cluster(round) is some(cluster) and cluster.is_running(district)
}

// The district has saved that its offers in this round are final.
pub fn Rounds.is_closed(self, round: Round, district: Size) -> Bool {
  @cluster(round) is some(cluster) and cluster.servers[district].journal.is_closed
}

pub fn Rounds.sent_count(self, round: Round) -> Int { @cluster(round)?.sent_count else 0 }

pub fn Rounds.last_round(self) -> Round {
  if @market.has_second_round { :second } else { :first }
}

// Starts a district's machine, from its own part of the market and its own journals.
pub fn Rounds.start(edit self, district: Size) {
  require district < @market.districts.size

  members = @market.districts[district]
  if @market.has_second_round {
    @first.start(district, members.in_first_round())
    start_second_round(@market, @first, edit @second, district)
  } else {
    @first.start(district, members)
  }
}

// If it was in the middle of a save, then the first `written` of its unsaved notices have reached
// the disk. They're all from one round, since nothing is news to a node that has closed its round.
pub fn Rounds.crash(edit self, district: Size, written: Size) {
  require district < @market.districts.size

  @first.crash(district, written)
  if edit @second is some(second) { second.crash(district, written) }
}

// A district that hasn't started the packet's round misses it, just as if it were down.
pub fn Rounds.deliver(edit self, packet: PacketId) {
  match packet.round {
    :first => @first.deliver(packet.number)
    :second => if edit @second is some(second) { second.deliver(packet.number) }
  }
}

pub fn Rounds.discard(edit self, packet: PacketId) {
  match packet.round {
    :first => @first.discard(packet.number)
    :second => if edit @second is some(second) { second.discard(packet.number) }
  }
}

pub fn Rounds.retry(edit self, district: Size) {
  require district < @market.districts.size

  @first.retry(district)
  if edit @second is some(second) { second.retry(district) }
}

// Has a machine save its work and send its messages. If that makes its first offers final, it
// starts the second round.
pub fn Rounds.commit(edit self, district: Size) {
  require district < @market.districts.size

  was_closed = @is_closed(:first, district)
  @first.commit(district)
  if edit @second is some(second) { second.commit(district) }
  if @market.has_second_round and not was_closed {
    start_second_round(@market, @first, edit @second, district)
  }
}

// The result, once every district has final offers in every round.
pub fn Rounds.placements(self) -> Placements? {
  first = try @first.placement()
  if not @market.has_second_round { return Placements { first, second: none } }
  Placements { first, second: try (try @second).placement() }
}

// Does nothing unless the district is running and its first offers are final. The new rankings
// aren't saved, since a restarted node has the same rosters.
fn start_second_round(market: Market, first: Cluster, edit second: Cluster?, district: Size) {
  rosters = first.final_rosters(district) else return
  if second is none {
    second = Cluster(
      proof_only(second_market(market, current_placement(first.market, first.history))),
      market.districts.size,
    )
  }

  if edit second is some(cluster) {
    cluster.start(district, market.districts[district].in_second_round(rosters))
  }
}
