// Once failures subside, each round ends, in whatever order things then happen. The program doesn't
// call this code. It's here to state that rule.
part of rounds

pub type Step = retry(district: Size) | commit(district: Size) | arrive(PacketId)

// Steps in any order, and with any others among them, in which every machine retries and commits,
// and every packet that's on the network at the start arrives. A calm run in which no machine or
// packet waits forever can be cut into such laps.
pub fn Rounds.is_lap(self, steps: [Step]) -> Bool {
  (every district in 0..@market.districts.size {
    steps.has(:retry(district)) and steps.has(:commit(district))
  })
    and @all_arrive(:first, steps)
    and @all_arrive(:second, steps)
}

fn Rounds.all_arrive(self, round: Round, steps: [Step]) -> Bool {
  cluster = @cluster(round) else return true
  every number, _ in cluster.packets { steps.has(:arrive(PacketId { round, number })) }
}

// Runs the laps until one leaves something out, and returns how many it ran. The rounds can be in
// any state that failures have left them in, as long as the machines have restarted. Enough laps
// end the first round, and from any state in which that has ended, enough more end the second.
// src/cluster_ending.stet says where the limit comes from.
pub fn Rounds.run_laps(edit self, laps: [List<Step>]) -> Size {
  proved require all_are_running(@first)
  claim never panics except [count_overflowed]
  claim terminates
  claim all_are_running(@first)
  claim result == laps.size or (result < laps.size and not @is_lap(laps[result]))
  claim if result >= 10 * choice_count(@market) + @market.districts.size + 15 {
    @first.placement() is not none
  }

  claim if result >= 10 * second_choice_count(@market) + @market.districts.size + 15
      and (old @first).placement() is not none {
    @placements() is not none
  }

  // `mark` is the round as it stood when the current stage began.
  spec round = open_round(self)
  spec var mark = view(self, round)
  spec stages = stage_limit(most_choices(@market, round), @market.districts.size)
  proof market_bounds_the_choices(self)
  proof stages_are_bounded(mark, stages)
  proof if @first.placement() is not none { last_round_is_open(self) }

  for at, lap in laps {
    invariant can_go_ahead(self, round)
      and has_advanced(mark, view(self, round), at % laps_per_stage)
    invariant ends_within(mark, stages - at / laps_per_stage)
    invariant @market == old @market and is_later(old @first, @first)

    proof round_ends(mark, self, round, stages - at / laps_per_stage)
    if not @is_lap(lap) { return at }
    @run_lap(lap, proof_only(round))
    spec ends_a_stage = (at + 1) % laps_per_stage == 0
    proof if ends_a_stage {
      enough_laps_finish_a_stage(mark, view(self, round), stages - at / laps_per_stage)
    }

    spec mark = if ends_a_stage { view(self, round) } else { mark }
  }

  proof round_ends(mark, self, round, stages - laps.size / laps_per_stage)
  laps.size
}

fn Rounds.run_lap(edit self, steps: [Step], round: ProofOnly<Round>) {
  proved require can_go_ahead(self, round), @is_lap(steps)
  claim can_go_ahead(self, round) and has_advanced(view(old self, round), view(self, round), 1)

  spec seen = steps.map(step => step.seen_from(round))
  proof lap_is_seen(self, steps, round)
  proof lap_begins(view(self, round), seen)
  for at, step in steps {
    // Each errand has advanced, or the step that it waits for is still to come.
    invariant is_in_lap(view(old self, round), view(self, round), seen[at..])
    invariant can_go_ahead(self, round)
    invariant if (old @second) is some(before) { @second is some(now) and is_later(before, now) }

    spec before = view(self, round)
    @take_step(step)
    proof lap_goes_on(view(old self, round), before, view(self, round), seen[at..])
  }
}

// A step does nothing if there's no such district, or no such packet on the network.
pub fn Rounds.take_step(edit self, step: Step) {
  proved require all_are_running(@first)
  claim never panics except [count_overflowed]
  claim each_round_steps(old self, self, step)

  match step {
    :retry(district) => if district < @market.districts.size { @retry_calmly(district) }
    :commit(district) => if district < @market.districts.size { @commit_calmly(district) }
    :arrive(packet) => if @has_packet(packet) { @arrive_calmly(packet) }
  }
}

// A round whose nodes are all running goes just as it would by itself.
spec fn each_round_steps(before: Rounds, after: Rounds, step: Step) -> Bool {
  is_calm_step(before.first, after.first, step.seen_from(:first))
    and if before.second is some(was) and all_are_running(was) {
      after.second is some(now) and is_calm_step(was, now, step.seen_from(:second))
    } else {
      true
    }
}

fn Rounds.retry_calmly(edit self, district: Size) {
  proved require all_are_running(@first), district < @market.districts.size
  claim each_round_steps(old self, self, :retry(district))

  @retry(district)
  prove identical(@first, (old @first).after_retry(district))
  prove if (old @second) is some(was) and all_are_running(was) {
    @second is some(now) and identical(now, was.after_retry(district))
  }
}

fn Rounds.commit_calmly(edit self, district: Size) {
  proved require all_are_running(@first), district < @market.districts.size
  claim each_round_steps(old self, self, :commit(district))

  prove if @second is some(was) and all_are_running(was) {
    runs_node(@second, district) and @is_closed(:first, district)
  }

  @commit(district)
  prove identical(@first, (old @first).after_commit(district))
  prove if (old @second) is some(was) and all_are_running(was) {
    @second is some(now) and identical(now, was.after_commit(district))
  }
}

fn Rounds.arrive_calmly(edit self, packet: PacketId) {
  proved require all_are_running(@first), @has_packet(packet)
  claim each_round_steps(old self, self, :arrive(packet))

  @deliver(packet)
  @discard(packet)
  prove if packet.round is :first { identical(@first, (old @first).after_arrival(packet.number)) }
  prove if packet.round is :second and (old @second) is some(was) and all_are_running(was) {
    @second is some(now) and identical(now, was.after_arrival(packet.number))
  }
}

spec fn Step.seen_from(self, round: Round) -> CalmStep {
  match self {
    :retry(district) => :retry(district)
    :commit(district) => :commit(district)
    :arrive(packet) => if packet.round == round { :arrive(packet.number) } else { :elsewhere }
  }
}

// The round that laps are sure to advance. The second needs every district to have started it.
spec fn open_round(rounds: Rounds) -> Round {
  if rounds.second is some(second) and all_are_running(second) { :second } else { :first }
}

spec fn can_go_ahead(rounds: Rounds, round: Round) -> Bool {
  all_are_running(rounds.first) and (round is :first or open_round(rounds) is :second)
}

spec fn view(rounds: Rounds, round: Round) -> Cluster {
  if round is :second and rounds.second is some(second) { second } else { rounds.first }
}

spec fn most_choices(market: Market, round: Round) -> Int {
  if round is :first { choice_count(market) } else { second_choice_count(market) }
}

proof fn market_bounds_the_choices(rounds: Rounds) {
  require all_are_running(rounds.first)
  claim choice_count(view(rounds, open_round(rounds)).market)
    <= most_choices(rounds.market, open_round(rounds))

  shorter_lists_have_fewer_choices(rounds.market, rounds.first.market)
  second_lists_are_bounded(
    rounds.market,
    current_placement(rounds.first.market, rounds.first.history),
  )
}

proof fn lap_is_seen(rounds: Rounds, steps: [Step], round: Round) {
  require can_go_ahead(rounds, round), rounds.is_lap(steps)
  claim is_lap_of(view(rounds, round), steps.map(step => step.seen_from(round)))
}

proof fn last_round_is_open(rounds: Rounds) {
  require rounds.first.placement() is not none
  claim open_round(rounds) == rounds.last_round()
}

// `mark` is an earlier state of this round.
proof fn round_ends(mark: Cluster, rounds: Rounds, round: Round, stages_left: Int) {
  require can_go_ahead(rounds, round), has_advanced(mark, view(rounds, round), 0)
  require ends_within(mark, stages_left)
  claim if stages_left <= 0 { rounds.first.placement() is not none }
  claim if stages_left <= 0 and round == rounds.last_round() { rounds.placements() is not none }

  if stages_left <= 0 { no_stage_left_is_the_end(mark, view(rounds, round)) }
}
