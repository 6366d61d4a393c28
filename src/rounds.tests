import random
import ./driver { expect_safe, run_calm_period, take_random_step }
import ./market_file
import ./one_machine
import ./samples

test "the rules hold in any order of events, and calm periods end both rounds" (
  seed: u32,
  steps: u8,
) {
  drawn = each(samples.random_market(seed, 5, 3), samples.crowded_market(seed))
  market = each(samples.with_late_and_leaving(drawn, seed), samples.with_everything(drawn, seed))
  var rounds = Rounds(market), rng = random.new(seed)
  best = one_machine.solve(rounds.market)
  for round in Round.all {
    for _ in 0..2 * Int(steps) { take_random_step(edit rounds, edit rng, best) }
    for _ in 0..2 { run_calm_period(edit rounds, round) }
  }

  expect rounds.placements() == best
  expect_safe(rounds, best)
}

test "the rules hold while some districts are in the second round and others in the first" {
  has_new_lists = each(false, true)
  var overlap_count = 0
  for seed in 0..20 {
    var market = samples.with_late_and_leaving(samples.crowded_market(seed), seed)
    if has_new_lists { market = samples.with_new_lists(market, seed + 1) }
    var rounds = Rounds(market), rng = random.new(seed), has_overlapped = false
    best = one_machine.solve(market)
    run_calm_period(edit rounds, :first)
    for _ in 0..800 {
      take_random_step(edit rounds, edit rng, best)
      if rounds.sent_count(:second) > 0
          and rounds.first.servers.any(server => not server.journal.is_closed) {
        has_overlapped = true
      }
    }

    if has_overlapped { overlap_count += 1 }
    for round in [Round.first, :second, :second] { run_calm_period(edit rounds, round) }
    expect rounds.placements() == best
  }

  expect overlap_count >= 5
}

// Oak likes gil better, so a node that forgot its first offer would take it back from ann.
test "a crash between the rounds doesn't cost anyone their first offer" {
  market = market_file.parse("district n\nschool oak 1: gil ann\napplicant ann: oak\nlate gil: oak")
  var rounds = Rounds(market)
  run_calm_period(edit rounds, :first)
  expect rounds.is_running(:second, 0) and rounds.sent_count(:second) == 0
  expect rounds.placements() is none

  rounds.crash(0, 0)
  expect not rounds.is_running(:first, 0) and not rounds.is_running(:second, 0)
  run_calm_period(edit rounds, :second)
  expect rounds.placements() is some(Placements { first, second: some(second) })
    and second == first
    and first[0][0] is not none
}

test "nor does it cost the first offer of someone who left that off their new list" {
  market = market_file.parse(
    "district n\nschool oak 1: gil ann\nschool elm 0:\napplicant ann: oak\nlate gil: oak\nchange ann: elm"
  )
  var rounds = Rounds(market)
  run_calm_period(edit rounds, :first)
  rounds.crash(0, 0)
  run_calm_period(edit rounds, :second)
  expect rounds.placements() is some(Placements { first, second: some(second) })
    and second == first
    and first[0][0] is not none
}

test "a market with no late, withdraw or change line never starts a second round" (seed: u32) {
  var rounds = Rounds(samples.random_market(seed, 5, 3))
  for _ in 0..3 { run_calm_period(edit rounds, :first) }
  expect rounds.second is none and rounds.placements() == one_machine.solve(rounds.market)
}

// All that a lap needs, shuffled together with some steps that it doesn't.
fn Rounds.random_lap(self, edit rng: random.Rng) -> List<Step> {
  var steps = List<Step>()
  for round in Round.all {
    cluster = @cluster(round) else continue
    for number, _ in cluster.packets { steps.push(:arrive(PacketId { round, number })) }
  }

  for district in 0..@market.districts.size {
    round = Round.all[rng.below(2)]
    unsent = PacketId { round, number: @sent_count(round) + rng.below(20) }
    steps.extend([:retry(district), :commit(district)])
    steps.extend([:commit(rng.below(@market.districts.size)), :arrive(unsent)])
  }

  rng.shuffle(edit steps)
  steps
}

// The claim on `run_laps` would say nothing if no steps counted as a lap.
test "laps can be found after any failures, and they end each round" (seed: u32, steps: u8) {
  drawn = samples.random_market(seed, 5, 3)
  var rounds = Rounds(
    each(drawn, samples.with_late_and_leaving(drawn, seed), samples.with_everything(drawn, seed))
  )
  var rng = random.new(seed)
  best = one_machine.solve(rounds.market)
  for _ in 0..steps { take_random_step(edit rounds, edit rng, best) }
  for district in 0..drawn.districts.size {
    if not rounds.is_up(district) { rounds.start(district) }
  }

  for _ in 0..rounds.last_round().number {
    // Five applicants have at most 15 choices, in either round.
    var rehearsal = copy rounds, laps = List<List<Step>>()
    for _ in 0..10 * 15 + drawn.districts.size + 15 {
      lap = rehearsal.random_lap(edit rng)
      for step in lap { rehearsal.take_step(step) }
      laps.push(lap)
    }

    expect rounds.run_laps(laps) == laps.size
    expect rounds.first.placement() == best.first
  }

  expect rounds.placements() == best
}

test "steps that leave out a retry, a commit or a packet aren't a lap" {
  round = each(Round.all)
  var rounds =
    Rounds(market_file.parse("district n\nschool oak 1: ann\napplicant ann: oak\nlate gil:"))
  rounds.start(0)
  if round is :second {
    run_calm_period(edit rounds, :first)
    for number in 0..rounds.sent_count(:first) {
      rounds.discard(PacketId { round: :first, number })
    }
  }

  expect rounds.run_laps([[:retry(0), :commit(0)]]) == 1

  var lap: List<Step> = [:arrive(PacketId { round, number: 0 }), :commit(0), :retry(0)]
  expect rounds.is_lap(lap)
  lap.remove(each(0..3))
  expect rounds.run_laps([lap]) == 0
}
