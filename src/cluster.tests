// A market with one round runs a single cluster, which is `rounds.first`.
import random
import ./driver { expect_safe, run_calm_period, take_random_step }
import ./one_machine
import ./rounds { Rounds }
import ./samples

test "the rules hold in any order of events, and a calm period ends the round" (
  seed: u32,
  steps: u8,
) {
  market = each(samples.random_market(seed, 5, 3), samples.crowded_market(seed))
  var rounds = Rounds(market), rng = random.new(seed)
  best = one_machine.solve(market)
  for _ in 0..4 * Int(steps) { take_random_step(edit rounds, edit rng, best) }

  // One period settles every applicant, and in the next the nodes all find that out.
  for _ in 0..2 { run_calm_period(edit rounds, :first) }
  expect rounds.first.placement() == best.first
  expect_safe(rounds, best)
}

// Random steps alone seldom bring a large round to its end, which is where a mistake would hurt.
test "the rules hold in any order of events while a large round is closing" {
  var partly_closed_count = 0
  for seed in 0..20 {
    market = samples.crowded_market(seed)
    var rounds = Rounds(market), rng = random.new(seed)
    best = one_machine.solve(market)
    run_calm_period(edit rounds, :first)
    for _ in 0..300 { take_random_step(edit rounds, edit rng, best) }
    closed_count = rounds.first.servers.count(server => server.journal.is_closed)
    if 0 < closed_count < rounds.first.servers.size { partly_closed_count += 1 }
    run_calm_period(edit rounds, :first)
    expect rounds.first.placement() == best.first
  }

  expect partly_closed_count >= 5
}
