import ./cluster
import ./one_machine
import ./samples

fn events_of(market: Market, faults: Faults, seed: Int) -> List<(Int, Event)> {
  var events = List<(Int, Event)>()
  _ = run(market, faults, seed, (tick, event, _) => events.push((tick, event)))
  events
}

// Runs a round, and checks the rules after every event.
fn expect_good_round(market: Market, faults: Faults, seed: Int) {
  best = one_machine.solve(market)
  outcome = run(market, faults, seed, (_, _, state) => cluster.expect_safe(state, best))
  expect outcome.placement == best
}

test "a round ends as on one machine, whatever fails first" (
  seed: u32,
  loss: Percent,
  repeat: Percent,
  crash: Percent,
  extra_delay: u8,
  calm_after: u8,
) {
  faults = Faults { loss, repeat, crash, delay: u32(extra_delay) + 1, calm_after }
  expect_good_round(samples.random_market(seed, 5, 3), faults, seed)
}

test "so does a crowded round among many districts" (seed: u32, calm_after: u8) {
  expect_good_round(samples.crowded_market(seed), Faults { crash: 10, calm_after }, seed)
}

test "a round outlasts a long chain of rejections" {
  market = samples.chain_market(12)
  expect one_machine.solve(market)[0] == [none]
  expect_good_round(market, Faults { delay: each(1, 50), calm_after: each(0, 300) }, 1)
}

test "a round can end while the faults go on" {
  faults = Faults { loss: 30, repeat: 40, crash: 15, calm_after: u32.max_value() }
  expect_good_round(samples.random_market(each(0..20), 8, 4), faults, 1)
}

test "a round outlasts each fault at its worst" {
  faults = Faults { loss: each(0, 100), repeat: each(0, 100), crash: each(0, 100), calm_after: 100 }
  expect_good_round(samples.random_market(2, 5, 3), faults, 1)
}

test "a round ends with no applicants, no schools or no districts" {
  expect_good_round(samples.random_market(2, each(0, 3), each(0, 3)), Faults {}, 1)
  expect_good_round(Market { districts: [] }, Faults {}, 1)
}

test "the same seed gives the same run, and another seed doesn't" {
  market = samples.random_market(2, 8, 4)
  expect events_of(market, Faults {}, 7) == events_of(market, Faults {}, 7)
  expect events_of(market, Faults {}, 7) != events_of(market, Faults {}, 8)
}

test "every kind of fault really happens, and none after the calm" {
  faults = Faults { crash: 20, calm_after: 200 }
  timed = events_of(samples.random_market(2, 30, 4), faults, 1)
  events = timed.map(pair => pair.1)
  for fate in Fate.all {
    expect events.any(event => event is :packet(found, _, _) and found == fate)
  }

  expect events.any(event => event is :crashed(_, written, unsaved) and 0 < written < unsaved)

  // A packet overtakes one that was sent before it, and some are delivered twice.
  delivered =
    events.filter_map(event => if event is :packet(:delivered, number, _) { number } else { none })
  expect not Set.of(delivered).keys().is_sorted() and Set.of(delivered).size < delivered.size

  calm = timed.filter(pair => pair.0 >= 200).map(pair => pair.1)
  expect calm.any(event => event is :closed(_))
  expect not calm.any(event => event is :crashed(_, _, _) | :packet(:lost | :repeated, _, _))
}
