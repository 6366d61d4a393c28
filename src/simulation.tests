import ./driver
import ./market_file
import ./one_machine
import ./samples

fn events_of(market: Market, faults: Faults, seed: Int) -> List<(Int, Event)> {
  var events = List<(Int, Event)>()
  _ = run(market, faults, seed, (tick, event, _) => events.push((tick, event)))
  events
}

// Runs a round, and checks the rules after every event.
fn expect_good_round(market: Market, faults: Faults, seed: Int) {
  best = one_machine.solve(market)
  outcome = run(market, faults, seed, (_, _, state) => driver.expect_safe(state, best))
  expect outcome.placements == best
}

test "a round ends as on one machine, whatever fails first" (
  seed: u32,
  loss: Percent,
  repeat: Percent,
  crash: Percent,
  extra_delay: u8,
  calm_after: u8,
) {
  faults = Faults { loss, repeat, crash, delay: u32(extra_delay) + 1, calm_after }
  market = samples.random_market(seed, 5, 3)
  expect_good_round(
    each(market, samples.with_late_and_leaving(market, seed), samples.with_new_lists(market, seed)),
    faults,
    seed,
  )
}

test "so does a crowded round among many districts" (seed: u32, calm_after: u8) {
  market = samples.crowded_market(seed)
  expect_good_round(
    each(
      market,
      samples.with_late_and_leaving(market, seed),
      samples.with_everything(market, seed),
    ),
    Faults { crash: 10, calm_after },
    seed,
  )
}

test "a round outlasts a long chain of rejections" {
  market = samples.chain_market(12)
  expect one_machine.solve(market).first[0] == [none]
  expect_good_round(market, Faults { delay: each(1, 50), calm_after: each(0, 300) }, 1)
}

// The withdrawal changes nothing, so the whole chain has to be run again.
test "both rounds outlast a long chain of rejections" {
  text = samples.file_text(samples.chain_market(12))
  market = market_file.parse("{text}applicant ann:\nwithdraw ann")
  expect_good_round(market, Faults { delay: each(1, 50), calm_after: each(0, 300) }, 1)
}

// The first lists are all empty, so a deadline that went by them would come too soon.
test "the second round outlasts a long chain that's only in the changed lists" {
  chain = samples.file_text(samples.chain_market(24))
  var text = ""
  for line in chain.lines() {
    if line.strip_prefix("applicant ") is some(rest) {
      text.add("applicant {rest.cut(':').0}:\nchange {rest}\n")
    } else {
      text.add("{line}\n")
    }
  }

  expect_good_round(
    market_file.parse(text),
    Faults { delay: each(1, 50), calm_after: each(0, 300) },
    1,
  )
}

test "the rounds overlap, and a node can crash between them" {
  market = samples.with_late_and_leaving(samples.chain_market(3), 1)
  faults = Faults { crash: 20, calm_after: u32.max_value() }
  var seen = Set<Text>()
  for seed in 0..10 {
    var are_between = Set<Size>()
    _ = run(market, faults, seed, (_, event, state) => match event {
      :packet(:missed, _, :second, envelope) if state.is_up(envelope.to) => {
        seen.add("too early")
      }
      :packet(:delivered, _, :first, envelope) if state.is_running(:second, envelope.to) => {
        seen.add("from the first round")
      }
      :closed(:first, district) => { are_between.add(district) }
      :packet(:sent, _, :second, envelope) => { are_between.swap_remove(envelope.from) }
      :crashed(district, _, _) if are_between.has(district) => { seen.add("crashed between") }
      else => {}
    })
  }

  expect seen == Set.of<Text>(["too early", "from the first round", "crashed between"])
}

test "a round can end while the faults go on" {
  faults = Faults { loss: 30, repeat: 40, crash: 15, calm_after: u32.max_value() }
  expect_good_round(samples.random_market(each(0..20), 8, 4), faults, 1)
}

test "a round outlasts each fault at its worst" {
  faults = Faults { loss: each(0, 100), repeat: each(0, 100), crash: each(0, 100), calm_after: 100 }
  market = samples.random_market(2, 5, 3)
  expect_good_round(
    each(market, samples.with_late_and_leaving(market, 2), samples.with_new_lists(market, 2)),
    faults,
    1,
  )
}

test "a round ends with no applicants, no schools or no districts" {
  expect_good_round(samples.random_market(2, each(0, 3), each(0, 3)), Faults {}, 1)
  expect_good_round(Market([]), Faults {}, 1)
}

test "the same seed gives the same run, and another seed doesn't" {
  drawn = samples.random_market(2, 8, 4)
  market = each(drawn, samples.with_late_and_leaving(drawn, 2), samples.with_everything(drawn, 2))
  expect events_of(market, Faults {}, 7) == events_of(market, Faults {}, 7)
  expect events_of(market, Faults {}, 7) != events_of(market, Faults {}, 8)
}

test "every kind of fault really happens, and none after the calm" {
  faults = Faults { crash: 20, calm_after: 200 }
  timed = events_of(samples.random_market(2, 30, 4), faults, 1)
  events = timed.map(pair => pair.1)
  for fate in Fate.all {
    expect events.any(event => event is :packet(found, _, _, _) and found == fate)
  }

  expect events.any(event => event is :crashed(_, written, unsaved) and 0 < written < unsaved)

  // A packet overtakes one that was sent before it, and some are delivered twice.
  delivered = events.filter_map(event => if event is :packet(:delivered, serial, _, _) {
    serial
  } else {
    none
  })

  expect not Set.of(delivered).keys().is_sorted() and Set.of(delivered).size < delivered.size

  calm = timed.filter(pair => pair.0 >= 200).map(pair => pair.1)
  expect calm.any(event => event is :closed(_, _))
  expect not calm.any(event => event is :crashed(_, _, _) | :packet(:lost | :repeated, _, _, _))
}

// The ticks that each packet took to arrive for the first time.
fn delays_in(events: [(Int, Event)]) -> List<Int> {
  var sent_at = Map<Int, Int>(), delays = List<Int>()
  for (tick, event) in events {
    if event is :packet(:sent, serial, _, _) { sent_at[serial] = tick }
    if event is :packet(:delivered | :missed, serial, _, _)
        and sent_at.swap_remove(serial) is some(start) {
      delays.push(tick - start)
    }
  }

  delays
}

test "packets take every time from 1 tick up to the delay, before the calm and after it" {
  faults = Faults { delay: each(1, 2, 5, 6, 40), calm_after: each(0, u32.max_value()) }
  delays = delays_in(events_of(samples.chain_market(8), faults, 1))
  expect Set.of(delays).keys().sorted() == List.filled_by(faults.delay, i => i + 1)
}

test "the longest delay that can be asked for is used too" {
  faults = Faults { delay: u32.max_value() }
  delays = delays_in(events_of(samples.chain_market(8), faults, 1))
  expect delays.max() is some(longest) and faults.delay / 10 * 9 < longest <= faults.delay
  expect_good_round(samples.chain_market(8), faults, 1)
}

fn fate_count(events: [(Int, Event)], fate: Fate) -> Int {
  events.count(((_, event)) => event is :packet(found, _, _, _) and found == fate)
}

// A node has at most one turn in a tick. This misses a turn in which it only took in receipts and
// balances, which leaves no event.
fn visible_turn_count(events: [(Int, Event)]) -> Int {
  var turns = Set<(Int, Size)>()
  for (tick, event) in events {
    if event is :crashed(district, _, _) | :saved(district, _) { turns.add((tick, district)) }
    if event is :packet(:sent, _, _, envelope) { turns.add((tick, envelope.from)) }
  }

  turns.size
}

test "each fault strikes about as often as its own option says" {
  (loss, repeat, crash) = each((10, 50, 30), (50, 30, 10), (30, 10, 0), (0, 0, 50))
  faults = Faults { loss, repeat, crash, calm_after: 1000 }
  events = events_of(samples.chain_market(12), faults, 1).filter(pair => pair.0 < 1000)
  arrivals = fate_count(events, :delivered) + fate_count(events, :missed)
  crashes = events.count(pair => pair.1 is :crashed(_, _, _))
  expect_share(fate_count(events, :lost), fate_count(events, :sent), loss)
  expect_share(fate_count(events, :repeated), arrivals, repeat)
  expect_share(crashes, visible_turn_count(events), crash)
}

fn expect_share(count: Int, total: Int, percent: Int) {
  expect total >= 300
  if percent == 0 { expect count == 0 } else { expect (100 * count / total - percent).abs() <= 5 }
}

test "the trace and the counts say what really happened to the cluster" (seed: u32) {
  drawn = samples.crowded_market(seed)
  market = each(drawn, samples.with_late_and_leaving(drawn, seed))
  var events = List<(Int, Event)>(), copies = Map<Int, Int>()
  var saved = market.districts.map(_ => 0)
  outcome = run(market, Faults { crash: 15, calm_after: 100 }, seed, (tick, event, state) => {
    events.push((tick, event))
    match event {
      :started(district) => { expect state.is_up(district) }
      :saved(district, count) | :crashed(district, count, _) => {
        saved[district] += count
        expect Round.all.sum(
          round => state.cluster(round)?.servers[district].journal.notices.size else 0
        ) == saved[district]
        expect state.is_up(district) == (event is :saved(_, _))
      }
      :closed(round, district) => {
        expect state.cluster(round)?.final_offers(district) is not none
      }
      :packet(fate, serial, round, envelope) => {
        if fate is :sent { expect serial == copies.size }
        copies.get_or_insert(serial, 0) += if fate is :sent | :repeated { 1 } else { -1 }
        expect copies[serial] >= 0
        if fate is :delivered | :missed {
          expect state.is_running(round, envelope.to) == (fate is :delivered)
        }
      }
    }
  })

  // Each copy of a packet was lost or arrived, just once.
  expect copies.all((_, left) => left == 0)
  closings = events.filter(pair => pair.1 is :closed(_, _))
  expect closings.size == market.districts.size * if market.has_second_round { 2 } else { 1 }
  expect closings.last() is some((tick, _)) and outcome.last_closed_at == tick
  expect outcome.counts == Counts {
    sent: fate_count(events, :sent),
    lost: fate_count(events, :lost),
    repeated: fate_count(events, :repeated),
    crashes: events.count(pair => pair.1 is :crashed(_, _, _)),
  }
}

test "at 100 percent, no packet and no turn escapes before the calm" {
  market = samples.chain_market(4)
  lossy = events_of(market, Faults { loss: 100 }, 1).filter(pair => pair.0 < 500)
  expect fate_count(lossy, :lost) == fate_count(lossy, :sent) > 0

  faults = Faults { repeat: 100, calm_after: 100 }
  echoing = events_of(market, faults, 1).filter(pair => pair.0 < 100)
  arrivals = fate_count(echoing, :delivered) + fate_count(echoing, :missed)
  expect fate_count(echoing, :repeated) == arrivals > 0

  crashing = events_of(market, Faults { crash: 100 }, 1).filter(pair => pair.0 < 500)
  expect crashing.all(pair => pair.1 is :started(_) | :crashed(_, _, _))
}

test "a repeat can come after several retries, however slow the network is" {
  faults = Faults { delay: each(5, 200), calm_after: u32.max_value() }
  var repeated_at = Map<Int, Int>(), longest = 0
  for (tick, event) in events_of(samples.chain_market(4), faults, 1) {
    if event is :packet(fate, serial, _, _) {
      if repeated_at.swap_remove(serial) is some(start) { longest = max(longest, tick - start) }
      if fate is :repeated { repeated_at[serial] = tick }
    }
  }

  expect longest > 3 * faults.retry_period()
}

test "a crash can come before, during or after a long save" {
  var shares = Set<Int>()
  for seed in 0..30 {
    for (_, event) in events_of(
      samples.random_market(2, 30, 4),
      Faults { crash: 30, delay: 1 },
      seed,
    ) {
      if event is :crashed(_, written, unsaved) and unsaved >= 6 {
        shares.add(if written == 0 { 0 } else if written < unsaved { 1 } else { 2 })
      }
    }
  }

  expect shares.size == 3
}

// With no choices to make, the deadline has the least time to spare.
test "the deadline waits for nodes that are still down when the calm begins" {
  market = market_file.parse("district a\ndistrict b\ndistrict c\n{each("", "late gil:")}")
  for seed in 0..100 {
    expect_good_round(market, Faults { crash: 100, calm_after: 2 }, seed)
  }
}

test "the deadline waits for nodes that begin their longest pause just before the calm" {
  market = samples.long_list_market(each("applicant ann:", "late ann:"), 0, 16)
  period = Faults {}.retry_period()
  faults = Faults { loss: 100, crash: 0, calm_after: u32(period * each(128..144)) }
  expect run(market, faults, 1, (_, _, _) => {}).placements == one_machine.solve(market)
}

// It mustn't cost a few for each pair of districts, whatever those packets say. Nor may the nodes
// save packets by being slow to notice the end.
test "each rejection in a long chain costs a few packets a district, and the end is soon noticed" (
  seed: u32,
  size: u8,
  extra_delay: u8,
  calm_after: u8,
) {
  district_count = 8 + Int(size) % 8
  length = 40 * district_count + size
  start = ["applicant ann:", "late ann:", "applicant ann:\nchange ann:"][seed % 3]
  market = samples.long_list_market(start, length, district_count)
  faults = Faults { delay: u32(extra_delay) + 1, calm_after }
  var calm_packet_count = 0, last_saved_at = 0
  outcome = run(market, faults, seed, (tick, event, _) => {
    if event is :packet(:sent, _, _, _) and tick >= calm_after { calm_packet_count += 1 }
    if event is :saved(_, _) { last_saved_at = tick }
  })

  expect outcome.placements == one_machine.solve(market)
  expect calm_packet_count <= 5 * district_count * length
  expect outcome.last_closed_at <= last_saved_at + last_saved_at / 4
}
