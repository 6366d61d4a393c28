import random
import ./market_file
import ./one_machine
import ./samples

fn cluster_for(market: Market) -> Cluster { Cluster(proof_only(market), market.districts.size) }

// Checks the rules that hold at every moment. `best` is one machine's placement.
pub fn expect_safe(cluster: Cluster, market: Market, best: Placement) {
  var seated = Set<ApplicantId>()
  for district, members in market.districts {
    for number, school in members.schools {
      id = SchoolId { district, number }
      roster = cluster.roster(id) else continue
      expect roster.size <= school.seats
      for applicant in roster {
        expect not seated.has(applicant)
        seated.add(applicant)
      }
    }

    if cluster.final_offers(district) is some(offers) { expect offers == best[district] }
  }

  if cluster.servers.any(server => server.journal.is_closed) {
    expect_nothing_pending(cluster, best)
  }
}

fn expect_nothing_pending(cluster: Cluster, best: Placement) {
  for _, envelope in cluster.packets {
    if envelope.message is :notice(notice) {
      expect cluster.servers[envelope.to].journal.notices.has(notice)
    }
  }

  // The schools agree with the applicants about who has a seat.
  for district, seats in best {
    for number, seat in seats {
      if seat is some(school) and cluster.roster(school) is some(roster) {
        expect roster.has(ApplicantId { district, number })
      }
    }
  }
}

// Every node retries, and all that leads to is delivered.
fn Cluster.run_calm_period(edit self, market: Market) {
  var next = @sent_count
  for district in 0..@servers.size {
    if @servers[district].node is none { @start(district, market.districts[district]) }
    @retry(district)
    @commit(district)
  }

  while next < @sent_count {
    @deliver(next)
    @commit(@packets[next].to)
    next += 1
  }
}

// Has one thing happen at random, and checks the rules. No packet is discarded here, so any that
// was ever sent can turn up again, however stale it is.
fn Cluster.take_random_step(edit self, edit rng: random.Rng, market: Market, best: Placement) {
  district = rng.below(@servers.size)
  was_closed = @servers[district].journal.is_closed
  match rng.below(20) {
    0 => @crash(district, rng.below(3))
    1..=2 => if @servers[district].node is none { @start(district, market.districts[district]) }
    3 => @retry(district)
    4..=7 => @commit(district)
    else => if @sent_count > 0 {
      reach = if rng.below(3) == 0 { @sent_count } else { min(@sent_count, 12) }
      @deliver(@sent_count - 1 - rng.below(reach))
    }
  }

  expect_safe(self, market, best)
  if was_closed and @servers[district].node is not none {
    expect @final_offers(district) is not none
  }
}

test "the rules hold in any order of events, and a calm period ends the round" (
  seed: u32,
  steps: u8,
) {
  market = each(samples.random_market(seed, 5, 3), samples.crowded_market(seed))
  var cluster = cluster_for(market), rng = random.new(seed)
  best = one_machine.solve(market).first
  for _ in 0..4 * Int(steps) { cluster.take_random_step(edit rng, market, best) }

  // One period settles every applicant, and in the next the nodes all find that out.
  for _ in 0..2 { cluster.run_calm_period(market) }
  expect cluster.placement() == best
  expect_safe(cluster, market, best)
}

// Random steps alone seldom bring a large round to its end, which is where a mistake would hurt.
test "the rules hold in any order of events while a large round is closing" {
  var partly_closed_count = 0
  for seed in 0..20 {
    market = samples.crowded_market(seed)
    var cluster = cluster_for(market), rng = random.new(seed)
    best = one_machine.solve(market).first
    cluster.run_calm_period(market)
    for _ in 0..300 { cluster.take_random_step(edit rng, market, best) }
    closed_count = cluster.servers.count(server => server.journal.is_closed)
    if 0 < closed_count < cluster.servers.size { partly_closed_count += 1 }
    cluster.run_calm_period(market)
    expect cluster.placement() == best
  }

  expect partly_closed_count >= 5
}

// All that a lap needs, shuffled together with some steps that it doesn't.
fn Cluster.random_lap(self, edit rng: random.Rng) -> List<CalmStep> {
  var steps = @packets.map((packet, _) => CalmStep.arrive(packet))
  for district in 0..@servers.size {
    steps.extend([:retry(district), :commit(district)])
    steps.extend([:commit(rng.below(@servers.size)), :arrive(@sent_count + rng.below(20))])
  }

  rng.shuffle(edit steps)
  steps
}

// The claim on `run_laps` would say nothing if no steps counted as a lap.
test "laps can be found after any failures, and they end the round" (seed: u32, steps: u8) {
  market = samples.random_market(seed, 5, 3)
  var cluster = cluster_for(market), rng = random.new(seed)
  best = one_machine.solve(market).first
  for _ in 0..steps { cluster.take_random_step(edit rng, market, best) }
  for district in 0..cluster.servers.size {
    if not cluster.is_running(district) { cluster.start(district, market.districts[district]) }
  }

  // Five applicants have at most 15 choices.
  var rehearsal = copy cluster, laps = List<List<CalmStep>>()
  for _ in 0..10 * 15 + 10 {
    lap = rehearsal.random_lap(edit rng)
    for step in lap { rehearsal.take_step(step) }
    laps.push(lap)
  }

  expect cluster.run_laps(laps) == laps.size
  expect cluster.placement() == best
}

test "steps that leave out a retry, a commit or a packet aren't a lap" {
  market = market_file.parse("district n\nschool oak 1: ann\napplicant ann: oak")
  var cluster = cluster_for(market)
  cluster.start(0, market.districts[0])
  expect cluster.run_laps([[:retry(0), :commit(0)]]) == 1

  var lap: List<CalmStep> = [:arrive(0), :commit(0), :retry(0)]
  expect cluster.is_lap(lap)
  lap.remove(each(0..3))
  expect cluster.run_laps([lap]) == 0
}
