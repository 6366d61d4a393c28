import random
import ./one_machine
import ./samples

fn cluster_for(market: Market) -> Cluster { Cluster(proof_only(market), market.districts.size) }

// Checks the rules that hold at every moment. `best` is one machine's placement.
pub fn expect_safe(cluster: Cluster, market: Market, best: Placement) {
  var seated = Set<ApplicantId>()
  for district, members in market.districts {
    for number, school in members.schools {
      id = SchoolId { district, number }
      roster = cluster.roster(id) else continue
      expect roster.size <= school.seats
      for applicant in roster {
        expect not seated.has(applicant)
        seated.add(applicant)
      }
    }

    if cluster.final_offers(district) is some(offers) { expect offers == best[district] }
  }

  if cluster.servers.any(server => server.journal.is_closed) {
    expect_nothing_pending(cluster, best)
  }
}

fn expect_nothing_pending(cluster: Cluster, best: Placement) {
  for _, envelope in cluster.packets {
    if envelope.message is :notice(notice) {
      expect cluster.servers[envelope.to].journal.notices.has(notice)
    }
  }

  // The schools agree with the applicants about who has a seat.
  for district, seats in best {
    for number, seat in seats {
      if seat is some(school) and cluster.roster(school) is some(roster) {
        expect roster.has(ApplicantId { district, number })
      }
    }
  }
}

// Every node retries until it asks for balances, and all that leads to is delivered.
fn Cluster.run_calm_period(edit self, market: Market) {
  var next = @sent_count
  for district in 0..@servers.size {
    if @servers[district].node is none { @start(district, market.districts[district]) }
    for _ in 0..=(@servers[district].node?.pause else 0) { @retry(district) }
    @commit(district)
  }

  while next < @sent_count {
    @deliver(next)
    @commit(@packets[next].to)
    next += 1
  }
}

// Has one thing happen at random, and checks the rules. No packet is discarded here, so any that
// was ever sent can turn up again, however stale it is.
fn Cluster.take_random_step(edit self, edit rng: random.Rng, market: Market, best: Placement) {
  district = rng.below(@servers.size)
  was_closed = @servers[district].journal.is_closed
  match rng.below(20) {
    0 => @crash(district, rng.below(3))
    1..=2 => if @servers[district].node is none { @start(district, market.districts[district]) }
    3 => @retry(district)
    4..=7 => @commit(district)
    else => if @sent_count > 0 {
      reach = if rng.below(3) == 0 { @sent_count } else { min(@sent_count, 12) }
      @deliver(@sent_count - 1 - rng.below(reach))
    }
  }

  expect_safe(self, market, best)
  if was_closed and @servers[district].node is not none {
    expect @final_offers(district) is not none
  }
}

test "the rules hold in any order of events, and a calm period ends the round" (
  seed: u32,
  steps: u8,
) {
  market = each(samples.random_market(seed, 5, 3), samples.crowded_market(seed))
  var cluster = cluster_for(market), rng = random.new(seed)
  best = one_machine.solve(market).first
  for _ in 0..4 * Int(steps) { cluster.take_random_step(edit rng, market, best) }

  // One period settles every applicant, and in the next the nodes all find that out.
  for _ in 0..2 { cluster.run_calm_period(market) }
  expect cluster.placement() == best
  expect_safe(cluster, market, best)
}

// Random steps alone seldom bring a large round to its end, which is where a mistake would hurt.
test "the rules hold in any order of events while a large round is closing" {
  var partly_closed_count = 0
  for seed in 0..20 {
    market = samples.crowded_market(seed)
    var cluster = cluster_for(market), rng = random.new(seed)
    best = one_machine.solve(market).first
    cluster.run_calm_period(market)
    for _ in 0..300 { cluster.take_random_step(edit rng, market, best) }
    closed_count = cluster.servers.count(server => server.journal.is_closed)
    if 0 < closed_count < cluster.servers.size { partly_closed_count += 1 }
    cluster.run_calm_period(market)
    expect cluster.placement() == best
  }

  expect partly_closed_count >= 5
}
