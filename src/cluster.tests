import random
import ./one_machine
import ./samples

// Checks the rules that hold at every moment. `best` is one machine's placement.
pub fn expect_safe(cluster: Cluster, best: Placement) {
  var seated = Set<ApplicantId>()
  for district, members in cluster.market.districts {
    for number, school in members.schools {
      id = SchoolId { district, number }
      roster = cluster.roster(id) else continue
      expect roster.size <= school.seats
      for applicant in roster {
        expect not seated.has(applicant)
        seated.add(applicant)
      }
    }

    if cluster.final_offers(district) is some(offers) { expect offers == best[district] }
  }

  if cluster.servers.any(server => server.journal.is_closed) {
    expect_nothing_pending(cluster, best)
  }
}

fn expect_nothing_pending(cluster: Cluster, best: Placement) {
  for _, envelope in cluster.packets {
    if envelope.message is :notice(notice) {
      expect cluster.servers[envelope.to].journal.notices.has(notice)
    }
  }

  // The schools agree with the applicants about who has a seat.
  for district, seats in best {
    for number, seat in seats {
      if seat is some(school) and cluster.roster(school) is some(roster) {
        expect roster.has(ApplicantId { district, number })
      }
    }
  }
}

// Every node retries, and all that leads to is delivered.
fn Cluster.run_calm_period(edit self) {
  var next = @sent_count
  for district in 0..@servers.size {
    if @servers[district].node is none { @start(district) }
    @retry(district)
    @commit(district)
  }

  while next < @sent_count {
    @deliver(next)
    @commit(@packets[next].to)
    next += 1
  }
}

// No packet is discarded here, so any that was ever sent can turn up again, however stale it is.
test "the rules hold in any order of events, and a calm period ends the round" (
  seed: u32,
  steps: u8,
) {
  var cluster = Cluster(samples.random_market(seed, 5, 3)), rng = random.new(seed)
  best = one_machine.solve(cluster.market)
  for _ in 0..4 * Int(steps) {
    district = rng.below(cluster.servers.size)
    was_closed = cluster.servers[district].journal.is_closed
    match rng.below(20) {
      0 => cluster.crash(district, rng.below(3))
      1..=2 => if cluster.servers[district].node is none { cluster.start(district) }
      3 => cluster.retry(district)
      4..=7 => cluster.commit(district)
      else => if cluster.sent_count > 0 {
        reach = if rng.below(3) == 0 { cluster.sent_count } else { min(cluster.sent_count, 12) }
        cluster.deliver(cluster.sent_count - 1 - rng.below(reach))
      }
    }

    expect_safe(cluster, best)
    if was_closed and cluster.servers[district].node is not none {
      expect cluster.final_offers(district) is not none
    }
  }

  // One period settles every applicant, and in the next the nodes all find that out.
  for _ in 0..2 { cluster.run_calm_period() }
  expect cluster.placement() == best
  expect_safe(cluster, best)
}
