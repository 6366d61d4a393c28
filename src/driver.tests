// Takes a market's machines through events without the simulator, and checks the rules as they go.
// It's for other modules' tests.
import random
import ./cluster { Cluster }
import ./market { ApplicantId, Market, Placement, Placements, SchoolId }
import ./rounds { PacketId, Round, Rounds }

// Every machine retries until it asks for this round's balances, and all that leads to in this
// round is delivered.
pub fn run_calm_period(edit rounds: Rounds, round: Round) {
  var next = rounds.sent_count(round)
  for district in 0..rounds.market.districts.size {
    if not rounds.is_up(district) { rounds.start(district) }
    pause = rounds.cluster(round)?.servers[district].node?.pause else 0
    for _ in 0..=pause { rounds.retry(district) }
    rounds.commit(district)
  }

  while next < rounds.sent_count(round) {
    packet = PacketId { round, number: next }
    rounds.deliver(packet)
    rounds.commit(rounds.envelope(packet).to)
    next += 1
  }
}

// Has one thing happen at random, and checks the rules. No packet is discarded here, so any that
// was ever sent, in either round, can turn up again, however stale it is.
pub fn take_random_step(edit rounds: Rounds, edit rng: random.Rng, best: Placements) {
  district = rng.below(rounds.market.districts.size)
  closed_rounds = Round.all.filter(round => rounds.is_closed(round, district))
  match rng.below(20) {
    0 => rounds.crash(district, rng.below(3))
    1..=2 => if not rounds.is_up(district) { rounds.start(district) }
    3 => rounds.retry(district)
    4..=7 => rounds.commit(district)
    else => {
      round = if rounds.market.has_second_round { Round.all[rng.below(2)] } else { Round.first }
      count = rounds.sent_count(round)
      if count > 0 {
        reach = if rng.below(3) == 0 { count } else { min(count, 12) }
        rounds.deliver(PacketId { round, number: count - 1 - rng.below(reach) })
      }
    }
  }

  expect_safe(rounds, best)
  if rounds.is_up(district) {
    for round in closed_rounds {
      expect rounds.cluster(round)?.final_offers(district) is not none
    }
  }
}

// Checks the rules that hold at every moment, in each round. `best` is what one machine computes.
pub fn expect_safe(rounds: Rounds, best: Placements) {
  expect_safe_round(rounds.first, rounds.market, best.first)
  if rounds.second is some(second) {
    expect_safe_round(second, rounds.market, best.second else panic("it has a second round"))
  }

  for district in 0..rounds.market.districts.size {
    expect rounds.is_running(:second, district)
      == (best.second is not none and rounds.first.final_offers(district) is not none)
  }
}

fn expect_safe_round(cluster: Cluster, market: Market, best: Placement) {
  var seated = Set<ApplicantId>()
  for district, members in market.districts {
    for number, school in members.schools {
      id = SchoolId { district, number }
      roster = cluster.roster(id) else continue
      expect roster.size <= school.seats
      for applicant in roster {
        expect not seated.has(applicant)
        seated.add(applicant)
      }
    }

    if cluster.final_offers(district) is some(offers) { expect offers == best[district] }
  }

  if cluster.servers.any(server => server.journal.is_closed) {
    expect_nothing_pending(cluster, best)
  }
}

fn expect_nothing_pending(cluster: Cluster, best: Placement) {
  for _, envelope in cluster.packets {
    if envelope.message is :notice(notice) {
      expect cluster.servers[envelope.to].journal.notices.has(notice)
    }
  }

  // The schools agree with the applicants about who has a seat.
  for district, seats in best {
    for number, seat in seats {
      if seat is some(school) and cluster.roster(school) is some(roster) {
        expect roster.has(ApplicantId { district, number })
      }
    }
  }
}
