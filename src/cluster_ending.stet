// How many laps a round needs, once failures subside. `Rounds.run_laps` claims the limit, and this
// is the account of it, for C choices on the applicants' lists and N districts.
//
// A lap takes each errand that's under way a hop further (src/cluster_errands.stet). Apart from a
// pause, the longest errand has 5 hops. So call 5 laps a stage. A round then needs at most:
//
//     2 * C stages   for the notices. A choice leads to at most an application and a rejection, and
//                    until everyone is settled, each stage saves a new one (src/progress.stet).
//     N / 5 + 1      to sit out a pause, which is under N retries. The 1 is for rounding up.
//     1              to ask for the last balances, and hear them.
//     1              to close.
//
// That's 2 * C + N / 5 + 3 stages of 5 laps, which is at most 10 * C + N + 15 laps.
part of cluster

pub const laps_per_stage = longest_errand

const stages_to_ask = 1
const stages_to_close = 1

spec fn stages_to_pause(district_count: Int) -> Int { district_count / laps_per_stage + 1 }

// How many stages are enough, if at most `notice_count` more notices can be saved.
spec fn stages_for(notice_count: Int, district_count: Int) -> Int {
  notice_count + stages_to_pause(district_count) + stages_to_ask + stages_to_close
}

// How many stages are enough, from any state of a round that has at most this many choices.
pub spec fn stage_limit(choices: Int, district_count: Size) -> Int {
  // This is the limit that `Rounds.run_laps` claims.
  claim laps_per_stage * result <= 10 * choices + district_count + 15

  stages_for(notices_per_choice * choices, district_count)
}

// The round has at most this many stages left.
pub spec fn ends_within(cluster: Cluster, stages: Int) -> Bool {
  count = cluster.servers.size
  if every district in 0..count { is_closed(cluster, district) } { return true }
  if is_over(cluster.market, cluster.history) {
    return stages >= stages_to_close
      and hears_all_within(cluster, laps_per_stage * (stages - stages_to_close))
  }

  stages >= stages_for(unused_count(cluster.market, cluster.history), count)
}

spec fn hears_all_within(cluster: Cluster, hops: Int) -> Bool {
  every from in 0..cluster.servers.size {
    every to in 0..cluster.servers.size { to == from or hops_left(cluster, :ask(from, to)) <= hops }
  }
}

pub proof fn stages_are_bounded(cluster: Cluster, stages: Int) {
  require stages >= stage_limit(choice_count(cluster.market), cluster.servers.size)
  claim ends_within(cluster, stages)
}

pub proof fn enough_laps_finish_a_stage(start: Cluster, now: Cluster, stages: Int) {
  require has_advanced(start, now, laps_per_stage), ends_within(start, stages)
  claim ends_within(now, stages - 1)

  (market, count) = (start.market, start.servers.size)
  total_never_rises(market, start.history, now.history, count)
  if is_over(market, start.history) {
    // Each question gets a hop nearer its answer in every lap.
    prove every from in 0..count {
      every to in 0..count {
        to == from
          or hops_left(now, :ask(from, to))
            <= max(0, hops_left(start, :ask(from, to)) - laps_per_stage)
      }
    } by {
      prove to == from or is_under_way(start, :ask(from, to))
    }

    prove every district in 0..count {
      not may_close_now(start, district) or is_closed(now, district)
    } by {
      prove is_under_way(start, :close(district)) == may_close_now(start, district)
    }
  } else {
    if is_settled(market, start.history) { settled_adds_up_to_zero(market, start.history) }
    prove every notice: Notice {
      if is_due(market, start.history, notice) { now.history.has(notice) }
    } by {
      prove is_under_way(start, :tell(notice))
    }

    saving_all_uses_one_up(market, start.history, now.history)
  }
}

pub proof fn no_stage_left_is_the_end(start: Cluster, now: Cluster) {
  require ends_within(start, 0), has_advanced(start, now, 0), all_are_running(now)
  claim now.placement() is not none

  prove every district in 0..now.servers.size { now.final_offers(district) is not none } by {
    prove is_under_way(start, :close(district))
  }
}
