// What a lap does for one round. src/rounds_ending.stet uses this to show that each round ends.
part of cluster

// Every node retries and commits, and every packet that's on the network arrives.
pub spec fn is_lap_of(cluster: Cluster, steps: [CalmStep]) -> Bool {
  (every district in 0..cluster.servers.size { gives_turn(steps, district) })
    and every packet, _ in cluster.packets { steps.has(:arrive(packet)) }
}

spec fn gives_turn(steps: [CalmStep], district: Size) -> Bool {
  steps.has(:retry(district)) and steps.has(:commit(district))
}

// A lap began at `start`, and `rest` is what's left of it.
pub spec fn is_in_lap(start: Cluster, now: Cluster, rest: [CalmStep]) -> Bool {
  all_are_running(now) and has_advanced(start, now, 0) and every errand: Errand {
    if is_under_way(start, errand) { is_on_course(start, now, errand, rest) }
  }
}

pub proof fn lap_begins(cluster: Cluster, steps: [CalmStep]) {
  require all_are_running(cluster), is_lap_of(cluster, steps)
  claim is_in_lap(cluster, cluster, steps)

  prove every errand: Errand {
    if is_under_way(cluster, errand) { is_on_course(cluster, cluster, errand, steps) }
  } by {
    a_lap_serves_every_errand(cluster, errand, steps)
  }
}

pub proof fn lap_goes_on(start: Cluster, before: Cluster, after: Cluster, rest: [CalmStep]) {
  require rest.size > 0, is_in_lap(start, before, rest), is_calm_step(before, after, rest[0])
  claim is_in_lap(start, after, rest[1..])

  prove every errand: Errand {
    if is_under_way(start, errand) { is_on_course(start, after, errand, rest[1..]) }
  } by {
    stays_on_course(start, before, after, errand, rest)
  }
}

pub proof fn stages_are_bounded(cluster: Cluster, stages: Int) {
  require stages >= 2 * choice_count(cluster.market) + cluster.servers.size / 5 + 3
  claim ends_within(cluster, stages)
}

pub proof fn no_stage_left_is_the_end(start: Cluster, now: Cluster) {
  require ends_within(start, 0), has_advanced(start, now, 0), all_are_running(now)
  claim now.placement() is not none

  prove every district in 0..now.servers.size { now.final_offers(district) is not none } by {
    prove is_under_way(start, :close(district))
  }
}
