// Once failures subside, the round ends, in whatever order things then happen. The program doesn't
// call this code. It's here to state that rule.
part of cluster

// Steps in any order, and with any others among them, in which every node retries and commits, and
// every packet that's on the network at the start arrives. A calm run in which no node or packet
// waits forever can be cut into such laps.
pub fn Cluster.is_lap(self, steps: [CalmStep]) -> Bool {
  (every district in 0..@servers.size { gives_turn(steps, district) })
    and every packet, _ in @packets { steps.has(:arrive(packet)) }
}

fn gives_turn(steps: [CalmStep], district: Size) -> Bool {
  steps.has(:retry(district)) and steps.has(:commit(district))
}

// Runs the laps until one leaves something out, and returns how many it ran. The cluster can be in
// any state that failures have left it in, as long as its nodes have restarted.
pub fn Cluster.run_laps(edit self, laps: [List<CalmStep>]) -> Size {
  proved require all_are_running(self)
  claim never panics except [count_overflowed]
  claim terminates
  claim result == laps.size or (result < laps.size and not @is_lap(laps[result]))
  claim if result >= 10 * choice_count(@market) + 10 { @placement() is not none }

  // Every five laps finish the errands that were under way before them, which is one stage.
  spec var mark = self
  for at, lap in laps {
    invariant all_are_running(self) and all_are_running(mark) and has_advanced(mark, self, at % 5)
    invariant stages_left(mark) <= max(0, 2 * choice_count(@market) + 2 - at / 5)

    if not @is_lap(lap) { return at }
    @run_lap(lap)
    proof if at % 5 == 4 { five_laps_finish_a_stage(mark, self) }
    spec mark = if at % 5 == 4 { self } else { mark }
  }

  laps.size
}

fn Cluster.run_lap(edit self, steps: [CalmStep]) {
  proved require all_are_running(self), @is_lap(steps)
  claim all_are_running(self) and has_advanced(old self, self, 1)

  prove every errand: Errand {
    if is_under_way(self, errand) { is_on_course(self, self, errand, steps) }
  } by {
    a_lap_serves_every_errand(self, errand, steps)
  }

  for at, step in steps {
    invariant all_are_running(self) and has_advanced(old self, self, 0)
    invariant every errand: Errand {
      if is_under_way(old self, errand) { is_on_course(old self, self, errand, steps[at..]) }
    }

    spec before = self
    @take_step(step)
    prove every errand: Errand {
      if is_under_way(old self, errand) { is_on_course(old self, self, errand, steps[at + 1..]) }
    } by {
      stays_on_course(old self, before, self, errand, steps[at..])
    }
  }
}
