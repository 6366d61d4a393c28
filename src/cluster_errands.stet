// What a lap does for one round. Each errand is some hops from done, no calm step sets it back, and
// every lap has a step that takes it a hop further. src/cluster_ending.stet builds on this.
part of cluster

type Errand =
  | tell(Notice)               // Get this notice saved.
  | ask(from: Size, to: Size)  // Learn another district's last balance.
  | close(district: Size)

spec fn is_under_way(cluster: Cluster, errand: Errand) -> Bool {
  count = cluster.servers.size
  match errand {
    :tell(notice) => is_due(cluster.market, cluster.history, notice)
    :ask(from, to) =>
      is_over(cluster.market, cluster.history) and from < count and to < count and from != to
    :close(district) => district < count and may_close_now(cluster, district)
  }
}

// Where an envelope is, and the hops that it needs to arrive: a retry puts it in the outbox, a
// commit puts it on the network, and then it's delivered.
table Whereabouts | hops: Int {
  awaiting_retry  | 3
  in_outbox       | 2
  on_network      | 1
}

spec fn whereabouts(cluster: Cluster, envelope: Envelope) -> Whereabouts {
  if is_on_network(cluster, envelope) { return :on_network }
  if is_in_outbox(cluster, envelope) { :in_outbox } else { :awaiting_retry }
}

// The commit that saves a notice, or that closes a district's round.
const hops_to_save = 1

// An answer goes into the outbox as soon as its question arrives.
const hops_to_answer = Whereabouts.in_outbox.hops

// The longest errand is a question and its answer. That leaves out any pause before the question.
const longest_errand = Whereabouts.awaiting_retry.hops + hops_to_answer

spec fn hops_left(cluster: Cluster, errand: Errand) -> Int {
  claim 0 <= result <= longest_errand + if errand is :ask(_, _) { cluster.servers.size } else { 0 }

  match errand {
    :tell(notice) => {
      if cluster.history.has(notice) { return 0 }
      if has_received(cluster, notice) { return hops_to_save }
      whereabouts(cluster, envelope_for(notice)).hops + hops_to_save
    }
    :ask(from, to) => {
      if knows(cluster, from, to) { return 0 }
      answer = whereabouts(cluster, answer_from(cluster, to, from))
      if answer is not :awaiting_retry { return answer.hops }

      // Each retry that's spent pausing counts as a hop.
      question = whereabouts(cluster, question_for(from, to))
      pause = if question is :awaiting_retry { pause_at(cluster, from) } else { 0 }
      pause + question.hops + hops_to_answer
    }
    :close(district) => if is_closed(cluster, district) { 0 } else { hops_to_save }
  }
}

// This step would take the errand a hop further.
spec fn waits_for(cluster: Cluster, errand: Errand, step: CalmStep) -> Bool {
  hops_left(cluster, errand) > 0 and match errand {
    :tell(notice) if has_received(cluster, notice) => step == :commit(notice.recipient())
    :tell(notice) => moves(cluster, envelope_for(notice), step)
    :ask(from, to) if whereabouts(cluster, answer_from(cluster, to, from)) is :awaiting_retry =>
      moves(cluster, question_for(from, to), step)
    :ask(from, to) => moves(cluster, answer_from(cluster, to, from), step)
    :close(district) => step == :commit(district)
  }
}

spec fn moves(cluster: Cluster, envelope: Envelope, step: CalmStep) -> Bool {
  place = whereabouts(cluster, envelope)
  match step {
    :arrive(packet) => cluster.packets.get(packet) == envelope
    :commit(district) => district == envelope.from and place is :in_outbox
    :retry(district) => district == envelope.from and place is :awaiting_retry
    :elsewhere => false
  }
}

// Each errand that was under way is done, or this many hops further.
pub spec fn has_advanced(start: Cluster, now: Cluster, hops: Int) -> Bool {
  now.market == start.market and is_within(start.history, now.history) and every errand: Errand {
    if is_under_way(start, errand) {
      is_under_way(now, errand)
        and hops_left(now, errand) <= max(0, hops_left(start, errand) - hops)
    }
  }
}

// The errand has advanced in this lap, or the step that it waits for is still to come.
spec fn is_on_course(start: Cluster, now: Cluster, errand: Errand, rest: [CalmStep]) -> Bool {
  is_under_way(now, errand)
    and hops_left(now, errand) <= hops_left(start, errand)
    and (hops_left(now, errand) <= max(0, hops_left(start, errand) - 1)
      or any step in rest { waits_for(now, errand, step) })
}

// Every node retries and commits, and every packet that's on the network arrives.
pub spec fn is_lap_of(cluster: Cluster, steps: [CalmStep]) -> Bool {
  (every district in 0..cluster.servers.size { gives_turn(steps, district) })
    and every packet, _ in cluster.packets { steps.has(:arrive(packet)) }
}

spec fn gives_turn(steps: [CalmStep], district: Size) -> Bool {
  steps.has(:retry(district)) and steps.has(:commit(district))
}

// A lap began at `start`, and `rest` is what's left of it.
pub spec fn is_in_lap(start: Cluster, now: Cluster, rest: [CalmStep]) -> Bool {
  all_are_running(now) and has_advanced(start, now, 0) and every errand: Errand {
    if is_under_way(start, errand) { is_on_course(start, now, errand, rest) }
  }
}

pub proof fn lap_begins(cluster: Cluster, steps: [CalmStep]) {
  require all_are_running(cluster), is_lap_of(cluster, steps)
  claim is_in_lap(cluster, cluster, steps)

  prove every errand: Errand {
    if is_under_way(cluster, errand) { is_on_course(cluster, cluster, errand, steps) }
  } by {
    a_lap_serves_every_errand(cluster, errand, steps)
  }
}

pub proof fn lap_goes_on(start: Cluster, before: Cluster, after: Cluster, rest: [CalmStep]) {
  require rest.size > 0, is_in_lap(start, before, rest), is_calm_step(before, after, rest[0])
  claim is_in_lap(start, after, rest[1..])

  prove every errand: Errand {
    if is_under_way(start, errand) { is_on_course(start, after, errand, rest[1..]) }
  } by {
    stays_on_course(start, before, after, errand, rest)
  }
}

proof fn a_lap_serves_every_errand(cluster: Cluster, errand: Errand, steps: [CalmStep]) {
  require is_under_way(cluster, errand)
  require is_lap_of(cluster, steps)
  claim is_on_course(cluster, cluster, errand, steps)

  match errand {
    :tell(notice) => {
      prove gives_turn(steps, notice.recipient())
      some_step_moves(cluster, envelope_for(notice), steps)
    }
    :ask(from, to) => {
      some_step_moves(cluster, answer_from(cluster, to, from), steps)
      some_step_moves(cluster, question_for(from, to), steps)
    }
    :close(district) => { prove gives_turn(steps, district) }
  }
}

proof fn some_step_moves(cluster: Cluster, envelope: Envelope, steps: [CalmStep]) {
  require gives_turn(steps, envelope.from)
  require every packet, _ in cluster.packets { steps.has(:arrive(packet)) }
  claim any step in steps { moves(cluster, envelope, step) }
}

proof fn stays_on_course(
  start: Cluster,
  before: Cluster,
  after: Cluster,
  errand: Errand,
  rest: [CalmStep],
) {
  require rest.size > 0, all_are_running(before), is_on_course(start, before, errand, rest)
  require loses_nothing(before, after, rest[0]), has_its_effect(before, after, rest[0])
  claim is_on_course(start, after, errand, rest[1..])

  step_is_fair(before, after, rest[0], errand, rest[0])

  // If the errand hasn't advanced, this wasn't the step that it waits for, so that's still to come.
  if rest.find_where(step => waits_for(before, errand, step)) is some(i) {
    step_is_fair(before, after, rest[0], errand, rest[i])
  }
}

// A step sets no errand back. If it doesn't advance one, the step that would have is still awaited.
proof fn step_is_fair(
  before: Cluster,
  after: Cluster,
  step: CalmStep,
  errand: Errand,
  awaited: CalmStep,
) {
  require all_are_running(before), is_under_way(before, errand)
  require loses_nothing(before, after, step), has_its_effect(before, after, step)
  claim is_under_way(after, errand)
  claim hops_left(after, errand) <= hops_left(before, errand)
  claim if waits_for(before, errand, awaited)
      and hops_left(after, errand) == hops_left(before, errand) {
    awaited != step and waits_for(after, errand, awaited)
  }

  if errand is :tell(notice) {
    stays_due(before.market, before.history, after.history, notice)
    due_names_members(before.market, before.history, notice)
    is_not_set_back(before, after, step, envelope_for(notice))
  }
}

proof fn is_not_set_back(before: Cluster, after: Cluster, step: CalmStep, envelope: Envelope) {
  require loses_nothing(before, after, step)
  claim whereabouts(after, envelope).hops <= whereabouts(before, envelope).hops
    or (step is :arrive(packet) and before.packets.get(packet) == envelope)
}
