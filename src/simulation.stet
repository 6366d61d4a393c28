// Runs a market's rounds in simulated time, on a network and on machines that fail. Every choice
// comes from one seeded generator, so a run can be replayed from its seed.
import cli
import random
import ./market { Applicant, Market, Placements }
import ./node { Envelope }
import ./rounds { PacketId, Round, Rounds }

pub type Percent = Int where 0 <= it <= 100
pub type Delay = Int where 1 <= it <= 4_294_967_295

pub data Faults {
  loss: Percent = 20,     // percent of packets that are lost
  repeat: Percent = 20,   // percent of arriving packets that come again later
  crash: Percent = 5,     // percent of a node's turns that end in a crash
  delay: Delay = 5,       // the most ticks that a packet takes
  calm_after: u32 = 500,  // the tick at which losses, repeats and crashes stop
}

pub Faults is cli.Cli

// A packet is `missed` if it arrives while its node is down, or hasn't started that round yet.
pub type Fate = sent | lost | delivered | missed | repeated

// A `serial` is a packet's place in the whole run, which a trace shows. A PacketId's `number` is
// its place in its own round.
pub type Event =
  | started(district: Size)
  | saved(district: Size, count: Size)
  | crashed(district: Size, written: Size, unsaved: Size)
  | closed(Round, district: Size)
  | packet(Fate, serial: Int, Round, Envelope)

pub data Counts { sent: Int = 0, lost: Int = 0, repeated: Int = 0, crashes: Int = 0 }

// `placements` is none if a round didn't end, which would be a bug in the nodes' rules.
pub data Outcome { placements: Placements?, last_closed_at: Int, counts: Counts }

// A node's `turn` is when it saves and sends, one tick after it has been given something to do.
type Task =
  | start(district: Size)
  | timer(district: Size)
  | turn(district: Size)
  | arrive(PacketId, serial: Int)

// `order` breaks ties, so that a replay doesn't depend on how the heap does.
data Appointment { time: Int, order: Int, task: Task }

// What a commit may change in one round, and the simulation has to act on.
data Standing { is_closed: Bool, sent_count: Int }

type Simulation {
  rounds: Rounds,
  faults: Faults,
  rng: random.Rng,
  now: Int = 0,
  agenda: Heap<Appointment> = Heap(),
  appointment_count: Int = 0,
  has_turn_coming: List<Bool>,
  events: List<Event> = [],  // those of the current task
  last_closed_at: Int = 0,
  counts: Counts = Counts {},
}

// Runs until the network falls silent. `watch` is given each event, with its tick and the
// rounds as they then stand. It may use no port, so no clock or other randomness can spoil a
// replay.
pub fn run(market: Market, faults: Faults, seed: Int, watch: fn(Int, Event, Rounds)) -> Outcome
    uses nothing {
  has_turn_coming = market.districts.map(_ => false)
  var simulation = Simulation {
    rounds: Rounds(market),
    faults,
    rng: random.new(seed),
    has_turn_coming,
  }

  for district in 0..market.districts.size {
    simulation.schedule(0, :start(district))
    simulation.schedule(faults.retry_period(), :timer(district))
  }

  deadline = faults.deadline(market)
  while simulation.agenda.pop(comes_first) is some(next) and next.time <= deadline {
    simulation.now = next.time
    simulation.perform(next.task)
    for event in simulation.events { watch(next.time, event, simulation.rounds) }
    simulation.events.clear()
  }

  Outcome {
    placements: simulation.rounds.placements(),
    last_closed_at: simulation.last_closed_at,
    counts: simulation.counts,
  }
}

// A little longer than a packet and its answer can take.
fn Faults.retry_period(self) -> Int { 2 * @delay + 3 }

// The most that a node stays down, or that a repeat is held back. It spans several retries, so that
// repeats are really stale.
fn Faults.longest_absence(self) -> Int { 4 * @retry_period() }

// A round that's still open at this tick is stuck. Once all is calm and every node is back, each
// retry period gets at least one new notice saved, and a choice leads to at most two notices. Then
// a node may pause for up to a period for each district before it asks for balances. The second
// round may not get anywhere before the first has ended, so its time is added on. A changed list
// may gain a first offer to fall back on.
fn Faults.deadline(self, market: Market) -> Int {
  var periods = periods_needed(market, applicant => applicant.choices.order.size)
  if market.has_second_round {
    periods += periods_needed(market, applicant => match applicant.new_choices {
      some(list) => list.order.size + 1
      none => applicant.choices.order.size
    })
  }

  Int(@calm_after) + @longest_absence() + periods * @retry_period()
}

fn periods_needed(market: Market, list_size: fn(Applicant) -> Int) -> Int {
  2 * market.districts.sum(members => members.applicants.sum(list_size)) + market.districts.size + 4
}

fn comes_first(a: Appointment, b: Appointment) -> Bool { (a.time, a.order) < (b.time, b.order) }

fn Simulation.schedule(edit self, wait: Int, task: Task) {
  @agenda.push(Appointment { time: @now + wait, order: @appointment_count, task }, comes_first)
  @appointment_count += 1
}

fn Simulation.schedule_within(edit self, most: Int, task: Task) {
  wait = @rng.between(1, most)
  @schedule(wait, task)
}

fn Simulation.strikes(edit self, chance: Percent) -> Bool {
  @now < @faults.calm_after and @rng.below(100) < chance
}

fn Simulation.perform(edit self, task: Task) {
  match task {
    :start(district) => {
      @rounds.start(district)
      @events.push(:started(district))
      @retry(district)
    }
    :timer(district) => if not @rounds.is_closed(@rounds.last_round(), district) {
      @retry(district)
      @schedule(@faults.retry_period(), :timer(district))
    }
    :turn(district) => {
      @has_turn_coming[district] = false
      if @strikes(@faults.crash) { @crash(district) } else { @commit(district) }
    }
    :arrive(packet, serial) => @arrive(packet, serial)
  }
}

fn Simulation.retry(edit self, district: Size) {
  @rounds.retry(district)
  @give_turn(district)
}

fn Simulation.give_turn(edit self, district: Size) {
  if @has_turn_coming[district] or not @rounds.is_up(district) { return }
  @has_turn_coming[district] = true
  @schedule(1, :turn(district))
}

// The crash comes before, during or just after the save, and before anything is sent.
fn Simulation.crash(edit self, district: Size) {
  unsaved = @rounds.unsaved_count(district)
  written = @rng.between(0, unsaved)
  @rounds.crash(district, written)
  @events.push(:crashed(district, written, unsaved))
  @counts.crashes += 1
  @schedule_within(@faults.longest_absence(), :start(district))
}

// The two rounds are spelled out for speed. This runs on nearly every turn, and a loop over them
// adds 1 to 2% to the instructions in a small market's sweep.
fn Simulation.commit(edit self, district: Size) {
  unsaved = @rounds.unsaved_count(district)
  (first, second) = (@standing(:first, district), @standing(:second, district))
  @rounds.commit(district)
  if unsaved > 0 { @events.push(:saved(district, unsaved)) }
  @follow_commit(:first, district, first)
  if @rounds.market.has_second_round { @follow_commit(:second, district, second) }
}

fn Simulation.standing(self, round: Round, district: Size) -> Standing {
  Standing { is_closed: @rounds.is_closed(round, district), sent_count: @rounds.sent_count(round) }
}

fn Simulation.follow_commit(edit self, round: Round, district: Size, before: Standing) {
  if @rounds.is_closed(round, district) and not before.is_closed {
    @events.push(:closed(round, district))
    @last_closed_at = @now

    // The second round's node has just started.
    if round != @rounds.last_round() { @retry(district) }
  }

  for number in before.sent_count..@rounds.sent_count(round) { @launch(PacketId { round, number }) }
}

fn Simulation.launch(edit self, packet: PacketId) {
  (serial, envelope) = (@counts.sent, @rounds.envelope(packet))
  @events.push(:packet(:sent, serial, packet.round, envelope))
  @counts.sent += 1
  if @strikes(@faults.loss) {
    @events.push(:packet(:lost, serial, packet.round, envelope))
    @counts.lost += 1
    @rounds.discard(packet)
  } else {
    @schedule_within(@faults.delay, :arrive(packet, serial))
  }
}

fn Simulation.arrive(edit self, packet: PacketId, serial: Int) {
  envelope = @rounds.envelope(packet)
  fate: Fate = if @rounds.is_running(packet.round, envelope.to) { :delivered } else { :missed }
  @events.push(:packet(fate, serial, packet.round, envelope))
  @rounds.deliver(packet)
  @give_turn(envelope.to)
  if @strikes(@faults.repeat) {
    @events.push(:packet(:repeated, serial, packet.round, envelope))
    @counts.repeated += 1
    @schedule_within(@faults.longest_absence(), :arrive(packet, serial))
  } else {
    @rounds.discard(packet)
  }
}
