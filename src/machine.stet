// The mechanism. Each play is one turn of the motor, which then rests until every part has stopped.
//
// Time jumps from one cam edge or arrival to the next. If both fall in one millisecond, the edge
// comes first.
import random { Rng }
import ./baseball { Bases, Hit, Outs, Score }
import ./cabinet { Cabinet, Edge }
import ./field { Fates, Field }
import ./pulse { Pulse, Shortfall }
import ./reels { Digit, Place, Reels }
import ./wiring {
  Circuit, Circuits, Contacts, Part, Parts, circuit_count, each_circuit, part_count,
}

pub type Happening =
  | pulled(Pulse)
  | missed(Pulse, Shortfall)
  | runners_moved(bases: Bases, is_home: Bool)
  | out_counted(Outs)
  | reel_turned(Part, Digit)
  | overrun(Circuit)  // A latch was set while it was still set, so two counts became one.
  | batter_out

// `at` is in milliseconds from the start of the turn.
pub data Event { at: Size, what: Happening }

// All that one turn leaves for the next.
pub data Pose { score: Score, latches: Circuits = 0 }

pub type Machine {
  pub readonly cabinet: Cabinet,
  edges: List<Edge>,
  pub readonly field: Field,
  pub readonly reels: Reels,
  contacts: Contacts = Contacts {},

  // When each live circuit's pulse began.
  live_since: [Size; circuit_count] = [0; circuit_count],

  // The parts that are moving, and when each part's latest move ends.
  moving: Parts = 0,
  stops_at: [Size; part_count] = [0; part_count],

  // All that happened in the latest turn, in order.
  pub readonly events: List<Event> = [],
}

// Returns a machine at the start of an inning, with `runs` on its reels.
pub fn Machine.new(take cabinet: Cabinet, runs: Size) -> Machine {
  Machine { edges: cabinet.edges(), cabinet, field: Field.new(), reels: Reels.new(runs) }
}

// Sets the wheels, the reels and the latches by hand.
pub fn Machine.set(edit self, pose: Pose) {
  claim @is_at_rest()

  @moving = 0
  @field = Field.at(pose.score.bases, pose.score.outs)
  @reels = Reels.new(pose.score.runs)
  @contacts = Contacts { switches: pose.latches }
}

// Takes in some turns that were repeated from memory, and left the machine in this pose.
pub fn Machine.catch_up(edit self, turns: Size, fates: Fates, pose: Pose) {
  proved require @is_at_rest()
  claim @is_at_rest() and @field.batters == old @field.batters + turns
  claim @score() == pose.score

  @field.catch_up(turns, fates, pose.score.bases, pose.score.outs)
  @reels = Reels.new(pose.score.runs)
  @contacts = Contacts { switches: pose.latches }
}

pub fn Machine.pose(self) -> Pose { Pose { score: @score(), latches: @contacts.switches } }

pub spec fn Machine.is_at_rest(self) -> Bool { @moving == 0 and not @field.is_at_plate }

pub fn Machine.score(self) -> Score {
  Score { runs: @reels.runs(), bases: @field.bases, outs: @field.outs }
}

// Runs the motor for one turn, and returns how many milliseconds pass before it rests.
pub fn Machine.play(edit self, hit: Hit, edit rng: Rng) -> Size {
  proved require @is_at_rest()
  claim terminates
  claim @is_at_rest() and result >= @cabinet.turn_time
  claim @field.batters == old @field.batters + 1

  (cam_wear, switch_wear) = (@cabinet.cam_wear, @cabinet.switch_wear)
  @turn(hit, (circuit, _) => {
    cam_wear[Int(circuit)].draw(edit rng) + switch_wear[Int(circuit)].draw(edit rng)
  })
}

// Like `play`, but asks `wear` what's taken off each pulse, given how long its circuit was shut.
pub fn Machine.turn(edit self, hit: Hit, wear: fn(Circuit, Size) -> Size) -> Size {
  proved require @is_at_rest()
  claim terminates
  claim @is_at_rest() and result >= @cabinet.turn_time
  claim @field.batters == old @field.batters + 1

  // Each pulse is recorded as missed just if it's too short for its part.
  claim every event in @events { is_fairly_judged(event, old @cabinet) }

  // Each reel ends a whole digit further on for each pulse that wasn't missed, and no further.
  claim every place in 0..3 {
    @reels.digits[place] == ((old @reels).digits[place] + pulls(@events, reel_at(place))) % 10
  }

  @events.clear()
  @stops_at = [0; part_count]
  @field.send_batter()
  @contacts.switches |= wiring.circuit_for(hit).bit()

  spec start = self
  for i in 0..@edges.size {
    invariant @follows(start)

    edge = @edges[i]
    @arrive_before(edge.at)
    was_live = @contacts.live()
    ended = @contacts.turn_to(edge.cams)
    each_circuit(ended, circuit => @end_pulse(circuit, edge.at, wear))
    each_circuit(@contacts.live() & ~was_live, circuit => { @live_since[Int(circuit)] = edge.at })
  }

  var rests_at: Size = @cabinet.turn_time
  for stop in @stops_at { rests_at = max(rests_at, stop) }
  @arrive_before(rests_at + 1)
  @contacts.switches &= wiring.latches
  if @field.clear_plate() { @events.push(Event { at: rests_at, what: :batter_out }) }
  rests_at
}

// A part moves when its coil lets go. It moves a whole step or not at all.
fn Machine.end_pulse(edit self, circuit: Circuit, now: Size, wear: fn(Circuit, Size) -> Size) {
  claim @follows(old self)

  // No pulse goes unrecorded, and one that's missed moves nothing.
  claim @events.size == old @events.size + 1
  claim match @events[@events.size - 1].what {
    :pulled(sent) => sent.circuit == circuit
    :missed(sent, _) => sent.circuit == circuit and @moving == old @moving
    else => false
  }

  index = Int(circuit)
  part = Int(circuit.part)
  timing = @cabinet.timings[part]
  began = @live_since[index]
  pulse = Pulse {
    circuit,
    shut: now - began,
    wear: wear(circuit, now - began),
    wait: if @is_moving(circuit.part) { now - began } else { max(@stops_at[part] - began, 0) },
    needed: timing.pull,
  }

  if pulse.shortfall() is some(shortfall) {
    @events.push(Event { at: now, what: :missed(pulse, shortfall) })
  } else {
    @events.push(Event { at: now, what: :pulled(pulse) })
    @moving |= circuit.part.bit()
    @stops_at[part] = now + timing.travel
  }
}

fn Machine.is_moving(self, part: Part) -> Bool { @moving & part.bit() != 0 }

// Ends each move that's due before `time`, earliest first.
fn Machine.arrive_before(edit self, time: Int) {
  claim @follows(old self)
  claim if (old @stops_at).all(stop => stop < time) { @moving == 0 }

  while @moving != 0 {
    decreases @moving

    var first: Part? = none, first_at = time
    for part in Part.all {
      if @is_moving(part) and @stops_at[Int(part)] < first_at {
        first = part
        first_at = @stops_at[Int(part)]
      }
    }

    @arrive(first else return, first_at)
  }
}

fn Machine.arrive(edit self, part: Part, now: Size) {
  proved require @is_moving(part)
  claim @follows(old self)

  @moving &= ~part.bit()
  match part {
    :runners => {
      is_home = @field.step_runners()
      @events.push(Event { at: now, what: :runners_moved(@field.bases, is_home) })
      if is_home { @set_latch(:run, now) }
    }
    :outs => {
      @field.step_outs()
      @events.push(Event { at: now, what: :out_counted(@field.outs) })
    }
    :ones => if @turn_reel(part, 0, now) { @set_latch(:tens, now) }
    :tens => if @turn_reel(part, 1, now) { @set_latch(:hundreds, now) }
    :hundreds => { _ = @turn_reel(part, 2, now) }
  }
}

fn Machine.turn_reel(edit self, part: Part, place: Place, now: Size) -> Bool {
  is_past_nine = @reels.step(place)
  @events.push(Event { at: now, what: :reel_turned(part, @reels.digits[place]) })
  is_past_nine
}

fn Machine.set_latch(edit self, circuit: Circuit, now: Size) {
  if @contacts.switches & circuit.bit() != 0 {
    @events.push(Event { at: now, what: :overrun(circuit) })
  } else {
    @contacts.switches |= circuit.bit()

    // If the cam's lobe has already begun, the pulse only gets the rest of it.
    @live_since[Int(circuit)] = now
  }
}

// What stays true from one moment of a turn to a later one.
spec fn Machine.follows(self, earlier: Machine) -> Bool {
  @cabinet.timings == earlier.cabinet.timings
    and @field.batters == earlier.field.batters
    and (not earlier.has_fair_record() or @has_fair_record())
    and @starting_digit(0) == earlier.starting_digit(0)
    and @starting_digit(1) == earlier.starting_digit(1)
    and @starting_digit(2) == earlier.starting_digit(2)
}

// Works back from the record to where a reel stood when the turn began.
spec fn Machine.starting_digit(self, place: Place) -> Int {
  reel = reel_at(place)
  (@reels.digits[place] + Int(@is_moving(reel)) - pulls(@events, reel)).floor_mod(10)
}

spec fn Machine.has_fair_record(self) -> Bool {
  every event in @events { is_fairly_judged(event, @cabinet) }
}

spec fn is_fairly_judged(event: Event, cabinet: Cabinet) -> Bool {
  match event.what {
    :pulled(pulse) => pulse.length() >= cabinet.timings[Int(pulse.circuit.part)].pull
    :missed(pulse, _) => pulse.length() < cabinet.timings[Int(pulse.circuit.part)].pull
    else => true
  }
}

spec fn pulls(events: [Event], part: Part) -> Int {
  events.count(event => event.what is :pulled(pulse) and pulse.circuit.part == part)
}

spec fn reel_at(place: Int) -> Part {
  if place == 0 { :ones } else if place == 1 { :tens } else { :hundreds }
}
