// The mechanism. Each play is one turn of the motor, which then rests until every part has stopped.
//
// Time jumps from one cam edge or arrival to the next. If both fall in one millisecond, the edge
// comes first.
part machine_proof

import random { Rng }
import ./baseball { Bases, Hit, Outs, Score, bases_after, home_after }
import ./cabinet { Cabinet, Edge }
import ./field { Fates, Field }
import ./pulse { Pulse, Shortfall }
import ./record { is_fair, is_true_turn, pulls }
import ./reels { Digit, Place, Reels }
import ./wiring {
  Circuit, Contacts, Latches, Part, Parts, circuit_count, each_circuit, has, part_count,
}

pub type Happening =
  | pulled(Pulse)
  | missed(Pulse, Shortfall)
  | runners_moved(bases: Bases, is_home: Bool)
  | out_counted(Outs)
  | reel_turned(Part, Digit)
  | overrun(Circuit)  // A latch was set while it was still set, so two counts became one.
  | batter_out

// `at` is in milliseconds from the start of the turn.
pub data Event { at: Size, what: Happening }

// All that one turn leaves for the next.
pub data Pose { score: Score, latches: Latches = 0 }

pub type Machine {
  pub readonly cabinet: Cabinet,
  edges: List<Edge>,
  pub readonly field: Field,
  pub readonly reels: Reels,
  contacts: Contacts = Contacts {},

  // When each live circuit's pulse began.
  live_since: [Size; circuit_count] = [0; circuit_count],

  // The parts that are moving, and when each part's latest move ends.
  moving: Parts = 0,
  stops_at: [Size; part_count] = [0; part_count],

  // All that happened in the latest turn, in order.
  pub readonly events: List<Event> = [],
  origin: ProofOnly<Origin> = proof_only(Origin { hit: :out, score: Score {}, came_home: 0 }),
}

// Returns a machine at the start of an inning, with `runs` on its reels.
pub fn Machine.new(take cabinet: Cabinet, runs: Size) -> Machine {
  Machine { edges: cabinet.edges(), cabinet, field: Field.new(), reels: Reels.new(runs) }
}

// Sets the wheels, the reels and the latches by hand.
pub fn Machine.set(edit self, pose: Pose) {
  claim @is_at_rest()

  @moving = 0
  @field = Field.at(pose.score.bases, pose.score.outs)
  @reels = Reels.new(pose.score.runs)
  @contacts = Contacts { switches: pose.latches }
}

// Takes in some turns that were repeated from memory, and left the machine in this pose.
pub fn Machine.catch_up(edit self, turns: Size, fates: Fates, pose: Pose) {
  proved require @is_at_rest()
  claim @is_at_rest() and @field.batters == old @field.batters + turns
  claim @score() == pose.score

  @field.catch_up(turns, fates, pose.score.bases, pose.score.outs)
  @reels = Reels.new(pose.score.runs)
  @contacts = Contacts { switches: pose.latches }
}

pub fn Machine.pose(self) -> Pose { Pose { score: @score(), latches: @contacts.switches } }

pub spec fn Machine.is_at_rest(self) -> Bool {
  @moving == 0 and not @field.is_at_plate and @contacts.switches % 32 == 0
}

pub fn Machine.score(self) -> Score {
  Score { runs: @reels.runs(), bases: @field.bases, outs: @field.outs }
}

// Runs the motor for one turn, and returns how many milliseconds pass before it rests.
pub fn Machine.play(edit self, hit: Hit, edit rng: Rng) -> Size {
  proved require @is_at_rest()
  claim terminates
  claim @is_at_rest() and result >= @cabinet.turn_time
  claim @field.batters == old @field.batters + 1
  claim is_true_turn(@cabinet, (old self).score(), hit, @events, @score())
  claim @field.came_home
    == old @field.came_home + home_after(old @field.bases, pulls(@events, :runners))

  (cam_wear, switch_wear) = (@cabinet.cam_wear, @cabinet.switch_wear)
  @turn(hit, (circuit, _) => {
    cam_wear[Int(circuit)].draw(edit rng) + switch_wear[Int(circuit)].draw(edit rng)
  })
}

// Like `play`, but asks `wear` what's taken off each pulse, given how long its circuit was shut.
pub fn Machine.turn(edit self, hit: Hit, wear: fn(Circuit, Size) -> Size) -> Size {
  proved require @is_at_rest()
  claim terminates
  claim @is_at_rest() and result >= @cabinet.turn_time
  claim @field.batters == old @field.batters + 1
  claim is_true_turn(@cabinet, (old self).score(), hit, @events, @score())
  claim @field.came_home
    == old @field.came_home + home_after(old @field.bases, pulls(@events, :runners))

  @start_turn(hit)
  for i in 0..@edges.size {
    invariant @is_in_step()

    @pass(@edges[i], wear)
  }

  @finish_turn()
}

inline fn Machine.start_turn(edit self, hit: Hit) {
  proved require @is_at_rest()
  claim @is_in_step()
  claim @origin == Origin { hit, score: (old self).score(), came_home: old @field.came_home }
  claim @field.batters == old @field.batters + 1

  @origin = proof_only(Origin { hit, score: @score(), came_home: @field.came_home })
  @events.clear()
  @stops_at = [0; part_count]
  @field.send_batter()
  @contacts.shut_switch(wiring.circuit_for(hit))
}

inline fn Machine.pass(edit self, edge: Edge, wear: fn(Circuit, Size) -> Size) {
  proved require @is_in_step()
  claim @is_in_step() and @field.batters == old @field.batters

  @arrive_before(edge.at)
  was_live = @contacts.live()
  ended = @contacts.turn_to(edge.cams)
  each_circuit(ended, circuit => {
    invariant @is_in_step()

    @end_pulse(circuit, edge.at, wear)
  })

  each_circuit(@contacts.live() & ~was_live, circuit => { @live_since[Int(circuit)] = edge.at })
}

// Waits for every part to stop, and returns when that is.
inline fn Machine.finish_turn(edit self) -> Size {
  proved require @is_in_step()
  claim @is_at_rest() and result >= @cabinet.turn_time and @field.batters == old @field.batters
  claim is_true_turn(@cabinet, @origin.score, @origin.hit, @events, @score())
  claim @field.came_home
    == @origin.came_home + home_after(@origin.score.bases, pulls(@events, :runners))

  var rests_at: Size = @cabinet.turn_time
  for stop in @stops_at { rests_at = max(rests_at, stop) }
  @arrive_before(rests_at + 1)
  @contacts.release_ball()
  if @field.clear_plate() { @events.push(Event { at: rests_at, what: :batter_out }) }
  rests_at
}

// A part moves when its coil lets go. It moves a whole step or not at all.
fn Machine.end_pulse(edit self, circuit: Circuit, now: Size, wear: fn(Circuit, Size) -> Size) {
  claim every part: Part { @steps(part) == (old self).steps(part) }
  claim every part: Part {
    part == circuit.part or part.is_in(@moving) == part.is_in(old @moving)
  }

  claim if is_fair(old @events, @cabinet) { is_fair(@events, @cabinet) }

  // No pulse goes unrecorded, and one that's missed moves nothing.
  claim @events.size == old @events.size + 1
  claim match @events[@events.size - 1].what {
    :pulled(sent) => sent.circuit == circuit
    :missed(sent, _) => sent.circuit == circuit and @moving == old @moving
    else => false
  }

  index = Int(circuit)
  part = Int(circuit.part)
  timing = @cabinet.timings[part]
  began = @live_since[index]
  pulse = Pulse {
    circuit,
    shut: now - began,
    wear: wear(circuit, now - began),
    wait: if @is_moving(circuit.part) { now - began } else { max(@stops_at[part] - began, 0) },
    needed: timing.pull,
  }

  if pulse.shortfall() is some(shortfall) {
    @events.push(Event { at: now, what: :missed(pulse, shortfall) })
  } else {
    @events.push(Event { at: now, what: :pulled(pulse) })
    @moving = circuit.part.added_to(@moving)
    @stops_at[part] = now + timing.travel
  }
}

fn Machine.is_moving(self, part: Part) -> Bool {
  claim result == part.is_in(@moving)

  @moving & part.bit() != 0
}

// Ends each move that's due before `time`, earliest first.
fn Machine.arrive_before(edit self, time: Int) {
  proved require @is_in_step()
  claim @is_in_step() and @field.batters == old @field.batters
  claim if (old @stops_at).all(stop => stop < time) { @moving == 0 }

  while @moving != 0 {
    invariant @is_in_step()
    decreases @moving

    var first: Part? = none, first_at = time
    for part in Part.all {
      if @is_moving(part) and @stops_at[Int(part)] < first_at {
        first = part
        first_at = @stops_at[Int(part)]
      }
    }

    @arrive(first else return, first_at)
  }
}

fn Machine.arrive(edit self, part: Part, now: Size) {
  proved require @is_in_step() and part.is_in(@moving)
  claim @is_in_step() and @field.batters == old @field.batters and @moving < old @moving

  spec before = self
  @moving = part.taken_from(@moving)
  match part {
    :runners => if @turn_runners(now) { @set_latch(:run, now) }
    :outs => @turn_outs(now)
    :ones => if @turn_reel(part, 0, now) { @set_latch(:tens, now) }
    :tens => if @turn_reel(part, 1, now) { @set_latch(:hundreds, now) }
    :hundreds => { _ = @turn_reel(part, 2, now) }
  }

  prove every other: Part { @steps(other) == before.steps(other) + Int(other == part) }
  prove is_fair(@events, @cabinet)
  prove @has_one_ball()
  prove @reels_are_in_step()
  prove @wheels_are_in_step()
}

fn Machine.turn_runners(edit self, now: Size) -> Bool {
  claim @events == old @events + [Event { at: now, what: :runners_moved(@field.bases, result) }]
  claim @field.batters == old @field.batters
  claim every steps: Int {
    if steps >= 0 and runners_after(old @field, @origin, steps) {
      runners_after(@field, @origin, steps + 1)
    }
  }

  is_home = @field.step_runners()
  @events.push(Event { at: now, what: :runners_moved(@field.bases, is_home) })
  is_home
}

fn Machine.turn_outs(edit self, now: Size) {
  @field.step_outs()
  @events.push(Event { at: now, what: :out_counted(@field.outs) })
}

fn Machine.turn_reel(edit self, part: Part, place: Place, now: Size) -> Bool {
  is_past_nine = @reels.step(place)
  @events.push(Event { at: now, what: :reel_turned(part, @reels.digits[place]) })
  is_past_nine
}

fn Machine.set_latch(edit self, circuit: Circuit, now: Size) {
  if @contacts.is_switch_shut(circuit) {
    @events.push(Event { at: now, what: :overrun(circuit) })
  } else {
    @contacts.shut_switch(circuit)

    // If the cam's lobe has already begun, the pulse only gets the rest of it.
    @live_since[Int(circuit)] = now
  }
}
