// The mechanism. Each play is one turn of the motor, which then rests until every part has stopped.
//
// Time jumps from one cam edge or arrival to the next. If both fall in one millisecond, the edge
// comes first.
part machine_proof

import random { Rng }
import ./baseball { Bases, Hit, Outs, Score, bases_after, home_after }
import ./cabinet { Cabinet, Edge }
import ./camshaft { are_edges, ends_lobe, lobes_ended, shut_since, phase_after }
import ./condition { is_good }
import ./course
import ./field { Fates, Field }
import ./pulse { Pulse, Shortfall }
import ./record {
  carries, duration_of, is_fair, is_measured, is_true_turn, latched_at, pulls, pulses, still_at,
  turns,
}
import ./reels { Digit, Place, Reels }
import ./wiring {
  Circuit, Circuits, Contacts, Latches, Part, Parts, circuit_count, has, part_count, take_circuit,
}

pub type Happening =
  | pulled(Pulse)
  | missed(Pulse, Shortfall)
  | runners_moved(bases: Bases, is_home: Bool)
  | out_counted(Outs)
  | reel_turned(Part, Digit)
  | overrun(Circuit)  // A latch was set while it was still set, so two counts became one.
  | batter_out

// `at` is in milliseconds from the start of the turn.
pub data Event { at: Size, what: Happening }

// All that one turn leaves for the next.
pub data Pose { score: Score, latches: Latches = 0 }

pub type Machine {
  pub readonly cabinet: Cabinet,
  edges: List<Edge>,
  pub readonly field: Field,
  pub readonly reels: Reels,
  contacts: Contacts = Contacts {},

  // When each circuit's lobe began, if it could send a pulse, and when its switch shut. That's 0
  // unless a part shut it in this turn.
  lobe_since: [Size; circuit_count] = [0; circuit_count],
  switch_since: [Size; circuit_count] = [0; circuit_count],

  // The parts that are moving, and when each part's latest move ends.
  moving: Parts = 0,
  stops_at: [Size; part_count] = [0; part_count],

  // All that happened in the latest turn, in order.
  pub readonly events: List<Event> = [],
  origin: ProofOnly<Origin> = proof_only(Origin { hit: :out }),
  edges_passed: ProofOnly<Int> = proof_only(0),
}
  claim are_edges(@cabinet, @edges)

// Returns a machine at the start of an inning, with `runs` on its reels.
pub fn Machine.new(take cabinet: Cabinet, runs: Size) -> Machine {
  Machine { edges: cabinet.edges(), cabinet, field: Field.new(), reels: Reels.new(runs) }
}

// Sets the wheels, the reels and the latches by hand.
pub fn Machine.set(edit self, pose: Pose) {
  claim @is_at_rest()

  @moving = 0
  @field = Field.at(pose.score.bases, pose.score.outs)
  @reels = Reels.new(pose.score.runs)
  @contacts = Contacts { switches: pose.latches }
}

// Takes in some turns that were repeated from memory, and left the machine in this pose.
pub fn Machine.catch_up(edit self, count: Size, fates: Fates, pose: Pose) {
  proved require @is_at_rest()
  proved require @field.bases.count_ones() + count == pose.score.bases.count_ones() + fates.total()
  claim @is_at_rest() and @field.batters == old @field.batters + count
  claim @score() == pose.score and @latches() == pose.latches

  @field.catch_up(count, fates, pose.score.bases, pose.score.outs)
  @reels = Reels.new(pose.score.runs)
  @contacts = Contacts { switches: pose.latches }
}

pub fn Machine.pose(self) -> Pose { Pose { score: @score(), latches: @contacts.switches } }

pub spec fn Machine.latches(self) -> Int { @contacts.switches }

pub spec fn Machine.is_at_rest(self) -> Bool {
  @moving == 0 and not @field.is_at_plate and @contacts.cams == 0 and @contacts.switches % 32 == 0
}

pub fn Machine.score(self) -> Score {
  Score { runs: @reels.runs(), bases: @field.bases, outs: @field.outs }
}

// Runs the motor for one turn, and returns how many milliseconds pass before it rests.
pub fn Machine.play(edit self, hit: Hit, edit rng: Rng) -> Size {
  proved require @is_at_rest()
  claim terminates
  claim @is_at_rest() and result == duration_of(@events, @cabinet)
  claim @has_played(old self, hit)

  @turn(hit, (cabinet, circuit, _) => cabinet.draw_wear(circuit, edit rng))
}

// All that's promised of a turn, whatever state the cabinet is in.
pub spec fn Machine.has_played(self, before: Machine, hit: Hit) -> Bool {
  @field.batters == before.field.batters + 1
    and is_true_turn(@cabinet, before.score(), hit, @events, @score())
    and @field.came_home
      == before.field.came_home + home_after(before.field.bases, pulls(@events, :runners))
    and if is_good(@cabinet) and before.latches() == 0 {
      before.score().leads_to(hit, @score()) and @latches() == 0
    }
}

// Like `play`, but asks `wear` what's taken off each pulse, given how long its circuit was shut.
pub fn Machine.turn(edit self, hit: Hit, wear: fn(Cabinet, Circuit, Size) -> Size) -> Size {
  proved require @is_at_rest()
  claim terminates
  claim @is_at_rest() and result == duration_of(@events, @cabinet)
  claim @has_played(old self, hit)

  @start_turn(hit)
  for i in 0..@edges.size {
    invariant @edges_passed == i and @is_in_step() and @is_timed(max(@phase().from, 0))

    edge = @edges[i]
    prove camshaft.lasts_until(@cabinet, @phase(), edge.at) by {
      unfold are_edges(@cabinet, @edges)
    }

    proof if is_good(@cabinet) { course.quiet_between_edges(@cabinet, @phase(), edge.at) }
    @arrive_before(edge.at)
    @pass(edge, wear)
  }

  prove camshaft.lasts_until(@cabinet, @phase(), @cabinet.turn_time + 1) and @phase().cams == 0

  @finish_turn()
}

inline fn Machine.start_turn(edit self, hit: Hit) {
  proved require @is_at_rest()
  claim @is_in_step() and @is_timed(0) and @edges_passed == 0
  claim @is_on_course() and @origin == (old self).as_origin(hit)
  claim @field.batters == old @field.batters + 1

  @origin = proof_only(@as_origin(hit))
  @edges_passed = proof_only(0)
  @events.clear()
  @stops_at = [0; part_count]
  @switch_since = [0; circuit_count]
  @field.send_batter()
  @contacts.shut_switch(wiring.circuit_for(hit))
  proof if @must_count() { course.starts_on_course(@cabinet, @stage()) }
}

// Turns the camshaft on to its next edge.
inline fn Machine.pass(edit self, edge: Edge, wear: fn(Cabinet, Circuit, Size) -> Size) {
  proved require @is_in_step() and @is_timed(edge.at) and @has_none_due_before(edge.at)
  proved require 0 <= @edges_passed < @edges.size and edge == @edges[@edges_passed]
  proved require camshaft.lasts_until(@cabinet, @phase(), edge.at)
  proved require @is_on_course()
  claim @is_in_step() and @is_timed(edge.at) and @edges_passed == old @edges_passed + 1
  claim @is_on_course()

  spec start = self
  @edges_passed = proof_only(@edges_passed + 1)
  proof camshaft.cross(@cabinet, @edges, start.edges_passed)

  proof if @must_count() { course.edge_keeps_course(@cabinet, start.stage(), edge.at) }
  before = @contacts
  ended = @contacts.turn_to(edge.cams)
  prove @has_one_ball()
  prove every circuit: Circuit {
    if has(ended, Int(circuit)) { @is_ending(circuit, edge.at) }
  }

  prove every circuit: Circuit {
    has(ended, Int(circuit))
      == (ends_lobe(@cabinet, circuit, edge.at) and start.line(circuit).is_set)
  }

  prove every circuit: Circuit {
    if @must_count() and has(ended, Int(circuit)) { @is_ready(circuit, edge.at) }
  }

  @end_pulses(ended, edge.at, wear)
  @begin_lobes(@contacts.lobes_begun(before), edge.at)
  prove @circuits_are_timed(edge.at)
  prove every circuit: Circuit {
    if @must_count() and is_in_play(circuit, @origin.hit) {
      @line(circuit) == start.line(circuit).after_edge(@cabinet, circuit, edge.at)
    }
  }
}

inline fn Machine.begin_lobes(edit self, circuits: Circuits, now: Size) {
  claim every i in 0..8 {
    @lobe_since[i] == if has(circuits, i) { now } else { (old @lobe_since)[i] }
  }

  var remaining = circuits
  while remaining != 0 {
    invariant every i in 0..8 {
      @lobe_since[i]
        == if has(circuits, i) and not has(remaining, i) { now } else { (old @lobe_since)[i] }
    }

    invariant every i in 0..8 { has(circuits, i) or not has(remaining, i) }
    decreases remaining

    @lobe_since[Int(take_circuit(edit remaining))] = now
  }
}

// Returns when a circuit's pulse began.
inline fn Machine.live_since(self, circuit: Circuit) -> Size {
  max(@lobe_since[Int(circuit)], @switch_since[Int(circuit)])
}

inline fn Machine.end_pulses(
  edit self,
  circuits: Circuits,
  now: Size,
  wear: fn(Cabinet, Circuit, Size) -> Size,
) {
  proved require @parts_are_timed(now, now) and @is_recorded_truly()
  proved require every circuit: Circuit {
    if has(circuits, Int(circuit)) {
      @is_ending(circuit, now) and is_in_play(circuit, @origin.hit)
    }
  }

  claim @parts_are_timed(now, now) and @is_recorded_truly() and @has_sent(old self, circuits, 0)
  claim @have_all_answered(old self, now, circuits, 0)

  var remaining = circuits
  while remaining != 0 {
    invariant @parts_are_timed(now, now) and @is_recorded_truly()
    invariant @has_sent(old self, circuits, remaining)
    invariant @have_all_answered(old self, now, circuits, remaining)
    invariant every i in 0..8 { has(circuits, i) or not has(remaining, i) }
    decreases remaining

    circuit = take_circuit(edit remaining)
    began = @live_since(circuit)
    @end_pulse(circuit, now, wear(@cabinet, circuit, now - began))
  }
}

// Waits for every part to stop, and returns when that is.
inline fn Machine.finish_turn(edit self) -> Size {
  proved require @is_in_step() and @is_timed(max(@phase().from, 0))
  proved require @is_on_course()
    and camshaft.lasts_until(@cabinet, @phase(), @cabinet.turn_time + 1)
  proved require @phase().cams == 0 and @phase().from <= @cabinet.turn_time
  claim @is_at_rest()
    and result == duration_of(@events, @cabinet)
    and @field.batters == old @field.batters
  claim is_true_turn(@cabinet, @origin.score, @origin.hit, @events, @score())
  claim if @must_count() {
    @origin.score.leads_to(@origin.hit, @score()) and @contacts.switches == 0
  }

  claim @field.came_home
    == @origin.came_home + home_after(@origin.score.bases, pulls(@events, :runners))

  proof camshaft.jump(@cabinet, @phase(), @cabinet.turn_time + 1, @ball())
  var rests_at: Size = @cabinet.turn_time
  for stop in @stops_at { rests_at = max(rests_at, stop) }
  proof if is_good(@cabinet) {
    course.quiet_after_last_edge(@cabinet, @phase(), rests_at + 1)
  }

  @arrive_before(rests_at + 1)
  proof if @must_count() { course.ends_counted(@cabinet, @stage()) }
  prove every part: Part { @steps(part) == pulls(@events, part) }
  prove record.wheels_follow(@origin.score, @origin.hit, @events, @score())
  spec stopped = self
  @contacts.release_ball()
  if @field.clear_plate() { @note(rests_at, :batter_out) }
  prove has_same_tens(stopped.events, @events)
  rests_at
}

// A part moves when its coil lets go. It moves a whole step or not at all.
fn Machine.end_pulse(edit self, circuit: Circuit, now: Size, wear: Size) {
  proved require @parts_are_timed(now, now) and @is_recorded_truly() and @is_ending(circuit, now)
  proved require record.is_possible_wear(@cabinet, circuit, wear)
  claim @parts_are_timed(now, now) and @is_recorded_truly()
  claim every part: Part { @steps(part) == (old self).steps(part) }
  claim has_same_tens(old @events, @events)
  claim every other: Circuit {
    if other == circuit or other.part != circuit.part {
      @has_answered(old self, other, now, other == circuit)
    }
  }

  claim every other: Circuit {
    latched_at(@events, other) == latched_at(old @events, other)
      and pulses(@events, other) == pulses(old @events, other) + Int(other == circuit)
  }

  // No pulse goes unrecorded, and one that's missed moves nothing.
  claim @events.size == old @events.size + 1
  claim match @events[@events.size - 1].what {
    :pulled(sent) => sent.circuit == circuit
    :missed(sent, _) => sent.circuit == circuit and @moving == old @moving
    else => false
  }

  index = Int(circuit)
  part = Int(circuit.part)
  timing = @cabinet.timings[part]
  began = @live_since(circuit)
  pulse = Pulse {
    circuit,
    late: began - @lobe_since[index],
    shut: now - began,
    wear,
    wait: if @is_moving(circuit.part) { now - began } else { max(@stops_at[part] - began, 0) },
    needed: timing.pull,
  }

  prove record.is_truly_measured(pulse, now, @events, @cabinet)
  if pulse.shortfall() is some(shortfall) {
    @events.push(Event { at: now, what: :missed(pulse, shortfall) })
  } else {
    @events.push(Event { at: now, what: :pulled(pulse) })
    @moving = circuit.part.added_to(@moving)
    @stops_at[part] = now + timing.travel
  }
}

fn Machine.is_moving(self, part: Part) -> Bool {
  claim result == part.is_in(@moving)

  @moving & part.bit() != 0
}

// Ends each move that's due before `time`, earliest first. At most edges nothing is moving, so a
// call would cost more than the work.
inline fn Machine.arrive_before(edit self, time: Int) {
  proved require @is_in_step() and @is_timed(time) and @is_on_course() and @is_quiet_until(time)
  claim @is_in_step() and @is_timed(time) and @is_on_course() and @has_none_due_before(time)
  claim @field.batters == old @field.batters
  claim if (old @stops_at).all(stop => stop < time) { @moving == 0 }

  while @moving != 0 {
    decreases @moving

    part = @first_due_before(time) else return
    @arrive(part, @stops_at[Int(part)], proof_only(time))
  }
}

inline fn Machine.first_due_before(self, time: Int) -> Part? {
  claim match result {
    some(part) => part.is_in(@moving)
      and @stops_at[Int(part)] < time
      and @has_none_due_before(@stops_at[Int(part)])
    none => @has_none_due_before(time)
  }

  var first: Part? = none, first_at = time
  for part in Part.all {
    if @is_moving(part) and @stops_at[Int(part)] < first_at {
      first = part
      first_at = @stops_at[Int(part)]
    }
  }

  first
}

fn Machine.arrive(edit self, part: Part, now: Size, _next_edge: ProofOnly<Int>) {
  proved require @is_in_step() and @is_timed(_next_edge)
  proved require part.is_in(@moving) and now == @stops_at[Int(part)] and now < _next_edge
  proved require @is_on_course() and @is_quiet_until(_next_edge)
  claim @is_in_step() and @is_timed(_next_edge) and @is_on_course()
  claim @field.batters == old @field.batters and @moving < old @moving

  spec before = self
  proof if @must_count() { @arrives_on_course(part, _next_edge) }
  @moving = part.taken_from(@moving)
  match part {
    :runners => if @turn_runners(now) { @set_latch(:run, now) }
    :outs => @turn_outs(now)
    :ones => if @turn_reel(part, 0, now) { @set_latch(:tens, now) }
    :tens => if @turn_reel(part, 1, now) { @set_latch(:hundreds, now) }
    :hundreds => { _ = @turn_reel(part, 2, now) }
  }

  prove has_no_new_pulse(before.events, @events, @cabinet)
  prove every other: Part { @steps(other) == before.steps(other) + Int(other == part) }
  prove @is_recorded_truly()
  prove @has_one_ball()
  prove turns(@events, :tens) == turns(before.events, :tens) + Int(part == :tens)
  prove carries(@events) == carries(before.events) + Int(part == :tens and before.will_carry(part))
  prove @reels_are_in_step()
  prove @wheels_are_in_step()
  prove @parts_are_timed(@phase().from, _next_edge)
  prove @circuits_are_timed(_next_edge)
  prove @stage() == before.stage().after_arrival(part, before.will_carry(part))
}

// Records something that isn't a pulse.
inline fn Machine.note(edit self, at: Size, what: Happening) {
  proved require what is not :pulled(_) | :missed(_, _)
  claim @events == old @events + [Event { at, what }]
  claim has_no_new_pulse(old @events, @events, @cabinet)

  @events.push(Event { at, what })
}

fn Machine.turn_runners(edit self, now: Size) -> Bool {
  claim @events == old @events + [Event { at: now, what: :runners_moved(@field.bases, result) }]
  claim @field.batters == old @field.batters and has_no_new_pulse(old @events, @events, @cabinet)
  claim every steps: Int {
    if steps >= 0 and runners_after(old @field, @origin, steps) {
      runners_after(@field, @origin, steps + 1)
    }
  }

  is_home = @field.step_runners()
  @note(now, :runners_moved(@field.bases, is_home))
  is_home
}

fn Machine.turn_outs(edit self, now: Size) {
  @field.step_outs()
  @note(now, :out_counted(@field.outs))
}

fn Machine.turn_reel(edit self, part: Part, place: Place, now: Size) -> Bool {
  is_past_nine = @reels.step(place)
  @note(now, :reel_turned(part, @reels.digits[place]))
  is_past_nine
}

fn Machine.set_latch(edit self, circuit: Circuit, now: Size) {
  if @contacts.is_switch_shut(circuit) {
    @note(now, :overrun(circuit))
  } else {
    @contacts.shut_switch(circuit)

    // If the cam's lobe has already begun, the pulse only gets the rest of it.
    @switch_since[Int(circuit)] = now
  }
}
