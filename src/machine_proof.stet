// What stays true from one moment of a turn to the next. None of this is built into the program.
part of machine

// How the latest turn began.
spec data Origin { hit: Hit, score: Score = Score {}, latches: Int = 0, came_home: Int = 0 }

spec fn Machine.as_origin(self, hit: Hit) -> Origin {
  Origin { hit, score: @score(), latches: @contacts.switches, came_home: @field.came_home }
}

// The wheels and the reels have made just the moves that the record has pulses for.
spec fn Machine.is_in_step(self) -> Bool {
  @is_recorded_truly() and @has_one_ball() and @reels_are_in_step() and @wheels_are_in_step()
}

spec fn Machine.is_recorded_truly(self) -> Bool {
  is_fair(@events, @cabinet) and is_measured(@events, @cabinet)
}

spec fn Machine.ball(self) -> Circuit { wiring.circuit_for(@origin.hit) }

spec fn Machine.has_one_ball(self) -> Bool {
  every i in 0..5 { has(@contacts.switches, i) == (i == Int(@origin.hit)) }
}

// The moves that a part has finished in this turn.
spec fn Machine.steps(self, part: Part) -> Int { pulls(@events, part) - Int(part.is_in(@moving)) }

spec fn Machine.reels_are_in_step(self) -> Bool {
  runs = @origin.score.runs
  @steps(:ones) >= 0
    and @steps(:tens) >= 0
    and record.tens_are_recorded(runs, @events, @steps(:tens))
    and @reels.digits[0] == (runs % 10 + @steps(:ones)) % 10
    and @reels.digits[1] == (runs / 10 % 10 + @steps(:tens)) % 10
    and @reels.digits[2] + 10 * @reels.rollovers == runs / 100 + @steps(:hundreds)
}

spec fn Machine.wheels_are_in_step(self) -> Bool {
  (wheel, idle): (Part, Part) = if @origin.hit == :out {
    (:outs, :runners)
  } else {
    (:runners, :outs)
  }

  @steps(idle) == 0
    and not idle.is_in(@moving)
    and @steps(wheel) >= 0
    and if @origin.hit == :out {
      outs_after(@field, @origin, @steps(:outs))
    } else {
      runners_after(@field, @origin, @steps(:runners))
    }
}

spec fn outs_after(field: Field, origin: Origin, steps: Int) -> Bool {
  outs = origin.score.outs + steps
  field.outs == outs % 3
    and field.bases == (if outs >= 3 { 0 } else { origin.score.bases })
    and field.came_home == origin.came_home
}

spec fn runners_after(field: Field, origin: Origin, steps: Int) -> Bool {
  opaque

  field.outs == origin.score.outs
    and field.is_at_plate == (steps == 0)
    and field.bases == bases_after(origin.score.bases, steps)
    and field.came_home == origin.came_home + home_after(origin.score.bases, steps)
}

spec fn Machine.phase(self) -> camshaft.Phase { phase_after(@edges, @edges_passed) }

// The machine's clocks agree with the cams and the record. Nothing later than `now` has happened.
spec fn Machine.is_timed(self, now: Int) -> Bool {
  @contacts.cams == @phase().cams
    and pulses(@events, @ball()) == lobes_ended(@cabinet, @ball(), @phase().from)
    and @parts_are_timed(@phase().from, now)
    and @circuits_are_timed(now)
}

spec fn Machine.parts_are_timed(self, last_edge: Int, now: Int) -> Bool {
  every part: Part {
    stop = @stops_at[Int(part)]
    stop == still_at(@events, @cabinet, part)
      and if part.is_in(@moving) { stop >= last_edge } else { stop <= now }
  }
}

spec fn Machine.circuits_are_timed(self, now: Int) -> Bool {
  every circuit: Circuit {
    @switch_since[Int(circuit)] == latched_at(@events, circuit) <= now
      and if @contacts.could_send(Int(circuit)) {
        @lobe_since[Int(circuit)] == shut_since(@cabinet, circuit, @phase().from)
      }
  }
}

spec fn Machine.has_none_due_before(self, time: Int) -> Bool {
  every part: Part { not part.is_in(@moving) or @stops_at[Int(part)] >= time }
}

spec fn Machine.is_ending(self, circuit: Circuit, now: Int) -> Bool {
  ends_lobe(@cabinet, circuit, now)
    and @lobe_since[Int(circuit)] == shut_since(@cabinet, circuit, now)
    and @switch_since[Int(circuit)] == latched_at(@events, circuit)
}

// Since `before`, one pulse has ended in each of these circuits that isn't still `waiting`.
spec fn Machine.has_sent(self, before: Machine, circuits: Circuits, waiting: Circuits) -> Bool {
  (every part: Part { @steps(part) == before.steps(part) })
    and has_same_tens(before.events, @events)
    and (has(circuits, Int(Circuit.out))
      or Part.outs.is_in(@moving) == Part.outs.is_in(before.moving))
    and (has(circuits, 0)
      or has(circuits, 1)
      or has(circuits, 2)
      or has(circuits, 3)
      or Part.runners.is_in(@moving) == Part.runners.is_in(before.moving))
    and every circuit: Circuit {
      is_sent = has(circuits, Int(circuit)) and not has(waiting, Int(circuit))
      latched_at(@events, circuit) == latched_at(before.events, circuit)
        and pulses(@events, circuit) == pulses(before.events, circuit) + Int(is_sent)
    }
}

spec fn has_same_tens(before: [Event], events: [Event]) -> Bool {
  turns(events, :tens) == turns(before, :tens) and carries(events) == carries(before)
}

spec fn has_no_new_pulse(before: [Event], events: [Event], cabinet: Cabinet) -> Bool {
  (not is_fair(before, cabinet) or is_fair(events, cabinet))
    and is_measured(events, cabinet) == is_measured(before, cabinet)
    and (every circuit: Circuit { pulses(events, circuit) == pulses(before, circuit) })
    and every part: Part {
      pulls(events, part) == pulls(before, part)
        and still_at(events, cabinet, part) == still_at(before, cabinet, part)
    }
}

// A cabinet in good condition never starts a turn with a latch set, unless that was done by hand.
spec fn Machine.must_count(self) -> Bool { is_good(@cabinet) and @origin.latches == 0 }

spec fn Machine.is_on_course(self) -> Bool { not @must_count() or @stage().is_on_course(@cabinet) }

spec fn Machine.is_quiet_until(self, end: Int) -> Bool {
  not is_good(@cabinet) or course.is_quiet(@cabinet, @phase().from, end)
}

spec fn Machine.line(self, circuit: Circuit) -> course.Line {
  course.Line {
    lobes_ended: lobes_ended(@cabinet, circuit, @phase().from),
    is_set: has(@contacts.switches, Int(circuit)),
    set_at: latched_at(@events, circuit),
    is_moving: circuit.part.is_in(@moving),
    stops_at: @stops_at[Int(circuit.part)],
    steps: @steps(circuit.part),
  }
}

spec fn Machine.stage(self) -> course.Stage {
  course.Stage {
    hit: @ball(),
    ball: @line(@ball()),
    run: @line(:run),
    tens: @line(:tens),
    hundreds: @line(:hundreds),
    ones_digit: @reels.digits[0],
    uncounted: @field.came_home - @origin.came_home - (@reels.runs() - @origin.score.runs),
  }
}

// Whether this part's next step brings a runner home, or passes 9.
spec fn Machine.will_carry(self, part: Part) -> Bool {
  match part {
    :runners => @field.bases >= 4
    :ones => @reels.digits[0] == 9
    :tens => @reels.digits[1] == 9
    :outs | :hundreds => false
  }
}

proof fn Machine.arrives_on_course(self, part: Part, next_edge: Int) {
  require @must_count(), @is_on_course(), @is_quiet_until(next_edge), @wheels_are_in_step()
  require part.is_in(@moving), @phase().from <= @stops_at[Int(part)] < next_edge
  claim @stage().after_arrival(part, @will_carry(part)).is_on_course(@cabinet)

  course.arrival_keeps_course(@cabinet, @stage(), part, @will_carry(part))
}

spec fn is_in_play(circuit: Circuit, hit: Hit) -> Bool {
  circuit == wiring.circuit_for(hit) or Int(circuit) >= Int(Circuit.run)
}

// However worn its contacts turn out to be, a pulse that ends now will pull its part.
spec fn Machine.is_ready(self, circuit: Circuit, now: Int) -> Bool {
  began = @live_since(circuit)
  not circuit.part.is_in(@moving)
    and @stops_at[Int(circuit.part)] <= began
    and now - began >= condition.time_needed(@cabinet, circuit)
}

// What has become of a circuit's part since `before`, at an edge where it may have had a pulse.
spec fn Machine.has_answered(
  self,
  before: Machine,
  circuit: Circuit,
  now: Int,
  is_sent: Bool,
) -> Bool {
  part = circuit.part
  if is_sent {
    not before.is_ready(circuit, now)
      or (part.is_in(@moving) and @stops_at[Int(part)] == now + @cabinet.timings[Int(part)].travel)
  } else {
    part.is_in(@moving) == part.is_in(before.moving)
      and @stops_at[Int(part)] == before.stops_at[Int(part)]
  }
}

spec fn Machine.have_all_answered(
  self,
  before: Machine,
  now: Int,
  circuits: Circuits,
  waiting: Circuits,
) -> Bool {
  every circuit: Circuit {
    is_sent = has(circuits, Int(circuit)) and not has(waiting, Int(circuit))
    not is_in_play(circuit, @origin.hit) or @has_answered(before, circuit, now, is_sent)
  }
}
