// What stays true from one moment of a turn to the next. None of this is built into the program.
part of machine

// How the latest turn began.
spec data Origin { hit: Hit, score: Score, came_home: Int }

// The wheels and the reels have made just the moves that the record has pulses for.
spec fn Machine.is_in_step(self) -> Bool {
  @is_recorded_truly() and @has_one_ball() and @reels_are_in_step() and @wheels_are_in_step()
}

spec fn Machine.is_recorded_truly(self) -> Bool {
  is_fair(@events, @cabinet) and is_measured(@events, @cabinet)
}

spec fn Machine.ball(self) -> Circuit { wiring.circuit_for(@origin.hit) }

spec fn Machine.has_one_ball(self) -> Bool {
  every i in 0..5 { has(@contacts.switches, i) == (i == Int(@origin.hit)) }
}

// The moves that a part has finished in this turn.
spec fn Machine.steps(self, part: Part) -> Int { pulls(@events, part) - Int(part.is_in(@moving)) }

spec fn Machine.reels_are_in_step(self) -> Bool {
  runs = @origin.score.runs
  @steps(:ones) >= 0
    and @steps(:tens) >= 0
    and @reels.digits[0] == (runs % 10 + @steps(:ones)) % 10
    and @reels.digits[1] == (runs / 10 % 10 + @steps(:tens)) % 10
    and @reels.digits[2] + 10 * @reels.rollovers == runs / 100 + @steps(:hundreds)
}

spec fn Machine.wheels_are_in_step(self) -> Bool {
  (wheel, idle): (Part, Part) = if @origin.hit == :out {
    (:outs, :runners)
  } else {
    (:runners, :outs)
  }

  @steps(idle) == 0
    and not idle.is_in(@moving)
    and @steps(wheel) >= 0
    and if @origin.hit == :out {
      outs_after(@field, @origin, @steps(:outs))
    } else {
      runners_after(@field, @origin, @steps(:runners))
    }
}

spec fn outs_after(field: Field, origin: Origin, steps: Int) -> Bool {
  outs = origin.score.outs + steps
  field.outs == outs % 3
    and field.bases == (if outs >= 3 { 0 } else { origin.score.bases })
    and field.came_home == origin.came_home
}

spec fn runners_after(field: Field, origin: Origin, steps: Int) -> Bool {
  opaque

  field.outs == origin.score.outs
    and field.is_at_plate == (steps == 0)
    and field.bases == bases_after(origin.score.bases, steps)
    and field.came_home == origin.came_home + home_after(origin.score.bases, steps)
}

spec fn Machine.span(self) -> camshaft.Span { span_after(@edges, @edges_passed) }

// The machine's clocks agree with the cams and the record. Nothing later than `now` has happened.
spec fn Machine.is_timed(self, now: Int) -> Bool {
  @contacts.cams == @span().cams
    and pulses(@events, @ball()) == lobes_ended(@cabinet, @ball(), @span().from)
    and @parts_are_timed(@span().from, now)
    and @circuits_are_timed(now)
}

spec fn Machine.parts_are_timed(self, last_edge: Int, now: Int) -> Bool {
  every part: Part {
    stop = @stops_at[Int(part)]
    stop == still_at(@events, @cabinet, part)
      and if part.is_in(@moving) { stop >= last_edge } else { stop <= now }
  }
}

spec fn Machine.circuits_are_timed(self, now: Int) -> Bool {
  every circuit: Circuit {
    latched = latched_at(@events, circuit)
    latched <= now
      and if @contacts.is_live(Int(circuit)) {
        @live_since[Int(circuit)] == max(shut_since(@cabinet, circuit, @span().from), latched)
      }
  }
}

spec fn Machine.has_none_due_before(self, time: Int) -> Bool {
  every part: Part { not part.is_in(@moving) or @stops_at[Int(part)] >= time }
}

spec fn Machine.is_ending(self, circuit: Circuit, now: Int) -> Bool {
  ends_lobe(@cabinet, circuit, now)
    and @live_since[Int(circuit)]
      == max(shut_since(@cabinet, circuit, now), latched_at(@events, circuit))
}

// Since `before`, one pulse has ended in each of these circuits that isn't still `waiting`.
spec fn Machine.has_sent(self, before: Machine, circuits: Circuits, waiting: Circuits) -> Bool {
  (every part: Part { @steps(part) == before.steps(part) })
    and (has(circuits, Int(Circuit.out))
      or Part.outs.is_in(@moving) == Part.outs.is_in(before.moving))
    and (has(circuits, 0)
      or has(circuits, 1)
      or has(circuits, 2)
      or has(circuits, 3)
      or Part.runners.is_in(@moving) == Part.runners.is_in(before.moving))
    and every circuit: Circuit {
      is_sent = has(circuits, Int(circuit)) and not has(waiting, Int(circuit))
      latched_at(@events, circuit) == latched_at(before.events, circuit)
        and pulses(@events, circuit) == pulses(before.events, circuit) + Int(is_sent)
    }
}

spec fn has_no_new_pulse(before: [Event], events: [Event], cabinet: Cabinet) -> Bool {
  (not is_fair(before, cabinet) or is_fair(events, cabinet))
    and is_measured(events, cabinet) == is_measured(before, cabinet)
    and (every circuit: Circuit { pulses(events, circuit) == pulses(before, circuit) })
    and every part: Part {
      pulls(events, part) == pulls(before, part)
        and still_at(events, cabinet, part) == still_at(before, cabinet, part)
    }
}
