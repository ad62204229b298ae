// What stays true from one moment of a turn to the next. None of this is built into the program.
part of machine

// How the latest turn began.
spec data Origin { hit: Hit, score: Score, came_home: Int }

// The wheels and the reels have made just the moves that the record has pulses for.
spec fn Machine.is_in_step(self) -> Bool {
  is_fair(@events, @cabinet) and @has_one_ball() and @reels_are_in_step() and @wheels_are_in_step()
}

spec fn Machine.has_one_ball(self) -> Bool {
  every i in 0..5 { has(@contacts.switches, i) == (i == Int(@origin.hit)) }
}

// The moves that a part has finished in this turn.
spec fn Machine.steps(self, part: Part) -> Int { pulls(@events, part) - Int(part.is_in(@moving)) }

spec fn Machine.reels_are_in_step(self) -> Bool {
  runs = @origin.score.runs
  @steps(:ones) >= 0
    and @steps(:tens) >= 0
    and @reels.digits[0] == (runs % 10 + @steps(:ones)) % 10
    and @reels.digits[1] == (runs / 10 % 10 + @steps(:tens)) % 10
    and @reels.digits[2] + 10 * @reels.rollovers == runs / 100 + @steps(:hundreds)
}

spec fn Machine.wheels_are_in_step(self) -> Bool {
  (wheel, idle): (Part, Part) = if @origin.hit == :out {
    (:outs, :runners)
  } else {
    (:runners, :outs)
  }

  @steps(idle) == 0
    and not idle.is_in(@moving)
    and @steps(wheel) >= 0
    and if @origin.hit == :out {
      outs_after(@field, @origin, @steps(:outs))
    } else {
      runners_after(@field, @origin, @steps(:runners))
    }
}

spec fn outs_after(field: Field, origin: Origin, steps: Int) -> Bool {
  outs = origin.score.outs + steps
  field.outs == outs % 3
    and field.bases == (if outs >= 3 { 0 } else { origin.score.bases })
    and field.came_home == origin.came_home
}

spec fn runners_after(field: Field, origin: Origin, steps: Int) -> Bool {
  opaque

  field.outs == origin.score.outs
    and field.is_at_plate == (steps == 0)
    and field.bases == bases_after(origin.score.bases, steps)
    and field.came_home == origin.came_home + home_after(origin.score.bases, steps)
}
