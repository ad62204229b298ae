// Why a cabinet in good condition counts every run. None of this is built into the program.
//
// Four circuits can be live in a turn: the ball's and the three latches'. A run that has come home
// is always on the reels, or on its way there through one of them.
import ./cabinet { Cabinet }
import ./camshaft { Phase, ends_lobe, is_shut, lasts_until, lobes_ended, moment, shut_since }
import ./condition { arrives, begins, ends, has_good_cam, is_good, leads_runs, lobes_needed }
import ./wiring { Circuit, Part }

// A circuit and its part, at some moment of a turn.
pub spec data Line {
  lobes_ended: Int,
  is_set: Bool,  // its switch
  set_at: Int,
  is_moving: Bool,
  stops_at: Int,
  steps: Int,
}

pub spec data Stage {
  hit: Circuit,
  ball: Line,
  run: Line,
  tens: Line,
  hundreds: Line,
  ones_digit: Int,
  uncounted: Int,  // the runs that have come home, less those that the reels have gained
}

// The part only moves for the lobe that ended last, and its switch is in time for the next.
pub spec fn Line.is_on_time(self, cabinet: Cabinet, circuit: Circuit) -> Bool {
  free_at = if @lobes_ended == 0 { 0 } else { arrives(cabinet, circuit, @lobes_ended - 1) }
  is_over = @lobes_ended == lobes_needed(circuit)
  0 <= @lobes_ended <= lobes_needed(circuit)
    and @stops_at <= free_at
    and (not @is_moving or (@lobes_ended > 0 and @stops_at == free_at))
    and if Int(circuit) < Int(Circuit.run) {
      @is_set and @set_at == 0 and @steps + Int(@is_moving) == @lobes_ended
    } else {
      not @is_set or (not is_over and @set_at <= begins(cabinet, circuit, @lobes_ended))
    }
}

spec fn Line.counts(self) -> Int { Int(@is_set) + Int(@is_moving) }

pub spec fn Stage.is_on_course(self, cabinet: Cabinet) -> Bool {
  opaque

  Int(@hit) < Int(Circuit.run)
    and @ball.is_on_time(cabinet, @hit)
    and @run.is_on_time(cabinet, :run)
    and @tens.is_on_time(cabinet, :tens)
    and @hundreds.is_on_time(cabinet, :hundreds)
    and @uncounted == @run.counts() + 10 * @tens.counts() + 100 * @hundreds.counts()
    // These say why no latch is set again before its lobe has tripped it.
    and (not @run.is_set or @run.lobes_ended < @ball.steps)
    and (not @tens.is_set or @ones_digit + Int(@run.is_moving) < @run.lobes_ended)
    and (not @hundreds.is_set or (@tens.lobes_ended == 1 and not @tens.is_moving))
}

// Just this many of a cam's lobes have ended at this moment.
pub spec fn is_after(cabinet: Cabinet, circuit: Circuit, count: Int, at: Int) -> Bool {
  0 <= count <= lobes_needed(circuit)
    and (count == 0 or ends(cabinet, circuit, count - 1) <= at)
    and (count == lobes_needed(circuit) or at < ends(cabinet, circuit, count))
}

proof fn lobes_are_in_order(cabinet: Cabinet, circuit: Circuit) {
  require is_good(cabinet)
  claim has_good_cam(cabinet, circuit)
  claim every lobe in 0..lobes_needed(circuit) {
    0 <= begins(cabinet, circuit, lobe) < ends(cabinet, circuit, lobe) <= cabinet.turn_time
  }

  claim every later in 0..lobes_needed(circuit) {
    every lobe in 0..later {
      arrives(cabinet, circuit, lobe) <= begins(cabinet, circuit, later)
    }
  }
}

proof fn shut_in_its_lobe(cabinet: Cabinet, circuit: Circuit, count: Int, at: Int) {
  require is_good(cabinet), is_after(cabinet, circuit, count, at)
  claim is_shut(cabinet, circuit, at)
    == (count < lobes_needed(circuit) and begins(cabinet, circuit, count) <= at)

  lobes_are_in_order(cabinet, circuit)
}

// With good cams, the milliseconds tell the same story as the list of lobes.
pub proof fn follow_lobes(cabinet: Cabinet, circuit: Circuit, at: Int) {
  require is_good(cabinet), at >= -1
  decreases at + 1

  spec count = lobes_ended(cabinet, circuit, at)
  claim is_after(cabinet, circuit, count, at)
  claim if is_shut(cabinet, circuit, at) {
    count < lobes_needed(circuit)
      and shut_since(cabinet, circuit, at + 1) == begins(cabinet, circuit, count)
  }

  lobes_are_in_order(cabinet, circuit)
  if at >= 0 {
    follow_lobes(cabinet, circuit, at - 1)
    before = lobes_ended(cabinet, circuit, at - 1)
    next = before + Int(before < lobes_needed(circuit) and at == ends(cabinet, circuit, before))
    prove is_after(cabinet, circuit, next, at)
    shut_in_its_lobe(cabinet, circuit, before, at - 1)
  }
}

pub spec fn Line.is_fresh(self, is_set: Bool) -> Bool {
  self == Line { lobes_ended: 0, is_set, set_at: 0, is_moving: false, stops_at: 0, steps: 0 }
}

pub proof fn starts_on_course(cabinet: Cabinet, stage: Stage) {
  require Int(stage.hit) < Int(Circuit.run), stage.uncounted == 0, stage.ball.is_fresh(true)
  require stage.run.is_fresh(false), stage.tens.is_fresh(false), stage.hundreds.is_fresh(false)
  claim stage.is_on_course(cabinet)
}

spec fn Line.stopped(self) -> Line { Line { ..self, is_moving: false, steps: @steps + 1 } }

spec fn Line.latched(self, is_carry: Bool, now: Int) -> Line {
  if is_carry and not @is_set { Line { ..self, is_set: true, set_at: now } } else { self }
}

pub spec fn Stage.line_of(self, part: Part) -> Line {
  match part {
    :runners | :outs => @ball
    :ones => @run
    :tens => @tens
    :hundreds => @hundreds
  }
}

// `is_carry` is whether the part brings a runner home, or passes 9.
pub spec fn Stage.after_arrival(self, part: Part, is_carry: Bool) -> Stage {
  now = @line_of(part).stops_at
  match part {
    :runners | :outs => Stage {
      ..self,
      ball: @ball.stopped(),
      run: @run.latched(is_carry, now),
      uncounted: @uncounted + Int(is_carry),
    }
    :ones => Stage {
      ..self,
      run: @run.stopped(),
      tens: @tens.latched(is_carry, now),
      ones_digit: if is_carry { 0 } else { @ones_digit + 1 },
      uncounted: @uncounted - 1 + 10 * Int(is_carry),
    }
    :tens => Stage {
      ..self,
      tens: @tens.stopped(),
      hundreds: @hundreds.latched(is_carry, now),
      uncounted: @uncounted - 10 + 100 * Int(is_carry),
    }
    :hundreds => Stage { ..self, hundreds: @hundreds.stopped(), uncounted: @uncounted - 100 }
  }
}

pub spec fn Stage.is_at(self, cabinet: Cabinet, now: Int) -> Bool {
  is_after(cabinet, :run, @run.lobes_ended, now)
    and is_after(cabinet, :tens, @tens.lobes_ended, now)
    and is_after(cabinet, :hundreds, @hundreds.lobes_ended, now)
}

pub proof fn arrival_keeps_course(cabinet: Cabinet, stage: Stage, part: Part, is_carry: Bool) {
  require is_good(cabinet), stage.is_on_course(cabinet), stage.line_of(part).is_moving
  require stage.is_at(cabinet, stage.line_of(part).stops_at)
  require part != :ones or is_carry == (stage.ones_digit == 9)
  require Int(part) >= Int(Part.ones) or not is_carry or stage.hit != :out
  claim stage.after_arrival(part, is_carry).is_on_course(cabinet)

  unfold is_good(cabinet)
  unfold stage.is_on_course(cabinet)

  // A runner who comes home finds the run latch free, and a lobe still to come.
  prove if Int(part) < Int(Part.ones) and is_carry {
    stage.run.lobes_ended == stage.ball.steps
      and not stage.run.is_set
      and stage.ball.stops_at <= begins(cabinet, :run, stage.ball.steps)
  }

  // A reel arrives before the lobe that would take its carry, so that's counted in this turn.
  prove if part == :ones {
    stage.run.stops_at <= begins(cabinet, :tens, 0) and stage.tens.lobes_ended == 0
  }

  // The same goes for the tens reel.
  prove if part == :tens {
    stage.tens.stops_at <= begins(cabinet, :hundreds, 0) and stage.hundreds.lobes_ended == 0
  }
}

// If a lobe ends at this edge while the switch is shut, it pulls the part.
pub spec fn Line.after_edge(self, cabinet: Cabinet, circuit: Circuit, now: Int) -> Line {
  if not ends_lobe(cabinet, circuit, now) { return self }
  if not @is_set { return Line { ..self, lobes_ended: @lobes_ended + 1 } }
  Line {
    ..self,
    lobes_ended: @lobes_ended + 1,
    is_set: Int(circuit) < Int(Circuit.run),
    is_moving: true,
    stops_at: now + cabinet.timings[Int(circuit.part)].travel,
  }
}

pub spec fn Stage.after_edge(self, cabinet: Cabinet, now: Int) -> Stage {
  Stage {
    ..self,
    ball: @ball.after_edge(cabinet, @hit, now),
    run: @run.after_edge(cabinet, :run, now),
    tens: @tens.after_edge(cabinet, :tens, now),
    hundreds: @hundreds.after_edge(cabinet, :hundreds, now),
  }
}

// The camshaft is about to reach an edge, and all that was due before then has arrived.
pub spec fn Line.awaits(self, cabinet: Cabinet, circuit: Circuit, now: Int) -> Bool {
  now >= 0
    and @lobes_ended == lobes_ended(cabinet, circuit, now - 1)
    and (not @is_moving or @stops_at >= now)
}

// A pulse that ends now has had its whole lobe, with the part still.
pub spec fn Line.is_ready(self, cabinet: Cabinet, circuit: Circuit, now: Int) -> Bool {
  began = shut_since(cabinet, circuit, now)
  if ends_lobe(cabinet, circuit, now) {
    not @is_moving
      and @stops_at <= began
      and (not @is_set or @set_at <= began)
      and now - began >= condition.time_needed(cabinet, circuit)
  } else {
    true
  }
}

proof fn edge_keeps_time(cabinet: Cabinet, line: Line, circuit: Circuit, now: Int) {
  require is_good(cabinet), line.is_on_time(cabinet, circuit), line.awaits(cabinet, circuit, now)
  claim line.is_ready(cabinet, circuit, now)
  claim line.after_edge(cabinet, circuit, now).is_on_time(cabinet, circuit)

  follow_lobes(cabinet, circuit, now - 1)
}

pub proof fn edge_keeps_course(cabinet: Cabinet, stage: Stage, now: Int) {
  require is_good(cabinet), stage.is_on_course(cabinet)
  require stage.ball.awaits(cabinet, stage.hit, now), stage.run.awaits(cabinet, :run, now)
  require stage.tens.awaits(cabinet, :tens, now), stage.hundreds.awaits(cabinet, :hundreds, now)
  claim stage.ball.is_ready(cabinet, stage.hit, now), stage.run.is_ready(cabinet, :run, now)
  claim stage.tens.is_ready(cabinet, :tens, now), stage.hundreds.is_ready(cabinet, :hundreds, now)
  claim stage.after_edge(cabinet, now).is_on_course(cabinet)

  edge_keeps_time(cabinet, stage.ball, stage.hit, now)
  edge_keeps_time(cabinet, stage.run, :run, now)
  edge_keeps_time(cabinet, stage.tens, :tens, now)
  edge_keeps_time(cabinet, stage.hundreds, :hundreds, now)
}

pub proof fn all_lobes_end(cabinet: Cabinet, circuit: Circuit) {
  require is_good(cabinet)
  claim lobes_ended(cabinet, circuit, cabinet.turn_time) == lobes_needed(circuit)

  follow_lobes(cabinet, circuit, cabinet.turn_time)
}

pub spec fn Line.is_done(self, circuit: Circuit) -> Bool {
  @lobes_ended == lobes_needed(circuit) and not @is_moving
}

pub proof fn ends_counted(cabinet: Cabinet, stage: Stage) {
  require stage.is_on_course(cabinet), stage.ball.is_done(stage.hit), stage.run.is_done(:run)
  require stage.tens.is_done(:tens), stage.hundreds.is_done(:hundreds)
  claim stage.uncounted == 0 and stage.ball.steps == lobes_needed(stage.hit)
  claim not stage.run.is_set and not stage.tens.is_set and not stage.hundreds.is_set
}

// No lobe ends after `from` and before `end`.
pub spec fn is_quiet(cabinet: Cabinet, from: Int, end: Int) -> Bool {
  opaque

  every circuit: Circuit {
    count = lobes_ended(cabinet, circuit, from)
    is_after(cabinet, circuit, count, from) and is_after(cabinet, circuit, count, end - 1)
  }
}

pub proof fn quiet_between_edges(cabinet: Cabinet, phase: Phase, end: Int) {
  require is_good(cabinet), lasts_until(cabinet, phase, end), phase.from >= -1
  claim is_quiet(cabinet, phase.from, end)

  prove every circuit: Circuit {
    count = lobes_ended(cabinet, circuit, phase.from)
    is_after(cabinet, circuit, count, phase.from) and is_after(cabinet, circuit, count, end - 1)
  } by {
    camshaft.jump(cabinet, phase, end, circuit)
    follow_lobes(cabinet, circuit, phase.from)
    follow_lobes(cabinet, circuit, end - 1)
  }
}

pub proof fn quiet_after_last_edge(cabinet: Cabinet, phase: Phase, end: Int) {
  require is_good(cabinet), lasts_until(cabinet, phase, cabinet.turn_time + 1), phase.from >= -1
  require end > cabinet.turn_time
  claim is_quiet(cabinet, phase.from, end)
  claim every circuit: Circuit {
    lobes_ended(cabinet, circuit, phase.from) == lobes_needed(circuit)
  }

  prove every circuit: Circuit {
    lobes_ended(cabinet, circuit, phase.from) == lobes_needed(circuit)
      and is_after(cabinet, circuit, lobes_needed(circuit), phase.from)
      and is_after(cabinet, circuit, lobes_needed(circuit), end - 1)
  } by {
    camshaft.jump(cabinet, phase, cabinet.turn_time + 1, circuit)
    follow_lobes(cabinet, circuit, phase.from)
    all_lobes_end(cabinet, circuit)
  }
}
