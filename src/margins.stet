// How near each circuit is to falling out of good condition, in milliseconds.
import ./cabinet { Cabinet }
import ./condition { arrives, begins, ends, lobes_needed, time_needed, times }
import ./wiring { Circuit }

// One of the cam's lobes lasts this long, and none is shorter.
pub spec fn is_shortest(cabinet: Cabinet, circuit: Circuit, millis: Int) -> Bool {
  count = cabinet.cams[Int(circuit)].size
  (any lobe in 0..count {
    ends(cabinet, circuit, lobe) - begins(cabinet, circuit, lobe) == millis
  })
    and every lobe in 0..count {
      ends(cabinet, circuit, lobe) - begins(cabinet, circuit, lobe) >= millis
    }
}

// Returns none for a cam that has worn flat.
pub fn shortest_lobe(cabinet: Cabinet, circuit: Circuit) -> Int? {
  claim (result is none) == cabinet.cams[Int(circuit)].is_empty()
  claim if result is some(millis) { is_shortest(cabinet, circuit, millis) }

  lobes = cabinet.cams[Int(circuit)]
  lobes.map(lobe => cabinet.time_at(lobe.to) - cabinet.time_at(lobe.from)).min()
}

// What's left of the shortest lobe after the worst wear and the part's pull.
pub fn pulse_spare(cabinet: Cabinet, circuit: Circuit) -> Int? {
  claim (result is none) == cabinet.cams[Int(circuit)].is_empty()
  claim if result is some(spare) {
    is_shortest(cabinet, circuit, time_needed(cabinet, circuit) + spare)
  }

  lobe = try shortest_lobe(cabinet, circuit)
  lobe - cabinet.timings[Int(circuit.part)].pull - cabinet.total_wear(circuit).most
}

// The lobes of a cam count from 0 here.
pub data CamLobe { circuit: Circuit, number: Size }

// A part has to stop by the time that some lobe begins, or not until some lobe has ended.
pub type Bound = begins | ends

// One of good condition's demands on when a part stops, after the lobe that it's `pulled_by`.
pub data TimingCheck { pulled_by: CamLobe, against: CamLobe, bound: Bound }

// Good condition makes this demand, as NOTES.md gives it.
spec fn TimingCheck.is_demanded(self) -> Bool {
  (lobe, other) = (@pulled_by, @against)
  is_step = lobe.circuit.part == :runners and other.circuit == :run
  lobe.number < lobes_needed(lobe.circuit)
    and other.number < lobes_needed(other.circuit)
    and match @bound {
      :begins => (other.circuit == lobe.circuit and other.number == lobe.number + 1)
        or (is_step and other.number == lobe.number)
        or (lobe.circuit == :run and lobe.number == 3 and other.circuit == :tens)
        or (lobe.circuit == :tens and other.circuit == :hundreds)
      :ends => is_step and other.number == lobe.number - 1
    }
}

pub spec fn TimingCheck.applies_to(self, cabinet: Cabinet) -> Bool {
  @is_demanded()
    and has_right_lobes(cabinet, @pulled_by.circuit)
    and has_right_lobes(cabinet, @against.circuit)
}

pub spec fn TimingCheck.margin(self, cabinet: Cabinet) -> Int {
  stops = arrives(cabinet, @pulled_by.circuit, @pulled_by.number)
  match @bound {
    :begins => begins(cabinet, @against.circuit, @against.number) - stops
    :ends => stops - ends(cabinet, @against.circuit, @against.number)
  }
}

// The time to spare, which is negative if the check fails.
pub fn TimingCheck.spare(self, cabinet: Cabinet) -> Int {
  claim result == @margin(cabinet)

  stops = times(cabinet, @pulled_by.circuit, @pulled_by.number).arrives
  other = times(cabinet, @against.circuit, @against.number)
  match @bound {
    :begins => other.begins - stops
    :ends => stops - other.ends
  }
}

pub fn has_right_lobes(cabinet: Cabinet, circuit: Circuit) -> Bool {
  cabinet.cams[Int(circuit)].size == lobes_needed(circuit)
}

// Returns the checks on the stops after this cam's lobes, lobe by lobe. It leaves out any that
// involves a cam with the wrong number of lobes.
pub fn timing_checks(cabinet: Cabinet, circuit: Circuit) -> List<TimingCheck> {
  claim every check: TimingCheck {
    result.has(check) == (check.pulled_by.circuit == circuit and check.applies_to(cabinet))
  }

  if not has_right_lobes(cabinet, circuit) { return [] }
  var checks = List<TimingCheck>()
  for number in 0..lobes_needed(circuit) {
    invariant every check: TimingCheck {
      checks.has(check)
        == (check.pulled_by.circuit == circuit
          and check.pulled_by.number < number
          and check.is_demanded())
    }

    checks.append(checks_after(CamLobe { circuit, number }))
  }

  checks.filter(check => has_right_lobes(cabinet, check.against.circuit))
}

fn checks_after(lobe: CamLobe) -> List<TimingCheck> {
  require lobe.number < lobes_needed(lobe.circuit)
  claim every check: TimingCheck {
    result.has(check) == (check.pulled_by == lobe and check.is_demanded())
  }

  var checks = List<TimingCheck>()
  is_last = lobe.number + 1 == lobes_needed(lobe.circuit)
  if not is_last {
    checks.push(lobe.check(lobe.circuit, lobe.number + 1, :begins))
  }

  match lobe.circuit {
    :single | :double | :triple | :homer => {
      checks.push(lobe.check(:run, lobe.number, :begins))
      if lobe.number > 0 { checks.push(lobe.check(:run, lobe.number - 1, :ends)) }
    }
    :run => if is_last { checks.push(lobe.check(:tens, 0, :begins)) }
    :tens => checks.push(lobe.check(:hundreds, 0, :begins))
    :out | :hundreds => {}
  }

  checks
}

fn CamLobe.check(self, circuit: Circuit, number: Size, bound: Bound) -> TimingCheck {
  TimingCheck { pulled_by: self, against: CamLobe { circuit, number }, bound }
}

// Returns none if the circuit has no timing checks.
pub fn timing_spare(cabinet: Cabinet, circuit: Circuit) -> Int? {
  claim every check: TimingCheck {
    if check.pulled_by.circuit == circuit and check.applies_to(cabinet) {
      result is some(least) and least <= check.margin(cabinet)
    }
  }

  claim if result is some(least) {
    any check: TimingCheck {
      check.pulled_by.circuit == circuit
        and check.applies_to(cabinet)
        and check.margin(cabinet) == least
    }
  }

  timing_checks(cabinet, circuit).map(check => check.spare(cabinet)).min()
}
