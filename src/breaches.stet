// The ways in which a cabinet falls short of good condition.
import ./cabinet { Cabinet }
import ./margins { TimingCheck, has_right_lobes, pulse_spare, timing_checks }
import ./wiring { Circuit }

pub type Breach =
  | wrong_lobes(Circuit, count: Size)
  | short_pulses(Circuit, millis: Int)
  | mistimed(TimingCheck, millis: Int)

// Returns every breach, circuit by circuit.
pub fn find(cabinet: Cabinet) -> List<Breach> {
  Circuit.all.flat_map(circuit => find_in(cabinet, circuit))
}

fn find_in(cabinet: Cabinet, circuit: Circuit) -> List<Breach> {
  var found = List<Breach>()
  if not has_right_lobes(cabinet, circuit) {
    found.push(:wrong_lobes(circuit, cabinet.cams[Int(circuit)].size))
  }

  if pulse_spare(cabinet, circuit) is some(spare) and spare < 0 {
    found.push(:short_pulses(circuit, -spare))
  }

  for check in timing_checks(cabinet, circuit) {
    spare = check.spare(cabinet)
    if spare < 0 { found.push(:mistimed(check, -spare)) }
  }

  found
}
