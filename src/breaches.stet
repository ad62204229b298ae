// The ways in which a cabinet falls short of good condition.
import ./cabinet { Cabinet }
import ./condition { begins, ends, has_good_cam, is_good, leads_runs, lobes_needed, time_needed }
import ./margins {
  Bound, CamLobe, TimingCheck, has_right_lobes, is_shortest, pulse_spare, timing_checks,
}
import ./wiring { Circuit }

pub type Breach =
  | wrong_lobes(Circuit, count: Size)
  | short_pulses(Circuit, millis: Int)
  | mistimed(TimingCheck, millis: Int)

// The cabinet has this fault, and its number is the true one.
spec fn Breach.is_real(self, cabinet: Cabinet) -> Bool {
  match self {
    :wrong_lobes(circuit, count) =>
      count == cabinet.cams[Int(circuit)].size and count != lobes_needed(circuit)
    :short_pulses(circuit, millis) =>
      millis > 0 and is_shortest(cabinet, circuit, time_needed(cabinet, circuit) - millis)
    :mistimed(check, millis) =>
      millis > 0 and check.applies_to(cabinet) and check.margin(cabinet) == -millis
  }
}

spec fn Breach.circuit(self) -> Circuit {
  match self {
    :wrong_lobes(circuit, _) | :short_pulses(circuit, _) => circuit
    :mistimed(check, _) => check.pulled_by.circuit
  }
}

// Returns every breach, circuit by circuit.
pub fn find(cabinet: Cabinet) -> List<Breach> {
  claim result.is_empty() == is_good(cabinet)
  claim every breach: Breach { result.has(breach) == breach.is_real(cabinet) }

  proof sound_means_good(cabinet)
  Circuit.all.flat_map(circuit => find_in(cabinet, circuit))
}

fn find_in(cabinet: Cabinet, circuit: Circuit) -> List<Breach> {
  claim every breach: Breach {
    result.has(breach) == (breach.circuit() == circuit and breach.is_real(cabinet))
  }

  claim result.is_empty() == is_sound(cabinet, circuit)

  var found = List<Breach>()
  if not has_right_lobes(cabinet, circuit) {
    found.push(:wrong_lobes(circuit, cabinet.cams[Int(circuit)].size))
  }

  if pulse_spare(cabinet, circuit) is some(spare) and spare < 0 {
    found.push(:short_pulses(circuit, -spare))
  }

  spec before = found
  checks = timing_checks(cabinet, circuit)
  for done, check in checks {
    invariant every breach: Breach {
      found.has(breach) == match breach {
        :mistimed(failed, _) => checks[..done].has(failed) and breach.is_real(cabinet)
        else => before.has(breach)
      }
    }

    invariant found.is_empty()
      == (before.is_empty() and every passed in checks[..done] { passed.margin(cabinet) >= 0 })

    spare = check.spare(cabinet)
    if spare < 0 { found.push(:mistimed(check, -spare)) }
  }

  found
}

spec fn is_sound(cabinet: Cabinet, circuit: Circuit) -> Bool {
  has_right_lobes(cabinet, circuit)
    and (every lobe in 0..lobes_needed(circuit) {
      ends(cabinet, circuit, lobe) - begins(cabinet, circuit, lobe) >= time_needed(cabinet, circuit)
    })
    and every check: TimingCheck {
      if check.pulled_by.circuit == circuit and check.applies_to(cabinet) {
        check.margin(cabinet) >= 0
      }
    }
}

spec fn passes(
  cabinet: Cabinet,
  circuit: Circuit,
  lobe: Size,
  other: Circuit,
  number: Size,
  bound: Bound,
) -> Bool {
  check = TimingCheck {
    pulled_by: CamLobe { circuit, number: lobe },
    against: CamLobe { circuit: other, number },
    bound,
  }

  check.applies_to(cabinet) and check.margin(cabinet) >= 0
}

// The checks make all of good condition's demands, and no others.
proof fn sound_means_good(cabinet: Cabinet) {
  spec is_all_sound = every circuit: Circuit { is_sound(cabinet, circuit) }
  claim is_all_sound == is_good(cabinet)

  if is_all_sound {
    // Every cam has the right number of lobes, so no timing check was left out.
    prove every circuit: Circuit { has_right_lobes(cabinet, circuit) }
    prove every circuit: Circuit {
      every lobe in 1..lobes_needed(circuit) {
        passes(cabinet, circuit, lobe - 1, circuit, lobe, :begins)
      }
    }

    prove every circuit: Circuit { has_good_cam(cabinet, circuit) }
    prove every hit: Circuit {
      if hit.part == :runners {
        every lobe in 0..lobes_needed(hit) {
          passes(cabinet, hit, lobe, :run, lobe, :begins)
            and (lobe == 0 or passes(cabinet, hit, lobe, :run, lobe - 1, :ends))
        }
      }
    }

    prove every hit: Circuit {
      if hit.part == :runners { leads_runs(cabinet, hit) }
    }

    prove passes(cabinet, :run, 3, :tens, 0, :begins)
      and passes(cabinet, :tens, 0, :hundreds, 0, :begins)
  }
}
