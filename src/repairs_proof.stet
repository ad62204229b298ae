// Why the repairs that are found are the fewest. Only claims use this.
part of repairs

spec fn are_enough(cabinet: Cabinet, repairs: List<Setting>) -> Bool {
  is_good(with_repairs(cabinet, repairs))
}

// Each repair is to a contact, or to one of these settings.
spec fn are_among(repairs: [Setting], settings: [Setting]) -> Bool {
  every setting in repairs { setting is :wear(_, _) or settings.has(setting) }
}

// If any such repairs are enough, a list was found that's no longer.
spec fn is_fewest(found: List<Setting>?, cabinet: Cabinet, settings: [Setting]) -> Bool {
  every others: List<Setting> {
    if are_among(others, settings) and are_enough(cabinet, others) {
      found is some(repairs) and repairs.size <= others.size
    }
  }
}

proof fn same_settings(one: Cabinet, other: Cabinet) {
  require every setting: Setting { setting.is_same_in(one, other) }
  claim identical(one, other)

  prove Setting.motor.is_same_in(one, other)
  prove every i in 0..8 {
    one.cams[i] == other.cams[i]
      and one.cam_wear[i] == other.cam_wear[i]
      and one.switch_wear[i] == other.switch_wear[i]
  } by {
    circuit = Circuit.all[i]
    prove Setting.cam(circuit).is_same_in(one, other)
    prove Setting.wear(circuit, :cam).is_same_in(one, other)
    prove Setting.wear(circuit, :switch).is_same_in(one, other)
  }

  prove every i in 0..5 { one.timings[i] == other.timings[i] } by {
    prove Setting.part(Part.all[i]).is_same_in(one, other)
  }
}

proof fn same_outcome(one: Cabinet, repairs: List<Setting>, other: Cabinet, others: List<Setting>) {
  require every setting: Setting {
    setting.is_same_in(with_repairs(one, repairs), with_repairs(other, others))
  }

  claim are_enough(one, repairs) == are_enough(other, others)

  same_settings(with_repairs(one, repairs), with_repairs(other, others))
}

// Any list that's enough either leaves the first setting alone, or repairs it and some others.
proof fn either_way(
  cabinet: Cabinet,
  settings: [Setting],
  if_left: List<Setting>?,
  rest: List<Setting>?,
) {
  require settings.size > 0
  require is_fewest(if_left, cabinet, settings[1..])
  require is_fewest(rest, with_repairs(cabinet, [settings[0]]), settings[1..])
  claim every others: List<Setting> {
    if are_among(others, settings) and are_enough(cabinet, others) {
      (if_left is some(repairs) and repairs.size <= others.size)
        or (rest is some(more) and more.size < others.size)
    }
  } by {
    if others.has(settings[0]) {
      remaining = others.filter(setting => setting != settings[0])
      same_outcome(cabinet, others, with_repairs(cabinet, [settings[0]]), remaining)
    }
  }
}

// With just the contacts in the list repaired, each of the circuit's lobes can pull its part.
spec fn leaves_long_pulses(cabinet: Cabinet, repairs: [Setting], circuit: Circuit) -> Bool {
  cam = if repairs.has(:wear(circuit, :cam)) { 0 } else { wear_on(cabinet, circuit, :cam).most }
  switch = if repairs.has(:wear(circuit, :switch)) {
    0
  } else {
    wear_on(cabinet, circuit, :switch).most
  }

  every lobe in 0..cabinet.cams[Int(circuit)].size {
    ends(cabinet, circuit, lobe) - begins(cabinet, circuit, lobe)
      >= cam + switch + cabinet.timings[Int(circuit.part)].pull
  }
}

spec fn contacts_in(repairs: [Setting], circuit: Circuit) -> Int {
  Int(repairs.has(:wear(circuit, :cam))) + Int(repairs.has(:wear(circuit, :switch)))
}

spec fn contacts_before(repairs: [Setting], circuits: Int) -> Int {
  repairs.count(setting => setting is :wear(circuit, _) and Int(circuit) < circuits)
}

// Repairs to contacts change no cam and no time.
proof fn keeps_times(cabinet: Cabinet, repairs: List<Setting>) {
  require are_among(repairs, [])

  spec after = with_repairs(cabinet, repairs)
  claim after.turn_time == cabinet.turn_time
    and after.cams == cabinet.cams
    and after.timings == cabinet.timings
  claim every circuit: Circuit {
    leaves_long_pulses(cabinet, repairs, circuit) == leaves_long_pulses(after, [], circuit)
  }

  prove Setting.motor.is_same_in(after, cabinet)
  prove every i in 0..8 {
    Setting.cam(Circuit.all[i]).is_same_in(after, cabinet) and after.cams[i] == cabinet.cams[i]
  }

  prove every i in 0..5 {
    Setting.part(Part.all[i]).is_same_in(after, cabinet) and after.timings[i] == cabinet.timings[i]
  }
}

proof fn only_pulses_differ(cabinet: Cabinet, enough: List<Setting>, repairs: List<Setting>) {
  require are_among(enough, []), are_among(repairs, []), are_enough(cabinet, enough)
  claim every circuit: Circuit { leaves_long_pulses(cabinet, enough, circuit) }
  claim if (every circuit: Circuit { leaves_long_pulses(cabinet, repairs, circuit) }) {
    are_enough(cabinet, repairs)
  }

  keeps_times(cabinet, enough)
  keeps_times(cabinet, repairs)
  good_but_for_wear(with_repairs(cabinet, enough), with_repairs(cabinet, repairs))
}

proof fn good_but_for_wear(good: Cabinet, other: Cabinet) {
  require is_good(good)
  require good.turn_time == other.turn_time, good.cams == other.cams, good.timings == other.timings
  claim every circuit: Circuit { leaves_long_pulses(good, [], circuit) }
  claim if (every circuit: Circuit { leaves_long_pulses(other, [], circuit) }) { is_good(other) }

  unfold is_good(good)
  unfold is_good(other)
  prove every circuit: Circuit {
    every lobe in 0..4 {
      begins(good, circuit, lobe) == begins(other, circuit, lobe)
        and ends(good, circuit, lobe) == ends(other, circuit, lobe)
    }
  }
}

const contacts =
  Circuit.all.flat_map(circuit => Contact.all.map(contact => Setting.wear(circuit, contact)))

const everything = contacts + mechanism

proof fn all_are_enough(cabinet: Cabinet) {
  claim are_among(everything, mechanism) and are_enough(cabinet, everything)

  same_settings(with_repairs(cabinet, everything), factory)

  // The prover works this out from the new cabinet's numbers.
  prove is_good(factory)
}
