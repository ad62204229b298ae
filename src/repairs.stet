// Finds the fewest repairs that leave a cabinet in good condition.
//
// A new cam, part or motor can put something else out of time, so every mix of those is tried,
// which is 16,384 of them. A clean contact only ever helps its own circuit, so each mix settles how
// many contacts have to be repaired.
part repairs_proof

import ./cabinet { Cabinet }
import ./condition { begins, ends, is_good, is_in_good_condition }
import ./margins { pulse_spare }
import ./setting { Contact, Setting, factory, in_order, mechanism, wear_on, with_repairs }
import ./wiring { Circuit, Part }

// Returns the settings to put back as new, in the order that they're listed.
pub fn fewest(cabinet: Cabinet) -> List<Setting> {
  claim are_enough(cabinet, result)
  claim every others: List<Setting> {
    if are_enough(cabinet, others) { others.size >= result.size }
  }

  order = in_order(cabinet)
  repairs = search(cabinet, mechanism, order) else panic("a new cabinet is in good condition")
  spec found = repairs
  listed =
    repairs.sorted_by(setting => order.find(setting) else panic("the order has every setting"))
  proof same_outcome(cabinet, listed, cabinet, found)
  listed
}

// Returns the best repairs among the contacts and the `undecided` settings, if any are enough.
fn search(cabinet: Cabinet, undecided: [Setting], order: [Setting]) -> List<Setting>? {
  claim if result is some(repairs) { are_enough(cabinet, repairs) }
  claim is_fewest(result, cabinet, undecided)

  // If nothing less will do, the whole cabinet can be made new.
  claim if undecided == mechanism { result is not none } by { all_are_enough(cabinet) }

  setting = undecided.first() else return repair_contacts(cabinet)
  if_left = search(cabinet, undecided[1..], order)
  repaired = with_repairs(cabinet, [setting])
  rest = search(repaired, undecided[1..], order)
  proof either_way(cabinet, undecided, if_left, rest)
  var if_repaired = rest else return if_left
  spec before = if_repaired
  if_repaired.push(setting)
  proof same_outcome(cabinet, if_repaired, repaired, before)
  if if_left is some(others) and is_better(others, if_repaired, order) { return if_left }
  if_repaired
}

// Of equally short lists, the better one has the first repair in which they differ.
fn is_better(repairs: [Setting], others: [Setting], order: [Setting]) -> Bool {
  if repairs.size != others.size { return repairs.size < others.size }
  first = order.first_where(setting => repairs.has(setting) != others.has(setting))
  first is some(setting) and repairs.has(setting)
}

// Returns none if no repairs to the contacts are enough.
fn repair_contacts(cabinet: Cabinet) -> List<Setting>? {
  claim if result is some(repairs) { are_enough(cabinet, repairs) }
  claim is_fewest(result, cabinet, [])

  var repairs = List<Setting>()
  for done, circuit in Circuit.all {
    // Any list that leaves every pulse long enough has as many repairs in the circuits so far.
    invariant every others: List<Setting> {
      if every each: Circuit { leaves_long_pulses(cabinet, others, each) } {
        repairs.size <= contacts_before(others, done) and every each: Circuit {
          if Int(each) < done { leaves_long_pulses(cabinet, repairs, each) }
        }
      }
    }

    repairs.append(contacts_needed(cabinet, circuit))
  }

  prove every others: List<Setting> {
    if are_among(others, []) and are_enough(cabinet, others) {
      are_enough(cabinet, repairs) and repairs.size <= others.size
    }
  } by {
    only_pulses_differ(cabinet, others, repairs)
  }

  if is_in_good_condition(with_repairs(cabinet, repairs)) { repairs } else { none }
}

// If either contact's repair is enough, the more worn one's is, and that's listed first too.
fn contacts_needed(cabinet: Cabinet, circuit: Circuit) -> List<Setting> {
  claim are_among(result, [])
  claim every others: List<Setting> {
    if leaves_long_pulses(cabinet, others, circuit) {
      leaves_long_pulses(cabinet, result, circuit) and result.size <= contacts_in(others, circuit)
    }
  }

  spare = pulse_spare(cabinet, circuit) else return []
  (cam, switch) = (wear_on(cabinet, circuit, :cam).most, wear_on(cabinet, circuit, :switch).most)
  if spare >= 0 { return [] }
  if spare + max(cam, switch) < 0 { return [:wear(circuit, :cam), :wear(circuit, :switch)] }
  [:wear(circuit, if cam >= switch { :cam } else { :switch })]
}
