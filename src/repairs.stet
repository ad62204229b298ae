// Finds the fewest repairs that leave a cabinet in good condition.
//
// A new cam, part or motor can put something else out of time, so every mix of those is tried,
// which is 16,384 of them. A clean contact only ever helps its own circuit, so each mix settles how
// many contacts have to be repaired.
import ./cabinet { Cabinet }
import ./condition { is_in_good_condition }
import ./margins { pulse_spare }
import ./setting { Setting, in_order, mechanism, wear_on, with_repairs }
import ./wiring { Circuit }

// Returns the settings to put back as new, in the order that they're listed.
pub fn fewest(cabinet: Cabinet) -> List<Setting> {
  order = in_order(cabinet)
  repairs = search(cabinet, mechanism, order) else panic("a new cabinet is in good condition")
  repairs.sorted_by(setting => order.find(setting) else panic("the order has every setting"))
}

// Returns the best repairs among the contacts and the `undecided` settings, if any are enough.
fn search(cabinet: Cabinet, undecided: [Setting], order: [Setting]) -> List<Setting>? {
  setting = undecided.first() else return repair_contacts(cabinet)
  if_left = search(cabinet, undecided[1..], order)
  repaired = with_repairs(cabinet, [setting])
  var if_repaired = search(repaired, undecided[1..], order) else return if_left
  if_repaired.push(setting)
  if if_left is some(others) and is_better(others, if_repaired, order) { return if_left }
  if_repaired
}

// Of equally short lists, the better one has the first repair in which they differ.
fn is_better(repairs: [Setting], others: [Setting], order: [Setting]) -> Bool {
  if repairs.size != others.size { return repairs.size < others.size }
  first = order.first_where(setting => repairs.has(setting) != others.has(setting))
  first is some(setting) and repairs.has(setting)
}

// Returns none if no repairs to the contacts are enough.
fn repair_contacts(cabinet: Cabinet) -> List<Setting>? {
  var repairs = List<Setting>()
  for circuit in Circuit.all { repairs.append(contacts_needed(cabinet, circuit)) }
  if is_in_good_condition(with_repairs(cabinet, repairs)) { repairs } else { none }
}

// If either contact's repair is enough, the more worn one's is, and that's listed first too.
fn contacts_needed(cabinet: Cabinet, circuit: Circuit) -> List<Setting> {
  spare = pulse_spare(cabinet, circuit) else return []
  (cam, switch) = (wear_on(cabinet, circuit, :cam).most, wear_on(cabinet, circuit, :switch).most)
  if spare >= 0 { return [] }
  if spare + max(cam, switch) < 0 { return [:wear(circuit, :cam), :wear(circuit, :switch)] }
  [:wear(circuit, if cam >= switch { :cam } else { :switch })]
}
