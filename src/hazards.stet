// Lists the ways in which a cabinet's uneven wear can decide whether a pulse is missed, and so lays
// out its tape (tape.stet).
import ./cabinet { Cabinet, Wear }
import ./wiring { Circuit }

// How many values a contact's wear can take. Nothing is drawn for a span of 1.
pub type Span = Int where 1 <= it <= 60_001

// The spans of a circuit's uneven contacts, in the order that they're drawn. If only one of them is
// uneven, it's `first`.
pub data Dice { first: Span, second: Span }

pub fn Dice.of(cabinet: Cabinet, circuit: Circuit) -> Dice {
  (cam, switch) = (span(cabinet.cam_wear[Int(circuit)]), span(cabinet.switch_wear[Int(circuit)]))
  if cam == 1 { Dice { first: switch, second: 1 } } else { Dice { first: cam, second: switch } }
}

fn span(wear: Wear) -> Span { wear.most - wear.least + 1 }

pub fn Dice.draws(self) -> Size { Int(@first > 1) + Int(@second > 1) }

// A pulse is missed if its dice, each counted from 0, add up to more than `spare`.
pub data Hazard { dice: Dice, spare: Size }

// Returns none if the dice can't change what becomes of a pulse that's shut for this long.
pub fn Hazard.of(cabinet: Cabinet, circuit: Circuit, shut: Size) -> Hazard? {
  wear = cabinet.total_wear(circuit)
  allowed = shut - cabinet.timings[Int(circuit.part)].pull
  if not (wear.least <= allowed < wear.most) { return none }
  Hazard { dice: Dice.of(cabinet, circuit), spare: allowed - wear.least }
}

// The tape has a cell for each draw at which a pulse could begin, with a bit for each hazard.
pub data Layout {
  dice: List<Dice>,  // those of each circuit that has any, without repeats
  hazards: List<Hazard>,
  draws_per_cell: Int where 1 <= it <= 2,
  bytes_per_cell: Int where 1 <= it <= 8,
}

// Returns none if the hazards wouldn't fit in a word.
pub fn Layout.new(cabinet: Cabinet) -> Layout? {
  var dice = List<Dice>(), hazards = List<Hazard>()
  for circuit in Circuit.all {
    if Dice.of(cabinet, circuit).draws() == 0 { continue }
    dice.push_unique(Dice.of(cabinet, circuit))
    for shut in shut_times(cabinet, circuit) {
      if Hazard.of(cabinet, circuit, shut) is some(hazard) { hazards.push_unique(hazard) }
      if hazards.size > 64 { return none }
    }
  }

  var bytes_per_cell = 1
  while 8 * bytes_per_cell < hazards.size { bytes_per_cell *= 2 }
  draws_per_cell = if dice.all(pair => pair.draws() == 2) { 2 } else { 1 }
  Layout { dice, hazards, draws_per_cell, bytes_per_cell }
}

// Returns how far along the tape one pulse of a circuit with these dice moves.
pub fn Layout.bytes_for(self, dice: Dice) -> Size {
  dice.draws() / @draws_per_cell * @bytes_per_cell
}

pub fn Layout.draws_in(self, bytes: Size) -> Size { bytes / @bytes_per_cell * @draws_per_cell }

// Returns a hazard's place in a cell.
pub fn Layout.bit_for(self, hazard: Hazard) -> Size {
  @hazards.find(hazard) else panic("every time for which a pulse can be shut was listed")
}

// A pulse lasts for its whole lobe, or from when its latch is set during the lobe.
fn shut_times(cabinet: Cabinet, circuit: Circuit) -> List<Size> {
  var times = List<Size>()
  settings = cabinet.latch_times(circuit)
  for lobe in cabinet.cams[Int(circuit)] {
    (from, to) = (cabinet.time_at(lobe.from), cabinet.time_at(lobe.to))
    times.push(to - from)
    for at in settings {
      if from < at < to { times.push(to - at) }
    }
  }

  times
}
