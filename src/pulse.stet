// What is left of a pulse by the time that it reaches a coil.
import ./cabinet { PartTime }
import ./wiring { Circuit }

// The wear and the wait both start when the contacts shut, so they overlap.
pub data Pulse {
  circuit: Circuit,
  late: Size,  // how long after its lobe began the switch shut
  shut: Size,  // how long both contacts were shut
  wear: Size,  // how long they took to conduct
  wait: Size,  // how long the part was still moving from an earlier pulse
  needed: PartTime,
}

pub type Shortfall = short_lobe | late_part | still_moving | worn

// Returns how long the whole lobe lasted.
pub fn Pulse.lobe(self) -> Int { @late + @shut }

// Returns how many milliseconds of current the coil could use.
pub fn Pulse.length(self) -> Int { max(@shut - max(@wear, @wait), 0) }

// Returns why the pulse can't move its part, or none if it can.
pub fn Pulse.shortfall(self) -> Shortfall? {
  claim (result is none) == (@length() >= @needed)

  // Wear only gets the blame if clean contacts would have moved the part.
  claim (result == :worn) == (@length() < @needed <= Pulse { ..self, wear: 0 }.length())

  if @lobe() < @needed { return :short_lobe }
  if @shut < @needed { return :late_part }
  if @shut - @wait < @needed { return :still_moving }
  if @shut - @wear < @needed { return :worn }
  none
}

test "a pulse of just the needed length is enough" {
  pulse = Pulse { circuit: :run, late: 0, shut: 75, wear: 30, wait: 30, needed: 45 }
  expect pulse.length() == 45 and pulse.shortfall() is none
  expect Pulse { ..pulse, wear: 31 }.shortfall() == :worn
  expect Pulse { ..pulse, wait: 31 }.shortfall() == :still_moving
  expect Pulse { ..pulse, shut: 44 }.shortfall() == :short_lobe
  expect Pulse { ..pulse, late: 1, shut: 44 }.shortfall() == :late_part
  expect Pulse { ..pulse, late: 30, shut: 45 }.shortfall() == :still_moving
  expect Pulse { ..pulse, wear: 500 }.length() == 0
}
