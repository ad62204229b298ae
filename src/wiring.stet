// The cabinet's wiring. Each circuit has two contacts in series, one worked by a cam and one by a
// switch, and feeds the coil of one moving part.
import ./baseball { Hit }

// The third column is how many milliseconds of current a new part needs, and the fourth is how long
// it then takes to move.
pub table Part | title: Str      | new_pull: Int | new_travel: Int {
  runners      | "runner wheel"  | 50            | 100
  outs         | "out wheel"     | 50            | 100
  ones         | "ones reel"     | 45            | 80
  tens         | "tens reel"     | 45            | 80
  hundreds     | "hundreds reel" | 45            | 80
}

// The ball holds one of the first five switches shut for a whole turn. The last three are latches,
// which a part sets as it arrives, and which their own cam trips at the end of each lobe.
pub table Circuit | part: Part {
  single          | :runners
  double          | :runners
  triple          | :runners
  homer           | :runners
  out             | :outs
  run             | :ones
  tens            | :tens
  hundreds        | :hundreds
}

pub const part_count = 5
pub const circuit_count = 8

pub table circuit_for(hit: Hit) -> Circuit {
  :single => :single
  :double => :double
  :triple => :triple
  :homer  => :homer
  :out    => :out
}

pub table latch_set_by(part: Part) -> Circuit? {
  :runners           => :run
  :ones              => :tens
  :tens              => :hundreds
  :outs or :hundreds => none
}

// A set of circuits, with a bit for each.
pub type Circuits = u8

// A set of parts, with a bit for each.
pub type Parts = u8 where it < 1 << part_count

pub const latches: Circuits = Circuit.run.bit() | Circuit.tens.bit() | Circuit.hundreds.bit()

// A set that has nothing but latches, which are the last three circuits.
pub type Latches = Circuits where it % 32 == 0

pub inline fn Circuit.bit(self) -> Circuits { u8(1) << Int(self) }
pub inline fn Part.bit(self) -> Parts { u8(1) << Int(self) }

pub spec fn Part.is_in(self, parts: Parts) -> Bool {
  opaque

  (parts >> Int(self)) & 1 == 1
}

pub inline fn Part.added_to(self, parts: Parts) -> Parts {
  claim every part: Part { part.is_in(result) == (part.is_in(parts) or part == self) }

  parts | @bit()
}

pub inline fn Part.taken_from(self, parts: Parts) -> Parts {
  claim every part: Part { part.is_in(result) == (part.is_in(parts) and part != self) }
  claim if @is_in(parts) { result < parts }

  parts & ~@bit()
}

pub inline fn Circuit.added_to(self, circuits: Circuits) -> Circuits {
  claim every i in 0..8 { has(result, i) == (has(circuits, i) or i == Int(self)) }

  circuits | @bit()
}

// Takes the first circuit out of a set.
pub inline fn take_circuit(edit circuits: Circuits) -> Circuit {
  require circuits != 0
  claim has(old circuits, Int(result)) and circuits < old circuits
  claim every i in 0..8 {
    has(circuits, i) == (has(old circuits, i) and i != Int(result))
  }

  first = Circuit.all[circuits.trailing_zeros()]
  circuits &= circuits - 1  // This clears the lowest bit that's set.
  first
}

// All sixteen contacts. A bit is set while its contact is shut.
pub data Contacts { cams: Circuits = 0, switches: Circuits = 0 }

// Tests all eight circuits at once.
pub inline fn Contacts.live(self) -> Circuits {
  claim every i in 0..8 { has(result, i) == (has(@cams, i) and has(@switches, i)) }

  @cams & @switches
}

// Turns the camshaft to where these cams are shut, and returns the circuits whose pulse that ends.
pub inline fn Contacts.turn_to(edit self, cams: Circuits) -> Circuits {
  claim @cams == cams
  claim every i in 0..8 {
    has(result, i) == ((old self).is_live(i) and not @is_live(i))
  }

  // A switch only opens if it's a latch, and its own lobe has just ended.
  claim every i in 0..8 {
    is_tripped = i >= Int(Circuit.run) and has(old @cams, i) and not has(cams, i)
    has(@switches, i) == (has(old @switches, i) and not is_tripped)
  }

  opened = @cams & ~cams
  ended = opened & @switches
  @cams = cams
  @switches &= ~(opened & latches)
  ended
}

// Returns the circuits whose lobe has just begun, and could send a pulse. A latch's always could,
// since it may be set partway through.
pub inline fn Contacts.lobes_begun(self, before: Contacts) -> Circuits {
  claim every i in 0..8 {
    has(result, i) == (@could_send(i) and not has(before.cams, i))
  }

  (@live() | (@cams & latches)) & ~before.cams
}

pub spec fn Contacts.could_send(self, index: Int) -> Bool {
  @is_live(index) or (has(@cams, index) and index >= Int(Circuit.run))
}

pub spec fn Contacts.is_live(self, index: Int) -> Bool {
  has(@cams, index) and has(@switches, index)
}

pub inline fn Contacts.shut_switch(edit self, circuit: Circuit) {
  claim every i in 0..8 {
    has(@switches, i) == (has(old @switches, i) or i == Int(circuit))
  }

  @switches |= circuit.bit()
}

pub inline fn Contacts.is_switch_shut(self, circuit: Circuit) -> Bool {
  claim result == has(@switches, Int(circuit))

  @switches & circuit.bit() != 0
}

pub inline fn Contacts.release_ball(edit self) {
  claim @switches % 32 == 0
  claim if (every i in 5..8 { not has(old @switches, i) }) { @switches == 0 }

  @switches &= latches
}

pub spec fn has(circuits: Circuits, index: Int) -> Bool {
  opaque

  0 <= index < 8 and (circuits >> index) & 1 == 1
}
