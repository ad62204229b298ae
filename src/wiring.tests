test "the counts match the tables" {
  expect Part.all.size == part_count and Circuit.all.size == circuit_count
}

test "each circuit of a set is visited once, in order" (circuits: u8) {
  var visited = List<Circuit>(), remaining = circuits
  while remaining != 0 { visited.push(take_circuit(edit remaining)) }
  expect visited == Circuit.all.filter(circuit => circuits & circuit.bit() != 0)
}

test "the end of a lobe trips a latch, but not the ball's switch" {
  both = Circuit.double.bit() | Circuit.run.bit()
  var contacts = Contacts { switches: both }
  expect contacts.turn_to(0xff) == 0 and contacts.live() == both
  expect contacts.turn_to(0) == both
  expect contacts == Contacts { switches: Circuit.double.bit() }
}
