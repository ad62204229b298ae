import ./cabinet { Wear }
import ./wiring { Circuit }

fn peeks_with(circuit: Circuit, most: Int, focus: Focus) -> Peeks {
  var cabinet = Cabinet.new()
  cabinet.cam_wear[Int(circuit)] = Wear { least: 0, most }
  choose(cabinet, Layout.new(cabinet) else panic("it has one hazard"), focus)
}

test "the likeliest misses are peeked at" {
  expect peeks_with(:run, 40, :scoring(0)) == [0x01, 0x0101, 0x0101, 0x0101, 0]
  expect peeks_with(:single, 40, :hits(0)) == [0x01, 0, 0, 0, 0]
}

test "rare misses aren't worth it" { expect peeks_with(:triple, 26, :hits(0)) == no_peeks }
