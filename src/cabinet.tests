test "a new cabinet's turn starts with the five hit cams, and ends with the carries" {
  edges = Cabinet.new().edges()
  expect edges[..3]
    == [Edge { at: 50, cams: 0x1f }, Edge { at: 125, cams: 0 }, Edge { at: 250, cams: 0x20 }]
  expect edges.last_items(3)
    == [Edge { at: 1425, cams: 0 }, Edge { at: 1550, cams: 0x80 }, Edge { at: 1625, cams: 0 }]
}

test "overlapping cams share their edges, and a lobe can fill the whole turn" {
  var cabinet = Cabinet { ..Cabinet.new(), turn_time: 1000 }
  for edit cam in cabinet.cams { cam.clear() }
  cabinet.cams[0] = [Lobe { from: 0, to: 360 }]
  cabinet.cams[1] = [Lobe { from: 0, to: 1 }, Lobe { from: 180, to: 360 }]
  expect cabinet.edges() == [
    Edge { at: 0, cams: 0b11 },
    Edge { at: 2, cams: 0b01 },
    Edge { at: 500, cams: 0b11 },
    Edge { at: 1000, cams: 0 },
  ]
}

test "no two edges fall in the same millisecond" (turn_time: TurnTime, lobes: List<Lobe>) {
  var cabinet = Cabinet { ..Cabinet.new(), turn_time }
  cabinet.cams[0] = lobes
  edges = cabinet.edges()
  for i in 1..edges.size { expect edges[i - 1].at < edges[i].at }
  expect edges.last()?.cams == 0
}
