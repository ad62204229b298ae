test "four steps take a batter home" {
  var field = Field.new()
  field.send_batter()
  for bases in [0b001, 0b010, 0b100] { expect not field.step_runners() and field.bases == bases }
  expect field.step_runners() and not field.clear_plate()
  expect field == Field { batters: 1, came_home: 1 }
}

test "a batter who never leaves the plate is out" {
  var field = Field.new()
  field.send_batter()
  expect field.clear_plate()
  expect field == Field { batters: 1, put_out: 1 }
}

test "the third out leaves the runners on base" {
  var field = Field { bases: 0b101, outs: 1, batters: 2 }
  field.step_outs()
  expect field == Field { bases: 0b101, outs: 2, batters: 2 }
  field.step_outs()
  expect field == Field { batters: 2, left_on_base: 2 }
}
