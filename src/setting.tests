import random
import ./samples
import ./sheet { Sheet }

test "a repair's line does to a sheet just what the repair does" (seed: u32) {
  var rng = random.new(seed)
  var cabinet = samples.wild_cabinet(edit rng)
  var sheet = Sheet { cabinet }
  for setting in in_order(cabinet) {
    setting.repair(edit cabinet)
    sheet.add_line(setting.line_as_new())
    expect sheet.cabinet == cabinet
  }

  expect cabinet == Cabinet.new()
}

test "contacts go by the top of their range, and then come cams, parts and the motor" {
  cabinet = samples.cabinet_with(
    "wear tens switch 8; wear tens cam 0-8; wear out switch 7-8; wear hundreds switch 0-9"
  )
  lines = in_order(cabinet).map(setting => setting.line_as_new())
  expect lines[..6] == [
    "wear hundreds switch 0",
    "wear out switch 0",
    "wear tens cam 0",
    "wear tens switch 0",
    "wear single cam 0",
    "wear single switch 0",
  ]
  expect lines[16..] == [
    "cam single 10-25",
    "cam double 10-25 70-85",
    "cam triple 10-25 70-85 130-145",
    "cam homer 10-25 70-85 130-145 190-205",
    "cam out 10-25",
    "cam run 50-65 110-125 170-185 230-245",
    "cam tens 270-285",
    "cam hundreds 310-325",
    "part runners 50 100",
    "part outs 50 100",
    "part ones 45 80",
    "part tens 45 80",
    "part hundreds 45 80",
    "motor 1800",
  ]
}
