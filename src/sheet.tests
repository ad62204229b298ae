fn parse(text: Str) -> Sheet {
  var sheet = Sheet.new()
  for line in text.lines() { sheet.add_line(line) }
  sheet
}

const every_kind_of_line = """
  motor 900  # twice as fast

  reels 98
  cam tens 0-1 2-360
  cam hundreds
  wear run cam 5
  wear run cam 10-40
  wear out switch 7
  part ones 30 200
  hit 0 single
  hit 0 out
  """

test "each line changes just what it names" {
  var cabinet = Cabinet { ..Cabinet.new(), turn_time: 900 }
  cabinet.cams[Int(Circuit.tens)] = [Lobe { from: 0, to: 1 }, Lobe { from: 2, to: 360 }]
  cabinet.cams[Int(Circuit.hundreds)] = []
  cabinet.cam_wear[Int(Circuit.run)] = Wear { least: 10, most: 40 }
  cabinet.switch_wear[Int(Circuit.out)] = Wear { least: 7, most: 7 }
  cabinet.timings[Int(Part.ones)] = Timing { pull: 30, travel: 200 }
  var hits = HitLog.new()
  for hit in [Hit.single, :out] { hits.push(TimedHit { at: 0, hit }) }
  expect parse(every_kind_of_line) == Sheet { cabinet, reels: 98, hits }
}

test "a bad hit is refused" {
  expect parse("bunt") fails :unknown_line
  expect parse(each("hit", "hit 5", "hit 5 out now")) fails :bad_hit
  expect parse("hit 5 bunt") fails :unknown_hit
  expect parse("hit {each("-1", "1.5", "1000000000000001", "9".repeat(30))} out") fails :hit_time
  expect parse("hit 5 out\nhit 4 out") fails :early_hit
}

test "a bad cam is refused" {
  expect parse("cam") fails :bad_cam
  expect parse("cam ones 1-2") fails :unknown_circuit
  expect parse("cam run {each("5", "5-5", "6-5", "350-361", "-5", "5-", "1-2-3")}") fails :bad_lobe
  expect parse("cam run {each("1-5 5-9", "1-5 4-9", "7-9 1-5")}") fails :crowded_lobes
}

test "bad wear is refused" {
  expect parse(each("wear run 5", "wear run coil 5")) fails :bad_wear
  expect parse("wear ones cam 5") fails :unknown_circuit
  expect parse("wear run cam {each("9-5", "60001", "much")}") fails :wear_time
}

test "a bad part is refused" {
  expect parse("part ones {each("5", "0 5", "5 0", "5 60001")}") fails :bad_part
  expect parse("part run 5 5") fails :unknown_part
}

test "a bad motor or reading is refused" {
  expect parse("motor {each("", "359", "60001", "900 900")}") fails :bad_motor
  expect parse("reels {each("", "1000", "-1")}") fails :bad_reels
}

test "only a comment can hold bytes that aren't UTF-8" {
  var sheet = Sheet.new()
  sheet.add_line(['#', 0xff])
  expect sheet.add_line([0xff]) fails :not_utf8
}

test "only a lone CR's reason comes before a comment's line break, wherever that is" {
  line_break = each("\u{b}", "\u{c}", "\u{85}", "\u{2028}", "\u{2029}")
  var sheet = Sheet.new()
  expect sheet.add_line("#{line_break}\r ") fails :lone_return
  expect sheet.add_line(concat([[u8(0xff)], "#{line_break}"])) fails :comment_break
  for before in 0..70 {
    for after in [0, 1, 2, 40] {
      expect sheet.add_line(
        "bunt #{"x".repeat(before)}{line_break}{"x".repeat(after)}"
      ) fails :comment_break
    }
  }
}

test "a line break outside a comment isn't given that reason" {
  expect parse("reels 5{each("\u{85}", "\u{2028}", "\u{2029}")} # five") fails :bad_reels
  expect parse("reels\u{b}5 # five") fails :unknown_line
  expect parse("reels\u{c}5 # five").reels == 5
}
