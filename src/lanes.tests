test "a leap lands where its draws would" (seed: u32, draws: u16) {
  var rng = random.new(seed)
  landing = Leap.new(draws % 2000).from(rng)
  for _ in 0..draws % 2000 { _ = rng.next() }
  expect landing.stand_in() == rng.stand_in()
}

test "long leaps add up" (seed: u32, first: u32, second: u32) {
  rng = random.new(seed)
  expect Leap.new(second).from(Leap.new(first).from(rng)).stand_in()
    == Leap.new(Int(first) + second).from(rng).stand_in()
}

test "the blocks hold the generator's draws, in order" (seed: u32, lane_draws: u8) {
  var rng = random.new(seed)
  var blocks = Blocks.new(rng, lane_draws)
  for _ in 0..3 {
    var lanes = blocks.next()
    rows = List.filled_by(lane_draws, _ => lanes.next())
    for k in 0..lane_count {
      for row in rows { expect row[k] == rng.next() }
    }
  }
}

test "the least draw for a value is just past the one before it" (a: u16, b: u16) {
  (value, span) = (u64(min(a, b)) + 1, u64(max(a, b)) + 2)
  draw = least_draw_for(Int(value), Int(span))
  expect draw.mul_high(span) == value and (draw - 1).mul_high(span) == value - 1
}
