import random { Rng }
import ./hazards { Hazard }
import ./lanes { Blocks }
import ./samples

fn any_layout(edit rng: Rng) -> Layout {
  draws_per_cell = rng.between(1, 2)
  bytes_per_cell = 1 << rng.below(4)
  widest = if rng.chance(0.5) { 20 } else { 60_001 }
  var dice = List<Dice>()
  for _ in 0..rng.between(1, 8) {
    second = if draws_per_cell == 1 and rng.chance(0.5) { 1 } else { rng.between(2, widest) }
    dice.push_unique(Dice { first: rng.between(2, widest), second })
  }

  hazards = List.filled_by(rng.between(0, 8 * bytes_per_cell), _ => {
    pair = dice[rng.below(dice.size)]
    Hazard { dice: pair, spare: rng.below(pair.first + pair.second - 2) }
  })

  Layout { dice, hazards, draws_per_cell, bytes_per_cell }
}

test "each bit of a tape is what the dice would say" (seed: u32) {
  var rng = random.new(seed)
  layout = any_layout(edit rng)
  var blocks = Blocks.new(rng, layout.draws_in(2 * tile_bytes))
  var tape = List.filled(2 * tile_bytes * lane_count, u8(0))
  expect Punch.new(layout).fill(blocks.next(), edit tape) == :ordinary
  for cell in tape.chunks(layout.bytes_per_cell) {
    var expected = u64(0)
    for place, hazard in layout.hazards {
      var ahead = copy rng
      if ahead.below(hazard.dice.first) + ahead.below(hazard.dice.second) > hazard.spare {
        expected |= u64(1) << place
      }
    }

    expect cell.load_le64_padded() == expected
    for _ in 0..layout.draws_per_cell { _ = rng.next() }
  }
}

test "a freak draw on a tape is reported" (seed: u32) {
  var rng = random.new(seed)
  layout = any_layout(edit rng)
  dice = layout.dice[rng.below(layout.dice.size)]
  span = if dice.second > 1 and rng.chance(0.5) { dice.second } else { dice.first }
  draw = least_draw_for(rng.below(span), span)
  var start = samples.rng_that_draws(draw)
  var blocks = Blocks.new(start, layout.draws_in(tile_bytes))
  var tape = List.filled(tile_bytes * lane_count, u8(0))
  expect start.next() == draw
  expect Punch.new(layout).fill(blocks.next(), edit tape) == :may_have_freak
}
