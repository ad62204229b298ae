import ./lanes { Blocks }

test "blocks hold the hits that innings would" (seed: u32) {
  var rng = random.new(seed)
  var blocks = Blocks.new(rng, 16), dealt = List<u8>(), block = List.filled(16 * lane_count, u8(0))
  for _ in 0..2 {
    expect deal_block(blocks.next(), edit block) == :ordinary
    dealt.extend(block)
  }

  var expected = List<Hit>(), inning = List<Hit>()
  while expected.size < dealt.size {
    deal_inning(edit inning, edit rng)
    expected.extend(inning)
  }

  expected.truncate(dealt.size)
  expect dealt.map(play => Hit.all[play]) == expected
  expect count_hits(dealt).list() == Hit.all.map(kind => expected.count(hit => hit == kind))
}

test "a freak draw in a block of hits is reported" {
  // This generator's first draw is 0.
  var blocks = Blocks.new(Rng.from_stand_in((1, 0, 2, 3)) else panic("it isn't zero"), 8)
  var block = List.filled(8 * lane_count, u8(0))
  expect deal_block(blocks.next(), edit block) == :may_have_freak
}
