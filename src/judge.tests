import random
import ./baseball { Hit }
import ./batting
import ./cues { Prompter }
import ./lanes { Blocks, lane_count }
import ./samples
import ./steps { Digest }
import ./tape { Punch, tile_bytes }

test "a batch is judged as the machine would play it, however its tape is cut" (seed: u32) {
  var rng = random.new(seed)
  cabinet = samples.worn_cabinet(edit rng)
  layout = Layout.new(cabinet) else panic("it has few hazards")
  chosen = focus.choose(cabinet, layout)
  (innings, reels) = (30, rng.between(85, 99))

  var dealer = random.stream(seed, 0), plays = List<u8>(), inning = List<Hit>()
  for _ in 0..innings {
    batting.deal_inning(edit inning, edit dealer)
    for hit in inning { plays.push(u8(Int(hit))) }
  }

  digest = Digest.new(chosen)
  var codes = List.filled(plays.size + 1, u8(0))
  codes.truncate(digest.boil(plays, edit codes).step_count)

  index = Index { peeks: peeks.choose(cabinet, layout, chosen) }
  var cues = List.filled(codes.size, Cue {})
  Prompter.new(cabinet, digest.steps, index).cue(codes, reels, edit cues)

  var judge = Judge.new(cabinet, layout, chosen, digest.steps, index)
  var blocks = Blocks.new(random.stream(seed, 1), layout.draws_in(tile_bytes))
  judge.start_batch()
  while not judge.follow(cues) {
    var piece = List.filled(reach + tile_bytes * lane_count, u8(0))
    expect Punch.new(layout).fill(blocks.next(), edit piece[reach..]) == :ordinary
    _ = judge.splice(piece)
  }

  var found = Findings {}
  judge.report(edit found)
  expected = trial.run(cabinet, reels, innings, seed)
  expect found.miscounted == expected.miscounted
  expect found.runs_lost == expected.runs_lost and found.runs_gained == expected.runs_gained
  expect found.by_circuit[Int(Circuit.run)..] == expected.by_circuit[Int(Circuit.run)..]
  for i, tally in found.by_circuit { expect tally.missed == expected.by_circuit[i].missed }
}
