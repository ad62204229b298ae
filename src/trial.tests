import ./cabinet { Wear }
import ./game { Game }
import ./hit_log { TimedHit }
import ./samples
import ./wiring { Circuit }

test "a new cabinet loses nothing, and sends one pulse for each run and carry" {
  trial = run(Cabinet.new(), 0, 2000, 1)
  expect trial.miscounted == 0 and trial.first_miscounted is none and trial.runs_earned > 1000
  expect trial.by_circuit[Int(Circuit.out)] == Tally { pulses: 6000 }
  expect trial.by_circuit[Int(Circuit.run)] == Tally { pulses: trial.runs_earned }
  expect trial.by_circuit[Int(Circuit.tens)] == Tally { pulses: trial.runs_earned / 10 }
  expect trial.by_circuit[Int(Circuit.hundreds)] == Tally { pulses: trial.runs_earned / 100 }
}

test "each missed pulse costs exactly what its reel is worth" (seed: u32) {
  var cabinet = Cabinet.new()
  for circuit in [Circuit.run, :tens, :hundreds] {
    cabinet.cam_wear[Int(circuit)] = Wear { least: 20, most: 40 }
  }

  trial = run(cabinet, 990, 200, seed)
  [ones, tens, hundreds] = trial.by_circuit[Int(Circuit.run)..].map(tally => tally.missed) else {
    panic("there are three reels")
  }

  expect trial.runs_lost == ones + 10 * tens + 100 * hundreds and trial.runs_gained == 0
  expect trial.runs_earned == run(Cabinet.new(), 990, 200, seed).runs_earned
}

test "a trial agrees with playing each inning on a cabinet of its own" (seed: u32) {
  var rng = random.new(seed)
  slightly_worn = Cabinet {
    ..Cabinet.new(),
    cam_wear: [Wear { least: 0, most: 26 }; circuit_count],
  }

  worn = if rng.chance(0.5) { samples.any_cabinet(edit rng) } else { slightly_worn }

  var batting = random.stream(seed, 0), wear = random.stream(seed, 1)
  var reels = 995, miscounted = List<Inning>(), surpluses = List<Int>()
  for number in 1..=20 {
    var game = Game.new(worn, reels)
    var inning = Inning { number, reels, hits: [], wear, history: game.history }
    deal_inning(edit inning.hits, edit batting)
    for hit in inning.hits { _ = game.play(TimedHit { at: 0, hit }, edit wear) }
    if game.first_miscount is not none { miscounted.push(inning) }
    surpluses.push(game.machine.score().runs - game.book.runs)
    reels = game.book.runs % 1000
  }

  trial = run(worn, 995, 20, seed)
  expect trial.miscounted == miscounted.size
  expect trial.runs_gained == surpluses.sum(surplus => max(surplus, 0))
  expect trial.runs_lost == surpluses.sum(surplus => max(-surplus, 0))
  expect trial.first_miscounted?.number == miscounted.first()?.number
  if trial.first_miscounted is some(first) {
    expect first.hits == miscounted[0].hits and first.reels == miscounted[0].reels
    var found = copy first.wear, expected = copy miscounted[0].wear
    expect found.next() == expected.next()
  }
}

test "the search for a miscounted inning stops at the end of the trial" {
  var worn = Cabinet.new()
  worn.cam_wear[Int(Circuit.tens)] = Wear { least: 31, most: 31 }
  start = play_leg(worn, Checkpoint.new(0, 1), each(0, 2)).end
  first = run(worn, 0, 100, 1).first_miscounted?.number else panic("the first carry is missed")
  expect next_miscounted(worn, start, first - start.innings)?.number == first
  expect next_miscounted(worn, start, first - start.innings - 1) is none
}
