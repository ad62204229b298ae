import ./baseball { Hit }
import ./cabinet { Wear }
import ./samples
import ./wiring { Circuit }

test "hits that come while the motor turns are played in order, with no gap" {
  var game = Game.new(Cabinet.new(), 0), rng = random.new(1)
  starts =
    [100, 100, 1000, 9000].map(at => game.play(TimedHit { at, hit: :homer }, edit rng).starts_at)
  expect starts == [100, 1900, 3700, 9000]
  expect game.machine.score().runs == 4 and game.first_miscount is none
}

test "a lost runner is a miscount at once, and costs a run later" {
  var cabinet = Cabinet.new(), rng = random.new(1)
  cabinet.cam_wear[Int(Circuit.double)] = Wear { least: 40, most: 40 }
  var game = Game.new(cabinet, 0)
  for hit in [Hit.homer, :double, :out, :homer] { _ = game.play(TimedHit { at: 0, hit }, edit rng) }
  expect game.first_miscount?.play.number == 2 and game.first_wrong_reels?.number == 4
}

test "the miscount that's reported is the first" (seed: u32, hits: List<Hit>) {
  var rng = random.new(seed)
  var game = Game.new(samples.any_cabinet(edit rng), 95)
  plays = hits.map(hit => game.play(TimedHit { at: 0, hit }, edit rng))
  expect game.first_miscount?.play == plays.first_where(play => play.shown != play.earned)
  expect game.first_wrong_reels == plays.first_where(play => play.shown.runs != play.earned.runs)
}
