import random { Rng }
import ./baseball { Hit }
import ./cabinet { Cabinet }
import ./hit_log { TimedHit }
import ./samples

// Returns a game that has just had its first miscount, unless that's slow to come.
fn game_at_miscount(cabinet: Cabinet, reels: Size, edit rng: Rng) -> Game? {
  var game = Game.new(cabinet, reels)
  for _ in 0..30 {
    _ = game.play(TimedHit { at: 0, hit: Hit.all[rng.below(5)] }, edit rng)
    if game.first_miscount is not none { return game }
  }

  none
}

// What a reader would take the summary's faults to have cost the reels.
fn runs_explained(text: Str) -> Int {
  [("run", 1), ("tens", 10), ("hundreds", 100)].sum(((circuit, worth)) => {
    worth * (text.count("  {circuit} pulse") + text.count("  {circuit} switch"))
  })
}

test "a miscount's faults add up to the runs lost, and a cam is only blamed if it's wrong" (
  seed: u32,
) {
  var rng = random.new(seed)
  var cabinet = samples.mixed_cabinet(edit rng)
  if each(false, true) {
    cabinet = Cabinet.new()
    for edit timing in cabinet.timings { timing.travel = rng.between(1, 400) }
  }

  reels = rng.between(995, 999)
  game = game_at_miscount(cabinet, reels, edit rng) else return
  miscount = game.first_miscount else panic("the game has just had one")
  text = of_miscount(miscount)
  expect runs_explained(text) == reels + game.machine.field.came_home - miscount.play.shown.runs

  ball = wiring.circuit_for(miscount.play.hit.hit)
  if text.contains("a cam's lobes are wrong") {
    expect cabinet.cams[Int(ball)].size != lobes_needed(ball)
  }
}
