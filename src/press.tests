import random { Rng }
import ./cabinet { Cabinet, Lobe, Timing, Wear }
import ./game { Game }
import ./hit_log { TimedHit }
import ./samples
import ./wiring { Circuit, Part }

// Returns the account of plays `first + 1` to `last`.
fn plain_account(take start: Game, hits: HitLog, first_rng: Rng, first: Size, last: Size) -> Text {
  var game = take start, rng = copy first_rng, text = ""
  for hit in samples.list_hits(hits) {
    play = game.play(hit, edit rng)
    if not (first < play.number <= last) { continue }
    text.add(account.heading(play))
    for event in game.machine.events { text.add(account.event_line(play, event)) }
    text.add(account.rest(play))
  }

  text
}

fn pressed_account(take given: Player, hits: HitLog, first: Size, last: Size) -> Text {
  var player = take given, press = Press.new(0), text = List<u8>()
  press.skip(edit player, hits, first)
  loop {
    is_finished = press.print(edit player, hits, last, 3000)
    text.extend(press.text())
    press.clear()
    if is_finished { return text.into_text_lossy() }
  }
}

test "the press prints the plain account, from any play to any other" (seed: u32) {
  set_time_limit(120s)
  var rng = random.new(seed)
  game = Game.new(samples.mixed_cabinet(edit rng), 1000 * rng.below(10.pow(rng.below(13))) + 980)
  hits = samples.any_hits(120, edit rng)
  (first, last) = (max(rng.between(-30, 30), 0), rng.between(100, 140))
  player = if rng.chance(0.8) { Player.new(game, rng) } else { Player.new(game, rng, room: 100) }
  expect pressed_account(player, hits, first, last) == plain_account(game, hits, rng, first, last)
}

test "a timed game's account is the start of the untimed game's" (seed: u32) {
  set_time_limit(120s)
  var rng = random.new(seed)
  game = Game.new(samples.mixed_cabinet(edit rng), 980)
  hits = samples.any_hits(60, edit rng)
  (first, room) = (max(rng.between(-30, 30), 0), if rng.chance(0.8) { 10_000 } else { 100 })
  (timer, in_time) = samples.any_timer(hits, edit rng)
  expect pressed_account(Player.new(game, rng, timer, room), hits, first, 60)
    == plain_account(game, hits, rng, first, in_time)
}

test "the longest lines fit" {
  var cabinet = Cabinet { ..Cabinet.new(), turn_time: 60_000 }, hits = HitLog.new()
  for edit cam in cabinet.cams { cam = [Lobe { from: 0, to: 359 }] }
  for edit wear in cabinet.cam_wear { wear = Wear { least: 0, most: 60_000 } }
  for edit timing in cabinet.timings { timing = Timing { pull: each(30_000, 60_000), travel: 1 } }
  for i in 0..40 {
    hits.push(TimedHit { at: 1_000_000_000_000_000, hit: Hit.all[i % 5] })
  }

  (game, rng) = (Game.new(cabinet, 1 << 55), random.new(1))
  expect pressed_account(Player.new(game, rng), hits, 0, 40)
    == plain_account(game, hits, rng, 0, 40)
}

test "so does the longest line that names a late part" {
  var cabinet = Cabinet { ..Cabinet.new(), turn_time: 60_000 }, hits = HitLog.new()
  cabinet.cams[Int(Circuit.run)] = [Lobe { from: 0, to: 360 }]
  cabinet.cam_wear[Int(Circuit.run)] = Wear { least: 0, most: each(0, 9) }
  cabinet.timings[Int(Part.ones)].pull = 60_000
  hits.push(TimedHit { at: 1_000_000_000_000_000, hit: :homer })
  expect pressed_account(Player.new(Game.new(cabinet, 0), random.new(1)), hits, 0, 1)
    .contains(" ms  MISSED: needs 60000, the runner wheel came 34266 ms late\n")
}
