import ./baseball { Hit }
import ./details { detail_of }
import ./samples
import ./cabinet { Cabinet }

fn expect_same(game: Game, plain: Game) {
  expect game.plays == plain.plays and game.book == plain.book and game.rests_at == plain.rests_at
  expect game.machine.pose() == plain.machine.pose() and game.machine.field == plain.machine.field
  expect game.first_miscount == plain.first_miscount
  expect game.first_wrong_reels == plain.first_wrong_reels
}

test "repeated turns make the game that the machine would" (seed: u32) {
  set_time_limit(120s)
  var rng = random.new(seed)
  cabinet = if each(false, true) {
    samples.wild_cabinet(edit rng)
  } else {
    samples.mixed_cabinet(edit rng)
  }

  hits = samples.any_hits(300, edit rng)
  var plain = Game.new(cabinet, rng.between(950, 999)), plain_rng = copy rng
  var player = Player.new(plain, rng, room: if rng.chance(0.8) { most_events } else { 100 })
  var expected = List<(Play, List<u32>)>()
  for hit in samples.list_hits(hits) {
    play = plain.play(hit, edit plain_rng)
    expected.push((play, plain.machine.events.filter_map(event => detail_of(event.what, cabinet))))
  }

  while player.game.plays < 300 {
    halt = player.repeat(hits, player.game.plays + rng.between(1, 20), (play, _, details) => {
      (expected_play, expected_details) = expected[play.number - 1]
      expect play == expected_play and (expected_details.is_empty() or details == expected_details)
    })

    if halt == :needs_working_out and player.work_out(hits) is some(fresh) {
      expect expected[fresh.play.number - 1].0 == fresh.play
    }
  }

  expect player.game.plays == 300
  expect_same(player.game, plain)
}

test "a turn is only worked out once" {
  var hits = HitLog.new(), player = Player.new(Game.new(Cabinet.new(), 0), random.new(1))
  for _ in 0..9 { hits.push(TimedHit { at: 0, hit: Hit.out }) }
  for number in 0..3 { expect player.work_out(hits)?.number == number }

  var repeated = List<Size>()
  expect player.repeat(hits, 9, (_, number, _) => repeated.push(number)) == :reached_end
  expect repeated == [0, 1, 2, 0, 1, 2]
}

test "a waiting ball is played just if it was hit in time" {
  // The first three turns are worked out, and the rest are repeated.
  (turn, is_in_time) = (each(1..9), each(false, true))
  timer = 100 * turn - Int(not is_in_time)
  var hits = HitLog.new(), player = Player.new(Game.new(Cabinet.new(), 0), random.new(1), timer)
  for i in 0..9 { hits.push(TimedHit { at: 100 * i, hit: Hit.out }) }
  player.finish(hits)
  expect player.work_out(hits) is none
  expect player.repeat(hits, 9, (_, _, _) => {})
    == if timer < 800 { Halt.out_of_time } else { :reached_end }
  expect player.game.plays == turn + Int(is_in_time)
}

test "a timed game ends as the untimed one stood after its last hit in time" (seed: u32) {
  set_time_limit(120s)
  var rng = random.new(seed)
  start = Game.new(samples.mixed_cabinet(edit rng), rng.between(950, 999))
  hits = samples.any_hits(100, edit rng)
  (timer, in_time) = samples.any_timer(hits, edit rng)
  var player = Player.new(start, rng, timer), plain = copy start
  player.finish(hits)
  for hit in samples.list_hits(hits)[..in_time] { _ = plain.play(hit, edit rng) }

  expect player.game.plays == in_time
  expect_same(player.game, plain)
}
