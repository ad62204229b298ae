// Plays a log of hits quickly, by repeating the turns that the machine has already made.
import random { Rng }
import ./baseball { Score }
import ./game { Game, Play, Stretch }
import ./history { Turn }
import ./hit_log { Bookmark, HitLog, TimedHit }
import ./memory { Dice, Made, Memory, Source, latches_at, roots_for, roots_of }

// The turns that are remembered have no more events than this in all. Any turn that comes later is
// worked out each time.
const most_events = 1 << 18

pub type Player {
  pub readonly game: Game,
  dice: Dice,
  mark: Bookmark = Bookmark.new(),
  held: TimedHit? = none,  // a hit that was read, but has to be worked out
  memory: Memory,
}
  claim identical(@memory.cabinet, @game.machine.cabinet)

// The game's plays are the log's first hits, each once and in order.
pub spec fn Player.is_playing(self, log: HitLog) -> Bool {
  @mark.is_in(log) and is_reading(log, @game.history.hits(), @held, @mark.count)
}

spec fn is_reading(log: HitLog, played: [TimedHit], held: TimedHit?, read: Int) -> Bool {
  read == played.size + Int(held is not none)
    and read <= log.hits.size
    and played == log.hits[..played.size]
    and (held is none or held == log.hits[played.size])
}

pub fn Player.new(take game: Game, rng: Rng, room: Size = most_events) -> Player {
  claim if (old game).plays == 0 {
    every log: HitLog { result.is_playing(log) }
  }

  claim identical(result.game, old game)

  remembered = Memory.new(room, proof_only(game.machine.cabinet))
  Player { game, dice: Dice { rng, rng_before: rng }, memory: remembered }
}

// A play that the machine has just worked out, so that it has the events. If the turn is new and
// will be repeated, it has a number.
pub data Fresh { play: Play, number: Size? }

// Plays the next hit on the machine, if there is one.
pub fn Player.work_out(edit self, hits: HitLog) -> Fresh? {
  proved require @is_playing(hits)
  claim @is_playing(hits) and (result is none) == (old @game.plays == hits.size())
  claim @game.plays == old @game.plays + Int(result is not none)

  hit = try (@held.take() else hits.next(edit @mark))
  (before, fates) = (@game.machine.pose(), @game.machine.field.fates())
  play = @game.play(hit, edit @dice.rng)
  made = Made {
    before,
    hit: hit.hit,
    duration: play.rests_at - play.starts_at,
    fates: @game.machine.field.fates().since(fates),
  }

  Fresh { play, number: @memory.add(made, @game.machine) }
}

// Repeats turns up to the end of play `last`, unless one has to be worked out first. That's so if
// it's new, or the game has to note it as a miscount. Returns whether it stopped for that.
//
// `show` gets each play, its turn's number, and its details if it has any.
pub inline fn Player.repeat(
  edit self,
  hits: HitLog,
  last: Size,
  show: fn(Play, Size, [u32]),
) -> Bool {
  proved require @is_playing(hits)
  claim @is_playing(hits) and result == (@held is not none)
  claim result or @game.plays >= min(last, hits.size())

  if @held is not none { return true }
  nodes = @memory.nodes[..]
  notes_reels = @game.first_wrong_reels is none
  notes_field = @game.first_miscount is none
  var mark = @mark, roots: Size = roots_for(@game.machine.pose()), stretch = @game.start_stretch()
  end = min(last, hits.size())
  while mark.count < end {
    invariant mark.is_in(hits) and @held is none
    invariant is_reading(hits, stretch.history.hits(), none, mark.count)
    invariant roots < memory.root_count and roots == roots_of(stretch.shown, roots / 1200 * 32)
    invariant @game.can_catch_up(stretch, roots / 1200 * 32)

    hit = hits.next(edit mark) else break
    root = roots + Int(hit.hit)
    var at = root
    if nodes[root].kind != :turn {
      at = @dice.answer(@memory, root, stretch.shown.runs, @game.machine.cabinet)
      if nodes[at].kind != :turn {
        @hold(hit, true)
        break
      }
    }

    turn = nodes[at]
    shown = Score { runs: stretch.shown.runs + turn.gain, bases: turn.bases, outs: turn.outs }
    earned = stretch.book.after(hit.hit)
    if notes_reels and (shown.runs != earned.runs or (notes_field and shown != earned)) {
      @hold(hit, at != root)
      break
    }

    starts_at = max(hit.at, stretch.rests_at)
    rests_at = starts_at + turn.duration
    latches = latches_at(turn.roots)
    play = Play { number: mark.count, hit, starts_at, rests_at, shown, earned, latches }
    spec events = turn.events(@dice.details, @memory.cabinet)
    proof @memory.recall(at, stretch.shown, roots / 1200 * 32, hit.hit, @dice.details, shown)
    prove Turn { play, events }.follows(stretch.history.standing(), stretch.history.cabinet)
    proof stretch.history.goes_on(Turn { play, events })
    proof if notes_field { @game.history.agrees_until_miscount() }
    stretch.add(play, turn.fates(), proof_only(events))
    roots = turn.roots
    show(play, turn.number, @dice.details)
  }

  @mark = mark
  @game.catch_up(stretch, latches_at(roots))
  @held is not none
}

inline fn Player.hold(edit self, hit: TimedHit, was_answered: Bool) {
  @held = hit
  if was_answered { @dice.rng = @dice.rng_before }
}

// Plays on until a turn has to be worked out, and returns that. Returns none at the end of play
// `last`, or of the game.
pub simd fn Player.play_until_fresh(edit self, hits: HitLog, last: Size) -> Fresh? {
  proved require @is_playing(hits)
  claim @is_playing(hits) and (result is not none or @game.plays >= min(last, hits.size()))

  if @repeat(hits, last, (_, _, _) => {}) { @work_out(hits) } else { none }
}

// Plays all the hits that are left.
pub fn Player.finish(edit self, hits: HitLog) {
  proved require @is_playing(hits)
  claim @game.history.hits() == hits.hits

  while @play_until_fresh(hits, hits.size()) is not none {}
}
