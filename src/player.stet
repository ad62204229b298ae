// Plays a log of hits quickly, by repeating the turns that the machine has already made.
import random { Rng }
import ./baseball { Score }
import ./field { Fates }
import ./game { Game, Play, Stretch }
import ./hit_log { Bookmark, HitLog, TimedHit }
import ./machine { Pose }
import ./memory { Dice, Made, Memory, latches_at, roots_for }

// The turns that are remembered have no more events than this in all. Any turn that comes later is
// worked out each time.
const most_events = 1 << 18

pub type Player {
  pub readonly game: Game,
  dice: Dice,
  mark: Bookmark = Bookmark.new(),
  held: TimedHit? = none,  // a hit that was read, but has to be worked out
  memory: Memory,
}
  claim identical(@memory.cabinet, @game.machine.cabinet)

pub fn Player.new(take game: Game, rng: Rng, room: Size = most_events) -> Player {
  remembered = Memory.new(room, proof_only(game.machine.cabinet))
  Player { game, dice: Dice { rng, rng_before: rng }, memory: remembered }
}

// A play that the machine has just worked out, so that it has the events. If the turn is new and
// will be repeated, it has a number.
pub data Fresh { play: Play, number: Size? }

// Plays the next hit on the machine, if there is one.
pub fn Player.work_out(edit self, hits: HitLog) -> Fresh? {
  hit = try (@held.take() else hits.next(edit @mark))
  (before, fates) = (@game.machine.pose(), @game.machine.field.fates())
  play = @game.play(hit, edit @dice.rng)
  made = Made {
    before,
    hit: hit.hit,
    duration: play.rests_at - play.starts_at,
    fates: @game.machine.field.fates().since(fates),
  }

  Fresh { play, number: @memory.add(made, @game.machine) }
}

// Repeats turns up to the end of play `last`, unless one has to be worked out first. That's so if
// it's new, or the game has to note it as a miscount. Returns whether it stopped for that.
//
// `show` gets each play, its turn's number, and its details if it has any.
pub inline fn Player.repeat(
  edit self,
  hits: HitLog,
  last: Size,
  show: fn(Play, Size, [u32]),
) -> Bool {
  if @held is not none { return true }
  nodes = @memory.nodes[..]
  notes_reels = @game.first_wrong_reels is none
  notes_field = @game.first_miscount is none
  var mark = @mark, roots: Int = roots_for(@game.machine.pose())
  var runs = @game.machine.score().runs, book = @game.book, rests_at = @game.rests_at
  var came_home = 0, put_out = 0, left_on_base = 0
  end = min(last, hits.size())
  while mark.count < end {
    hit = hits.next(edit mark) else break
    root = roots + Int(hit.hit)
    var at = root
    if nodes[root].kind != :turn {
      at = @dice.answer(@memory, root, runs, @game.machine.cabinet)
      if nodes[at].kind != :turn {
        @hold(hit, true)
        break
      }
    }

    turn = nodes[at]
    shown = Score { runs: runs + turn.gain, bases: turn.bases, outs: turn.outs }
    earned = book.after(hit.hit)
    if notes_reels and (shown.runs != earned.runs or (notes_field and shown != earned)) {
      @hold(hit, at != root)
      break
    }

    (roots, runs, book) = (turn.roots, shown.runs, earned)
    starts_at = max(hit.at, rests_at)
    rests_at = starts_at + turn.duration
    came_home += turn.came_home
    put_out += turn.put_out
    left_on_base += turn.left_on_base
    play = Play { number: mark.count, hit, starts_at, rests_at, shown, earned }
    show(play, turn.number, @dice.details)
  }

  @mark = mark
  plays = mark.count - Int(@held is not none) - @game.plays
  fates = Fates { came_home, put_out, left_on_base }
  score = Score { runs, bases: u8(roots / 5 % 8), outs: roots / 40 % 3 }
  @game.catch_up(Stretch {
    plays,
    rests_at,
    book,
    pose: Pose { score, latches: latches_at(roots) },
    fates,
  })

  @held is not none
}

inline fn Player.hold(edit self, hit: TimedHit, was_answered: Bool) {
  @held = hit
  if was_answered { @dice.rng = @dice.rng_before }
}

// Plays on until a turn has to be worked out, and returns that. Returns none at the end of play
// `last`, or of the game.
pub simd fn Player.play_until_fresh(edit self, hits: HitLog, last: Size) -> Fresh? {
  if @repeat(hits, last, (_, _, _) => {}) { @work_out(hits) } else { none }
}

// Plays all the hits that are left.
pub fn Player.finish(edit self, hits: HitLog) {
  while @play_until_fresh(hits, hits.size()) is not none {}
}
