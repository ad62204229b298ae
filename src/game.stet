// Plays timed hits on the machine, and compares it with the scorebook whenever the motor rests.
import random { Rng }
import ./baseball { Score }
import ./cabinet { Cabinet }
import ./field { Fates }
import ./hit_log { TimedHit }
import ./machine { Event, Machine, Pose }

// Times are in milliseconds from the start of the game.
pub data Play {
  number: Size,
  hit: TimedHit,
  starts_at: Size,
  rests_at: Size,
  shown: Score,
  earned: Score,
}

pub data Miscount { play: Play, events: List<Event> }

pub type Game {
  pub readonly machine: Machine,
  pub readonly book: Score,
  pub readonly plays: Size = 0,
  pub readonly rests_at: Size = 0,
  pub readonly first_miscount: Miscount? = none,

  // This is later than the first miscount if that was of runners or outs.
  pub readonly first_wrong_reels: Play? = none,
}
  // Between plays, every batter so far is on base, out or home.
  claim @machine.is_at_rest() and @machine.field.batters == @plays

  // No miscount goes unreported, and none is made up.
  claim match @first_miscount {
    none => @machine.score() == @book
    some(miscount) => miscount.play.shown != miscount.play.earned
  }

pub fn Game.new(take cabinet: Cabinet, runs: Size) -> Game {
  Game { machine: Machine.new(cabinet, runs), book: Score { runs } }
}

// A ball that's hit while the motor is turning waits in the trough for a turn of its own.
pub fn Game.play(edit self, hit: TimedHit, edit rng: Rng) -> Play {
  claim @plays == old @plays + 1
  claim @book == (old @book).after(hit.hit)
  claim result.shown == @machine.score() and result.earned == @book
  claim @machine.has_played(old @machine, hit.hit)
  claim result.starts_at == max(hit.at, old @rests_at) and result.rests_at == @rests_at

  // The first miscount is kept, whatever happens later.
  claim if old @first_miscount is some(first) {
    @first_miscount == first
  } else {
    @first_miscount is none or @first_miscount?.play == result
  }

  starts_at = max(hit.at, @rests_at)
  @rests_at = starts_at + @machine.play(hit.hit, edit rng)
  @book = @book.after(hit.hit)
  @plays += 1
  play = Play {
    number: @plays,
    hit,
    starts_at,
    rests_at: @rests_at,
    shown: @machine.score(),
    earned: @book,
  }

  if @first_miscount is none and play.shown != play.earned {
    @first_miscount = Miscount { play, events: @machine.events }
  }

  if @first_wrong_reels is none and play.shown.runs != play.earned.runs {
    @first_wrong_reels = play
  }

  play
}

// Some plays that were repeated from memory, and where they left things.
pub data Stretch { plays: Size, rests_at: Size, book: Score, pose: Pose, fates: Fates }

// The first miscount and the first wrong reels can't be among those plays.
pub fn Game.catch_up(edit self, stretch: Stretch) {
  require @first_miscount is not none or stretch.pose.score == stretch.book

  @machine.catch_up(stretch.plays, stretch.fates, stretch.pose)
  @plays += stretch.plays
  @book = stretch.book
  @rests_at = stretch.rests_at
}
