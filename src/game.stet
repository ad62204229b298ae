// Plays timed hits on the machine, and compares it with the scorebook whenever the motor rests.
import random { Rng }
import ./baseball { Score }
import ./cabinet { Cabinet }
import ./condition { is_good }
import ./field { Fates }
import ./history { History, Standing, Turn }
import ./hit_log { TimedHit }
import ./machine { Event, Machine, Pose }
import ./record
import ./wiring { Circuit, Latches }

// Times are in milliseconds from the start of the game.
pub data Play {
  number: Size,
  hit: TimedHit,
  starts_at: Size,
  rests_at: Size,
  shown: Score,
  earned: Score,
  latches: Latches,  // those that were still set when the motor rested
}

pub fn Play.still_set(self) -> List<Circuit> {
  Circuit.all.filter(latch => @latches & latch.bit() != 0)
}

pub data Miscount { play: Play, events: List<Event> }

pub type Game {
  pub readonly machine: Machine,
  pub readonly book: Score,
  pub readonly plays: Size = 0,
  pub readonly rests_at: Size = 0,
  pub readonly first_miscount: Miscount? = none,

  // This is later than the first miscount if that was of runners or outs.
  pub readonly first_wrong_reels: Play? = none,
  pub readonly history: ProofOnly<History>,
}
  // Between plays, every batter so far is on base, out or home.
  claim @machine.is_at_rest() and @machine.field.batters == @plays

  // Every play so far kept the rules, and they led to where the game is now.
  claim @history.is_true() and identical(@history.cabinet, @machine.cabinet)
  claim @history.standing()
    == Standing { plays: @plays, rests_at: @rests_at, book: @book, shown: @machine.score() }

  // No miscount goes unreported, and none is made up.
  claim match @first_miscount {
    none => @machine.score() == @book
    some(miscount) => miscount.play.shown != miscount.play.earned
  }

  // The ones that are reported are the first.
  claim match @first_miscount {
    none => @history.first_miscount() is none
    some(miscount) => @history.first_miscount()
      == Turn { play: miscount.play, events: miscount.events }
  }
  claim @first_wrong_reels == @history.first_wrong_reels()?.play

  // In good condition, the reels match the runs earned, and so do the runners and the outs.
  claim if is_good(@machine.cabinet) { @first_miscount is none and @machine.latches() == 0 }

pub fn Game.new(take cabinet: Cabinet, runs: Size) -> Game {
  claim result.has_just_begun(runs) and identical(result.machine.cabinet, old cabinet)

  book = Score { runs }
  machine = Machine.new(cabinet, runs)
  Game { history: proof_only(History { cabinet: machine.cabinet, opening: book }), machine, book }
}

// Begins another game on the same cabinet, which is far quicker than building its machine again.
pub fn Game.restart(edit self, runs: Size) {
  claim @has_just_begun(runs) and identical(@machine.cabinet, old @machine.cabinet)

  @book = Score { runs }
  @machine.set(Pose { score: @book })
  (@plays, @rests_at) = (0, 0)
  @first_miscount = none
  @first_wrong_reels = none
  @history = proof_only(History { cabinet: @machine.cabinet, opening: @book })
}

pub spec fn Game.has_just_begun(self, runs: Size) -> Bool {
  @history.turns == [] and @history.opening == Score { runs }
}

// A ball that's hit while the motor is turning waits in the trough for a turn of its own.
pub fn Game.play(edit self, hit: TimedHit, edit rng: Rng) -> Play {
  claim @plays == old @plays + 1
  claim @book == (old @book).after(hit.hit)
  claim result.shown == @machine.score() and result.earned == @book
  claim result.latches == @machine.latches()
  claim @machine.has_played(old @machine, hit.hit)
  claim result.starts_at == max(hit.at, old @rests_at) and result.rests_at == @rests_at
  claim result.hit == hit
    and result.rests_at == result.starts_at + record.duration_of(@machine.events, @machine.cabinet)
  claim identical(@history, (old @history).then(Turn { play: result, events: @machine.events }))

  // The first miscount is kept, whatever happens later.
  claim if old @first_miscount is some(first) {
    @first_miscount == first
  } else {
    @first_miscount is none or @first_miscount?.play == result
  }

  starts_at = max(hit.at, @rests_at)
  @rests_at = starts_at + @machine.play(hit.hit, edit rng)
  @book = @book.after(hit.hit)
  @plays += 1
  play = Play {
    number: @plays,
    hit,
    starts_at,
    rests_at: @rests_at,
    shown: @machine.score(),
    earned: @book,
    latches: @machine.pose().latches,
  }

  if @first_miscount is none and play.shown != play.earned {
    @first_miscount = Miscount { play, events: @machine.events }
  }

  if @first_wrong_reels is none and play.shown.runs != play.earned.runs {
    @first_wrong_reels = play
  }

  spec turn = Turn { play, events: @machine.events }

  // The history stays true because this turn follows from where it stood.
  prove turn.follows(@history.standing(), @history.cabinet)
  proof @history.goes_on(turn)
  @history = proof_only(@history.then(turn))
  play
}

// Some plays that were repeated from memory, and where they left things. `history` goes back to the
// start of the game.
pub data Stretch {
  plays: Size = 0,
  rests_at: Size,
  book: Score,
  shown: Score,
  fates: Fates = Fates { came_home: 0, put_out: 0, left_on_base: 0 },
  history: ProofOnly<History>,
}

pub inline fn Game.start_stretch(self) -> Stretch {
  claim @can_catch_up(result, @machine.latches()) and identical(result.history, @history)
  claim result.plays == 0 and result.shown == @machine.score()

  Stretch { rests_at: @rests_at, book: @book, shown: @machine.score(), history: @history }
}

// The stretch's plays carry on from the game's, and keep all the same rules. The first miscount and
// the first wrong reels aren't among them.
pub spec fn Game.can_catch_up(self, stretch: Stretch, latches: Int) -> Bool {
  later = stretch.history
  @history.is_start_of(later)
    and later.is_true()
    and later.standing() == Standing {
      plays: @plays + stretch.plays,
      rests_at: stretch.rests_at,
      book: stretch.book,
      shown: stretch.shown,
    }
    and later.first_miscount() == @history.first_miscount()
    and later.first_wrong_reels() == @history.first_wrong_reels()
    and @machine.field.bases.count_ones() + stretch.plays
      == stretch.shown.bases.count_ones() + stretch.fates.total()
    and (not is_good(@machine.cabinet) or latches == 0)
}

pub inline fn Stretch.add(edit self, play: Play, fates: Fates, events: ProofOnly<List<Event>>) {
  @plays += 1
  (@rests_at, @book, @shown) = (play.rests_at, play.earned, play.shown)
  @fates.came_home += fates.came_home
  @fates.put_out += fates.put_out
  @fates.left_on_base += fates.left_on_base
  @history = proof_only(@history.then(Turn { play, events }))
}

pub fn Game.catch_up(edit self, stretch: Stretch, latches: Latches) {
  proved require @can_catch_up(stretch, latches)
  claim identical(@history, stretch.history)

  @machine.catch_up(stretch.plays, stretch.fates, Pose { score: stretch.shown, latches })
  @plays += stretch.plays
  @book = stretch.book
  @rests_at = stretch.rests_at
  @history = stretch.history
}
