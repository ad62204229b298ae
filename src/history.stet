// Every play of a game so far, whether it was worked out or repeated. Only claims use this, so the
// program doesn't really keep it.
import ./baseball { Score }
import ./cabinet { Cabinet }
import ./game { Play }
import ./hit_log { TimedHit }
import ./machine { Event }
import ./record { duration_of, is_true_turn }

pub spec data Turn { play: Play, events: List<Event> }

// The scorebook and the cabinet both start at `opening`.
pub spec data History { cabinet: Cabinet, opening: Score, turns: List<Turn> = [] }

// Where a game stands between plays.
pub spec data Standing { plays: Int, rests_at: Int, book: Score, shown: Score }

pub spec fn History.after(self, plays: Int) -> Standing {
  if not (0 < plays <= @turns.size) {
    return Standing { plays: 0, rests_at: 0, book: @opening, shown: @opening }
  }

  play = @turns[plays - 1].play
  Standing { plays, rests_at: play.rests_at, book: play.earned, shown: play.shown }
}

pub spec fn History.standing(self) -> Standing { @after(@turns.size) }

// A ball that's hit while the motor is turning waits for a whole turn of its own. The scorebook
// follows the rules of the game, and the cabinet follows its pulses.
pub spec fn Turn.follows(self, before: Standing, cabinet: Cabinet) -> Bool {
  opaque

  @play.number == before.plays + 1
    and @play.starts_at == max(@play.hit.at, before.rests_at)
    and @play.rests_at == @play.starts_at + duration_of(@events, cabinet)
    and before.book.leads_to(@play.hit.hit, @play.earned)
    and is_true_turn(cabinet, before.shown, @play.hit.hit, @events, @play.shown)
}

pub spec fn History.is_true(self) -> Bool {
  opaque

  every i in 0..@turns.size { @turns[i].follows(@after(i), @cabinet) }
}

pub spec fn History.then(self, turn: Turn) -> History { History { ..self, turns: @turns + [turn] } }

pub spec fn History.is_start_of(self, later: History) -> Bool {
  identical(@cabinet, later.cabinet)
    and @opening == later.opening
    and @turns.is_prefix_of(later.turns)
}

pub spec fn History.hits(self) -> [TimedHit] { @turns.map(turn => turn.play.hit) }

// Only the hit's own time counts, however long it has to wait for the motor.
spec fn beats_timer(hit: TimedHit, timer: Size?) -> Bool {
  runs_out_at = timer else return true
  hit.at <= runs_out_at
}

// No ball that was played was hit after the timer ran out.
pub spec fn History.is_in_time(self, timer: Size?) -> Bool {
  every turn in @turns { beats_timer(turn.play.hit, timer) }
}

// The plays are just those of these hits that came in time, each once and in order.
pub spec fn History.is_whole_game(self, hits: [TimedHit], timer: Size?) -> Bool {
  @hits().is_prefix_of(hits)
    and every i in 0..hits.size { (i < @turns.size) == beats_timer(hits[i], timer) }
}

pub spec fn History.first_miscount(self) -> Turn? {
  @turns.first_where(turn => turn.play.shown != turn.play.earned)
}

pub spec fn History.first_wrong_reels(self) -> Turn? {
  @turns.first_where(turn => turn.play.shown.runs != turn.play.earned.runs)
}

pub proof fn History.goes_on(self, turn: Turn) {
  require @is_true() and turn.follows(@standing(), @cabinet)

  spec later = @then(turn)
  spec play = turn.play
  claim later.is_true() and later.hits() == @hits() + [play.hit]
  claim later.first_miscount()
    == if @first_miscount() is none and play.shown != play.earned {
      turn
    } else {
      @first_miscount()
    }

  claim later.first_wrong_reels()
    == if @first_wrong_reels() is none and play.shown.runs != play.earned.runs {
      turn
    } else {
      @first_wrong_reels()
    }
}

// With no miscount so far, the cabinet shows what the scorebook does.
pub proof fn History.agrees_until_miscount(self) {
  require @first_miscount() is none
  claim @standing().shown == @standing().book and @first_wrong_reels() is none
}
