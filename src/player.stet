// Plays a log of hits quickly, by repeating the turns that the machine has already made.
import random { Rng }
import ./baseball { Score }
import ./game { Game, Play, Stretch }
import ./history { Turn }
import ./hit_log { Bookmark, HitLog, TimedHit }
import ./memory { Answerer, Made, Memory, Source, latches_at, latches_of, roots_for, roots_of }

// The turns that are remembered have no more events than this in all. Any turn that comes later is
// worked out each time.
const most_events = 1 << 18

pub type Player {
  pub readonly game: Game,
  pub readonly timer: Size?,  // the last millisecond in which a ball may be hit
  answerer: Answerer,
  mark: Bookmark = Bookmark.new(),  // just after the hits that have been played
  memory: Memory,
}
  claim identical(@memory.cabinet, @game.machine.cabinet)

// The game's plays are the log's first hits, each once, in order and in time.
pub spec fn Player.is_playing(self, log: HitLog) -> Bool {
  @mark.is_in(log)
    and are_first_hits(log, @game.history.hits(), @mark.count)
    and @game.history.is_in_time(@timer)
}

pub spec fn Player.has_finished(self, log: HitLog) -> Bool {
  @game.history.is_whole_game(log.hits, @timer)
}

spec fn are_first_hits(log: HitLog, played: [TimedHit], count: Int) -> Bool {
  played.size == count and count <= log.hits.size and played == log.hits[..count]
}

pub fn Player.new(
  take game: Game,
  rng: Rng,
  timer: Size? = none,
  room: Size = most_events,
) -> Player {
  claim if (old game).plays == 0 {
    every log: HitLog { result.is_playing(log) }
  }

  claim identical(result.game, old game) and result.timer == timer

  remembered = Memory.new(room, proof_only(game.machine.cabinet))
  Player { game, timer, answerer: Answerer { rng, rng_before: rng }, memory: remembered }
}

inline fn Player.is_too_late(self, hit: TimedHit) -> Bool {
  @timer is some(runs_out_at) and hit.at > runs_out_at
}

// A play that the machine has just worked out, so that it has the events. If the turn is new and
// will be repeated, it has a number.
pub data Fresh { play: Play, number: Size? }

// Plays the next hit on the machine, if there is one and it came in time.
pub fn Player.work_out(edit self, hits: HitLog) -> Fresh? {
  proved require @is_playing(hits)
  claim @is_playing(hits) and (result is none) == (old self).has_finished(hits)
  claim result is not none or @has_finished(hits)
  claim @game.plays == old @game.plays + Int(result is not none)

  hit = try hits.next(edit @mark)
  if @is_too_late(hit) {
    // The hits that follow are no earlier, so they're too late as well.
    proof hits.is_in_order_from(@game.plays)
    hits.step_back(edit @mark)
    return none
  }

  (before, fates) = (@game.machine.pose(), @game.machine.field.fates())
  play = @game.play(hit, edit @answerer.rng)
  made = Made {
    before,
    hit: hit.hit,
    duration: play.rests_at - play.starts_at,
    fates: @game.machine.field.fates().since(fates),
  }

  Fresh { play, number: @memory.add(made, @game.machine) }
}

// Why a player stopped repeating turns.
pub type Halt =
  | reached_end        // It has made play `last`, or played the whole log.
  | needs_working_out  // The next turn is new, or the game has to note it as a miscount.
  | out_of_time        // The next hit is too late, so the game is over.

// Repeats turns from memory, as far as it can up to the end of play `last`.
//
// `show` gets each play, its turn's number, and its details if it has any.
pub inline fn Player.repeat(
  edit self,
  hits: HitLog,
  last: Size,
  show: fn(Play, Size, [u32]),
) -> Halt {
  proved require @is_playing(hits)
  claim @is_playing(hits)
  claim match result {
    :reached_end => @game.plays >= min(last, hits.size())
    :needs_working_out => not @has_finished(hits)
    :out_of_time => @has_finished(hits)
  }

  nodes = @memory.nodes[..]
  notes_reels = @game.first_wrong_reels is none
  notes_field = @game.first_miscount is none
  var mark = @mark, roots: Size = roots_for(@game.machine.pose()), stretch = @game.start_stretch()
  var halt = Halt.reached_end
  end = min(last, hits.size())
  while mark.count < end {
    invariant mark.is_in(hits)
    invariant are_first_hits(hits, stretch.history.hits(), mark.count)
    invariant stretch.history.is_in_time(@timer)
    invariant roots < memory.root_count and roots == roots_of(stretch.shown, latches_of(roots))
    invariant @game.can_catch_up(stretch, latches_of(roots))

    hit = hits.next(edit mark) else break
    if @is_too_late(hit) {
      proof hits.is_in_order_from(mark.count - 1)
      halt = :out_of_time
      break
    }

    root = roots + Int(hit.hit)
    var at = root
    if nodes[root].kind != :turn {
      at = @answerer.answer(@memory, root, stretch.shown.runs, @game.machine.cabinet)
      if nodes[at].kind != :turn {
        @answerer.rewind()
        halt = :needs_working_out
        break
      }
    }

    turn = nodes[at]
    shown = Score { runs: stretch.shown.runs + turn.gain, bases: turn.bases, outs: turn.outs }
    earned = stretch.book.after(hit.hit)
    if notes_reels and (shown.runs != earned.runs or (notes_field and shown != earned)) {
      if at != root { @answerer.rewind() }
      halt = :needs_working_out
      break
    }

    starts_at = max(hit.at, stretch.rests_at)
    rests_at = starts_at + turn.duration
    latches = latches_at(turn.roots)
    play = Play { number: mark.count, hit, starts_at, rests_at, shown, earned, latches }
    spec events = turn.events(@answerer.details, @memory.cabinet)
    proof @memory.recall(at, stretch.shown, latches_of(roots), hit.hit, @answerer.details, shown)
    prove Turn { play, events }.follows(stretch.history.standing(), stretch.history.cabinet)
    proof stretch.history.goes_on(Turn { play, events })
    proof if notes_field { @game.history.agrees_until_miscount() }
    stretch.add(play, turn.fates(), proof_only(events))
    roots = turn.roots
    show(play, turn.number, @answerer.details)
  }

  if halt != :reached_end { hits.step_back(edit mark) }  // That hit was read, but not played.
  @mark = mark
  @game.catch_up(stretch, latches_at(roots))
  halt
}

// Plays on until a turn has to be worked out, and returns that. Returns none at the end of play
// `last`, or of the game.
pub simd fn Player.play_until_fresh(edit self, hits: HitLog, last: Size) -> Fresh? {
  proved require @is_playing(hits)
  claim @is_playing(hits) and (result is not none or @game.plays >= last or @has_finished(hits))

  match @repeat(hits, last, (_, _, _) => {}) {
    :needs_working_out => @work_out(hits)
    :reached_end | :out_of_time => none
  }
}

// Plays all the hits that are left, or as many as the timer allows.
pub fn Player.finish(edit self, hits: HitLog) {
  proved require @is_playing(hits)
  claim @has_finished(hits)

  while @play_until_fresh(hits, hits.size()) is not none {}
}
