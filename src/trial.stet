// Tests a cabinet on many random innings. Before each, an attendant sets it to the true score, so
// every inning is judged by itself, and the reels still pass through all of their carries.
part trial_proof

import random { Rng }
import ./baseball { Hit, Score }
import ./batting { deal_inning, is_whole_inning }
import ./cabinet { Cabinet }
import ./condition { is_good }
import ./game { Game }
import ./history { History }
import ./hit_log { HitLog, TimedHit }
import ./machine { Event }
import ./record { misses, overruns, pulses }
import ./wiring { Circuit, circuit_count }

// An inning, with all that's needed to play it again. `wear` is the generator as the inning began.
pub data Inning {
  number: Size,
  reels: Size,
  hits: List<Hit>,
  wear: Rng,
  history: ProofOnly<History>,
}

// When a ball is hit never changes how it's counted, so only a replay needs times.
pub fn Inning.timed_hits(self) -> HitLog {
  var log = HitLog.new()
  for i, hit in @hits { log.push(TimedHit { at: 3000 * i, hit }) }
  log
}

pub data Tally { pulses: Size = 0, missed: Size = 0, overruns: Size = 0 }

fn Tally.add(edit self, other: Tally) {
  @pulses += other.pulses
  @missed += other.missed
  @overruns += other.overruns
}

pub fn Tally.subtract(edit self, part: Tally) {
  @pulses -= part.pulses
  @missed -= part.missed
  @overruns -= part.overruns
}

// Indexed by Circuit.
pub type Tallies = [Tally; circuit_count]

pub data Trial {
  innings: Size,
  plays: Size = 0,
  miscounted: Size = 0,
  runs_earned: Size = 0,
  runs_lost: Size = 0,
  runs_gained: Size = 0,
  by_circuit: Tallies = [Tally {}; circuit_count],
  first_miscounted: Inning? = none,

  // Every inning, for claims to read. A survey leaves this empty.
  played: ProofOnly<List<Inning>> = proof_only([]),
}

// The hits have their own generator, so one seed gives every cabinet the same innings.
pub fn batting_rng(seed: u64) -> Rng { random.stream(seed, 0) }
pub fn wear_rng(seed: u64) -> Rng { random.stream(seed, 1) }

// Plays every inning on the machine. survey.stet has a much faster way, for all but the most
// intricate cabinets.
pub fn run(cabinet: Cabinet, reels: Size, innings: Size, seed: u64) -> Trial {
  claim result.innings == innings and result.is_true(cabinet, 0, reels)
  claim result.names_a_real_miscount(cabinet, 0)

  play_leg(cabinet, Checkpoint.new(reels, seed), innings).trial
}

// Where a trial stands after some of its innings.
pub data Checkpoint { innings: Size, reels: Size, batting: Rng, wear: Rng }

pub fn Checkpoint.new(reels: Size, seed: u64) -> Checkpoint {
  Checkpoint { innings: 0, reels, batting: batting_rng(seed), wear: wear_rng(seed) }
}

// The results of some innings in a row, and where they leave the trial.
pub data Leg { trial: Trial, end: Checkpoint }

pub type Until = last_inning | first_miscount

// Plays up to this many more innings on the machine.
pub fn play_leg(
  cabinet: Cabinet,
  from: Checkpoint,
  innings: Size,
  until: Until = :last_inning,
) -> Leg {
  claim result.follows(from.innings, cabinet)
    and result.trial.is_true(cabinet, from.innings, from.reels)
  claim result.trial.innings <= innings
  claim result.trial.innings == innings
    or (until == :first_miscount and result.trial.miscounted > 0)

  var attendant = Attendant.new(cabinet, from)
  while attendant.trial.innings < innings {
    attendant.play_inning()
    if until == :first_miscount and attendant.trial.miscounted > 0 { break }
  }

  end = Checkpoint {
    innings: from.innings + attendant.trial.innings,
    reels: (from.reels + attendant.trial.runs_earned) % 1000,
    batting: attendant.batting,
    wear: attendant.wear,
  }

  Leg { trial: take attendant.trial, end }
}

// Returns the first that's miscounted, of this many more innings.
pub fn next_miscounted(cabinet: Cabinet, from: Checkpoint, innings: Size) -> Inning? {
  claim if result is some(inning) { inning.is_real_miscount(cabinet, from.innings + innings) }

  play_leg(cabinet, from, innings, until: :first_miscount).trial.first_miscounted
}

pub fn Leg.extend(edit self, next: Leg) {
  @trial.add(next.trial)
  @end = next.end
}

fn Trial.add(edit self, later: Trial) {
  @innings += later.innings
  @plays += later.plays
  @miscounted += later.miscounted
  @runs_earned += later.runs_earned
  @runs_lost += later.runs_lost
  @runs_gained += later.runs_gained
  for circuit, tally in later.by_circuit { @by_circuit[circuit].add(tally) }
  if @first_miscounted is none { @first_miscounted = later.first_miscounted }
}

// Plays each inning as a game of its own. `trial` has those since the checkpoint.
type Attendant {
  game: Game,
  from: Checkpoint,
  batting: Rng,
  wear: Rng,
  hits: List<Hit> = [],
  trial: Trial = Trial { innings: 0 },
}
  claim @trial.is_true(@game.machine.cabinet, @from.innings, @from.reels)
  claim (@trial.first_miscounted is none) == (@trial.miscounted == 0)
  claim if @trial.first_miscounted is some(inning) {
    inning.is_real_miscount(@game.machine.cabinet, @from.innings + @trial.innings)
  }

fn Attendant.new(take cabinet: Cabinet, from: Checkpoint) -> Attendant {
  Attendant { game: Game.new(cabinet, 0), from, batting: from.batting, wear: from.wear }
}

spec fn Attendant.has_come_from(self, cabinet: Cabinet, from: Checkpoint) -> Bool {
  identical(@game.machine.cabinet, cabinet) and identical(@from, from)
}

fn Attendant.play_inning(edit self) {
  claim @has_come_from(old @game.machine.cabinet, old @from)
  claim @trial.innings == old @trial.innings + 1

  (reels, wear) = ((@from.reels + @trial.runs_earned) % 1000, @wear)
  deal_inning(edit @hits, edit @batting)
  play_hits(edit @game, reels, @hits, edit @wear, edit @trial.by_circuit)
  @trial.innings += 1
  @trial.plays += @hits.size
  @trial.runs_earned += @game.book.runs - reels
  number: Size = @from.innings + @trial.innings
  spec inning = Inning { number, reels, hits: @hits, wear, history: @game.history }
  @trial.played = proof_only(@trial.played + [inning])
  if @game.first_miscount is none { return }

  surplus = @game.machine.score().runs - @game.book.runs
  if surplus < 0 { @trial.runs_lost -= surplus } else { @trial.runs_gained += surplus }
  @trial.miscounted += 1
  if @trial.first_miscounted is none {
    @trial.first_miscounted = Inning { number, reels, hits: @hits, wear, history: @game.history }
  }
}

fn play_hits(edit game: Game, reels: Size, hits: [Hit], edit wear: Rng, edit by_circuit: Tallies) {
  claim identical(game.machine.cabinet, old game.machine.cabinet)
  claim is_game_of(game.history, reels, hits)
  claim every circuit: Circuit {
    by_circuit[Int(circuit)].has_grown((old by_circuit)[Int(circuit)], game.history, circuit)
  }

  game.restart(reels)
  for i, hit in hits {
    invariant identical(game.machine.cabinet, old game.machine.cabinet)
    invariant is_game_of(game.history, reels, hits[..i])
    invariant every circuit: Circuit {
      by_circuit[Int(circuit)].has_grown((old by_circuit)[Int(circuit)], game.history, circuit)
    }

    _ = game.play(TimedHit { at: 0, hit }, edit wear)
    count(game.machine.events, edit by_circuit)
  }
}

pub fn count(events: [Event], edit by_circuit: Tallies) {
  claim every circuit: Circuit {
    by_circuit[Int(circuit)].has_added((old by_circuit)[Int(circuit)], events, circuit)
  }

  for event in events {
    match event.what {
      :pulled(pulse) => by_circuit[Int(pulse.circuit)].pulses += 1
      :missed(pulse, _) => {
        by_circuit[Int(pulse.circuit)].pulses += 1
        by_circuit[Int(pulse.circuit)].missed += 1
      }
      :overrun(circuit) => by_circuit[Int(circuit)].overruns += 1
      :runners_moved(_, _) | :out_counted(_) | :reel_turned(_, _) | :batter_out => {}
    }
  }
}
