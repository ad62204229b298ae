// Tests a cabinet on many random innings. Before each, an attendant sets it to the true score, so
// every inning is judged by itself, and the reels still pass through all of their carries.
import random { Rng }
import ./baseball { Hit, Score }
import ./batting { deal_inning }
import ./cabinet { Cabinet }
import ./hit_log { HitLog, TimedHit }
import ./machine { Event, Machine, Pose }
import ./wiring { circuit_count }

// An inning, with all that's needed to play it again. `wear` is the generator as the inning began.
pub data Inning { number: Size, reels: Size, hits: List<Hit>, wear: Rng }

// When a ball is hit never changes how it's counted, so only a replay needs times.
pub fn Inning.timed_hits(self) -> HitLog {
  var log = HitLog.new()
  for i, hit in @hits { log.push(TimedHit { at: 3000 * i, hit }) }
  log
}

pub data Tally { pulses: Size = 0, missed: Size = 0, overruns: Size = 0 }

// Indexed by Circuit.
pub type Tallies = [Tally; circuit_count]

pub data Trial {
  innings: Size,
  plays: Size = 0,
  miscounted: Size = 0,
  runs_earned: Size = 0,
  runs_lost: Size = 0,
  runs_gained: Size = 0,
  by_circuit: Tallies = [Tally {}; circuit_count],
  first_miscounted: Inning? = none,
}

// The hits have their own generator, so one seed gives every cabinet the same innings.
pub fn batting_rng(seed: u64) -> Rng { random.stream(seed, 0) }
pub fn wear_rng(seed: u64) -> Rng { random.stream(seed, 1) }

// Plays every inning on the machine. survey.stet has a much faster way, for all but the most
// intricate cabinets.
pub fn run(take cabinet: Cabinet, reels: Size, innings: Size, seed: u64) -> Trial {
  var batting = batting_rng(seed), wear = wear_rng(seed)
  var trial = Trial { innings }, machine = Machine.new(cabinet, reels), hits = List<Hit>()
  for number in 1..=innings {
    start = (reels + trial.runs_earned) % 1000
    wear_at_start = wear
    machine.set(Pose { score: Score { runs: start } })
    deal_inning(edit hits, edit batting)
    var book = Score { runs: start }, is_miscounted = false
    for hit in hits {
      _ = machine.play(hit, edit wear)
      book = book.after(hit)
      if machine.score() != book { is_miscounted = true }
      count(machine.events, edit trial.by_circuit)
    }

    trial.plays += hits.size
    trial.runs_earned += book.runs - start
    if not is_miscounted { continue }

    surplus = machine.score().runs - book.runs
    if surplus < 0 { trial.runs_lost -= surplus } else { trial.runs_gained += surplus }
    trial.miscounted += 1
    if trial.first_miscounted is none {
      trial.first_miscounted = Inning { number, reels: start, hits, wear: wear_at_start }
    }
  }

  trial
}

// Where a trial stands after some of its innings.
pub data Checkpoint { innings: Size, reels: Size, batting: Rng, wear: Rng }

// Plays on until an inning is miscounted, which the caller knows that one will be.
pub fn next_miscounted(take cabinet: Cabinet, from: Checkpoint) -> Inning {
  var at = copy from, machine = Machine.new(cabinet, 0), hits = List<Hit>()
  loop {
    var book = Score { runs: at.reels }
    wear_at_start = at.wear
    machine.set(Pose { score: book })
    deal_inning(edit hits, edit at.batting)
    at.innings += 1
    for hit in hits {
      _ = machine.play(hit, edit at.wear)
      book = book.after(hit)
      if machine.score() != book {
        return Inning { number: at.innings, reels: at.reels, hits, wear: wear_at_start }
      }
    }

    at.reels = book.runs % 1000
  }
}

pub fn count(events: [Event], edit by_circuit: Tallies) {
  for event in events {
    match event.what {
      :pulled(pulse) => by_circuit[Int(pulse.circuit)].pulses += 1
      :missed(pulse, _) => {
        by_circuit[Int(pulse.circuit)].pulses += 1
        by_circuit[Int(pulse.circuit)].missed += 1
      }
      :overrun(circuit) => by_circuit[Int(circuit)].overruns += 1
      :runners_moved(_, _) | :out_counted(_) | :reel_turned(_, _) | :batter_out => {}
    }
  }
}
