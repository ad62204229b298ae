// Chooses the two bits of tape that a judge peeks at before each step.
//
// A missed pulse comes at random, so a branch on it costs as much as five steps. But the bits that
// are peeked at just choose among the roots, which takes no branch.
import ./baseball { Hit, Score }
import ./batting { hit_count }
import ./cabinet { Cabinet }
import ./hazards { Dice, Hazard, Layout }
import ./machine { Machine, Pose }
import ./steps { Focus }

// For each hit, up to two bits of the word of tape where its turn begins.
pub type Peeks = [u64; hit_count]

pub const no_peeks: Peeks = [0; hit_count]

// Peeking slows every step a little. It pays if it catches this many missed pulses in each.
const break_even = 0.15

// Only the speed of a trial depends on this, so rough chances will do.
pub fn choose(cabinet: Cabinet, layout: Layout, focus: Focus) -> Peeks {
  if layout.hazards.is_empty() { return no_peeks }
  var machine = Machine.new(cabinet, 0), peeks = no_peeks, steps = 0.0, caught = 0.0
  for hit in Hit.all {
    var misses = [0.0; 64]
    for bases in 0..8 {
      before = Score { bases: u8(bases) }
      if not focus.follows(hit, before.after(hit).runs) { continue }
      weight = F64(batting.percent_of(hit)) / F64(1 << bases.count_ones())
      steps += weight
      machine.set(Pose { score: before })
      var cell = 0
      _ = machine.turn(hit, (own, circuit, shut) => {
        if cell < 8 and Hazard.of(own, circuit, shut) is some(hazard) {
          misses[8 * cell + layout.bit_for(hazard)] += weight * chance_of(hazard)
        }

        cell += layout.bytes_for(Dice.of(own, circuit))
        own.total_wear(circuit).least
      })
    }

    for _ in 0..2 {
      bit = misses.find_max_by(count => count) else break
      if misses[bit] == 0.0 { break }
      caught += replace(edit misses[bit], 0.0)
      peeks[Int(hit)] |= u64(1) << bit
    }
  }

  if caught > break_even * steps { peeks } else { no_peeks }
}

// Treats the sum of two dice as a triangle.
fn chance_of(hazard: Hazard) -> F64 {
  sums = hazard.dice.first + hazard.dice.second - 1
  share = F64(sums - 1 - hazard.spare) / F64(sums)
  if hazard.dice.second == 1 { return share }
  if share < 0.5 { 2.0 * share * share } else { 1.0 - 2.0 * (1.0 - share) * (1.0 - share) }
}

// Returns the bits that a peek found set. Bit 0 of `seen` is for the lower of the two.
pub fn bits_seen(peek: u64, seen: Size) -> u64 {
  higher = peek & (peek -% 1)
  (if seen & 1 != 0 { peek ^ higher } else { 0 }) | (if seen & 2 != 0 { higher } else { 0 })
}
