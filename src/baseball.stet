// The rules of the game, as a scorekeeper would apply them with a pencil. This says what the
// cabinet should show, and knows nothing of how the cabinet works.

// Every runner advances as many bases as the batter does.
pub table Hit | bases: Int | title: Str {
  single      | 1          | "single"
  double      | 2          | "double"
  triple      | 3          | "triple"
  homer       | 4          | "home run"
  out         | 0          | "out"
}

// Bit 0 is a runner on first, bit 1 on second and bit 2 on third.
pub type Bases = u8 where it < 8
pub type Outs = Int where 0 <= it < 3

pub data Score { runs: Size = 0, bases: Bases = 0, outs: Outs = 0 }

pub fn has_runner(bases: Bases, base: Int) -> Bool {
  require 1 <= base <= 3

  (bases >> (base - 1)) & 1 == 1
}

// Whether someone starts a play on this base, where 0 is the plate.
spec fn stood_on(bases: Bases, base: Int) -> Bool {
  base == 0
    or (base == 1 and bases % 2 == 1)
    or (base == 2 and bases / 2 % 2 == 1)
    or (base == 3 and bases >= 4)
}

// Who is on base once the batter and every runner have gone this many bases further.
pub spec fn bases_after(bases: Bases, steps: Int) -> Int {
  Int(stood_on(bases, 1 - steps))
    + 2 * Int(stood_on(bases, 2 - steps))
    + 4 * Int(stood_on(bases, 3 - steps))
}

// How many of them are then home.
pub spec fn home_after(bases: Bases, steps: Int) -> Int {
  Int(steps >= 1 and stood_on(bases, 3))
    + Int(steps >= 2 and stood_on(bases, 2))
    + Int(steps >= 3 and stood_on(bases, 1))
    + Int(steps >= 4)
}

// The rules of the game, as other claims use them.
pub spec fn Score.leads_to(self, hit: Hit, next: Score) -> Bool {
  if hit == :out {
    next.runs == @runs
      and next.outs == (@outs + 1) % 3
      and next.bases == if @outs == 2 { 0 } else { @bases }
  } else {
    next.runs == @runs + home_after(@bases, hit.bases)
      and next.outs == @outs
      and next.bases == bases_after(@bases, hit.bases)
  }
}

// Returns the score after one more play. The third out clears the bases for the next inning.
pub inline fn Score.after(self, hit: Hit) -> Score {
  claim @leads_to(hit, result)

  // A hit adds one player, who is either on base or among the runs, and an out earns nothing.
  claim if hit != :out {
    result.runs + result.bases.count_ones() == @runs + @bases.count_ones() + 1
  }

  claim if hit == :out { result.runs == @runs }
  claim @runs <= result.runs <= @runs + hit.bases

  claim same as Score.plain_after

  // The hits come at random, so looking the answer up is far quicker than branching on them.
  next = plays[(@outs * 8 + @bases) * 5 + Int(hit)]
  Score { ..next, runs: @runs + next.runs }
}

const plays: List<Score> = List.filled_by(3 * 8 * 5, i => {
  Score { bases: u8(i / 5 % 8), outs: i / 40 }.plain_after(Hit.all[i % 5])
})

fn Score.plain_after(self, hit: Hit) -> Score {
  if hit == :out {
    return if @outs == 2 { Score { runs: @runs } } else { Score { ..self, outs: @outs + 1 } }
  }

  var next = Score { ..self, bases: 0 }
  next.place_runner(hit.bases)
  if has_runner(@bases, 1) { next.place_runner(1 + hit.bases) }
  if has_runner(@bases, 2) { next.place_runner(2 + hit.bases) }
  if has_runner(@bases, 3) { next.place_runner(3 + hit.bases) }
  next
}

// Any base past third is home.
fn Score.place_runner(edit self, base: Int) {
  require base >= 1

  if base > 3 { @runs += 1 } else { @bases |= u8(1) << (base - 1) }
}
