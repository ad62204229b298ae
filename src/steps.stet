// Boils a trial's plays down to steps, which are the plays that have to be followed on the cabinet.
// That needs only the scorebook, so it can be done for many innings at once.
import ./baseball { Bases, Hit, Outs, Score }
import ./batting { hit_count }

// Which plays are steps.
pub type Focus =
  | every_play

  // An out only turns the out wheel. If it draws wear, each step says how many outs came before it,
  // up to a limit of 3 or more. Otherwise the limit is 0.
  | hits(most_outs: Size)

  // The wheels never slip. A carry can still be waiting for up to `linger` turns after a run.
  | scoring(linger: Size)

// Returns whether a play that earns these runs is always a step.
pub fn Focus.follows(self, hit: Hit, runs: Size) -> Bool {
  match self {
    :every_play => true
    :hits(_) => hit != :out
    :scoring(_) => runs > 0
  }
}

// A step's outs come before its hit. Those that are `closing` are the last of the inning before.
pub data Step {
  closing_outs: Size,
  is_new_inning: Bool,
  opening_outs: Size = 0,
  bases: Bases = 0,  // the scorebook's if the focus is on scoring, and otherwise 0
  hit: Hit? = none,
  runs: Size = 0,
}

// The scorebook's field, and what has happened since the latest step.
data Pending {
  bases: Bases = 0,
  outs: Outs = 0,
  closing_outs: Size = 0,
  is_new_inning: Bool = true,
  opening_outs: Size = 0,
  linger: Size = 0,
}

fn Pending.closing_step(self) -> Step { Step { closing_outs: @closing_outs, is_new_inning: true } }

fn Pending.add(edit self, hit: Hit, focus: Focus) -> Step? {
  book = Score { bases: @bases, outs: @outs }.after(hit)
  is_step = focus.follows(hit, book.runs) or @linger > 0
  var step: Step? = none
  if is_step {
    step = Step {
      closing_outs: replace(edit @closing_outs, 0),
      is_new_inning: replace(edit @is_new_inning, false),
      opening_outs: replace(edit @opening_outs, 0),
      bases: if focus is :scoring(_) { @bases } else { 0 },
      hit,
      runs: book.runs,
    }
  } else if focus is :hits(most) and most > 0 {
    @opening_outs += 1
  }

  // If a hit doesn't come soon enough to close the inning before, that gets a step of its own.
  is_third_out = hit == :out and book.outs == 0
  is_full = focus is :hits(most) and @closing_outs + @opening_outs > most
  if @closing_outs > 0 and (is_third_out or is_full) {
    step = @closing_step()
    @closing_outs = 0
  }

  if is_third_out {
    self = Pending { closing_outs: @opening_outs }
  } else {
    (@bases, @outs) = (book.bases, book.outs)
    @linger = if book.runs > 0 and focus is :scoring(turns) { turns } else { max(@linger - 1, 0) }
  }

  step
}

// What one or three plays add. `codes` has a byte for each step, and `next` is a Pending's number.
data Stride { codes: u32, next: u16, count: u8, runs: u8 }

const triple_count = hit_count * hit_count * hit_count

// Pending.add as tables. A step's code is its position in `steps`.
pub type Digest {
  pub readonly steps: List<Step> = [],
  closing_codes: List<u8> = [],
  singles: List<Stride> = [],

  // Here `next` is multiplied by triple_count.
  triples: List<Stride> = [],
}

pub fn Digest.new(focus: Focus) -> Digest {
  var digest = Digest {}, states: List<Pending> = [Pending {}]
  while digest.closing_codes.size < states.size {
    state = states[digest.closing_codes.size]
    digest.closing_codes.push(u8(place_of(state.closing_step(), edit digest.steps)))
    for hit in Hit.all {
      var after = copy state
      step = after.add(hit, focus)
      digest.singles.push(Stride {
        codes: if step is some(made) { u32(place_of(made, edit digest.steps)) } else { 0 },
        next: u16(place_of(after, edit states)),
        count: u8(step is not none),
        runs: u8(step?.runs else 0),
      })
    }
  }

  digest.triples = List.filled_by(states.size * triple_count, at => digest.triple(at))
  digest
}

// Adds the item if it's new.
fn place_of<T: Equal + Copy>(item: T, edit items: List<T>) -> Size {
  from item

  if items.find(item) is some(place) { return place }
  items.push(item)
  items.size - 1
}

fn Digest.triple(self, at: Size) -> Stride {
  var all = Stride { codes: 0, next: u16(at / triple_count), count: 0, runs: 0 }
  for hit in [at / 25 % 5, at / 5 % 5, at % 5] {
    one = @singles[all.next * hit_count + hit]
    all = Stride {
      codes: all.codes | (one.codes << (8 * all.count)),
      next: one.next,
      count: all.count + one.count,
      runs: all.runs + one.runs,
    }
  }

  Stride { ..all, next: all.next * triple_count }
}

// Whole innings, boiled down.
pub data Digested { step_count: Size, runs: Size }

// Writes the steps of some whole innings at the start of `codes`. The last step closes the last
// inning. Each play is its position in Hit.
pub fn Digest.boil(self, plays: [u8], edit codes: [u8]) -> Digested {
  require codes.size > plays.size

  triples = @triples[..]
  var at: Size = 0, count: Size = 0, runs: Size = 0, row: u16 = 0
  while at + 4 <= plays.size {
    // The product's third byte is the three plays as a number in base 5.
    three = u8.wrap((plays.load_le32(at) *% 0x19_05_01) >> 16)
    stride = triples[Int(row) + three]
    codes.store_le32(count, stride.codes)
    count += stride.count
    runs += stride.runs
    row = stride.next
    at += 3
  }

  var state: Size = row / triple_count
  for play in plays[at..] {
    stride = @singles[state * hit_count + play]
    codes[count] = u8(stride.codes)
    count += stride.count
    runs += stride.runs
    state = stride.next
  }

  codes[count] = @closing_codes[state]
  Digested { step_count: count + 1, runs }
}
