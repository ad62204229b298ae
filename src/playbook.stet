// Learns what each step of a trial does, by rehearsing it on the machine the first time it's
// needed.
//
// Each pose and hit has a tree of entries. An entry is the turn in which no more pulses are lost to
// their dice, and has a child for each pulse that still could be.
import ./baseball { Bases, Hit, Outs, Score }
import ./cabinet { Cabinet }
import ./hazards { Dice, Hazard, Layout }
import ./machine { Machine, Pose }
import ./peeks { Peeks, bits_seen, no_peeks }
import ./steps { Focus }
import ./trial { Tallies, Tally }
import ./wiring { Circuit, Latches, circuit_count }

// The last two digits of a number of runs. The hundreds reel never affects anything else.
pub type LastDigits = Int where 0 <= it < 100

// A sum of outcomes counts faults in this many low bits, and runs above them.
pub const fault_bits = 20

// An entry sees eight bytes of tape. If its turn has hazards beyond them, it's partial, and its
// last child goes on from there.
type Coverage = unlearned | partial | whole

pub type Shift = u8 where it < 64

pub data Entry {
  uses: Int = 0,
  children: u32 = 0,
  outcome: i32 = 0,  // the runs that the reels gain, and a fault if the scorebook disagrees
}

// The part of an entry that the next step has to wait for.
pub data Link {
  roots: u32 = 0,    // where those of the next pose begin, or 0 if the entry isn't whole
  advance: u16 = 0,  // bytes of tape
  shift: Shift = 0,  // the same in bits, up to the last in a word
  coverage: Coverage = :unlearned,
}

// Returns the child for the first of `struck`, which are those of its hazards that the tape has
// set.
pub inline fn Entry.child(self, hazards: u64, struck: u64) -> Size {
  @children + (hazards & (struck -% 1) & ~struck).count_ones()
}

// Roots come in pages, each with every ones digit, set of runners and hit, or lack of a hit. Most
// innings can't take the tens reel past 9, so they share pages that don't say what it shows.
data Page { tens: Size?, outs: Outs = 0, latches: Latches = 0 }

const hit_slots = 6
const digit_slots = 8 * hit_slots
const page_slots = 10 * digit_slots

// An inning starts on one of these. They come first, after an entry 0 that's never used.
const first_pages: List<Page> =
  List.filled_by(11, i => Page { tens: if i < 10 { i } else { none } })

// Says where the roots are. Each slot of a page has one for each thing that a peek can see, and a
// root's position is the sum of its page's, its digit's, its play's and what was seen.
pub data Index { peeks: Peeks }

fn Index.slot_size(self) -> Size {
  if @peeks == no_peeks { 1 } else { 4 }
}

fn Index.page_size(self) -> Size { page_slots * @slot_size() }

pub fn Index.inning_start(self, digits: LastDigits, watches_tens: Bool) -> u16 {
  page = if watches_tens { digits / 10 } else { 10 }
  u16(1 + page * @page_size() + @digit_offset(digits))
}

fn Index.digit_offset(self, runs: Size) -> Size { runs % 10 * digit_slots * @slot_size() }

pub fn Index.play_offset(self, bases: Bases, hit: Hit?) -> u8 {
  u8(
    (bases * hit_slots + (if hit is some(kind) { Int(kind) } else { hit_slots - 1 })) * @slot_size()
  )
}

data SmallTally { pulses: u8, missed: u8, overruns: u8 }

// What a whole entry's turn sent through each circuit.
data Lesson { entry: u32, by_circuit: [SmallTally; circuit_count] }

pub type Playbook {
  machine: Machine,
  layout: Layout,
  focus: Focus,
  index: Index,

  // An entry is spread over these three, so that more of what's urgent stays in the nearest cache.
  // Its hazards are the bits of tape that would make its turn go another way.
  pub readonly hazards: List<u64>,
  pub readonly links: List<Link>,
  pub entries: List<Entry>,

  pages: List<(Size, Page)>,  // with where each begins
  lessons: List<Lesson> = [],
}

// This keeps a turn's counts within a byte, and its tape within `reach`.
pub const most_lobes = 64

// How much tape a step can look at: two cells of eight bytes for each lobe and for five outs, and
// the rest of a word.
pub const reach = 16 * (most_lobes + 5) + 8

pub fn Playbook.new(
  take cabinet: Cabinet,
  take layout: Layout,
  focus: Focus,
  index: Index,
) -> Playbook {
  require cabinet.lobe_count() <= most_lobes

  size = index.page_size()
  count = 1 + first_pages.size * size
  Playbook {
    machine: Machine.new(cabinet, 0),
    layout,
    focus,
    index,
    entries: List.filled(count, Entry {}),
    links: List.filled(count, Link {}),
    hazards: List.filled(count, u64(0)),
    pages: List.filled_by(first_pages.size, i => (1 + i * size, first_pages[i])),
  }
}

pub fn Playbook.lesson_count(self) -> Size { @lessons.size }

fn Playbook.add_entries(edit self, count: Size) -> Size {
  @entries.grow_by(count, Entry {})
  @links.grow_by(count, Link {})
  @hazards.grow_by(count, 0)
  @entries.size - count
}

fn Playbook.start_of(edit self, page: Page) -> Size {
  for (start, known) in @pages {
    if known == page { return start }
  }

  start = @add_entries(@index.page_size())
  @pages.push((start, page))
  start
}

// How far down a tree an entry is. The tape's first `decided` bits led to it, and it sees the eight
// bytes from `window`.
data Depth { decided: Size = 0, window: Size = 0 }

// Returns the whole entry for a root and the tape that follows, and learns any that are on the way.
pub fn Playbook.look_up(edit self, root: Size, tape: [u8]) -> Size {
  var at = root, depth = Depth {}
  loop {
    if @links[at].coverage == :unlearned { @learn(at, root, tape, depth) }
    entry = @entries[at]
    struck = tape.load_le64(depth.window) & @hazards[at]
    if struck == 0 and @links[at].coverage == :whole { return at }

    at = entry.child(@hazards[at], struck)
    depth.decided = 8 * depth.window + min(struck.trailing_zeros() + 1, 64)
    if struck == 0 { depth.window += 8 }
  }
}

// What a rehearsal asked of the tape.
data Reads { hazards: u64 = 0, is_partial: Bool = false, advance: Size = 0 }

fn Playbook.learn(edit self, at: Size, root: Size, tape: [u8], depth: Depth) {
  (start, page) = @pages.last_where(((first, _)) => first <= root) else panic("a root is on a page")
  (slot, seen) = ((root - start) / @index.slot_size(), (root - start) % @index.slot_size())
  before = Score {
    runs: 10 * (page.tens else 0) + slot / digit_slots,
    bases: u8(slot % digit_slots / hit_slots),
    outs: page.outs,
  }

  @machine.set(Pose { score: before, latches: page.latches })
  var reads = Reads {}, book = before, tallies: Tallies = [Tally {}; circuit_count]
  if Hit.all.get(slot % hit_slots) is some(hit) {
    reads = @rehearse(hit, tape, depth, bits_seen(@index.peeks[Int(hit)], seen))
    book = before.after(hit)
    trial.count(@machine.events, edit tallies)
  }

  after = @machine.pose()
  gain = after.score.runs - before.runs
  next = if reads.is_partial { 0 } else { @roots_for(after, page.tens is not none) }
  children = @add_entries(reads.hazards.count_ones() + Int(reads.is_partial))
  @hazards[at] = reads.hazards
  @entries[at] = Entry {
    outcome: i32(gain * (1 << fault_bits) + Int(after.score != book)),
    children: u32(children),
  }

  @links[at] = Link {
    roots: u32(next),
    advance: u16(reads.advance),
    shift: u8(min(8 * reads.advance, 63)),
    coverage: if reads.is_partial { :partial } else { :whole },
  }

  var by_circuit = [SmallTally { pulses: 0, missed: 0, overruns: 0 }; circuit_count]
  for circuit, tally in tallies {
    by_circuit[circuit] = SmallTally {
      pulses: u8(tally.pulses),
      missed: u8(tally.missed),
      overruns: u8(tally.overruns),
    }
  }

  @lessons.push(Lesson { entry: u32(at), by_circuit })
}

// Plays a turn whose dice follow the tape as far as it's decided, and wherever a peek has `seen`
// a bit set. All the others are lucky.
fn Playbook.rehearse(edit self, hit: Hit, tape: [u8], depth: Depth, seen: u64) -> Reads {
  proved require @machine.is_at_rest()

  var reads = Reads {}
  _ = @machine.turn(hit, (cabinet, circuit, shut) => {
    cell = reads.advance
    reads.advance += @layout.bytes_for(Dice.of(cabinet, circuit))
    wear = cabinet.total_wear(circuit)
    hazard = Hazard.of(cabinet, circuit, shut) else return wear.least
    bit = 8 * cell + @layout.bit_for(hazard)
    if bit < depth.decided or (bit < 64 and (seen >> bit) & 1 == 1) {
      return if (tape[bit / 8] >> (bit % 8)) & 1 == 1 { wear.most } else { wear.least }
    }

    if cell < depth.window + 8 {
      reads.hazards |= u64(1) << (bit - 8 * depth.window)
    } else {
      reads.is_partial = true
    }

    wear.least
  })

  reads
}

// Leaves out whatever the steps don't follow on the cabinet.
fn Playbook.roots_for(edit self, pose: Pose, watches_tens: Bool) -> Size {
  tens: Size? = if watches_tens { pose.score.runs / 10 % 10 } else { none }
  outs = if @focus is :every_play { pose.score.outs } else { 0 }
  bases = if @focus is :scoring(_) { 0 } else { pose.score.bases }
  page = @start_of(Page { tens, outs, latches: pose.latches })
  page + @index.digit_offset(pose.score.runs) + @index.play_offset(bases, :single)
}

// Adds up the pulses of every turn that was used, and returns how many of those had a fault.
pub fn Playbook.add_uses(self, edit by_circuit: Tallies) -> Size {
  var faults: Size = 0
  for lesson in @lessons {
    entry = @entries[lesson.entry]
    faults += entry.uses * (entry.outcome & 1)
    for circuit, tally in lesson.by_circuit {
      by_circuit[circuit].pulses += entry.uses * tally.pulses
      by_circuit[circuit].missed += entry.uses * tally.missed
      by_circuit[circuit].overruns += entry.uses * tally.overruns
    }
  }

  faults
}
