// Follows batches of a trial's steps through a playbook, and judges each inning. If the cabinet
// draws its wear, each step has to wait for the last to say how much tape it used, so this is the
// one part of a trial that can't be shared among cores.
import ./cabinet { Cabinet }
import ./focus
import ./hazards { Dice, Hazard, Layout }
import ./playbook { Entry, Playbook, Reading, fault_bits, reach }
import ./steps { Focus, Step }
import ./trial { Trial }
import ./wiring { Circuit }

// A Step, in the terms that the hot loop needs.
data Move {
  closing_hazards: u64 = 0,  // the bits of tape that would miss one of those outs
  opening_hazards: u64 = 0,
  kept: Int = 0,     // no bits if the inning is new, and otherwise all
  outcome: i32 = 0,  // takes away the runs that were earned
  closing_bytes: u8 = 0,
  opening_bytes: u8 = 0,
  play_offset: u8 = 0,
  runs: u8 = 0,
}

fn Move.new(step: Step, out_hazard: u64, out_bytes: Size) -> Move {
  Move {
    closing_hazards: repeated(out_hazard, step.closing_outs, out_bytes),
    opening_hazards: repeated(out_hazard, step.opening_outs, out_bytes),
    kept: if step.is_new_inning { 0 } else { -1 },
    outcome: i32(-step.runs * (1 << fault_bits)),
    closing_bytes: u8(step.closing_outs * out_bytes),
    opening_bytes: u8(step.opening_outs * out_bytes),
    play_offset: u8(playbook.play_offset(step.bases, step.hit)),
    runs: u8(step.runs),
  }
}

fn repeated(hazard: u64, times: Size, bytes_apart: Size) -> u64 {
  var all = u64(0)
  for i in 0..times { all |= hazard << (8 * i * bytes_apart) }
  all
}

const digit_offsets: List<u16> = List.filled_by(100, runs => u16(playbook.digit_offset(runs)))

// The steps that are followed between one look at the innings and the next.
const lap = 1024

// How far a batch has got.
data Place {
  step: Size = 0,
  cursor: Size = 0,  // in the tape
  book: Reading = 0,
  shown: Int = 0,  // the reels' last two digits
  roots: Int = 0,
  total: Int = 0,     // the sum of all the outcomes, with a fault for each missed out
  innings: Size = 0,  // those that have ended in this lap
}

// `faults` counts missed outs, and turns that disagreed with the scorebook.
data Verdicts { miscounted: Size = 0, faults: Size = 0, lost: Size = 0, gained: Size = 0 }

pub type Judge {
  playbook: Playbook,
  moves: [Move; 256],
  has_out_hazard: Bool,
  place: Place = Place {},
  verdicts: Verdicts = Verdicts {},

  // The total as each inning of a lap ended, after that of the last inning before them.
  totals: List<Int> = List.filled(lap + 2, 0),

  // With no draws, the cursor never leaves the start.
  tape: List<u8>,
  tape_before: Int,  // how much of the whole tape came before this piece
}

pub fn Judge.new(cabinet: Cabinet, layout: Layout, chosen: Focus, steps: [Step]) -> Judge {
  var out_hazard = u64(0)
  if chosen is :hits(_) and focus.only_shut_time(cabinet, :out) is some(shut) {
    if Hazard.of(cabinet, :out, shut) is some(hazard) { out_hazard = 1 << layout.bit_for(hazard) }
  }

  var moves = [Move {}; 256]
  out_bytes = layout.bytes_for(Dice.of(cabinet, :out))
  for code, step in steps { moves[code] = Move.new(step, out_hazard, out_bytes) }
  Judge {
    playbook: Playbook.new(cabinet, layout, chosen),
    moves,
    has_out_hazard: out_hazard != 0,
    tape: List.filled(if layout.dice.is_empty() { reach } else { 0 }, 0),
    tape_before: 0,
  }
}

pub fn Judge.miscounted(self) -> Size { @verdicts.miscounted }

pub fn Judge.entry_count(self) -> Size { @playbook.entries.size }

pub fn Judge.tape_used(self) -> Size { @tape_before + @place.cursor }

pub fn Judge.needs_tape(self) -> Bool { @place.cursor + reach > @tape.size }

// Goes on to the next piece of tape, and returns the old one. A piece starts with `reach` spare
// bytes, which take what's left of the one before it.
pub fn Judge.splice(edit self, take piece: List<u8>) -> List<u8> {
  require @needs_tape(), piece.size >= reach

  start = reach - (@tape.size - @place.cursor)
  var spliced = take piece
  spliced[start..reach].copy_from(@tape[@place.cursor..])
  @tape_before = @tape_used() - start
  @place.cursor = start
  replace(edit @tape, take spliced)
}

pub fn Judge.start_batch(edit self, reading: Reading) {
  @place = Place { cursor: @place.cursor, book: reading }
  @totals[0] = 0
}

// Goes on with a batch, and returns true at its end, or false if it needs more tape first.
pub fn Judge.follow(edit self, codes: [u8]) -> Bool {
  while @place.step < codes.size {
    if @needs_tape() { return false }
    lap_codes = codes[..min(@place.step + lap, codes.size)]
    while @sprint(lap_codes) is some(root) {
      at = @playbook.look_up(root, @place.shown, @tape[@place.cursor..])
      @place.finish_step(edit @playbook.entries[at])
      @place.shown = @place.shown.floor_mod(100)
    }

    ended = replace(edit @place.innings, 0)
    @verdicts.add(@totals[..=ended])
    @totals[0] = @totals[ended]
  }

  true
}

// Follows steps until they or the tape run out. If the playbook has to look one up the slow way, it
// stops with that step begun, and returns its root.
simd fn Judge.sprint(edit self, codes: [u8]) -> Size? {
  if @has_out_hazard { @sprint_with(codes, true) } else { @sprint_with(codes, false) }
}

inline fn Judge.sprint_with(edit self, codes: [u8], has_out_hazard: Bool) -> Size? {
  edit entries = @playbook.entries[..]
  edit totals = @totals[1..lap + 2]
  tape = @tape[..]
  offsets = digit_offsets[..100]
  last_cursor = tape.size - reach
  var place = @place, stuck: Size? = none
  while place.step < codes.size and place.cursor <= last_cursor {
    // Whether an inning ends is a toss-up, so masks do the work of a branch.
    move = @moves[codes[place.step]]
    if has_out_hazard {
      place.total += (tape.load_le64(place.cursor) & move.closing_hazards).count_ones()
    }

    place.cursor += move.closing_bytes
    totals[place.innings] = place.total
    place.innings += 1 + move.kept
    if has_out_hazard {
      place.total += (tape.load_le64(place.cursor) & move.opening_hazards).count_ones()
    }

    place.cursor += move.opening_bytes
    place.total += move.outcome
    place.shown = (place.shown & move.kept) | (place.book & ~move.kept)
    root = (place.roots & move.kept) + ((Int(offsets[place.book]) & ~move.kept) + move.play_offset)
    book = place.book + move.runs
    place.book = if book < 100 { book } else { book - 100 }

    window = tape.load_le64(place.cursor)
    var at = root
    while window & entries[at].hazards != 0 { at = entries[at].child(window & entries[at].hazards) }
    if place.shown >= entries[at].limit {
      stuck = root
      break
    }

    place.finish_step(edit entries[at])
  }

  @place = place
  stuck
}

inline fn Place.finish_step(edit self, edit entry: Entry) {
  entry.uses += 1
  @cursor += entry.advance
  @total += entry.outcome
  @shown += entry.outcome >> fault_bits
  @roots = entry.next
  @step += 1
}

// An inning is miscounted just if it has a fault, since its first comes from a true score.
simd fn Verdicts.add(edit self, totals: [Int]) {
  var miscounted = 0, faults = 0, lost = 0, gained = 0
  for i in 1..totals.size {
    outcome = totals[i] - totals[i - 1]
    (surplus, own_faults) = (outcome >> fault_bits, outcome & ((1 << fault_bits) - 1))
    miscounted += Int(own_faults != 0)
    faults += own_faults
    lost += max(-surplus, 0)
    gained += max(surplus, 0)
  }

  self = Verdicts {
    miscounted: @miscounted + miscounted,
    faults: @faults + faults,
    lost: @lost + lost,
    gained: @gained + gained,
  }
}

// Adds what the judge has seen to a trial. The wheels' pulses are only those of steps.
pub fn Judge.report(self, edit results: Trial) {
  results.miscounted += @verdicts.miscounted
  results.runs_lost += @verdicts.lost
  results.runs_gained += @verdicts.gained
  faulty_turns = @playbook.add_uses(edit results.by_circuit)
  results.by_circuit[Int(Circuit.out)].missed += @verdicts.faults - faulty_turns
}
