// Follows batches of a trial's steps through a playbook, and judges each inning. If the cabinet
// draws its wear, each step has to wait for the last to say how much tape it used, so this is the
// one part of a trial that can't be shared among cores.
import ./cabinet { Cabinet }
import ./cues { Cue, lap }
import ./focus
import ./hazards { Dice, Hazard, Layout }
import ./peeks { Peeks, bits_seen, no_peeks }
import ./playbook { Index, Playbook, Shift, fault_bits, reach }
import ./steps { Focus, Step }
import ./trial { Tallies, Tally }
import ./wiring { Circuit, circuit_count }

// A Step, in the terms that the hot loop needs.
data Move {
  closing_hazards: u64 = 0,  // the bits of tape that would miss one of those outs
  opening_hazards: u64 = 0,

  // A word of tape that's shifted and masked by each pair has one of the peek's bits in each byte.
  low_mask: u64 = 0,
  high_mask: u64 = 0,
  low_shift: Int where 0 <= it < 64 = 0,
  high_shift: Int where 0 <= it < 64 = 0,

  outcome: i32 = 0,  // takes away the runs that were earned
  kept: u32 = 0,     // no bits if the inning is new, and otherwise all
  out_bytes: Int where 0 <= it < 256 = 0,
}

fn Move.new(step: Step, out_hazard: u64, out_bytes: Size, all_peeks: Peeks) -> Move {
  outs = step.closing_outs + step.opening_outs
  closing_hazards = repeated(out_hazard, step.closing_outs, out_bytes)
  peek = if step.hit is some(hit) { all_peeks[Int(hit)] } else { 0 }
  (low, high) = (bits_seen(peek, 1), bits_seen(peek, 2))
  Move {
    closing_hazards,
    opening_hazards: repeated(out_hazard, outs, out_bytes) ^ closing_hazards,
    low_mask: if low == 0 { 0 } else { repeated(1, 8, 1) },
    high_mask: if high == 0 { 0 } else { repeated(2, 8, 1) },
    low_shift: if low == 0 { 0 } else { low.trailing_zeros() },
    high_shift: if high == 0 { 0 } else { high.trailing_zeros() - 1 },
    outcome: i32(-step.runs * (1 << fault_bits)),
    kept: if step.is_new_inning { 0 } else { u32.max_value() },
    out_bytes: outs * out_bytes,
  }
}

fn repeated(hazard: u64, times: Size, bytes_apart: Size) -> u64 {
  var all = u64(0)
  for i in 0..times { all |= hazard << (8 * i * bytes_apart) }
  all
}

// How far a batch has got.
data Position {
  step: Size = 0,
  cursor: Size = 0,  // in the tape
  roots: u32 = 0,
  total: Int = 0,  // the sum of all the outcomes, with a fault for each missed out
}

const fault_mask = (1 << fault_bits) - 1

// `faults` counts missed outs, and turns that disagreed with the scorebook.
data Verdicts { miscounted: Size = 0, faults: Size = 0, lost: Size = 0, gained: Size = 0 }

pub type Judge {
  playbook: Playbook,
  moves: [Move; 256],
  has_out_hazard: Bool,
  has_peeks: Bool,
  position: Position = Position {},
  verdicts: Verdicts = Verdicts {},

  // The total as each inning of a lap ended, after that of the last inning before them.
  totals: [Int; lap + 9] = [0; lap + 9],

  // With no draws, the cursor never leaves the start.
  tape: List<u8>,
  tape_before: Int,  // how much of the whole tape came before this piece
}

pub fn Judge.new(
  cabinet: Cabinet,
  layout: Layout,
  chosen: Focus,
  steps: [Step],
  index: Index,
) -> Judge {
  var out_hazard = u64(0)
  if chosen is :hits(_) and focus.only_shut_time(cabinet, :out) is some(shut) {
    if Hazard.of(cabinet, :out, shut) is some(hazard) { out_hazard = 1 << layout.bit_for(hazard) }
  }

  var moves = [Move {}; 256]
  out_bytes = layout.bytes_for(Dice.of(cabinet, :out))
  for code, step in steps {
    moves[code] = Move.new(step, out_hazard, out_bytes, index.peeks)
  }

  Judge {
    playbook: Playbook.new(cabinet, layout, chosen, index),
    moves,
    has_out_hazard: out_hazard != 0,
    has_peeks: index.peeks != no_peeks,
    tape: List.filled(if layout.dice.is_empty() { reach } else { 0 }, 0),
    tape_before: 0,
  }
}

pub fn Judge.miscounted(self) -> Size { @verdicts.miscounted }

pub fn Judge.entry_count(self) -> Size { @playbook.entries.size }

pub fn Judge.lesson_count(self) -> Size { @playbook.lesson_count() }

pub fn Judge.tape_used(self) -> Size { @tape_before + @position.cursor }

pub fn Judge.needs_tape(self) -> Bool { @position.cursor + reach > @tape.size }

// Goes on to the next piece of tape, and returns the old one. A piece starts with `reach` spare
// bytes, which take what's left of the one before it.
pub fn Judge.splice(edit self, take piece: List<u8>) -> List<u8> {
  require @needs_tape(), piece.size >= reach

  start = reach - (@tape.size - @position.cursor)
  var spliced = take piece
  spliced[start..reach].copy_from(@tape[@position.cursor..])
  @tape_before = @tape_used() - start
  @position.cursor = start
  replace(edit @tape, take spliced)
}

pub fn Judge.start_batch(edit self) {
  @position = Position { cursor: @position.cursor }
  @totals[0] = 0
}

// Goes on with a batch, and returns true at its end, or false if it needs more tape first.
pub fn Judge.follow(edit self, cues: [Cue]) -> Bool {
  while @position.step < cues.size {
    end = min((@position.step / lap + 1) * lap, cues.size)
    while @sprint(cues[..end]) is some(root) {
      at = @playbook.look_up(root, @tape[@position.cursor..])
      edit entry = @playbook.entries[at]
      link = @playbook.links[at]
      entry.uses += 1
      @position = Position {
        step: @position.step + 1,
        cursor: @position.cursor + link.advance,
        roots: link.roots,
        total: @position.total + entry.outcome,
      }
    }

    if @position.step < end { return false }
    ended = cues[end - 1].inning + Int(@moves[cues[end - 1].code].kept == 0)
    @verdicts.add(@totals, ended)
    @totals[0] = @totals[ended]
  }

  true
}

// Follows steps until they or the tape run out. If the playbook has to look one up the slow way, it
// stops after that step's outs, and returns its root.
simd fn Judge.sprint(edit self, cues: [Cue]) -> Size? {
  match (@has_out_hazard, @has_peeks) {
    (false, false) => @sprint_with(cues, false, false)
    (false, true) => @sprint_with(cues, false, true)
    (true, false) => @sprint_with(cues, true, false)
    (true, true) => @sprint_with(cues, true, true)
  }
}

inline fn Judge.sprint_with(
  edit self,
  cues: [Cue],
  has_out_hazard: Bool,
  has_peeks: Bool,
) -> Size? {
  edit entries = @playbook.entries[..]
  links = @playbook.links[..entries.size]
  hazards = @playbook.hazards[..entries.size]
  tape = @tape[..]
  last_cursor = tape.size - reach
  var step = @position.step
  var cursor = @position.cursor
  var roots = @position.roots
  var total = @position.total

  // Where the last turn began on the tape, and how far it went.
  var behind = cursor, shift: Shift = 0
  while step < cues.size and cursor <= last_cursor {
    // Whether an inning ends is a toss-up, so there's no branch on it.
    cue = cues[step]
    move = @moves[cue.code]
    var root = Int(roots & move.kept) + cue.offset, opening: Int = move.outcome
    if has_peeks {
      // This word can be read before it's known how far the last turn went. If that was too far,
      // the peek sees nothing, which is always safe, since an entry's hazards include what wasn't
      // seen.
      early = tape.load_le64(behind + move.out_bytes)
      sights =
        ((early >> move.low_shift) & move.low_mask) | ((early >> move.high_shift) & move.high_mask)
      root += Int((sights >> shift) & 3)
    }

    if has_out_hazard {
      outs = tape.load_le64(cursor)
      total += (outs & move.closing_hazards).count_ones()
      opening += (outs & move.opening_hazards).count_ones()
    }

    @totals[Int(cue.inning) + 1] = total
    cursor += move.out_bytes
    window = tape.load_le64(cursor)
    var at = root
    while window & hazards[at] != 0 { at = entries[at].child(hazards[at], window & hazards[at]) }

    edit entry = entries[at]
    link = links[at]
    if link.roots == 0 {
      @position = Position { step, cursor, roots: 0, total: total + opening }
      return root
    }

    entry.uses += 1
    total += opening + entry.outcome
    (behind, shift, roots) = (cursor, link.shift, link.roots)
    cursor += link.advance
    step += 1
  }

  @position = Position { step, cursor, roots, total }
  none
}

// An inning is miscounted just if it has a fault, since its first comes from a true score.
simd fn Verdicts.add(edit self, totals: [Int; lap + 9], ended: Int) {
  require 0 <= ended <= lap

  var miscounted = [0; 8], lost = [0; 8]
  for first in 0..ended by 8 {
    for k in 0..8 {
      (before, after) = (totals[first + k], totals[first + k + 1])
      shortfall = max((before >> fault_bits) - (after >> fault_bits), 0)
      is_counted = first + k < ended
      miscounted[k] += Int(is_counted & ((before ^ after) & fault_mask != 0))
      lost[k] += if is_counted { shortfall } else { 0 }
    }
  }

  whole = totals[ended] - totals[0]
  @miscounted += miscounted.sum()
  @faults += whole & fault_mask
  @lost += lost.sum()
  @gained += (whole >> fault_bits) + lost.sum()
}

// A trial's counts that depend on how the cabinet behaves. The wheels' pulses are only those of
// steps.
pub data Findings {
  miscounted: Size = 0,
  runs_lost: Size = 0,
  runs_gained: Size = 0,
  by_circuit: Tallies = [Tally {}; circuit_count],
}

pub fn Findings.without(self, part: Findings) -> Findings {
  var rest = self
  rest.miscounted -= part.miscounted
  rest.runs_lost -= part.runs_lost
  rest.runs_gained -= part.runs_gained
  for circuit, tally in part.by_circuit { rest.by_circuit[circuit].subtract(tally) }
  rest
}

// Adds all that the judge has seen.
pub fn Judge.report(self, edit findings: Findings) {
  findings.miscounted += @verdicts.miscounted
  findings.runs_lost += @verdicts.lost
  findings.runs_gained += @verdicts.gained
  faulty_turns = @playbook.add_uses(edit findings.by_circuit)
  findings.by_circuit[Int(Circuit.out)].missed += @verdicts.faults - faulty_turns
}
