// Follows batches of a trial's steps through a playbook, and judges each inning. If the cabinet
// draws its wear, each step has to wait for the last to say how much tape it used, so this is the
// one part of a trial that can't be shared among cores.
import ./cabinet { Cabinet }
import ./cues { Cue }
import ./focus
import ./hazards { Dice, Hazard, Layout }
import ./playbook { Playbook, fault_bits, reach }
import ./steps { Focus, Step }
import ./trial { Trial }
import ./wiring { Circuit }

// A Step, in the terms that the hot loop needs.
data Move {
  closing_hazards: u64 = 0,  // the bits of tape that would miss one of those outs
  opening_hazards: u64 = 0,
  outcome: i32 = 0,  // takes away the runs that were earned
  kept: u32 = 0,     // no bits if the inning is new, and otherwise all
  innings_ended: u8 = 0,
  out_bytes: u8 = 0,
}

fn Move.new(step: Step, out_hazard: u64, out_bytes: Size) -> Move {
  outs = step.closing_outs + step.opening_outs
  closing_hazards = repeated(out_hazard, step.closing_outs, out_bytes)
  Move {
    closing_hazards,
    opening_hazards: repeated(out_hazard, outs, out_bytes) ^ closing_hazards,
    outcome: i32(-step.runs * (1 << fault_bits)),
    kept: if step.is_new_inning { 0 } else { u32.max_value() },
    innings_ended: u8(step.is_new_inning),
    out_bytes: u8(outs * out_bytes),
  }
}

fn repeated(hazard: u64, times: Size, bytes_apart: Size) -> u64 {
  var all = u64(0)
  for i in 0..times { all |= hazard << (8 * i * bytes_apart) }
  all
}

// The steps that are followed between one look at the innings and the next.
const lap = 1024

// How far a batch has got.
data Place {
  step: Size = 0,
  cursor: Size = 0,  // in the tape
  roots: u32 = 0,
  total: Int = 0,    // the sum of all the outcomes, with a fault for each missed out
  innings: Int = 0,  // those that have ended in this lap
}

const fault_mask = (1 << fault_bits) - 1

// `faults` counts missed outs, and turns that disagreed with the scorebook.
data Verdicts { miscounted: Size = 0, faults: Size = 0, lost: Size = 0, gained: Size = 0 }

pub type Judge {
  playbook: Playbook,
  moves: [Move; 256],
  has_out_hazard: Bool,
  place: Place = Place {},
  verdicts: Verdicts = Verdicts {},

  // The total as each inning of a lap ended, after that of the last inning before them.
  totals: [Int; lap + 2] = [0; lap + 2],

  // With no draws, the cursor never leaves the start.
  tape: List<u8>,
  tape_before: Int,  // how much of the whole tape came before this piece
}

pub fn Judge.new(cabinet: Cabinet, layout: Layout, chosen: Focus, steps: [Step]) -> Judge {
  var out_hazard = u64(0)
  if chosen is :hits(_) and focus.only_shut_time(cabinet, :out) is some(shut) {
    if Hazard.of(cabinet, :out, shut) is some(hazard) { out_hazard = 1 << layout.bit_for(hazard) }
  }

  var moves = [Move {}; 256]
  out_bytes = layout.bytes_for(Dice.of(cabinet, :out))
  for code, step in steps { moves[code] = Move.new(step, out_hazard, out_bytes) }
  Judge {
    playbook: Playbook.new(cabinet, layout, chosen),
    moves,
    has_out_hazard: out_hazard != 0,
    tape: List.filled(if layout.dice.is_empty() { reach } else { 0 }, 0),
    tape_before: 0,
  }
}

pub fn Judge.miscounted(self) -> Size { @verdicts.miscounted }

pub fn Judge.entry_count(self) -> Size { @playbook.entries.size }

pub fn Judge.tape_used(self) -> Size { @tape_before + @place.cursor }

pub fn Judge.needs_tape(self) -> Bool { @place.cursor + reach > @tape.size }

// Goes on to the next piece of tape, and returns the old one. A piece starts with `reach` spare
// bytes, which take what's left of the one before it.
pub fn Judge.splice(edit self, take piece: List<u8>) -> List<u8> {
  require @needs_tape(), piece.size >= reach

  start = reach - (@tape.size - @place.cursor)
  var spliced = take piece
  spliced[start..reach].copy_from(@tape[@place.cursor..])
  @tape_before = @tape_used() - start
  @place.cursor = start
  replace(edit @tape, take spliced)
}

pub fn Judge.start_batch(edit self) {
  @place = Place { cursor: @place.cursor }
  @totals[0] = 0
}

// Goes on with a batch, and returns true at its end, or false if it needs more tape first.
pub fn Judge.follow(edit self, cues: [Cue]) -> Bool {
  while @place.step < cues.size {
    if @needs_tape() { return false }
    lap_cues = cues[..min(@place.step + lap, cues.size)]
    while @sprint(lap_cues) {
      root = @place.roots + lap_cues[@place.step].offset
      at = @playbook.look_up(root, @tape[@place.cursor..])
      edit entry = @playbook.entries[at]
      entry.uses += 1
      @place = Place {
        ..@place,
        step: @place.step + 1,
        cursor: @place.cursor + entry.advance,
        roots: @playbook.leads_to[at],
        total: @place.total + entry.outcome,
      }
    }

    ended = replace(edit @place.innings, 0)
    @verdicts.add(@totals[..=ended])
    @totals[0] = @totals[ended]
  }

  true
}

// Follows steps until they or the tape run out. If the playbook has to look one up the slow way, it
// stops after that step's outs, and returns true.
simd fn Judge.sprint(edit self, cues: [Cue]) -> Bool {
  if @has_out_hazard { @sprint_with(cues, true) } else { @sprint_with(cues, false) }
}

inline fn Judge.sprint_with(edit self, cues: [Cue], has_out_hazard: Bool) -> Bool {
  edit entries = @playbook.entries[..]
  leads_to = @playbook.leads_to[..entries.size]
  tape = @tape[..]
  last_cursor = tape.size - reach
  var step = @place.step, cursor = @place.cursor, roots = @place.roots
  var total = @place.total, innings = @place.innings, is_stuck = false
  while step < cues.size and cursor <= last_cursor {
    // Whether an inning ends is a toss-up, so there's no branch on it.
    cue = cues[step]
    move = @moves[cue.code]
    outs = if has_out_hazard { tape.load_le64(cursor) } else { 0 }
    total += (outs & move.closing_hazards).count_ones()
    @totals[innings + 1] = total
    innings += move.innings_ended
    total += (outs & move.opening_hazards).count_ones() + move.outcome
    cursor += move.out_bytes
    roots &= move.kept

    window = tape.load_le64(cursor)
    var at = Int(roots) + cue.offset
    while window & entries[at].hazards != 0 { at = entries[at].child(window & entries[at].hazards) }
    next = leads_to[at]
    if next == 0 {
      is_stuck = true
      break
    }

    entries[at].uses += 1
    cursor += entries[at].advance
    total += entries[at].outcome
    roots = next
    step += 1
  }

  @place = Place { step, cursor, roots, total, innings }
  is_stuck
}

// An inning is miscounted just if it has a fault, since its first comes from a true score.
simd fn Verdicts.add(edit self, totals: [Int]) {
  require 1 <= totals.size <= lap + 2

  var miscounted = 0, lost = 0
  for i in 1..totals.size {
    outcome = totals[i] - totals[i - 1]
    miscounted += Int(outcome & fault_mask != 0)
    lost -= min(outcome >> fault_bits, 0)
  }

  whole = totals[totals.size - 1] - totals[0]
  self = Verdicts {
    miscounted: @miscounted + miscounted,
    faults: @faults + (whole & fault_mask),
    lost: @lost + lost,
    gained: @gained + (whole >> fault_bits) + lost,
  }
}

// Adds what the judge has seen to a trial. The wheels' pulses are only those of steps.
pub fn Judge.report(self, edit results: Trial) {
  results.miscounted += @verdicts.miscounted
  results.runs_lost += @verdicts.lost
  results.runs_gained += @verdicts.gained
  faulty_turns = @playbook.add_uses(edit results.by_circuit)
  results.by_circuit[Int(Circuit.out)].missed += @verdicts.faults - faulty_turns
}
