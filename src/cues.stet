// Gives each step its place in the playbook, once it's known how many runs came before its batch.
// That's all of a judge's work that doesn't depend on how the cabinet behaves.
import ./baseball { Hit }
import ./cabinet { Cabinet }
import ./playbook { Index, LastDigits }
import ./steps { Step }
import ./wiring

// If the step begins an inning, `offset` is its root. Otherwise it's added to where the last step's
// entry leads.
// `inning` counts those that have begun in this lap before the step.
pub data Cue { offset: u16 = 0, code: u8 = 0, inning: u8 = 0 }

// The steps that a judge follows between one look at the innings and the next.
pub const lap = 255

// `fresh` has all of its bits set if the inning is new.
data Term { fresh: u16 = 0, play_offset: u8 = 0, runs: u8 = 0 }

pub type Prompter {
  index: Index,
  terms: [Term; 256],

  // Where an inning's roots are for each pair of last digits, unless the scorebook reaches 100 in
  // it.
  starts: [u16; 100],
}

pub fn Prompter.new(cabinet: Cabinet, steps: [Step], index: Index) -> Prompter {
  var terms = [Term {}; 256], starts = [u16(0); 100]
  for code, step in steps {
    terms[code] = Term {
      fresh: if step.is_new_inning { 0xffff } else { 0 },
      play_offset: index.play_offset(step.bases, step.hit),
      runs: u8(step.runs),
    }
  }

  // The reels can only get ahead of the scorebook if a hit can move the runners too far.
  is_generous = [Hit.single, :double, :triple, :homer].any(hit => {
    cabinet.cams[Int(wiring.circuit_for(hit))].size > hit.bases
  })

  for digits, edit start in starts { start = index.inning_start(digits, is_generous) }
  Prompter { index, terms, starts }
}

// `digits` are what the reels show as the first step begins.
pub fn Prompter.cue(self, codes: [u8], digits: LastDigits, edit cues: [Cue]) {
  require cues.size == codes.size

  var book: LastDigits = digits
  for first in 0..codes.size by lap {
    var inning: u8 = 0
    for i in first..min(first + lap, codes.size) {
      code = codes[i]
      term = @terms[code]
      cues[i] = Cue { offset: (@starts[book] & term.fresh) + term.play_offset, code, inning }
      inning += u8(term.fresh & 1)
      if book + term.runs < 100 {
        book += term.runs
      } else {
        @watch_tens(book, edit cues[..=i])
        book += Int(term.runs) - 100
      }
    }
  }
}

// Has the inning of the last cue keep track of the tens reel. `digits` are from before that step.
fn Prompter.watch_tens(self, digits: LastDigits, edit cues: [Cue]) {
  var first = cues.size - 1, start: Int = digits
  while @terms[cues[first].code].fresh == 0 {
    first -= 1
    start -= @terms[cues[first].code].runs
  }

  play_offset = @terms[cues[first].code].play_offset
  cues[first].offset = @index.inning_start(start.floor_mod(100), true) + play_offset
}
