// Gives each step its place in the playbook, once it's known how many runs came before its batch.
// That's all of a judge's work that doesn't depend on how the cabinet behaves.
import hint
import ./baseball { Hit }
import ./cabinet { Cabinet }
import ./playbook { Reading }
import ./steps { Step }
import ./wiring

// If the step begins an inning, `offset` is its root. Otherwise it's added to where the last step's
// entry leads.
pub data Cue { offset: u16 = 0, code: u8 = 0 }

// `fresh` has all of its bits set if the inning is new.
data Term { fresh: u16 = 0, play_offset: u8 = 0, runs: u8 = 0 }

pub type Prompter {
  terms: [Term; 256],

  // Where an inning's roots are for each reading, unless the scorebook reaches 100 in it.
  starts: [u16; 100],
}

pub fn Prompter.new(cabinet: Cabinet, steps: [Step]) -> Prompter {
  var terms = [Term {}; 256], starts = [u16(0); 100]
  for code, step in steps {
    terms[code] = Term {
      fresh: if step.is_new_inning { 0xffff } else { 0 },
      play_offset: u8(playbook.play_offset(step.bases, step.hit)),
      runs: u8(step.runs),
    }
  }

  // The reels can only get ahead of the scorebook if a hit can move the runners too far.
  is_generous = [Hit.single, :double, :triple, :homer].any(hit => {
    cabinet.cams[Int(wiring.circuit_for(hit))].size > hit.bases
  })

  for reading, edit start in starts { start = playbook.inning_start(reading, is_generous) }
  Prompter { terms, starts }
}

// `reading` is what the reels show as the first step begins.
pub fn Prompter.cue(self, codes: [u8], reading: Reading, edit cues: [Cue]) {
  require cues.size == codes.size

  var book: Reading = reading
  for i, code in codes {
    term = @terms[code]
    cues[i] = Cue { offset: (@starts[book] & term.fresh) + term.play_offset, code }
    if book + term.runs < 100 {
      book += term.runs
    } else {
      @watch_tens(book, edit cues[..=i])
      book += Int(term.runs) - 100
    }
  }
}

// Has the inning of the last cue keep track of the tens reel. `reading` is from before that step.
fn Prompter.watch_tens(self, reading: Reading, edit cues: [Cue]) {
  hint.cold_path()
  var first = cues.size - 1, start: Int = reading
  while @terms[cues[first].code].fresh == 0 {
    first -= 1
    start -= @terms[cues[first].code].runs
  }

  play_offset = @terms[cues[first].code].play_offset
  cues[first].offset = playbook.inning_start(start.floor_mod(100), true) + play_offset
}
