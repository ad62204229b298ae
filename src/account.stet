// Puts a play into words and pictures.
import ./baseball { Bases, Score, has_runner }
import ./game { Play }
import ./machine { Event, Happening }
import ./pulse { Pulse, Shortfall }
import ./wiring { Circuit, Part }

const bar_width = 15
pub const time_width = 11
pub const note_column = 45

pub fn seconds(ms: Int) -> Text { "{ms / 1000}.{(ms % 1000).zero_pad(3)} s" }

pub fn heading(play: Play) -> Text {
  waited = play.starts_at - play.hit.at
  note = if waited > 0 { ", waits {seconds(waited)} for the motor" } else { "" }
  "Play {play.number}: {play.hit.hit.title} at {seconds(play.hit.at)}{note}\n"
}

pub fn event_line(play: Play, event: Event) -> Text {
  seconds(play.starts_at + event.at).pad_start(time_width) + event_words(event.what)
}

// Each of these latches holds a count which the reels don't have when the motor rests.
pub fn still_set_lines(play: Play) -> Text {
  time = seconds(play.rests_at).pad_start(time_width)
  play.still_set().map(latch => time + still_set_words(latch)).join("")
}

// These are what follow the time on a line.
pub fn event_words(what: Happening) -> Text { "  {describe(what)}\n" }
pub const rest_words = "  {labeled("motor", "rests")}\n"

pub fn still_set_words(latch: Circuit) -> Text {
  "  {labeled("{latch.name} switch", "STILL SET: no lobe came after it shut")}\n"
}

fn describe(what: Happening) -> Text {
  match what {
    :pulled(pulse) => pulse_text(pulse, "pulls the {pulse.circuit.part.title}")
    :missed(pulse, shortfall) => pulse_text(pulse, "MISSED: {excuse(pulse, shortfall)}")
    :runners_moved(bases, is_home) => {
      part_text(:runners, "{if is_home { "a runner is home, " } else { "" }}{runners(bases)}")
    }
    :out_counted(0) => part_text(:outs, "third out, and the bases are cleared")
    :out_counted(outs) => part_text(:outs, "{outs} out")
    :reel_turned(part, digit) => part_text(part, "turns from {(digit + 9) % 10} to {digit}")
    :overrun(circuit) => labeled("{circuit.name} switch", "LOST: still set, so two count as one")
    :batter_out => labeled("batter", "never left the plate, and is out")
  }
}

fn labeled(label: Str, text: Str) -> Text { "{label.pad_end(16)}{text}" }

fn part_text(part: Part, text: Str) -> Text { labeled(part.title, text) }

// The bar is the time that the contacts were shut, or the part's pull time if that's longer. It's
// filled for the share that the coil could use.
fn filled_places(pulse: Pulse) -> Int {
  // A pulse that's too short for its part, and so is missed, never has a full bar.
  claim if pulse.length() < pulse.needed { result < bar_width }

  // Any other has one just if none of it was lost.
  claim if pulse.length() >= pulse.needed {
    (result == bar_width) == (pulse.length() == pulse.shut)
  }

  bar_width * pulse.length() / max(pulse.shut, pulse.needed)
}

fn pulse_text(pulse: Pulse, outcome: Str) -> Text {
  bar = "#".repeat(filled_places(pulse)).pad_start(bar_width, '.')
  labeled("{pulse.circuit.name} pulse", "{bar} {"{pulse.length()}".pad_start(3)} ms  {outcome}")
}

fn excuse(pulse: Pulse, shortfall: Shortfall) -> Text {
  cause = match shortfall {
    :short_lobe => "the lobe gave only {pulse.lobe()}"
    :late_part => "the {setter_of(pulse.circuit).title} came {pulse.late} ms late"
    :still_moving => "it was still moving"
    :worn => "wear took {pulse.shut - pulse.length()}"
  }

  "needs {pulse.needed}, {cause}"
}

fn setter_of(latch: Circuit) -> Part {
  Part.all.first_where(part => wiring.latch_set_by(part) == latch)
    else panic("a ball's switch is shut before any lobe begins")
}

fn runners(bases: Bases) -> Str {
  names: [Str; 8] = [
    "bases empty",
    "runner on first",
    "runner on second",
    "runners on first and second",
    "runner on third",
    "runners on first and third",
    "runners on second and third",
    "bases loaded",
  ]
  names[bases]
}

// Returns the three digits that the reels show for this many runs.
fn digits(runs: Int) -> Text { (runs % 1000).zero_pad(3) }

// The digits alone would look right if just a thousand runs were lost.
pub fn reading(runs: Int) -> Text {
  if runs < 1000 { return digits(runs) }
  "{digits(runs)} after {(runs / 1000).with_noun("rollover", "rollovers")}"
}

// Says how the cabinet differs from the scorebook, with a phrase for each wheel or set of reels.
pub fn differences(shown: Score, earned: Score) -> List<Text> {
  var phrases = List<Text>()
  if shown.runs != earned.runs {
    phrases.push("reels at {reading(shown.runs)}; should be {reading(earned.runs)}")
  }

  if shown.bases != earned.bases {
    phrases.push("{runners(shown.bases)}; should be {runners(earned.bases)}")
  }

  if shown.outs != earned.outs {
    phrases.push("{shown.outs} out; should be {earned.outs} out")
  }

  phrases
}

pub fn notes(shown: Score, earned: Score) -> List<Text> {
  differences(shown, earned).map(phrase => "WRONG: {phrase}")
}

// Says what's still set as the motor comes to rest, and draws the cabinet's face.
pub fn rest(play: Play) -> Text {
  var text = still_set_lines(play)
  text.add("{seconds(play.rests_at).pad_start(time_width)}{rest_words}\n")
  wrongs = notes(play.shown, play.earned)
  for row, line in face(play.shown) {
    text.add("{line.pad_end(note_column)}{wrongs.get(row) else ""}".trim_end())
    text.add("\n")
  }

  text + "\n"
}

pub fn face(score: Score) -> [Text; 3] {
  shown = digits(score.runs)
  reels = "| {shown[0..1]} | {shown[1..2]} | {shown[2..3]} |"
  lamps = "{lamp(score.outs >= 1)} {lamp(score.outs >= 2)}"
  first = lamp(has_runner(score.bases, 1))
  second = lamp(has_runner(score.bases, 2))
  third = lamp(has_runner(score.bases, 3))
  [
    "                {second}      +---+---+---+  outs",
    "             {third}     {first}   {reels}  {lamps}",
    "                ^      +---+---+---+",
  ]
}

fn lamp(is_lit: Bool) -> Str {
  if is_lit { "@" } else { "." }
}
