// Reads a sheet, which says how the cabinet is adjusted and what the player hits. README.md lists
// its lines. quick_hits.stet has a shortcut for most of a long sheet's.
import ./baseball { Hit }
import ./cabinet { Cabinet, Degrees, Lobe, Millis, PartTime, Timing, TurnTime, Wear }
import ./hit_log { HitLog, TimedHit }
import ./line_breaks
import ./sheet_text { has_break_in_comment, has_lone_return, hit_on, hits_on, is_hit_line }
import ./wiring { Circuit, Part }

// This is some 30,000 years, and keeps the clock far from overflow.
type HitTime = Int where 0 <= it <= 1_000_000_000_000_000
type Reading = Int where 0 <= it <= 999

pub data Sheet { cabinet: Cabinet, reels: Size = 0, hits: HitLog = HitLog.new() }

pub table Problem | message: Str {
  lone_return     | "a carriage return without a line feed"
  comment_break   | "a line break inside a comment"
  not_utf8        | "the line isn't UTF-8"
  unknown_line    | "a line starts with hit, cam, wear, part, motor or reels"
  bad_hit         | "expected hit MS KIND, as in hit 2500 double"
  unknown_hit     | "a hit is a single, double, triple, homer or out"
  hit_time        | "a hit's time is from 0 to 10^15 ms"
  early_hit       | "this hit is earlier than the one before it"
  bad_cam         | "expected cam CIRCUIT FROM-TO ..., as in cam tens 270-285"
  unknown_circuit | "the circuits are single, double, triple, homer, out, run, tens and hundreds"
  bad_lobe        | "a lobe is FROM-TO in degrees, where 0 <= FROM < TO <= 360"
  crowded_lobes   | "each lobe has to start after the one before it ends"
  bad_wear        | "expected wear CIRCUIT cam MS or wear CIRCUIT switch MS"
  wear_time       | "wear is MS or LEAST-MOST, from 0 to 60000 ms"
  bad_part        | "expected part NAME PULL TRAVEL, each from 1 to 60000 ms"
  unknown_part    | "the parts are runners, outs, ones, tens and hundreds"
  bad_motor       | "expected motor MS, from 360 to 60000 ms a turn"
  bad_reels       | "expected reels RUNS, from 0 to 999"
}

pub fn Sheet.new() -> Sheet { Sheet { cabinet: Cabinet.new() } }

// A later setting replaces an earlier one, and holds for the whole game.
pub fn Sheet.add_line(edit self, line: [u8]) {
  claim never panics
  claim if succeeds { @hits.hits == old @hits.hits + hits_on(line) }

  // No line can hide behind a CR, and no other reason comes before that one.
  claim (fails Problem.lone_return) == has_lone_return(line)

  // Nor can one hide in a comment, and that reason comes next.
  claim (fails Problem.comment_break) == (has_break_in_comment(line) and not has_lone_return(line))

  // A hit's line is never passed over, and a good one is only refused for those, or for coming too
  // early.
  claim if succeeds and is_hit_line(line) { hit_on(line) is not none }
  claim if hit_on(line) is some(hit) and is_utf8(line.cut('#').0) and not has_lone_return(line) {
    succeeds == (hit.at >= old @hits.latest and not has_break_in_comment(line))
  }

  (before_comment, comment) = line.cut('#')
  match line_breaks.find(line, comment) {
    some(:lone_return) => fail Problem.lone_return
    some(:in_comment) => fail Problem.comment_break
    none => {}
  }

  text = before_comment.utf8() else fail Problem.not_utf8
  words = text.words().list()
  keyword = words.first() else return
  match keyword {
    "hit" => @add_hit(words[1..])
    "cam" => @set_cam(words[1..])
    "wear" => @set_wear(words[1..])
    "part" => @set_part(words[1..])
    "motor" => {
      [_, time] = words else fail Problem.bad_motor
      @cabinet.turn_time = TurnTime.of(number(time, :bad_motor)) else fail Problem.bad_motor
    }
    "reels" => {
      [_, runs] = words else fail Problem.bad_reels
      @reels = Reading.of(number(runs, :bad_reels)) else fail Problem.bad_reels
    }
    else => fail Problem.unknown_line
  }
}

fn Sheet.add_hit(edit self, words: [Str]) {
  [time, kind] = words else fail Problem.bad_hit
  at = HitTime.of(number(time, :hit_time)) else fail Problem.hit_time
  hit = Hit.from_name(kind) else fail Problem.unknown_hit
  if at < @hits.latest { fail Problem.early_hit }
  @hits.push(TimedHit { at, hit })
}

fn Sheet.set_cam(edit self, words: [Str]) {
  name = words.first() else fail Problem.bad_cam
  circuit = Circuit.from_name(name) else fail Problem.unknown_circuit
  var lobes = List<Lobe>()
  for word in words[1..] {
    (first, last) = range(word, :bad_lobe)
    from = Degrees.of(first) else fail Problem.bad_lobe
    to = Degrees.of(last) else fail Problem.bad_lobe
    if from >= to { fail Problem.bad_lobe }
    if lobes.last() is some(before) and from <= before.to { fail Problem.crowded_lobes }
    lobes.push(Lobe { from, to })
  }

  @cabinet.cams[Int(circuit)] = lobes
}

fn Sheet.set_wear(edit self, words: [Str]) {
  [name, contact, amount] = words else fail Problem.bad_wear
  circuit = Circuit.from_name(name) else fail Problem.unknown_circuit
  (first, last) = range(amount, :wear_time)
  least = Millis.of(first) else fail Problem.wear_time
  most = Millis.of(last) else fail Problem.wear_time
  if least > most { fail Problem.wear_time }
  match contact {
    "cam" => @cabinet.cam_wear[Int(circuit)] = Wear { least, most }
    "switch" => @cabinet.switch_wear[Int(circuit)] = Wear { least, most }
    else => fail Problem.bad_wear
  }
}

fn Sheet.set_part(edit self, words: [Str]) {
  [name, pull, travel] = words else fail Problem.bad_part
  part = Part.from_name(name) else fail Problem.unknown_part
  @cabinet.timings[Int(part)] = Timing {
    pull: PartTime.of(number(pull, :bad_part)) else fail Problem.bad_part,
    travel: PartTime.of(number(travel, :bad_part)) else fail Problem.bad_part,
  }
}

fn number(word: Str, problem: Problem) -> Int { word.parse_digits(10) else fail problem }

// Reads 5-9. A lone 5 means 5-5.
fn range(word: Str, problem: Problem) -> (Int, Int) {
  (first, last) = word.cut('-')
  (number(first, problem), number(last else first, problem))
}
