// Reads a sheet, which says how the cabinet is adjusted and what the player hits. README.md lists
// its lines.
import ./baseball { Hit }
import ./cabinet { Cabinet, Degrees, Lobe, Millis, PartTime, Timing, TurnTime, Wear }
import ./hit_log { HitLog, TimedHit }
import ./line_breaks
import ./sheet_text {
  has_break_in_comment, has_lone_return, has_taken, hit_on, hits_on, is_hit_line, spells,
  value_of_word,
}
import ./wiring { Circuit, Part }

// This is some 30,000 years, and keeps the clock far from overflow.
type HitTime = Int where 0 <= it <= 1_000_000_000_000_000
type Reading = Int where 0 <= it <= 999

pub data Sheet { cabinet: Cabinet, reels: Size = 0, hits: HitLog = HitLog.new() }

pub table Problem | message: Str {
  lone_return     | "a carriage return without a line feed"
  comment_break   | "a line break inside a comment"
  not_utf8        | "the line isn't UTF-8"
  unknown_line    | "a line starts with hit, cam, wear, part, motor or reels"
  bad_hit         | "expected hit MS KIND, as in hit 2500 double"
  unknown_hit     | "a hit is a single, double, triple, homer or out"
  hit_time        | "a hit's time is from 0 to 10^15 ms"
  early_hit       | "this hit is earlier than the one before it"
  bad_cam         | "expected cam CIRCUIT FROM-TO ..., as in cam tens 270-285"
  unknown_circuit | "the circuits are single, double, triple, homer, out, run, tens and hundreds"
  bad_lobe        | "a lobe is FROM-TO in degrees, where 0 <= FROM < TO <= 360"
  crowded_lobes   | "each lobe has to start after the one before it ends"
  bad_wear        | "expected wear CIRCUIT cam MS or wear CIRCUIT switch MS"
  wear_time       | "wear is MS or LEAST-MOST, from 0 to 60000 ms"
  bad_part        | "expected part NAME PULL TRAVEL, each from 1 to 60000 ms"
  unknown_part    | "the parts are runners, outs, ones, tens and hundreds"
  bad_motor       | "expected motor MS, from 360 to 60000 ms a turn"
  bad_reels       | "expected reels RUNS, from 0 to 999"
}

pub fn Sheet.new() -> Sheet { Sheet { cabinet: Cabinet.new() } }

// A later setting replaces an earlier one, and holds for the whole game.
pub fn Sheet.add_line(edit self, line: [u8]) {
  claim never panics
  claim if succeeds { @hits.hits == old @hits.hits + hits_on(line) }

  // No line can hide behind a CR, and no other reason comes before that one.
  claim (fails Problem.lone_return) == has_lone_return(line)

  // Nor can one hide in a comment, and that reason comes next.
  claim (fails Problem.comment_break) == (has_break_in_comment(line) and not has_lone_return(line))

  // A hit's line is never passed over, and a good one is only refused for those, or for coming too
  // early.
  claim if succeeds and is_hit_line(line) { hit_on(line) is not none }
  claim if hit_on(line) is some(hit) and is_utf8(line.cut('#').0) and not has_lone_return(line) {
    succeeds == (hit.at >= old @hits.latest and not has_break_in_comment(line))
  }

  (before_comment, comment) = line.cut('#')
  if comment is none or line_breaks.may_be_in(line) {
    if line.find('\r') is some(at) and at < line.size - 1 { fail Problem.lone_return }
    if comment is some(remark) and line_breaks.are_in(remark) { fail Problem.comment_break }
  }

  text = before_comment.utf8() else fail Problem.not_utf8
  words = text.words().list()
  keyword = words.first() else return
  match keyword {
    "hit" => @add_hit(words[1..])
    "cam" => @set_cam(words[1..])
    "wear" => @set_wear(words[1..])
    "part" => @set_part(words[1..])
    "motor" => {
      [_, time] = words else fail Problem.bad_motor
      @cabinet.turn_time = TurnTime.of(number(time, :bad_motor)) else fail Problem.bad_motor
    }
    "reels" => {
      [_, runs] = words else fail Problem.bad_reels
      @reels = Reading.of(number(runs, :bad_reels)) else fail Problem.bad_reels
    }
    else => fail Problem.unknown_line
  }
}

fn Sheet.add_hit(edit self, words: [Str]) {
  [time, kind] = words else fail Problem.bad_hit
  at = HitTime.of(number(time, :hit_time)) else fail Problem.hit_time
  hit = Hit.from_name(kind) else fail Problem.unknown_hit
  if at < @hits.latest { fail Problem.early_hit }
  @hits.push(TimedHit { at, hit })
}

// The end of a hit's line, such as "out\n", as the low bytes of a word.
data Ending { word: u64, mask: u64, size: u8, hit: Hit }

// Indexed by the first byte. Where no hit starts with it, no word can match.
const endings: List<Ending> = List.filled_by(256, ending_for)

fn ending_for(first_byte: Int) -> Ending {
  hit = Hit.all.first_where(kind => kind.name[0] == first_byte)
    else return Ending { word: 1, mask: 0, size: 0, hit: :out }
  text = "{hit.name}\n"
  mask = u64.max_value() >> (64 - 8 * text.size)
  Ending { word: text.bytes.load_le64_padded(), mask, size: u8(text.size), hit }
}

const hit_keyword = "hit ".bytes.load_le32(0)

// A time of no more digits than this is always in range.
const most_digits = 15

type Digits = Int where 1 <= it <= most_digits

// The quick reader only takes a line if the text has this many bytes from its start.
pub const lookahead = 32

pub data Taken { bytes: Size, lines: Size }

// A quick way to add the lines at the start of `text` that are good hits with nothing unusual about
// them, such as "hit 2500 double". It stops at any other line.
pub simd fn add_plain_hits(text: [u8], edit hits: HitLog) -> Taken {
  claim never panics
  claim has_taken(text, result.bytes, result.lines, old hits.hits, hits.hits)
  claim not text[..result.bytes].has('\r') and not text[..result.bytes].has('#')

  // Times only grow, so guessing that each is as wide as the last saves waiting to find its end.
  proof sheet_text.empty_has_no_hits()
  var at: Size = 0, lines: Size = 0, digits: Digits = 1
  while at + lookahead <= text.size {
    // It only moves on by a whole line, and only once that line's hit is in the log.
    invariant has_taken(text, at, lines, old hits.hits, hits.hits)

    line = text[at..at + lookahead]
    if line.load_le32(0) != hit_keyword { break }
    guess = if line[4 + digits] == ' ' { read_digits(line[4..], digits) } else { none }
    time = guess else {
      found = line[4..=4 + most_digits].find(' ') else break
      if found == 0 or found == digits { break }
      digits = found
      continue
    }

    ending = read_ending(line, 5 + digits) else break
    if time < hits.latest { break }
    hit = TimedHit { at: time, hit: ending.hit }
    size = 5 + digits + ending.size
    proof sheet_text.plain_line_gives(line[..size - 1], digits, hit)
    proof sheet_text.one_more_line(text, at, at + size - 1)
    hits.push(hit)
    at += size
    lines += 1
  }

  Taken { bytes: at, lines }
}

inline fn read_ending(line: [u8], from: Size) -> Ending? {
  require from + 8 <= line.size
  claim if result is some(ending) {
    4 <= ending.size <= 7
      and line[from..from + ending.size - 1] == ending.hit.name.bytes
      and line[from + ending.size - 1] == '\n'
  }

  ending = endings[..256][line[from]]
  if line.load_le64(from) & ending.mask != ending.word { return none }
  proof loaded_word_has_bytes(line, from)
  ending
}

inline fn read_digits(text: [u8], digits: Digits) -> Int? {
  require text.size >= 16
  claim if result is some(number) {
    spells(text[..digits], number) and number < 1_000_000_000_000_000
  }

  if digits <= 8 { return read_word(text, 0, digits) }
  high = try read_word(text, 0, digits - 8)
  low = try read_word(text, digits - 8, 8)
  high * 100_000_000 + low
}

// Reads up to eight digits as one word.
inline fn read_word(text: [u8], from: Size, digits: Int) -> Int? {
  require 1 <= digits <= 8, from + 8 <= text.size
  claim if result is some(number) {
    spells(text[from..from + digits], number)
      and number < (if digits < 8 { 10_000_000 } else { 100_000_000 })
  }

  word = text.load_le64(from)
  ones = (word ^ 0x3030_3030_3030_3030) <<% (64 - 8 * digits)
  if (ones | (ones +% 0x7676_7676_7676_7676)) & 0x8080_8080_8080_8080 != 0 { return none }
  proof loaded_word_has_bytes(text, from)
  prove every k in 0..8 { byte_of(ones, k) <= 9 } by bits
  prove every k in 0..8 {
    byte_of(ones, k) == if k + digits < 8 { 0 } else { text[from + k + digits - 8] - '0' }
  }

  prove spells(text[from..from + digits], value_of_word(ones)) by {
    unfold value_of_digits(text[from..from + digits], 10) 9
  }

  add_up(ones)
}

// Each byte is a digit. They're added up in pairs, then fours and then all eight.
inline fn add_up(ones: u64) -> Int {
  proved require every k in 0..8 { byte_of(ones, k) <= 9 }
  claim result == value_of_word(ones)

  twos = ((ones *% (10 * 0x100 + 1)) >> 8) & 0x00ff_00ff_00ff_00ff
  fours = ((twos *% (100 * 0x1_0000 + 1)) >> 16) & 0x0000_ffff_0000_ffff
  Int((fours *% (10_000 * 0x1_0000_0000 + 1)) >> 32)
}

fn Sheet.set_cam(edit self, words: [Str]) {
  name = words.first() else fail Problem.bad_cam
  circuit = Circuit.from_name(name) else fail Problem.unknown_circuit
  var lobes = List<Lobe>()
  for word in words[1..] {
    (first, last) = range(word, :bad_lobe)
    from = Degrees.of(first) else fail Problem.bad_lobe
    to = Degrees.of(last) else fail Problem.bad_lobe
    if from >= to { fail Problem.bad_lobe }
    if lobes.last() is some(before) and from <= before.to { fail Problem.crowded_lobes }
    lobes.push(Lobe { from, to })
  }

  @cabinet.cams[Int(circuit)] = lobes
}

fn Sheet.set_wear(edit self, words: [Str]) {
  [name, contact, amount] = words else fail Problem.bad_wear
  circuit = Circuit.from_name(name) else fail Problem.unknown_circuit
  (first, last) = range(amount, :wear_time)
  least = Millis.of(first) else fail Problem.wear_time
  most = Millis.of(last) else fail Problem.wear_time
  if least > most { fail Problem.wear_time }
  match contact {
    "cam" => @cabinet.cam_wear[Int(circuit)] = Wear { least, most }
    "switch" => @cabinet.switch_wear[Int(circuit)] = Wear { least, most }
    else => fail Problem.bad_wear
  }
}

fn Sheet.set_part(edit self, words: [Str]) {
  [name, pull, travel] = words else fail Problem.bad_part
  part = Part.from_name(name) else fail Problem.unknown_part
  @cabinet.timings[Int(part)] = Timing {
    pull: PartTime.of(number(pull, :bad_part)) else fail Problem.bad_part,
    travel: PartTime.of(number(travel, :bad_part)) else fail Problem.bad_part,
  }
}

fn number(word: Str, problem: Problem) -> Int { word.parse_digits(10) else fail problem }

// Reads 5-9. A lone 5 means 5-5.
fn range(word: Str, problem: Problem) -> (Int, Int) {
  (first, last) = word.cut('-')
  (number(first, problem), number(last else first, problem))
}
