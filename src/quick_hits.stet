// The quick reader, which takes a sheet's ordinary hits eight bytes at a time. It refuses nothing,
// and leaves any other line to sheet.stet.
import ./baseball { Hit }
import ./hit_log { HitLog, TimedHit }
import ./sheet_text { has_taken, spells, value_of_word }

// The end of a hit's line, such as "out\n", as the low bytes of a word.
data Ending { word: u64, mask: u64, size: u8, hit: Hit }

// Indexed by the first byte. Where no hit starts with it, no word can match.
const endings: List<Ending> = List.filled_by(256, ending_for)

fn ending_for(first_byte: Int) -> Ending {
  hit = Hit.all.first_where(kind => kind.name[0] == first_byte)
    else return Ending { word: 1, mask: 0, size: 0, hit: :out }
  text = "{hit.name}\n"
  mask = u64.max_value() >> (64 - 8 * text.size)
  Ending { word: text.bytes.load_le64_padded(), mask, size: u8(text.size), hit }
}

const hit_keyword = "hit ".bytes.load_le32(0)

// A time of no more digits than this is always in range.
const most_digits = 15

type Digits = Int where 1 <= it <= most_digits

// The quick reader only takes a line if the text has this many bytes from its start.
pub const lookahead = 32

pub data Taken { bytes: Size, lines: Size }

// A quick way to add the lines at the start of `text` that are good hits with nothing unusual about
// them, such as "hit 2500 double". It stops at any other line.
pub simd fn add_plain_hits(text: [u8], edit hits: HitLog) -> Taken {
  claim never panics
  claim has_taken(text, result.bytes, result.lines, old hits.hits, hits.hits)
  claim not text[..result.bytes].has('\r') and not text[..result.bytes].has('#')

  // Times only grow, so guessing that each is as wide as the last saves waiting to find its end.
  proof sheet_text.empty_has_no_hits()
  var at: Size = 0, lines: Size = 0, digits: Digits = 1
  while at + lookahead <= text.size {
    // It only moves on by a whole line, and only once that line's hit is in the log.
    invariant has_taken(text, at, lines, old hits.hits, hits.hits)

    line = text[at..at + lookahead]
    if line.load_le32(0) != hit_keyword { break }
    guess = if line[4 + digits] == ' ' { read_digits(line[4..], digits) } else { none }
    time = guess else {
      found = line[4..=4 + most_digits].find(' ') else break
      if found == 0 or found == digits { break }
      digits = found
      continue
    }

    ending = read_ending(line, 5 + digits) else break
    if time < hits.latest { break }
    hit = TimedHit { at: time, hit: ending.hit }
    size = 5 + digits + ending.size
    proof sheet_text.plain_line_gives(line[..size - 1], digits, hit)
    proof sheet_text.one_more_line(text, at, at + size - 1)
    hits.push(hit)
    at += size
    lines += 1
  }

  Taken { bytes: at, lines }
}

inline fn read_ending(line: [u8], from: Size) -> Ending? {
  require from + 8 <= line.size
  claim if result is some(ending) {
    4 <= ending.size <= 7
      and line[from..from + ending.size - 1] == ending.hit.name.bytes
      and line[from + ending.size - 1] == '\n'
  }

  ending = endings[..256][line[from]]
  if line.load_le64(from) & ending.mask != ending.word { return none }
  proof loaded_word_has_bytes(line, from)
  ending
}

inline fn read_digits(text: [u8], digits: Digits) -> Int? {
  require text.size >= 16
  claim if result is some(number) {
    spells(text[..digits], number) and number < 1_000_000_000_000_000
  }

  if digits <= 8 { return read_word(text, 0, digits) }
  high = try read_word(text, 0, digits - 8)
  low = try read_word(text, digits - 8, 8)
  high * 100_000_000 + low
}

// Reads up to eight digits as one word.
inline fn read_word(text: [u8], from: Size, digits: Int) -> Int? {
  require 1 <= digits <= 8, from + 8 <= text.size
  claim if result is some(number) {
    spells(text[from..from + digits], number)
      and number < (if digits < 8 { 10_000_000 } else { 100_000_000 })
  }

  word = text.load_le64(from)
  ones = (word ^ 0x3030_3030_3030_3030) <<% (64 - 8 * digits)
  if (ones | (ones +% 0x7676_7676_7676_7676)) & 0x8080_8080_8080_8080 != 0 { return none }
  proof loaded_word_has_bytes(text, from)
  prove every k in 0..8 { byte_of(ones, k) <= 9 } by bits
  prove every k in 0..8 {
    byte_of(ones, k) == if k + digits < 8 { 0 } else { text[from + k + digits - 8] - '0' }
  }

  prove spells(text[from..from + digits], value_of_word(ones)) by {
    unfold value_of_digits(text[from..from + digits], 10) 9
  }

  add_up(ones)
}

// Each byte is a digit. They're added up in pairs, then fours and then all eight.
inline fn add_up(ones: u64) -> Int {
  proved require every k in 0..8 { byte_of(ones, k) <= 9 }
  claim result == value_of_word(ones)

  twos = ((ones *% (10 * 0x100 + 1)) >> 8) & 0x00ff_00ff_00ff_00ff
  fours = ((twos *% (100 * 0x1_0000 + 1)) >> 16) & 0x0000_ffff_0000_ffff
  Int((fours *% (10_000 * 0x1_0000_0000 + 1)) >> 32)
}
