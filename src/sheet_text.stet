// Which hits a sheet's text has. Only claims use this, and they ask it of every way of reading one.
import ./baseball { Hit }
import ./hit_log { TimedHit }

pub spec fn words_on(line: [u8]) -> [[u8]] { line.cut('#').0.word_list() }

// A line comes without its LF, so a CR may only be its last byte.
pub spec fn has_lone_return(line: [u8]) -> Bool {
  any i in 0..line.size - 1 { line[i] == '\r' }
}

// An editor may show what follows any of these as a line of its own.
pub spec fn has_break_in_comment(line: [u8]) -> Bool {
  comment = line.cut('#').1 else return false
  comment.contains("\u{b}".bytes)
    or comment.contains("\u{c}".bytes)
    or comment.contains("\u{85}".bytes)
    or comment.contains("\u{2028}".bytes)
    or comment.contains("\u{2029}".bytes)
}

pub spec fn is_hit_line(line: [u8]) -> Bool { words_on(line).first() == "hit".bytes }

pub spec fn hit_named(word: [u8]) -> Hit? { Hit.all.first_where(hit => hit.name.bytes == word) }

// The hit that a line gives, if it's `hit MS KIND`.
pub spec fn hit_on(line: [u8]) -> TimedHit? {
  words = words_on(line)
  if words.size != 3 or not is_hit_line(line) { return none }
  at = try words[1].parse_digits(10)
  if at > 1_000_000_000_000_000 { return none }
  TimedHit { at, hit: try hit_named(words[2]) }
}

pub spec fn hits_on(line: [u8]) -> [TimedHit] {
  if hit_on(line) is some(hit) { [hit] } else { [] }
}

pub spec fn hits_in(text: [u8]) -> [TimedHit] {
  opaque

  text.parts('\n').flat_map(hits_on)
}

pub spec fn starts_line(text: [u8], at: Int) -> Bool {
  at == 0 or (0 < at <= text.size and text[at - 1] == '\n')
}

// The first `bytes` of the text are whole lines, each of which has added its hit.
pub spec fn has_taken(
  text: [u8],
  bytes: Int,
  lines: Int,
  before: [TimedHit],
  after: [TimedHit],
) -> Bool {
  starts_line(text, bytes)
    and after == before + hits_in(text[..bytes])
    and lines == hits_in(text[..bytes]).size
    and lines == text[..bytes].count(byte => byte == '\n')
}

// A file may start with this, which is no part of its first line.
pub const byte_order_mark = "\u{feff}"

spec fn first_line_at(file: [u8]) -> Int {
  if file.starts_with(byte_order_mark.bytes) { byte_order_mark.size } else { 0 }
}

pub spec fn hits_of_sheet(file: [u8]) -> [TimedHit] { hits_in(file[first_line_at(file)..]) }

// A reader that has come to `at` has passed only whole lines, and `hits` are theirs.
pub spec fn has_read(file: [u8], at: Int, hits: [TimedHit]) -> Bool {
  first = first_line_at(file)
  first <= at <= file.size
    and (at == file.size or starts_line(file[first..], at - first))
    and hits == hits_in(file[first..at])
}

pub proof fn reads_on(file: [u8], from: Int, to: Int, hits: [TimedHit]) {
  claim if has_read(file, from, hits)
      and from <= to <= file.size
      and (to == file.size or starts_line(file[from..], to - from)) {
    has_read(file, to, hits + hits_in(file[from..to]))
  }

  first = first_line_at(file)
  if has_read(file, from, hits) and from < to <= file.size {
    hits_join(file[first..to], from - first)
  }
}

// `ahead` has all of the next line, with its LF unless the file ends first.
pub proof fn reads_line(file: [u8], at: Int, ahead: [u8], hits: [TimedHit]) {
  spec size = ahead.find_or_end('\n')

  require has_read(file, at, hits), ahead.is_prefix_of(file[at..])
  require size < ahead.size or at + size == file.size

  claim has_read(file, at + min(size + 1, ahead.size), hits + hits_on(ahead[..size]))

  line = ahead[..min(size + 1, ahead.size)]
  reads_on(file, at, at + line.size, hits)
  empty_has_no_hits()
  if size < ahead.size { one_more_line(ahead, 0, size) } else { unfold hits_in(line) }
}

pub proof fn empty_has_no_hits() { claim hits_in([]) == [] }

// Text can be cut at the start of any line.
pub proof fn hits_join(text: [u8], at: Int) {
  require starts_line(text, at)
  claim hits_in(text) == hits_in(text[..at]) + hits_in(text[at..])

  empty_has_no_hits()
  if at > 0 {
    first = text[..at - 1]
    parts_join(first, '\n', text[at..])
    parts_join(first, '\n', [])
    prove text == first + ['\n'] + text[at..] and text[..at] == first + ['\n'] + []
  }
}

// A line that runs from `from` to an LF at `to` adds its hit to those before it.
pub proof fn one_more_line(text: [u8], from: Int, to: Int) {
  require starts_line(text, from), from <= to < text.size
  require text[to] == '\n', not text[from..to].has('\n')
  claim hits_in(text[..to + 1]) == hits_in(text[..from]) + hits_on(text[from..to])
  claim text[..to + 1].count(byte => byte == '\n') == text[..from].count(byte => byte == '\n') + 1

  hits_join(text[..to + 1], from)
  parts_join(text[from..to], '\n', [])
  prove text[..to + 1][from..] == text[from..to] + ['\n'] + []
  unfold hits_in(text[..to + 1][from..])
}

// A line such as "hit 2500 double" gives the hit that it seems to.
pub proof fn plain_line_gives(line: [u8], digits: Int, hit: TimedHit) {
  require 1 <= digits, 5 + digits <= line.size, hit.at <= 1_000_000_000_000_000
  require line[..4] == "hit ".bytes, spells(line[4..4 + digits], hit.at)
  require line[4 + digits] == ' ', line[5 + digits..] == hit.hit.name.bytes
  claim hit_on(line) == hit and not line.has('\n') and not line.has('\r') and not line.has('#')

  (time, kind) = (line[4..4 + digits], line[5 + digits..])
  prove hit_named(kind) == hit.hit
  prove every byte in line { byte == ' ' or '0' <= byte <= '9' or 'a' <= byte <= 'z' }
  first_word(line, 0, 3)
  first_word(line[3..], 1, 1 + digits)
  first_word(line[4 + digits..], 1, 1 + kind.size)
}

proof fn first_word(text: [u8], from: Int, to: Int) {
  require 0 <= from < to <= text.size, to == text.size or text[to] == ' '
  require every i in 0..from { text[i] == ' ' }
  require every i in from..to { text[i] > ' ' }
  claim text.word_list() == [text[from..to]] + text[to..].word_list()
}

pub spec fn spells(digits: [u8], number: Int) -> Bool {
  (every byte in digits { '0' <= byte <= '9' }) and value_of_digits(digits, 10) == number
}

// The word's bytes are digits, and the lowest comes first.
pub spec fn value_of_word(word: u64) -> Int {
  10_000_000 * byte_of(word, 0)
    + 1_000_000 * byte_of(word, 1)
    + 100_000 * byte_of(word, 2)
    + 10_000 * byte_of(word, 3)
    + 1000 * byte_of(word, 4)
    + 100 * byte_of(word, 5)
    + 10 * byte_of(word, 6)
    + byte_of(word, 7)
}
