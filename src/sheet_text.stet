// Which hits a sheet's text has. Only claims use this, and they ask it of every way of reading one.
import ./baseball { Hit }
import ./hit_log { TimedHit }

pub spec fn words_on(line: [u8]) -> [[u8]] { line.cut('#').0.word_list() }

pub spec fn is_hit_line(line: [u8]) -> Bool { words_on(line).first() == "hit".bytes }

pub spec fn hit_named(word: [u8]) -> Hit? { Hit.all.first_where(hit => hit.name.bytes == word) }

// The hit that a line gives, if it's `hit MS KIND`.
pub spec fn hit_on(line: [u8]) -> TimedHit? {
  words = words_on(line)
  if words.size != 3 or not is_hit_line(line) { return none }
  at = try words[1].parse_digits(10)
  if at > 1_000_000_000_000_000 { return none }
  TimedHit { at, hit: try hit_named(words[2]) }
}

pub spec fn hits_on(line: [u8]) -> [TimedHit] {
  if hit_on(line) is some(hit) { [hit] } else { [] }
}
