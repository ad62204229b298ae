// A game's hits, in order of time. A sheet may change the cabinet on its last line, so they all
// have to be kept until then, and most take just two bytes.
import ./baseball { Hit }

// `at` is in milliseconds from the start of the game.
pub data TimedHit { at: Size, hit: Hit }

const kinds = 5

// Stands for a gap of this many milliseconds or more, which is then in `long_gaps`.
const long_gap = 13_106

pub type HitLog {
  // Each is the time since the hit before, times five, plus the hit's position in Hit.
  words: List<u16> = [],
  long_gaps: List<Size> = [],
  pub readonly latest: Size = 0,
}

pub fn HitLog.new() -> HitLog { HitLog {} }

pub fn HitLog.size(self) -> Size { @words.size }

pub inline fn HitLog.push(edit self, hit: TimedHit) {
  require hit.at >= @latest

  gap = hit.at - @latest
  if gap >= long_gap { @long_gaps.push(gap) }
  @words.push(u16(min(gap, long_gap) * kinds + Int(hit.hit)))
  @latest = hit.at
}

// Adds all of another log, and returns true, unless it's empty or starts too early.
pub fn HitLog.append(edit self, later: HitLog) -> Bool {
  var mark = Bookmark.new()
  first = later.next(edit mark) else return false
  if first.at < @latest { return false }
  @push(first)
  @words.extend(later.words[mark.count..])
  @long_gaps.extend(later.long_gaps[mark.long_gap..])
  @latest = later.latest
  true
}

// How much of a log has been read.
pub type Bookmark { pub readonly count: Size = 0, long_gap: Size = 0, at: Size = 0 }

pub fn Bookmark.new() -> Bookmark { Bookmark {} }

pub inline fn HitLog.next(self, edit mark: Bookmark) -> TimedHit? {
  word = try @words.get(mark.count)
  mark.count += 1
  if word / kinds < long_gap {
    mark.at += word / kinds
  } else {
    mark.at += @long_gaps[mark.long_gap]
    mark.long_gap += 1
  }

  TimedHit { at: mark.at, hit: Hit.all[word % kinds] }
}

test "a log gives back what was put in it" (plays: List<(Hit, u16, Bool)>) {
  var log = HitLog.new(), hits = List<TimedHit>()
  for (hit, gap, is_at_edge) in plays {
    hits.push(TimedHit {
      at: log.latest + (if is_at_edge { long_gap - gap % 2 } else { Int(gap) }),
      hit,
    })

    log.push(hits[hits.size - 1])
  }

  var mark = Bookmark.new()
  for hit in hits { expect log.next(edit mark) == hit }
  expect log.next(edit mark) is none
}
