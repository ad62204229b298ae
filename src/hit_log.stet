// A game's hits, in order of time. A sheet may change the cabinet on its last line, so they all
// have to be kept until then, and most take just two bytes.
import ./baseball { Hit }

// `at` is in milliseconds from the start of the game.
pub data TimedHit { at: Size, hit: Hit }

const kinds = 5

// Stands for a gap of this many milliseconds or more, which is then in `long_gaps`.
const long_gap = 13_106

pub type HitLog {
  // Each is the time since the hit before, times five, plus the hit's position in Hit.
  words: List<u16> = [],
  long_gaps: List<Size> = [],
  pub readonly latest: Size = 0,

  // What was put in the log, for claims to read.
  pub readonly hits: ProofOnly<List<TimedHit>> = proof_only([]),
}
  claim @hits.size == @words.size and @latest == time_after(@hits, @hits.size)
  claim @long_gaps.size == long_count(@words)
  claim every i in 0..@words.size { is_packed(@hits, @words, @long_gaps, i) }

pub HitLog is Equal {
  fn equals(self, other: HitLog) -> Bool {
    @words == other.words and @long_gaps == other.long_gaps and @latest == other.latest
  }
}

spec fn time_after(hits: [TimedHit], count: Int) -> Int {
  if 0 < count <= hits.size { hits[count - 1].at } else { 0 }
}

spec fn long_count(words: [u16]) -> Int { words.count(word => word >= long_gap * kinds) }

spec fn is_packed(hits: [TimedHit], words: [u16], long_gaps: [Size], i: Int) -> Bool {
  require 0 <= i < words.size == hits.size

  gap = hits[i].at - time_after(hits, i)
  gap >= 0
    and words[i] == min(gap, long_gap) * kinds + Int(hits[i].hit)
    and (gap < long_gap or long_gaps.get(long_count(words[..i])) == gap)
}

pub proof fn HitLog.is_in_order_from(self, first: Int) {
  require 0 <= first < @hits.size
  decreases @hits.size - first
  claim every i in first..@hits.size { @hits[first].at <= @hits[i].at }

  if first + 1 < @hits.size { @is_in_order_from(first + 1) }
}

pub fn HitLog.new() -> HitLog {
  claim result.hits == []

  HitLog {}
}

pub fn HitLog.size(self) -> Size {
  claim result == @hits.size

  @words.size
}

pub inline fn HitLog.push(edit self, hit: TimedHit) {
  require hit.at >= @latest
  claim @hits == old @hits + [hit]

  gap = hit.at - @latest
  if gap >= long_gap { @long_gaps.push(gap) }
  @words.push(u16(min(gap, long_gap) * kinds + Int(hit.hit)))
  @latest = hit.at
  @hits = proof_only(@hits + [hit])
}

// Adds all of another log, and returns true, unless it's empty or starts too early.
pub fn HitLog.append(edit self, later: HitLog) -> Bool {
  claim result == (later.hits.first() is some(hit) and hit.at >= old @latest)
  claim @hits == if result { old @hits + later.hits } else { old @hits }

  var mark = Bookmark.new()
  first = later.next(edit mark) else return false
  if first.at < @latest { return false }
  @push(first)
  spec start = self
  @words.extend(later.words[mark.count..])
  @long_gaps.extend(later.long_gaps[mark.long_gap..])
  @latest = later.latest
  @hits = proof_only(@hits + later.hits[1..])
  prove mark.long_gap == long_count(later.words[..1])
  prove every i in 0..start.words.size { is_packed(@hits, @words, @long_gaps, i) }

  prove every i in start.words.size..@words.size { is_packed(@hits, @words, @long_gaps, i) }

  true
}

// How much of a log has been read.
pub type Bookmark { pub readonly count: Size = 0, long_gap: Size = 0, at: Size = 0 }

pub fn Bookmark.new() -> Bookmark { Bookmark {} }

// A bookmark only makes sense in the log that it has come through.
pub spec fn Bookmark.is_in(self, log: HitLog) -> Bool {
  @count <= log.words.size
    and @at == time_after(log.hits, @count)
    and @long_gap == long_count(log.words[..@count])
}

pub inline fn HitLog.next(self, edit mark: Bookmark) -> TimedHit? {
  claim if (old mark).is_in(self) { mark.is_in(self) and result == @hits.get(old mark.count) }
  claim mark.count == old mark.count + Int(result is not none)

  word = try @words.get(mark.count)
  mark.count += 1
  if word / kinds < long_gap {
    mark.at += word / kinds
  } else {
    mark.at += @long_gaps[mark.long_gap]
    mark.long_gap += 1
  }

  TimedHit { at: mark.at, hit: Hit.all[word % kinds] }
}

// Undoes the latest `next`, so that its hit will be given again.
pub inline fn HitLog.step_back(self, edit mark: Bookmark) {
  require mark.count > 0
  claim if (old mark).is_in(self) { mark.is_in(self) }
  claim mark.count == old mark.count - 1

  mark.count -= 1
  word = @words[mark.count]
  if word / kinds < long_gap {
    mark.at -= word / kinds
  } else {
    mark.long_gap -= 1
    mark.at -= @long_gaps[mark.long_gap]
  }
}

test "a log gives back what was put in it" (plays: List<(Hit, u16, Bool)>) {
  var log = HitLog.new(), hits = List<TimedHit>()
  for (hit, gap, is_at_edge) in plays {
    hits.push(TimedHit {
      at: log.latest + (if is_at_edge { long_gap - gap % 2 } else { Int(gap) }),
      hit,
    })

    log.push(hits[hits.size - 1])
  }

  var mark = Bookmark.new()
  for hit in hits {
    expect log.next(edit mark) == hit
    log.step_back(edit mark)
    expect log.next(edit mark) == hit
  }

  expect log.next(edit mark) is none
}
