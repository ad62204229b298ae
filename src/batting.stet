// Deals a trial's random hits, an inning at a time or a block at a time.
import masks
import random { Rng }
import ./baseball { Hit }
import ./lanes { Draws, Lanes, Row, lane_count, least_draw_for }

pub const hit_count = 5

// How many there are of each hit, indexed by Hit.
pub type HitCounts = [Size; hit_count]

// The hits are in the order of their table, which `deal_block` relies on.
table hit_at(percentile: Int) -> Hit {
  0..=24  => :single
  25..=34 => :double
  35..=37 => :triple
  38..=44 => :homer
  else    => :out
}

pub fn percent_of(hit: Hit) -> Size { List.filled_by(100, hit_at).count(dealt => dealt == hit) }

// An inning ends with its third out.
pub spec fn is_whole_inning(hits: [Hit]) -> Bool {
  hits.count(hit => hit == :out) == 3 and hits.last() == :out
}

pub fn deal_inning(edit hits: List<Hit>, edit rng: Rng) {
  claim is_whole_inning(hits)

  hits.clear()
  var outs = 0
  while outs < 3 {
    invariant outs == hits.count(hit => hit == :out) and (outs < 3 or is_whole_inning(hits))

    hit = hit_at(rng.below(100))
    hits.push(hit)
    outs += Int(hit == :out)
  }
}

// The least draw that gives each hit after a single.
const thresholds: [u64; 4] = [
  threshold(:double),
  threshold(:triple),
  threshold(:homer),
  threshold(:out),
]

fn threshold(hit: Hit) -> u64 {
  var percentile = 0
  while hit_at(percentile) != hit { percentile += 1 }
  least_draw_for(percentile, 100)
}

// Fills `plays` with a block of hits, each as its position in Hit. About one draw in 10^18 may be a
// freak.
pub simd fn deal_block(start: Lanes, edit plays: [u8]) -> Draws {
  require plays.size % (8 * lane_count) == 0

  lane_bytes = plays.size / lane_count
  var lanes = copy start, least_remainder: Row = [u64.max_value(); lane_count]
  for at in 0..lane_bytes by 8 {
    var words: Row = [0; lane_count]
    for byte in 0..8 {
      draws = lanes.next()
      for k in 0..lane_count {
        least_remainder[k] = min(least_remainder[k], draws[k] *% 100)
        for passed in 0..4 {
          one = u64(1) << (8 * byte)
          words[k] = if draws[k] >= thresholds[passed] { words[k] +% one } else { words[k] }
        }
      }
    }

    for k in 0..lane_count { plays.store_le64(k * lane_bytes + at, words[k]) }
  }

  if least_remainder.all(remainder => remainder >= 100) { :ordinary } else { :may_have_freak }
}

pub simd fn count_hits(plays: [u8]) -> HitCounts {
  var counts: HitCounts = [0; hit_count]
  var at: Size = 0
  while at + 64 <= plays.size {
    for hit in 0..hit_count {
      counts[hit] += masks.bitmask_x64(k => plays[at + k] == u8(hit)).count_ones()
    }

    at += 64
  }

  for play in plays[at..] { counts[play] += 1 }
  counts
}
