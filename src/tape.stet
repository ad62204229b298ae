// Makes a trial's wear in advance, as a tape. It isn't known which pulse a draw will fall to, so
// each cell says which hazards would be too much for a pulse whose draws began there.
import ./hazards { Dice, Layout }
import ./lanes { Draws, Lanes, Row, lane_count, least_draw_for }

// Each lane fills this many words at a time.
const tile_words = 4
pub const tile_bytes = 8 * tile_words

// A hazard's bit is set if the number that's looked at is `least` or more.
data Mark { bit: u64, least: u64 }

// Looks at a draw itself if there's one die, and otherwise at the sum of the two.
data Gauge { dice: Dice, marks: List<Mark> }

pub type Punch {
  draws_per_cell: Int where 1 <= it <= 2,
  bytes_per_cell: Int where 1 <= it <= 8,
  gauges: List<Gauge>,

  // Each span divides one of these. A draw that Rng.below would make again for a span is very near
  // a multiple of 2^64 / span, and so one test does for all the spans that divide a number.
  multiples: List<u32>,
}

// This keeps a false alarm to one in 10^12 draws.
const largest_multiple = 1 << 24

pub fn Punch.new(layout: Layout) -> Punch {
  var gauges = List<Gauge>(), multiples: List<u32> = [1]
  for dice in layout.dice {
    var marks = List<Mark>()
    for place, hazard in layout.hazards {
      if hazard.dice != dice { continue }
      too_much = hazard.spare + 1
      least = if dice.second == 1 { least_draw_for(too_much, dice.first) } else { u64(too_much) }
      marks.push(Mark { bit: u64(1) << place, least })
    }

    if not marks.is_empty() { gauges.push(Gauge { dice, marks }) }
    for span in [dice.first, dice.second] {
      last = Int(multiples[multiples.size - 1])
      both = last / last.gcd(span) * span
      if both <= largest_multiple {
        multiples[multiples.size - 1] = u32(both)
      } else {
        multiples.push(u32(span))
      }
    }
  }

  Punch {
    draws_per_cell: layout.draws_per_cell,
    bytes_per_cell: layout.bytes_per_cell,
    gauges,
    multiples,
  }
}

// Fills `tape` from a block of draws.
pub simd fn Punch.fill(self, start: Lanes, edit tape: [u8]) -> Draws {
  require tape.size % (tile_bytes * lane_count) == 0

  lane_bytes = tape.size / lane_count
  cells = tile_bytes / @bytes_per_cell
  draw_count = cells * @draws_per_cell
  zeros: Row = [0; lane_count]
  var lanes = copy start, is_ordinary = true

  // A cell's second draw may be the next cell's first, so the lanes stay one draw ahead.
  var draws = [zeros; 2 * tile_bytes + 1], sums = [zeros; tile_bytes], words = [zeros; tile_words]
  draws[draw_count] = lanes.next()
  for at in 0..lane_bytes by tile_bytes {
    draws[0] = draws[draw_count]
    for i in 1..=draw_count { draws[i] = lanes.next() }
    for multiple in @multiples {
      is_ordinary = is_ordinary & is_clear_of(multiple, draws[..draw_count])
    }

    words = [zeros; tile_words]
    for gauge in @gauges {
      if gauge.dice.second == 1 {
        for mark in gauge.marks { @punch(mark, draws[..cells], edit words) }
        continue
      }

      (first, second) = (u32(gauge.dice.first), u32(gauge.dice.second))
      for cell in 0..cells {
        (a, b) = (draws[cell * @draws_per_cell], draws[cell * @draws_per_cell + 1])
        var sum = zeros
        for k in 0..lane_count { sum[k] = scale(a[k], first) + scale(b[k], second) }
        sums[cell] = sum
      }

      for mark in gauge.marks { @punch(mark, sums[..cells], edit words) }
    }

    for k in 0..lane_count {
      edit part = tape[k * lane_bytes + at..k * lane_bytes + at + tile_bytes]
      for word in 0..tile_words { part.store_le64(8 * word, words[word][k]) }
    }
  }

  if is_ordinary { :ordinary } else { :may_have_freak }
}

// Returns where the first cell that may have a freak begins, once `fill` has said that there's one.
pub fn Punch.find_freak(self, start: Lanes, lane_bytes: Size) -> Size {
  var lanes = copy start, places = List<Size>()
  for at in 0..lane_bytes by @bytes_per_cell {
    for _ in 0..@draws_per_cell {
      for k, draw in lanes.next() {
        if @multiples.any(multiple => draw *% u64(multiple) < multiple) {
          places.push(k * lane_bytes + at)
        }
      }
    }
  }

  places.min() else panic("fill found one")
}

inline fn is_clear_of(multiple: u32, draws: [Row]) -> Bool {
  var least: Row = [u64.max_value(); lane_count]
  for row in draws {
    for k in 0..lane_count { least[k] = min(least[k], row[k] *% u64(multiple)) }
  }

  var near = 0
  for k in 0..lane_count { near |= Int(least[k] < multiple) }
  near == 0
}

// Returns draw * span / 2^64, by the 32-bit multiplications that vectors have.
inline fn scale(draw: u64, span: u32) -> u64 {
  ((draw >> 32) * span + (((draw & 0xffff_ffff) * span) >> 32)) >> 32
}

// Sets one hazard's bit in the cells of a tile, given the number to look at for each.
inline fn Punch.punch(self, mark: Mark, numbers: [Row], edit words: [Row; tile_words]) {
  cells_per_word = numbers.size / tile_words
  for word in 0..tile_words {
    var bits = words[word], bit = mark.bit
    for row in numbers.chunk(word, cells_per_word) {
      for k in 0..lane_count {
        bits[k] = if row[k] >= mark.least { bits[k] | bit } else { bits[k] }
      }

      bit = bit.rotate_left(8 * @bytes_per_cell)
    }

    words[word] = bits
  }
}
