// Runs one of random's generators from sixteen places at once, in vector lanes. The numbers are
// those that the generator would give one by one.
import random { Rng }

pub const lane_count = 16

// A number for each lane.
pub type Row = [u64; lane_count]

// A polynomial over single bits, with the lowest power first.
type Polynomial = [u64; 4]

// The generator is xoshiro256**, whose step is a linear map of its 256 bits. This is that map's
// characteristic polynomial, without the term x^256.
const characteristic: Polynomial = [
  0x9d11_6f2b_b0f0_f001, 0x0280_002b_cefd_1a5e, 0x04b4_edcf_2625_9f85, 0x0003_c03c_3f3e_cb19,
]

// A jump over a number of draws. It's x^draws modulo the characteristic polynomial, whose terms say
// which of the next 256 states add up to the one that's wanted.
pub type Leap { terms: Polynomial }

pub fn Leap.new(draws: Size) -> Leap {
  var terms: Polynomial = [1, 0, 0, 0]
  for bit in reverse 0..u64(draws).bit_width() {
    terms = squared(terms)
    if (draws >> bit) & 1 == 1 { terms = times_x(terms) }
  }

  Leap { terms }
}

fn has_term(terms: Polynomial, power: Int) -> Bool { (terms[power / 64] >> (power % 64)) & 1 == 1 }

fn plus(a: Polynomial, b: Polynomial) -> Polynomial {
  [a[0] ^ b[0], a[1] ^ b[1], a[2] ^ b[2], a[3] ^ b[3]]
}

fn times_x(terms: Polynomial) -> Polynomial {
  shifted: Polynomial = [
    terms[0] <<% 1,
    (terms[1] <<% 1) | (terms[0] >> 63),
    (terms[2] <<% 1) | (terms[1] >> 63),
    (terms[3] <<% 1) | (terms[2] >> 63),
  ]
  if has_term(terms, 255) { plus(shifted, characteristic) } else { shifted }
}

fn squared(terms: Polynomial) -> Polynomial {
  var product: Polynomial = [0; 4]
  for power in reverse 0..256 {
    product = times_x(product)
    if has_term(terms, power) { product = plus(product, terms) }
  }

  product
}

// Returns the generator as it would be after the leap's draws.
pub fn Leap.from(self, start: Rng) -> Rng {
  var rng = copy start, sum: [u64; 4] = [0; 4]
  for power in 0..256 {
    (a, b, c, d) = rng.stand_in()
    if has_term(@terms, power) { sum = plus(sum, [a, b, c, d]) }
    _ = rng.next()
  }

  Rng.from_stand_in((sum[0], sum[1], sum[2], sum[3])) else panic("a generator never reaches zero")
}

const zeros: Row = [0; lane_count]

pub type Lanes { a: Row = zeros, b: Row = zeros, c: Row = zeros, d: Row = zeros }

// Returns each lane's next draw, as Rng.next would.
pub inline fn Lanes.next(edit self) -> Row {
  var draws = zeros
  for k in 0..lane_count {
    draws[k] = (@b[k] *% 5).rotate_left(7) *% 9
    shifted = @b[k] <<% 17
    @c[k] ^= @a[k]
    @d[k] ^= @b[k]
    @b[k] ^= @c[k]
    @a[k] ^= @d[k]
    @c[k] ^= shifted
    @d[k] = @d[k].rotate_left(45)
  }

  draws
}

simd fn Lanes.after(self, leap: Leap) -> Lanes {
  var lanes = copy self, sum = Lanes {}
  for power in 0..256 {
    mask = u64(0) -% u64(has_term(leap.terms, power))
    for k in 0..lane_count {
      sum.a[k] ^= lanes.a[k] & mask
      sum.b[k] ^= lanes.b[k] & mask
      sum.c[k] ^= lanes.c[k] & mask
      sum.d[k] ^= lanes.d[k] & mask
    }

    _ = lanes.next()
  }

  sum
}

// Cuts a generator's draws into blocks that can be made in any order, on any core. Each block has
// `lane_draws` in a row for each lane, one lane after another.
pub type Blocks { upcoming: Lanes, to_next: Leap }

pub fn Blocks.new(start: Rng, lane_draws: Size) -> Blocks {
  to_next_lane = Leap.new(lane_draws)
  var lanes = Lanes {}, rng = copy start
  for k in 0..lane_count {
    (lanes.a[k], lanes.b[k], lanes.c[k], lanes.d[k]) = rng.stand_in()
    rng = to_next_lane.from(rng)
  }

  Blocks { upcoming: lanes, to_next: Leap.new(lane_count * lane_draws) }
}

// Returns the lanes at the start of the next block.
pub fn Blocks.next(edit self) -> Lanes { replace(edit @upcoming, @upcoming.after(@to_next)) }

// Very rarely, Rng.below throws a draw away and makes another. Lanes don't, so whatever they make
// from such a *freak* draw onward is wrong.
pub type Draws = ordinary | may_have_freak

// Rng.below(span) scales a draw by span / 2^64. Returns the least draw that gives `value`.
pub fn least_draw_for(value: Int, span: Int) -> u64 {
  require 0 <= value < span

  (quotient, remainder) = u64(value).div_wide(0, u64(span))
  quotient + u64(remainder != 0)
}
