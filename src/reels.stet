// The three score reels. A ratchet holds each one at a digit, so it can't rest between two.

pub type Digit = Int where 0 <= it <= 9

// 0 is the ones reel, 1 the tens and 2 the hundreds.
pub type Place = Int where 0 <= it <= 2

// How often the hundreds reel has passed 9, which the cabinet doesn't show. The limit keeps the
// runs within a Size.
type Rollovers = Size where it < (1 << 56) / 1000

pub data Reels { digits: [Digit; 3], rollovers: Rollovers }

pub fn Reels.new(runs: Size) -> Reels {
  claim result.runs() == runs

  Reels { digits: [runs % 10, runs / 10 % 10, runs / 100 % 10], rollovers: runs / 1000 }
}

pub fn Reels.runs(self) -> Size {
  claim result % 10 == @digits[0] and result / 10 % 10 == @digits[1]
  claim result / 100 == @digits[2] + 10 * @rollovers

  @digits[0] + 10 * @digits[1] + 100 * @digits[2] + 1000 * @rollovers
}

// Turns one reel by one digit, and returns whether it passed from 9 to 0. Carrying that to the next
// reel takes another pulse.
pub fn Reels.step(edit self, place: Place) -> Bool {
  claim every each in 0..3 {
    @digits[each] == ((old @digits)[each] + Int(each == place)) % 10
  }

  claim result == (@digits[place] == 0)
  claim @rollovers == old @rollovers + Int(result and place == 2)

  is_past_nine = @digits[place] == 9
  @digits[place] = if is_past_nine { 0 } else { @digits[place] + 1 }
  if is_past_nine and place == 2 { @rollovers += 1 }
  is_past_nine
}

test "a reel that passes 9 doesn't turn its neighbor" {
  var reels = Reels.new(198)
  expect not reels.step(0) and reels.runs() == 199
  expect reels.step(0) and reels.runs() == 190
  expect reels.step(1) and reels.runs() == 100
}

test "the hundreds reel rolls over" {
  var reels = Reels.new(1900)
  expect reels.step(2) and reels == Reels { digits: [0, 0, 0], rollovers: 2 }
}
