// A plain version of the mechanism, with no masks and no list of edges. It looks at every contact
// in every millisecond, and calls none of the real code.
import random { Rng }
import ./baseball { Hit }
import ./cabinet { Cabinet, Wear }

// The circuits are single, double, triple, homer, out, run, tens and hundreds. The parts are the
// runner wheel, the out wheel and the three reels.
const part_of = [0, 0, 0, 0, 1, 2, 3, 4]

// What shuts the switches of the last three circuits.
const shutters = ["runner wheel", "ones reel", "tens reel"]

pub data PlainPulse { at: Int, circuit: Int, length: Int, is_missed: Bool }

pub data Plain {
  digits: [Int; 3],
  runners: List<Int> = [],  // The base that each is on, where 0 is the plate.
  outs: Int = 0,
  switches: [Bool; 8] = [false; 8],
  pulses: List<PlainPulse> = [],
  causes: List<Text> = [],  // Why each of the turn's missed pulses was missed.
}

// Returns when the motor rests.
pub fn Plain.play(edit self, cabinet: Cabinet, hit: Hit, edit rng: Rng) -> Int {
  @pulses.clear()
  @causes.clear()
  @runners.push(0)
  @switches[Int(hit)] = true

  // For each millisecond of a circuit's pulse so far, whether its part was still.
  var stillness = List.filled(8, List<Bool>())
  var travel_left = [0; 5], shut_for = [0; 8], now = 0
  loop {
    var is_arriving = [false; 5]
    for part in 0..5 {
      is_arriving[part] = travel_left[part] == 1
      if travel_left[part] > 0 { travel_left[part] -= 1 }
    }

    for circuit in 0..8 {
      is_shut = cabinet.cams[circuit].any(lobe => {
        lobe.from * cabinet.turn_time / 360 <= now < lobe.to * cabinet.turn_time / 360
      })

      if shut_for[circuit] > 0 and not is_shut and @switches[circuit] {
        wear =
          roll(cabinet.cam_wear[circuit], edit rng) + roll(cabinet.switch_wear[circuit], edit rng)
        var length = 0
        for age, is_still in stillness[circuit] {
          if age >= wear and is_still { length += 1 }
        }

        timing = cabinet.timings[part_of[circuit]]
        @pulses.push(PlainPulse { at: now, circuit, length, is_missed: length < timing.pull })
        if length >= timing.pull {
          travel_left[part_of[circuit]] = timing.travel
        } else {
          @causes.push(cause(circuit, shut_for[circuit], stillness[circuit], wear, timing.pull))
        }

        stillness[circuit].clear()
        if circuit >= 5 { @switches[circuit] = false }
      }

      shut_for[circuit] = if is_shut { shut_for[circuit] + 1 } else { 0 }
    }

    for part in 0..5 {
      if is_arriving[part] { @step(part) }
    }

    for circuit in 0..8 {
      if shut_for[circuit] > 0 and @switches[circuit] {
        stillness[circuit].push(travel_left[part_of[circuit]] == 0)
      }
    }

    if now >= cabinet.turn_time and travel_left.all(left => left == 0) { break }
    now += 1
  }

  @switches[Int(hit)] = false
  @runners.retain(base => base > 0)
  now
}

fn cause(circuit: Int, lobe: Int, stillness: [Bool], wear: Int, pull: Int) -> Text {
  if lobe < pull { return "the lobe gave only {lobe}" }
  if stillness.size < pull {
    return "the {shutters[circuit - 5]} came {lobe - stillness.size} ms late"
  }

  if stillness.count(is_still => is_still) < pull { return "it was still moving" }
  "wear took {min(wear, stillness.size)}"
}

fn roll(wear: Wear, edit rng: Rng) -> Int {
  if wear.least < wear.most { rng.between(wear.least, wear.most) } else { wear.most }
}

fn Plain.step(edit self, part: Int) {
  if part == 0 {
    for edit base in @runners { base += 1 }
    if @runners.has(4) { @switches[5] = true }
    @runners.retain(base => base < 4)
  } else if part == 1 {
    @outs = (@outs + 1) % 3
    if @outs == 0 { @runners.retain(base => base == 0) }
  } else {
    @digits[part - 2] = (@digits[part - 2] + 1) % 10
    if @digits[part - 2] == 0 and part < 4 { @switches[part + 4] = true }
  }
}
