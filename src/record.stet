// What has to be true of the events that are recorded for a turn. Only claims use this, and they
// ask the same of a turn whether it's worked out on the machine or repeated from memory.
import ./baseball { Hit, Score, bases_after, home_after }
import ./cabinet { Cabinet }
import ./machine { Event }
import ./wiring { Part }

// The wheels and the reels went from `before` to `after` by the good pulses in `events`.
pub spec fn is_true_turn(
  cabinet: Cabinet,
  before: Score,
  hit: Hit,
  events: [Event],
  after: Score,
) -> Bool {
  is_fair(events, cabinet)
    and reels_follow(before.runs, events, after.runs)
    and wheels_follow(before, hit, events, after)
}

// Each pulse is recorded as missed just if it's too short for its part.
pub spec fn is_fair(events: [Event], cabinet: Cabinet) -> Bool {
  every event in events { is_fairly_judged(event, cabinet) }
}

pub spec fn is_fairly_judged(event: Event, cabinet: Cabinet) -> Bool {
  match event.what {
    :pulled(pulse) => pulse.length() >= cabinet.timings[Int(pulse.circuit.part)].pull
    :missed(pulse, _) => pulse.length() < cabinet.timings[Int(pulse.circuit.part)].pull
    else => true
  }
}

// How many of a part's pulses weren't missed.
pub spec fn pulls(events: [Event], part: Part) -> Int {
  events.count(event => event.what is :pulled(pulse) and pulse.circuit.part == part)
}

// Each reel ends a whole digit further on for each pulse that wasn't missed, and no further.
pub spec fn reels_follow(before: Int, events: [Event], after: Int) -> Bool {
  after % 10 == (before % 10 + pulls(events, :ones)) % 10
    and after / 10 % 10 == (before / 10 % 10 + pulls(events, :tens)) % 10
    and after / 100 == before / 100 + pulls(events, :hundreds)
}

// So does the hit's wheel, by a whole step, and the other wheel gets no pulse.
pub spec fn wheels_follow(before: Score, hit: Hit, events: [Event], after: Score) -> Bool {
  if hit == :out {
    outs = before.outs + pulls(events, :outs)
    pulls(events, :runners) == 0
      and after.outs == outs % 3
      and after.bases == if outs >= 3 { 0 } else { before.bases }
  } else {
    pulls(events, :outs) == 0
      and after.outs == before.outs
      and after.bases == bases_after(before.bases, pulls(events, :runners))
  }
}
