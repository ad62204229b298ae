// What has to be true of the events that are recorded for a turn. Only claims use this, and they
// ask the same of a turn whether it's worked out on the machine or repeated from memory.
import ./baseball { Hit, Score, bases_after, home_after }
import ./cabinet { Cabinet }
import ./camshaft { ends_lobe, lobes_ended, shut_since }
import ./machine { Event, Happening }
import ./pulse { Pulse, Shortfall }
import ./wiring { Circuit, Part }

// Each lobe of the hit's cam sent a pulse, every pulse was measured and judged rightly, and the
// wheels and the reels went from `before` to `after` by the good ones.
pub spec fn is_true_turn(
  cabinet: Cabinet,
  before: Score,
  hit: Hit,
  events: [Event],
  after: Score,
) -> Bool {
  ball = wiring.circuit_for(hit)
  is_fair(events, cabinet)
    and is_measured(events, cabinet)
    and pulses(events, ball) == lobes_ended(cabinet, ball, cabinet.turn_time)
    and tens_are_recorded(before.runs, events, pulls(events, :tens))
    and reels_follow(before.runs, events, after.runs)
    and wheels_follow(before, hit, events, after)
}

// Each pulse is recorded as missed just if it's too short for its part, and for the true cause.
pub spec fn is_fair(events: [Event], cabinet: Cabinet) -> Bool {
  every event in events { is_fairly_judged(event, cabinet) }
}

pub spec fn is_fairly_judged(event: Event, cabinet: Cabinet) -> Bool {
  match event.what {
    :pulled(pulse) => pulse.length() >= cabinet.timings[Int(pulse.circuit.part)].pull
    :missed(pulse, cause) => pulse.length() < cabinet.timings[Int(pulse.circuit.part)].pull
      and is_to_blame(cause, pulse, event.at, cabinet)
    else => true
  }
}

// The pulse that ended at `at` had enough time until this cause took its share, and not after.
pub spec fn is_to_blame(cause: Shortfall, pulse: Pulse, at: Int, cabinet: Cabinet) -> Bool {
  lobe = at - shut_since(cabinet, pulse.circuit, at)
  pull = cabinet.timings[Int(pulse.circuit.part)].pull
  match cause {
    :short_lobe => lobe < pull
    :late_part => pulse.shut < pull <= lobe and pulse.circuit is :run | :tens | :hundreds
    :still_moving => pulse.shut - pulse.wait < pull <= pulse.shut
    :worn => pulse.shut - pulse.wear < pull <= pulse.shut - pulse.wait
  }
}

// How many of a part's pulses weren't missed.
pub spec fn pulls(events: [Event], part: Part) -> Int {
  events.count(event => event.what is :pulled(pulse) and pulse.circuit.part == part)
}

// Each reel ends a whole digit further on for each pulse that wasn't missed, and no further.
pub spec fn reels_follow(before: Int, events: [Event], after: Int) -> Bool {
  after % 10 == (before % 10 + pulls(events, :ones)) % 10
    and after / 10 % 10 == (before / 10 % 10 + pulls(events, :tens)) % 10
    and after / 100 == before / 100 + pulls(events, :hundreds)
}

// The record has each step of the tens reel, and says which of them passed 9.
pub spec fn tens_are_recorded(before: Int, events: [Event], steps: Int) -> Bool {
  turns(events, :tens) == steps and carries(events) == (before / 10 % 10 + steps) / 10
}

pub spec fn turns(events: [Event], reel: Part) -> Int {
  events.count(event => event.what is :reel_turned(part, _) and part == reel)
}

pub spec fn carries(events: [Event]) -> Int { events.count(event => sets(event.what, :hundreds)) }

// The hit's wheel makes a whole step for each good pulse, and the other wheel gets none.
pub spec fn wheels_follow(before: Score, hit: Hit, events: [Event], after: Score) -> Bool {
  if hit == :out {
    outs = before.outs + pulls(events, :outs)
    pulls(events, :runners) == 0
      and after.outs == outs % 3
      and after.bases == if outs >= 3 { 0 } else { before.bases }
  } else {
    pulls(events, :outs) == 0
      and after.outs == before.outs
      and after.bases == bases_after(before.bases, pulls(events, :runners))
  }
}

// Each pulse's length comes from the cams, the wear and what happened before it in the turn.
pub spec fn is_measured(events: [Event], cabinet: Cabinet) -> Bool {
  last = events.last() else return true
  earlier = events[..events.size - 1]
  is_measured(earlier, cabinet) and match last.what {
    :pulled(pulse) | :missed(pulse, _) => is_truly_measured(pulse, last.at, earlier, cabinet)
    else => true
  }
}

// A pulse ends with its lobe. It began with the lobe too, or when its latch was set if that's
// later.
pub spec fn is_truly_measured(pulse: Pulse, at: Int, earlier: [Event], cabinet: Cabinet) -> Bool {
  circuit = pulse.circuit
  began = max(shut_since(cabinet, circuit, at), latched_at(earlier, circuit))
  ends_lobe(cabinet, circuit, at)
    and pulse.late == began - shut_since(cabinet, circuit, at)
    and pulse.shut == at - began
    and pulse.wait == max(min(still_at(earlier, cabinet, circuit.part), at) - began, 0)
    and is_possible_wear(cabinet, circuit, pulse.wear)
    and pulse.needed == cabinet.timings[Int(circuit.part)].pull
}

pub spec fn is_possible_wear(cabinet: Cabinet, circuit: Circuit, wear: Int) -> Bool {
  (cam, switch) = (cabinet.cam_wear[Int(circuit)], cabinet.switch_wear[Int(circuit)])
  cam.least + switch.least <= wear <= cam.most + switch.most
}

// When a part has finished moving for the latest of its good pulses.
pub spec fn still_at(events: [Event], cabinet: Cabinet, part: Part) -> Int {
  last = events.last() else return 0
  if last.what is :pulled(pulse) and pulse.circuit.part == part {
    last.at + cabinet.timings[Int(part)].travel
  } else {
    still_at(events[..events.size - 1], cabinet, part)
  }
}

// The motor rests once it has gone round and every part has stopped.
pub spec fn duration_of(events: [Event], cabinet: Cabinet) -> Int {
  wheels = max(still_at(events, cabinet, :runners), still_at(events, cabinet, :outs))
  upper_reels = max(still_at(events, cabinet, :tens), still_at(events, cabinet, :hundreds))
  max(cabinet.turn_time, max(wheels, max(still_at(events, cabinet, :ones), upper_reels)))
}

// When a latch was last set, or 0 if that wasn't in this turn. An overrun comes just after the
// arrival that found the latch still set.
pub spec fn latched_at(events: [Event], latch: Circuit) -> Int {
  claim result >= 0 and (Int(latch) >= Int(Circuit.run) or result == 0)

  last = events.last() else return 0
  if last.what == :overrun(latch) and events.size >= 2 {
    latched_at(events[..events.size - 2], latch)
  } else if sets(last.what, latch) {
    last.at
  } else {
    latched_at(events[..events.size - 1], latch)
  }
}

pub spec fn sets(what: Happening, latch: Circuit) -> Bool {
  match what {
    :runners_moved(_, is_home) => is_home and latch == :run
    :reel_turned(:ones, digit) => digit == 0 and latch == :tens
    :reel_turned(:tens, digit) => digit == 0 and latch == :hundreds
    else => false
  }
}

// How many pulses a circuit sent, whether or not they were missed.
pub spec fn pulses(events: [Event], circuit: Circuit) -> Int {
  events.count(
    event => event.what is :pulled(pulse) | :missed(pulse, _) and pulse.circuit == circuit
  )
}

pub spec fn misses(events: [Event], circuit: Circuit) -> Int {
  events.count(event => event.what is :missed(pulse, _) and pulse.circuit == circuit)
}

pub spec fn overruns(events: [Event], latch: Circuit) -> Int {
  events.count(event => event.what == :overrun(latch))
}
