// The details of a turn, which can differ each time that it's repeated: the wear on each uneven
// pulse, and the digits that the tens and hundreds reels turn to. Each answers a question, and a
// turn is still a true one with any details that give the same answers.
import ./baseball { Hit, Score }
import ./cabinet { Cabinet }
import ./machine { Event, Happening }
import ./pulse { Pulse }
import ./record {
  carries, duration_of, is_fair, is_measured, is_possible_wear, is_true_turn, latched_at, pulls,
  pulses, still_at, turns,
}
import ./wiring { Circuit, Part }

// Returns the detail that an event has, if any.
pub fn detail_of(what: Happening, cabinet: Cabinet) -> u32? {
  match what {
    :pulled(pulse) | :missed(pulse, _) if cabinet.is_uneven(pulse.circuit) => u32(pulse.wear)
    :reel_turned(:tens | :hundreds, digit) => u32(digit)
    else => none
  }
}

pub fn with_detail(what: Happening, detail: u32) -> Happening {
  claim result == changed(what, detail)

  match what {
    :pulled(sent) | :missed(sent, _) => {
      pulse = Pulse { ..sent, wear: detail }
      if pulse.shortfall() is some(why) { :missed(pulse, why) } else { :pulled(pulse) }
    }
    :reel_turned(part, _) => :reel_turned(part, detail)
    else => panic("only pulses and reels have details")
  }
}

spec fn changed(what: Happening, detail: u32) -> Happening {
  match what {
    :pulled(sent) | :missed(sent, _) => {
      pulse = Pulse { ..sent, wear: detail }
      if pulse.shortfall() is some(why) { :missed(pulse, why) } else { :pulled(pulse) }
    }
    :reel_turned(part, _) if detail <= 9 => :reel_turned(part, detail)
    else => what
  }
}

// Whether a circuit's wear is more than `amount`, or its reel passes 9 on step `amount` of the
// turn.
pub spec data Answer { is_wear: Bool, circuit: Circuit, amount: Int, is_yes: Bool }

pub spec fn answer_in(what: Happening, earlier: [Event], cabinet: Cabinet) -> Answer? {
  match what {
    :pulled(pulse) | :missed(pulse, _) if cabinet.is_uneven(pulse.circuit) => {
      amount = pulse.shut - pulse.needed
      Answer { is_wear: true, circuit: pulse.circuit, amount, is_yes: pulse.wear > amount }
    }
    :reel_turned(reel, digit) if reel is :tens | :hundreds => {
      circuit: Circuit = if reel == :tens { :tens } else { :hundreds }
      Answer { is_wear: false, circuit, amount: turns(earlier, reel) + 1, is_yes: digit == 0 }
    }
    else => none
  }
}

pub spec fn answers(events: [Event], cabinet: Cabinet) -> [Answer] {
  last = events.last() else return []
  earlier = events[..events.size - 1]
  answer = answer_in(last.what, earlier, cabinet) else return answers(earlier, cabinet)
  answers(earlier, cabinet) + [answer]
}

// This detail could come up in a turn that starts with `runs` on the reels, and gives this answer.
pub spec fn Answer.is_given_by(self, detail: u32, cabinet: Cabinet, runs: Size) -> Bool {
  if @is_wear {
    is_possible_wear(cabinet, @circuit, detail) and @is_yes == (detail > @amount)
  } else {
    shown = if @circuit == :tens { runs / 10 } else { runs / 100 }
    detail == (shown + @amount) % 10 and @is_yes == (detail == 0)
  }
}

pub spec fn are_given_by(given: [Answer], details: [u32], cabinet: Cabinet, runs: Size) -> Bool {
  given.size <= details.size
    and every i in 0..given.size { given[i].is_given_by(details[i], cabinet, runs) }
}

// A turn's events, with these details in place of its own.
pub spec fn retold(events: [Event], details: [u32], cabinet: Cabinet) -> [Event] {
  claim result.size == events.size

  last = events.last() else return []
  earlier = events[..events.size - 1]
  retold(earlier, details, cabinet) + [retold_event(last, earlier, details, cabinet)]
}

spec fn retold_event(event: Event, earlier: [Event], details: [u32], cabinet: Cabinet) -> Event {
  opaque

  if answer_in(event.what, earlier, cabinet) is none { return event }
  detail = details.get(answers(earlier, cabinet).size) else return event
  Event { at: event.at, what: changed(event.what, detail) }
}

// Two events that differ at most in a detail, which made no difference.
spec fn is_like(a: Event, b: Event, cabinet: Cabinet) -> Bool {
  a.at == b.at and match (a.what, b.what) {
    (:pulled(x), :pulled(y)) | (:missed(x, _), :missed(y, _)) => {
      y == Pulse { ..x, wear: y.wear }
        and is_possible_wear(cabinet, y.circuit, y.wear)
        and record.is_fairly_judged(b, cabinet)
    }
    (:reel_turned(x, i), :reel_turned(y, j)) => x == y and (i == 0) == (j == 0)
    (:pulled(_) | :missed(_, _), _) => false
    else => a.what == b.what
  }
}

proof fn retold_event_is_like(
  event: Event,
  earlier: [Event],
  details: [u32],
  cabinet: Cabinet,
  runs: Size,
) {
  require is_fair(earlier + [event], cabinet), is_measured(earlier + [event], cabinet)
  require are_given_by(answers(earlier + [event], cabinet), details, cabinet, runs)
  claim is_like(event, retold_event(event, earlier, details, cabinet), cabinet)
  claim are_given_by(answers(earlier, cabinet), details, cabinet, runs)
  claim if event.what is :reel_turned(:tens, digit) {
    (digit == 0) == ((runs / 10 % 10 + turns(earlier, :tens) + 1) % 10 == 0)
  }
}

// No count or time that the record's rules use can tell these two apart.
spec fn tell_alike(a: [Event], b: [Event], cabinet: Cabinet) -> Bool {
  carries(a) == carries(b)
    and (every circuit: Circuit {
      pulses(a, circuit) == pulses(b, circuit) and latched_at(a, circuit) == latched_at(b, circuit)
    })
    and every part: Part {
      pulls(a, part) == pulls(b, part)
        and turns(a, part) == turns(b, part)
        and still_at(a, cabinet, part) == still_at(b, cabinet, part)
    }
}

proof fn like_events_tell_alike(a: [Event], x: Event, b: [Event], y: Event, cabinet: Cabinet) {
  require a.size == b.size, is_like(x, y, cabinet), tell_alike(a, b, cabinet)
  require a.size == 0 or tell_alike(a[..a.size - 1], b[..b.size - 1], cabinet)
  require is_measured(a + [x], cabinet), is_measured(b, cabinet), is_fair(b, cabinet)
  claim tell_alike(a + [x], b + [y], cabinet)
  claim is_measured(b + [y], cabinet) and is_fair(b + [y], cabinet)
}

proof fn retelling_is_alike(events: [Event], details: [u32], cabinet: Cabinet, runs: Size) {
  require is_fair(events, cabinet), is_measured(events, cabinet)
  require are_given_by(answers(events, cabinet), details, cabinet, runs)
  decreases events.size

  spec told = retold(events, details, cabinet)
  claim is_fair(told, cabinet) and is_measured(told, cabinet) and tell_alike(events, told, cabinet)
  claim events.size == 0 or tell_alike(events[..events.size - 1], told[..told.size - 1], cabinet)
  claim carries(events) == (runs / 10 % 10 + turns(events, :tens)) / 10

  if events.last() is some(last) {
    earlier = events[..events.size - 1]
    retold_event_is_like(last, earlier, details, cabinet, runs)
    retelling_is_alike(earlier, details, cabinet, runs)
    told_earlier = retold(earlier, details, cabinet)
    told_last = retold_event(last, earlier, details, cabinet)
    like_events_tell_alike(earlier, last, told_earlier, told_last, cabinet)
  }
}

// The wheels and the ones reel stand the same, though the other reels may not.
pub spec fn start_alike(a: Score, b: Score) -> Bool {
  a.bases == b.bases and a.outs == b.outs and a.runs % 10 == b.runs % 10
}

// A turn that the machine made, and so a true one.
pub spec data Original { before: Score, hit: Hit, events: List<Event>, after: Score }

// A repeated turn keeps every rule that the original did, if it changes the score in the same way.
pub proof fn repeat_is_true(
  cabinet: Cabinet,
  original: Original,
  before: Score,
  details: [u32],
  after: Score,
) {
  require is_true_turn(cabinet, original.before, original.hit, original.events, original.after)
  require start_alike(original.before, before)
  require are_given_by(answers(original.events, cabinet), details, cabinet, before.runs)
  require after.bases == original.after.bases and after.outs == original.after.outs
  require after.runs - before.runs == original.after.runs - original.before.runs

  spec told = retold(original.events, details, cabinet)
  claim is_true_turn(cabinet, before, original.hit, told, after)
  claim duration_of(told, cabinet) == duration_of(original.events, cabinet)
  claim after.runs % 10 == original.after.runs % 10

  retelling_is_alike(original.events, details, cabinet, before.runs)
}
