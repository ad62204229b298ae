// Cabinets and hits for other tests, mostly made from a seed.
import random { Rng }
import ./baseball { Hit }
import ./hit_log { Bookmark, HitLog, TimedHit }
import ./cabinet { Cabinet, Lobe, Timing, Wear }
import ./sheet { Sheet }
import ./wiring { Circuit, Part }

// Returns the cabinet that a sheet's lines give. They're divided by semicolons.
pub fn cabinet_with(lines: Str) -> Cabinet {
  var sheet = Sheet.new()
  for line in lines.split(';') { sheet.add_line(line) }
  sheet.cabinet
}

// Returns a cabinet in any state of repair. Angles and times are mostly multiples of five, and a
// degree is often a millisecond, so that many things happen at the same moment.
pub fn any_cabinet(edit rng: Rng) -> Cabinet {
  var cabinet = Cabinet.new()
  cabinet.turn_time = if rng.chance(0.7) { 360 } else { rng.between(360, 500) }
  for edit cam in cabinet.cams {
    if rng.chance(0.5) { continue }
    cam.clear()
    var from = 5 * rng.below(10)
    while from < 360 {
      to = min(from + 5 * rng.between(1, 10), 360)
      cam.push(Lobe { from, to })
      from = to + 5 * rng.between(1, 20)
    }
  }

  for edit wear in cabinet.cam_wear { wear = any_wear(edit rng) }
  for edit wear in cabinet.switch_wear { wear = any_wear(edit rng) }
  for edit timing in cabinet.timings {
    longest = if rng.chance(0.8) { 5 } else { 40 }
    timing = Timing { pull: 5 * rng.between(1, 3), travel: 5 * rng.between(1, longest) }
  }

  cabinet
}

fn any_wear(edit rng: Rng) -> Wear {
  if rng.chance(0.8) { return Wear {} }
  least = rng.below(8)
  Wear { least, most: least + rng.below(8) }
}

// Returns a new cabinet with a few things wrong, as a museum might have.
pub fn worn_cabinet(edit rng: Rng) -> Cabinet {
  var cabinet = Cabinet.new()
  if rng.chance(0.3) { cabinet.turn_time = rng.between(1400, 2000) }
  first_worn = if rng.chance(0.5) { 0 } else { Int(Circuit.run) }
  is_all_worn = rng.chance(0.2)
  for index in first_worn..Circuit.all.size {
    if is_all_worn or rng.chance(0.3) { cabinet.cam_wear[index] = deep_wear(edit rng) }
    if is_all_worn or rng.chance(0.3) { cabinet.switch_wear[index] = deep_wear(edit rng) }
  }

  for edit cam in cabinet.cams {
    if not rng.chance(0.15) { continue }
    for edit lobe in cam {
      lobe = Lobe { from: lobe.from + rng.between(-9, 5), to: lobe.to + rng.between(-2, 9) }
    }

    if rng.chance(0.1) { cam.pop() }
    if rng.chance(0.1) { cam.push(Lobe { from: 340, to: 360 }) }
  }

  for edit timing in cabinet.timings {
    if rng.chance(0.1) { timing.travel = rng.between(1, 400) }
  }

  cabinet
}

pub fn mixed_cabinet(edit rng: Rng) -> Cabinet {
  if rng.chance(0.6) { worn_cabinet(edit rng) } else { any_cabinet(edit rng) }
}

fn deep_wear(edit rng: Rng) -> Wear {
  least = rng.below(10)
  Wear { least, most: least + rng.below(30) }
}

// Returns a cabinet whose times are of any size that a sheet allows. Its pulls and its wear are on
// the scale of its lobes, so that the draws matter.
pub fn wild_cabinet(edit rng: Rng) -> Cabinet {
  var cabinet = Cabinet.new()
  cabinet.turn_time = rng.between(360, if rng.chance(0.5) { 2000 } else { 60_000 })
  lobe_time = cabinet.turn_time / 24
  for edit cam in cabinet.cams {
    if rng.chance(0.7) { continue }
    cam.clear()
    var from = rng.below(100)
    while from < 360 {
      to = min(from + rng.between(1, 60), 360)
      cam.push(Lobe { from, to })
      from = to + rng.between(1, 120)
    }
  }

  for edit wear in cabinet.cam_wear { wear = wild_wear(lobe_time, edit rng) }
  for edit wear in cabinet.switch_wear { wear = wild_wear(lobe_time, edit rng) }
  for edit timing in cabinet.timings {
    longest = if rng.chance(0.9) { 2 * lobe_time } else { 60_000 }
    timing = Timing { pull: rng.between(1, lobe_time), travel: rng.between(1, longest) }
  }

  cabinet
}

fn wild_wear(lobe_time: Size, edit rng: Rng) -> Wear {
  if rng.chance(0.7) { return Wear {} }
  least = rng.below(lobe_time / 4)
  Wear { least, most: rng.between(least, if rng.chance(0.9) { lobe_time } else { 60_000 }) }
}

// Returns a cabinet in good condition, with nothing to spare. Each lobe begins after the move that
// it depends on, and the worst wear leaves just enough of each pulse.
pub fn good_cabinet(edit rng: Rng) -> Cabinet {
  var cabinet = Cabinet.new()
  degree_time = rng.between(1, 20)
  cabinet.turn_time = 360 * degree_time
  for edit cam in cabinet.cams { cam.clear() }

  width = rng.between(1, 15)
  gap = rng.between(1, 20)
  for edit timing in cabinet.timings {
    timing = Timing {
      pull: rng.between(1, width * degree_time),
      travel: rng.between(1, gap * degree_time),
    }
  }

  slots: List<List<Circuit>> = [
    [:single, :double, :triple, :homer, :out],
    [:run],
    [:double, :triple, :homer],
    [:run],
    [:triple, :homer],
    [:run],
    [:homer],
    [:run],
    [:tens],
    [:hundreds],
  ]
  for slot, circuits in slots {
    from = slot * (width + gap)
    for circuit in circuits {
      cabinet.cams[Int(circuit)].push(Lobe { from, to: from + width })
    }
  }

  for index, circuit in Circuit.all {
    spare = width * degree_time - cabinet.timings[Int(circuit.part)].pull
    on_cam = rng.between(0, spare)
    cabinet.cam_wear[index] = Wear { least: rng.between(0, on_cam), most: on_cam }
    cabinet.switch_wear[index] = Wear { least: spare - on_cam, most: spare - on_cam }
  }

  cabinet
}

// With fewer kinds of hit, the same turns soon come round again. The times are of any width.
pub fn any_hits(count: Size, edit rng: Rng) -> HitLog {
  var hits = HitLog.new()
  (first_kind, longest_gap) = (rng.below(4), 10.pow(rng.below(8)))
  var at = if rng.chance(0.3) { 0 } else { max(10.pow(rng.below(15)) - 100_000, 0) }
  for _ in 0..count {
    at += rng.below(longest_gap)
    hits.push(TimedHit { at, hit: Hit.all[rng.between(first_kind, 4)] })
  }

  hits
}

pub fn list_hits(log: HitLog) -> List<TimedHit> {
  var hits = List<TimedHit>(), mark = Bookmark.new()
  while log.next(edit mark) is some(hit) { hits.push(hit) }
  hits
}

// Returns a timer that runs out near one of the hits, mostly within a millisecond, and how many of
// them come by then.
pub fn any_timer(hits: HitLog, edit rng: Rng) -> (Size, Size) {
  times = list_hits(hits).map(hit => hit.at)
  offset = if rng.chance(0.8) { rng.between(-1, 1) } else { rng.below(10_000) }
  timer = max(times[rng.below(times.size)] + offset, 0)
  (timer, times.count(at => at <= timer))
}

// Returns the lines of a sheet that give this cabinet.
pub fn sheet_for(cabinet: Cabinet) -> Text {
  var text = "motor {cabinet.turn_time}\n"
  for index, circuit in Circuit.all {
    lobes = cabinet.cams[index].map(lobe => " {lobe.from}-{lobe.to}").join("")
    (cam, switch) = (cabinet.cam_wear[index], cabinet.switch_wear[index])
    text.add("cam {circuit.name}{lobes}\n")
    text.add("wear {circuit.name} cam {cam.least}-{cam.most}\n")
    text.add("wear {circuit.name} switch {switch.least}-{switch.most}\n")
  }

  for index, timing in cabinet.timings {
    text.add("part {Part.all[index].name} {timing.pull} {timing.travel}\n")
  }

  text
}

// Returns a generator whose first draw is this one, by undoing xoshiro256**'s scrambler.
pub fn rng_that_draws(draw: u64) -> Rng {
  b = (draw *% 0x8e38_e38e_38e3_8e39).rotate_right(7) *% 0xcccc_cccc_cccc_cccd
  Rng.from_stand_in((0x1234_5678_9abc_def1, b, 0x7654_3210_fedc_ba97, 5))
    else panic("it isn't zero")
}
