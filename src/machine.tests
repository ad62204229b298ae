import ./cabinet { Lobe, Timing, Wear }
import ./plain { Plain, PlainPulse }
import ./samples

fn machine_after(take cabinet: Cabinet, runs: Size, hits: [Hit]) -> Machine {
  var machine = Machine.new(cabinet, runs), rng = random.new(1)
  for hit in hits { _ = machine.play(hit, edit rng) }
  machine
}

fn Machine.misses(self) -> List<(Circuit, Int, Shortfall)> {
  @events.filter_map(event => {
    :missed(pulse, shortfall) = event.what else return none
    (pulse.circuit, pulse.length(), shortfall)
  })
}

fn worn_cam(circuit: Circuit, least: Int, most: Int) -> Cabinet {
  var cabinet = Cabinet.new()
  cabinet.cam_wear[Int(circuit)] = Wear { least, most }
  cabinet
}

test "a run ripples through all three reels, each in its own time" {
  machine = machine_after(Cabinet.new(), 999, [:triple, :single])
  expect machine.events.filter(event => event.what is not :pulled(_)) == [
    Event { at: 225, what: :runners_moved(0b001, true) },
    Event { at: 405, what: :reel_turned(:ones, 0) },
    Event { at: 1505, what: :reel_turned(:tens, 0) },
    Event { at: 1705, what: :reel_turned(:hundreds, 0) },
  ]
  expect machine.score() == Score { runs: 1000, bases: 0b001 }
}

test "one millisecond decides between a whole run and none" {
  expect machine_after(worn_cam(:run, 30, 30), 0, [:homer]).score().runs == 1
  machine = machine_after(worn_cam(:run, 31, 31), 0, [:homer])
  expect machine.score().runs == 0 and machine.misses() == [(:run, 44, :worn)]
}

test "short pulses don't add up" {
  machine = machine_after(worn_cam(:run, 31, 31), 0, [:single, :single, :single, :homer])
  expect machine.score().runs == 0 and machine.misses().size == 4
}

test "the wear of a circuit's two contacts adds up" {
  var cabinet = worn_cam(:run, 16, 16)
  cabinet.switch_wear[Int(Circuit.run)] = Wear { least: 15, most: 15 }
  expect machine_after(cabinet, 0, [:homer]).misses() == [(:run, 44, :worn)]
}

test "uneven wear takes every value in its range" {
  var machine = Machine.new(worn_cam(:run, 31, 34), 0), rng = random.new(1), lengths = Set<Int>()
  for _ in 0..100 {
    _ = machine.play(:homer, edit rng)
    lengths.add(machine.misses()[0].1)
  }

  expect lengths == Set.of([41, 42, 43, 44])
}

test "a missed carry loses ten runs" {
  expect machine_after(worn_cam(:tens, 40, 40), 29, [:homer]).score().runs == 20
}

test "a sluggish reel misses the pulse that comes while it moves" {
  var cabinet = Cabinet.new()
  cabinet.timings[Int(Part.ones)] = Timing { pull: 45, travel: 280 }
  machine = machine_after(cabinet, 0, [:single, :homer])
  expect machine.score().runs == 1 and machine.misses() == [(:run, 20, :still_moving)]
}

test "the motor waits for a part that's still moving" {
  var cabinet = Cabinet.new(), rng = random.new(1)
  cabinet.timings[Int(Part.runners)] = Timing { pull: 50, travel: 5000 }
  var machine = Machine.new(cabinet, 0)
  expect machine.play(:single, edit rng) == 5125 and machine.score() == Score { bases: 0b001 }
}

test "two runners who come home before a lobe count as one" {
  var cabinet = Cabinet.new()
  cabinet.cams[Int(Circuit.run)] = [Lobe { from: 230, to: 245 }]
  machine = machine_after(cabinet, 0, [:single, :homer])
  expect machine.score().runs == 1 and machine.events.has(Event { at: 1125, what: :overrun(:run) })
}

test "a batter whose pulse is missed is out, but the out wheel doesn't count him" {
  machine = machine_after(worn_cam(:single, 26, 26), 0, [:single])
  expect machine.field.put_out == 1 and machine.score() == Score {}
}

// For each set of runners, hits that put them there without earning a run.
const ways_to_fill_bases: List<List<Hit>> = [
  [],
  [:single],
  [:double],
  [:single, :single],
  [:triple],
  [:double, :single],
  [:single, :double],
  [:single, :single, :single],
]

// Each play ends with every contact open and every part still, so this covers games of any length.
test "a new cabinet counts every hit correctly, from every score that it can show" {
  set_time_limit(120s)
  var rng = random.new(1)
  for runs in 0..1000 {
    for bases, hits in ways_to_fill_bases {
      var before = machine_after(Cabinet.new(), runs, hits)
      for outs in 0..3 {
        expect before.score() == Score { runs, bases: u8(bases), outs }
        for hit in Hit.all {
          var machine = copy before
          expect machine.play(hit, edit rng) == 1800
          expect machine.score() == before.score().after(hit)
          expect machine.contacts == Contacts {} and machine.moving == 0
        }

        _ = before.play(:out, edit rng)
      }
    }
  }
}

test "any cabinet in good condition matches the scorebook" (seed: u32, hits: List<Hit>) {
  var rng = random.new(seed)
  var book = Score { runs: 100 * rng.below(10) + rng.between(85, 99) }
  var machine = Machine.new(samples.good_cabinet(edit rng), book.runs)
  for hit in hits {
    _ = machine.play(hit, edit rng)
    book = book.after(hit)
    expect machine.score() == book and machine.misses().is_empty()
  }
}

fn Machine.plain_pulses(self) -> List<PlainPulse> {
  @events.filter_map(event => {
    (pulse, is_missed) = match event.what {
      :pulled(sent) => (sent, false)
      :missed(sent, _) => (sent, true)
      else => return none
    }

    PlainPulse { at: event.at, circuit: Int(pulse.circuit), length: pulse.length(), is_missed }
  })
}

test "any cabinet at all agrees with the plain version" (seed: u32) {
  set_time_limit(120s)
  var rng = random.new(seed)
  cabinet = samples.any_cabinet(edit rng)
  hundreds = rng.between(8, 9)
  var machine = Machine.new(cabinet, 100 * hundreds + 97)
  var plain = Plain { digits: [7, 9, hundreds] }
  var machine_rng = random.new(seed), plain_rng = random.new(seed)
  for _ in 0..12 {
    hit = Hit.all[rng.below(5)]
    expect machine.play(hit, edit machine_rng) == plain.play(cabinet, hit, edit plain_rng)
    expect machine.plain_pulses() == plain.pulses
    expect machine.reels.digits == plain.digits and machine.field.outs == plain.outs
    expect machine.field.bases == plain.runners.sum(base => 1 << (base - 1))
    expect machine.events.map(event => event.at).is_sorted()
  }
}
