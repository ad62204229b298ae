import ./cabinet { Lobe, Timing }

fn machine_after(take cabinet: Cabinet, runs: Size, hits: [Hit]) -> Machine {
  var machine = Machine.new(cabinet, runs), rng = random.new(1)
  for hit in hits { _ = machine.play(hit, edit rng) }
  machine
}

fn Machine.misses(self) -> List<(Circuit, Int, Shortfall)> {
  @events.filter_map(event => {
    :missed(pulse, shortfall) = event.what else return none
    (pulse.circuit, pulse.length(), shortfall)
  })
}

fn worn_cam(circuit: Circuit, least: Int, most: Int) -> Cabinet {
  var cabinet = Cabinet.new()
  cabinet.cam_wear[Int(circuit)] = Wear { least, most }
  cabinet
}

test "a run ripples through all three reels, each in its own time" {
  machine = machine_after(Cabinet.new(), 999, [:triple, :single])
  expect machine.events.filter(event => event.what is not :pulled(_)) == [
    Event { at: 225, what: :runners_moved(0b001, true) },
    Event { at: 405, what: :reel_turned(:ones, 0) },
    Event { at: 1505, what: :reel_turned(:tens, 0) },
    Event { at: 1705, what: :reel_turned(:hundreds, 0) },
  ]
  expect machine.score() == Score { runs: 1000, bases: 0b001 }
}

test "one millisecond decides between a whole run and none" {
  expect machine_after(worn_cam(:run, 30, 30), 0, [:homer]).score().runs == 1
  machine = machine_after(worn_cam(:run, 31, 31), 0, [:homer])
  expect machine.score().runs == 0 and machine.misses() == [(:run, 44, :worn)]
}

test "short pulses don't add up" {
  machine = machine_after(worn_cam(:run, 31, 31), 0, [:single, :single, :single, :homer])
  expect machine.score().runs == 0 and machine.misses().size == 4
}

test "the wear of a circuit's two contacts adds up" {
  var cabinet = worn_cam(:run, 16, 16)
  cabinet.switch_wear[Int(Circuit.run)] = Wear { least: 15, most: 15 }
  expect machine_after(cabinet, 0, [:homer]).misses() == [(:run, 44, :worn)]
}

test "uneven wear takes every value in its range" {
  var machine = Machine.new(worn_cam(:run, 31, 34), 0), rng = random.new(1), lengths = Set<Int>()
  for _ in 0..100 {
    _ = machine.play(:homer, edit rng)
    lengths.add(machine.misses()[0].1)
  }

  expect lengths == Set.of([41, 42, 43, 44])
}

test "a missed carry loses ten runs" {
  expect machine_after(worn_cam(:tens, 40, 40), 29, [:homer]).score().runs == 20
}

test "a sluggish reel misses the pulse that comes while it moves" {
  var cabinet = Cabinet.new()
  cabinet.timings[Int(Part.ones)] = Timing { pull: 45, travel: 280 }
  machine = machine_after(cabinet, 0, [:single, :homer])
  expect machine.score().runs == 1 and machine.misses() == [(:run, 20, :still_moving)]
}

test "the motor waits for a part that's still moving" {
  var cabinet = Cabinet.new(), rng = random.new(1)
  cabinet.timings[Int(Part.runners)] = Timing { pull: 50, travel: 5000 }
  var machine = Machine.new(cabinet, 0)
  expect machine.play(:single, edit rng) == 5125 and machine.score() == Score { bases: 0b001 }
}

test "two runners who come home before a lobe count as one" {
  var cabinet = Cabinet.new()
  cabinet.cams[Int(Circuit.run)] = [Lobe { from: 230, to: 245 }]
  machine = machine_after(cabinet, 0, [:single, :homer])
  expect machine.score().runs == 1 and machine.events.has(Event { at: 1125, what: :overrun(:run) })
}

test "a batter whose pulse is missed is out, but the out wheel doesn't count him" {
  machine = machine_after(worn_cam(:single, 26, 26), 0, [:single])
  expect machine.field.put_out == 1 and machine.score() == Score {}
}
