import random { Rng }
import ./cabinet { Lobe, Wear }
import ./samples { cabinet_with }
import ./wiring { Circuit }

fn expect_same(found: Trial?, expected: Trial) {
  trial = found else panic("the trial was abandoned")
  expect (trial.innings, trial.plays, trial.miscounted)
    == (expected.innings, expected.plays, expected.miscounted)
  expect (trial.runs_earned, trial.runs_lost, trial.runs_gained)
    == (expected.runs_earned, expected.runs_lost, expected.runs_gained)
  expect trial.by_circuit == expected.by_circuit
  [first, expected_first] = [trial, expected].map(results => {
    results.first_miscounted.map(it => (it.number, it.reels, it.hits, it.wear.stand_in()))
  }) else {
    panic("there are two")
  }

  expect first == expected_first
}

// Returns none where `run` would leave the whole trial to the machine.
fn survey_in_small_blocks(cabinet: Cabinet, reels: Size, innings: Size, seed: u64) -> Trial? {
  survey_all_legs(try Plan.new(cabinet, reels, innings, seed, tile_bytes))?.trial
}

test "a curator's cabinets get the plain trial's results" {
  set_time_limit(120s)
  cabinet = cabinet_with(
    each(
      "",
      "wear run switch 12-36; wear tens cam 20-38",
      "part ones 45 280",
      Circuit.all.map(it => "wear {it.name} cam 0-16; wear {it.name} switch 0-16").join(";"),
      "motor 1500; cam run 53-68 113-128 174-188 235-250; cam tens 271-289; cam hundreds 314-329;"
        + "wear run switch 5-20; wear tens cam 4-32; wear single cam 0-14; wear single switch 0-3",
      // Its first miscount is many blocks into the trial.
      "wear run cam 0-5; wear hundreds cam 29-32",
      "cam triple 10-25 70-85 130-145 190-205",
    )
  )
  expect_same(survey_in_small_blocks(cabinet, 907, 1500, 3), trial.run(cabinet, 907, 1500, 3))
}

test "any cabinet gets the plain trial's results" (seed: u32, innings: u8) {
  var rng = random.new(seed)
  cabinet = samples.mixed_cabinet(edit rng)

  reels = rng.between(950, 999)
  expect_same(run(cabinet, reels, innings + 1, seed), trial.run(cabinet, reels, innings + 1, seed))
}

test "a cabinet with times of any size gets them too, over several blocks" (seed: u64) {
  set_time_limit(120s)
  var rng = random.new(seed)
  cabinet = samples.wild_cabinet(edit rng)
  (reels, innings) = (rng.below(1000), rng.between(1, 1000))
  if Plan.new(cabinet, reels, innings, seed, tile_bytes) is none { return }  // it's too intricate
  expected = trial.run(cabinet, reels, innings, seed)
  expect_same(survey_in_small_blocks(cabinet, reels, innings, seed), expected)
}

test "a cabinet in good condition has no miscounted inning, and misses no pulse" (seed: u32) {
  var rng = random.new(seed)
  found = run(samples.good_cabinet(edit rng), rng.below(1000), 200, seed)
  expect (found.miscounted, found.runs_lost, found.runs_gained) == (0, 0, 0)
  expect found.by_circuit.all(tally => tally.missed == 0 and tally.overruns == 0)
  expect found.by_circuit[Int(Circuit.run)].pulses == found.runs_earned
}

// Has four workers take jobs and finish them, in a random order, until they have all gone home.
fn work_in_any_order(edit agenda: Agenda, plan: Plan, edit rng: Rng) {
  var workers = List.filled_by(4, core => Worker.new(core, plan))
  var jobs = List<Job?>.filled(4, none)
  while not workers.is_empty() {
    i = rng.below(workers.size)
    match jobs[i].take() {
      none => jobs[i] = agenda.next(workers[i].wants, plan)
      some(:go_home) => {
        _ = jobs.remove(i)
        if workers.remove(i).judge is some(judge) { agenda.take_judge(judge) }
      }
      some(job) => agenda.finish(workers[i].work(job, plan))
    }
  }
}

test "jobs may finish in any order" (seed: u32) {
  set_time_limit(120s)
  var rng = random.new(seed)
  cabinet = if rng.chance(0.7) {
    samples.worn_cabinet(edit rng)
  } else {
    cabinet_with("wear hundreds cam 31")
  }

  plan = Plan.new(cabinet, 0, 600, seed, tile_bytes) else panic("it isn't intricate")
  var agenda = Agenda.new(plan)
  work_in_any_order(edit agenda, plan, edit rng)
  expect_same(agenda.results(plan)?.trial, trial.run(cabinet, 0, 600, seed))
}

test "a cabinet with too many lobes to learn is played on the machine" {
  var cabinet = cabinet_with("part outs 2 1; wear out cam 0-9")
  cabinet.cams[Int(Circuit.out)] = List.filled_by(70, i => Lobe { from: 2 * i, to: 2 * i + 1 })
  expect survey_in_small_blocks(cabinet, 0, 20, 1) is none
  expect_same(run(cabinet, 0, 20, 1), trial.run(cabinet, 0, 20, 1))
}

test "a cabinet with more hazards than a word has bits is played on the machine" {
  // Each lobe has its own width, and each step of the runners cuts the run cam's lobe to another.
  var cabinet = cabinet_with("part runners 1 1; part ones 1 1; cam run 0-360; wear run cam 0-1800")
  for index in 0..4 {
    cabinet.cam_wear[index] = Wear { least: 0, most: 100 + index }
    cabinet.cams[index] =
      List.filled_by(12, i => { Lobe { from: 25 * i + index, to: 26 * i + index + 1 } })
  }

  expect cabinet.lobe_count() <= playbook.most_lobes and Layout.new(cabinet) is none
  expect_same(run(cabinet, 0, 20, 1), trial.run(cabinet, 0, 20, 1))
}

test "a cabinet that fills its playbook is played on the machine" {
  set_time_limit(120s)
  var cabinet = cabinet_with("motor 3600; part runners 5 1; wear single cam 0-9")
  cabinet.cams[Int(Circuit.single)] = List.filled_by(48, i => Lobe { from: 2 * i, to: 2 * i + 1 })
  expect Plan.new(cabinet, 0, 2000, 1, tile_bytes) is not none
  expect survey_in_small_blocks(cabinet, 0, 2000, 1) is none
  expect_same(run(cabinet, 0, 2000, 1), trial.run(cabinet, 0, 2000, 1))
}

test "a playbook that fills late in a survey doesn't end it" (seed: u32) {
  set_time_limit(120s)
  var rng = random.new(seed)
  cabinet = cabinet_with("wear {["run", "tens", "out"][rng.below(3)]} cam 0-{rng.between(31, 40)}")
  var plan = Plan.new(cabinet, rng.below(1000), 3000, seed, tile_bytes) else panic("it's simple")

  // There's room for just what these innings learn, and then more are added.
  var agenda = Agenda.new(plan)
  work_in_any_order(edit agenda, plan, edit rng)
  (plan.room, plan.innings) = (agenda.ledger.judges[0].entry_count(), 3000 + rng.between(1, 800))
  expect_same(
    survey_all_legs(plan)?.trial,
    trial.run(cabinet, plan.start.reels, plan.innings, seed),
  )
}

// Returns a draw that Rng.below makes again for this span, if there is one, or else that's as near.
fn any_freak(span: Int, edit rng: Rng) -> u64 {
  draws = List.filled_by(30, _ => lanes.least_draw_for(rng.below(span), span))
  draws.min_by(draw => draw *% u64(span)) else panic("there are thirty")
}

fn any_wear_span(cabinet: Cabinet, edit rng: Rng) -> Int {
  layout = Layout.new(cabinet) else panic("it has few hazards")
  dice = rng.choice(layout.dice) else return 100
  if dice.second > 1 and rng.chance(0.5) { dice.second } else { dice.first }
}

// Returns the seed whose stream of this number begins with `draw`, by undoing SplitMix64.
fn seed_that_draws(draw: u64, stream: u64) -> u64 {
  var word = samples.rng_that_draws(draw).stand_in().1
  word = (word ^ (word >> 31) ^ (word >> 62)) *% 0x3196_42b2_d24d_8ec3
  word = (word ^ (word >> 27) ^ (word >> 54)) *% 0x96de_1b17_3f11_9089
  seed = (word ^ (word >> 30) ^ (word >> 60)) -% (4 * stream + 2) *% 0x9e37_79b9_7f4a_7c15
  var rng = random.stream(seed, Int(stream))
  expect rng.next() == draw
  seed
}

test "a seed with a freak draw is surveyed too, and gets the plain trial's results" (choice: u32) {
  set_time_limit(120s)
  var rng = random.new(choice)
  cabinet = samples.worn_cabinet(edit rng)
  seed = if rng.chance(0.3) {
    seed_that_draws(any_freak(100, edit rng), 0)
  } else {
    seed_that_draws(any_freak(any_wear_span(cabinet, edit rng), edit rng), 1)
  }

  (reels, innings) = (rng.below(1000), rng.between(1, 400))
  expected = trial.run(cabinet, reels, innings, seed)
  expect_same(survey_in_small_blocks(cabinet, reels, innings, seed), expected)
}

test "a trial's legs add up to the whole, wherever it's cut" (seed: u32) {
  var rng = random.new(seed)
  (cabinet, reels, cut) = (samples.mixed_cabinet(edit rng), rng.between(950, 999), rng.below(41))
  var so_far = trial.play_leg(cabinet, Checkpoint.new(reels, seed), cut)
  so_far.extend(trial.play_leg(cabinet, so_far.end, 40 - cut))
  expect_same(so_far.trial, trial.run(cabinet, reels, 40, seed))
}

// Returns a generator that comes to `draw` after this many others, by undoing xoshiro256**'s steps.
fn rng_that_comes_to(draw: u64, others: Size) -> Rng {
  var state = samples.rng_that_draws(draw).stand_in()
  for _ in 0..others {
    (b_and_d, b_and_c) = (state.3.rotate_right(45), state.1 ^ state.2)
    a = state.0 ^ b_and_d
    b = b_and_c ^ (b_and_c <<% 17) ^ (b_and_c <<% 34) ^ (b_and_c <<% 51)
    state = (a, b, state.1 ^ a ^ b, b_and_d ^ b)
  }

  start = Rng.from_stand_in(state) else panic("it isn't zero")
  var landing = Leap.new(others).from(start)
  expect landing.next() == draw
  start
}

// Places at the ends of lanes and of blocks are the likeliest.
fn any_place(edit rng: Rng) -> Size {
  max(rng.below(1600).round_up(1 << rng.below(10)) + rng.between(-2, 1), 0)
}

// Returns a plan of a few blocks, with a freak among its hits, on its tape, or both.
fn freakish_plan(edit rng: Rng) -> Plan {
  cabinet = samples.worn_cabinet(edit rng)
  var plan = Plan.new(cabinet, rng.below(1000), rng.between(100, 500), rng.next(), tile_bytes)
    else panic("it isn't intricate")
  kind = rng.below(4)
  if kind <= 1 {
    plan.start.batting = rng_that_comes_to(any_freak(100, edit rng), any_place(edit rng))
  }

  if kind >= 1 {
    freak = any_freak(any_wear_span(cabinet, edit rng), edit rng)
    plan.start.wear = rng_that_comes_to(freak, any_place(edit rng))
  }

  plan
}

test "freak draws anywhere in a survey get the machine's results" (seed: u32) {
  set_time_limit(120s)
  var rng = random.new(seed)
  plan = freakish_plan(edit rng)
  expect_same(
    survey_all_legs(plan)?.trial,
    trial.play_leg(plan.cabinet, plan.start, plan.innings).trial,
  )
}

test "a leg that stops early is the machine's, whatever order its jobs finish in" (seed: u32) {
  set_time_limit(120s)
  var rng = random.new(seed)
  plan = freakish_plan(edit rng)
  var agenda = Agenda.new(plan)
  work_in_any_order(edit agenda, plan, edit rng)
  leg = agenda.results(plan) else panic("it isn't intricate")
  expected = trial.play_leg(plan.cabinet, plan.start, leg.trial.innings)
  expect_same(leg.trial, expected.trial)
  expect (leg.end.innings, leg.end.reels) == (expected.end.innings, expected.end.reels)
  expect leg.end.batting.stand_in() == expected.end.batting.stand_in()
  expect leg.end.wear.stand_in() == expected.end.wear.stand_in()
}

test "a leg keeps all but a block of the innings before a freak" {
  var plan =
    Plan.new(cabinet_with("wear out cam 0-40"), 0, 2000, 1, tile_bytes) else panic("it's simple")

  // Either comes at about the thousandth inning, and a block has about a hundred.
  if each(true, false) {
    plan.start.batting = rng_that_comes_to(0, 5500)
  } else {
    plan.start.wear = rng_that_comes_to(0, 3000)
  }

  expect survey_one_leg(plan) is some(leg) and 850 < leg.trial.innings < 1050
}
