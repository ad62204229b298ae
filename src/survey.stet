// A *survey* runs a trial on all cores, with just the results that `trial.run` would give. It plays
// each different turn on the machine once, and from then on only looks it up.
//
// Its work is these five jobs. An agenda hands them out (survey_agenda.stet) to a worker on each
// core (survey_worker.stet).
//
// 1. *Deal* a *block* of random hits (batting.stet), which the agenda then cuts at the end of an
//    inning. Sixteen vector *lanes* each make a part of the block (lanes.stet).
// 2. *Boil* those innings down to *steps*, the plays that have to be followed on the cabinet
//    (steps.stet). The cabinet's *focus* says which plays those are (focus.stet).
// 3. Give each step a *cue*, which says where to look it up (cues.stet). One block's cues are a
//    *batch*.
// 4. Meanwhile, *punch* the random wear into pieces of *tape* (tape.stet). The tape has a bit for
//    each *hazard*, which is a way that uneven wear can decide whether a pulse is missed
//    (hazards.stet).
// 5. Have a *judge* follow a batch along the tape, and count what goes wrong (judge.stet). If no
//    wear is drawn, there's no tape, and each core has a judge of its own.
//
// A judge looks steps up in its *playbook* (playbook.stet). A turn that isn't there yet is played
// on the machine, and that's a *lesson*. To save a branch, a judge may first *peek* at the two bits
// of tape that are likeliest to matter (peeks.stet).
//
// All that assumes that Rng.below uses every draw, but it makes a *freak* one again. So a survey
// goes in *legs*. One ends before an *obstacle*, such as a freak or a full playbook
// (survey_ending.stet), the machine plays past that, and another begins. A *ledger* gives each
// leg's results (survey_ledger.stet).
part survey_worker, survey_agenda, survey_ending, survey_ledger

import cores
import random { Rng }
import tasks
import ./baseball { Hit }
import ./batting { HitCounts, hit_count }
import ./cabinet { Cabinet }
import ./cues { Cue, Prompter }
import ./focus
import ./hazards { Layout }
import ./judge { Findings, Judge }
import ./lanes { Blocks, Lanes, Leap, lane_count }
import ./peeks
import ./playbook { Index, reach }
import ./steps { Digest, Digested, Focus }
import ./tape { Punch, tile_bytes }
import ./trial { Checkpoint, Inning, Leg, Tallies, Trial }
import ./wiring

// The bytes of hits or of tape that each lane makes for a full block. It isn't a power of two, or
// the lanes would fight over one set of the cache.
const most_lane_bytes = 6208

// Surveys a trial, or plays it all on the machine if the cabinet is too intricate to learn.
pub fn run(cabinet: Cabinet, reels: Size, innings: Size, seed: u64) -> Trial {
  claim result.innings == innings and result.names_a_real_miscount(cabinet, 0)

  plan = Plan.new(cabinet, reels, innings, seed, lane_bytes_for(innings))
  if take plan is some(whole) and survey_all_legs(whole) is some(joined) { return joined.trial }
  trial.run(cabinet, reels, innings, seed)
}

// A byte from each lane makes sixteen hits. With 55% outs, that's a little under three innings.
const innings_per_lane_byte = 3

// Even a short trial has about this many blocks, so that the cores can share it.
const fewest_blocks = 4

fn lane_bytes_for(innings: Size) -> Size {
  needed = innings / fewest_blocks / innings_per_lane_byte + 1
  min(needed.round_up(tile_bytes), most_lane_bytes)
}

// Gets through all of the plan's innings, a leg at a time, with a detour on the machine after each
// that ends early. Returns none if the first leg is abandoned. If a later one is, the machine plays
// the rest.
fn survey_all_legs(take whole: Plan) -> Leg? {
  claim if result is some(leg) {
    leg.trial.innings == old whole.innings
      and leg.follows(old whole.start.innings, old whole.cabinet)
  }

  innings = whole.innings
  var plan = take whole
  var so_far = try survey_one_leg(plan)
  while so_far.trial.innings < innings {
    invariant so_far.trial.innings <= innings
      and so_far.follows(old whole.start.innings, plan.cabinet)

    // This is a little more than a block, so it nearly always gets past what stopped the leg.
    detour = min(innings_per_lane_byte * plan.lane_bytes, innings - so_far.trial.innings)
    so_far.extend(trial.play_leg(plan.cabinet, so_far.end, detour))
    (plan.start, plan.innings) = (so_far.end, innings - so_far.trial.innings)
    so_far.extend(survey_one_leg(plan) else trial.play_leg(plan.cabinet, plan.start, plan.innings))
  }

  so_far
}

// Surveys as many of the plan's innings as it can in one go. Returns none if the leg is abandoned.
fn survey_one_leg(plan: Plan) -> Leg? {
  claim if result is some(leg) {
    leg.trial.innings <= plan.innings and leg.follows(plan.start.innings, plan.cabinet)
  }

  core_count = min(cores.count(), most_cores)
  with Desk = Agenda.new(plan) {
    cores.each(core_count, core => work_at_desk(core, plan))
    Desk.results(plan)
  }
}

// More would only wait for buffers.
const most_cores = 8

locked port Desk = Agenda { next, finish, take_judge, results }

const changed = tasks.Notify.new()

fn work_at_desk(core: Int, plan: Plan) {
  var worker = Worker.new(core, plan)
  loop {
    var job: Job? = none
    _ = changed.wait_until(test: () => {
      job = Desk.next(worker.wants, plan)
      job is not none
    })

    found = take job else panic("nothing cancels a survey")
    if found is :go_home { break }
    Desk.finish(worker.work(take found, plan))
  }

  if take worker.judge is some(judge) { Desk.take_judge(judge) }
}

// What every job may read.
data Plan {
  cabinet: Cabinet,
  start: Checkpoint,
  innings: Size,  // how many are left after `start`
  lane_bytes: Size,
  room: Size = most_entries,  // in a judge's playbook
  layout: Layout,
  focus: Focus,
  index: Index,
  digest: Digest,
  prompter: Prompter,
  punch: Punch,
}

fn Plan.new(cabinet: Cabinet, reels: Size, innings: Size, seed: u64, lane_bytes: Size) -> Plan? {
  // A batch has at most one fault for each play, and has to count them all.
  require spare_plays + lane_count * lane_bytes < 1 << playbook.fault_bits

  if cabinet.lobe_count() > playbook.most_lobes { return none }
  layout = try Layout.new(cabinet)
  chosen = focus.choose(cabinet, layout)
  (digest, punch) = (Digest.new(chosen), Punch.new(layout))
  index = Index { peeks: peeks.choose(cabinet, layout, chosen) }
  prompter = Prompter.new(cabinet, digest.steps, index)
  Plan {
    cabinet,
    start: Checkpoint.new(reels, seed),
    innings,
    lane_bytes,
    layout,
    focus: chosen,
    index,
    digest,
    prompter,
    punch,
  }
}

fn Plan.block_bytes(self) -> Size { lane_count * @lane_bytes }

fn Plan.has_tape(self) -> Bool { not @layout.dice.is_empty() }

fn Plan.tape_blocks(self, wear: Rng) -> Blocks { Blocks.new(wear, @layout.draws_in(@lane_bytes)) }

fn Plan.new_judge(self) -> Judge { Judge.new(@cabinet, @layout, @focus, @digest.steps, @index) }

fn Plan.checkpoint_after(self, earlier: Extent) -> Checkpoint {
  Checkpoint {
    innings: @start.innings + earlier.innings,
    reels: (@start.reels + earlier.runs) % 1000,
    batting: Leap.new(earlier.hits.sum()).from(@start.batting),
    wear: Leap.new(@layout.draws_in(earlier.tape)).from(@start.wear),
  }
}
