// Runs a trial on all cores, with just the results that `trial.run` would give.
//
// Blocks of hits are dealt, cut at the end of an inning, and boiled down to steps. Meanwhile pieces
// of tape are punched. A judge then follows the steps along the tape, or if nothing is drawn,
// several judges each take their own batches.
import cores
import random
import tasks
import ./baseball { Hit }
import ./batting { HitCounts, hit_count }
import ./cabinet { Cabinet }
import ./cues { Cue, Prompter }
import ./focus
import ./hazards { Layout }
import ./judge { Judge }
import ./lanes { Blocks, Lanes, Leap, lane_count }
import ./peeks
import ./playbook { Index, reach }
import ./steps { Digest, Digested, Focus }
import ./tape { Punch, tile_bytes }
import ./trial { Checkpoint, Trial }
import ./wiring

// The bytes of hits or of tape that each lane makes for a block. It isn't a power of two, or the
// lanes would fight over one set of the cache.
const full_stretch = 6208

pub fn run(cabinet: Cabinet, reels: Size, innings: Size, seed: u64) -> Trial {
  // An inning has five or six plays, so a short trial is about four blocks.
  stretch = min((innings / 12 + 1).round_up(tile_bytes), full_stretch)
  run_in_blocks(cabinet, reels, innings, seed, stretch)
    else trial.run(cabinet, reels, innings, seed)
}

// Returns none if the cabinet is too intricate to learn, or the draws had a freak among them.
fn run_in_blocks(cabinet: Cabinet, reels: Size, innings: Size, seed: u64, stretch: Size) -> Trial? {
  plan = try Plan.new(cabinet, reels, innings, seed, stretch)
  core_count = min(cores.count(), most_cores)
  with Desk = Agenda.new(plan) {
    cores.each(core_count, core => work_at_desk(core, plan))
    Desk.results(plan)
  }
}

// More would only wait for buffers.
const most_cores = 8

locked port Desk = Agenda { next, finish, take_judge, results }

const changed = tasks.Notify.new()

fn work_at_desk(core: Int, plan: Plan) {
  var worker = Worker.new(core, plan)
  loop {
    var job: Job? = none
    _ = changed.wait_until(test: () => {
      job = Desk.next(worker.wants, plan)
      job is not none
    })

    found = take job else break
    if found is :go_home { break }
    Desk.finish(worker.work(take found, plan))
  }

  if take worker.judge is some(judge) { Desk.take_judge(judge) }
}

// What every job may read.
data Plan {
  cabinet: Cabinet,
  reels: Size,
  innings: Size,
  seed: u64,
  stretch: Size,
  layout: Layout,
  focus: Focus,
  index: Index,
  digest: Digest,
  prompter: Prompter,
  punch: Punch,
}

fn Plan.new(cabinet: Cabinet, reels: Size, innings: Size, seed: u64, stretch: Size) -> Plan? {
  if cabinet.lobe_count() > playbook.most_lobes { return none }
  layout = try Layout.new(cabinet)
  chosen = focus.choose(cabinet, layout)
  (digest, punch) = (Digest.new(chosen), Punch.new(layout))
  index = Index { peeks: peeks.choose(cabinet, layout, chosen) }
  prompter = Prompter.new(cabinet, digest.steps, index)
  Plan {
    cabinet,
    reels,
    innings,
    seed,
    stretch,
    layout,
    focus: chosen,
    index,
    digest,
    prompter,
    punch,
  }
}

fn Plan.has_tape(self) -> Bool { not @layout.dice.is_empty() }

// A block of hits starts with this many spare bytes, for the inning that the last one left
// unfinished.
const spare_plays = 256

// `bytes` is a block of hits, of steps or of tape, and `number` is its place among those of its
// kind.
data Block { number: Size, bytes: List<u8> }

// How much of the trial came before a batch.
data Earlier { innings: Size = 0, plays: Size = 0, runs: Size = 0, tape: Size = 0 }

// The whole innings in a block of hits are `from..to`.
data Cut { plays: Block, from: Size, to: Size, earlier: Earlier }

data Boiled { codes: Block, digested: Digested, earlier: Earlier }

data Batch { cues: List<Cue>, size: Size, earlier: Earlier }

// What a worker's judge needs next.
type Want = nothing | batch | tape

type Job =
  | deal(Lanes, Block)
  | boil(Cut, codes: List<u8>)
  | cue(Boiled, cues: List<Cue>)
  | punch(Lanes, Block)
  | follow(Batch)
  | splice(List<u8>)
  | go_home

type Done =
  | dealt(Block, HitCounts)
  | boiled(Boiled, spent: List<u8>)
  | cued(Batch, spent: Block)
  | punched(Block)
  | followed(Judged?, spent: List<u8>?)
  | abandoned

data Judged { batch: Batch, has_miscount: Bool }

// A batch that a judge has begun, and its count of miscounts before that.
data Sitting { batch: Batch, miscounted: Size }

// A judge stays on its core, since its playbook would be slow to move to another's cache.
type Worker { wants: Want, judge: Judge? = none, sitting: Sitting? = none }

fn Worker.new(core: Int, plan: Plan) -> Worker {
  Worker { wants: if core == 0 or not plan.has_tape() { :batch } else { :nothing } }
}

// A playbook of this many entries takes 8 MB, and has stopped paying for itself.
const most_entries = 1 << 18

fn Worker.follow(edit self, take new_batch: Batch?, take piece: List<u8>?, plan: Plan) -> Done {
  if @judge is none {
    @judge = Judge.new(plan.cabinet, plan.layout, plan.focus, plan.digest.steps, plan.index)
  }

  edit judge = @judge else panic("it was just made")
  spent: List<u8>? = if take piece is some(bytes) { judge.splice(bytes) } else { none }
  if take new_batch is some(given) {
    var batch = take given
    batch.earlier.tape = judge.tape_used()
    judge.start_batch()
    @sitting = Sitting { batch, miscounted: judge.miscounted() }
  }

  sitting = @sitting.take() else panic("tape is only wanted during a batch")
  is_finished = judge.follow(sitting.batch.cues[..sitting.batch.size])
  if judge.entry_count() > most_entries { return :abandoned }
  @wants = if is_finished { :batch } else { :tape }
  if not is_finished {
    @sitting = sitting
    return :followed(none, spent)
  }

  has_miscount = judge.miscounted() > sitting.miscounted
  :followed(Judged { batch: take sitting.batch, has_miscount }, spent)
}

fn Worker.work(edit self, take job: Job, plan: Plan) -> Done {
  block_size = lane_count * plan.stretch
  match take job {
    :deal(lanes, given) => {
      var block = take given
      block.bytes.grow_to(spare_plays + block_size, 0)
      if not batting.deal_block(lanes, edit block.bytes[spare_plays..]) { return :abandoned }
      counts = batting.count_hits(block.bytes[spare_plays..])
      :dealt(take block, counts)
    }
    :boil(cut, given) => {
      var bytes = if given.is_empty() {
        List.filled(spare_plays + block_size + 1, u8(0))
      } else {
        take given
      }

      digested = plan.digest.boil(cut.plays.bytes[cut.from..cut.to], edit bytes)
      codes = Block { number: cut.plays.number, bytes }
      :boiled(Boiled { codes, digested, earlier: cut.earlier }, take cut.plays.bytes)
    }
    :cue(boiled, given) => {
      var cues = take given
      (size, earlier) = (boiled.digested.step_count, boiled.earlier)
      if cues.size < size { cues = List.filled(size + size / 16, Cue {}) }
      reading = (plan.reels + earlier.runs) % 100
      plan.prompter.cue(boiled.codes.bytes[..size], reading, edit cues[..size])
      :cued(Batch { cues, size, earlier }, take boiled.codes)
    }
    :punch(lanes, given) => {
      var piece = take given
      piece.bytes.grow_to(reach + block_size, 0)
      if plan.punch.fill(lanes, edit piece.bytes[reach..]) {
        :punched(take piece)
      } else {
        :abandoned
      }
    }
    :follow(batch) => @follow(batch, none, plan)
    :splice(piece) => @follow(none, piece, plan)
    :go_home => panic("that isn't work")
  }
}

// Hands out things that were finished in any order, in the order of their numbers.
type InOrder<T> { taken: Size = 0, ready: List<(Size, T)> = [] }

fn InOrder.put(edit self, number: Size, take item: T) { @ready.push((number, item)) }

fn InOrder.next(edit self) -> T? {
  at = try @ready.find_where(((number, _)) => number == @taken)
  @taken += 1
  (_, item) = @ready.swap_remove(at)
  item
}

// The buffers go round and round, so their number bounds both memory and how far ahead jobs get.
locked type Agenda {
  is_abandoned: Bool = false,

  hit_blocks: Blocks,
  blocks_begun: Size = 0,
  free_plays: List<List<u8>> = List.filled(3, []),
  dealt: InOrder<(Block, HitCounts)> = InOrder {},

  unfinished: List<u8> = [],  // the plays of an inning that began in the last block to be cut
  hit_counts: HitCounts = [0; hit_count],
  innings_cut: Size = 0,
  free_codes: List<List<u8>> = List.filled(3, []),
  boiled: InOrder<Boiled> = InOrder {},

  runs: Size = 0,
  free_cues: List<List<Cue>> = List.filled(3, []),
  cued: InOrder<Batch> = InOrder {},

  tape_blocks: Blocks?,
  pieces_begun: Size = 0,
  free_pieces: List<List<u8>> = List.filled(3, []),
  punched: InOrder<List<u8>> = InOrder {},

  judges: List<Judge> = [],
  batches_judged: Size = 0,
  first_miscounted: Earlier? = none,
}

fn Agenda.new(plan: Plan) -> Agenda {
  draws = plan.layout.draws_in(plan.stretch)
  Agenda {
    hit_blocks: Blocks.new(trial.batting_rng(plan.seed), plan.stretch),
    tape_blocks: if plan.has_tape() { Blocks.new(trial.wear_rng(plan.seed), draws) } else { none },
  }
}

// Later stages come first, since they free the buffers and can't all be shared.
fn Agenda.next(edit self, wants: Want, plan: Plan) -> Job? {
  is_all_cut = @innings_cut == plan.innings
  if @is_abandoned or (is_all_cut and @batches_judged == @dealt.taken) { return :go_home }
  if wants == :batch and @cued.next() is some(batch) { return :follow(batch) }
  if wants == :tape and @punched.next() is some(piece) { return :splice(piece) }

  if not @free_cues.is_empty() and @boiled.next() is some(found) {
    var boiled = take found
    boiled.earlier.runs = @runs
    @runs += boiled.digested.runs
    return :cue(boiled, try @free_cues.pop())
  }

  if not is_all_cut and not @free_codes.is_empty() and @dealt.next() is some((block, counts)) {
    cut = @cut(block, counts, plan) else {
      @finish(:abandoned)
      return :go_home
    }

    return :boil(cut, try @free_codes.pop())
  }

  if not is_all_cut and @free_plays.pop() is some(bytes) {
    @blocks_begun += 1
    return :deal(@hit_blocks.next(), Block { number: @blocks_begun - 1, bytes })
  }

  edit blocks = @tape_blocks else return none
  bytes = try @free_pieces.pop()
  @pieces_begun += 1
  :punch(blocks.next(), Block { number: @pieces_begun - 1, bytes })
}

const out = u8(Int(Hit.out))

// Puts the unfinished inning before the next block, and finds where its last whole inning ends.
fn Agenda.cut(edit self, take given: Block, counts: HitCounts, plan: Plan) -> Cut? {
  var plays = take given
  earlier = Earlier { innings: @innings_cut, plays: @hit_counts.sum() - @unfinished.size }
  outs = @hit_counts[out] + counts[out]
  innings = min(outs / 3, plan.innings)
  if innings == @innings_cut or @unfinished.size > spare_plays { return none }

  from = spare_plays - @unfinished.size
  plays.bytes[from..spare_plays].copy_from(@unfinished)
  var to = plays.bytes.size, outs_before = outs
  while outs_before > 3 * innings or plays.bytes[to - 1] != out {
    to -= 1
    outs_before -= Int(plays.bytes[to] == out)
  }

  @innings_cut = innings
  is_last = innings == plan.innings
  @unfinished = if is_last { [] } else { copy plays.bytes[to..] }
  kept = if is_last { batting.count_hits(plays.bytes[spare_plays..to]) } else { counts }
  for hit, count in kept { @hit_counts[hit] += count }
  Cut { plays, from, to, earlier }
}

fn Agenda.finish(edit self, take done: Done) {
  match take done {
    :abandoned => @is_abandoned = true
    :dealt(block, counts) => @dealt.put(block.number, (block, counts))
    :punched(piece) => @punched.put(piece.number, take piece.bytes)
    :boiled(boiled, spent) => {
      @free_plays.push(spent)
      @boiled.put(boiled.codes.number, boiled)
    }
    :cued(batch, spent) => {
      @cued.put(spent.number, batch)
      @free_codes.push(take spent.bytes)
    }
    :followed(judged, spent) => {
      if take spent is some(bytes) { @free_pieces.push(bytes) }
      if take judged is some(found) { @close(found) }
    }
  }

  changed.wake_all()
}

fn Agenda.close(edit self, take judged: Judged) {
  earlier = judged.batch.earlier
  is_earliest = earlier.innings < (@first_miscounted?.innings else Int.max_value())
  if judged.has_miscount and is_earliest { @first_miscounted = earlier }
  @batches_judged += 1
  @free_cues.push(take judged.batch.cues)
}

fn Agenda.take_judge(edit self, take judge: Judge) { @judges.push(judge) }

fn Agenda.results(self, plan: Plan) -> Trial? {
  if @is_abandoned { return none }
  var results = Trial { innings: plan.innings, plays: @hit_counts.sum(), runs_earned: @runs }
  for judge in @judges { judge.report(edit results) }

  // The ball holds its switch shut, so each lobe of its cam is a pulse.
  for hit in Hit.all {
    circuit = Int(wiring.circuit_for(hit))
    results.by_circuit[circuit].pulses = @hit_counts[Int(hit)] * plan.cabinet.cams[circuit].size
  }

  if @first_miscounted is some(earlier) {
    results.first_miscounted = trial.next_miscounted(plan.cabinet, Checkpoint {
      innings: earlier.innings,
      reels: (plan.reels + earlier.runs) % 1000,
      batting: Leap.new(earlier.plays).from(trial.batting_rng(plan.seed)),
      wear: Leap.new(plan.layout.draws_in(earlier.tape)).from(trial.wear_rng(plan.seed)),
    })
  }

  results
}
