// The jobs of a trial, and how a core does each.
part of survey

// A block of hits starts with this many spare bytes, for the inning that the last one left
// unfinished.
const spare_plays = 256

// `bytes` is a block of hits, of steps or of tape, and `number` is its place among those of its
// kind.
data Block { number: Size, bytes: List<u8> }

// An amount of the leg, from its start. A batch's `earlier` is how much came before it. That gets
// its `runs` when the batch is cued, and its `tape` only when a judge begins it.
data Extent { innings: Size, hits: HitCounts, runs: Size = 0, tape: Size = 0 }

// The whole innings in a block of hits are `from..to`.
data Cut { plays: Block, from: Size, to: Size, earlier: Extent }

data Boiled { codes: Block, digested: Digested, earlier: Extent }

data Batch { cues: List<Cue>, size: Size, earlier: Extent }

// What a worker's judge needs next.
type Want = nothing | batch | tape

type Job =
  | deal(Lanes, Block)
  | boil(Cut, codes: List<u8>)
  | cue(Boiled, cues: List<Cue>)
  | punch(Lanes, Block)
  | follow(Batch)
  | splice(List<u8>)
  | go_home

type Output =
  | dealt(Block, HitCounts)
  | boiled(Boiled, spent: List<u8>)
  | cued(Batch, spent: Block)
  | punched(Block)
  | followed(Judged?, spent: List<u8>?)

data Done { output: Output, obstacle: Obstacle? = none }

data Judged { batch: Batch, has_miscount: Bool, tape_used: Size }

// A batch that a judge has begun, and its count of miscounts before that.
data OpenBatch { batch: Batch, miscounted_before: Size }

// A judge stays on its core, since its playbook would be slow to move to another's cache.
type Worker { wants: Want, judge: Judge? = none, open_batch: OpenBatch? = none }

fn Worker.new(core: Int, plan: Plan) -> Worker {
  Worker { wants: if core == 0 or not plan.has_tape() { :batch } else { :nothing } }
}

fn Worker.follow(edit self, take new_batch: Batch?, take piece: List<u8>?, plan: Plan) -> Done {
  if @judge is none { @judge = plan.new_judge() }
  edit judge = @judge else panic("it was just made")
  spent: List<u8>? = if take piece is some(bytes) { judge.splice(bytes) } else { none }
  if take new_batch is some(given) {
    var batch = take given
    batch.earlier.tape = judge.tape_used()
    judge.start_batch()
    @open_batch = OpenBatch { batch, miscounted_before: judge.miscounted() }
  }

  open = @open_batch.take() else panic("tape is only wanted during a batch")
  is_finished = judge.follow(open.batch.cues[..open.batch.size])
  obstacle = playbook_obstacle(judge, open.batch.earlier.innings, plan)
  @wants = if is_finished { :batch } else { :tape }
  if not is_finished {
    @open_batch = open
    return Done { output: :followed(none, spent), obstacle }
  }

  has_miscount = judge.miscounted() > open.miscounted_before
  judged = Judged { batch: take open.batch, has_miscount, tape_used: judge.tape_used() }
  Done { output: :followed(judged, spent), obstacle }
}

fn Worker.work(edit self, take job: Job, plan: Plan) -> Done {
  match take job {
    :deal(lanes, block) => deal(lanes, block, plan)
    :boil(cut, codes) => boil(cut, codes, plan)
    :cue(boiled, cues) => cue(boiled, cues, plan)
    :punch(lanes, piece) => punch(lanes, piece, plan)
    :follow(batch) => @follow(batch, none, plan)
    :splice(piece) => @follow(none, piece, plan)
    :go_home => panic("that isn't work")
  }
}

fn deal(lanes: Lanes, take block: Block, plan: Plan) -> Done {
  block.bytes.grow_to(spare_plays + plan.block_bytes(), 0)
  obstacle: Obstacle? = match batting.deal_block(lanes, edit block.bytes[spare_plays..]) {
    :ordinary => none
    :may_have_freak => :freak_hit(block.number)
  }

  counts = batting.count_hits(block.bytes[spare_plays..])
  Done { output: :dealt(take block, counts), obstacle }
}

fn boil(take cut: Cut, take bytes: List<u8>, plan: Plan) -> Done {
  if bytes.is_empty() {
    bytes = List.filled(spare_plays + plan.block_bytes() + 1, u8(0))
  }

  digested = plan.digest.boil(cut.plays.bytes[cut.from..cut.to], edit bytes)
  codes = Block { number: cut.plays.number, bytes }
  Done { output: :boiled(Boiled { codes, digested, earlier: cut.earlier }, take cut.plays.bytes) }
}

fn cue(take boiled: Boiled, take cues: List<Cue>, plan: Plan) -> Done {
  (size, earlier) = (boiled.digested.step_count, boiled.earlier)
  if cues.size < size { cues = List.filled(size + size / 16, Cue {}) }
  digits = (plan.start.reels + earlier.runs) % 100
  plan.prompter.cue(boiled.codes.bytes[..size], digits, edit cues[..size])
  Done { output: :cued(Batch { cues, size, earlier }, take boiled.codes) }
}

fn punch(lanes: Lanes, take piece: Block, plan: Plan) -> Done {
  piece.bytes.grow_to(reach + plan.block_bytes(), 0)
  start = piece.number * plan.block_bytes()
  obstacle: Obstacle? = match plan.punch.fill(lanes, edit piece.bytes[reach..]) {
    :ordinary => none
    :may_have_freak => :freak_wear(start + plan.punch.find_freak(lanes, plan.lane_bytes))
  }

  Done { output: :punched(take piece), obstacle }
}
