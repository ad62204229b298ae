// The jobs of a trial, and how a core does each.
part of survey

// A block of hits starts with this many spare bytes, for the inning that the last one left
// unfinished.
const spare_plays = 256

// `bytes` is a block of hits, of steps or of tape, and `number` is its place among those of its
// kind.
data Block { number: Size, bytes: List<u8> }

// How much of the leg came before a batch.
data Earlier { innings: Size, hits: HitCounts, runs: Size = 0, tape: Size = 0 }

// The whole innings in a block of hits are `from..to`.
data Cut { plays: Block, from: Size, to: Size, earlier: Earlier }

data Boiled { codes: Block, digested: Digested, earlier: Earlier }

data Batch { cues: List<Cue>, size: Size, earlier: Earlier }

// What a worker's judge needs next.
type Want = nothing | batch | tape

type Job =
  | deal(Lanes, Block)
  | boil(Cut, codes: List<u8>)
  | cue(Boiled, cues: List<Cue>)
  | punch(Lanes, Block)
  | follow(Batch)
  | splice(List<u8>)
  | go_home

type Done =
  | dealt(Block, HitCounts, has_freak: Bool)
  | boiled(Boiled, spent: List<u8>)
  | cued(Batch, spent: Block)
  | punched(Block, freak: Size?)  // with where on the leg's tape its first freak is
  | followed(Judged?, spent: List<u8>?)
  | abandoned

data Judged { batch: Batch, has_miscount: Bool, tape_used: Size, is_full: Bool }

// A batch that a judge has begun, and its count of miscounts before that.
data Sitting { batch: Batch, miscounted: Size }

// A judge stays on its core, since its playbook would be slow to move to another's cache.
type Worker { wants: Want, judge: Judge? = none, sitting: Sitting? = none }

fn Worker.new(core: Int, plan: Plan) -> Worker {
  Worker { wants: if core == 0 or not plan.has_tape() { :batch } else { :nothing } }
}

// A playbook of this many entries takes 8 MB. The leg then ends, and the next has a new one.
const most_entries = 1 << 18

fn Worker.follow(edit self, take new_batch: Batch?, take piece: List<u8>?, plan: Plan) -> Done {
  if @judge is none { @judge = plan.new_judge() }
  edit judge = @judge else panic("it was just made")
  spent: List<u8>? = if take piece is some(bytes) { judge.splice(bytes) } else { none }
  if take new_batch is some(given) {
    var batch = take given
    batch.earlier.tape = judge.tape_used()
    judge.start_batch()
    @sitting = Sitting { batch, miscounted: judge.miscounted() }
  }

  sitting = @sitting.take() else panic("tape is only wanted during a batch")
  is_finished = judge.follow(sitting.batch.cues[..sitting.batch.size])

  // A lesson takes about as long as an inning on the machine, so near this line neither way is much
  // quicker.
  is_full = judge.entry_count() > plan.room
  has_paid = sitting.batch.earlier.innings >= judge.lesson_count()
  if is_full and not has_paid { return :abandoned }
  @wants = if is_finished { :batch } else { :tape }
  if not is_finished {
    @sitting = sitting
    return :followed(none, spent)
  }

  has_miscount = judge.miscounted() > sitting.miscounted
  :followed(
    Judged { batch: take sitting.batch, has_miscount, tape_used: judge.tape_used(), is_full },
    spent,
  )
}

fn Worker.work(edit self, take job: Job, plan: Plan) -> Done {
  block_bytes = plan.block_bytes()
  match take job {
    :deal(lanes, given) => {
      var block = take given
      block.bytes.grow_to(spare_plays + block_bytes, 0)
      has_freak = batting.deal_block(lanes, edit block.bytes[spare_plays..]) == :may_have_freak
      counts = batting.count_hits(block.bytes[spare_plays..])
      :dealt(take block, counts, has_freak)
    }
    :boil(cut, given) => {
      var bytes = if given.is_empty() {
        List.filled(spare_plays + block_bytes + 1, u8(0))
      } else {
        take given
      }

      digested = plan.digest.boil(cut.plays.bytes[cut.from..cut.to], edit bytes)
      codes = Block { number: cut.plays.number, bytes }
      :boiled(Boiled { codes, digested, earlier: cut.earlier }, take cut.plays.bytes)
    }
    :cue(boiled, given) => {
      var cues = take given
      (size, earlier) = (boiled.digested.step_count, boiled.earlier)
      if cues.size < size { cues = List.filled(size + size / 16, Cue {}) }
      reading = (plan.start.reels + earlier.runs) % 100
      plan.prompter.cue(boiled.codes.bytes[..size], reading, edit cues[..size])
      :cued(Batch { cues, size, earlier }, take boiled.codes)
    }
    :punch(lanes, given) => {
      var piece = take given
      piece.bytes.grow_to(reach + block_bytes, 0)
      if plan.punch.fill(lanes, edit piece.bytes[reach..]) == :ordinary {
        return :punched(take piece, none)
      }

      freak = piece.number * block_bytes + plan.punch.find_freak(lanes, plan.lane_bytes)
      :punched(take piece, freak)
    }
    :follow(batch) => @follow(batch, none, plan)
    :splice(piece) => @follow(none, piece, plan)
    :go_home => panic("that isn't work")
  }
}
