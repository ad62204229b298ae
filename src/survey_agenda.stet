// Hands a leg's jobs to the cores as they become ready, and passes each one's output to the next.
part of survey

// Hands out things that were finished in any order, in the order of their numbers.
type InOrder<T> { taken: Size = 0, ready: List<(Size, T)> = [] }

fn InOrder.put(edit self, number: Size, take item: T) { @ready.push((number, item)) }

fn InOrder.next(edit self) -> T? {
  at = try @ready.find_where(((number, _)) => number == @taken)
  @taken += 1
  (_, item) = @ready.swap_remove(at)
  item
}

// The buffers go round and round, so their number bounds both memory and how far ahead jobs get.
locked type Agenda {
  ending: Ending = :open(Clearance {}),
  ledger: Ledger = Ledger {},

  hit_blocks: Blocks,
  blocks_begun: Size = 0,
  free_plays: List<List<u8>> = List.filled(3, []),
  dealt: InOrder<(Block, HitCounts)> = InOrder {},

  unfinished: List<u8> = [],  // the plays of an inning that began in the last block to be cut
  hit_counts: HitCounts = [0; hit_count],
  innings_cut: Size = 0,
  free_codes: List<List<u8>> = List.filled(3, []),
  boiled: InOrder<Boiled> = InOrder {},

  runs: Size = 0,
  free_cues: List<List<Cue>> = List.filled(3, []),
  cued: InOrder<Batch> = InOrder {},

  tape_blocks: Blocks?,
  pieces_begun: Size = 0,
  free_pieces: List<List<u8>> = List.filled(3, []),
  punched: InOrder<List<u8>> = InOrder {},
}

fn Agenda.new(plan: Plan) -> Agenda {
  Agenda {
    hit_blocks: Blocks.new(plan.start.batting, plan.lane_bytes),
    tape_blocks: if plan.has_tape() { plan.tape_blocks(plan.start.wear) } else { none },
  }
}

// Later stages come first, since they free the buffers and can't all be shared.
fn Agenda.next(edit self, wants: Want, plan: Plan) -> Job? {
  is_all_cut = @innings_cut == plan.innings
  if @ending is not :open(_) { return :go_home }
  if is_all_cut and @ledger.batches == @dealt.taken { return :go_home }
  if wants == :batch and @cued.next() is some(batch) {
    return :follow(@ending.admit(batch, @cued.taken - 1) else return send_all_home())
  }

  if wants == :tape and @punched.next() is some(piece) { return :splice(piece) }

  if not @free_cues.is_empty() and @boiled.next() is some(found) {
    var boiled = take found
    boiled.earlier.runs = @runs
    @runs += boiled.digested.runs
    return :cue(boiled, @free_cues.pop() else panic("one was free"))
  }

  if not is_all_cut and not @free_codes.is_empty() and @dealt.next() is some((block, counts)) {
    cut = @cut(block, counts, plan) else {
      @ending.note(:overlong_inning, @cued.taken)
      return send_all_home()
    }

    return :boil(cut, @free_codes.pop() else panic("one was free"))
  }

  if not is_all_cut and @free_plays.pop() is some(bytes) {
    @blocks_begun += 1
    return :deal(@hit_blocks.next(), Block { number: @blocks_begun - 1, bytes })
  }

  edit blocks = @tape_blocks else return none
  bytes = try @free_pieces.pop()
  @pieces_begun += 1
  :punch(blocks.next(), Block { number: @pieces_begun - 1, bytes })
}

// The other workers may be waiting for a job, and have to see that the leg has ended.
fn send_all_home() -> Job {
  changed.wake_all()
  :go_home
}

const out = u8(Int(Hit.out))

fn Agenda.hits_cut(self) -> HitCounts {
  var counts = copy @hit_counts
  for play in @unfinished { counts[play] -= 1 }
  counts
}

// Puts the unfinished inning before the next block, and finds where its last whole inning ends.
fn Agenda.cut(edit self, take given: Block, counts: HitCounts, plan: Plan) -> Cut? {
  var plays = take given
  earlier = Extent { innings: @innings_cut, hits: @hits_cut() }
  outs = @hit_counts[out] + counts[out]
  innings = min(outs / 3, plan.innings)
  if innings == @innings_cut or @unfinished.size > spare_plays { return none }

  from = spare_plays - @unfinished.size
  plays.bytes[from..spare_plays].copy_from(@unfinished)
  var to = plays.bytes.size, outs_before = outs
  while outs_before > 3 * innings or plays.bytes[to - 1] != out {
    to -= 1
    outs_before -= Int(plays.bytes[to] == out)
  }

  @innings_cut = innings
  is_last = innings == plan.innings
  @unfinished = if is_last { [] } else { copy plays.bytes[to..] }
  kept = if is_last { batting.count_hits(plays.bytes[spare_plays..to]) } else { counts }
  for hit, count in kept { @hit_counts[hit] += count }
  Cut { plays, from, to, earlier }
}

fn Agenda.finish(edit self, take done: Done) {
  if done.obstacle is some(obstacle) { @ending.note(obstacle, @cued.taken) }
  match take done.output {
    :dealt(block, counts) => @dealt.put(block.number, (block, counts))
    :punched(piece) => @punched.put(piece.number, take piece.bytes)
    :boiled(boiled, spent) => {
      @free_plays.push(spent)
      @boiled.put(boiled.codes.number, boiled)
    }
    :cued(batch, spent) => {
      @cued.put(spent.number, batch)
      @free_codes.push(take spent.bytes)
    }
    :followed(judged, spent) => {
      if take spent is some(bytes) { @free_pieces.push(bytes) }
      if take judged is some(found) and @ending.confirm(found) is some(kept) {
        @ledger.enter(kept)
        @free_cues.push(take kept.batch.cues)
      }
    }
  }

  changed.wake_all()
}

fn Agenda.take_judge(edit self, take judge: Judge) { @ledger.judges.push(judge) }

fn Agenda.results(self, plan: Plan) -> Leg? {
  claim if result is some(leg) {
    leg.trial.innings <= plan.innings and leg.follows(plan.start.innings, plan.cabinet)
  }

  whole = Extent { innings: plan.innings, hits: @hit_counts, runs: @runs }
  (kept, findings) = match @ending {
    :open(_) => (whole, @ledger.findings())
    :stopped_before(batch) => (batch.earlier, @ledger.findings())
    :overshot(batch) => (batch.earlier, @ledger.findings().without(findings_in(batch, plan)))
    :abandoned => return none
  }

  @ledger.leg(Extent { ..kept, tape: @ledger.tape_used }, findings, plan)
}
