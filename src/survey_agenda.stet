// Hands a trial's jobs to the cores as they become ready, and puts the results together.
part of survey

// Hands out things that were finished in any order, in the order of their numbers.
type InOrder<T> { taken: Size = 0, ready: List<(Size, T)> = [] }

fn InOrder.put(edit self, number: Size, take item: T) { @ready.push((number, item)) }

fn InOrder.next(edit self) -> T? {
  at = try @ready.find_where(((number, _)) => number == @taken)
  @taken += 1
  (_, item) = @ready.swap_remove(at)
  item
}

// The buffers go round and round, so their number bounds both memory and how far ahead jobs get.
locked type Agenda {
  is_abandoned: Bool = false,

  hit_blocks: Blocks,
  blocks_begun: Size = 0,
  free_plays: List<List<u8>> = List.filled(3, []),
  dealt: InOrder<(Block, HitCounts)> = InOrder {},

  unfinished: List<u8> = [],  // the plays of an inning that began in the last block to be cut
  hit_counts: HitCounts = [0; hit_count],
  innings_cut: Size = 0,
  free_codes: List<List<u8>> = List.filled(3, []),
  boiled: InOrder<Boiled> = InOrder {},

  runs: Size = 0,
  free_cues: List<List<Cue>> = List.filled(3, []),
  cued: InOrder<Batch> = InOrder {},

  tape_blocks: Blocks?,
  pieces_begun: Size = 0,
  free_pieces: List<List<u8>> = List.filled(3, []),
  punched: InOrder<List<u8>> = InOrder {},

  judges: List<Judge> = [],
  batches_judged: Size = 0,
  first_miscounted: Earlier? = none,
}

fn Agenda.new(plan: Plan) -> Agenda {
  draws = plan.layout.draws_in(plan.stretch)
  Agenda {
    hit_blocks: Blocks.new(trial.batting_rng(plan.seed), plan.stretch),
    tape_blocks: if plan.has_tape() { Blocks.new(trial.wear_rng(plan.seed), draws) } else { none },
  }
}

// Later stages come first, since they free the buffers and can't all be shared.
fn Agenda.next(edit self, wants: Want, plan: Plan) -> Job? {
  is_all_cut = @innings_cut == plan.innings
  if @is_abandoned or (is_all_cut and @batches_judged == @dealt.taken) { return :go_home }
  if wants == :batch and @cued.next() is some(batch) { return :follow(batch) }
  if wants == :tape and @punched.next() is some(piece) { return :splice(piece) }

  if not @free_cues.is_empty() and @boiled.next() is some(found) {
    var boiled = take found
    boiled.earlier.runs = @runs
    @runs += boiled.digested.runs
    return :cue(boiled, @free_cues.pop() else panic("one was free"))
  }

  if not is_all_cut and not @free_codes.is_empty() and @dealt.next() is some((block, counts)) {
    cut = @cut(block, counts, plan) else {
      @finish(:abandoned)
      return :go_home
    }

    return :boil(cut, @free_codes.pop() else panic("one was free"))
  }

  if not is_all_cut and @free_plays.pop() is some(bytes) {
    @blocks_begun += 1
    return :deal(@hit_blocks.next(), Block { number: @blocks_begun - 1, bytes })
  }

  edit blocks = @tape_blocks else return none
  bytes = try @free_pieces.pop()
  @pieces_begun += 1
  :punch(blocks.next(), Block { number: @pieces_begun - 1, bytes })
}

const out = u8(Int(Hit.out))

// Puts the unfinished inning before the next block, and finds where its last whole inning ends.
fn Agenda.cut(edit self, take given: Block, counts: HitCounts, plan: Plan) -> Cut? {
  var plays = take given
  earlier = Earlier { innings: @innings_cut, plays: @hit_counts.sum() - @unfinished.size }
  outs = @hit_counts[out] + counts[out]
  innings = min(outs / 3, plan.innings)
  if innings == @innings_cut or @unfinished.size > spare_plays { return none }

  from = spare_plays - @unfinished.size
  plays.bytes[from..spare_plays].copy_from(@unfinished)
  var to = plays.bytes.size, outs_before = outs
  while outs_before > 3 * innings or plays.bytes[to - 1] != out {
    to -= 1
    outs_before -= Int(plays.bytes[to] == out)
  }

  @innings_cut = innings
  is_last = innings == plan.innings
  @unfinished = if is_last { [] } else { copy plays.bytes[to..] }
  kept = if is_last { batting.count_hits(plays.bytes[spare_plays..to]) } else { counts }
  for hit, count in kept { @hit_counts[hit] += count }
  Cut { plays, from, to, earlier }
}

fn Agenda.finish(edit self, take done: Done) {
  match take done {
    :abandoned => @is_abandoned = true
    :dealt(block, counts) => @dealt.put(block.number, (block, counts))
    :punched(piece) => @punched.put(piece.number, take piece.bytes)
    :boiled(boiled, spent) => {
      @free_plays.push(spent)
      @boiled.put(boiled.codes.number, boiled)
    }
    :cued(batch, spent) => {
      @cued.put(spent.number, batch)
      @free_codes.push(take spent.bytes)
    }
    :followed(judged, spent) => {
      if take spent is some(bytes) { @free_pieces.push(bytes) }
      if take judged is some(found) { @close(found) }
    }
  }

  changed.wake_all()
}

fn Agenda.close(edit self, take judged: Judged) {
  earlier = judged.batch.earlier
  is_earliest = earlier.innings < (@first_miscounted?.innings else Int.max_value())
  if judged.has_miscount and is_earliest { @first_miscounted = earlier }
  @batches_judged += 1
  @free_cues.push(take judged.batch.cues)
}

fn Agenda.take_judge(edit self, take judge: Judge) { @judges.push(judge) }

fn Agenda.results(self, plan: Plan) -> Trial? {
  claim if result is some(found) {
    found.innings == plan.innings and found.names_a_real_miscount(plan.cabinet)
  }

  if @is_abandoned { return none }
  var results = Trial { innings: plan.innings, plays: @hit_counts.sum(), runs_earned: @runs }
  for judge in @judges { judge.report(edit results) }

  // The ball holds its switch shut, so each lobe of its cam is a pulse.
  for hit in Hit.all {
    circuit = Int(wiring.circuit_for(hit))
    results.by_circuit[circuit].pulses = @hit_counts[Int(hit)] * plan.cabinet.cams[circuit].size
  }

  if @first_miscounted is some(earlier) {
    from = Checkpoint {
      innings: earlier.innings,
      reels: (plan.reels + earlier.runs) % 1000,
      batting: Leap.new(earlier.plays).from(trial.batting_rng(plan.seed)),
      wear: Leap.new(plan.layout.draws_in(earlier.tape)).from(trial.wear_rng(plan.seed)),
    }

    results.first_miscounted = trial.next_miscounted(plan.cabinet, from, plan.innings)
  }

  if (results.miscounted > 0) != (results.first_miscounted is not none) {
    panic("the judges and the machine disagree on whether an inning was miscounted")
  }

  results
}
