// Keeps what the judges have found, and turns it into a leg's results.
part of survey

type Ledger {
  judges: List<Judge> = [],  // Each is handed in when its worker goes home.
  batches: Size = 0,
  tape_used: Size = 0,
  first_miscounted: Extent? = none,  // what came before the first batch with a miscount
}

// Batches may be entered in any order, unless there's a tape.
fn Ledger.enter(edit self, judged: Judged) {
  earlier = judged.batch.earlier
  is_earliest = earlier.innings < (@first_miscounted?.innings else Int.max_value())
  if judged.has_miscount and is_earliest { @first_miscounted = earlier }
  @batches += 1
  @tape_used = judged.tape_used
}

fn Ledger.findings(self) -> Findings {
  var findings = Findings {}
  for judge in @judges { judge.report(edit findings) }
  findings
}

// Returns what one batch added to its judge's findings, by having a new judge follow the same tape.
fn findings_in(batch: Batch, plan: Plan) -> Findings {
  var judge = plan.new_judge(), blocks = plan.tape_blocks(plan.checkpoint_after(batch.earlier).wear)
  while not judge.follow(batch.cues[..batch.size]) {
    var piece = List.filled(reach + plan.block_bytes(), u8(0))
    _ = plan.punch.fill(blocks.next(), edit piece[reach..])
    _ = judge.splice(piece)
  }

  var findings = Findings {}
  judge.report(edit findings)
  findings
}

// `kept` is all of the leg, and `findings` are from just that.
fn Ledger.leg(self, kept: Extent, findings: Findings, plan: Plan) -> Leg {
  claim result.trial.innings <= plan.innings and result.follows(plan.start.innings, plan.cabinet)

  if kept.innings > plan.innings { panic("no more innings are cut than were planned") }
  first_miscounted = @find_first_miscounted(kept, plan)
  if (findings.miscounted > 0) != (first_miscounted is not none) {
    panic("the judges and the machine disagree on whether an inning was miscounted")
  }

  results = Trial {
    innings: kept.innings,
    plays: kept.hits.sum(),
    miscounted: findings.miscounted,
    runs_earned: kept.runs,
    runs_lost: findings.runs_lost,
    runs_gained: findings.runs_gained,
    by_circuit: tallies(kept.hits, findings, plan.cabinet),
    first_miscounted,
  }

  Leg { trial: results, end: plan.checkpoint_after(kept) }
}

// A judge only says which batch has the inning, so the machine plays from there until it finds it.
fn Ledger.find_first_miscounted(self, kept: Extent, plan: Plan) -> Inning? {
  earlier = try @first_miscounted
  from = plan.checkpoint_after(earlier)
  trial.next_miscounted(plan.cabinet, from, kept.innings - earlier.innings)
}

// A judge only sees the plays that are steps, so the balls' own pulses are counted from the hits.
// A ball holds its switch shut, and so each lobe of its cam is a pulse.
fn tallies(hits: HitCounts, findings: Findings, cabinet: Cabinet) -> Tallies {
  var by_circuit = findings.by_circuit
  for hit in Hit.all {
    circuit = Int(wiring.circuit_for(hit))
    by_circuit[circuit].pulses = hits[Int(hit)] * cabinet.cams[circuit].size
  }

  by_circuit
}
