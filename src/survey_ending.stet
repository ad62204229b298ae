// Why and where a leg ends. The workers report obstacles, and the agenda asks its Ending before it
// hands out a batch and before it counts one.
part of survey

type Obstacle =
  // The batch of this number may have a freak among its hits, so the leg ends before it.
  | freak_hit(batch: Size)

  // The tape may have a freak this many bytes in. The leg ends before the batch that goes past it,
  // but which one does isn't known until it has been judged.
  | freak_wear(at: Size)

  // A playbook is full, but has paid for itself. The leg ends after the batches that have begun,
  // and the next has a new playbook.
  | full_playbook

  // A playbook filled before it saved any time, so the leg is abandoned.
  | wasted_playbook

  // An inning is too long to carry from one block to the next, so the leg is abandoned.
  | overlong_inning

// A playbook of this many entries takes 8 MB.
const most_entries = 1 << 18

fn playbook_obstacle(judge: Judge, innings_so_far: Size, plan: Plan) -> Obstacle? {
  if judge.entry_count() <= plan.room { return none }

  // A lesson takes about as long as an inning on the machine, so near this line neither way is much
  // quicker.
  if innings_so_far >= judge.lesson_count() { :full_playbook } else { :wasted_playbook }
}

// How many batches, and how many bytes of tape, come before every obstacle that's known so far.
data Clearance { batches: Int = Int.max_value(), tape: Int = Int.max_value() }

type Ending =
  | open(Clearance)  // It runs to its last inning, unless it comes to an obstacle first.
  | stopped_before(Batch)
  | overshot(Batch)  // It ends before this batch too, but a judge has already counted it.
  | abandoned        // None of its results can be used.

// Jobs run ahead and finish in any order, so an obstacle may lie beyond one that's already known.
fn Ending.note(edit self, obstacle: Obstacle, batches_begun: Size) {
  match obstacle {
    :freak_hit(batch) => @narrow(Clearance { batches: batch })
    :freak_wear(at) => @narrow(Clearance { tape: at })
    :full_playbook => @narrow(Clearance { batches: batches_begun })
    :wasted_playbook | :overlong_inning => self = :abandoned
  }
}

fn Ending.narrow(edit self, to: Clearance) {
  if edit self is :open(clear) {
    clear = Clearance { batches: min(clear.batches, to.batches), tape: min(clear.tape, to.tape) }
  }
}

// Gives the batch back if it may be judged, and otherwise ends the leg before it.
fn Ending.admit(edit self, take batch: Batch, number: Size) -> Batch? {
  if self is :open(clear) and number >= clear.batches {
    self = :stopped_before(batch)
    return none
  }

  batch
}

// Gives the judged batch back if it may be counted, and otherwise ends the leg before it.
fn Ending.confirm(edit self, take judged: Judged) -> Judged? {
  if self is :open(clear) and judged.tape_used > clear.tape {
    self = :overshot(take judged.batch)
    return none
  }

  judged
}
