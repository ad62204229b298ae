// Why a remembered turn is a true one wherever it's repeated. None of this is built into the
// program.
part of memory

// Where a pose's roots begin. Latches go up in 32s, and each set of them has 1,200 roots.
pub spec fn roots_of(score: Score, latches: Int) -> Int {
  latches / 32 * 1200 + score.runs % 10 * 120 + score.outs * 40 + score.bases * 5
}

// The latches that `roots_of` was given.
pub spec fn latches_of(roots: Int) -> Int { roots / 1200 * 32 }

// The way to a node.
pub spec data Trail { root: Int, answers: List<Answer> = [] }

spec fn Trail.then(self, answer: Answer) -> Trail {
  Trail { root: @root, answers: @answers + [answer] }
}

spec fn Node.answer(self, is_yes: Bool) -> Answer {
  Answer { is_wear: @kind == :wear, circuit: @circuit, amount: @amount, is_yes }
}

// A turn, with the latches that were set before and after it.
pub spec data Source { turn: Original, latches: Int, next_latches: Int }

pub spec fn Made.source(self, machine: Machine) -> Source {
  Source {
    turn: Original {
      before: @before.score,
      hit: @hit,
      events: machine.events,
      after: machine.score(),
    },
    latches: @before.latches,
    next_latches: machine.latches(),
  }
}

// The turn keeps rules 1 to 3 of NOTES.md, apart from the bar, which account.stet answers for.
pub spec fn Source.is_true(self, cabinet: Cabinet, fates: Fates) -> Bool {
  (before, after) = (@turn.before, @turn.after)
  are_latches(@latches)
    and are_latches(@next_latches)
    and is_true_turn(cabinet, before, @turn.hit, @turn.events, after)
    and before.bases.count_ones() + 1 == after.bases.count_ones() + fates.total()
    and if is_good(cabinet) and @latches == 0 {
      before.leads_to(@turn.hit, after) and @next_latches == 0
    }
}

pub spec fn are_latches(latches: Int) -> Bool { 0 <= latches < 256 and latches % 32 == 0 }

spec fn is_in_place(node: Node, trail: Trail, trails: [Trail], cabinet: Cabinet) -> Bool {
  match node.kind {
    :unknown => true
    :wear | :digit => trails.get(node.children) == trail.then(node.answer(false))
      and trails.get(node.children + 1) == trail.then(node.answer(true))
    :turn => is_copy(node, trail, cabinet)
  }
}

spec fn is_copy(node: Node, trail: Trail, cabinet: Cabinet) -> Bool {
  opaque

  source = node.source else return false
  turn = source.turn
  source.is_true(cabinet, node.fates())
    and trail.root == roots_of(turn.before, source.latches) + Int(turn.hit)
    and trail.answers == answers(turn.events, cabinet)
    and node.gain == turn.after.runs - turn.before.runs
    and node.bases == turn.after.bases
    and node.outs == turn.after.outs
    and node.roots == roots_of(turn.after, source.next_latches)
    and node.duration == duration_of(turn.events, cabinet)
}

// These details lead from a root to this node.
pub spec fn Memory.leads(self, root: Int, given: [u32], runs: Size, at: Int) -> Bool {
  0 <= at < @trails.size
    and @trails[at].root == root
    and are_given_by(@trails[at].answers, given, @cabinet, runs)
}

pub spec fn Node.events(self, given: [u32], cabinet: Cabinet) -> [Event] {
  source = @source else return []
  details.retold(source.turn.events, given, cabinet)
}

proof fn same_root(a: Score, a_latches: Int, a_hit: Hit, b: Score, b_latches: Int, b_hit: Hit) {
  require are_latches(a_latches), are_latches(b_latches)
  require roots_of(a, a_latches) + Int(a_hit) == roots_of(b, b_latches) + Int(b_hit)
  claim details.start_alike(a, b) and a_latches == b_latches and a_hit == b_hit
}

// The turn that a hit's details lead to is a true one, from the pose that the cabinet is in now.
pub proof fn Memory.recall(
  self,
  at: Int,
  before: Score,
  latches: Int,
  hit: Hit,
  given: [u32],
  after: Score,
) {
  require are_latches(latches), @leads(roots_of(before, latches) + Int(hit), given, before.runs, at)

  spec node = @nodes[at]

  require node.kind == :turn
  require after.runs == before.runs + node.gain
    and after.bases == node.bases
    and after.outs == node.outs

  spec next_latches = latches_of(node.roots)
  spec turn = Original { before, hit, events: node.events(given, @cabinet), after }
  claim Source { turn, latches, next_latches }.is_true(@cabinet, node.fates())
  claim node.roots == roots_of(after, next_latches)
    and node.duration == duration_of(turn.events, @cabinet)

  prove is_in_place(node, @trails[at], @trails, @cabinet)
  unfold is_copy(node, @trails[at], @cabinet)
  if node.source is some(source) {
    // Turns that share a root began with the same hit, wheels, latches and ones reel.
    same_root(source.turn.before, source.latches, source.turn.hit, before, latches, hit)
    details.repeat_is_true(@cabinet, source.turn, before, given, after)
  }
}
