// Remembers the turns that the machine has made, so that they can be repeated.
//
// A turn is decided by the hit, the wheels, the latches and the ones reel, and then by the answers
// to a few questions: whether each pulse's wear is too much, and whether any other reel that turns
// passes 9. So the turns are the leaves of trees of those questions, in the order that they come
// up.
part memory_proof

import random { Rng }
import ./baseball { Bases, Hit, Score }
import ./cabinet { Cabinet }
import ./condition { is_good }
import ./details { Answer, Original, answer_in, answers, are_given_by }
import ./field { Fates }
import ./machine { Event, Machine, Pose }
import ./record { duration_of, is_true_turn }
import ./wiring { Circuit, Latches }

pub type Kind = unknown | turn | wear | digit

pub data Node {
  kind: Kind = :unknown,

  // For a question. The child for no is followed by the one for yes.
  circuit: Circuit = :single,  // whose wear it is, or which turns the reel
  // the most wear that the pulse can stand, or the reel's steps so far in the turn
  amount: i32 = 0,
  children: u32 = 0,

  // For a turn. They're numbered in the order that they were first made.
  number: u32 = 0,
  duration: u32 = 0,
  gain: i32 = 0,
  roots: u32 = 0,
  bases: Bases = 0,
  outs: u8 = 0,
  came_home: u8 = 0,
  put_out: u8 = 0,
  left_on_base: u8 = 0,
  source: ProofOnly<Source?> = proof_only(none),
}

pub inline fn Node.fates(self) -> Fates {
  Fates { came_home: @came_home, put_out: @put_out, left_on_base: @left_on_base }
}

// For each way that the latches can be set, there's a root for every ones digit, number of outs,
// set of runners and hit.
const roots_per_latch_set = 10 * 3 * 8 * 5

// The three latches are the top bits of a set of circuits, so dividing by the lowest of them
// numbers their eight sets.
const lowest_latch: Int = Circuit.run.bit()

pub const root_count = 8 * roots_per_latch_set

// Returns where the five hits' roots begin for a pose.
pub fn roots_for(pose: Pose) -> u32 {
  claim result == roots_of(pose.score, pose.latches)

  latches = Int(pose.latches) / lowest_latch
  u32((((latches * 10 + pose.score.runs % 10) * 3 + pose.score.outs) * 8 + pose.score.bases) * 5)
}

// Returns the latches of the pose whose roots begin here, which saves a player keeping track of
// them.
pub fn latches_at(roots: Size) -> Latches {
  claim result == latches_of(roots)

  u8(roots / roots_per_latch_set * lowest_latch)
}

pub type Memory {
  pub readonly nodes: List<Node>,
  turn_count: u32 = 0,
  room: Int,  // for events
  pub readonly cabinet: ProofOnly<Cabinet>,
  pub readonly trails: ProofOnly<List<Trail>>,
}
  claim @nodes.size == @trails.size >= root_count
  claim every root in 0..root_count { @trails[root] == Trail { root } }

  // Each turn that's remembered is a true one, and is where its hit, pose and answers lead.
  claim every at in 0..@nodes.size { is_in_place(@nodes[at], @trails[at], @trails, @cabinet) }

pub fn Memory.new(room: Size, cabinet: ProofOnly<Cabinet>) -> Memory {
  claim identical(result.cabinet, cabinet)

  Memory {
    nodes: List.filled(root_count, Node {}),
    room,
    cabinet,
    trails: proof_only(range_list(0, root_count).map(root => Trail { root })),
  }
}

// A turn that the machine has just made.
pub data Made { before: Pose, hit: Hit, duration: Size, fates: Fates }

// Returns the turn's number, unless it was already known or there's no more room.
pub fn Memory.add(edit self, made: Made, machine: Machine) -> Size? {
  proved require identical(machine.cabinet, @cabinet) and machine.is_at_rest()
  proved require made.source(machine).is_true(@cabinet, made.fates)
  proved require made.duration == duration_of(machine.events, machine.cabinet)

  if machine.events.size > @room { return none }
  at = @add_questions(Int(roots_for(made.before)) + Int(made.hit), machine.events, machine.cabinet)
  if @nodes[at].kind == :turn { return none }

  after = machine.pose()
  node = Node {
    kind: :turn,
    number: @turn_count,
    duration: u32(made.duration),
    roots: roots_for(after),
    gain: i32(after.score.runs - made.before.score.runs),
    bases: after.score.bases,
    outs: u8(after.score.outs),
    came_home: u8(made.fates.came_home),
    put_out: u8(made.fates.put_out),
    left_on_base: u8(made.fates.left_on_base),
    source: proof_only(made.source(machine)),
  }

  @nodes[at] = node
  @room -= machine.events.size
  @turn_count += 1
  Size(node.number)
}

// Follows the answers that a turn gave, adding any questions that are new, and returns where they
// lead.
fn Memory.add_questions(edit self, root: Size, events: [Event], cabinet: Cabinet) -> Size {
  proved require root < root_count and identical(cabinet, @cabinet)
  claim result < @nodes.size
    and @trails[result] == Trail { root, answers: answers(events, cabinet) }

  var at = root, tens: i32 = 0, hundreds: i32 = 0
  for i, event in events {
    invariant at < @nodes.size
      and @trails[at] == Trail { root, answers: answers(events[..i], cabinet) }
    invariant tens == record.turns(events[..i], :tens)
      and hundreds == record.turns(events[..i], :hundreds)

    match event.what {
      :pulled(pulse) | :missed(pulse, _) if cabinet.is_uneven(pulse.circuit) => {
        amount = i32(pulse.shut - pulse.needed)
        at = @ask(at, :wear, pulse.circuit, amount, pulse.wear > amount)
      }
      :reel_turned(:tens, digit) => {
        tens += 1
        at = @ask(at, :digit, :tens, tens, digit == 0)
      }
      :reel_turned(:hundreds, digit) => {
        hundreds += 1
        at = @ask(at, :digit, :hundreds, hundreds, digit == 0)
      }
      else => {}
    }
  }

  at
}

// Puts a question at a node if it's new, and returns where the answer leads.
fn Memory.ask(
  edit self,
  at: Size,
  kind: Kind,
  circuit: Circuit,
  amount: i32,
  is_yes: Bool,
) -> Size {
  proved require at < @nodes.size and kind is :wear | :digit
  claim result < @nodes.size
  claim @trails[result]
    == (old @trails)[at].then(Answer { is_wear: kind == :wear, circuit, amount, is_yes })

  if @nodes[at].kind == :unknown {
    question = Node { kind, circuit, amount, children: u32(@nodes.size) }
    @nodes[at] = question
    @nodes.grow_by(2, Node {})
    @trails = proof_only(
      @trails + [@trails[at].then(question.answer(false)), @trails[at].then(question.answer(true))]
    )
  }

  node = @nodes[at]
  if node.kind != kind or node.circuit != circuit or node.amount != amount {
    panic("turns that have gone the same way so far come to the same question")
  }

  Int(node.children) + Int(is_yes)
}

// Answers a turn's questions, and draws any wear that they ask about. `details` are the wear and
// the digits behind the answers, in the latest turn that had any.
pub data Answerer { rng: Rng, rng_before: Rng, details: List<u32> = [] }

// Goes down from a root to a turn, or to where one is unknown. `runs` is what the reels show.
pub inline fn Answerer.answer(
  edit self,
  memory: Memory,
  root: Int,
  runs: Size,
  cabinet: Cabinet,
) -> Int {
  proved require 0 <= root < root_count and identical(cabinet, memory.cabinet)
  claim memory.leads(root, @details, runs, result)

  @rng_before = @rng
  @details.clear()
  nodes = memory.nodes[..]
  var at = root
  while nodes[at].kind is :wear | :digit {
    invariant memory.leads(root, @details, runs, at)
      and memory.trails[at].answers.size == @details.size

    question = nodes[at]
    detail = if question.kind == :wear {
      u32(cabinet.draw_wear(question.circuit, edit @rng))
    } else {
      question.digit_reached(runs)
    }

    is_yes = if question.kind == :wear { Int(detail) > question.amount } else { detail == 0 }
    @details.push(detail)
    at = Int(question.children) + Int(is_yes)
  }

  at
}

// Takes back the latest answer's draws, so that the machine gets the same ones when it works the
// turn out.
pub inline fn Answerer.rewind(edit self) { @rng = @rng_before }

// Returns the digit that the reel in question turns to.
fn Node.digit_reached(self, runs: Size) -> u32 {
  u32(((if @circuit == :tens { runs / 10 } else { runs / 100 }) + @amount) % 10)
}
