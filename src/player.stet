// Plays a log of hits quickly, by remembering the turns that the machine has made and repeating
// them.
//
// A turn is decided by the hit, the wheels, the latches and the ones reel, and then by the answers
// to a few questions: whether each pulse's wear is too much, and whether any other reel that turns
// passes 9. So the turns are the leaves of trees of those questions, in the order that they come
// up.
//
// The wear or the digit that answers a question is one of the turn's *details*. They can differ
// each time that it's repeated.
import random { Rng }
import ./baseball { Bases, Outs, Score }
import ./cabinet { Cabinet }
import ./details { detail_of }
import ./field { Fates }
import ./game { Game, Play, Stretch }
import ./hit_log { Bookmark, HitLog, TimedHit }
import ./machine { Pose }
import ./wiring { Circuit, circuit_count }

type Kind = unknown | turn | wear | digit

data Node {
  kind: Kind = :unknown,

  // For a question. The child for no is followed by the one for yes.
  circuit: Circuit = :single,  // whose wear it is, or which turns the reel
  // the most wear that the pulse can stand, or the reel's steps so far in the turn
  amount: i32 = 0,
  children: u32 = 0,

  // For a turn. They're numbered in the order that they were first made.
  number: u32 = 0,
  duration: u32 = 0,
  gain: i32 = 0,
  roots: u32 = 0,
  bases: Bases = 0,
  outs: u8 = 0,
  came_home: u8 = 0,
  put_out: u8 = 0,
  left_on_base: u8 = 0,
}

// Returns where the five hits' roots begin for a pose.
fn roots_for(pose: Pose) -> u32 {
  latches = Int(pose.latches >> Int(Circuit.run))
  u32((((latches * 10 + pose.score.runs % 10) * 3 + pose.score.outs) * 8 + pose.score.bases) * 5)
}

fn pose_at(roots: Size, runs: Size) -> Pose {
  score = Score { runs, bases: u8(roots / 5 % 8), outs: roots / 40 % 3 }
  Pose { score, latches: u8(roots / 1200) << Int(Circuit.run) }
}

const root_count = 8 * 10 * 3 * 8 * 5

// The turns that are remembered have no more events than this in all. Any turn that comes later is
// worked out each time.
const most_events = 1 << 18

pub type Player {
  pub readonly game: Game,
  dice: Dice,
  mark: Bookmark = Bookmark.new(),
  held: TimedHit? = none,  // a hit that was read, but has to be worked out
  nodes: List<Node> = List.filled(root_count, Node {}),
  turn_count: u32 = 0,
  room: Int,  // for events
}

pub fn Player.new(take game: Game, rng: Rng, room: Size = most_events) -> Player {
  Player { game, dice: Dice { rng, rng_before: rng }, room }
}

// A play that the machine has just worked out, so that it has the events. If the turn is new and
// will be repeated, it has a number.
pub data Fresh { play: Play, number: Size? }

// Plays the next hit on the machine, if there is one.
pub fn Player.work_out(edit self, hits: HitLog) -> Fresh? {
  hit = try (@held.take() else hits.next(edit @mark))
  (before, fates) = (@game.machine.pose(), @game.machine.field.fates())
  play = @game.play(hit, edit @dice.rng)
  if @game.machine.events.size > @room { return Fresh { play, number: none } }

  at = @add_questions(before, hit)
  if @nodes[at].kind == :turn { return Fresh { play, number: none } }

  (after, fates_after) = (@game.machine.pose(), @game.machine.field.fates())
  @nodes[at] = Node {
    kind: :turn,
    number: @turn_count,
    duration: u32(play.rests_at - play.starts_at),
    roots: roots_for(after),
    gain: i32(after.score.runs - before.score.runs),
    bases: after.score.bases,
    outs: u8(after.score.outs),
    came_home: u8(fates_after.came_home - fates.came_home),
    put_out: u8(fates_after.put_out - fates.put_out),
    left_on_base: u8(fates_after.left_on_base - fates.left_on_base),
  }

  @room -= @game.machine.events.size
  @turn_count += 1
  Fresh { play, number: @nodes[at].number }
}

inline fn Node.child_for(self, detail: u32) -> Size {
  Int(@children) + Int(if @kind == :wear { Int(detail) > @amount } else { detail == 0 })
}

// Follows the answers that the latest turn gave, adding any questions that are new, and returns
// where they lead.
fn Player.add_questions(edit self, before: Pose, hit: TimedHit) -> Size {
  var at: Size = Int(roots_for(before)) + Int(hit.hit), steps = [i32(0); circuit_count]
  for event in @game.machine.events {
    detail = detail_of(event.what, @game.machine.cabinet) else continue
    question = if event.what is :pulled(pulse) | :missed(pulse, _) {
      Node { kind: :wear, circuit: pulse.circuit, amount: i32(pulse.shut - pulse.needed) }
    } else {
      circuit: Circuit = if event.what is :reel_turned(:tens, _) { :tens } else { :hundreds }
      steps[Int(circuit)] += 1
      Node { kind: :digit, circuit, amount: steps[Int(circuit)] }
    }

    if @nodes[at].kind == :unknown {
      @nodes[at] = Node { ..question, children: u32(@nodes.size) }
      @nodes.grow_by(2, Node {})
    }

    at = @nodes[at].child_for(detail)
  }

  at
}

// Repeats turns up to the end of play `last`, unless one has to be worked out first. That's so if
// it's new, or the game has to note it as a miscount. Returns whether it stopped for that.
//
// `show` gets each play, its turn's number, and its details if it has any.
pub inline fn Player.repeat(
  edit self,
  hits: HitLog,
  last: Size,
  show: fn(Play, Size, [u32]),
) -> Bool {
  if @held is not none { return true }
  nodes = @nodes[..]
  notes_reels = @game.first_wrong_reels is none
  notes_field = @game.first_miscount is none
  var mark = @mark, roots: Int = roots_for(@game.machine.pose())
  var runs = @game.machine.score().runs, book = @game.book, rests_at = @game.rests_at
  var came_home = 0, put_out = 0, left_on_base = 0
  end = min(last, hits.size())
  while mark.count < end {
    hit = hits.next(edit mark) else break
    root = roots + Int(hit.hit)
    var at = root
    if nodes[root].kind != :turn {
      at = @dice.answer(nodes, root, runs, @game.machine.cabinet)
      if nodes[at].kind != :turn {
        @hold(hit, true)
        break
      }
    }

    turn = nodes[at]
    shown = Score { runs: runs + turn.gain, bases: turn.bases, outs: turn.outs }
    earned = book.after(hit.hit)
    if notes_reels and (shown.runs != earned.runs or (notes_field and shown != earned)) {
      @hold(hit, at != root)
      break
    }

    (roots, runs, book) = (turn.roots, shown.runs, earned)
    starts_at = max(hit.at, rests_at)
    rests_at = starts_at + turn.duration
    came_home += turn.came_home
    put_out += turn.put_out
    left_on_base += turn.left_on_base
    play = Play { number: mark.count, hit, starts_at, rests_at, shown, earned }
    show(play, turn.number, @dice.details)
  }

  @mark = mark
  plays = mark.count - Int(@held is not none) - @game.plays
  fates = Fates { came_home, put_out, left_on_base }
  @game.catch_up(Stretch { plays, rests_at, book, pose: pose_at(roots, runs), fates })
  @held is not none
}

inline fn Player.hold(edit self, hit: TimedHit, was_answered: Bool) {
  @held = hit
  if was_answered { @dice.rng = @dice.rng_before }
}

// The generator, and what it gave in the latest turn that had questions.
data Dice { rng: Rng, rng_before: Rng, details: List<u32> = [] }

// Goes down from a root to a turn, or to where one is unknown. `runs` is what the reels show.
inline fn Dice.answer(edit self, nodes: [Node], root: Int, runs: Size, cabinet: Cabinet) -> Int {
  @rng_before = @rng
  @details.clear()
  var at = root
  while nodes[at].kind is :wear | :digit {
    question = nodes[at]
    detail = if question.kind == :wear {
      u32(cabinet.draw_wear(question.circuit, edit @rng))
    } else {
      question.digit_reached(runs)
    }

    @details.push(detail)
    at = question.child_for(detail)
  }

  at
}

// Returns the digit that the reel in question turns to.
fn Node.digit_reached(self, runs: Size) -> u32 {
  u32(((if @circuit == :tens { runs / 10 } else { runs / 100 }) + @amount) % 10)
}

// Plays on until a turn has to be worked out, and returns that. Returns none at the end of play
// `last`, or of the game.
pub simd fn Player.play_until_fresh(edit self, hits: HitLog, last: Size) -> Fresh? {
  if @repeat(hits, last, (_, _, _) => {}) { @work_out(hits) } else { none }
}

// Plays all the hits that are left.
pub fn Player.finish(edit self, hits: HitLog) {
  while @play_until_fresh(hits, hits.size()) is not none {}
}
