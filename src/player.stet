// Plays a log of hits quickly, by remembering the turns that the machine has made and repeating
// them.
//
// A turn is decided by the hit, the wheels, the latches and the ones reel, and then by the answers
// to a few questions: whether each pulse's wear is too much, and what any other reel that turns was
// showing. So the turns are the leaves of trees of those questions, in the order that they come up.
import hint
import random { Rng }
import ./baseball { Bases, Outs, Score }
import ./cabinet { Cabinet }
import ./field { Fates }
import ./game { Game, Play, Stretch }
import ./hit_log { Bookmark, HitLog, TimedHit }
import ./machine { Pose }
import ./wiring { Circuit }

type Kind = unknown | turn | wear | tens_digit | hundreds_digit

data Node {
  kind: Kind = :unknown,

  // For a question. Its children are in a row, with one for each answer.
  circuit: Circuit = :single,
  allowed: i32 = 0,  // the most wear that the pulse can stand
  children: u32 = 0,

  // For a turn. They're numbered in the order that they were first made.
  number: u32 = 0,
  duration: Size = 0,
  roots: u16 = 0,
  gain: i16 = 0,
  bases: Bases = 0,
  outs: u8 = 0,
  came_home: u8 = 0,
  put_out: u8 = 0,
  left_on_base: u8 = 0,
}

// Returns where the five hits' roots begin for a pose.
fn roots_for(pose: Pose) -> u16 {
  latches = Int(pose.latches >> Int(Circuit.run))
  u16((((latches * 10 + pose.score.runs % 10) * 3 + pose.score.outs) * 8 + pose.score.bases) * 5)
}

fn pose_at(roots: Size, runs: Size) -> Pose {
  score = Score { runs, bases: u8(roots / 5 % 8), outs: roots / 40 % 3 }
  Pose { score, latches: u8(roots / 1200) << Int(Circuit.run) }
}

const root_count = 8 * 10 * 3 * 8 * 5

// The turns that are remembered have no more events than this in all. Any turn that comes later is
// worked out each time.
const most_events = 1 << 18

pub type Player {
  pub readonly game: Game,
  dice: Dice,
  mark: Bookmark = Bookmark.new(),
  held: TimedHit? = none,  // a hit that was read, but has to be worked out
  nodes: List<Node> = List.filled(root_count, Node {}),
  turn_count: u32 = 0,
  room: Int,  // for events
}

pub fn Player.new(take game: Game, rng: Rng, room: Size = most_events) -> Player {
  Player { game, dice: Dice { rng, rng_before: rng }, room }
}

// A play that the machine has just worked out, so that it has the events. If the turn is new and
// will be repeated, it has a number.
pub data Fresh { play: Play, number: Size? }

// Plays the next hit on the machine, if there is one.
pub fn Player.work_out(edit self, hits: HitLog) -> Fresh? {
  hit = try (@held.take() else hits.next(edit @mark))
  (before, fates) = (@game.machine.pose(), @game.machine.field.fates())
  play = @game.play(hit, edit @dice.rng)
  if @game.machine.events.size > @room { return Fresh { play, number: none } }

  at = @add_questions(before, hit)
  if @nodes[at].kind == :turn { return Fresh { play, number: none } }

  (after, fates_after) = (@game.machine.pose(), @game.machine.field.fates())
  @nodes[at] = Node {
    kind: :turn,
    number: @turn_count,
    duration: play.rests_at - play.starts_at,
    roots: roots_for(after),
    gain: i16(after.score.runs - before.score.runs),
    bases: after.score.bases,
    outs: u8(after.score.outs),
    came_home: u8(fates_after.came_home - fates.came_home),
    put_out: u8(fates_after.put_out - fates.put_out),
    left_on_base: u8(fates_after.left_on_base - fates.left_on_base),
  }

  @room -= @game.machine.events.size
  @turn_count += 1
  Fresh { play, number: @nodes[at].number }
}

// Follows the answers that the latest turn gave, adding any questions that are new, and returns
// where they lead.
fn Player.add_questions(edit self, before: Pose, hit: TimedHit) -> Size {
  var at: Size = Int(roots_for(before)) + Int(hit.hit)
  for event in @game.machine.events {
    (question, answer, answers) = match event.what {
      :pulled(pulse) | :missed(pulse, _) if @game.machine.cabinet.is_uneven(pulse.circuit) => {
        allowed = i32(pulse.shut - pulse.needed)
        (Node { kind: :wear, circuit: pulse.circuit, allowed }, Int(pulse.wear > allowed), 2)
      }
      :reel_turned(:tens, _) => (Node { kind: :tens_digit }, before.score.runs / 10 % 10, 10)
      :reel_turned(:hundreds, _) =>
        (Node { kind: :hundreds_digit }, before.score.runs / 100 % 10, 10)
      else => continue
    }

    if @nodes[at].kind == :unknown {
      @nodes[at] = Node { ..question, children: u32(@nodes.size) }
      @nodes.grow_by(answers, Node {})
    }

    at = @nodes[at].children + answer
  }

  at
}

// Repeats turns until the hits run out, or the next has to be worked out. That's so if it's new, or
// the game has to note it as a miscount.
//
// `show` gets each play, its turn's number, and the wear of each of its pulses whose circuit is
// uneven, which is stale if there are none. If it returns false, this stops there, and returns
// false too.
pub inline fn Player.repeat(edit self, hits: HitLog, show: fn(Play, Size, [u32]) -> Bool) -> Bool {
  if @held is not none { return true }
  nodes = @nodes[..]
  notes_reels = @game.first_wrong_reels is none
  notes_field = @game.first_miscount is none
  var mark = @mark, goes_on = true, roots: Int = roots_for(@game.machine.pose())
  var runs = @game.machine.score().runs, book = @game.book, rests_at: Int = @game.rests_at
  var plays: Int = @game.plays, came_home = 0, put_out = 0, left_on_base = 0
  while goes_on and hits.next(edit mark) is some(hit) {
    var at = roots + Int(hit.hit)
    is_plain = nodes[at].kind == :turn
    if not is_plain { at = @dice.answer(nodes, at, runs, @game.machine.cabinet) }
    turn = nodes[at]
    shown = Score { runs: runs + turn.gain, bases: turn.bases, outs: turn.outs }
    earned = book.after(hit.hit)
    is_notable = notes_reels and (shown.runs != earned.runs or (notes_field and shown != earned))
    if turn.kind != :turn or is_notable {
      hint.cold_path()
      if not is_plain { @dice.rng = @dice.rng_before }
      @held = hit
      break
    }

    (roots, runs, book) = (turn.roots, shown.runs, earned)
    starts_at = max(hit.at, rests_at)
    rests_at = starts_at + turn.duration
    plays += 1
    came_home += turn.came_home
    put_out += turn.put_out
    left_on_base += turn.left_on_base
    play = Play { number: plays, hit, starts_at, rests_at, shown, earned }
    goes_on = show(play, turn.number, @dice.wears)
  }

  @mark = mark
  fates = Fates { came_home, put_out, left_on_base }
  pose = pose_at(roots, runs)
  @game.catch_up(Stretch { plays: plays - @game.plays, rests_at, book, pose, fates })
  goes_on
}

// The generator, and what it gave in the latest turn that had questions.
data Dice { rng: Rng, rng_before: Rng, wears: List<u32> = [] }

// Goes down from a root to a turn, or to where one is unknown. `runs` is what the reels show.
inline fn Dice.answer(edit self, nodes: [Node], root: Int, runs: Size, cabinet: Cabinet) -> Int {
  @rng_before = @rng
  @wears.clear()
  var at = root
  loop {
    question = nodes[at]
    if question.kind == :wear {
      wear = cabinet.draw_wear(question.circuit, edit @rng)
      @wears.push(u32(wear))
      at = Int(question.children) + Int(wear > question.allowed)
    } else if question.kind is :turn | :unknown {
      return at
    } else {
      at = question.children + digit_for(question.kind, runs)
    }
  }
}

// This is seldom needed, and inlined it would be worked out for every question.
fn digit_for(kind: Kind, runs: Size) -> Size {
  hint.no_inline()
  (if kind == :tens_digit { runs / 10 } else { runs / 100 }) % 10
}

// Plays on until a turn has to be worked out, and returns that. Returns none at the end of play
// `last`, or of the game.
pub simd fn Player.play_until_fresh(edit self, hits: HitLog, last: Size) -> Fresh? {
  if @game.plays >= last or not @repeat(hits, (play, _, _) => play.number < last) { return none }
  @work_out(hits)
}

// Plays all the hits that are left.
pub fn Player.finish(edit self, hits: HitLog) {
  while @play_until_fresh(hits, hits.size()) is not none {}
}
