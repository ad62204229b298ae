// Prints the account of a long game quickly. The words are account.stet's, but each is set in type
// once, and a turn that's repeated only needs its times and numbers filled in.
import ./account
import ./baseball { Hit, Score }
import ./details { detail_of, with_detail }
import ./game { Play }
import ./hit_log { HitLog }
import ./machine { Event, Happening, Machine }
import ./player { Fresh, Player }
import ./type_case { Counter, Phrase, phrase_room, seconds_room, three_digits }
import ./wiring { Circuit, circuit_count }

// A line of a turn. If it has a detail, `source` is in `blanks`, and otherwise in `phrases`.
data TurnLine { at: u32, source: u32, has_detail: Bool }

// The phrase for a blank with one detail filled in.
data Slot { source: u32 = 0, detail: u32? = none, phrase: Phrase = Phrase {} }

const slot_count = 256

// What follows the reels' digits, for the thousand runs from `base`.
data RolloverNote { base: Int = -1000, phrase: Phrase = Phrase {} }

// A press starts with these: one for each circuit's switch being still set, and then the motor's.
const closing_phrases: List<Phrase> =
  (Circuit.all.map(account.still_set_words) + [account.rest_words]).map(words => after_time(words))

const rest_source = circuit_count

pub type Press {
  // Turn n's lines are from starts[n] up to starts[n + 1].
  starts: List<u32> = [0],
  lines: List<TurnLine> = [],
  most_lines: Size = 0,
  phrases: List<Phrase> = closing_phrases,
  blanks: List<Happening> = [],
  sources: Map<Happening, u32> = Map(),
  slots: List<Slot> = List.filled(slot_count, Slot {}),

  play_number: Counter = Counter.new(0),
  hit_time: Counter = Counter.new(0),
  wait: Counter = Counter.new(0),
  clock: Counter = Counter.new(account.time_width - ".000 s".size),
  shown_rollovers: RolloverNote = RolloverNote {},
  earned_rollovers: RolloverNote = RolloverNote {},

  // The text is the first `size` bytes, and the rest are room for more.
  page: List<u8>,
  size: Size = 0,
}

// The page grows if it has to, but starting with enough `room` leaves no outgrown ones behind.
pub fn Press.new(room: Size) -> Press {
  var page = List<u8>()
  page.reserve(room)
  Press { page }
}

pub fn Press.text(self) -> [u8] { @page[..@size] }

pub fn Press.clear(edit self) { @size = 0 }

pub fn Press.add(edit self, text: [u8]) {
  @page.grow_to(@size + text.size, 0)
  @page[@size..@size + text.size].copy_from(text)
  @size += text.size
}

// Plays on to the end of play `last`, without printing. A press has to see all of a player's game.
pub fn Press.skip(edit self, edit player: Player, hits: HitLog, last: Size) {
  proved require player.is_playing(hits)
  claim player.is_playing(hits)

  while player.play_until_fresh(hits, last) is some(fresh) {
    if fresh.number is not none { @set_lines(fresh.play, player.game.machine) }
  }
}

// Plays and prints on to the end of play `last` or of the game, and returns true. It may stop
// sooner and return false, once it has `most_bytes` of text.
pub simd fn Press.print(
  edit self,
  edit player: Player,
  hits: HitLog,
  last: Size,
  most_bytes: Size,
) -> Bool {
  proved require player.is_playing(hits)
  claim player.is_playing(hits)
  claim if result { player.game.plays >= last or player.has_finished(hits) }

  end = min(last, hits.size())
  while player.game.plays < end {
    if @size >= most_bytes { return false }
    fitting = (most_bytes - @size) / room_for(@most_lines) + 1
    halt = player.repeat(hits, min(player.game.plays + fitting, end), (play, turn, details) => {
      @print_turn(play, turn, details)
    })

    match halt {
      :reached_end => {}
      :needs_working_out => {
        fresh = player.work_out(hits) else panic("the next hit came in time")
        @print_fresh(fresh, player.game.machine)
      }
      :out_of_time => return true
    }
  }

  true
}

fn Press.print_fresh(edit self, fresh: Fresh, machine: Machine) {
  play = fresh.play
  if fresh.number is some(turn) {
    @set_lines(play, machine)
    details = machine.events.filter_map(event => detail_of(event.what, machine.cabinet))
    @print_turn(play, turn, details)
  } else {
    @add(account.heading(play))
    for event in machine.events { @add(account.event_line(play, event)) }
    @add(account.rest(play))
  }
}

// Sets the lines of the turn that the machine has just made, which is the next by number.
fn Press.set_lines(edit self, play: Play, machine: Machine) {
  first = @lines.size
  for event in machine.events {
    has_detail = detail_of(event.what, machine.cabinet) is not none
    source = if has_detail { @blank_source(event.what) } else { @phrase_source(event.what) }
    @lines.push(TurnLine { at: u32(event.at), source, has_detail })
  }

  at = u32(play.rests_at - play.starts_at)
  for latch in play.still_set() {
    @lines.push(TurnLine { at, source: u32(Int(latch)), has_detail: false })
  }

  @lines.push(TurnLine { at, source: rest_source, has_detail: false })
  @starts.push(u32(@lines.size))
  @most_lines = max(@most_lines, @lines.size - first)
}

fn after_time(words: Str) -> Phrase { Phrase.new(" s{words}") }

fn phrase_for(what: Happening) -> Phrase { after_time(account.event_words(what)) }

fn Press.phrase_source(edit self, what: Happening) -> u32 {
  source = @sources.get_or_insert(what, u32(@phrases.size))
  if source == @phrases.size { @phrases.push(phrase_for(what)) }
  source
}

// Whether a happening has a detail doesn't depend on the turn, so both kinds can share `sources`.
fn Press.blank_source(edit self, what: Happening) -> u32 {
  blank = with_detail(what, 0)
  source = @sources.get_or_insert(blank, u32(@blanks.size))
  if source == @blanks.size { @blanks.push(blank) }
  source
}

inline fn Press.slot_for(edit self, source: u32, detail: u32) -> Size {
  at = (Int(source) * 37 + detail) % slot_count
  if @slots[at].source != source or @slots[at].detail != detail { @set_slot(at, source, detail) }
  at
}

fn Press.set_slot(edit self, at: Size, source: u32, detail: u32) {
  @slots[at] = Slot { source, detail, phrase: phrase_for(with_detail(@blanks[source], detail)) }
}

const heading_room = 192
const line_room = seconds_room + phrase_room
const face_room = 512

fn room_for(lines: Int) -> Int { heading_room + lines * line_room + face_room }

inline fn Press.print_turn(edit self, play: Play, turn: Size, details: [u32]) {
  (first, end) = (Int(@starts[turn]), Int(@starts[turn + 1]))
  most = @size + room_for(end - first)
  if most > @page.size { @page.grow_to(most, 0) }

  var page = @page.take()
  edit out = page[..]
  var at = @size, filled: Size = 0
  at += @put_heading(play, edit out[at..at + heading_room])
  for i in first..end {
    line = @lines[i]
    edit room = out[at..at + line_room]
    width = @clock.put_seconds(play.starts_at + line.at, edit room)
    if line.has_detail {
      slot = @slot_for(line.source, details[filled])
      filled += 1
      at += width + @slots[slot].phrase.put(edit room[width..], phrase_room)
    } else {
      at += width + @phrases[line.source].put(edit room[width..], phrase_room)
    }
  }

  @size = at + @put_face(play, edit out[at..at + face_room])
  @page = page
}

inline fn put(text: Str, edit out: [u8]) -> Size {
  out[..text.size].copy_from(text)
  text.size
}

const titles: List<Phrase> = Hit.all.map(hit => Phrase.new(": {hit.title} at "))

inline fn Press.put_heading(edit self, play: Play, edit out: [u8]) -> Size {
  require out.size == heading_room

  var at = put("Play ", edit out)
  at += @play_number.put(play.number, edit out[at..])
  at += titles[Int(play.hit.hit)].put(edit out[at..], 16)
  at += @hit_time.put_seconds(play.hit.at, edit out[at..])
  if play.starts_at == play.hit.at { return at + put(" s\n", edit out[at..]) }

  at += put(" s, waits ", edit out[at..])
  at += @wait.put_seconds(play.starts_at - play.hit.at, edit out[at..])
  at + put(" s for the motor\n", edit out[at..])
}

// The three rows of the face for each number of outs and set of runners, with the reels at 000.
const faces: List<Phrase> = List.filled_by(3 * 8 * 3, i => {
  Phrase.new(account.face(Score { bases: u8(i / 3 % 8), outs: i / 24 })[i % 3])
})

// Where the hundreds reel is in the middle row. The others follow, four columns apart.
const reel_column = account.face(Score {})[1].find('0') else panic("the reels show 000")

// Indexed by what's shown, and then by what it should be.
const wrong_bases: List<Phrase> =
  List.filled_by(8 * 8, i => note(Score { bases: u8(i / 8) }, Score { bases: u8(i % 8) }))

const wrong_outs: List<Phrase> =
  List.filled_by(3 * 3, i => note(Score { outs: i / 3 }, Score { outs: i % 3 }))

fn note(shown: Score, earned: Score) -> Phrase { Phrase.new(account.notes(shown, earned).join("")) }

inline fn Press.put_face(edit self, play: Play, edit out: [u8]) -> Size {
  require out.size == face_room

  (shown, earned) = (play.shown, play.earned)
  first_row = (shown.outs * 8 + shown.bases) * 3

  // A bit for each note that has yet to be put beside a row.
  var notes = Int(shown.runs != earned.runs)
    | (Int(shown.bases != earned.bases) << 1)
    | (Int(shown.outs != earned.outs) << 2)
  var at = put("\n", edit out)
  for row in 0..3 {
    size = faces[first_row + row].put(edit out[at..], 48)
    if row == 1 {
      digits = three_digits(shown.runs % 1000)
      for place in 0..3 {
        out[at + reel_column + 4 * place] = u8.wrap(digits >> (8 * place))
      }
    }

    at += if notes == 0 { size } else { account.note_column }
    if row == 0 and notes & 1 != 0 {
      at += put("WRONG: reels at ", edit out[at..])
      at += @shown_rollovers.put_reading(shown.runs, edit out[at..])
      at += put("; should be ", edit out[at..])
      at += @earned_rollovers.put_reading(earned.runs, edit out[at..])
    } else if notes & 2 != 0 {
      at += wrong_bases[shown.bases * 8 + earned.bases].put(edit out[at..], phrase_room)
    } else if notes != 0 {
      at += wrong_outs[shown.outs * 3 + earned.outs].put(edit out[at..], 32)
    }

    notes &= notes - 1
    at += put("\n", edit out[at..])
  }

  at + put("\n", edit out[at..])
}

inline fn RolloverNote.put_reading(edit self, runs: Size, edit out: [u8]) -> Size {
  if not (@base <= runs < @base + 1000) { self = RolloverNote.new(runs) }
  out.store_le32(0, three_digits(runs - @base))
  3 + @phrase.put(edit out[3..], 48)
}

fn RolloverNote.new(runs: Size) -> RolloverNote {
  RolloverNote { base: runs / 1000 * 1000, phrase: Phrase.new(account.reading(runs)[3..]) }
}
