import random
import system { FakeDisk }
import ./baseball { Hit }
import ./hit_log { TimedHit }
import ./samples { list_hits }

with Fs, Disk, FileInfo, FileControl = FakeDisk.new()

// Returns the sheet, or else the message.
fn read_plainly(text: Str) -> (Sheet?, Text) {
  var sheet = Sheet.new()
  for index, line in text.lines() {
    sheet.add_line(line) catch problem { return (none, "line {index + 1}: {problem.message}") }
  }

  (sheet, "")
}

test "a file that's read in pieces gives what its lines would" (seed: u32) {
  var rng = random.new(seed), text = "", at = 0
  odd_lines = ["", "reels 5", "hit 3 out", "hit 9999999 out\r", "# hit 1 out ".repeat(20), "bunt"]
  for _ in 0..rng.below(150) {
    at += rng.below(20_000)
    text.add(if rng.chance(0.02) { odd_lines[rng.below(6)] + "\n" } else { "hit {at} homer\n" })
  }

  if rng.chance(0.3) { _ = text.pop() }
  io.save("sheet", text)
  found: (Sheet?, Text) = (read_in_pieces("sheet", rng.between(1, 200)), "") catch BadSheet(bad) {
    (none, bad.message)
  }

  expect found == read_plainly(text)
}

test "a file gives just the hits that were written in it, wherever it's cut" (seed: u32) {
  var rng = random.new(seed), hits = List<TimedHit>(), at = 0
  var text = if rng.chance(0.3) { "\u{feff}" } else { "" }
  for _ in 0..rng.below(200) {
    at += if rng.chance(0.3) { 0 } else { rng.below(10.pow(rng.below(13))) }
    hit = Hit.all[rng.below(5)]
    hits.push(TimedHit { at, hit })
    text.add(match rng.below(40) {
      0 => "hit {at} {hit.name}\r\n"
      1 => " hit\t{at.zero_pad(20)} {hit.name} # hit {at} out\n"
      2 => "\nhit {at} {hit.name}\n#hit {at} homer\n"
      else => "hit {at} {hit.name}\n"
    })
  }

  if text.ends_with("\n") and rng.chance(0.3) { _ = text.pop() }
  io.save("sheet", text)
  expect list_hits(read_in_pieces("sheet", each(rng.between(1, 300), piece_size)).hits) == hits
}

// Saves a sheet of a few pieces, and returns its hits.
fn save_hits() -> List<TimedHit> {
  hits = List.filled_by(40, i => TimedHit { at: i, hit: Hit.all[i % 5] })
  io.save("sheet", hits.map(hit => "hit {hit.at} {hit.hit.name}\n").join(""))
  hits
}

test "pieces may be read in any order" {
  hits = save_hits()
  simulate(only: [], () => { expect list_hits(read_in_pieces("sheet", 60).hits) == hits })
}

test "a sheet is refused if any of its reads fails, and else has all its hits" {
  hits = save_hits()
  passing = each(0..=30)
  Fs.failing_calls = [passing]
  found: List<TimedHit>? = list_hits(read_in_pieces("sheet", 60).hits) catch io.Error(_) { none }
  has_failed_read = Disk.read_at_yielding.calls.any(call => call.result is :failed(_))
  expect found is none or (found == hits and not has_failed_read)
  if passing == 8 { expect has_failed_read }  // So reads are among the calls that fail,
  if passing == 30 { expect found == hits }   // and no call was left out.
}

test "a line may be longer than the reader's buffer" {
  io.save("sheet", "hit 1 out\nhit{" ".repeat(300_000)}2 homer\nreels 7")
  sheet = read_in_pieces("sheet", each(piece_size, 1 << 20))
  expect list_hits(sheet.hits) == [TimedHit { at: 1, hit: :out }, TimedHit { at: 2, hit: :homer }]
  expect sheet.reels == 7
}

test "a piece that goes past where the file first ended is left out" {
  io.save("sheet", "hit 1 out\n".repeat(2))
  var progress = Progress.new(io.reader("sheet"))
  io.append_lines("sheet", "hit 1 out\n".repeat(18))
  progress.add(Piece.read(io.open("sheet"), 0, 100))
  expect progress.finish().hits.size() == 2
}

fn refusal_in_pieces(size: Size) -> Text? {
  _ = read_in_pieces("sheet", size) catch BadSheet(bad) { return bad.message }
  none
}

test "a CR is refused anywhere but at a line's end, unless an earlier line is bad" (seed: u32) {
  var rng = random.new(seed), text = List<u8>(), faults = List<Text>()
  if rng.chance(0.3) { text.extend(byte_order_mark) }
  odd_lines = ["", " ", "# worn", "reels 5", "cam run", "hit 7 out # again"]
  for number in 1..=rng.between(1, 60) {
    var line = concat([if rng.chance(0.3) { odd_lines[rng.below(6)] } else { "hit 7 homer" }])
    is_garbled = rng.chance(0.02)
    if is_garbled { line.insert(0, 0xff) }
    while rng.chance(if is_garbled { 0.5 } else { 0.03 }) {
      line.insert(rng.between(0, line.size), '\r')
    }

    if rng.chance(0.2) { line.push('\r') }
    if line.find('\r') is some(at) and at != line.size - 1 {
      faults.push("line {number}: a carriage return without a line feed")
    }

    if is_garbled { faults.push("line {number}: the line isn't UTF-8") }
    text.extend(line + ['\n'])
  }

  if rng.chance(0.5) { _ = text.pop() }
  io.save("sheet", text)
  expect refusal_in_pieces(each(rng.between(1, 100), piece_size)) == faults.first()
}

const line_breaks: List<Text> = ["\u{b}", "\u{c}", "\u{85}", "\u{2028}", "\u{2029}"]

// Mostly letters, with characters that are nearly line breaks, and stray bytes of real ones.
fn any_comment(edit rng: random.Rng) -> List<u8> {
  near = [
    "\t",
    "\u{e}",
    "#",
    "\u{84}",
    "\u{a8}",
    "\u{c5}",
    "\u{2005}",
    "\u{2027}",
    "\u{202a}",
    "\u{2128}",
    "\u{3028}",
  ]
  strays: [u8; 6] = [0x80, 0x85, 0xa8, 0xa9, 0xc2, 0xe2]
  var comment = List<u8>()
  while rng.chance(0.8) {
    match rng.below(30) {
      0 => comment.extend(line_breaks[rng.below(5)])
      1..=9 => comment.extend(near[rng.below(near.size)])
      10..=19 => comment.push(strays[rng.below(6)])
      else => comment.extend("x".repeat(rng.below(70)))
    }
  }

  comment
}

test "a sheet is refused at the first comment with a line break, and for no other" (seed: u32) {
  var rng = random.new(seed), text = List<u8>(), faults = List<Text>()
  for number in 1..=rng.between(1, 40) {
    text.extend(["", "reels 5 ", "hit 7 homer", "hit 7 out"][rng.below(4)])
    if rng.chance(0.5) {
      comment = any_comment(edit rng)
      text.extend(concat(["#", comment]))
      if comment.utf8_lossy().char_list().any(char => line_breaks.has("{char}")) {
        faults.push("line {number}: a line break inside a comment")
      }
    }

    text.extend(if rng.chance(0.2) { "\r\n" } else { "\n" })
  }

  if rng.chance(0.5) { _ = text.pop() }
  io.save("sheet", text)
  expect refusal_in_pieces(each(rng.between(1, 100), piece_size)) == faults.first()
}
