import random
import system { FakeDisk }

with Fs, Disk, FileInfo, FileControl = FakeDisk.new()

// Returns the sheet, or else the message.
fn read_plainly(text: Str) -> (Sheet?, Text) {
  var sheet = Sheet.new()
  for index, line in text.lines() {
    sheet.add_line(line) catch problem { return (none, "line {index + 1}: {problem.message}") }
  }

  (sheet, "")
}

test "a file that's read in pieces gives what its lines would" (seed: u32) {
  var rng = random.new(seed), text = "", at = 0
  odd_lines = ["", "reels 5", "hit 3 out", "hit 9999999 out\r", "# hit 1 out ".repeat(20), "bunt"]
  for _ in 0..rng.below(150) {
    at += rng.below(20_000)
    text.add(if rng.chance(0.02) { odd_lines[rng.below(6)] + "\n" } else { "hit {at} homer\n" })
  }

  if rng.chance(0.3) { _ = text.pop() }
  io.save("sheet", text)
  found: (Sheet?, Text) = (read_in_pieces("sheet", rng.between(1, 200)), "") catch BadSheet(bad) {
    (none, bad.message)
  }

  expect found == read_plainly(text)
}
