import random
import ./sheet { Sheet }

test "the quick reader takes plain hits, and agrees with the slow one about any that it takes" (
  seed: u32,
) {
  var rng = random.new(seed), text = List<u8>(), at = 0
  for _ in 0..20 {
    at += rng.below(10.pow(rng.below(14)))
    text.extend("hit {at.zero_pad(rng.below(16))} {Hit.all[rng.below(5)].name}\n")
  }

  is_damaged = rng.chance(0.8)
  if is_damaged {
    likely = "0123456789 \n\r\t#+-_/:sdtho"
    byte = if rng.chance(0.8) { likely[rng.below(likely.size)] } else { u8(rng.below(256)) }
    place = rng.below(text.size)
    if rng.chance(0.5) { text[place] = byte } else { text.insert(place, byte) }
  }

  var quick = Sheet.new(), slow = Sheet.new()
  taken = add_plain_hits(text, edit quick.hits)
  lines = text[..taken.bytes].split_inclusive('\n')
  for line in lines {
    slow.add_line(line.strip_suffix("\n") else panic("it took part of a line"))
  }

  expect quick == slow and taken.lines == lines.size
  expect is_damaged or text.size - taken.bytes < 32
}

test "the quick reader isn't fooled by the next line's space" {
  var hits = HitLog.new()
  expect add_plain_hits("hit 000000004 out\n" + "hit 5 out\n".repeat(4), edit hits).lines == 2
}
