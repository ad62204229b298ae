// Ready-made pieces of text, and quick ways to put them and numbers on a page.
//
// Each `put` copies a fixed number of bytes, which is quicker than copying just those that count.
// It returns how many do count, and what follows is written over the rest.

// The longest line of an account has 103 bytes after its time.
pub const phrase_room = 112

pub data Phrase {
  bytes: [u8; phrase_room] = [' '; phrase_room],
  size: Int where 0 <= it <= phrase_room = 0,
}

pub fn Phrase.new(text: Str) -> Phrase {
  var phrase = Phrase { size: text.size }
  phrase.bytes[..text.size].copy_from(text)
  phrase
}

// Puts the first `room` bytes, which have to include the whole phrase.
pub inline fn Phrase.put(self, edit out: [u8], room: Size) -> Size {
  require room <= phrase_room, out.size >= room

  out[..room].copy_from(@bytes[..room])
  @size
}

// The numbers below 1000, with leading zeros, then with leading spaces, and then with neither. Each
// is three bytes, followed by how many of them count.
const small_numbers: List<u32> = List.filled_by(3000, i => {
  text = match i / 1000 {
    0 => i.zero_pad(3)
    1 => "{i % 1000}".pad_start(3)
    else => "{i % 1000}"
  }

  u32(text.bytes.load_le64_padded()) | (u32(text.size) << 24)
})

pub type Small = Int where 0 <= it < 1000

// Returns a number's three digits, as the low bytes of a word.
pub inline fn three_digits(number: Small) -> u32 { small_numbers[number] & 0xff_ffff }

pub const number_room = 20

// Puts numbers that mostly have the same thousands as the one before.
pub type Counter {
  width: Size,  // Shorter numbers get leading spaces. It's 0, or 3 or more.
  base: Int = -1000,
  thousands: [u8; 16] = [0; 16],
  size: Int where 0 <= it <= 16 = 0,
  table: Int where 0 <= it <= 2000 = 0,
}

pub fn Counter.new(width: Size) -> Counter {
  require width == 0 or 3 <= width <= 16

  Counter { width }
}

pub inline fn Counter.put(edit self, number: Size, edit out: [u8]) -> Size {
  require out.size >= number_room

  if not (@base <= number < @base + 1000) { @move_to(number) }
  last = small_numbers[@table + (number - @base)]
  out[..16].copy_from(@thousands)
  out.store_le32(@size, last)
  @size + Int((last >> 24) & 3)
}

fn Counter.move_to(edit self, number: Size) {
  text = (if number < 1000 { "" } else { "{number / 1000}" }).pad_start(max(@width - 3, 0))
  @thousands[..text.size].copy_from(text)
  @size = text.size
  @base = number / 1000 * 1000
  @table = if number >= 1000 { 0 } else if @width > 0 { 1000 } else { 2000 }
}

pub const seconds_room = number_room + 4

// Puts milliseconds as seconds, such as 12.305.
pub inline fn Counter.put_seconds(edit self, ms: Size, edit out: [u8]) -> Size {
  require out.size >= seconds_room

  size = @put(ms / 1000, edit out)
  out.store_le32(size, (three_digits(ms % 1000) << 8) | '.')
  size + 4
}

test "a counter puts any numbers as text would" (numbers: List<(Size, u8)>, is_padded: Bool) {
  width = if is_padded { 5 } else { 0 }
  var counter = Counter.new(width), out = [u8(0); seconds_room]
  for (large, shift) in numbers {
    number = large >> (shift % 56)
    size = counter.put(number, edit out)
    expect out[..size] == "{number}".pad_start(width).bytes
    seconds_size = counter.put_seconds(number, edit out)
    expect out[..seconds_size]
      == "{number / 1000}.{(number % 1000).zero_pad(3)}".pad_start(width + 4).bytes
  }
}
