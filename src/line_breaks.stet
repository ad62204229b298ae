// Looks for characters that an editor may show as the end of a line, though a sheet doesn't take
// them as one. It goes by their bytes, since a comment needn't be UTF-8.
import ./sheet_text { has_break_in_comment, has_lone_return }

pub type LineBreak = lone_return | in_comment

// `line` comes without its LF, and `comment` is what follows its `#`. If it has both kinds of
// break, this gives the lone CR.
pub inline fn find(line: [u8], comment: [u8]?) -> LineBreak? {
  // A line with a comment needs six searches, which one quick look nearly always saves. Any other
  // line only needs the search for a CR, so that look would save it nothing.
  if comment is not none and not may_have_break(line) { return none }

  if line.find('\r') is some(at) and at < line.size - 1 { return :lone_return }
  if comment is some(remark) and has_comment_break(remark) { return :in_comment }
  none
}

fn has_comment_break(comment: [u8]) -> Bool {
  comment.contains("\u{b}")
    or comment.contains("\u{c}")
    or comment.contains("\u{85}")
    or comment.contains("\u{2028}")
    or comment.contains("\u{2029}")
}

// Rules out those five and a lone CR in one pass, for nearly every line.
simd fn may_have_break(line: [u8]) -> Bool {
  claim result or not has_lone_return(line)
  claim result or not has_break_in_comment(line)

  if line.last() is some(0x0b | 0x0c) { return true }
  if line.size > 32 { return has_suspect_pair<32>(line) }
  if line.size > 16 { return has_suspect_pair<16>(line) }
  line.size > 1 and line[..line.size - 1].any(byte => byte is not ' '..='~')
}

// Tries `n` pairs of bytes at a time. The last block overlaps the one before it.
inline fn has_suspect_pair<n>(line: [u8]) -> Bool {
  require line.size > n
  claim result or every i in 0..line.size - 1 { not is_suspect(line[i], line[i + 1]) }

  var done: Size = 0
  while done < line.size - 1 {
    invariant done < line.size and every i in 0..done { not is_suspect(line[i], line[i + 1]) }

    at = min(done, line.size - 1 - n)
    var found: u32 = 0
    for k in 0..n {
      found |= if is_suspect(line[at + k], line[at + k + 1]) { u32(1) << k } else { 0 }
    }

    if found != 0 { return true }
    done = at + n
  }

  false
}

// A vertical tab, a form feed or a CR, or the last two bytes of U+0085, U+2028 or U+2029.
inline fn is_suspect(byte: u8, next: u8) -> Bool {
  (byte -% 0x0b <= 2) | ((byte == 0xc2) & (next == 0x85)) | ((byte == 0x80) & (next | 1 == 0xa9))
}
