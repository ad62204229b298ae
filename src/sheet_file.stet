// Reads a sheet from a file or standard input. The claims are about whatever `contents` it holds,
// so long as they don't change while it's read.
import cores
import io
import system
import ./hit_log { HitLog }
import ./quick_hits { Taken, add_plain_hits, lookahead }
import ./sheet { Problem, Sheet }
import ./sheet_text { byte_order_mark, has_read, has_taken, hits_of_sheet, hits_on }

pub type BadSheet { pub message: Text }

// A file that's longer than a few of these is read on all cores.
const piece_size = 64 * 1024

// Reads standard input if there's no path.
pub fn read(path: Path?) -> Sheet {
  read_in_pieces(path, piece_size) catch e {
    fail match e {
      BadSheet(bad) => bad
      io.Error(error) => BadSheet { message: "{error}" }
    }
  }
}

fn read_in_pieces(path: Path?, size: Size) -> Sheet {
  claim never uses files except [files.read]

  input = io.reader_or_stdin(path)
  length = input.size() else 0
  if path is some(name) and length > 4 * size {
    // Each step has claims, but no proof can carry them from one pass of a fold to the next.
    file = io.open(name)
    progress = cores.fold(
      List.filled_by(length / size, i => i * size),
      :in_order,
      Progress.new(file.reader()),
      start => Piece.read(file, start, size),
      (edit so_far, take piece) => so_far.add(piece),
    )
    return progress.finish()
  }

  read_in_order(input)
}

fn read_in_order(take input: io.Reader) -> Sheet {
  proved require input.position() == 0 and input.end == system.no_limit
  claim every contents: List<u8> {
    if succeeds and io.holds(old input.name, contents) {
      result.hits.hits == hits_of_sheet(contents)
    }
  }

  Progress.new(input).finish()
}

// The plain hits that a piece of a file begins with. A line is in the piece that has the LF before
// it, and `from` is where the first one starts.
data Piece { from: Size, taken: Taken, hits: HitLog }

spec fn Piece.is_of(self, contents: [u8]) -> Bool {
  @hits.hits == []
    or (@from <= contents.size
      and has_taken(contents[@from..], @taken.bytes, @taken.lines, [], @hits.hits))
}

fn Piece.read(file: io.File, start: Size, size: Size) -> Piece {
  claim every contents: List<u8> {
    if succeeds and io.holds(file.name, contents) { result.is_of(contents) }
  }

  var bytes = List.filled(size + lookahead, u8(0)), hits = HitLog.new()
  bytes.truncate(file.read_at(start, edit bytes))
  first = (bytes.find('\n') else bytes.size - 1) + 1
  taken = add_plain_hits(bytes[first..], edit hits)
  Piece { from: start + first, taken, hits }
}

type Progress { input: io.Reader, sheet: Sheet = Sheet.new(), lines: Size = 0 }
  claim @input.end == system.no_limit

fn Progress.new(take input: io.Reader) -> Progress {
  proved require input.position() == 0 and input.end == system.no_limit
  claim if succeeds { result.input.name == old input.name }
  claim every contents: List<u8> {
    if succeeds and io.holds(old input.name, contents) { result.is_through(contents) }
  }

  var progress = Progress { input }
  _ = progress.input.fill(byte_order_mark.size)
  if progress.input.buffered().starts_with(byte_order_mark) {
    progress.input.skip(byte_order_mark.size)
  }

  proof sheet_text.empty_has_no_hits()
  progress
}

// The sheet has the hits of all the lines that have been passed, and no others.
spec fn Progress.is_through(self, contents: [u8]) -> Bool {
  has_read(contents, @input.position(), @sheet.hits.hits)
}

// Reads whole lines until it's at `end` or past it, or the input is over.
fn Progress.read_to(edit self, end: Int) {
  claim @input.name == old @input.name
  claim every contents: List<u8> {
    if succeeds and io.holds(@input.name, contents) and (old self).is_through(contents) {
      @is_through(contents) and @input.position() >= min(end, contents.size)
    }
  }

  while @input.position() < end and @input.fill(1) > 0 {
    @read_plain_hits(min(end - @input.position(), @input.buffered().size))
    @read_line()
  }
}

fn Progress.read_plain_hits(edit self, most_bytes: Size) {
  require most_bytes <= @input.buffered().size
  claim @input.name == old @input.name
  claim every contents: List<u8> {
    if (old self).is_through(contents)
        and (old @input).buffered().is_prefix_of(contents[(old @input).position()..]) {
      @is_through(contents)
    }
  }

  spec (at, text, before) = (@input.position(), @input.buffered()[..most_bytes], @sheet.hits.hits)
  taken = add_plain_hits(@input.buffered()[..most_bytes], edit @sheet.hits)
  prove every contents: List<u8> {
    if has_read(contents, at, before) and text.is_prefix_of(contents[at..]) {
      has_read(contents, at + taken.bytes, @sheet.hits.hits)
    }
  } by {
    sheet_text.reads_on(contents, at, at + taken.bytes, before)
  }

  @input.skip(taken.bytes)
  @lines += taken.lines
}

fn Progress.read_line(edit self) {
  claim @input.name == old @input.name
  claim every contents: List<u8> {
    if succeeds and io.holds(@input.name, contents) and (old self).is_through(contents) {
      @is_through(contents)
    }
  }

  size = buffer_line(edit @input)
  with_ending = min(size + 1, @input.buffered().size)
  spec (at, before) = (@input.position(), @sheet.hits.hits)
  prove every contents: List<u8> {
    if io.holds(@input.name, contents) and has_read(contents, at, before) {
      has_read(contents, at + with_ending, before + hits_on(@input.buffered()[..size]))
    }
  } by {
    sheet_text.reads_line(contents, at, @input.buffered(), before)
  }

  @lines += 1
  @sheet.add_line(@input.buffered()[..size]) catch problem {
    fail BadSheet { message: "line {@lines}: {problem.message}" }
  }

  @input.skip(with_ending)
}

// Fills the buffer until it has the whole of the next line, and returns its size without the LF.
fn buffer_line(edit input: io.Reader) -> Size {
  proved require input.end == system.no_limit
  claim input.name == old input.name
    and input.end == old input.end
    and input.position() == (old input).position()
  claim if succeeds { result == input.buffered().find_or_end('\n') }
  claim every contents: List<u8> {
    if succeeds and io.holds(input.name, contents) and input.position() <= contents.size {
      input.buffered().is_prefix_of(contents[input.position()..])
        and (result < input.buffered().size or input.position() + result == contents.size)
    }
  }

  var size: Size = 0
  while input.fill(size + 1) > size {
    invariant size <= input.buffered().size and not input.buffered()[..size].has('\n')

    size += input.buffered()[size..].find_or_end('\n')
    if size < input.buffered().size { break }
  }

  size
}

fn Progress.finish(take self) -> Sheet {
  claim every contents: List<u8> {
    if succeeds and io.holds(old @input.name, contents) and (old self).is_through(contents) {
      result.hits.hits == hits_of_sheet(contents)
    }
  }

  var progress = take self
  progress.read_to(Int.max_value())
  take progress.sheet
}

// A piece is only a shortcut. If it doesn't fit on, its lines are read the slow way later.
fn Progress.add(edit self, piece: Piece) {
  claim @input.name == old @input.name
  claim every contents: List<u8> {
    if succeeds
        and io.holds(@input.name, contents)
        and (old self).is_through(contents)
        and piece.is_of(contents) {
      @is_through(contents)
    }
  }

  @read_to(piece.from)
  spec before = @sheet.hits.hits
  prove every contents: List<u8> {
    if has_read(contents, piece.from, before) and piece.is_of(contents) and piece.hits.hits != [] {
      has_read(contents, piece.from + piece.taken.bytes, before + piece.hits.hits)
    }
  } by {
    sheet_text.reads_on(contents, piece.from, piece.from + piece.taken.bytes, before)
  }

  // If the file has grown, a piece can go past its first size, which is where the input ends.
  end = piece.from + piece.taken.bytes
  is_in_reach = @input.size() is some(length) and end <= length
  if is_in_reach and @input.position() == piece.from and @sheet.hits.append(piece.hits) {
    if not @input.seek(end) { panic("an input can seek to anywhere within its size") }
    @lines += piece.taken.lines
  }
}
