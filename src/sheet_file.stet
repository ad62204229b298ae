// Reads a sheet from a file or standard input.
import cores
import io
import ./hit_log { HitLog }
import ./sheet { Problem, Sheet, Taken, add_plain_hits, lookahead }

pub type BadSheet { pub message: Text }

// A file that's longer than a few of these is read on all cores.
const piece_size = 64 * 1024

// Reads standard input if there's no path.
pub fn read(path: Path?) -> Sheet {
  read_in_pieces(path, piece_size) catch e {
    fail match e {
      BadSheet(bad) => bad
      io.Error(error) => BadSheet { message: "{error}" }
    }
  }
}

fn read_in_pieces(path: Path?, size: Size) -> Sheet {
  input = io.reader_or_stdin(path)
  length = input.size() else 0
  if path is some(name) and length > 4 * size {
    file = io.open(name)
    progress = cores.fold(
      List.filled_by(length / size, i => i * size),
      :in_order,
      Progress { input: file.reader() },
      start => Piece.read(file, start, size),
      (edit so_far, take piece) => so_far.add(piece),
    )
    return progress.finish()
  }

  Progress { input }.finish()
}

// The plain hits that a piece of a file begins with. A line is in the piece that has the LF before
// it, and `from` is where the first one starts.
data Piece { from: Size, taken: Taken, hits: HitLog }

fn Piece.read(file: io.File, start: Size, size: Size) -> Piece {
  var bytes = List.filled(size + lookahead, u8(0)), hits = HitLog.new()
  bytes.truncate(file.read_at(start, edit bytes))
  first = (bytes.find('\n') else bytes.size - 1) + 1
  taken = add_plain_hits(bytes[first..], edit hits)
  Piece { from: start + first, taken, hits }
}

type Progress { input: io.Reader, sheet: Sheet = Sheet.new(), lines: Size = 0 }

// Reads whole lines until it's at `end` or past it, or the input is over.
fn Progress.read_to(edit self, end: Int) {
  while @input.position() < end and @input.fill(1) > 0 {
    wanted = min(end - @input.position(), @input.buffered().size)
    taken = add_plain_hits(@input.buffered()[..wanted], edit @sheet.hits)
    @input.skip(taken.bytes)
    @lines += taken.lines + 1
    line = @input.read_line() else return
    @sheet.add_line(line) catch problem {
      fail BadSheet { message: "line {@lines}: {problem.message}" }
    }
  }
}

fn Progress.finish(take self) -> Sheet {
  var progress = take self
  progress.read_to(Int.max_value())
  take progress.sheet
}

// A piece is only a shortcut. If it doesn't fit on, its lines are read the slow way later.
fn Progress.add(edit self, piece: Piece) {
  @read_to(piece.from)
  if @input.position() == piece.from and @sheet.hits.append(piece.hits) {
    _ = @input.seek(piece.from + piece.taken.bytes)
    @lines += piece.taken.lines
  }
}
