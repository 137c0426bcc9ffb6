// An input that can be read at any offset. A file stays on the disk until it's needed, and every
// read fails if it has changed since the run began, so all that's read is of one version.
import io

pub type Input = file(io.File, at_start: SizedStat) | bytes(List<u8>)

// A Stat's own size may be any Int.
pub type SizedStat = io.Stat where Size.of(it.size) is not none

// Opens standard input if there's no path. Returns none if that has to be read in order.
pub fn open_file(path: Path?) -> (io.File, io.Stat)? fails io.Error {
  // A save that began just after the file was opened would otherwise pass for how it always was.
  before = if path is some(name) { io.stat(name) } else { none }
  file = if path is some(name) { io.open(name) } else { try io.open_stdin() }
  stat = file.stat()
  (file, if before is some(earlier) and earlier.is_same_file(stat) { earlier } else { stat })
}

// Reads standard input if there's no file.
pub fn Input.of(take opened: (io.File, io.Stat)?) -> Input fails io.Error {
  (file, stat) = take opened else return :bytes(io.read_stdin())
  if stat.kind == :file { :file(file, stat) } else { :bytes(file.read_all()) }
}

fn check_unchanged(file: io.File, at_start: io.Stat) fails io.Error {
  if file.stat() != at_start { fail file.error(:changed) }
}

// Gives the whole input to `work`. It looks for a change last, so it also notices a save that had
// paused before the run, and goes on during the work. That outranks the work's own failure.
pub fn Input.with_all<R: Owned, E>(take self, work: fn(take List<u8>) -> R fails E) -> R
    fails E | io.Error {
  match take self {
    :file(file, at_start) => {
      made = work(file.read_all()) catch e {
        check_unchanged(file, at_start)
        fail e
      }

      check_unchanged(file, at_start)
      made
    }
    :bytes(bytes) => work(bytes)
  }
}

pub fn Input.size(self) -> Size {
  match self {
    :file(_, at_start) => at_start.size
    :bytes(bytes) => bytes.size
  }
}

fn Input.read_at(self, at: Size, edit into: [u8]) fails io.Error {
  match self {
    :file(file, at_start) => {
      if file.read_at(at, edit into) < into.size { fail file.error(:changed) }
      check_unchanged(file, at_start)
    }
    :bytes(bytes) => into.copy_from(bytes[at..at + into.size])
  }
}

// Reads the whole lines that start in the `size` bytes from `at`. Returns where they are in
// `buffer`.
pub fn Input.read_lines(self, at: Size, size: Size, edit buffer: List<u8>) -> (Size, Size)
    fails io.Error {
  require at < @size(), size > 0
  claim never panics
  claim if succeeds { result.0 <= result.1 <= buffer.size }

  // The byte before says whether a line starts at `at`.
  from = max(at - 1, 0)
  own_end = min(at + size, @size()) - from
  var filled = 0, wanted = own_end + 256
  loop {
    wanted = min(wanted, @size() - from)
    buffer.grow_to(wanted, 0)
    @read_at(from + filled, edit buffer[filled..wanted])
    filled = wanted

    start = if at == 0 { 0 } else { buffer[..own_end].find_or_end('\n') + 1 }
    if start >= own_end { return (0, 0) }
    if buffer[own_end - 1..filled].find('\n') is some(past) { return (start, own_end + past) }
    if from + filled == @size() { return (start, filled) }
    wanted *= 2
  }
}
