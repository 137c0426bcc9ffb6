// An input that can be read at any offset. A large file stays on the disk until it's needed.
import io

pub type Input = file(io.File, size: Size, when_opened: io.Stat) | bytes(List<u8>)

const large_file = 1 << 20

// Opens standard input if there's no path. Returns none if that has to be read in order.
pub fn open_file(path: Path?) -> io.File? fails io.Error {
  if path is some(name) { io.open(name) } else { io.open_stdin() }
}

// Reads standard input if there's no file.
pub fn Input.of(take opened: io.File?) -> Input fails io.Error {
  file = take opened else return :bytes(io.read_stdin())
  stat = file.stat()
  if stat.kind == :file and stat.size >= large_file { return :file(file, stat.size, stat) }
  :bytes(file.read_all())
}

pub fn Input.read_all(take self) -> List<u8> fails io.Error {
  match take self {
    :file(file, _, _) => file.read_all()
    :bytes(bytes) => bytes
  }
}

pub fn Input.size(self) -> Size {
  match self {
    :file(_, size, _) => size
    :bytes(bytes) => bytes.size
  }
}

// Fails if the file has changed since it was opened, so that all reads are of one version.
fn Input.read_at(self, at: Size, edit into: [u8]) fails io.Error {
  match self {
    :file(file, _, when_opened) => {
      count = file.read_at(at, edit into)
      if count < into.size or file.stat() != when_opened { fail file.error(:changed) }
    }
    :bytes(bytes) => into.copy_from(bytes[at..at + into.size])
  }
}

// Reads the whole lines that start in the `size` bytes from `at`. Returns where they are in
// `buffer`.
pub fn Input.read_lines(self, at: Size, size: Size, edit buffer: List<u8>) -> (Size, Size)
    fails io.Error {
  require at < @size(), size > 0
  claim never panics
  claim if succeeds { result.0 <= result.1 <= buffer.size }

  // The byte before says whether a line starts at `at`.
  from = max(at - 1, 0)
  own_end = min(at + size, @size()) - from
  var filled = 0, wanted = own_end + 256
  loop {
    wanted = min(wanted, @size() - from)
    buffer.grow_to(wanted, 0)
    @read_at(from + filled, edit buffer[filled..wanted])
    filled = wanted

    start = if at == 0 { 0 } else { buffer[..own_end].find_or_end('\n') + 1 }
    if start >= own_end { return (0, 0) }
    if buffer[own_end - 1..filled].find('\n') is some(past) { return (start, own_end + past) }
    if from + filled == @size() { return (start, filled) }
    wanted *= 2
  }
}
