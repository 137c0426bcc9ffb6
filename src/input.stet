// An input that can be read at any offset. A large file stays on the disk until it's needed.
import io

pub type Input = file(io.File, size: Size) | bytes(List<u8>)

const large_file = 1 << 20

// Opens standard input if there's no path.
pub fn Input.open(path: Path?) -> Input fails io.Error {
  reader = io.reader_or_stdin(path)
  if path is some(name) and reader.size() is some(size) and size >= large_file {
    return :file(io.open(name), size)
  }

  :bytes(reader.read_all())
}

pub fn Input.read_all(take self) -> List<u8> fails io.Error {
  match take self {
    :file(file, size) => file.read_exact(0, size) else fail file.error(:busy)
    :bytes(bytes) => bytes
  }
}
