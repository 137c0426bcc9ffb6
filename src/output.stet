// Writes a long output while other cores make the rest of it.
import file_changes
import io
import parallel

// Some pieces of an output, in order.
pub type Batch = List<List<u8>>

pub trait Source {
  // Returns none at the end.
  pure next_batch(edit self) -> Batch?
}

// Like `io.save_or_print`. That can't write during a parallel loop, so a plain file is saved by a
// Writer, which can. Tasks would do too, but then nothing would go to the disk until the last sync.
pub fn save_or_print<S: Source>(out: Path?, edit source: S) fails io.Error {
  if out is some(path) and save_plain_file(path, edit source) { return }
  io.save_or_print(out, add => {
    while source.next_batch() is some(batch) {
      for piece in batch { add(piece) }
    }
  })
}

// Returns false, with nothing taken from the source, if the path can't be saved in this way.
fn save_plain_file<S: Source>(path: Path, edit source: S) -> Bool fails io.Error {
  var has_begun = false
  file_changes.save_by_writer(path, (edit writer) => {
    has_begun = true
    var next = source.next_batch()
    while next.take() is some(batch) {
      (_, next) = parallel.both_complete(
        () => {
          for piece in batch { writer.add(piece) }
        },
        () => source.next_batch(),
      )
    }
  }) catch e {
    if has_begun { fail e }
  }

  has_begun
}
