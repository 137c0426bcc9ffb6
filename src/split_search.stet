// Finds a split of a polygon whenever there is one, which cutting off ears doesn't always do.
//
// Two corners have a *span* if they're an edge, or if they may be joined and what's between them
// can be split. That takes a corner there with a span to each, which makes a good triangle.
import ./outline { Triangle }

// Corners are taken in *blocks* of this many in a row, as that's how many bits a word has.
pub const block_size = 64

// Takes time for every two corners, and memory for every span. `is_hopeless(from, block, to)` may
// only be true if no tip in that block is good. Without it, a spiral would take time for every
// three.
pub fn find(
  size: Size,
  is_free: fn(Int, Int) -> Bool,
  is_hopeless: fn(Int, Int, Int) -> Bool,
  is_good: fn(Int, Int, Int) -> Bool,
) -> List<Triangle>? {
  require size >= 3

  var spans_from = List.filled(size, Corners {})
  for to in 1..size {
    var spans_to = List.filled(to / block_size + 1, u64(0)), lowest = to - 1
    for from in reverse 0..to {
      if from + 1 < to {
        tip = spans_from[from].find_among(
          lowest,
          block => if spans_to[block] == 0 or is_hopeless(from, block, to) {
            0
          } else {
            spans_to[block]
          },
          tip => is_good(from, tip, to),
        )
        if tip is none or (to - from < size - 1 and not is_free(from, to)) { continue }
      }

      spans_from[from].add(to)
      spans_to[from / block_size] |= bit_of(from)
      lowest = from
    }
  }

  if not spans_from[0].has(size - 1) { return none }

  var triangles = List<Triangle>(), waiting: List<(Int, Int)> = [(0, size - 1)]
  while waiting.pop() is some((from, to)) {
    if from + 1 == to { continue }
    tip = spans_from[from].find_among(
      from,
      _ => u64.max_value(),
      tip => tip < to and spans_from[tip].has(to) and is_good(from, tip, to),
    ) else panic("a span has a tip")

    triangles.push([from, tip, to])
    waiting.extend([(from, tip), (tip, to)])
  }

  triangles
}

// A set with a bit for each corner. Only the words that aren't 0 are kept, in order.
type Corners { words: List<Word> = [] }
type Word { index: Int, bits: u64 }

fn bit_of(corner: Int) -> u64 { u64(1) << (corner % block_size) }

// Corners have to be added in order.
inline fn Corners.add(edit self, corner: Int) {
  if @words.last()?.index != corner / block_size {
    @words.push(Word { index: corner / block_size, bits: 0 })
  }

  @words[@words.size - 1].bits |= bit_of(corner)
}

fn Corners.has(self, corner: Int) -> Bool {
  word =
    @words.get(@words.partition_point(each => each.index < corner / block_size)) else return false
  word.index == corner / block_size and (word.bits & bit_of(corner)) != 0
}

// Finds a corner that passes the test and is also in another set, which is given word by word, and
// has nothing below `lowest`.
inline fn Corners.find_among(
  self,
  lowest: Int,
  other_word: fn(Int) -> u64,
  test: fn(Int) -> Bool,
) -> Int? {
  for word in reverse @words {
    if word.index < lowest / block_size { break }
    var shared = word.bits & other_word(word.index)
    while shared != 0 {
      corner = block_size * word.index + shared.trailing_zeros()
      if test(corner) { return corner }
      shared &= shared - 1
    }
  }

  none
}
