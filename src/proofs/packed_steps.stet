// Why the steps that `PackedSteps.of` accepts keep the rule in loops.stet.
part of packed_steps

// The start of a step, and how many creates come just before it.
spec data Place { bytes: List<u8>, at: Int, creates: Int }

spec fn Place.keeps_rule(self) -> Bool { keeps_rule(@bytes, @at, @creates) }
spec fn Place.size(self) -> Int { filling(@bytes, @at).size }
spec fn Place.end(self) -> Int { filling(@bytes, @at).end }
spec fn Place.step(self) -> Step { step_at(@bytes, @at) }

spec fn Place.moved(self, width: Int, creates: Int) -> Place {
  Place { bytes: @bytes, at: @at + width, creates }
}

// Whether the steps from one place to the other are on the same loop, change its size by this much,
// and keep the rule just if it's large enough.
spec fn leads_to(from: Place, to: Place, change: Int, least: Int) -> Bool {
  least <= 0
    and least <= change
    and from.size() + change == to.size()
    and from.end() == to.end()
    and from.keeps_rule() == (from.size() + least >= 3 and to.keeps_rule())
}

// The same, with no split on the way.
spec fn runs_to(from: Place, to: Place, change: Int, least: Int) -> Bool {
  leads_to(from, to, change, least)
    and left_sizes_from(from.bytes, from.at) == left_sizes_from(from.bytes, to.at)
}

// Whether a stride's worth of bits are the ones at a place.
spec fn is_at(bits: Int, place: Place) -> Bool {
  0 <= place.at <= 8 * place.bytes.size - 2 * stride_bits
    and place.creates >= 0
    and (place.creates == 0 or place.step() is :create)
    and every width in 0..stride_bits - 2 {
      step_at(place.bytes, place.at + width) == step_with_code(code_in(bits, width))
    }
}

spec fn Stride.is_right_at(self, place: Place) -> Bool {
  creates_before = @creates + if @width == Int(@creates) + 3 { place.creates } else { 0 }
  last_step = place.moved(Int(@width) - 3, creates_before)
  match @last {
    :plain => runs_to(place, place.moved(@width, 0), @change, @least)
    :split => runs_to(place, last_step, @change, @least) and last_step.step() is :split
    :end => runs_to(place, last_step, @change, @least) and last_step.step() is :end
    :create => @width == 1
      and @change == 1
      and @least == 0
      and place.step() is :create
      and step_at(place.bytes, place.at + 1) is :create
    :left_after_create => not place.keeps_rule()
  }
}

// Where `stride_of` has got to.
spec fn Place.after(self, width: Int, creates: Int) -> Place {
  @moved(width, creates + if width == creates { @creates } else { 0 })
}

proof fn plain_step_runs_on(from: Place, to: Place, change: Int, least: Int) {
  require from.bytes == to.bytes, to.at < 8 * to.bytes.size
  claim if (to.step() is :right or (to.step() is :left and to.creates == 0))
      and runs_to(from, to, change, least) {
    runs_to(from, to.moved(3, 0), change - 1, min(least, change - 1))
  }
}

proof fn word_is_at(word: u64, place: Place) {
  require word_matches(word, place.bytes, place.at, stride_bits)
  claim every width in 0..stride_bits - 2 {
    step_at(place.bytes, place.at + width)
      == step_with_code(code_in(Int(word >> (64 - stride_bits)), width))
  } by {
    shift_matches(word, place.bytes, place.at, stride_bits, width)
    loops.step_in_word(word <<% width, place.bytes, place.at + width)
  }
}

// Where the innermost loop starts, given the splits that are open.
spec fn loop_start(bytes: [u8], open: [Place]) -> Place {
  Place { bytes, at: if open.last() is some(split) { split.at + 3 } else { 0 }, creates: 0 }
}

// Whether each open split is at its place, and has the growth that its loop had by then.
spec fn are_open(bytes: [u8], splits: [OpenSplit], open: [Place]) -> Bool {
  splits.size == open.size
    and every k in 0..open.size { is_open(loop_start(bytes, open[..k]), splits[k], open[k]) }
}

spec fn is_open(start: Place, split: OpenSplit, place: Place) -> Bool {
  place.bytes == start.bytes
    and 0 <= place.at < 8 * place.bytes.size
    and place.step() is :split
    and place.creates == split.creates_before
    and leads_to(start, place, split.now, split.least)
    and left_sizes_from(place.bytes, 0).get(split.number) == filling(place.bytes, place.at + 3).size
}

// Whether each split so far has the size of its left loop, or is still open.
spec fn are_known(bytes: [u8], left_sizes: [u32], splits: [OpenSplit]) -> Bool {
  every number in 0..left_sizes.size {
    left_sizes_from(bytes, 0).get(number) == Int(left_sizes[number])
      or any split in splits { split.number == number }
  }
}

// Whether this many splits come before the step at `at`.
spec fn has_splits_before(bytes: [u8], at: Int, count: Int) -> Bool {
  0 <= count <= left_sizes_from(bytes, 0).size
    and left_sizes_from(bytes, 0)[count..] == left_sizes_from(bytes, at)
}

proof fn passes_step(bytes: [u8], at: Int, count: Int) {
  require has_splits_before(bytes, at, count), at < 8 * bytes.size

  spec step = step_at(bytes, at)
  claim has_splits_before(bytes, at + loops.width_of(step), count + Int(step is :split))
  claim if step is :split {
    left_sizes_from(bytes, 0).get(count) == filling(bytes, at + 3).size
  }
}

proof fn split_closes(start: Place, split: OpenSplit, place: Place) {
  require is_open(start, split, place)

  spec left = place.moved(3, 0)
  spec change = split.now + 1 - left.size()

  require left.keeps_rule(), left.size() > place.creates + 1

  claim leads_to(start, Place { ..left, at: left.end() }, change, min(Int(split.least), change))

  unfold keeps_rule(place.bytes, place.at, place.creates)
}

proof fn zeros_have_no_split(bytes: [u8], at: Int) {
  require every later in at..8 * bytes.size { bit_at(bytes, later) == 0 }
  decreases max(8 * bytes.size - at, 0)
  claim left_sizes_from(bytes, at) == []

  if at < 8 * bytes.size { zeros_have_no_split(bytes, at + 1) }
}

proof fn word_has_bytes(bytes: [u8], at: Int) {
  require 0 <= at <= bytes.size - 8, bytes.size <= 1 << 48
  claim word_matches(bytes.load_be64(at), bytes, 8 * at, 64)
}

// Whether these steps ought to be accepted, and are few enough for an `OpenSplit`.
spec fn are_acceptable(bytes: [u8], face_count: Int) -> Bool {
  face_count <= 1 << 29
    and loops.close_up(bytes, face_count)
    and loops.ends_at(bytes, 2 * face_count - 1)
}

// Whether each loop that's under way keeps the rule, and ends by this bit.
spec fn all_keep_rule(bytes: [u8], open: [Place], limit: Int) -> Bool {
  every depth in 0..open.size + 1 {
    loop_start(bytes, open[..depth]).keeps_rule()
      and loop_start(bytes, open[..depth]).end() <= limit
  }
}

proof fn split_keeps_rule(place: Place) {
  require place.step() is :split

  spec left = place.moved(3, 0)
  claim if place.keeps_rule() {
    left.keeps_rule() and left.size() > place.creates + 1 and left.end() < place.end()
  }
}

proof fn zeros_are_shifted(word: u64, bytes: [u8], at: Int, shift: Int) {
  require word_matches(word, bytes, at, 64),
    0 <= shift < 64,
    every later in at + shift..at + 64 { bit_at(bytes, later) == 0 }
  claim word <<% shift == 0

  prove every k in 0..64 { k >= 64 - shift or not has_bit(word, k) }
}
