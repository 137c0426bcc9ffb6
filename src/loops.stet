// What a file's step bits mean. Only claims use this. spiral.stet explains the steps and the rim.
//
// The steps from any bit onward fill one loop of the rim, and end when that loop closes. So they
// say how large it was.
import cursor/bits { bit_at }
import ./spiral { Step }

// The codes are 0, 100, 101, 110 and 111.
pub spec fn step_at(bytes: [u8], at: Int) -> Step {
  opaque
  match (bit_at(bytes, at), bit_at(bytes, at + 1), bit_at(bytes, at + 2)) {
    (0, _, _) => :create
    (_, 0, 0) => :split
    (_, 0, _) => :right
    (_, _, 0) => :left
    else => :end
  }
}

pub spec fn width_of(step: Step) -> Int {
  if step is :create { 1 } else { 3 }
}

// A loop, and the steps that fill it.
pub spec data Filling {
  size: Int,  // How many vertices the loop has.
  faces: Int,
  creates: Int,
  end: Int,  // The bit after the last step.
}

pub spec fn filling(bytes: [u8], at: Int) -> Filling {
  decreases max(8 * bytes.size - at, 0)
  claim result.faces == result.size - 2 + 2 * result.creates
  claim result.end == at + 3 * result.faces - 2 * result.creates
  claim 0 <= result.creates < result.faces

  step = step_at(bytes, at)
  if step is :end or at >= 8 * bytes.size {
    return Filling { size: 3, faces: 1, creates: 0, end: at + 3 }
  }

  rest = filling(bytes, at + width_of(step))
  if step is :create {
    return Filling {
      size: rest.size - 1,
      faces: rest.faces + 1,
      creates: rest.creates + 1,
      end: rest.end,
    }
  }

  if step is not :split {
    return Filling { ..rest, size: rest.size + 1, faces: rest.faces + 1 }
  }

  right = filling(bytes, rest.end)
  Filling {
    size: rest.size + right.size - 1,
    faces: rest.faces + right.faces + 1,
    creates: rest.creates + right.creates,
    end: right.end,
  }
}

// The rule that `decode` checks, for the steps that come after a run of this many creates. No loop
// is smaller than a triangle, and no left or split has its tip on a gate that the creates passed.
pub spec fn keeps_rule(bytes: [u8], at: Int, creates: Int) -> Bool {
  decreases max(8 * bytes.size - at, 0)

  if at >= 8 * bytes.size or filling(bytes, at).size < 3 { return false }
  match step_at(bytes, at) {
    :create => keeps_rule(bytes, at + 1, creates + 1)
    :left => creates == 0 and keeps_rule(bytes, at + 3, 0)
    :right => keeps_rule(bytes, at + 3, 0)
    :split => filling(bytes, at + 3).size > creates + 1
      and keeps_rule(bytes, at + 3, 0)
      and keeps_rule(bytes, filling(bytes, at + 3).end, 0)
    :end => true
  }
}

// Whether the bits begin with steps that keep the rule, and close up around a first face.
pub spec fn close_up(bytes: [u8], face_count: Int) -> Bool {
  keeps_rule(bytes, 0, 0)
    and filling(bytes, 0).size == 3
    and filling(bytes, 0).faces == face_count - 1
}

// The size of the left loop of each split from this bit on.
pub spec fn left_sizes_from(bytes: [u8], at: Int) -> List<Int> {
  decreases max(8 * bytes.size - at, 0)

  if at >= 8 * bytes.size { return [] }
  step = step_at(bytes, at)
  later = left_sizes_from(bytes, at + width_of(step))
  if step is :split { [filling(bytes, at + 3).size] + later } else { later }
}

pub proof fn step_in_word(word: u64, bytes: [u8], at: Int) {
  require bits.word_matches(word, bytes, at, 3)
  claim step_at(bytes, at) == step_with_code(word >> 61)

  unfold step_at(bytes, at)
  prove Int(has_bit(word, 63)) == bit_at(bytes, at)
    and Int(has_bit(word, 62)) == bit_at(bytes, at + 1)
    and Int(has_bit(word, 61)) == bit_at(bytes, at + 2)
  prove word >> 61
    == 4 * Int(has_bit(word, 63)) + 2 * Int(has_bit(word, 62)) + Int(has_bit(word, 61)) by bits
}

// The step that three bits begin with.
pub spec fn step_with_code(code: Int) -> Step {
  match code {
    4 => :split
    5 => :right
    6 => :left
    7 => :end
    else => :create
  }
}
