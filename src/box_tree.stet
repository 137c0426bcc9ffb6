// Finds the boxes that are near something, without trying each. It's quick if those that are
// together in the list are mostly together in the plane, as the parts of an outline are.
import vectors { Vec2, vec2 }
import ./flat { greater, lesser }

pub data Bounds { low: Vec2<F64>, high: Vec2<F64> }

pub inline fn Bounds.meets(self, other: Bounds) -> Bool {
  @low.x <= other.high.x
    and other.low.x <= @high.x
    and @low.y <= other.high.y
    and other.low.y <= @high.y
}

inline fn Bounds.around(self, other: Bounds) -> Bounds {
  Bounds {
    low: vec2(lesser(@low.x, other.low.x), lesser(@low.y, other.low.y)),
    high: vec2(greater(@high.x, other.high.x), greater(@high.y, other.high.y)),
  }
}

// It's inside out, so it meets nothing.
const nowhere = Bounds {
  low: vec2(F64.infinity(), F64.infinity()),
  high: vec2(-F64.infinity(), -F64.infinity()),
}

// Node 1 is the root, and node n holds nodes 2n and 2n + 1. The second half are the boxes
// themselves.
pub type BoxTree { nodes: List<Bounds> }

pub fn BoxTree.of(boxes: [Bounds]) -> BoxTree {
  var half = 1
  while half <= boxes.size { half *= 2 }
  var nodes = List.filled(2 * half, nowhere)
  nodes[half..half + boxes.size].copy_from(boxes)
  for node in reverse 1..half { nodes[node] = nodes[2 * node].around(nodes[2 * node + 1]) }
  BoxTree { nodes }
}

pub fn BoxTree.remove(edit self, index: Int) {
  var node = @nodes.size / 2 + index
  @nodes[node] = nowhere
  while node > 1 {
    node /= 2
    @nodes[node] = @nodes[2 * node].around(@nodes[2 * node + 1])
  }
}

// Tries `test` on the index of each near box from `first` on, until it returns true. Whatever holds
// a near box has to be near too, and a box that's inside out mustn't be.
pub inline fn BoxTree.any(
  self,
  first: Int,
  is_near: fn(Bounds) -> Bool,
  test: fn(Int) -> Bool,
) -> Bool {
  half = @nodes.size / 2
  var node = half + first
  node >>= u64(node).trailing_zeros()
  loop {
    if is_near(@nodes[node]) {
      if node < half {
        node *= 2
        continue
      }

      if test(node - half) { return true }
    }

    // This is the largest node that starts where the last one ended.
    node = (node + 1) >> u64(node + 1).trailing_zeros()
    if node == 1 { return false }
  }
}

// Tries `test` on the indexes of each two boxes that meet, until it returns true.
pub fn any_pair_meeting(boxes: [Bounds], test: fn(Int, Int) -> Bool) -> Bool {
  tree = BoxTree.of(boxes)
  for first, box in boxes {
    if tree.any(first + 1, other => box.meets(other), second => test(first, second)) { return true }
  }

  false
}
