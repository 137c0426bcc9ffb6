// Trims a tab so that, once it's glued, it crosses no sharp ridge.
//
// Each thread of a tab's paper runs straight out from its base, behind one face after another, and
// stops at the first sharp ridge. So the faces are laid flat under the tab as its threads reach
// them. A spot's x is then how far it is along the base, and its y how far out from there.
//
// Room is kept for the whole tab, so trimming one moves no other tab, and no piece.
import vectors { vec2 }
import ./flat { Edge, Spot, greater, hair, lesser }
import ./pattern { Pattern }
import ./slivers { most_slivers, narrowest_face }
import ./tabs { Tab, TabShape, max_tab_depth, tab_at }

// Returns the corners of the tab on a stretch. They go counterclockwise, from one end of its base
// to the other.
pub fn trimmed_tab(pattern: Pattern, stretch: Int, shape: TabShape) -> List<Spot> {
  tab = tab_at(pattern.net, pattern.stretches.all[stretch], shape)
  frame = Frame { origin: tab[3], across: (tab[0] - tab[3]).normalize_or_zero() }
  whole: Tab = [frame.into(tab[0]), frame.into(tab[1]), frame.into(tab[2]), frame.into(tab[3])]
  stops = stops_under(pattern, pattern.stretches.all[stretch].mate, whole)
  if stops.is_empty() { return tab.list() }

  var trimmed = short_of(stops, whole[0].x)
  for side in 0..3 {
    trimmed = left_of(Edge { from: whole[side], to: whole[side + 1] }, trimmed)
  }

  corners_between(whole[0], trimmed, whole[3]).map(spot => frame.out_of(spot))
}

// `across` is where the x axis points, and is 1 long.
data Frame { origin: Spot, across: Spot }

fn Frame.at_middle(line: Edge) -> Frame {
  Frame { origin: line.from.mix(line.to, 0.5), across: (line.to - line.from).normalize_or_zero() }
}

fn Frame.into(self, spot: Spot) -> Spot {
  vec2(@across.dot(spot - @origin), @across.cross(spot - @origin))
}

fn Frame.out_of(self, spot: Spot) -> Spot { @origin + spot.rotate(@across) }

// The threads from x = `left` to `right`, which enter a face by the same stretch. That lies at
// `line`.
data Bundle { entry: u32, line: Edge, left: F64, right: F64, progress: Progress }

// Threads have crossed `steps` faces since they last got a face's width further, to `level`.
data Progress { level: F64 = 0.0, steps: Int = 0 }

fn Progress.after_crossing(self, part: Edge) -> Progress {
  level = lesser(part.from.y, part.to.y)
  has_moved = level >= @level + narrowest_face
  if has_moved { Progress { level } } else { Progress { level: @level, steps: @steps + 1 } }
}

// Without this, threads could go round and round a mesh that's collapsed onto one line.
fn Progress.has_stalled(self) -> Bool { @steps > most_slivers }

// Returns where threads have to stop inside the tab, if it's glued to `mate`. Each stop is part of
// a ridge and runs from right to left, or else is the end of a ridge.
fn stops_under(pattern: Pattern, mate: u32, tab: Tab) -> List<Edge> {
  base = Edge { from: tab[3], to: tab[0] }
  first = Bundle { entry: mate, line: base, left: 0.0, right: base.to.x, progress: Progress {} }
  var stops = List<Edge>(), waiting: List<Bundle> = [first]
  while waiting.pop() is some(bundle) {
    face = LaidFace.entered_by(bundle, pattern)
    for exit in pattern.stretches.around(face.index) {
      stretch = pattern.stretches.all[exit]
      line = face.lay(pattern.net.line_of(stretch.span))
      part = bundle.part_of(line) else continue
      if not is_partly_under(part, tab) { continue }

      progress = bundle.progress.after_crossing(part)
      if is_barrier(pattern, exit, line) or progress.has_stalled() {
        stops.push(part)
        continue
      }

      // The fold of a stretch that's too short to see means little, so its neighbors decide.
      if not stretch.is_visible { continue }

      add_slits(pattern, exit, line, part, tab, edit stops)
      beyond = Edge { from: line.to, to: line.from }
      waiting.push(Bundle {
        entry: stretch.mate,
        line: beyond,
        left: part.to.x,
        right: part.from.x,
        progress,
      })
    }
  }

  stops
}

// A face that's laid flat under the tab. The frames are those of one stretch, in the net and there.
data LaidFace { index: Int, in_net: Frame, under_tab: Frame }

inline fn LaidFace.entered_by(bundle: Bundle, pattern: Pattern) -> LaidFace {
  entry = pattern.stretches.all[bundle.entry].span
  LaidFace {
    index: entry.edge / 3,
    in_net: Frame.at_middle(pattern.net.line_of(entry)),
    under_tab: Frame.at_middle(bundle.line),
  }
}

// Takes one of the face's lines from the net to its place under the tab.
inline fn LaidFace.lay(self, line: Edge) -> Edge {
  Edge {
    from: @under_tab.out_of(@in_net.into(line.from)),
    to: @under_tab.out_of(@in_net.into(line.to)),
  }
}

// A narrower bundle is only there by rounding.
const finest_bundle = 1e-6

// The part of a line by which these threads leave their face. It runs from right to left.
inline fn Bundle.part_of(self, line: Edge) -> Edge? {
  (left, right) = (greater(@left, line.to.x), lesser(@right, line.from.x))
  if right - left < finest_bundle { return none }
  Edge { from: spot_at(line, right), to: spot_at(line, left) }
}

// A ridge that starts at either end of a stretch may run between two threads, so that neither meets
// it. The stretch lies at `line`, and the threads cross `part` of that.
inline fn add_slits(
  pattern: Pattern,
  stretch: u32,
  line: Edge,
  part: Edge,
  tab: Tab,
  edit stops: List<Edge>,
) {
  mate = pattern.stretches.all[stretch].mate
  for (end, ending_there) in [(line.to, stretch), (line.from, mate)] {
    if part.to.x - finest_bundle <= end.x <= part.from.x + finest_bundle
        and is_under(end, tab)
        and ends_at_sharp_ridge(pattern, ending_there) {
      stops.push(Edge { from: end, to: end })
    }
  }
}

// In a crowd, the ridge that the tab's own base is folded as may be marked again, just beside it.
fn is_barrier(pattern: Pattern, stretch: u32, line: Edge) -> Bool {
  distance = (line.from.y.abs() + line.to.y.abs()) / 2.0
  match pattern.seams[stretch].crease.sharpness {
    :sharp => distance >= hair
    :beside_sharp => distance >= narrowest_face
    :gentle => false
  }
}

// Goes round the vertex at the end of a stretch.
fn ends_at_sharp_ridge(pattern: Pattern, first: u32) -> Bool {
  var stretch = first
  loop {
    if pattern.seams[stretch].crease.sharpness == :sharp { return true }
    stretch = pattern.stretches.all[pattern.stretches.following(stretch)].mate
    if stretch == first { return false }
  }
}

fn spot_at(line: Edge, x: F64) -> Spot {
  vec2(x, line.from.mix(line.to, (x - line.from.x) / (line.to.x - line.from.x)).y)
}

fn is_under(spot: Spot, tab: Tab) -> Bool {
  share = lesser(spot.x / tab[2].x, (tab[0].x - spot.x) / (tab[0].x - tab[1].x))
  spot.y < lesser(share, 1.0) * tab[1].y - hair
}

// It's deepest under the tab at one of its own ends, or in line with one of the tab's corners.
fn is_partly_under(part: Edge, tab: Tab) -> Bool {
  tab.any(corner => is_under(spot_at(part, corner.x.clamp(part.to.x, part.from.x)), tab))
}

// The rim, from one end of a base of this length to the other, that reaches each stop, and between
// them goes beyond any tab. It leaves no strip that's too narrow to see.
fn short_of(stops: [Edge], length: F64) -> List<Spot> {
  (far, lean) = (2.0 * max_tab_depth, narrowest_face / 2.0)
  var corners: List<Spot> = [vec2(length, 0)]
  end = Edge { from: vec2(0, 0), to: vec2(0, 0) }
  for stop in stops.sorted_by(stop => -(stop.from.x + stop.to.x)) + [end] {
    right = corners[corners.size - 1].x
    if right - stop.from.x >= narrowest_face {
      corners.extend([vec2(right - lean, far), vec2(stop.from.x + lean, far)])
    }

    // A stretch that's askew across slivers can put a stop just behind the base.
    for spot in [stop.from, stop.to] { corners.push(vec2(spot.x, greater(spot.y, 0.0))) }
  }

  corners
}

// Cuts a rim back to a line's left. Its ends stay, as only rounding can put them on the right.
fn left_of(line: Edge, rim: [Spot]) -> List<Spot> {
  var kept: List<Spot> = [rim[0]]
  for at in 1..rim.size {
    (from, to) = (rim[at - 1], rim[at])
    along = line.to - line.from
    (from_side, to_side) = (along.cross(from - line.from), along.cross(to - line.from))
    if (from_side < 0.0) != (to_side < 0.0) {
      kept.push(from.mix(to, from_side / (from_side - to_side)))
    }

    if to_side >= 0.0 or at == rim.size - 1 { kept.push(to) }
  }

  kept
}

// Where a rim turns by less than this, in radians, it has no corner.
const least_corner = 1e-5

// Leaves out the spots that repeat another, or are on the way to the next.
fn corners_between(first: Spot, spots: [Spot], last: Spot) -> List<Spot> {
  var corners: List<Spot> = [first]
  inner = spots.filter(spot => (spot - first).length() > hair and (spot - last).length() > hair)
  for spot in inner + [last] {
    step = spot - corners[corners.size - 1]
    if step.length() <= hair { continue }
    if corners[..] is [.., before, latest]
        and (latest - before).cross(step).abs() < least_corner * (latest - before).dot(step) {
      _ = corners.pop()
    }

    corners.push(spot)
  }

  corners
}
