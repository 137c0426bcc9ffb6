// Finds where faces meet. That's along whole edges, unless there are slivers in between.
//
// Faces then meet across the slivers, which have no stretches of their own. But slivers that are
// too wide in all, or too many, are a *crowd*, and each meets its neighbors like any other face.
import ./flat { hair, greater, lesser }
import ./slivers { Band, Slivers, Span, narrowest_face }
import ./solid { Solid }

// One side of where two faces meet.
pub data Stretch {
  span: Span,
  mate: u32,  // The other side, which runs the other way.
  gap: F64,   // How wide the slivers between the two sides are, at most.

  // This is false only where faces meet across slivers for less than `narrowest_face`.
  is_visible: Bool,
}

// Whether it should have a number, if it's cut.
pub fn Stretch.needs_number(self) -> Bool { @is_visible }

// Those of face f are at `starts[f]..starts[f + 1]`, in the order of its edges.
pub type Stretches { pub readonly all: List<Stretch>, starts: List<u32> }

// Gives the index in `all` of each of a face's stretches. A sliver has none, unless it's in a
// crowd.
pub inline fn Stretches.around(self, face: Int) -> Indexes {
  Indexes { at: @starts[face], end: @starts[face + 1] }
}

pub type Indexes { at: u32, end: u32 }

pub Indexes is Iterator {
  fn next(edit self) -> u32? {
    if @at >= @end { return none }
    @at += 1
    @at - 1
  }
}

// The next stretch around the same face. Those on one edge are kept in no order.
pub fn Stretches.following(self, stretch: u32) -> u32 {
  face = @all[stretch].span.edge / 3
  var first = stretch, later: u32? = none
  for other in @around(face) {
    if @place_of(other) < @place_of(first) { first = other }
    if @place_of(stretch) < @place_of(other)
        and (later is not some(best) or @place_of(other) < @place_of(best)) {
      later = other
    }
  }

  later else first
}

fn Stretches.place_of(self, stretch: u32) -> (u32, F64, u32) {
  (@all[stretch].span.edge, @all[stretch].span.from, stretch)
}

pub fn Stretches.of(solid: Solid) -> Stretches {
  surface = solid.surface
  var search = Search {
    solid,
    slivers: Slivers.of(solid),
    is_crossed: List.filled(surface.mesh.face_count(), false),
  }

  var beside_slivers = List<u32>()
  search.meetings.reserve(surface.twins.size / 2)
  for edge in 0..u32(surface.twins.size) {
    twin = surface.twins[edge]
    if search.slivers.has_edge(edge) or search.slivers.has_edge(twin) {
      if not search.slivers.has_edge(edge) { search.cross_slivers(edge) }
      if edge < twin { beside_slivers.push(edge) }
    } else if edge < twin {
      search.join_twins(Span { edge })
    }
  }

  search.join_crowds(beside_slivers)
  in_order(search.meetings, surface.mesh.face_count())
}

data Meeting { sides: [Span; 2], is_visible: Bool = true, gap: F64 = 0.0 }

type Search {
  solid: Solid,
  slivers: Slivers,
  meetings: List<Meeting> = [],
  crossed: Map<u32, List<Span>> = Map(),  // What faces meet across, on the first of each two twins.
  is_crossed: List<Bool>,                 // For each face, whether any of it is outside a crowd.
}

fn Search.length_of(self, span: Span) -> F64 {
  (from, to) = @solid.ends_of(span.edge)
  (to - from).length() * (span.to - span.from)
}

fn Search.join_twins(edit self, span: Span) {
  @meetings.push(Meeting { sides: [span, span.twin(@solid.surface)] })
}

// Joins a wider face's edge to the later ones that it meets across slivers.
fn Search.cross_slivers(edit self, edge: u32) {
  var bands = @slivers.follow(Span { edge }, _ => {})
  bands.retain(band => edge < @solid.twin_of(band.end.edge))
  for band in @merged(bands) {
    _ = @slivers.follow(band.start, span => {
      twin = span.twin(@solid.surface)
      first = if span.edge < twin.edge { span } else { twin }
      @crossed.get_or_insert(first.edge, []).push(first)
      (@is_crossed[span.edge / 3], @is_crossed[twin.edge / 3]) = (true, true)
    })

    length = lesser(@length_of(band.start), @length_of(band.end))
    if length <= hair { continue }
    sides = [band.start, band.end.twin(@solid.surface)]
    @meetings.push(Meeting { sides, is_visible: length >= narrowest_face, gap: band.width() })
  }
}

// A vertex among the slivers splits a band, even if both parts go on to the same edge.
fn Search.merged(self, bands: [Band]) -> List<Band> {
  var merged = List<Band>()
  for band in bands.sorted_by(band => (band.end.edge, band.start.from)) {
    if edit merged.last() is some(last)
        and last.end.edge == band.end.edge
        and @is_just_before(last.start, band.start)
        and @is_just_before(last.end, band.end) {
      (last.start.to, last.end.to) = (band.start.to, band.end.to)
      last.to_width = greater(last.to_width, band.width())
    } else {
      merged.push(band)
    }
  }

  merged
}

fn Search.is_just_before(self, first: Span, second: Span) -> Bool {
  @length_of(Span { edge: first.edge, from: first.to, to: second.from }).abs() <= hair
}

// Joins what's left of these edges to their twins, where it's in a crowd.
fn Search.join_crowds(edit self, edges: [u32]) {
  var short_edges = List<Span>()
  for edge in edges {
    for span in @uncrossed(edge) {
      if @length_of(span) < narrowest_face {
        short_edges.push(span)
      } else if @is_in_spike(span) {
        (@is_crossed[edge / 3], @is_crossed[@solid.twin_of(edge) / 3]) = (true, true)
      } else {
        @join_twins(span)
      }
    }
  }

  // Paths over the end of a sliver run every which way, so a short edge goes by its two faces.
  for span in short_edges {
    if not @is_crossed[span.edge / 3] and not @is_crossed[@solid.twin_of(span.edge) / 3] {
      @join_twins(span)
    }
  }
}

// Returns the parts of an edge that no faces meet across.
fn Search.uncrossed(self, edge: u32) -> List<Span> {
  var spans = List<Span>(), from = 0.0
  if @crossed.get(edge) is some(crossed) {
    for span in crossed.sorted_by(span => span.from) {
      spans.push(Span { edge, from, to: span.from })
      from = greater(from, span.to)
    }
  }

  spans.push(Span { edge, from })
  spans.filter(span => @length_of(span) > hair)
}

// One is near each end of a span, at no round share, where there's often a vertex.
const probes = [0.0314, 0.9727]

// Whether slivers close up around a span with no wider face among them, as a spike of no width
// does.
fn Search.is_in_spike(self, span: Span) -> Bool {
  probes.all(share => {
    point = Span { ..span, from: span.at(share), to: span.at(share) }
    @slivers.follow(point, _ => {}).any(band => band.count > 0 and band.end.edge == span.edge)
  })
}

fn in_order(meetings: [Meeting], face_count: Size) -> Stretches {
  var places = List.filled(3 * face_count + 1, u32(0))
  for meeting in meetings {
    for side in meeting.sides { places[side.edge + 1] += 1 }
  }

  for edge in 1..places.size { places[edge] += places[edge - 1] }
  starts = List.filled_by(face_count + 1, face => places[3 * face])

  blank = Stretch { span: Span { edge: 0 }, mate: 0, is_visible: false, gap: 0.0 }
  var all = List.filled(2 * meetings.size, blank)
  for Meeting { sides, is_visible, gap } in meetings {
    (one, other) = (places[sides[0].edge], places[sides[1].edge])
    all[one] = Stretch { span: sides[0], mate: other, is_visible, gap }
    all[other] = Stretch { span: sides[1], mate: one, is_visible, gap }
    for side in sides { places[side.edge] += 1 }
  }

  Stretches { all, starts }
}
