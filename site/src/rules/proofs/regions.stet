// What the corners and the edges of two rims say about all the ground inside them.
//
// Walk east from a point, and count the pairs of an edge from each rim that the walk meets. That's
// odd just when the point is inside both. Now count them by which edge comes first. An edge comes
// before an odd number of the other rim's just when it's inside that rim, as its corners are.
part of geometry

spec fn never_cross(a: [Segment], b: [Segment]) -> Bool {
  every first in a {
    every second in b { not cross(first, second) }
  }
}

proof fn neither_crosses(a: [Segment], b: [Segment]) {
  require not rims_cross(a, b)
  claim never_cross(a, b) and never_cross(b, a)

  prove every second in b {
    every first in a { not cross(second, first) }
  } by {
    splitting_is_crossing(first, second)
    splitting_is_crossing(second, first)
  }
}

// Whether both ends of every edge are inside the rim, or else whether none is.
spec fn corners_are(held: Bool, edges: [Segment], rim: [Segment], ties: Bool) -> Bool {
  every edge in edges {
    holds(rim, spot_at(edge.from), ties) == held and holds(rim, spot_at(edge.to), ties) == held
  }
}

proof fn all_on_one_side(edges: [Segment], rim: [Segment], ties: Bool) {
  require is_closed(edges) and is_closed(rim) and never_cross(edges, rim) and edges.size > 0

  spec held = holds(rim, spot_at(edges[0].from), ties)
  claim corners_are(held, edges, rim, ties)

  prove every edge in edges {
    holds(rim, spot_at(edge.to), ties) == holds(rim, spot_at(edge.from), ties)
  } by {
    stays_on_its_side(rim, edge, Share { part: 1, whole: 1 }, spot_at(edge.to), ties)
  }
}

spec fn north_end(edge: Segment) -> Point {
  if edge.from.y < edge.to.y { edge.to } else { edge.from }
}

proof fn reaches_past(rim: [Segment], point: Point, ties: Bool) {
  require holds(rim, spot_at(point), ties)
  claim any edge in rim { north_end(edge).y > point.y }
}

// Two rims can't each be inside the other, since one of them has the northernmost corner.
proof fn not_inside_each_other(a: [Segment], b: [Segment], a_ties: Bool, b_ties: Bool) {
  require a.size > 0 and corners_are(true, a, b, b_ties)
  claim not corners_are(true, b, a, a_ties)

  farthest = a.max_by(edge => north_end(edge).y) else return
  reaches_past(b, north_end(farthest), b_ties)
  beyond = b.first_where(edge => north_end(edge).y > north_end(farthest).y) else return
  if holds(a, spot_at(north_end(beyond)), a_ties) { reaches_past(a, north_end(beyond), a_ties) }
}

spec fn spot_on(edge: Segment, row: Int) -> Spot {
  share = share_at_row(edge, row)
  Spot { x: blend(edge.from.x, edge.to.x, share), whole: share.whole, y: row }
}

// Someone who walks east from the point meets `first`, and later `second`.
spec fn meets_in_order(point: Point, first: Segment, second: Segment, ties: Bool) -> Bool {
  passes_east(first, point) and is_east(second, spot_on(first, point.y), ties)
}

proof fn one_comes_first(point: Point, a: Segment, b: Segment) {
  claim Int(meets_in_order(point, a, b, false)) + Int(meets_in_order(point, b, a, true))
    == Int(passes_east(a, point) and passes_east(b, point))

  spec (s, t) = (spot_on(a, point.y), spot_on(b, point.y))
  if spans(a, point.y) and spans(b, point.y) {
    in_order(point.x, s.x, s.whole, t.x, t.whole)
    in_order(point.x, t.x, t.whole, s.x, s.whole)
  }
}

// If x < a / b and a / b <= c / d, then x < c / d.
proof fn in_order(x: Int, a: Int, b: Int, c: Int, d: Int) {
  require b > 0 and d > 0
  claim if x * b < a and a * d <= c * b { x * d < c }
}

spec fn pairs_from(point: Point, first: Segment, rim: [Segment], ties: Bool) -> Int {
  rim.count(second => meets_in_order(point, first, second, ties))
}

// Where the walk meets an edge, it's on the same side of the other rim as that edge's corners.
proof fn pairs_from_an_edge(point: Point, first: Segment, rim: [Segment], ties: Bool) {
  require is_closed(rim) and every edge in rim { not cross(first, edge) }
  claim pairs_from(point, first, rim, ties) % 2
    == Int(passes_east(first, point) and holds(rim, spot_at(first.from), ties))

  if passes_east(first, point) {
    spec spot = spot_on(first, point.y)
    stays_on_its_side(rim, first, share_at_row(first, point.y), spot, ties)
  }
}

spec fn pairs(point: Point, edges: [Segment], rim: [Segment], ties: Bool) -> Int {
  edges.sum(first => pairs_from(point, first, rim, ties))
}

proof fn parity_of_pairs(point: Point, edges: [Segment], rim: [Segment], ties: Bool, held: Bool) {
  require is_closed(rim) and never_cross(edges, rim) and corners_are(held, edges, rim, ties)
  claim pairs(point, edges, rim, ties) >= 0
  claim pairs(point, edges, rim, ties) % 2 == Int(held and is_inside(edges, point))

  last = edges.last() else return
  parity_of_pairs(point, edges[..edges.size - 1], rim, ties, held)
  pairs_from_an_edge(point, last, rim, ties)
}

// Each pair of an edge of `a` and an edge of `b` that the walk meets is met in one order or the
// other.
proof fn all_pairs(point: Point, a: [Segment], b: [Segment]) {
  claim (pairs(point, a, b, false) + pairs(point, b, a, true)) % 2
    == Int(is_inside(a, point) and is_inside(b, point))

  count_pairs(point, a, b)
}

proof fn count_pairs(point: Point, a: [Segment], b: [Segment]) {
  claim pairs(point, a, b, false) + pairs(point, b, a, true)
    == a.count(edge => passes_east(edge, point)) * b.count(edge => passes_east(edge, point))

  last = a.last() else return
  count_pairs(point, a[..a.size - 1], b)
  add_an_edge(point, a, b)
}

proof fn add_an_edge(point: Point, a: [Segment], b: [Segment]) {
  require a.size > 0

  spec (rest, last) = (a[..a.size - 1], a[a.size - 1])
  claim pairs_from(point, last, b, false) + pairs(point, b, a, true) - pairs(point, b, rest, true)
    == if passes_east(last, point) { b.count(edge => passes_east(edge, point)) } else { 0 }

  other = b.last() else return
  add_an_edge(point, a, b[..b.size - 1])
  one_comes_first(point, last, other)
}

// If two rims that don't cross are both round some point, one's corners are inside the other.
proof fn overlap(point: Point, a: [Segment], b: [Segment]) {
  require is_closed(a) and is_closed(b) and not rims_cross(a, b) and a.size > 0 and b.size > 0

  spec (a_in_b, b_in_a) = (holds(b, spot_at(a[0].from), false), holds(a, spot_at(b[0].from), true))
  claim corners_are(a_in_b, a, b, false) and corners_are(b_in_a, b, a, true)
  claim (is_inside(a, point) and is_inside(b, point))
    == ((a_in_b and is_inside(a, point)) != (b_in_a and is_inside(b, point)))

  neither_crosses(a, b)

  // Where edges of the two run along each other, the walk is taken to meet `b`'s first.
  all_on_one_side(a, b, false)
  all_on_one_side(b, a, true)  // So a tie counts for one rim, and not for the other.
  parity_of_pairs(point, a, b, false, a_in_b)
  parity_of_pairs(point, b, a, true, b_in_a)
  all_pairs(point, a, b)
}

pub proof fn nested_all_over(inner: [Segment], outer: [Segment], point: Point) {
  require is_closed(inner) and is_closed(outer) and is_nested(inner, outer)
  claim if is_inside(inner, point) { is_inside(outer, point) }

  if inner.is_empty() { return }
  holds_is_inside(outer, inner[0].from)
  overlap(point, inner, outer)
}

pub proof fn apart_all_over(a: [Segment], b: [Segment], point: Point) {
  require is_closed(a) and is_closed(b) and are_apart(a, b)
  claim not (is_inside(a, point) and is_inside(b, point))

  if a.is_empty() or b.is_empty() { return }
  holds_is_inside(b, a[0].from)
  neither_crosses(a, b)
  overlap(point, a, b)
  overlap(point, b, a)
  if holds(b, spot_at(a[0].from), true) { not_inside_each_other(a, b, true, true) }
}

pub proof fn off_all_over(rim: [Segment], center: Point, radius: Int, point: Point) {
  require is_closed(rim) and keeps_off(rim, center, radius)
  require squared_length(point.x - center.x, point.y - center.y) < radius * radius
  claim not is_inside(rim, point)

  spec path = Segment { from: center, to: point }
  prove every edge in rim { not cross(path, edge) } by {
    splitting_is_crossing(path, edge)
    if cross(path, edge) {
      crossing_is_near(path, edge, radius, crossing_of(path, edge))
    }
  }

  stays_on_its_side(rim, path, Share { part: 1, whole: 1 }, spot_at(point), false)
  holds_is_inside(rim, center)
}

proof fn crossing_is_near(path: Segment, edge: Segment, radius: Int, crossing: Crossing) {
  spec (x, y) = (path.to.x - path.from.x, path.to.y - path.from.y)

  require cross_at(path, edge, crossing) and squared_length(x, y) < radius * radius

  claim comes_within(edge, path.from, radius)

  spec (part, whole) = (crossing.first.part, crossing.first.whole)
  prove blend(edge.from.x, edge.to.x, crossing.second) - path.from.x * whole == part * x

  // The crossing is only part of the way out from the center, so it's nearer than the path's end.
  prove squared_length(part * x, part * y) == squared_length(x, y) * part * part
  prove squared_length(x, y) >= 0 and part * part <= whole * whole
  prove squared_length(x, y) * part * part <= squared_length(x, y) * whole * whole
}
