// A path that doesn't cross a closed rim stays on one side of it.
part of geometry

// A point on a row of the grid, which is `x / whole` along it.
spec data Spot { x: Int, whole: Int, y: Int }

spec fn spot_at(point: Point) -> Spot { Spot { x: point.x, whole: 1, y: point.y } }

spec fn is_along(path: Segment, share: Share, spot: Spot) -> Bool {
  is_share(share)
    and spot.whole == share.whole
    and spot.x == blend(path.from.x, path.to.x, share)
    and spot.y * spot.whole == blend(path.from.y, path.to.y, share)
}

// Like `passes_east`. Edges that run along each other don't cross, so a spot may be right on one,
// and `ties` says whether that edge counts.
spec fn is_east(edge: Segment, spot: Spot, ties: Bool) -> Bool {
  opaque
  share = share_at_row(edge, spot.y)
  lead = blend(edge.from.x, edge.to.x, share) * spot.whole - spot.x * share.whole
  spans(edge, spot.y) and (lead > 0 or (ties and lead == 0))
}

spec fn holds(rim: [Segment], spot: Spot, ties: Bool) -> Bool {
  rim.count(edge => is_east(edge, spot, ties)) % 2 == 1
}

proof fn holds_is_inside(rim: [Segment], point: Point) {
  claim holds(rim, spot_at(point), false) == is_inside(rim, point)
}

// `is_east`, from the rows of an edge's ends and the spot's lean from it.
spec fn east_by_lean(from: Int, to: Int, row: Int, leaning: Int, ties: Bool) -> Bool {
  (from <= row) != (to <= row) and if leaning == 0 { ties } else { (leaning > 0) == (from < to) }
}

// Whether a corner is in the strip that runs east from a path, given its lean from the path.
spec fn strip_by_lean(from: Int, to: Int, row: Int, leaning: Int, ties: Bool) -> Bool {
  (from < row) != (to < row) and if leaning == 0 { ties } else { (leaning < 0) == (from < to) }
}

// A path runs from row p to row q, and an edge from row a to row b. If they don't cross, the edge
// is east of just one end of the path when just one of its own ends is in the path's strip.
proof fn enters_or_leaves(
  p: Int,
  q: Int,
  a: Int,
  b: Int,
  lean_p: Int,
  lean_q: Int,
  lean_a: Int,
  lean_b: Int,
  ties: Bool,
) {
  require lean_q - lean_p == lean_a - lean_b
  require lean_q * p - lean_p * q == lean_a * b - lean_b * a
  require not (straddle(lean_p, lean_q) and straddle(lean_a, lean_b))
  claim (east_by_lean(a, b, p, lean_p, ties) != east_by_lean(a, b, q, lean_q, ties))
    == (strip_by_lean(p, q, a, lean_a, ties) != strip_by_lean(p, q, b, lean_b, ties))

  prove lean_q * (p - a) - lean_p * (q - a) == lean_a * (b - a)
  prove lean_q * (p - b) - lean_p * (q - b) == lean_b * (b - a)
}

spec fn in_strip(path: Segment, share: Share, row: Int, corner: Point, ties: Bool) -> Bool {
  opaque
  strip_by_lean(path.from.y, row, corner.y, share.part * lean(path, corner), ties)
}

proof fn east_of_spot(edge: Segment, path: Segment, share: Share, spot: Spot, ties: Bool) {
  require is_along(path, share, spot)

  spec leaning = blend(lean(edge, path.from), lean(edge, path.to), share)
  claim is_east(edge, spot, ties) == east_by_lean(edge.from.y, edge.to.y, spot.y, leaning, ties)
}

// The leans for the first part of a path, from those for the whole of it.
proof fn shortened(p: Int, q: Int, a: Int, b: Int, share: Share) {
  require is_share(share) and q - p == a - b and not (straddle(p, q) and straddle(a, b))
  claim not (straddle(share.whole * p, blend(p, q, share))
    and straddle(share.part * a, share.part * b))
}

proof fn one_edge(edge: Segment, path: Segment, share: Share, spot: Spot, ties: Bool) {
  require is_along(path, share, spot) and not cross(path, edge)
  claim (is_east(edge, spot_at(path.from), ties) != is_east(edge, spot, ties))
    == (in_strip(path, share, spot.y, edge.from, ties)
      != in_strip(path, share, spot.y, edge.to, ties))

  spec (p, q) = (lean(edge, path.from), lean(edge, path.to))
  spec (a, b) = (lean(path, edge.from), lean(path, edge.to))
  splitting_is_crossing(path, edge)

  // Any four points of a plane are tied together like this, which is all the geometry that's
  // needed.
  prove q - p == a - b and q * path.from.y - p * path.to.y == a * edge.to.y - b * edge.from.y
  shortened(p, q, a, b, share)
  east_of_spot(edge, path, Share { part: 0, whole: 1 }, spot_at(path.from), ties)
  east_of_spot(edge, path, share, spot, ties)
  enters_or_leaves(
    path.from.y,
    spot.y,
    edge.from.y,
    edge.to.y,
    share.whole * p,
    blend(p, q, share),
    share.part * a,
    share.part * b,
    ties,
  )
}

// Going along the first `done` edges of a rim enters and leaves a region by turns.
proof fn alternates(
  rim: [Segment],
  done: Int,
  first: fn(Segment) -> Bool,
  second: fn(Segment) -> Bool,
  region: fn(Point) -> Bool,
) {
  require is_closed(rim) and 1 <= done <= rim.size
  require every edge in rim {
    (first(edge) != second(edge)) == (region(edge.from) != region(edge.to))
  }

  claim (rim[..done].count(first) % 2 == rim[..done].count(second) % 2)
    == (region(rim[0].from) == region(rim[done - 1].to))

  if done > 1 { alternates(rim, done - 1, first, second, region) }
}

proof fn stays_on_its_side(rim: [Segment], path: Segment, share: Share, spot: Spot, ties: Bool) {
  require is_closed(rim) and is_along(path, share, spot)
  require every edge in rim { not cross(path, edge) }
  claim holds(rim, spot, ties) == holds(rim, spot_at(path.from), ties)

  if rim.is_empty() { return }
  prove every edge in rim {
    (is_east(edge, spot_at(path.from), ties) != is_east(edge, spot, ties))
      == (in_strip(path, share, spot.y, edge.from, ties)
        != in_strip(path, share, spot.y, edge.to, ties))
  } by {
    one_edge(edge, path, share, spot, ties)
  }

  alternates(
    rim,
    rim.size,
    edge => is_east(edge, spot_at(path.from), ties),
    edge => is_east(edge, spot, ties),
    corner => in_strip(path, share, spot.y, corner, ties),
  )
}
