// The nearest point of an edge is one of its ends, or the foot of the perpendicular.
part of geometry

spec fn squared_gap(a: Point, b: Point) -> Int { squared_length(b.x - a.x, b.y - a.y) }

pub proof fn nearest_point(edge: Segment, center: Point, radius: Int) {
  spec length = squared_gap(edge.from, edge.to)
  spec (start, end) = (squared_gap(center, edge.from), squared_gap(center, edge.to))
  spec cells = lean(edge, center)
  spec is_near = if (start - end).abs() < length {
    3 * cells * cells < 4 * radius * radius * length
  } else {
    min(start, end) < radius * radius
  }

  claim comes_within(edge, center, radius) == is_near

  prove 3 * cells * cells == 4 * length * start - (start + length - end) * (start + length - end)
  prove every share: Share {
    is_within_at(edge, center, radius, share)
      == (is_share(share) and dips_below(start, end, length, radius * radius, share))
  } by {
    gap_along(edge, center, share)
  }

  prove every share: Share {
    if is_share(share) and dips_below(start, end, length, radius * radius, share) { is_near }
  } by {
    lowest_point(start, end, length, radius * radius, share)
  }

  spec nearest = nearest_share(start, end, length)
  lowest_point(start, end, length, radius * radius, nearest)
}

// The squared distance to a point along an edge, from those to its ends and its squared length.
spec fn gap_at(start: Int, end: Int, length: Int, share: Share) -> Int {
  blend(start, end, share) * share.whole - length * share.part * (share.whole - share.part)
}

spec fn dips_below(start: Int, end: Int, length: Int, limit: Int, share: Share) -> Bool {
  gap_at(start, end, length, share) < limit * share.whole * share.whole
}

proof fn gap_along(edge: Segment, center: Point, share: Share) {
  spec x = blend(edge.from.x, edge.to.x, share) - center.x * share.whole
  spec y = blend(edge.from.y, edge.to.y, share) - center.y * share.whole
  claim squared_length(x, y) == gap_at(
    squared_gap(center, edge.from),
    squared_gap(center, edge.to),
    squared_gap(edge.from, edge.to),
    share,
  )
}

spec fn nearest_share(start: Int, end: Int, length: Int) -> Share {
  if (start - end).abs() < length {
    return Share { part: start + length - end, whole: 2 * length }
  }

  Share { part: if start <= end { 0 } else { 1 }, whole: 1 }
}

proof fn lowest_point(start: Int, end: Int, length: Int, limit: Int, share: Share) {
  require length >= 0 and is_share(share)

  spec foot = start + length - end
  spec dips = if (start - end).abs() < length {
    4 * length * start - foot * foot < 4 * limit * length
  } else {
    min(start, end) < limit
  }

  claim if dips_below(start, end, length, limit, share) { dips }
  claim if dips and share == nearest_share(start, end, length) {
    dips_below(start, end, length, limit, share)
  }

  spec (part, whole) = (share.part, share.whole)
  spec off = 2 * length * part - foot * whole

  // Completing the square shows that the least value is at the foot, where `off` is zero.
  prove 4 * length * gap_at(start, end, length, share)
    == off * off + (4 * length * start - foot * foot) * whole * whole
  prove off * off >= 0

  cancel_square(4 * length * start - foot * foot, 4 * limit * length, whole)

  // If the foot is past either end, the least value is at that end.
  prove if end - start >= length { gap_at(start, end, length, share) >= start * whole * whole }
  prove if start - end >= length { gap_at(start, end, length, share) >= end * whole * whole }
}

proof fn cancel_square(a: Int, b: Int, whole: Int) {
  require whole > 0
  claim (a * whole * whole < b * whole * whole) == (a < b)
}
