part of sight

// How far the line is above the edge's top where they cross, times a positive number. The edge cuts
// the line in the same ratio as its ends' distances from the edge.
spec fn clearance(edge: Segment, top: Int, from: Tip, to: Tip) -> Int {
  (from.height - top) * lean(edge, to.at).abs() + (to.height - top) * lean(edge, from.at).abs()
}

proof fn height_decides(edge: Segment, top: Int, from: Tip, to: Tip) {
  spec line = Segment { from: from.at, to: to.at }
  claim passes_under(edge, top, from, to)
    == (geometry.cross(edge, line) and clearance(edge, top, from, to) < 0)

  prove every crossing: Crossing {
    if cross_at(edge, line, crossing) {
      is_under(top, from, to, crossing.second) == (clearance(edge, top, from, to) < 0)
    }
  } by {
    height_at_crossing(edge, top, from, to, crossing)
  }
}

proof fn height_at_crossing(edge: Segment, top: Int, from: Tip, to: Tip, crossing: Crossing) {
  require cross_at(edge, Segment { from: from.at, to: to.at }, crossing)
  claim is_under(top, from, to, crossing.second) == (clearance(edge, top, from, to) < 0)

  spec share = crossing.second
  spec (before, after) = (lean(edge, from.at).abs(), lean(edge, to.at).abs())
  geometry.crossing_is_on_both_lines(edge, Segment { from: from.at, to: to.at }, crossing)
  same_ratio(
    from.height - top,
    to.height - top,
    before,
    after,
    share.part,
    share.whole - share.part,
  )
}

// If a is to b as c is to d, either pair of weights gives a mean of x and y with the same sign.
proof fn same_ratio(x: Int, y: Int, a: Int, b: Int, c: Int, d: Int) {
  require a >= 0 and b >= 0 and a + b > 0 and c >= 0 and d >= 0 and c + d > 0 and a * d == b * c
  claim (x * b + y * a < 0) == (x * d + y * c < 0)

  // The two sums differ only by a positive factor.
  prove (x * b + y * a) * (c + d) == (x * d + y * c) * (a + b)
}
