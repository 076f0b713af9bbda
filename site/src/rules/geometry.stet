// What the rules mean, in exact numbers. Claims are stated in these terms. None of it is ever run,
// and it calls none of the code that it judges.
import ./grid { Point }
import ./outline { Segment }

part proofs/crossing
part proofs/distance
part proofs/sides
part proofs/regions

// The fraction `part / whole` of the way along something, from 0 to 1.
pub spec data Share { part: Int, whole: Int }

pub spec fn is_share(share: Share) -> Bool { share.whole > 0 and 0 <= share.part <= share.whole }

// The number that's this far from `from` to `to`. It's multiplied by `whole`, to keep it exact.
pub spec fn blend(from: Int, to: Int, share: Share) -> Int {
  from * (share.whole - share.part) + to * share.part
}

// How far along each of two segments a point is.
pub spec data Crossing { first: Share, second: Share }

pub spec fn cross_at(a: Segment, b: Segment, crossing: Crossing) -> Bool {
  (first, second) = (crossing.first, crossing.second)
  not are_parallel(a, b)
    and is_share(first)
    and is_share(second)
    and first.whole == second.whole
    and blend(a.from.x, a.to.x, first) == blend(b.from.x, b.to.x, second)
    and blend(a.from.y, a.to.y, first) == blend(b.from.y, b.to.y, second)
}

spec fn are_parallel(a: Segment, b: Segment) -> Bool {
  (a.to.x - a.from.x) * (b.to.y - b.from.y) == (a.to.y - a.from.y) * (b.to.x - b.from.x)
}

// Whether two segments that aren't parallel have a point in common, which may be an end.
pub spec fn cross(a: Segment, b: Segment) -> Bool {
  opaque
  any crossing: Crossing { cross_at(a, b, crossing) }
}

// Positive if the point is to the left of the segment's line, and negative if it's to the right.
pub spec fn lean(segment: Segment, point: Point) -> Int {
  (from, to) = (segment.from, segment.to)
  (to.x - from.x) * (point.y - from.y) - (to.y - from.y) * (point.x - from.x)
}

// Each edge begins where the one before it ends, and the last ends where the first begins.
pub spec fn is_closed(rim: [Segment]) -> Bool {
  (rim.is_empty() or rim[rim.size - 1].to == rim[0].from)
    and every i in 1..rim.size { rim[i - 1].to == rim[i].from }
}

pub spec fn rims_cross(a: [Segment], b: [Segment]) -> Bool {
  any first in a {
    any second in b { cross(first, second) }
  }
}

// The square of a step's length. The grid's axes are 60° apart.
pub spec fn squared_length(x: Int, y: Int) -> Int { x * x + x * y + y * y }

spec fn is_within_at(edge: Segment, center: Point, radius: Int, share: Share) -> Bool {
  x = blend(edge.from.x, edge.to.x, share) - center.x * share.whole
  y = blend(edge.from.y, edge.to.y, share) - center.y * share.whole
  is_share(share) and squared_length(x, y) < radius * radius * share.whole * share.whole
}

// Whether some point of the edge is nearer to `center` than `radius`.
pub spec fn comes_within(edge: Segment, center: Point, radius: Int) -> Bool {
  opaque
  any share: Share { is_within_at(edge, center, radius, share) }
}

// An edge has its southern end and not its northern, so a row through a corner crosses just once.
spec fn spans(edge: Segment, row: Int) -> Bool {
  min(edge.from.y, edge.to.y) <= row < max(edge.from.y, edge.to.y)
}

spec fn share_at_row(edge: Segment, row: Int) -> Share {
  Share { part: (row - edge.from.y).abs(), whole: (edge.to.y - edge.from.y).abs() }
}

pub spec fn passes_east(edge: Segment, point: Point) -> Bool {
  share = share_at_row(edge, point.y)
  spans(edge, point.y) and blend(edge.from.x, edge.to.x, share) > point.x * share.whole
}

// Someone who walks east from a point inside a rim crosses it an odd number of times.
pub spec fn is_inside(rim: [Segment], point: Point) -> Bool {
  rim.count(edge => passes_east(edge, point)) % 2 == 1
}

pub spec fn is_nested(inner: [Segment], outer: [Segment]) -> Bool {
  opaque
  not rims_cross(inner, outer) and every edge in inner { is_inside(outer, edge.from) }
}

pub spec fn are_apart(a: [Segment], b: [Segment]) -> Bool {
  opaque
  not rims_cross(a, b)
    and every edge in a { not is_inside(b, edge.from) }
    and every edge in b { not is_inside(a, edge.from) }
}

pub spec fn keeps_off(rim: [Segment], center: Point, radius: Int) -> Bool {
  opaque
  not is_inside(rim, center) and every edge in rim { not comes_within(edge, center, radius) }
}
