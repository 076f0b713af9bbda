// What the rules mean, in exact numbers. Claims are stated in these terms. None of it is ever run,
// and it calls none of the code that it judges.
import ./grid { Point }
import ./outline { Segment }

part proofs/crossing

// The fraction `part / whole` of the way along something, from 0 to 1.
pub spec data Share { part: Int, whole: Int }

pub spec fn is_share(share: Share) -> Bool { share.whole > 0 and 0 <= share.part <= share.whole }

// The number that's this far from `from` to `to`. It's multiplied by `whole`, to keep it exact.
pub spec fn blend(from: Int, to: Int, share: Share) -> Int {
  from * (share.whole - share.part) + to * share.part
}

// How far along each of two segments a point is.
pub spec data Crossing { first: Share, second: Share }

pub spec fn cross_at(a: Segment, b: Segment, crossing: Crossing) -> Bool {
  (first, second) = (crossing.first, crossing.second)
  not are_parallel(a, b)
    and is_share(first)
    and is_share(second)
    and first.whole == second.whole
    and blend(a.from.x, a.to.x, first) == blend(b.from.x, b.to.x, second)
    and blend(a.from.y, a.to.y, first) == blend(b.from.y, b.to.y, second)
}

spec fn are_parallel(a: Segment, b: Segment) -> Bool {
  (a.to.x - a.from.x) * (b.to.y - b.from.y) == (a.to.y - a.from.y) * (b.to.x - b.from.x)
}

// Whether two segments that aren't parallel have a point in common, which may be an end.
pub spec fn cross(a: Segment, b: Segment) -> Bool {
  opaque
  any crossing: Crossing { cross_at(a, b, crossing) }
}

// Positive if the point is to the left of the segment's line, and negative if it's to the right.
pub spec fn lean(segment: Segment, point: Point) -> Int {
  (from, to) = (segment.from, segment.to)
  (to.x - from.x) * (point.y - from.y) - (to.y - from.y) * (point.x - from.x)
}
