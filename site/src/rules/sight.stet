// What can be seen from where. Only the mountain itself gets in the way, and buildings don't.
//
// Since nothing overhangs, each layer is solid all the way down. So a line that passes through one
// has to cross its edge somewhere below its top, and the edges are all that need testing.
import ./geometry { Crossing, Share, blend, cross_at, lean }
import ./grid { Point, side }
import ./layer { Landmark }
import ./mountain { Mountain, Slab, Tip }
import ./outline { Outline, Segment }

part proofs/sight

// The edge cuts the sight line into two parts, whose lengths are in this ratio.
fn cut_by(edge: Segment, from: Tip, to: Tip) -> (Int, Int) {
  (side(edge.from, edge.to, from.at).abs(), side(edge.from, edge.to, to.at).abs())
}

spec fn is_under(top: Int, from: Tip, to: Tip, share: Share) -> Bool {
  blend(from.height, to.height, share) < top * share.whole
}

// Whether the line crosses the edge, as seen from above, and is lower than the edge's top there.
spec fn passes_under(edge: Segment, top: Int, from: Tip, to: Tip) -> Bool {
  opaque
  any crossing: Crossing {
    cross_at(edge, Segment { from: from.at, to: to.at }, crossing)
      and is_under(top, from, to, crossing.second)
  }
}

// A line that just grazes the top of the edge gets by.
fn is_blocked_by(edge: Segment, top: Int, from: Tip, to: Tip) -> Bool {
  claim result == passes_under(edge, top, from, to)

  // An edge never hides two things that are above it, and always hides two that it stands between.
  claim if min(from.height, to.height) >= top { not result }
  claim if max(from.height, to.height) < top {
    result == edge.meets(Segment { from: from.at, to: to.at })
  }

  proof height_decides(edge, top, from, to)
  if not edge.meets(Segment { from: from.at, to: to.at }) { return false }
  (before, after) = cut_by(edge, from, to)
  (from.height - top) * after + (to.height - top) * before < 0
}

// Within this limit nothing overflows. A real model is about a thousand units wide.
const reach = 100_000

spec fn is_in_reach(point: Point, height: Int) -> Bool {
  -reach <= point.x <= reach and -reach <= point.y <= reach and 0 <= height <= reach
}

// If you can see me, I can see you.
pub proof fn sight_is_mutual(edge: Segment, top: Int, from: Tip, to: Tip) {
  require is_in_reach(edge.from, top) and is_in_reach(edge.to, top)
  require is_in_reach(from.at, from.height) and is_in_reach(to.at, to.height)
  claim is_blocked_by(edge, top, from, to) == is_blocked_by(edge, top, to, from)
}

pub data SightLine {
  from: Tip,
  to: Tip,
  crossings: List<F64>,  // How far along it passes through each edge, from 0 to 1.
}

pub fn SightLine.is_clear(self) -> Bool { @crossings.is_empty() }

spec fn lets_by(edges: [Segment], top: Int, from: Tip, to: Tip) -> Bool {
  every edge in edges { not passes_under(edge, top, from, to) }
}

// Returns none while either landmark is on a loose layer.
pub fn sight_line(mountain: Mountain, viewer: Landmark, target: Landmark) -> SightLine? {
  claim (result is none) == (mountain.tip(viewer) is none or mountain.tip(target) is none)
  claim if result is some(line) {
    mountain.tip(viewer) == line.from
      and mountain.tip(target) == line.to
      and line.is_clear() == every slab in mountain.slabs() {
        lets_by(slab.outline.edges, slab.top, line.from, line.to)
      }
  }

  (from, to) = (try mountain.tip(viewer), try mountain.tip(target))
  var crossings = List<F64>()
  slabs = mountain.slabs()
  for done, slab in slabs {
    // The line is clear so far just when every slab so far lets it by.
    invariant crossings.is_empty()
      == every earlier in slabs[..done] { lets_by(earlier.outline.edges, earlier.top, from, to) }

    spec was_clear = crossings.is_empty()
    for passed, edge in slab.outline.edges {
      invariant crossings.is_empty()
        == (was_clear and lets_by(slab.outline.edges[..passed], slab.top, from, to))

      if not is_blocked_by(edge, slab.top, from, to) { continue }
      (before, after) = cut_by(edge, from, to)
      crossings.push(F64(before) / F64(before + after))
    }
  }

  SightLine { from, to, crossings }
}

// How far along the line first meets rock, from 0 to 1. It's 1 if the line is clear.
pub fn SightLine.clear_share(self, mountain: Mountain) -> F64 {
  if @is_clear() { return 1.0 }
  var share = 1.0
  for crossing in @crossings { share = min(share, crossing) }
  for slab in mountain.slabs() { share = min(share, @entry_from_above(slab) else continue) }
  share
}

// A falling line can go in through a layer's face, and only cross its edge on the way out.
fn SightLine.entry_from_above(self, slab: Slab) -> F64? {
  (above, below) = (@from.height - slab.top, slab.top - @to.height)
  if above <= 0 or below <= 0 { return none }

  // Enlarging the model by this much puts the point of entry on the grid.
  fall = above + below
  face = Outline.through(slab.outline.edges.map(edge => edge.from.times(fall)))
  entry = @from.at.times(below).plus(@to.at.times(above))
  if face.surrounds(entry) { F64(above) / F64(fall) } else { none }
}
