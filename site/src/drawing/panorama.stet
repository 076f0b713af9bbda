// What someone at a landmark has around them, as angles.
import math { pi }
import ../rules/layer { Landmark, layer_thickness }
import ../rules/mountain { Mountain, Slab }
import ../rules/sight { sight_line }
import ../rules/vector { Vector }
import ./piece { wrapped }
import ./scene { Spot }

// A straight edge looks curved from close by, so it's cut into parts no wider than this angle.
const widest_cliff = 0.06

// Two cliffs that only meet at their ends can overlap by less than this angle, through rounding.
const least_overlap = 0.000000001

// `bearing` is to the right of straight ahead. `top` and `foot` are angles above the horizon.
pub data Upright { bearing: F64, top: F64, foot: F64, distance: F64 }

// A stretch of a layer's edge.
pub data Cliff { layer: Int, from: Upright, to: Upright }

pub fn Cliff.faces_viewer(self) -> Bool { @from.bearing < @to.bearing }

// How far away the cliff's straight edge is, at a bearing between its ends.
fn Cliff.distance_at(self, bearing: F64) -> F64 {
  (before, after) = ((bearing - @from.bearing).sin(), (@to.bearing - bearing).sin())
  (@to.bearing - @from.bearing).sin() / (after / @from.distance + before / @to.distance)
}

// Edges never cross, so one bearing that two cliffs share settles which is in front.
fn Cliff.is_behind(self, other: Cliff) -> Bool {
  left = max(min(@from.bearing, @to.bearing), min(other.from.bearing, other.to.bearing))
  right = min(max(@from.bearing, @to.bearing), max(other.from.bearing, other.to.bearing))
  middle = (left + right) / 2.0
  right - left > least_overlap and @distance_at(middle) > other.distance_at(middle)
}

// Sorting by distance is nearly enough, but a cliff that's seen almost end on can be in front of
// one whose middle is nearer.
fn back_to_front(take cliffs: List<Cliff>) -> List<Cliff> {
  cliffs.sort_with((a, b) => a.from.distance + a.to.distance < b.from.distance + b.to.distance)
  var ordered = List<Cliff>()
  while cliffs.pop() is some(farthest) {
    push_after_those_behind(farthest, edit cliffs, edit ordered)
  }

  ordered
}

fn push_after_those_behind(cliff: Cliff, edit waiting: List<Cliff>, edit ordered: List<Cliff>) {
  while waiting.find_last_where(it => it.is_behind(cliff)) is some(index) {
    push_after_those_behind(waiting.remove(index), edit waiting, edit ordered)
  }

  ordered.push(cliff)
}

pub data Sight { landmark: Landmark, upright: Upright, is_seen: Bool }

// The viewer faces the summit. Along any bearing, the cliffs and the sights go from far to near.
pub data Panorama { facing: F64, cliffs: List<Cliff>, sights: List<Sight> }

data Eye { at: Spot, facing: F64 }

fn Eye.measure(self, ground: Vector, top: Int, height: Int) -> Upright {
  away = ground - @at.ground
  distance = away.length()
  Upright {
    bearing: wrapped(@facing - away.angle()),
    top: (F64(top) - @at.height).atan2(distance),
    foot: (F64(top - height) - @at.height).atan2(distance),
    distance,
  }
}

fn Eye.cliffs(self, slab: Slab) -> List<Cliff> {
  var cliffs = List<Cliff>()
  for edge in slab.outline.edges {
    (start, end) = (Vector.from_grid(edge.from), Vector.from_grid(edge.to))
    width = (end - start).length() / (start - @at.ground).length()
    parts = (width / widest_cliff).ceil().to_int_clamped(1, 30)
    for part in 0..parts {
      from = @measure(start.toward(end, F64(part) / F64(parts)), slab.top, layer_thickness)
      to = @measure(start.toward(end, F64(part + 1) / F64(parts)), slab.top, layer_thickness)

      // One that's right behind the viewer runs off one side of the picture and onto the other.
      sweep = wrapped(to.bearing - from.bearing)
      cliffs.push(Cliff {
        layer: slab.layer,
        from,
        to: Upright { ..to, bearing: from.bearing + sweep },
      })

      if (to.bearing - from.bearing).abs() > pi {
        cliffs.push(Cliff {
          layer: slab.layer,
          from: Upright { ..from, bearing: to.bearing - sweep },
          to,
        })
      }
    }
  }

  cliffs
}

// Returns none while the viewer's layer is loose.
pub fn seen_from(mountain: Mountain, viewer: Landmark) -> Panorama? {
  at = Spot(try mountain.tip(viewer))
  eye = Eye { at, facing: (Vector.from_grid(mountain.cloud().at) - at.ground).angle() }
  cliffs = back_to_front(mountain.slabs().flat_map(slab => eye.cliffs(slab)))

  var sights = List<Sight>()
  for landmark in Landmark.all {
    if landmark == viewer { continue }
    line = sight_line(mountain, viewer, landmark) else continue
    upright = eye.measure(Vector.from_grid(line.to.at), line.to.height, landmark.height)
    sights.push(Sight { landmark, upright, is_seen: line.is_clear() })
  }

  sights.sort_with((a, b) => a.upright.distance > b.upright.distance)
  Panorama { facing: eye.facing, cliffs, sights }
}

// The angle of the highest cliff that's in front of something.
pub fn Panorama.ridge_before(self, upright: Upright) -> F64 {
  var highest = -pi / 2.0
  for cliff in @cliffs {
    share = (upright.bearing - cliff.from.bearing) / (cliff.to.bearing - cliff.from.bearing)
    if not 0.0 <= share <= 1.0 or cliff.from.distance > upright.distance { continue }
    highest = max(highest, cliff.from.top + share * (cliff.to.top - cliff.from.top))
  }

  highest
}
