// A second opinion on the rules' geometry. It works in ordinary coordinates, by angles and
// distances, and shares none of their arithmetic.
import math { pi, tau }
import ./grid { Point, Pose }
import ./layer { Layer }
import ./vector { Vector }

// Nearer than this is touching. On the grid, a corner that misses an edge misses it by far more.
pub const hair = 0.000001

pub fn located(point: Point, pose: Pose) -> Vector {
  Vector.from_grid(pose.at) + Vector.from_grid(point).rotated(tau * F64(pose.turn) / 6.0)
}

pub data Rim { corners: List<Vector> }

pub fn Rim.new(layer: Layer, pose: Pose) -> Rim {
  Rim { corners: layer.outline.edges.map(edge => located(edge.from, pose)) }
}

fn Rim.edges(self) -> List<(Vector, Vector)> {
  List.filled_by(@corners.size, i => (@corners[i], @corners[(i + 1) % @corners.size]))
}

// The angle from `a` to `b`, as seen from `eye`.
fn sweep(eye: Vector, a: Vector, b: Vector) -> F64 { (b - eye).rotated(-(a - eye).angle()).angle() }

// Someone inside has to turn right round to follow the rim.
pub fn Rim.holds(self, point: Vector) -> Bool {
  var turned = 0.0
  for (from, to) in @edges() { turned += sweep(point, from, to) }
  turned.abs() > pi
}

pub fn Rim.distance_to(self, point: Vector) -> F64 {
  var least = (point - @corners[0]).length()
  for (from, to) in @edges() {
    (edge, away) = (to - from, point - from)
    share = (away.x * edge.x + away.y * edge.y) / (edge.x * edge.x + edge.y * edge.y)
    least = min(least, (point - from.toward(to, share.clamp(0.0, 1.0))).length())
  }

  least
}

fn is_left(from: Vector, to: Vector, point: Vector) -> Bool {
  (to.x - from.x) * (point.y - from.y) > (to.y - from.y) * (point.x - from.x)
}

pub fn Rim.touches(self, other: Rim) -> Bool {
  if @corners.any(corner => other.distance_to(corner) < hair) { return true }
  if other.corners.any(corner => @distance_to(corner) < hair) { return true }
  for (a, b) in @edges() {
    for (c, d) in other.edges() {
      if is_left(a, b, c) != is_left(a, b, d) and is_left(c, d, a) != is_left(c, d, b) {
        return true
      }
    }
  }

  false
}
