// A second opinion on the rules' geometry. It works in ordinary coordinates, by angles and
// distances, and shares none of their arithmetic.
import math { tau }
import ./grid { Point, Pose }
import ./layer { Layer }
import ./vector { Vector }

// Nearer than this is touching. On the grid, a corner that misses an edge misses it by far more.
pub const hair = 0.000001

pub fn located(point: Point, pose: Pose) -> Vector {
  Vector.from_grid(pose.at) + Vector.from_grid(point).rotated(tau * F64(pose.turn) / 6.0)
}

pub data Rim { corners: List<Vector> }

pub fn Rim.new(layer: Layer, pose: Pose) -> Rim {
  Rim { corners: layer.outline.edges.map(edge => located(edge.from, pose)) }
}

fn Rim.edges(self) -> List<(Vector, Vector)> {
  List.filled_by(@corners.size, i => (@corners[i], @corners[(i + 1) % @corners.size]))
}

pub fn Rim.distance_to(self, point: Vector) -> F64 {
  var least = (point - @corners[0]).length()
  for (from, to) in @edges() {
    (edge, away) = (to - from, point - from)
    share = (away.x * edge.x + away.y * edge.y) / (edge.x * edge.x + edge.y * edge.y)
    least = min(least, (point - from.toward(to, share.clamp(0.0, 1.0))).length())
  }

  least
}
