// A layer as it's shown, which may be partway between two places, or in the player's hand.
import math { pi, tau }
import ../rules/grid { Point }
import ../rules/mountain { Mountain, Place }
import ../rules/vector { Vector }

pub const sixth = tau / 6.0

// `level` only sets the order of drawing.
pub data Piece { layer: Int, level: Int, at: Vector, angle: F64, top: F64 }

pub fn Piece.new(layer: Int, place: Place) -> Piece {
  at = Vector.from_grid(place.pose.at)
  Piece {
    layer,
    level: place.level,
    at,
    angle: F64(place.pose.turn) * sixth,
    top: F64(place.top()),
  }
}

pub fn pieces_of(mountain: Mountain) -> List<Piece> {
  var pieces = List<Piece>()
  for index, entry in mountain.places {
    if entry is some(place) { pieces.push(Piece(index, place)) }
  }

  pieces
}

// Where a point of the layer is on the model.
pub fn Piece.ground(self, point: Point) -> Vector { @at + Vector.from_grid(point).rotated(@angle) }

// The same angle, between -π and π.
pub fn wrapped(angle: F64) -> F64 { (angle + pi).floor_mod(tau) - pi }
