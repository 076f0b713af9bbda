// Works out what the pointer means. Pixels are measured from the corner of the model's canvas.
import ../rules/grid { Point, Turn }
import ../rules/layer { Landmark, Layer, layer_thickness }
import ../rules/mountain { Mountain, Place }
import ../rules/moves
import ../rules/vector { Vector }
import ./camera { Camera, rise_at, side_pitch }
import ./piece { Piece, sixth }

// These are in the model's units. A carried layer settles on a place within `snap_distance`, and
// would go `twist_cost` farther to avoid being turned by a sixth.
const snap_distance = 140.0
const twist_cost = 50.0

pub const knob_radius = 13.0

pub fn pivot_pixel(camera: Camera, place: Place) -> Vector {
  camera.project(Vector.from_grid(place.pose.at), F64(place.top()))
}

// The layer whose face or side is drawn at this pixel.
pub fn layer_at(camera: Camera, mountain: Mountain, pixel: Vector) -> Int? {
  for slab in mountain.slabs().sorted_by(slab => -slab.top) {
    for drop in 0..=layer_thickness by 10 {
      ground = camera.ground_at(pixel, F64(slab.top - drop))
      if slab.outline.surrounds(ground.to_grid()) { return slab.layer }
    }
  }

  none
}

// The building that's drawn at this pixel, and the layer that it's on.
pub fn building_at(camera: Camera, mountain: Mountain, pixel: Vector) -> (Landmark, Int)? {
  for index, layer in mountain.layers {
    for building in layer.buildings {
      tip = mountain.tip(building.landmark) else continue
      half = F64(building.landmark.height) / 2.0
      middle = camera.project(Vector.from_grid(tip.at), F64(tip.height) - half)
      away = (pixel - middle) / camera.scale
      if away.x.abs() < 36.0 and away.y.abs() < half * rise_at(side_pitch) {
        return (building.landmark, index)
      }
    }
  }

  none
}

// The layer that a press at this pixel takes hold of, by its rock or by a building on it.
pub fn held_at(camera: Camera, mountain: Mountain, pixel: Vector) -> Int? {
  (_, layer) = building_at(camera, mountain, pixel) else return layer_at(camera, mountain, pixel)
  layer
}

// Sets a layer down with its pivot as near to this pixel as it fits. It's only turned to fit if
// it's coming to a new support, since a turn that someone has chosen shouldn't be lost in a slide.
pub fn landing(camera: Camera, mountain: Mountain, index: Int, pixel: Vector) -> Mountain? {
  claim if result is some(after) { moves.moves_only_its_pile(mountain, after, index) }
  claim if result is some(after) and mountain.places[index] is some(was) {
    after.places[index] is some(now)
      and (now.support != was.support or now.pose.turn == was.pose.turn)
  }

  from = mountain.places[index]
  turn = from?.pose.turn else 0
  moves.cheapest(mountain, index, place => {
    twist = moves.turns_between(place.pose.turn, turn)
    if twist > 0 and from?.support == place.support { return none }
    miss = (pivot_pixel(camera, place) - pixel).length() / camera.scale
    if miss > snap_distance { none } else { miss + twist_cost * F64(twist) }
  })
}

// The knob is fixed to a corner that starts out at the front right.
fn knob_corner(layer: Layer) -> Point {
  layer.outline.edges[layer.outline.edges.size * 11 / 12].from
}

// The knob that swivels the selected layer, which sits just off its rim.
pub fn knob_pixel(camera: Camera, layer: Layer, piece: Piece) -> Vector {
  corner = camera.project(piece.ground(knob_corner(layer)), piece.top)
  outward = corner - camera.project(piece.at, piece.top)
  corner + outward * (knob_radius / outward.length())
}

// The turn that points the knob most nearly at this pixel.
pub fn turn_toward(camera: Camera, layer: Layer, place: Place, pixel: Vector) -> Turn {
  outward = camera.ground_at(pixel, F64(place.top())) - Vector.from_grid(place.pose.at)
  angle = outward.angle() - Vector.from_grid(knob_corner(layer)).angle()
  (angle / sixth).round().to_int_clamped().floor_mod(6)
}
