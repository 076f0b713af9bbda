// Works out what the pointer means. Pixels are measured from the corner of the model's canvas.
import ../rules/grid { Point, Turn }
import ../rules/layer { Landmark, Layer }
import ../rules/mountain { Mountain, Place }
import ../rules/moves
import ../rules/vector { Vector }
import ./camera { Camera, rise_at, side_pitch }
import ./piece { Piece, sixth }

// These are in the model's units. A carried layer settles on a place within `snap_distance`, and
// would go `twist_cost` farther to avoid being turned by a sixth.
const snap_distance = 140.0
const twist_cost = 50.0

pub const knob_radius = 13.0

pub fn pivot_pixel(camera: Camera, place: Place) -> Vector {
  camera.project(Vector.from_grid(place.pose.at), F64(place.top()))
}

// Something that's drawn at a pixel. Of two such things, the one with less `depth` is in front.
pub data Hit { layer: Int, depth: F64 }

// Follows the pixel down from the camera, to the first face or side of a layer that it meets.
fn rock_at(camera: Camera, mountain: Mountain, pixel: Vector) -> Hit? {
  slabs = mountain.slabs().sorted_by(slab => -slab.top)
  for drop in 0..=slabs[0].top by 10 {
    height = slabs[0].top - drop
    ground = camera.ground_at(pixel, F64(height))
    slab = slabs.first_where(it => it.top >= height and it.outline.surrounds(ground.to_grid()))
      else continue
    return Hit { layer: slab.layer, depth: camera.depth(ground) }
  }

  none
}

// The nearest building that's drawn at this pixel, even if it only shows faintly through rock.
pub fn building_at(camera: Camera, mountain: Mountain, pixel: Vector) -> (Landmark, Hit)? {
  var nearest: (Landmark, Hit)? = none
  for index, layer in mountain.layers {
    for building in layer.buildings {
      tip = mountain.tip(building.landmark) else continue
      (ground, half) = (Vector.from_grid(tip.at), F64(building.landmark.height) / 2.0)
      away = (pixel - camera.project(ground, F64(tip.height) - half)) / camera.scale
      if away.x.abs() >= 36.0 or away.y.abs() >= half * rise_at(side_pitch) { continue }
      hit = Hit { layer: index, depth: camera.depth(ground) }
      if nearest is some((_, other)) and other.depth <= hit.depth { continue }
      nearest = (building.landmark, hit)
    }
  }

  nearest
}

// The layer that a press at this pixel takes hold of, by its rock or by a building on it.
pub fn held_at(camera: Camera, mountain: Mountain, pixel: Vector) -> Int? {
  rock = rock_at(camera, mountain, pixel)
  (_, building) = building_at(camera, mountain, pixel) else return rock?.layer
  if camera.can_hide_buildings() and rock is some(it) and it.depth < building.depth {
    return it.layer
  }

  building.layer
}

// Whether a stacked layer would be over its support, with its pivot at this pixel. The pivot may be
// straight above the support, or just be drawn on its face.
fn is_over_support(camera: Camera, mountain: Mountain, index: Int, pixel: Vector) -> Bool {
  place = mountain.places[index] else return false
  beneath = mountain.places[place.support] else panic("no layer floats")
  rim = mountain.layers[place.support].outline.posed(beneath.pose)
  rim.surrounds(camera.ground_at(pixel, F64(place.top())).to_grid())
    or rim.surrounds(camera.ground_at(pixel, F64(beneath.top())).to_grid())
}

// How far a place is drawn from this pixel, or none if that's too far for a layer to settle there.
fn miss(camera: Camera, place: Place, pixel: Vector) -> F64? {
  distance = (pivot_pixel(camera, place) - pixel).length() / camera.scale
  if distance > snap_distance { none } else { distance }
}

// Sets a layer down with its pivot as near to this pixel as it fits. It's only turned to fit if
// it's coming to a new support, since a turn that someone has chosen shouldn't be lost in a slide.
pub fn landing(camera: Camera, mountain: Mountain, index: Int, pixel: Vector) -> Mountain? {
  claim if result is some(after) { moves.moves_only_its_pile(mountain, after, index) }
  claim if result is some(after) and mountain.places[index] is some(was) {
    after.places[index] is some(now)
      and (now.support != was.support or now.pose.turn == was.pose.turn)
      and (now.level >= was.level or not is_over_support(camera, mountain, index, pixel))
  }

  from = mountain.places[index]
  turn = from?.pose.turn else 0

  // Low ground behind the support is drawn at the same pixels, and may be the nearer.
  lowest = if is_over_support(camera, mountain, index, pixel) { from?.level else 0 } else { 0 }
  moves.cheapest(mountain, index, place => {
    twist = moves.turns_between(place.pose.turn, turn)
    if place.level < lowest or (twist > 0 and from?.support == place.support) { return none }
    (try miss(camera, place, pixel)) + twist_cost * F64(twist)
  })
}

// Slides a layer toward this pixel on its own support, or leaves it be if there's no room there.
pub fn nudged(camera: Camera, mountain: Mountain, index: Int, pixel: Vector) -> Mountain {
  claim moves.has_same_supports(mountain, result)
  claim result == mountain or moves.moves_only_its_pile(mountain, result, index)

  from = mountain.places[index] else return mountain
  moves.cheapest(mountain, index, place => {
    if place.support != from.support or place.pose.turn != from.pose.turn { return none }
    miss(camera, place, pixel)
  }) else mountain
}

// The knob is fixed to a corner that starts out at the front right.
fn knob_corner(layer: Layer) -> Point {
  layer.outline.edges[layer.outline.edges.size * 11 / 12].from
}

// The knob that swivels the selected layer, which sits just off its rim.
pub fn knob_pixel(camera: Camera, layer: Layer, piece: Piece) -> Vector {
  corner = camera.project(piece.ground(knob_corner(layer)), piece.top)
  outward = corner - camera.project(piece.at, piece.top)
  corner + outward * (knob_radius / outward.length())
}

// The turn that points the knob most nearly at this pixel.
pub fn turn_toward(camera: Camera, layer: Layer, place: Place, pixel: Vector) -> Turn {
  outward = camera.ground_at(pixel, F64(place.top())) - Vector.from_grid(place.pose.at)
  angle = outward.angle() - Vector.from_grid(knob_corner(layer)).angle()
  (angle / sixth).round().to_int_clamped().floor_mod(6)
}
