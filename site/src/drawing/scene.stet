// Everything that the main picture shows, as one plain value. The picture is animated by easing the
// scene that's shown toward the one that the game calls for.
import ../rules/layer { Landmark, Layer, layer_thickness }
import ../rules/mountain { Mountain, Tip }
import ../rules/postcard { Sighting }
import ../rules/sight { SightLine, sight_line }
import ../rules/vector { Vector }
import ./camera { Camera, rise_at, side_pitch }
import ./piece { Piece, wrapped }

// A point in the air over the model.
pub data Spot { ground: Vector, height: F64 }

pub fn Spot.new(tip: Tip) -> Spot {
  Spot { ground: Vector.from_grid(tip.at), height: F64(tip.height) }
}

pub fn Spot.toward(self, other: Spot, share: F64) -> Spot {
  Spot { ground: @ground.toward(other.ground, share), height: mix(@height, other.height, share) }
}

fn mix(from: F64, to: F64, share: F64) -> F64 { from + (to - from) * share }

// The sight line that a sentence on a postcard is about.
pub data Thread {
  viewer: Landmark,
  target: Landmark,
  line: SightLine,
  clear_share: F64,  // How much of the way the viewer can see.
  agrees: Bool,
}

pub fn thread_for(sighting: Sighting, mountain: Mountain) -> Thread? {
  (viewer, target) = (sighting.viewer, sighting.target)
  line = try sight_line(mountain, viewer, target)
  agrees = sighting.verdict(mountain) == :agrees
  Thread { viewer, target, clear_share: line.clear_share(mountain), line, agrees }
}

pub data Scene {
  size: Vector,
  camera: Camera,
  layers: Frozen<List<Layer>>,
  headroom: Int,
  pieces: List<Piece>,
  cloud: Spot,
  threads: List<Thread>,
  selected: Int?,
  pins: List<Bool> = [],
}

pub fn Scene.pixel(self, spot: Spot) -> Vector { @camera.project(spot.ground, spot.height) }

pub fn Scene.piece(self, layer: Int) -> Piece? {
  @pieces.first_where(piece => piece.layer == layer)
}

pub fn Scene.is_pinned(self, layer: Int) -> Bool { @pins.get(layer) == true }

pub fn Scene.tip(self, landmark: Landmark) -> Spot? {
  if landmark == :cloud { return @cloud }
  for piece in @pieces {
    building =
      @layers[piece.layer].buildings.first_where(it => it.landmark == landmark) else continue
    return Spot { ground: piece.ground(building.at), height: piece.top + F64(landmark.height) }
  }

  none
}

// This scene, with whatever moves in it only `share` of the way from where it was `before`.
pub fn Scene.eased_from(self, before: Scene, share: F64) -> Scene {
  if before.layers != @layers { return self }
  yaw = mix(before.camera.yaw, @camera.yaw, share)
  pitch = mix(before.camera.pitch, @camera.pitch, share)
  pieces = @pieces.map(piece => {
    // A layer that's new drops in from above.
    from = before.piece(piece.layer) else Piece { ..piece, top: piece.top + F64(layer_thickness) }
    Piece {
      ..piece,
      at: from.at.toward(piece.at, share),
      angle: from.angle + wrapped(piece.angle - from.angle) * share,
      top: mix(from.top, piece.top, share),
    }
  })

  camera = Camera.framing(@layers, @headroom, @size, yaw, pitch)
  Scene { ..self, camera, pieces, cloud: before.cloud.toward(@cloud, share) }
}

pub fn Scene.figure_scale(self) -> F64 { @camera.scale * rise_at(side_pitch) }

// Where a landmark's picture hangs from. From the side that's its tip. From overhead the picture
// is a symbol on a map, and is centered on the place.
pub fn Scene.figure_origin(self, landmark: Landmark, tip: Spot) -> Vector {
  if landmark == :cloud { return @pixel(tip) }
  lost_height = F64(landmark.height) * (@figure_scale() - @camera.scale * rise_at(@camera.pitch))
  @pixel(tip) - Vector(0.0, lost_height / 2.0)
}
