// How the model is laid onto the canvas. There's no perspective, so a layer keeps its size as it's
// dragged about.
import math { pi }
import ../rules/layer { Landmark, Layer, layer_thickness }
import ../rules/vector { Vector }

// These are angles above the horizon.
pub const side_pitch = 0.54
pub const overhead_pitch = pi / 2.0

const plinth_margin = 46.0

// These are shares of the picture. The tallest stack may rise into the border.
const border = 0.03
const least_sky = 0.01

// Heights are exaggerated, as on any relief model. That changes nothing about what can be seen.
const relief = 1.45

// How far up the picture one unit of height goes.
pub fn rise_at(pitch: F64) -> F64 { relief * pitch.cos() }

// `middle` is the pixel at the middle of the plinth, and `scale` is in pixels to a unit.
pub data Camera { yaw: F64, pitch: F64, middle: Vector, scale: F64 }

pub fn reach_of(layer: Layer) -> F64 {
  var reach = 0.0
  for edge in layer.outline.edges { reach = max(reach, Vector.from_grid(edge.from).length()) }
  reach
}

pub fn plinth_radius(layers: [Layer]) -> F64 { reach_of(layers[0]) + plinth_margin }

// Headroom that's enough for any stack of these layers, found without a search. Nothing is farther
// back than the valley's rim, or higher than the tallest landmark on a pile of them all.
pub fn ample_headroom(layers: [Layer]) -> Int {
  tallest = F64(layers.size * layer_thickness + Landmark.tower.height)
  (reach_of(layers[0]) * side_pitch.sin() + tallest * rise_at(side_pitch)).ceil().to_int_clamped()
}

// The view from any pitch is a blend of those from the side and from overhead, so nothing is drawn
// higher than the same blend of their limits. From overhead, everything is within the plinth.
fn headroom_at(pitch: F64, from_side: F64, radius: F64) -> F64 {
  side_share = pitch.cos() / side_pitch.cos()
  side_share * from_side + (pitch.sin() - side_share * side_pitch.sin()) * radius
}

// Centers a typical stack. If the tallest wouldn't fit, the model moves down, and only shrinks if
// that isn't enough. It never depends on what's built, so the picture holds still.
pub fn Camera.framing(
  layers: [Layer],
  headroom: Int,
  size: Vector,
  yaw: F64,
  pitch: F64,
) -> Camera {
  radius = plinth_radius(layers)
  rim = radius * pitch.sin()
  peak = F64((layers.size + 1) * layer_thickness) * rise_at(pitch)
  (above, below) = (max(rim + 150.0 * rise_at(pitch), 0.45 * rim + peak), rim + 40.0)
  tallest = headroom_at(pitch, F64(headroom), radius)
  usual_scale = (1.0 - 2.0 * border) * min(size.x / (2.0 * radius), size.y / (above + below))
  scale = min(usual_scale, (1.0 - least_sky - border) * size.y / (tallest + below))
  centered = (size.y + (above - below) * scale) / 2.0
  middle = Vector(size.x / 2.0, max(centered, least_sky * size.y + tallest * scale))
  Camera { yaw, pitch, middle, scale }
}

pub fn Camera.project(self, ground: Vector, height: F64) -> Vector {
  turned = ground.rotated(@yaw)
  @middle + Vector(turned.x, -turned.y * @pitch.sin() - height * rise_at(@pitch)) * @scale
}

// The point of the model that's drawn at this pixel, if it's at this height.
pub fn Camera.ground_at(self, pixel: Vector, height: F64) -> Vector {
  flat = (pixel - @middle) / @scale
  Vector(flat.x, -(flat.y + height * rise_at(@pitch)) / @pitch.sin()).rotated(-@yaw)
}

// From overhead, every building is drawn on top of the rock.
pub fn Camera.can_hide_buildings(self) -> Bool { @pitch <= side_pitch + 0.1 }

// The marks that are drawn over the model shrink with a small one, but stay big enough to read.
pub fn Camera.mark_scale(self) -> F64 { (@scale / 0.4).clamp(0.5, 1.0) }

// It's larger for what's farther back.
pub fn Camera.depth(self, ground: Vector) -> F64 { ground.rotated(@yaw).y }

test "the pointer finds the point that was drawn under it" (x: i16, y: i16, height: u8, yaw: i8) {
  camera = Camera { yaw: F64(yaw), pitch: side_pitch, middle: Vector(400.0, 300.0), scale: 0.6 }
  ground = Vector(F64(x), F64(y))
  found = camera.ground_at(camera.project(ground, F64(height)), F64(height))
  expect (found - ground).length() < 0.001
}
