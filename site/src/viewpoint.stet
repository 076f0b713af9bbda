// How the player is looking at the model. None of this changes the mountain.
import math { tau }
import ./drawing/camera { Camera, overhead_pitch, side_pitch }
import ./game
import ./rules/layer { Landmark }
import ./rules/vector { Vector }

pub var size = Vector(800.0, 600.0)
pub var is_overhead = false
pub var lookout: Landmark? = none
var yaw = 0.0
var hovered: Landmark? = none
var focused: Landmark? = none

// While the pointer is on a postcard, or else the keyboard's focus, only its lines are drawn.
live spotlit: Landmark? = if @hovered is none { @focused } else { @hovered }
pub live sightings = game.puzzle.sightings().filter(it => @spotlit is none or @spotlit == it.viewer)

pub live framing = Camera.framing(
  game.mountain.layers,
  game.puzzle.headroom,
  @size,
  @yaw,
  if @is_overhead { overhead_pitch } else { side_pitch },
)

pub fn resize(width: F64, height: F64) { @size = Vector(max(width, 1.0), max(height, 1.0)) }

pub fn spin(angle: F64) { @yaw += angle }

pub fn walk_round() { spin(tau / 8.0) }

pub fn toggle_overhead() { @is_overhead = not @is_overhead }

pub fn hover_card(viewer: Landmark?) { @hovered = viewer }

pub fn focus_card(viewer: Landmark?) { @focused = viewer }

pub fn look_from(landmark: Landmark) {
  @lookout = landmark
  Window.scroll_into_view("lookout")
  Window.scroll_into_view("lookout-bar")  // The names come first, if it doesn't all fit.
}

pub fn close_lookout() { @lookout = none }

pub fn reset() {
  @yaw = 0.0
  @lookout = none
  @hovered = none
  @focused = none
}
