// What's behind and under the mountain: a misty horizon, and a wooden plinth with a compass on it.
import browser
import math { tau }
import ../rules/vector { Vector }
import ./brush { Pen }
import ./camera { Camera }
import ./slabs

// Counterclockwise, from an angle of zero.
pub const compass_points = ["E", "N", "W", "S"]

const smallest_compass = 100.0  // A radius, in pixels.

pub fn draw_horizon(pen: Pen, size: Vector) {
  for row in [0.0, 1.0, 2.0] {
    var ridge: List<Vector> = [size, Vector(0.0, size.y)]
    for step in 0..=120 {
      x = size.x * F64(step) / 120.0
      along = x / (130.0 + 50.0 * row) + 2.3 * row
      crag = along.sin().abs() + 0.45 * (2.7 * along + 1.0).sin().abs() + 0.08 * (9.0 * along).sin()
      ridge.push(Vector(x, size.y * (0.24 + 0.13 * row + 0.11 * crag)))
    }

    mist = pen.create_linear_gradient(0, size.y * 0.25, 0, size.y * (0.7 + 0.15 * row))
    mist.add_color_stop(0, "rgb(84 112 148 / 0.24)")
    mist.add_color_stop(1, "rgb(84 112 148 / 0)")
    brush.path(pen, ridge)
    pen.fill_style = mist
    pen.fill()
  }
}

pub fn draw_plinth(pen: Pen, camera: Camera, radius: F64) {
  center = Vector(0.0, 0.0)
  slabs.patch(pen, camera, camera.project(center, -44.0), radius + 12.0, "rgb(50 40 40 / 0.14)")
  for depth in reverse 1..=8 {
    slabs.patch(pen, camera, camera.project(center, -4.0 * F64(depth)), radius, "#7d5738")
  }

  slabs.patch(pen, camera, camera.middle, radius, "#c9a271")
  brush.edge(pen, "#e2c398", 1.5)
  if radius * camera.scale > smallest_compass { draw_compass(pen, camera, radius) }
}

fn draw_compass(pen: Pen, camera: Camera, radius: F64) {
  for mark in 0..72 {
    outward = Vector(1.0, 0.0).rotated(tau * F64(mark) / 72.0)
    inner = camera.project(outward * (radius - 24.0), 0.0)
    if mark % 18 == 0 {
      brush.caption(pen, compass_points[mark / 18], inner, color: "#56391f", halo: "#c9a271")
    } else {
      brush.line(pen, [inner, camera.project(outward * (radius - 10.0), 0.0)], "#9c7549", 1.0)
    }
  }
}
