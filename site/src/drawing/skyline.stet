// Paints a panorama as a sketch in ink and wash.
import browser
import math { pi, tau }
import ../rules/mountain { Mountain }
import ../rules/vector { Vector }
import ./backdrop
import ./brush { Pen }
import ./figures
import ./panorama { Cliff, Panorama, Sight }
import ./piece { wrapped }
import ./tint

// The angles at the edges of the paper.
data Frame { size: Vector, pixel_ratio: F64, half_span: F64, highest: F64, lowest: F64 }

// Takes in every landmark, even one that's behind the viewer.
fn frame_for(panorama: Panorama, size: Vector, pixel_ratio: F64) -> Frame {
  var frame = Frame { size, pixel_ratio, half_span: 0.36 * pi, highest: 0.4, lowest: -0.36 }
  for cliff in panorama.cliffs { frame.highest = max(frame.highest, cliff.from.top + 0.2) }
  for sight in panorama.sights {
    frame.half_span = min(pi, max(frame.half_span, sight.upright.bearing.abs() + 0.35))
    frame.highest = max(frame.highest, sight.upright.top + 0.3)
    frame.lowest = min(frame.lowest, sight.upright.foot - 0.1)
  }

  frame
}

// Whole pixels across, by the screen's own count, leave no seam between two cliffs.
fn Frame.pixel(self, bearing: F64, elevation: F64) -> Vector {
  across = (0.5 + bearing / (2.0 * @half_span)) * @size.x * @pixel_ratio
  Vector(across.round() / @pixel_ratio, (@highest - elevation) / (@highest - @lowest) * @size.y)
}

pub fn draw(canvas: HTMLCanvasElement, mountain: Mountain, panorama: Panorama) {
  size = Vector(F64(canvas.client_width), F64(canvas.client_height))
  pen = brush.fresh_pen(canvas, size) else return
  frame = frame_for(panorama, size, window.device_pixel_ratio)
  backdrop.draw_horizon(pen, size)
  for cliff in panorama.cliffs { draw_cliff(pen, frame, mountain, cliff) }
  for sight in panorama.sights { draw_sight(pen, frame, panorama, sight) }
  draw_names(pen, frame, panorama.sights)
  for quarter, name in backdrop.compass_points {
    bearing = wrapped(panorama.facing - tau * F64(quarter) / 4.0)
    brush.caption(pen, name, Vector(frame.pixel(bearing, 0.0).x, size.y - 10.0))
  }
}

// Paints a cliff, and then the ground on this side of it, which nearer cliffs will paint over.
fn draw_cliff(pen: Pen, frame: Frame, mountain: Mountain, cliff: Cliff) {
  (from, to) = (cliff.from, cliff.to)
  (start, end) = (frame.pixel(from.bearing, from.top), frame.pixel(to.bearing, to.top))
  color = tint.of_layer(cliff.layer, mountain.layers.size)
  if cliff.faces_viewer() {
    fill_below(pen, frame, start, end, color.shaded(0.3).css())
    hatch = (frame.pixel(from.bearing, from.foot) - start) * (0.3 + 0.2 * from.distance.sin())
    brush.line(pen, [start, start + hatch], color.shaded(0.5).css(), 1.2)
    support = mountain.places[cliff.layer]?.support else panic("a cliff's layer is never loose")
    ground = tint.of_layer(support, mountain.layers.size).css()
    fill_below(
      pen,
      frame,
      frame.pixel(from.bearing, from.foot),
      frame.pixel(to.bearing, to.foot),
      ground,
    )
  } else {
    fill_below(pen, frame, start, end, color.css())
  }

  brush.line(pen, [start, end], color.shaded(0.8).css(), 1.4)
}

fn fill_below(pen: Pen, frame: Frame, start: Vector, end: Vector, color: Str) {
  brush.polygon(
    pen,
    [start, end, Vector(end.x, frame.size.y), Vector(start.x, frame.size.y)],
    color,
  )
}

// A landmark shows as far as it rises above the cliffs in front. A hidden one is only a ghost.
fn draw_sight(pen: Pen, frame: Frame, panorama: Panorama, sight: Sight) {
  upright = sight.upright
  tip = frame.pixel(upright.bearing, upright.top)
  scale = (frame.pixel(upright.bearing, upright.foot).y - tip.y) / F64(sight.landmark.height)
  pen.save()
  if sight.is_seen {
    pen.begin_path()
    pen.rect(0, 0, frame.size.x, frame.pixel(0.0, panorama.ridge_before(upright)).y)
    pen.clip()
  } else {
    pen.global_alpha = 0.2
  }

  figures.draw(pen, sight.landmark, tip, scale)
  pen.restore()
}

// Each name goes in the first row along the top where it's clear of the one before.
fn draw_names(pen: Pen, frame: Frame, sights: [Sight]) {
  var row_ends = List.filled(sights.size, 0.0)
  var in_order = sights.map(sight => sight)
  in_order.sort_with((a, b) => a.upright.bearing < b.upright.bearing)
  for sight in in_order {
    name: Text = if sight.is_seen { sight.landmark.label } else { "({sight.landmark.label})" }
    color = if sight.is_seen { brush.ink } else { "#7a7168" }
    tip = frame.pixel(sight.upright.bearing, sight.upright.top)
    half_width = 3.8 * F64(name.size)
    x = max(half_width, min(tip.x, frame.size.x - half_width))
    row = row_ends.find_where(end => end <= x - half_width)
      else panic("each name has a row to spare")
    row_ends[row] = x + half_width
    y = 12.0 + 14.0 * F64(row)
    brush.line(pen, [Vector(x, y + 8.0), tip], color, 0.7)
    brush.caption(pen, name, Vector(x, y), color: color)
  }
}
