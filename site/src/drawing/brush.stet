// The few strokes that every picture is made of.
import browser
import math { tau }
import ../rules/vector { Vector }

pub type Pen = CanvasRenderingContext2D

pub const ink = "#33302e"
pub const paper = "#fffaf0"
pub const accent = "#3558b8"

// Wipes a canvas, and gives a pen that draws sharply on it in CSS pixels.
pub fn fresh_pen(canvas: HTMLCanvasElement, size: Vector) -> Pen? {
  ratio = window.device_pixel_ratio
  (width, height) =
    ((size.x * ratio).to_int_clamped(1, 8192), (size.y * ratio).to_int_clamped(1, 8192))
  if canvas.width != width { canvas.width = width }
  if canvas.height != height { canvas.height = height }

  pen = try canvas.get_context("2d")
  pen.set_transform(ratio, 0, 0, ratio, 0, 0)
  pen.clear_rect(0, 0, size.x, size.y)
  pen.line_join = :round
  pen.line_cap = :round
  pen
}

pub fn path(pen: Pen, points: [Vector]) {
  pen.begin_path()
  for point in points { pen.line_to(point.x, point.y) }
}

pub fn polygon(pen: Pen, points: [Vector], color: Str) {
  path(pen, points)
  pen.close_path()
  pen.fill_style = color
  pen.fill()
}

pub fn oval(pen: Pen, center: Vector, across: F64, down: F64, color: Str) {
  pen.begin_path()
  pen.ellipse(center.x, center.y, across, down, 0, 0, tau)
  pen.fill_style = color
  pen.fill()
}

// Strokes the shape that was drawn last.
pub fn edge(pen: Pen, color: Str, width: F64) {
  pen.stroke_style = color
  pen.line_width = width
  pen.stroke()
}

pub fn line(pen: Pen, points: [Vector], color: Str, width: F64) {
  path(pen, points)
  edge(pen, color, width)
}

pub fn caption(pen: Pen, text: Str, center: Vector, color: Str = ink, halo: Str = paper) {
  pen.font = "600 12px system-ui, sans-serif"
  pen.text_align = :center
  pen.text_baseline = :middle
  pen.stroke_style = halo
  pen.line_width = 3.5
  pen.stroke_text(text, center.x, center.y)
  pen.fill_style = color
  pen.fill_text(text, center.x, center.y)
}
