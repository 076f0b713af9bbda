// Draws the parts of one layer: its shadow, its cut sides and its painted face.
import browser
import random
import ../rules/layer { Layer, layer_thickness, yard_radius }
import ../rules/vector { Vector }
import ./brush { Pen }
import ./camera { Camera }
import ./piece { Piece }
import ./tint { Tint }

const thickness = F64(layer_thickness)

pub fn rim(camera: Camera, layer: Layer, piece: Piece, height: F64) -> List<Vector> {
  layer.outline.edges.map(edge => camera.project(piece.ground(edge.from), height))
}

// The point of the rim that's straight in front of the pivot. Nothing on the layer can hide it.
pub fn front(camera: Camera, layer: Layer, piece: Piece) -> Vector {
  corners = rim(camera, layer, piece, piece.top)
  pivot = camera.project(piece.at, piece.top)
  var nearest = pivot
  for index, left in corners {
    right = corners[(index + 1) % corners.size]
    if not left.x <= pivot.x < right.x { continue }
    crossing = left.toward(right, (pivot.x - left.x) / (right.x - left.x))
    if crossing.y > nearest.y { nearest = crossing }
  }

  nearest
}

pub fn draw_shadow(pen: Pen, camera: Camera, layer: Layer, piece: Piece) {
  brush.path(pen, rim(camera, layer, piece, piece.top - thickness))
  pen.close_path()
  for width in [8.0, 16.0, 26.0] {
    brush.edge(pen, "rgb(40 40 50 / 0.07)", width * camera.scale)
  }
}

// The stretch of a layer's side that's under one edge.
pub data Wall { from: Vector, to: Vector, top: F64, tint: Tint }

pub fn facing_walls(camera: Camera, layer: Layer, piece: Piece, tint: Tint) -> List<Wall> {
  layer.outline.edges
    .map(edge => Wall {
      from: piece.ground(edge.from),
      to: piece.ground(edge.to),
      top: piece.top,
      tint,
    })
    .filter(wall => (wall.to - wall.from).rotated(camera.yaw).x > 0.0)
}

pub fn Wall.draw(self, pen: Pen, camera: Camera) {
  (left, right) = (camera.project(@from, @top), camera.project(@to, @top))
  drop = camera.project(@from, @top - thickness) - left

  // The light comes from the left.
  darkness = 0.32 + 0.2 * (@to - @from).rotated(camera.yaw).angle().sin()
  color = @tint.shaded(darkness).css()
  brush.polygon(pen, [left, right, right + drop, left + drop], color)
  brush.edge(pen, color, 1.0)  // This closes the hairline between two walls.
  for ply in [0.33, 0.66] {
    brush.line(
      pen,
      [left + drop * ply, right + drop * ply],
      @tint.shaded(darkness + 0.09).css(),
      1.0,
    )
  }
}

pub fn draw_face(pen: Pen, camera: Camera, layer: Layer, piece: Piece, tint: Tint) {
  corners = rim(camera, layer, piece, piece.top)
  brush.polygon(pen, corners, tint.css())
  brush.edge(pen, tint.shaded(0.6).css(), 1.2)

  // The specks turn with the layer, which makes a swivel easy to follow.
  pivot = camera.project(piece.at, piece.top)
  speck_color = tint.shaded(0.16).css()
  var chance = random.new(piece.layer)
  for corner in corners {
    patch(
      pen,
      camera,
      pivot.toward(corner, 0.92 * chance.float().sqrt()),
      2.0 + 3.0 * chance.float(),
      speck_color,
    )
  }

  for building in layer.buildings {
    yard = camera.project(piece.ground(building.at), piece.top)
    patch(pen, camera, yard, F64(yard_radius), tint.shaded(0.22).css())
  }
}

// A circle that lies flat on the model.
pub fn patch(pen: Pen, camera: Camera, center: Vector, radius: F64, color: Str) {
  across = radius * camera.scale
  brush.oval(pen, center, across, across * camera.pitch.sin(), color)
}

pub fn draw_highlight(pen: Pen, camera: Camera, layer: Layer, piece: Piece) {
  brush.path(pen, rim(camera, layer, piece, piece.top))
  pen.close_path()
  brush.edge(pen, brush.paper, 6.0 * camera.mark_scale())
  brush.edge(pen, brush.accent, 2.5 * camera.mark_scale())
}
