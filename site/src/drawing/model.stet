// Paints the model.
//
// The camera looks down, so nothing can hide what's higher than itself. The picture is therefore
// painted one level at a time from the bottom, and from back to front within a level. Anything
// that's taller than a level is painted again in each one that it reaches.
import browser
import ../rules/layer { Landmark, layer_thickness }
import ../rules/vector { Vector }
import ./backdrop
import ./brush { Pen }
import ./camera { plinth_radius, side_pitch }
import ./figures
import ./scene { Scene, Spot }
import ./slabs { Wall }
import ./tint

// A storey is the part of a building from `rise` above its foot.
type Part = wall(Wall) | storey(landmark: Landmark, rise: Int)

pub fn draw(canvas: HTMLCanvasElement, scene: Scene) {
  pen = brush.fresh_pen(canvas, scene.size) else return
  backdrop.draw_ranges(pen, scene.size)
  backdrop.draw_plinth(pen, scene.camera, plinth_radius(scene.layers))
  highest = scene.pieces.map(piece => piece.level).max() else 0
  for level in 0..=highest + 2 { draw_level(pen, scene, level) }

  // A building that's behind the mountain shows through it faintly. From overhead, none is hidden.
  pen.global_alpha = if scene.camera.pitch > side_pitch + 0.1 { 1.0 } else { 0.3 }
  for landmark in Landmark.all { draw_landmark(pen, scene, landmark) }
  pen.global_alpha = 1
  draw_landmark(pen, scene, :cloud)
}

fn draw_level(pen: Pen, scene: Scene, level: Int) {
  pieces = scene.pieces.filter(piece => piece.level == level)
  for piece in pieces {
    slabs.draw_shadow(pen, scene.camera, scene.layers[piece.layer], piece)
  }

  var parts = parts_in(scene, level)
  parts.sort_with((a, b) => a.0 > b.0)
  for (_, part) in parts {
    match part {
      :wall(wall) => wall.draw(pen, scene.camera)
      :storey(landmark, rise) => draw_storey(pen, scene, landmark, rise)
    }
  }

  for piece in pieces {
    layer = scene.layers[piece.layer]
    slabs.draw_face(pen, scene.camera, layer, piece, tint.of_layer(piece.layer, scene.layers.size))
    if scene.selected == piece.layer { slabs.draw_highlight(pen, scene.camera, layer, piece) }
  }
}

// Each part comes with its depth.
fn parts_in(scene: Scene, level: Int) -> List<(F64, Part)> {
  camera = scene.camera
  var parts = List<(F64, Part)>()
  for piece in scene.pieces {
    layer = scene.layers[piece.layer]
    if piece.level == level {
      color = tint.of_layer(piece.layer, scene.layers.size)
      for wall in slabs.facing_walls(camera, layer, piece, color) {
        parts.push((camera.depth(wall.from.toward(wall.to, 0.5)), :wall(wall)))
      }
    }

    rise = (level - piece.level - 1) * layer_thickness
    for building in layer.buildings {
      if not 0 <= rise < building.landmark.height { continue }
      parts.push((camera.depth(piece.ground(building.at)), :storey(building.landmark, rise)))
    }
  }

  parts
}

fn draw_storey(pen: Pen, scene: Scene, landmark: Landmark, rise: Int) {
  tip = scene.tip(landmark) else return
  pen.save()
  if rise > 0 {
    floor = scene.camera.project(tip.ground, tip.height - F64(landmark.height - rise))
    pen.begin_path()
    pen.rect(0, 0, scene.size.x, floor.y.ceil())
    pen.clip()
  }

  draw_landmark(pen, scene, landmark)
  pen.restore()
}

fn draw_landmark(pen: Pen, scene: Scene, landmark: Landmark) {
  tip = scene.tip(landmark) else return
  figures.draw(pen, landmark, scene.figure_origin(landmark, tip), scene.figure_scale())
}
