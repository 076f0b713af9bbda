// Paints the model.
//
// The camera looks down, so nothing can hide what's higher than itself. The picture is therefore
// painted one level at a time from the bottom, and from back to front within a level. Anything
// that's taller than a level is painted again in each one that it reaches.
import browser
import ../rules/layer { Landmark, layer_thickness }
import ../rules/vector { Vector }
import ./aim
import ./backdrop
import ./brush { Pen }
import ./camera { plinth_radius }
import ./figures
import ./piece { Piece }
import ./scene { Scene, Spot }
import ./slabs { Wall }
import ./threads { Strand }
import ./tint

// A storey is the part of a building from `rise` above its foot.
type Part = wall(Wall) | strand(Strand) | storey(landmark: Landmark, rise: Int)

pub fn draw(canvas: HTMLCanvasElement, scene: Scene) {
  pen = brush.fresh_pen(canvas, scene.size) else return
  backdrop.draw_horizon(pen, scene.size)
  backdrop.draw_plinth(pen, scene.camera, plinth_radius(scene.layers))
  highest = scene.pieces.map(piece => piece.level).max() else 0
  for level in 0..=highest + 2 { draw_level(pen, scene, level) }

  // A building that's behind the mountain shows through it faintly.
  pen.global_alpha = if scene.camera.can_hide_buildings() { 0.3 } else { 1.0 }
  var landmarks =
    Landmark.all.filter_map(it => (scene.camera.depth((try scene.tip(it)).ground), it))
  landmarks.sort_with((a, b) => a.0 > b.0)
  for (_, landmark) in landmarks { draw_landmark(pen, scene, landmark) }
  pen.global_alpha = 1
  draw_cloud(pen, scene)
  for piece in scene.pieces {
    if scene.is_pinned(piece.layer) { draw_pin(pen, scene, piece) }
  }

  for thread in scene.threads { threads.draw_trace(pen, scene, thread) }
  draw_knob(pen, scene)
}

// As on a real model, the cloud is held up by a wire.
fn draw_cloud(pen: Pen, scene: Scene) {
  foot = scene.camera.project(scene.cloud.ground, scene.cloud.height - F64(Landmark.cloud.height))
  slabs.patch(pen, scene.camera, foot, 42.0, "rgb(50 70 110 / 0.16)")
  brush.line(pen, [foot, scene.pixel(scene.cloud)], "#6f8ba3", 1.5)
  draw_landmark(pen, scene, :cloud)
}

fn draw_level(pen: Pen, scene: Scene, level: Int) {
  pieces = scene.pieces.filter(piece => piece.level == level)
  for piece in pieces {
    slabs.draw_shadow(pen, scene.camera, scene.layers[piece.layer], piece)
  }

  var parts = parts_in(scene, level)
  parts.sort_with((a, b) => a.0 > b.0)
  for (_, part) in parts {
    match part {
      :wall(wall) => wall.draw(pen, scene.camera)
      :strand(strand) => strand.draw(pen, scene)
      :storey(landmark, rise) => draw_storey(pen, scene, landmark, rise)
    }
  }

  for piece in pieces {
    layer = scene.layers[piece.layer]
    slabs.draw_face(pen, scene.camera, layer, piece, tint.of_layer(piece.layer, scene.layers.size))
    if scene.selected == piece.layer { slabs.draw_highlight(pen, scene.camera, layer, piece) }
  }
}

// Each part comes with its depth.
fn parts_in(scene: Scene, level: Int) -> List<(F64, Part)> {
  camera = scene.camera
  var parts = List<(F64, Part)>()
  for piece in scene.pieces {
    layer = scene.layers[piece.layer]
    if piece.level == level {
      color = tint.of_layer(piece.layer, scene.layers.size)
      for wall in slabs.facing_walls(camera, layer, piece, color) {
        parts.push((camera.depth(wall.from.toward(wall.to, 0.5)), :wall(wall)))
      }
    }

    rise = (level - piece.level - 1) * layer_thickness
    for building in layer.buildings {
      if not 0 <= rise < building.landmark.height { continue }
      parts.push((camera.depth(piece.ground(building.at)), :storey(building.landmark, rise)))
    }
  }

  for strand in scene.threads.flat_map(thread => threads.strands(scene, thread)) {
    height = max(strand.from.height, strand.to.height)
    if (height / F64(layer_thickness)).floor() != F64(level) { continue }
    parts.push((camera.depth(strand.from.ground), :strand(strand)))
  }

  parts
}

fn draw_storey(pen: Pen, scene: Scene, landmark: Landmark, rise: Int) {
  tip = scene.tip(landmark) else return
  pen.save()
  if rise > 0 {
    floor = scene.camera.project(tip.ground, tip.height - F64(landmark.height - rise))
    pen.begin_path()
    pen.rect(0, 0, scene.size.x, floor.y.ceil())
    pen.clip()
  }

  draw_landmark(pen, scene, landmark)
  pen.restore()
}

fn draw_landmark(pen: Pen, scene: Scene, landmark: Landmark) {
  tip = scene.tip(landmark) else return
  figures.draw(pen, landmark, scene.figure_origin(landmark, tip), scene.figure_scale())
}

// A thumbtack, which is stuck in the rim.
fn draw_pin(pen: Pen, scene: Scene, piece: Piece) {
  point = slabs.front(scene.camera, scene.layers[piece.layer], piece)
  pen.save()
  pen.translate(point.x, point.y)
  pen.scale(scene.camera.mark_scale(), scene.camera.mark_scale())
  pen.rotate(0.35)
  needle = [Vector(0.0, 4.0), Vector(0.0, -6.0)]
  brush.line(pen, needle, brush.paper, 5.0)
  half = [Vector(8.0, -5.0), Vector(4.0, -11.0), Vector(4.0, -17.0), Vector(7.0, -22.0)]
  brush.polygon(pen, half + half.reversed().map(it => Vector(-it.x, it.y)), brush.ink)
  brush.edge(pen, brush.paper, 1.6)
  brush.line(pen, needle, brush.ink, 2.0)
  pen.restore()
}

// A round handle with a curled arrow on it. It takes a press over the same area at any size.
fn draw_knob(pen: Pen, scene: Scene) {
  piece = scene.piece(scene.selected else return) else return
  if scene.is_pinned(piece.layer) { return }
  knob = aim.knob_pixel(scene.camera, scene.layers[piece.layer], piece)
  pen.save()
  pen.translate(knob.x, knob.y)
  pen.scale(scene.camera.mark_scale(), scene.camera.mark_scale())
  brush.oval(pen, Vector(0.0, 0.0), aim.knob_radius, aim.knob_radius, brush.accent)
  brush.edge(pen, brush.paper, 2.0)
  pen.begin_path()
  pen.arc(0, 0, 6, 0.5, 5.7)
  brush.edge(pen, brush.paper, 1.8)
  barb = [Vector(6.0, -6.5), Vector(6.0, -2.0), Vector(1.5, -2.0)]
  brush.line(pen, barb, brush.paper, 1.8)
  pen.restore()
}
