// The small pictures on the page's buttons.
import browser
import ../rules/layer { Landmark, Layer, layer_thickness }
import ../rules/mountain { Mountain, valley_place }
import ../rules/puzzle { Puzzle }
import ../rules/vector { Vector }
import ./brush
import ./camera { Camera, reach_of, side_pitch }
import ./figures
import ./model
import ./piece { Piece, pieces_of }
import ./scene { Scene, Spot }
import ./slabs
import ./tint

const layer_size = Vector(104.0, 64.0)
const portrait_size = Vector(180.0, 120.0)
const stamp_size = Vector(44.0, 52.0)

pub fn draw_layer(canvas: HTMLCanvasElement, layers: [Layer], index: Int) {
  pen = brush.fresh_pen(canvas, layer_size) else return
  (layer, color) = (layers[index], tint.of_layer(index, layers.size))

  // Small layers are enlarged, but not so much that they look as big as the others.
  scale = 50.0 / (0.7 * reach_of(layer) + 0.3 * reach_of(layers[1]) + 50.0)
  camera = Camera { yaw: 0.0, pitch: side_pitch, middle: Vector(52.0, 42.0), scale }
  piece = Piece(index, valley_place)
  for wall in slabs.facing_walls(camera, layer, piece, color) { wall.draw(pen, camera) }
  slabs.draw_face(pen, camera, layer, piece, color)
  for building in layer.buildings {
    foot = camera.project(piece.ground(building.at), piece.top)
    figures.draw(
      pen,
      building.landmark,
      foot - Vector(0.0, F64(building.landmark.height) * 0.18),
      0.18,
    )
  }
}

pub fn draw_stamp(canvas: HTMLCanvasElement, landmark: Landmark) {
  pen = brush.fresh_pen(canvas, stamp_size) else return
  brush.oval(pen, Vector(22.0, 56.0), 38.0, 17.0, "#7ea874")
  scale = min(0.52, 40.0 / F64(landmark.height))
  figures.draw(pen, landmark, Vector(22.0, 44.0 - F64(landmark.height) * scale), scale)
}

// The finished mountain is shown from an odd side and without its buildings, to give little away.
pub fn draw_portrait(canvas: HTMLCanvasElement, puzzle: Puzzle) {
  layers = puzzle.layers.map(layer => Layer { ..layer, buildings: [] })
  pieces = List.filled_by(layers.size, index => Piece(index, puzzle.answer[index]))
  summit = pieces[pieces.size - 1]
  headroom = 0  // A portrait needs no room for any stack but this one.
  model.draw(canvas, Scene {
    size: portrait_size,
    camera: Camera.framing(layers, headroom, portrait_size, 2.5, side_pitch),
    layers: Frozen.of(layers),
    headroom,
    cloud: Spot { ground: summit.at, height: summit.top + F64(Landmark.cloud.height) },
    pieces,
    threads: [],
    selected: none,
  })
}
