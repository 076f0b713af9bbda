import math { tau }
import random
import ../far/audit { drawn_far }
import ../rules/atlas { puzzles }
import ../rules/layer { Landmark }
import ../rules/mountain { Mountain }
import ../rules/puzzle { Puzzle }
import ../rules/stacks { drawn_stack }
import ./piece { pieces_of }
import ./scene { Scene, Spot }
import ./slabs
import ./summits { cloud_crest, highest_reach, roof_crest }

// The picture on a laptop, with and without a view open, on two phones, and in two odd windows.
const sizes = [
  Vector(775.0, 418.0),
  Vector(775.0, 666.0),
  Vector(366.0, 342.0),
  Vector(351.0, 194.0),
  Vector(1900.0, 230.0),
  Vector(296.0, 900.0),
]

test "the picture has room for the highest that any stack can reach, and no more" {
  puzzle = puzzles[each(0..puzzles.size)]
  reach = highest_reach(puzzle.layers)
  expect puzzle.headroom == reach.ceil().to_int_clamped()
  for size in sizes {
    camera = Camera.framing(puzzle.layers, puzzle.headroom, size, 0.0, side_pitch)
    top = camera.middle.y - reach * camera.scale
    bottom = camera.project(Vector(0.0, -plinth_radius(puzzle.layers)), -32.0).y
    expect top > 0.0 and bottom < size.y

    // The model is as large as there's room for, either across or down.
    width = 2.0 * plinth_radius(puzzle.layers) * camera.scale
    expect width > 0.939 * size.x or bottom - top > 0.955 * size.y
  }
}

// Two opposite corners of the box round a landmark's picture, measured from its tip.
fn box_of(landmark: Landmark) -> List<Vector> {
  if landmark == :cloud { return [Vector(-61.1, -cloud_crest), Vector(61.1, 23.1)] }
  [Vector(-37.9, -roof_crest), Vector(37.9, F64(landmark.height) + 2.9)]
}

// The corners of every layer, and of the box round every landmark.
fn extremes(mountain: Mountain, size: Vector, camera: Camera) -> List<Vector> {
  scene = Scene {
    size,
    camera,
    layers: mountain.layers,
    headroom: 0,  // This only matters to a scene that's eased.
    pieces: pieces_of(mountain),
    cloud: Spot(mountain.cloud()),
    threads: [],
    selected: none,
  }

  var pixels = List<Vector>()
  for piece in scene.pieces {
    for height in [piece.top, piece.top - F64(layer_thickness)] {
      pixels.append(slabs.rim(camera, scene.layers[piece.layer], piece, height))
    }
  }

  for landmark in Landmark.all {
    tip = scene.figure_origin(landmark, scene.tip(landmark) else continue)
    pixels.append(box_of(landmark).map(corner => tip + corner * scene.figure_scale()))
  }

  pixels
}

fn check_picture(puzzle: Puzzle, seed: u32) {
  mountain = drawn_stack(puzzle, seed)
  var rng = random.new(seed)
  for size in sizes {
    for tilt in [0.0, rng.float(), 1.0] {
      pitch = side_pitch + tilt * (overhead_pitch - side_pitch)
      for step in 0..12 {
        camera = Camera.framing(
          puzzle.layers,
          puzzle.headroom,
          size,
          tau * (F64(step) + rng.float()) / 12.0,
          pitch,
        )
        for pixel in extremes(mountain, size, camera) {
          expect 0.0 < pixel.x < size.x and 0.0 < pixel.y < size.y
        }
      }
    }
  }
}

test "any stack is inside the picture, from any side, from above and on the way there" (seed: u32) {
  check_picture(puzzles[seed % puzzles.size], seed)
}

test "so is any stack of a far mountain" (seed: u32) { check_picture(drawn_far(seed), seed) }

test "a far mountain has room for the highest that any stack can reach" {
  set_time_limit(120s)
  puzzle = drawn_far(u32(each(0..9)))
  expect F64(puzzle.headroom) >= highest_reach(puzzle.layers)
}
