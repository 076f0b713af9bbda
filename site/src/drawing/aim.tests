import math { tau }
import random
import ../far/audit { drawn_far }
import ../rules/atlas { old_king, puzzles }
import ../rules/layer { layer_thickness }
import ../rules/puzzle { Puzzle }
import ../rules/routes { can_be_dragged }
import ../rules/samples { built, knoll, on_valley }
import ../rules/stacks { answer_of, drawn_stack }
import ../rules/survey { Rim }
import ./camera { overhead_pitch }
import ./scene { Spot }

const canvas_size = Vector(776.0, 670.0)

test "each place in an answer is reached by a drop, a swivel and a slide" {
  expect can_be_dragged(puzzles[each(0..puzzles.size)])
}

test "a press on a layer's face doesn't find the wall that it hides" {
  mountain = built(on_valley(0, 0), on_valley(0, -120))
  camera = Camera.framing(mountain.layers, 0, canvas_size, 0.0, side_pitch)
  expect held_at(camera, mountain, pivot_pixel(camera, on_valley(0, -120))) == knoll
}

test "a press on a hut doesn't find the tower that's behind it" {
  puzzle = old_king
  mountain = answer_of(puzzle)
  camera = Camera.framing(puzzle.layers, puzzle.headroom, canvas_size, tau * 3.0 / 8.0, side_pitch)
  tip = mountain.tip(:red_hut) else panic("the hut is loose")
  middle = camera.project(Vector.from_grid(tip.at), F64(tip.height) - 26.0)
  expect building_at(camera, mountain, middle)?.0 == Landmark.red_hut
}

// Whether the way from a spot to the camera keeps well clear of every layer.
fn is_in_open(camera: Camera, mountain: Mountain, spot: Spot) -> Bool {
  pixel = camera.project(spot.ground, spot.height)
  for index, entry in mountain.places {
    place = entry else continue
    rim = Rim(mountain.layers[index], place.pose)
    if F64(place.top()) <= spot.height { continue }
    for drop in 0..=layer_thickness by 5 {
      ground = camera.ground_at(pixel, max(spot.height, F64(place.top() - drop)))
      if rim.holds(ground) or rim.distance_to(ground) < 8.0 { return false }
    }
  }

  true
}

// A building's picture is as tall from overhead as from the side, and is centered on its middle.
data Figure { landmark: Landmark, layer: Int, middle: Spot, half_height: F64 }

fn figures_on(mountain: Mountain) -> List<Figure> {
  var figures = List<Figure>()
  for layer in 0..mountain.layers.size {
    for building in mountain.layers[layer].buildings {
      tip = Spot(mountain.tip(building.landmark) else continue)
      half_height = F64(building.landmark.height) / 2.0
      middle = Spot { ..tip, height: tip.height - half_height }
      figures.push(Figure { landmark: building.landmark, layer, middle, half_height })
    }
  }

  figures
}

fn Figure.pixel(self, camera: Camera, rise: F64) -> Vector {
  camera.project(@middle.ground, @middle.height)
    - Vector(0.0, rise * rise_at(side_pitch) * camera.scale)
}

fn Figure.covers(self, camera: Camera, pixel: Vector) -> Bool {
  (top, foot) = (@pixel(camera, @half_height + 1.0), @pixel(camera, -@half_height - 1.0))
  (pixel.x - top.x).abs() < 40.0 * camera.scale and top.y < pixel.y < foot.y
}

fn Figure.is_nearer(self, camera: Camera, ground: Vector) -> Bool {
  camera.depth(@middle.ground) < camera.depth(ground) + 1.0
}

fn drawn_camera(puzzle: Puzzle, edit rng: random.Rng) -> Camera {
  pitch = if rng.below(4) == 0 { overhead_pitch } else { side_pitch }
  Camera.framing(puzzle.layers, puzzle.headroom, canvas_size, tau * rng.float(), pitch)
}

test "on any stack, a press on a face that's in plain sight takes that layer" (seed: u32) {
  puzzle = puzzles[seed % puzzles.size]
  mountain = drawn_stack(puzzle, seed)
  var rng = random.new(seed)
  (camera, figures) = (drawn_camera(puzzle, edit rng), figures_on(mountain))
  for index, entry in mountain.places {
    place = entry else continue
    (rim, height) = (Rim(mountain.layers[index], place.pose), F64(place.top()))

    // The likeliest mistakes are near the rim, and in line with a building.
    var pixels = figures.map(figure => figure.pixel(camera, 0.0))
    for corner in 0..rim.corners.size by 12 {
      edge = camera.project(rim.corners[corner], height)
      pixels.push(edge.toward(pivot_pixel(camera, place), 0.5 * rng.float()))
    }

    for pixel in pixels {
      ground = camera.ground_at(pixel, height)
      if not rim.holds(ground) or rim.distance_to(ground) < 2.0 { continue }
      is_covered = figures.any(it => {
        it.covers(camera, pixel)
          and (camera.pitch == overhead_pitch or it.is_nearer(camera, ground))
      })

      if is_covered or not is_in_open(camera, mountain, Spot { ground, height }) { continue }
      expect held_at(camera, mountain, pixel) == index
    }
  }
}

test "on any stack, a press on a building that's in plain sight finds it" (seed: u32) {
  puzzle = puzzles[seed % puzzles.size]
  mountain = drawn_stack(puzzle, seed)
  var rng = random.new(seed)
  figures = figures_on(mountain)
  for _ in 0..4 {
    camera = drawn_camera(puzzle, edit rng)
    for figure in figures {
      rise = figure.half_height * (1.8 * rng.float() - 0.9)
      spot = Spot { ..figure.middle, height: figure.middle.height + rise }
      pixel = figure.pixel(camera, rise)
      is_covered = figures.any(it => {
        it != figure and it.covers(camera, pixel) and it.is_nearer(camera, spot.ground)
      })

      if is_covered or not is_in_open(camera, mountain, spot) { continue }
      expect building_at(camera, mountain, pixel)?.0 == figure.landmark
      expect held_at(camera, mountain, pixel) == figure.layer
    }
  }
}

test "on any stack, a layer never lands lower while its middle is over its support" (
  seed: u32,
  is_far: Bool,
) {
  puzzle = if is_far { drawn_far(seed) } else { puzzles[seed % puzzles.size] }
  mountain = drawn_stack(puzzle, seed)
  var rng = random.new(seed)
  camera = drawn_camera(puzzle, edit rng)
  for index, entry in mountain.places {
    was = entry else continue
    beneath = mountain.places[was.support] else panic("the layer floats")
    if was.level < 2 { continue }

    // The middle is either straight above a spot on the support, or else drawn right on it.
    rim = Rim(mountain.layers[was.support], beneath.pose)
    corner = rim.corners[rng.below(rim.corners.size)]
    spot = corner.toward(Vector.from_grid(was.pose.at), rng.float())
    if not rim.holds(spot) or rim.distance_to(spot) < 2.0 { continue }
    pixel = camera.project(spot, F64(if rng.below(2) == 0 { was.top() } else { beneath.top() }))
    after = landing(camera, mountain, index, pixel) else continue
    expect after.places[index] is some(now) and now.level >= was.level
  }
}
