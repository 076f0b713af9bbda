import math { tau }
import ../rules/atlas { puzzles }
import ../rules/samples { built, knoll, on_valley }

const canvas_size = Vector(776.0, 670.0)

test "each place in an answer is reached by a drop, a swivel and a slide" {
  puzzle = puzzles[each(0..puzzles.size)]
  camera = Camera.framing(puzzle.layers, canvas_size, 0.0, side_pitch)
  var mountain = Mountain(puzzle.layers)
  for index in 1..puzzle.layers.size {
    goal = puzzle.answer[index]
    target = pivot_pixel(camera, goal)
    mountain = landing(camera, mountain, index, target) else panic("it doesn't land")
    expect mountain.places[index]?.support == goal.support
    mountain = moves.turned_to(mountain, index, goal.pose.turn) else panic("it doesn't turn")
    mountain = landing(camera, mountain, index, target) else panic("it doesn't slide")
    expect mountain.places[index] == goal
  }
}

test "a press on a layer's face doesn't find the wall that it hides" {
  mountain = built(on_valley(0, 0), on_valley(0, -120))
  camera = Camera.framing(mountain.layers, canvas_size, 0.0, side_pitch)
  expect layer_at(camera, mountain, pivot_pixel(camera, on_valley(0, -120))) == knoll
}

test "a press on a hut doesn't find the tower that's behind it" {
  puzzle = puzzles[7]
  mountain = Mountain(puzzle.layers).arranged(puzzle.answer.map(place => some(place)))
    else panic("the answer doesn't stand")
  camera = Camera.framing(puzzle.layers, canvas_size, tau * 3.0 / 8.0, side_pitch)
  tip = mountain.tip(:red_hut) else panic("the hut is loose")
  middle = camera.project(Vector.from_grid(tip.at), F64(tip.height) - 26.0)
  expect building_at(camera, mountain, middle)?.0 == Landmark.red_hut
}
