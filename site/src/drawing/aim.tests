import ../rules/atlas { puzzles }

test "each place in an answer is reached by a drop, a swivel and a slide" {
  puzzle = puzzles[each(0..puzzles.size)]
  camera = Camera.framing(puzzle.layers, Vector(776.0, 670.0), 0.0, side_pitch)
  var mountain = Mountain(puzzle.layers)
  for index in 1..puzzle.layers.size {
    goal = puzzle.answer[index]
    target = pivot_pixel(camera, goal)
    mountain = landing(camera, mountain, index, target) else panic("it doesn't land")
    expect mountain.places[index]?.support == goal.support
    mountain = moves.turned_to(mountain, index, goal.pose.turn) else panic("it doesn't turn")
    mountain = landing(camera, mountain, index, target) else panic("it doesn't slide")
    expect mountain.places[index] == goal
  }
}
