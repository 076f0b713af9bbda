import ../rules/atlas { puzzles }
import ../rules/stacks { drawn_stack }
import ./piece { pieces_of }

test "on any stack, each landmark is drawn where its sight lines are judged from" (seed: u32) {
  puzzle = puzzles[seed % puzzles.size]
  mountain = drawn_stack(puzzle, seed)
  size = Vector(800.0, 600.0)
  scene = Scene {
    size,
    camera: Camera.framing(puzzle.layers, puzzle.headroom, size, 0.0, side_pitch),
    layers: mountain.layers,
    headroom: puzzle.headroom,
    pieces: pieces_of(mountain),
    cloud: Spot(mountain.cloud()),
    threads: [],
    selected: none,
  }

  for landmark in Landmark.all {
    expect (scene.tip(landmark) is none) == (mountain.tip(landmark) is none)
    drawn = scene.tip(landmark) else continue
    judged = Spot(mountain.tip(landmark) else continue)
    expect (drawn.ground - judged.ground).length() < 0.000001 and drawn.height == judged.height
  }
}
