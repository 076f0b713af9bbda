import ../far/audit { drawn_far }
import ../rules/atlas { puzzles }
import ../rules/stacks { drawn_stack }
import ../rules/survey { Rim }
import ./camera { overhead_pitch, side_pitch }

test "from any side, a pin is on the near rim of its own layer" (seed: u32, is_far: Bool, yaw: i8) {
  puzzle = if is_far { drawn_far(seed) } else { puzzles[seed % puzzles.size] }
  pitch = if seed % 3 == 0 { overhead_pitch } else { side_pitch }
  camera = Camera.framing(puzzle.layers, puzzle.headroom, Vector(800.0, 600.0), F64(yaw), pitch)
  for index, entry in drawn_stack(puzzle, seed).places {
    place = entry else continue
    (layer, piece) = (puzzle.layers[index], Piece(index, place))
    ground = camera.ground_at(front(camera, layer, piece), piece.top)
    expect Rim(layer, place.pose).distance_to(ground) < 0.001
    expect camera.depth(ground) < camera.depth(piece.at)
  }
}
