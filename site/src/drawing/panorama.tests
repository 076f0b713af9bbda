import ../far/audit { drawn_far }
import ../rules/atlas { puzzles }
import ../rules/puzzle { Puzzle }
import ../rules/stacks { answer_of, drawn_stack }

test "a landmark is drawn above the skyline just when the rules say that it's seen" {
  puzzle = puzzles[each(0..puzzles.size)]
  mountain = answer_of(puzzle)
  for viewer in puzzle.lookouts() {
    panorama = seen_from(mountain, viewer) else panic("the viewer is loose")
    for sight in panorama.sights {
      expect sight.is_seen == (sight.upright.top >= panorama.ridge_before(sight.upright))
    }
  }
}

// A cliff's top is drawn as a chord, which strays from its true curve by up to this angle. That's
// an eighth of the square of `widest_cliff`, times the curve's bend, and is under a tenth of a
// pixel.
const chord_error = 0.00025

fn check_skylines(puzzle: Puzzle, seed: u32) {
  mountain = drawn_stack(puzzle, seed)
  standing = Landmark.all.filter(landmark => mountain.tip(landmark) is not none)
  for viewer in puzzle.lookouts() {
    expect (seen_from(mountain, viewer) is not none) == standing.has(viewer)
    panorama = seen_from(mountain, viewer) else continue
    expect Set.of(panorama.sights.map(sight => sight.landmark))
      == Set.of(standing.filter(landmark => landmark != viewer))

    for sight in panorama.sights {
      rise = sight.upright.top - panorama.ridge_before(sight.upright)
      expect if sight.is_seen { rise > -chord_error } else { rise < chord_error }
    }
  }
}

test "on any stack, a landmark is above the skyline just when it's seen" (seed: u32) {
  check_skylines(puzzles[seed % puzzles.size], seed)
}

test "on a far mountain too, a landmark is above the skyline just when it's seen" (seed: u32) {
  check_skylines(drawn_far(seed), seed)
}
