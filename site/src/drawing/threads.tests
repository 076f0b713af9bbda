import ../rules/atlas { puzzles }
import ../rules/mountain { Mountain }
import ../rules/postcard { Sighting }
import ./scene { thread_for }

test "a line that comes down onto a layer's face has its × there, and not where it comes out" {
  puzzle = puzzles[2]
  mountain = Mountain(puzzle.layers).arranged(puzzle.answer.map(place => some(place)))
    else panic("the answer doesn't stand")
  thread = thread_for(Sighting { viewer: :pine, target: :red_hut, is_seen: false }, mountain)
    else panic("a landmark is loose")

  // The line falls from 205 to 172, and the Pasture's face is at 180.
  expect (clear_share(thread) - 25.0 / 33.0).abs() < 0.000001
}
