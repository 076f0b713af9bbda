// Hints with nothing pinned. Those with pins are in board.tests.
import ./atlas { puzzles, two_sisters }
import ./moves { pile_on, seat }
import ./samples { built, on_ridge, on_valley, ridge }
import ./stacks { drawn_stack }
import ./survey { Rim, hair }

test "a hint clears what's in its way" {
  answer = [valley_place, on_valley(0, 0), on_ridge(0, 0)]
  expect hinted(built(none, on_valley(0, 0)), answer) == some((ridge, built(on_valley(0, 0), none)))
  expect hinted(built(on_valley(0, 0), on_ridge(0, 0)), answer) is none
}

test "a hint leaves a layer that isn't in its way" {
  // The Big sister is loose, and the Little sister stands on her ground.
  puzzle = two_sisters
  saddle = Mountain(puzzle.layers).arranged([valley_place, puzzle.answer[1], none, none, none])
    else panic("the Saddle doesn't stand")
  crowded = moved(saddle, 3, puzzle.answer[2]) else panic("the Little sister doesn't fit")
  before = moved(crowded, 4, puzzle.answer[3]) else panic("the Bonnet doesn't fit")
  (_, after) = hinted(before, puzzle.answer) else panic("there's no hint")
  expect after.places[2..] == [puzzle.answer[2], none, puzzle.answer[3]]
}

fn is_in_way(mountain: Mountain, other: Int, index: Int, goal: Place) -> Bool {
  there = mountain.places[other] else return false
  (own, theirs) = (Rim(mountain.layers[index], goal.pose), Rim(mountain.layers[other], there.pose))
  there.level == goal.level
    and not pile_on(mountain, index).has(other)
    and (own.touches(theirs) or own.holds(theirs.corners[0]) or theirs.holds(own.corners[0]))
}

test "on any stack, a hint carries its pile, and takes off just what's in its way" (seed: u32) {
  puzzle = puzzles[seed % puzzles.size]
  var before = drawn_stack(puzzle, seed)
  while hinted(before, puzzle.answer) is some((index, after)) {
    pile = pile_on(before, index)
    var cleared = List<Int>()
    for other in 1..before.places.size {
      if not is_in_way(before, other, index, puzzle.answer[index]) { continue }
      cleared.append(pile_on(before, other))
    }

    for other, was in before.places {
      if pile.has(other) {
        expect after.places[other] is not none
        expect other == index
          or (seat(after, index, other) - seat(before, index, other)).length() < hair
      } else {
        expect after.places[other] == if cleared.has(other) { none } else { was }
      }
    }

    before = after
  }
}
