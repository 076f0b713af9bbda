// Stacks of the real mountains, drawn at random, for tests that shouldn't only see the answers.
import random
import ./atlas { puzzles }
import ./grid { Point, Pose }
import ./mountain { Mountain, Place, is_sound }
import ./moves { peg_spacing }
import ./puzzle { Puzzle }

// A place on some stacked layer, up to eight pegs from its pivot. Nothing need fit there.
pub fn drawn_place(mountain: Mountain, edit rng: random.Rng) -> Place {
  slabs = mountain.slabs()
  support = slabs[max(rng.below(slabs.size), rng.below(slabs.size))].layer
  beneath = mountain.places[support] else panic("a slab is never loose")
  pegs = 1 + rng.below(if support == 0 { 12 } else { 8 })
  step = Point(
    (rng.below(2 * pegs + 1) - pegs) * peg_spacing,
    (rng.below(2 * pegs + 1) - pegs) * peg_spacing,
  )
  pose = Pose { at: beneath.pose.at.plus(step), turn: rng.below(6) }
  Place { support, level: beneath.level + 1, pose }
}

// Most layers go on from large to small, as a player would stack them. Some go on late, and a few
// are left loose.
pub fn drawn_stack(puzzle: Puzzle, seed: u32) -> Mountain {
  var rng = random.new(seed), mountain = Mountain(puzzle.layers)
  for _ in 0..2 {
    for index in 1..puzzle.layers.size {
      if mountain.places[index] is not none or rng.below(10) == 0 { continue }
      var places = copy mountain.places
      for _ in 0..1000 {
        places[index] = drawn_place(mountain, edit rng)
        if not is_sound(puzzle.layers, places, index) { continue }
        mountain = mountain.arranged(places) else panic("a layer that fits unsettled another")
        break
      }
    }
  }

  mountain
}

fn has_twin_peaks(mountain: Mountain) -> Bool {
  tops = mountain.slabs().map(slab => slab.top)
  Set.of(tops).size < tops.size
}

test "drawn stacks are whole and unfinished, tall and side by side" {
  puzzle = puzzles[each(1..puzzles.size)]
  stacks = List.filled_by(40, seed => drawn_stack(puzzle, u32(seed)))
  expect stacks.count(stack => stack.loose_count() == 0) >= 10
  expect stacks.any(stack => stack.loose_count() > 0)
  expect stacks.any(stack => stack.places.any(place => place?.level == 3))
  expect stacks.any(has_twin_peaks)
}
