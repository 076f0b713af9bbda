// What README.md asks of each far mountain, for the tests here and in slow/.
import ../rules/atlas { area }
import ../rules/layer { yard_radius }
import ../rules/mountain { valley_place }
import ../rules/postcard { is_won }
import ../rules/puzzle { Puzzle }
import ../rules/routes { can_be_dragged, can_be_keyed }
import ../rules/stacks { drawn_stack, even_stack, full_stacks }
import ../rules/survey { Rim, located }
import ./charts { puzzle_at }
import ./mail { expect_fair }
import ./ranges { Far, FarSize, last_number }
import ./scout { piled_up }

pub fn drawn_far(seed: u32) -> Puzzle {
  puzzle_at(Far { size: FarSize.all[seed % 3], number: 1 + Int(seed) / 3 % last_number })
}

// The cloud's rule and the claims on stacking rely on the order of the layers and on the yards.
pub fn expect_well_made(size: FarSize, puzzle: Puzzle) {
  (layers, loose) = (puzzle.layers, puzzle.layers.size - 1)
  expect match size {
    :hill => loose == 3 and puzzle.postcards.size == 2
    :fell => 4 <= loose <= 5 and puzzle.postcards.size == 3
    :peak => loose == 6 and puzzle.postcards.size == 3
  }

  expect_fair(puzzle.postcards, puzzle.lookouts())
  expect Set.of(layers.map(layer => layer.name)).size == layers.size
  expect layers.map(area).reversed() == layers.map(area).sorted()
  expect puzzle.lookouts().size == layers.sum(layer => layer.buildings.size)
  for layer in layers {
    rim = Rim(layer, valley_place.pose)
    for door in layer.buildings.map(it => located(it.at, valley_place.pose)) {
      expect rim.holds(door) and rim.distance_to(door) >= F64(yard_radius)
    }
  }
}

pub fn expect_playable(puzzle: Puzzle) {
  expect can_be_dragged(puzzle) and can_be_keyed(puzzle)
  expect piled_up(puzzle) is some(pile) and not is_won(pile, puzzle.postcards)
}

// Counts wins among `count` full stacks of each of the first 30 mountains. These stacks have other
// seeds than the scout's, and the true outlines.
pub fn lucky_wins(size: FarSize, is_even: Bool, count: Int) -> Int {
  var wins = 0
  for number in 1..=30 {
    puzzle = puzzle_at(Far { size, number })
    stacks = full_stacks(count, step => {
      seed = u32(number) * 100_000 + step
      if is_even { even_stack(puzzle, seed) } else { drawn_stack(puzzle, seed) }
    })

    expect stacks.size == count
    wins += stacks.count(stack => is_won(stack, puzzle.postcards))
  }

  wins
}

pub fn is_rare_enough(size: FarSize, wins: Int, stacks: Int) -> Bool {
  wins * (if size == :hill { 20 } else { 50 }) <= stacks
}
