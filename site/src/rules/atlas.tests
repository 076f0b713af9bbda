import ./grid { origin, side }
import ./hints
import ./layer { Layer, yard_radius }
import ./mountain { Mountain }
import ./moves
import ./postcard { is_won }
import ./routes { can_be_keyed }
import ./stacks { drawn_stack }
import ./survey { Rim, located }

test "every mountain can be won, by putting each layer on a peg that a player can reach" {
  puzzle = puzzles[each(0..puzzles.size)]
  var mountain = Mountain(puzzle.layers)
  for index in 1..puzzle.layers.size {
    expect not is_won(mountain, puzzle.postcards)
    after = moves.cheapest(mountain, index, place => if place == puzzle.answer[index] {
      some(0.0)
    } else {
      none
    })

    mountain = after else panic("the answer doesn't stand")
  }

  expect is_won(mountain, puzzle.postcards)
}

test "piling the layers up in the middle uses them all, but never wins" {
  puzzle = puzzles[each(0..puzzles.size)]
  var mountain = Mountain(puzzle.layers)
  for index in 1..puzzle.layers.size {
    mountain = moves.stacked(mountain, index) else panic("there's no room")
  }

  expect not is_won(mountain, puzzle.postcards)

  // From there, one hint for each layer is enough.
  for _ in 1..puzzle.layers.size {
    if hints.hinted(mountain, puzzle.answer) is some(hint) { mountain = hint.1 }
  }

  expect is_won(mountain, puzzle.postcards)
}

// With the first test, this is what the claim on hints needs of an answer.
test "each answer lists every layer, after its support" {
  puzzle = puzzles[each(0..puzzles.size)]
  expect puzzle.answer.size == puzzle.layers.size and puzzle.answer[0] == valley_place
  for index in 1..puzzle.answer.size { expect puzzle.answer[index].support < index }
}

test "from any stack, hints end in a win, and never place a layer twice" (seed: u32) {
  puzzle = puzzles[seed % puzzles.size]
  var mountain = drawn_stack(puzzle, seed), last_placed = 0
  while not is_won(mountain, puzzle.postcards) {
    (index, after) = hints.hinted(mountain, puzzle.answer) else panic("there's no hint")
    expect index > last_placed and after.places[index] == puzzle.answer[index]
    last_placed = index
    mountain = after
  }
}

pub fn area(layer: Layer) -> Int {
  layer.outline.edges.sum(edge => side(origin, edge.from, edge.to))
}

test "layers go from large to small, and each landmark stands on just one" {
  puzzle = puzzles[each(0..puzzles.size)]
  expect puzzle.layers.map(area).reversed() == puzzle.layers.map(area).sorted()
  expect puzzle.lookouts().size == puzzle.layers.sum(layer => layer.buildings.size)
  for layer in puzzle.layers {
    expect layer.buildings.all(it => layer.outline.surrounds(it.at))
  }
}

// The stacking check only looks at the yards of the layer beneath. That's enough if none sticks
// out.
test "each building's yard lies wholly on its own layer" {
  for layer in puzzles[each(0..puzzles.size)].layers {
    rim = Rim(layer, valley_place.pose)
    for building in layer.buildings {
      expect rim.distance_to(located(building.at, valley_place.pose)) >= F64(yard_radius)
    }
  }
}

test "every mountain can be won by the keys alone" {
  set_time_limit(120s)
  expect can_be_keyed(puzzles[each(0..puzzles.size)])
}
