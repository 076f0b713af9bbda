import ./grid { origin, side, squared_distance }
import ./layer { Layer, yard_radius }
import ./mountain { Mountain }
import ./moves
import ./postcard { is_won }
import ./stacks { drawn_stack }
import ./survey { Rim, located }
import ./vector { Vector }

test "every mountain can be won, by putting each layer on a peg that a player can reach" {
  puzzle = puzzles[each(0..puzzles.size)]
  var mountain = Mountain(puzzle.layers)
  for index in 1..puzzle.layers.size {
    expect not is_won(mountain, puzzle.postcards)
    after = moves.cheapest(mountain, index, place => if place == puzzle.answer[index] {
      some(0.0)
    } else {
      none
    })

    mountain = after else panic("the answer doesn't stand")
  }

  expect is_won(mountain, puzzle.postcards)
}

test "piling the layers up in the middle uses them all, but never wins" {
  puzzle = puzzles[each(0..puzzles.size)]
  var mountain = Mountain(puzzle.layers)
  for index in 1..puzzle.layers.size {
    mountain = moves.stacked(mountain, index) else panic("there's no room")
  }

  expect not is_won(mountain, puzzle.postcards)

  // From there, one hint for each layer is enough.
  for _ in 1..puzzle.layers.size {
    if moves.hinted(mountain, puzzle.answer) is some(hint) { mountain = hint.1 }
  }

  expect is_won(mountain, puzzle.postcards)
}

// With the first test, this is what the claim on hints needs of an answer.
test "each answer lists every layer, after its support" {
  puzzle = puzzles[each(0..puzzles.size)]
  expect puzzle.answer.size == puzzle.layers.size and puzzle.answer[0] == valley_place
  for index in 1..puzzle.answer.size { expect puzzle.answer[index].support < index }
}

test "from any stack, hints end in a win, and never place a layer twice" (seed: u32) {
  puzzle = puzzles[seed % puzzles.size]
  var mountain = drawn_stack(puzzle, seed), last_placed = 0
  while not is_won(mountain, puzzle.postcards) {
    (index, after) = moves.hinted(mountain, puzzle.answer) else panic("there's no hint")
    expect index > last_placed and after.places[index] == puzzle.answer[index]
    last_placed = index
    mountain = after
  }
}

fn area(layer: Layer) -> Int {
  layer.outline.edges.sum(edge => side(origin, edge.from, edge.to))
}

test "layers go from large to small, and each landmark stands on just one" {
  puzzle = puzzles[each(0..puzzles.size)]
  expect puzzle.layers.map(area).reversed() == puzzle.layers.map(area).sorted()
  expect puzzle.lookouts().size == puzzle.layers.sum(layer => layer.buildings.size)
  for layer in puzzle.layers {
    expect layer.buildings.all(it => layer.outline.surrounds(it.at))
  }
}

// The stacking check only looks at the yards of the layer beneath. That's enough if none sticks
// out.
test "each building's yard lies wholly on its own layer" {
  for layer in puzzles[each(0..puzzles.size)].layers {
    rim = Rim(layer, valley_place.pose)
    for building in layer.buildings {
      expect rim.distance_to(located(building.at, valley_place.pose)) >= F64(yard_radius)
    }
  }
}

// Searches the places that the keys can take a layer to, nearest to its goal first.
fn can_key_to(start: Mountain, index: Int, goal: Place) -> Bool {
  arrows = [Vector(1.0, 0.0), Vector(0.0, 1.0), Vector(-1.0, 0.0), Vector(0.0, -1.0)]
  var open: List<Mountain> = [start], seen = Set<Place?>()
  while open.pop() is some(mountain) {
    if mountain.places[index] == goal { return true }
    if seen.has(mountain.places[index]) { continue }
    seen.add(mountain.places[index])
    open.append(arrows.filter_map(arrow => moves.slid(mountain, index, arrow)))
    open.append([-1, 1].filter_map(way => moves.turned(mountain, index, way)))
    if moves.hopped(mountain, index) is some(after) { open.push(after) }
    open.sort_by(it => remoteness(it.places[index] else panic("a key loosened it"), goal))
    open.reverse()
  }

  false
}

fn remoteness(place: Place, goal: Place) -> (Bool, Int, Int) {
  twist = moves.turns_between(place.pose.turn, goal.pose.turn)
  (place.support != goal.support, twist, squared_distance(place.pose.at, goal.pose.at))
}

test "every mountain can be won by the keys alone" {
  set_time_limit(120s)
  puzzle = puzzles[each(0..puzzles.size)]
  var mountain = Mountain(puzzle.layers)
  for index in 1..puzzle.layers.size {
    start = moves.stacked(mountain, index) else panic("there's no room")
    expect can_key_to(start, index, puzzle.answer[index])
    mountain = moves.moved(mountain, index, puzzle.answer[index]) else panic("it doesn't stand")
  }
}
