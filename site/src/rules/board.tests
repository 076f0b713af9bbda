import random
import ../far/audit { drawn_far }
import ./atlas { puzzles }
import ./mountain { valley_place }
import ./postcard { is_won }
import ./puzzle { Puzzle }
import ./samples { built, knoll, on_ridge, on_valley, ridge }
import ./stacks { drawn_stack, even_stack }

// The knoll is on the ridge.
fn piled(pinned: [Int]) -> Board {
  Board(built(on_valley(0, 0), on_ridge(-80, 0)), index => pinned.has(index))
}

test "a pin goes in and comes out, and nothing else changes" {
  expect piled([]).toggled(knoll) == piled([knoll])
  expect piled([ridge, knoll]).toggled(knoll) == piled([ridge])
}

test "neither a loose layer nor the valley floor holds a pin" {
  expect Board(built(on_valley(0, 0), none), _ => true).pins == [false, true, false]
}

test "a pin holds its own layer and those under it, but none above it or beside it" {
  expect piled([knoll]).holder(knoll) == knoll and piled([knoll]).holder(ridge) == knoll
  expect piled([ridge, knoll]).holder(ridge) == ridge
  expect piled([ridge]).holder(knoll) is none
  beside = Board(built(on_valley(0, 0), on_valley(0, 200)), index => index == knoll)
  expect beside.holder(ridge) is none
}

test "a stack is refused if a pinned layer has been moved, carried or taken off" {
  before = piled([]).mountain
  after = each(
    moves.moved(before, ridge, on_valley(40, 0)),
    moves.turned(before, ridge, 1),
    moves.taken_off(before, ridge),
  ) else panic("the ridge doesn't move")

  expect piled([ridge]).restacked(after) is none and piled([knoll]).restacked(after) is none
  expect piled([]).restacked(after)?.mountain == after
}

test "a layer moves about on a pinned one, which keeps its pin" {
  after = built(on_valley(0, 0), each(on_ridge(0, 0), none))
  expect piled([ridge]).restacked(after) == Board(after, index => index == ridge)
}

fn after_hint(board: Board, ridge_goal: Place, knoll_goal: Place) -> Board? {
  board.hinted([valley_place, ridge_goal, knoll_goal])?.1
}

test "a hint unpins the layer that it places, and not the one beneath" {
  expect after_hint(piled([ridge, knoll]), on_valley(0, 0), on_ridge(0, 0))
    == Board(built(on_valley(0, 0), on_ridge(0, 0)), index => index == ridge)
}

test "a hint unpins a layer that's in its way, and not one that's clear of it" {
  (y, is_kept) = each((0, false), (200, true))
  before = Board(built(none, on_valley(0, y)), _ => true)
  expect after_hint(before, on_valley(0, 0), on_ridge(0, 0))
    == Board(built(on_valley(0, 0), if is_kept { on_valley(0, y) } else { none }), i => i == knoll)
}

test "a hint leaves a pinned rider where it can still stand, and else unpins and carries it" {
  expect after_hint(piled([knoll]), on_valley(40, 0), on_ridge(0, 0))
    == Board(built(on_valley(40, 0), on_ridge(-80, 0)), index => index == knoll)
  expect after_hint(piled([knoll]), on_valley(0, 200), on_ridge(0, 200))
    == Board(built(on_valley(0, 200), on_ridge(-80, 200)), _ => false)
}

test "whatever is pinned, hints end in a win, and move no layer that keeps its pin" (
  seed: u32,
  is_far: Bool,
  pin_bits: u8,
) {
  puzzle = if is_far { drawn_far(seed) } else { puzzles[seed % puzzles.size] }
  var board = Board(drawn_stack(puzzle, seed), index => (Int(pin_bits) >> index) % 2 == 1)
  for _ in 1..puzzle.layers.size {
    (_, after) = board.hinted(puzzle.answer) else break
    for index, was in board.mountain.places {
      expect after.pins[index] == (board.pins[index] and after.mountain.places[index] == was)
    }

    board = after
  }

  expect is_won(board.mountain, puzzle.postcards)
}

// Works down from the layer, and leaves each one there until it comes to the hints' work.
fn could_stay(before: Mountain, puzzle: Puzzle, hinted: Int, layer: Int) -> Bool {
  var places = List<Place?>(), lower = layer
  for index, place in puzzle.answer {
    places.push(if index <= hinted { place } else { none })
  }

  while lower > hinted {
    places[lower] = before.places[lower]
    lower = before.places[lower]?.support else panic("a pinned layer floats")
  }

  before.arranged(places) is not none
}

fn drawn_board(puzzle: Puzzle, seed: u32) -> Board {
  var rng = random.new(seed)
  stack = if rng.below(2) == 0 { drawn_stack(puzzle, seed) } else { even_stack(puzzle, seed) }
  wanted = List.filled_by(puzzle.layers.size, _ => rng.below(3) > 0)
  Board(stack, index => wanted[index])
}

test "on any stack, a hint takes out no pin that could have stayed" (seed: u32, is_far: Bool) {
  puzzle = if is_far { drawn_far(seed) } else { puzzles[seed % puzzles.size] }
  var board = drawn_board(puzzle, seed)
  while board.hinted(puzzle.answer) is some((hinted, after)) {
    for layer, is_pinned in board.pins {
      if not is_pinned or layer == hinted { continue }
      if not could_stay(board.mountain, puzzle, hinted, layer) { continue }
      expect after.pins[layer] and after.mountain.places[layer] == board.mountain.places[layer]
    }

    board = after
  }
}

test "whatever is pinned, a layer that a hint disturbs goes with its support, or has no room" (
  seed: u32,
) {
  puzzle = puzzles[seed % puzzles.size]
  before = drawn_board(puzzle, seed)
  (hinted, after) = before.hinted(puzzle.answer) else return
  for layer in hinted + 1..puzzle.layers.size {
    (was, now) = (before.mountain.places[layer], after.mountain.places[layer])
    if now == was { continue }
    place = was else panic("a loose layer was stacked")
    from = before.mountain.places[place.support] else panic("the layer floated")
    to = after.mountain.places[place.support] else continue
    expect now is none or (to != from and now?.pose == place.pose.carried(from.pose, to.pose))
    if now is none or before.pins[layer] {
      cleared = moves.taken_off(after.mountain, layer) else panic("it doesn't come off")
      expect moves.moved(cleared, layer, place) is none
    }
  }
}

test "with nothing pinned, a hint is as it is without a board" (seed: u32) {
  puzzle = puzzles[seed % puzzles.size]
  stack = drawn_stack(puzzle, seed)
  expect Board(stack, _ => false).hinted(puzzle.answer)
    == hints.hinted(stack, puzzle.answer).map(((index, after)) => (index, Board(after, _ => false)))
}
