import ./moves
import ./samples { built, knoll, on_ridge, on_valley, ridge }

// The knoll is on the ridge.
fn piled(pinned: [Int]) -> Board {
  Board(built(on_valley(0, 0), on_ridge(-80, 0)), index => pinned.has(index))
}

test "a pin goes in and comes out, and nothing else changes" {
  expect piled([]).toggled(knoll) == piled([knoll])
  expect piled([ridge, knoll]).toggled(knoll) == piled([ridge])
}

test "neither a loose layer nor the valley floor holds a pin" {
  expect Board(built(on_valley(0, 0), none), _ => true).pins == [false, true, false]
}

test "a pin holds its own layer and those under it, but none above it or beside it" {
  expect piled([knoll]).holder(knoll) == knoll and piled([knoll]).holder(ridge) == knoll
  expect piled([ridge, knoll]).holder(ridge) == ridge
  expect piled([ridge]).holder(knoll) is none
  beside = Board(built(on_valley(0, 0), on_valley(0, 200)), index => index == knoll)
  expect beside.holder(ridge) is none
}

test "a stack is refused if a pinned layer has been moved, carried or taken off" {
  before = piled([]).mountain
  after = each(
    moves.moved(before, ridge, on_valley(40, 0)),
    moves.turned(before, ridge, 1),
    moves.taken_off(before, ridge),
  ) else panic("the ridge doesn't move")

  expect piled([ridge]).restacked(after) is none and piled([knoll]).restacked(after) is none
  expect piled([]).restacked(after)?.mountain == after
}

test "a layer moves about on a pinned one, which keeps its pin" {
  after = built(on_valley(0, 0), each(on_ridge(0, 0), none))
  expect piled([ridge]).restacked(after) == Board(after, index => index == ridge)
}
