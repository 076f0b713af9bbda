import ./samples { block }

const notched = Outline.through([
  Point(0, 0), Point(90, 0), Point(90, 90), Point(50, 90), Point(45, 20), Point(40, 90),
  Point(0, 90),
])

test "an outline lies within another only if none of it sticks out" {
  expect block(10, 10, 30, 80).lies_within(notched)
  expect not block(-1, 10, 30, 80).lies_within(notched)
  expect not notched.lies_within(block(10, 10, 30, 80))
}

test "an outline can't bridge a gully, though all its corners are on firm ground" {
  bridge = block(10, 60, 80, 70)
  expect bridge.edges.all(edge => notched.surrounds(edge.from))
  expect not bridge.lies_within(notched)
}

test "outlines that cross, nest, touch or coincide aren't apart" {
  bar = block(0, 40, 90, 50)
  expect bar.lies_apart_from(block(0, 51, 90, 60))
  expect not bar.lies_apart_from(block(40, 0, 50, 90))
  expect not bar.lies_apart_from(block(10, 42, 20, 48))
  expect not bar.lies_apart_from(block(-10, 0, 100, 90))
  expect not bar.lies_apart_from(block(10, 50, 20, 60))
  expect not bar.lies_apart_from(bar)
}

test "a circle is cleared by its true distance from an edge or a corner" {
  square = block(0, 0, 100, 100)

  // Twenty rows of the grid are 17.3 units.
  expect square.clears(Point(60, -20), 17) and not square.clears(Point(60, -20), 18)
  expect square.clears(Point(-20, 0), 20) and not square.clears(Point(-20, 0), 21)
  expect not square.clears(Point(50, 50), 1)
}

test "round outlines nest and part as circles do" (x: i8, y: i8, turn: u8) {
  large = Outline.smooth([100; 12])
  small = Outline.smooth([30; 12]).posed(Pose { at: Point(x, y), turn: Int(turn) % 6 })
  distance = Vector.from_grid(Point(x, y)).length()

  // Cutting moves each corner by up to a unit, so nearer cases than these could go either way.
  if (distance - 70.0).abs() > 2.0 { expect small.lies_within(large) == (distance < 70.0) }
  if (distance - 130.0).abs() > 2.0 { expect small.lies_apart_from(large) == (distance > 130.0) }
}
