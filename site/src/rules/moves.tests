import math { tau }
import ./atlas { old_king, puzzles }
import ./layer { Layer }
import ./mountain { valley, valley_place }
import ./samples { bare_valley, block, built, knoll, on_ridge, on_valley, ridge }
import ./stacks { answer_of, drawn_stack }
import ./survey { hair, located }

test "a layer carries its riders as it slides and turns" {
  after = moved(built(on_valley(0, 0), on_ridge(-80, 0)), ridge, on_valley(40, 0, turn: 1))
  expect after?.places[knoll] == on_ridge(40, -80, turn: 1)
}

test "taking a layer off takes its riders, and leaves its neighbors" {
  expect taken_off(built(on_valley(0, 0), on_ridge(0, 0)), ridge) == bare_valley()
  expect taken_off(built(on_valley(0, 0), on_valley(0, 200)), ridge)
    == built(none, on_valley(0, 200))
  expect taken_off(bare_valley(), valley) is none
}

test "a loose layer goes as high as it fits" {
  expect stacked(built(on_valley(40, 80), none), knoll)?.places[knoll] == on_ridge(40, 80)
  expect stacked(built(none, on_valley(0, 0)), ridge)?.places[ridge]?.support == valley
}

test "a turn skips the angles at which the layer wouldn't fit" {
  expect turned(built(on_valley(0, 0), none), ridge, -1) == built(on_valley(0, 0, turn: 5), none)

  // At one sixth the knoll would span 160 rows, and the ridge has only 140.
  after = turned(built(on_valley(0, 0), on_ridge(0, 0)), knoll, 1)
  expect after?.places[knoll] == on_ridge(0, 0, turn: 2)
}

test "a slide goes one peg, and stops at the edge" {
  mountain = built(on_valley(0, 0), on_ridge(-120, 0))
  expect slid(mountain, knoll, Vector(1.0, 0.0))?.places[knoll] == on_ridge(-80, 0)
  expect slid(mountain, knoll, Vector(-1.0, 0.0)) is none
}

fn knoll_ground(mountain: Mountain) -> Vector {
  Vector.from_grid(mountain.places[knoll]?.pose.at else panic("the knoll is loose"))
}

// Walk round goes by eighths of a turn, and these are where the arrow keys then point.
test "on open ground, slides keep to their heading, and the opposite ones retrace them" {
  heading = Vector(1.0, 0.0).rotated(tau * F64(each(0..8)) / 8.0)
  start = built(none, on_valley(each(-40, 0), each(-40, 0, 40)))
  var mountain = start
  for _ in 0..4 {
    after = slid(mountain, knoll, heading) else panic("it doesn't slide")
    expect (knoll_ground(after) - knoll_ground(mountain)).length() < F64(peg_spacing) + hair
    expect slid(after, knoll, heading * -1.0) == mountain
    mountain = after
  }

  // No heading is more than 15° from a row of pegs, or from a zigzag between two rows.
  stray = (knoll_ground(mountain) - knoll_ground(start)).rotated(-heading.angle()).angle()
  expect stray.abs() < tau / 24.0 + hair
}

test "a layer hops to another support, but never onto its own rider" {
  mountain = built(on_valley(0, 0), on_ridge(0, 0))
  expect hopped(mountain, knoll)?.places[knoll]?.level == 1
  expect hopped(mountain, ridge) is none
}

type Step = stack | turn | slide(u8) | hop | take_off

fn after_step(mountain: Mountain, index: Int, step: Step) -> Mountain? {
  match step {
    :stack => stacked(mountain, index)
    :turn => turned(mountain, index, 1)
    :slide(angle) => slid(mountain, index, Vector(1.0, 0.0).rotated(F64(angle)))
    :hop => hopped(mountain, index)
    :take_off => taken_off(mountain, index)
  }
}

test "no run of moves leaves a corner of the knoll off its support" (steps: List<(Bool, Step)>) {
  var mountain = built(on_valley(0, 0), on_ridge(0, 0))
  for (is_ridge, step) in steps[..min(steps.size, 12)] {
    index = if is_ridge { ridge } else { knoll }
    mountain = after_step(mountain, index, step) else continue
    place = mountain.places[knoll] else continue
    beneath = mountain.places[place.support] else panic("the knoll floats")
    (half_width, half_depth) = if place.support == ridge { (200, 70) } else { (500, 500) }
    for edge in mountain.layers[knoll].outline.edges {
      corner = beneath.pose.undo(place.pose.apply(edge.from))
      expect corner.x.abs() < half_width and corner.y.abs() < half_depth
    }
  }
}

// The High moor bears two piles: the Throne, King and Crown, and the Footstool and Jester.
test "taking a layer off takes its riders' riders too, and leaves the pile beside it" {
  (index, loose) = each((1, "123456"), (2, "246"), (3, "35"), (4, "46"), (6, "6"))
  before = answer_of(old_king)
  after = taken_off(before, index) else panic("it doesn't come off")
  for other, was in before.places {
    expect after.places[other] == if loose.contains("{other}") { none } else { was }
  }
}

fn on(support: Int, level: Int, x: Int, y: Int, turn: Turn) -> Place? {
  Place { support, level, pose: Pose { at: Point(x, y), turn } }
}

test "a rider's rider is carried round, and down a level, with the layer under them both" {
  tiers = [2000, 400, 200, 50, 10].map(n => Layer { name: "", outline: block(-n, -n, n, n) })
  before = Mountain(tiers).arranged([
    valley_place,
    on(0, 1, 0, 0, 0),
    on(1, 2, 0, 0, 0),
    on(2, 3, 40, 0, 1),
    on(3, 4, 40, 10, 5),
  ]) else panic("the tiers don't stand")

  after = moved(before, 2, on_valley(1200, 0, turn: 1)) else panic("the pile doesn't move")
  expect after.places[1..]
    == [on(0, 1, 0, 0, 0), on(0, 1, 1200, 0, 1), on(2, 2, 1200, 40, 2), on(3, 3, 1190, 50, 0)]
}

// This works upward from the layer, where `carries` works down from the rider.
pub fn pile_on(mountain: Mountain, index: Int) -> List<Int> {
  var pile: List<Int> = [index]
  for other in 1..mountain.places.size {
    if mountain.places[other]?.support == index { pile.append(pile_on(mountain, other)) }
  }

  pile
}

// Where a corner of the rider is, measured from the carrier's pivot and along its own axes.
pub fn seat(mountain: Mountain, carrier: Int, rider: Int) -> Vector {
  beneath = mountain.places[carrier] else panic("the carrier is loose")
  above = mountain.places[rider] else panic("the rider is loose")
  pivot = located(Point(0, 0), beneath.pose)
  east = located(Point(1, 0), beneath.pose) - pivot
  (located(Point(100, 0), above.pose) - pivot).rotated(-east.angle())
}

type Steps = List<(u8, Step)> where it.size <= 4

test "on any stack, a move changes just one pile, and keeps its shape" (seed: u32, steps: Steps) {
  var before = drawn_stack(puzzles[seed % puzzles.size], seed)
  for (choice, step) in steps {
    index = 1 + choice % (before.places.size - 1)
    pile = pile_on(before, index)
    after = after_step(before, index, step) else continue
    for other, was in before.places {
      if not pile.has(other) {
        expect after.places[other] == was
      } else if step == :take_off {
        expect after.places[other] is none
      } else if other != index {
        expect (seat(after, index, other) - seat(before, index, other)).length() < hair
      }
    }

    if step != :take_off {
      expect pile_on(after, index) == pile and after.places[index] is not none
    }

    before = after
  }
}

test "the search for a place never skips one where the layer fits" (seed: u32) {
  mountain = drawn_stack(puzzles[seed % puzzles.size], seed)
  for index in 1..mountain.places.size {
    goal = mountain.places[index] else continue
    found = cheapest(mountain, index, place => if place == goal { some(0.0) } else { none })
    expect found?.places == mountain.places
  }
}
