import ./mountain { valley, valley_place }
import ./samples { bare_valley, built, knoll, on_ridge, on_valley, ridge }

test "a layer carries its riders as it slides and turns" {
  after = moved(built(on_valley(0, 0), on_ridge(-80, 0)), ridge, on_valley(40, 0, turn: 1))
  expect after?.places[knoll] == on_ridge(40, -80, turn: 1)
}

test "taking a layer off takes its riders, and leaves its neighbors" {
  expect taken_off(built(on_valley(0, 0), on_ridge(0, 0)), ridge) == bare_valley()
  expect taken_off(built(on_valley(0, 0), on_valley(0, 200)), ridge)
    == built(none, on_valley(0, 200))
  expect taken_off(bare_valley(), valley) is none
}

test "a loose layer goes as high as it fits" {
  expect stacked(built(on_valley(40, 80), none), knoll)?.places[knoll] == on_ridge(40, 80)
  expect stacked(built(none, on_valley(0, 0)), ridge)?.places[ridge]?.support == valley
}

test "a turn skips the angles at which the layer wouldn't fit" {
  expect turned(built(on_valley(0, 0), none), ridge, -1) == built(on_valley(0, 0, turn: 5), none)

  // At one sixth the knoll would span 160 rows, and the ridge has only 140.
  after = turned(built(on_valley(0, 0), on_ridge(0, 0)), knoll, 1)
  expect after?.places[knoll] == on_ridge(0, 0, turn: 2)
}

test "a slide goes one peg, and stops at the edge" {
  mountain = built(on_valley(0, 0), on_ridge(-120, 0))
  expect slid(mountain, knoll, Vector(1.0, 0.0))?.places[knoll] == on_ridge(-80, 0)
  expect slid(mountain, knoll, Vector(-1.0, 0.0)) is none
}

test "a layer hops to another support, but never onto its own rider" {
  mountain = built(on_valley(0, 0), on_ridge(0, 0))
  expect hopped(mountain, knoll)?.places[knoll]?.level == 1
  expect hopped(mountain, ridge) is none
}

test "a hint clears what's in its way" {
  answer = [valley_place, on_valley(0, 0), on_ridge(0, 0)]
  expect hinted(built(none, on_valley(0, 0)), answer) == some((ridge, built(on_valley(0, 0), none)))
  expect hinted(built(on_valley(0, 0), on_ridge(0, 0)), answer) is none
}

type Step = stack | turn | slide(u8) | hop | take_off

test "no run of moves leaves a corner of the knoll off its support" (steps: List<(Bool, Step)>) {
  var mountain = built(on_valley(0, 0), on_ridge(0, 0))
  for (is_ridge, step) in steps[..min(steps.size, 12)] {
    index = if is_ridge { ridge } else { knoll }
    after = match step {
      :stack => stacked(mountain, index)
      :turn => turned(mountain, index, 1)
      :slide(angle) => slid(mountain, index, Vector(1.0, 0.0).rotated(F64(angle)))
      :hop => hopped(mountain, index)
      :take_off => taken_off(mountain, index)
    }

    mountain = after else continue
    place = mountain.places[knoll] else continue
    beneath = mountain.places[place.support] else panic("the knoll floats")
    (half_width, half_depth) = if place.support == ridge { (200, 70) } else { (500, 500) }
    for edge in mountain.layers[knoll].outline.edges {
      corner = beneath.pose.undo(place.pose.apply(edge.from))
      expect corner.x.abs() < half_width and corner.y.abs() < half_depth
    }
  }
}
