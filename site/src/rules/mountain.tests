import random
import ./atlas { puzzles }
import ./grid { side }
import ./moves
import ./samples { bare_valley, block, built, knoll, on_ridge, on_valley, ridge, try_building }
import ./stacks { drawn_place, drawn_stack }
import ./survey { Rim, hair, located }

test "a layer has to rest wholly on the one beneath" {
  expect try_building(on_valley(0, 0), on_ridge(0, 29)) is not none
  expect try_building(on_valley(0, 0), on_ridge(0, 31)) is none
  expect try_building(on_valley(0, 450), none) is none
}

test "a layer can't float, or rest on itself or on one that's loose" {
  expect try_building(Place { ..on_valley(0, 0), level: 2 }, none) is none
  expect try_building(on_ridge(0, 0), none) is none
  expect try_building(none, on_ridge(0, 0)) is none
  expect try_building(Place { ..on_valley(0, 0), support: 9 }, none) is none
}

test "two layers can share a support, but not the same ground" {
  expect try_building(on_valley(0, 0), on_valley(0, 111)) is not none
  expect try_building(on_valley(0, 0), on_valley(0, 109)) is none
  expect try_building(on_valley(0, 0), on_valley(0, 0)) is none
}

test "a layer can't crush a building, wherever that has been turned to" {
  expect try_building(on_valley(0, 0), on_ridge(100, 0)) is none
  expect try_building(on_valley(0, 0, turn: 3), on_ridge(100, 0)) is not none
  expect try_building(on_valley(0, 0, turn: 3), on_ridge(-100, 0)) is none
}

test "a layer can't bridge a gully in the one beneath" {
  gully = Outline.through([
    Point(-90, -90), Point(90, -90), Point(90, 90), Point(5, 90), Point(0, 0), Point(-5, 90),
    Point(-90, 90),
  ])

  floor = Mountain([
    Layer { name: "Valley", outline: gully },
    Layer { name: "Plank", outline: block(-40, -10, 40, 10) },
  ])

  expect floor.arranged([valley_place, on_valley(0, -11)]) is not none
  expect floor.arranged([valley_place, on_valley(0, -10)]) is none
  expect floor.arranged([valley_place, on_valley(0, 50)]) is none
}

// README.md's rules of stacking, for a loose layer that's set down on a mountain.
fn should_fit(mountain: Mountain, index: Int, place: Place) -> Bool {
  own = Rim(mountain.layers[index], place.pose)
  for other, entry in mountain.places {
    there = entry else continue
    theirs = Rim(mountain.layers[other], there.pose)
    if other == place.support {
      if not theirs.holds(own.corners[0]) or own.holds(theirs.corners[0]) { return false }
      if own.touches(theirs) { return false }
      for building in mountain.layers[other].buildings {
        door = located(building.at, there.pose)
        if own.holds(door) or own.distance_to(door) < 34.0 - hair { return false }
      }
    } else if there.level == place.level {
      if theirs.holds(own.corners[0]) or own.holds(theirs.corners[0]) { return false }
      if own.touches(theirs) { return false }
    }
  }

  true
}

test "on any stack, a layer is accepted just where a survey says that it fits" (seed: u32) {
  whole = drawn_stack(puzzles[seed % puzzles.size], seed)
  var rng = random.new(seed)
  index = rng.between(1, whole.places.size - 1)
  mountain = moves.taken_off(whole, index) else panic("it doesn't come off")

  // Places near one that fitted are the likeliest to be close calls.
  start = whole.places[index] else drawn_place(mountain, edit rng)
  for _ in 0..12 {
    at = start.pose.at.plus(Point(rng.between(-60, 60), rng.between(-60, 60)))
    place = Place { ..start, pose: Pose { at, turn: rng.below(6) } }
    expect (moves.moved(mountain, index, place) is not none) == should_fit(mountain, index, place)
  }
}

test "the valley floor stays put, and each layer has exactly one entry" {
  expect bare_valley().arranged([none, none, none]) is none
  expect bare_valley().arranged([valley_place, none]) is none
  expect bare_valley().arranged([valley_place, none, none, on_valley(0, 0)]) is none
  expect bare_valley().arranged([]) is none
}

test "a building goes where its layer does" {
  expect bare_valley().tip(:tower) is none
  expect built(on_valley(10, 0, turn: 1), none).tip(:tower)
    == Tip { at: Point(10, 150), height: 232 }
}

test "the cloud hangs over the highest layer, or the smaller of two" {
  expect built(on_valley(0, 0), on_ridge(-90, 0)).tip(:cloud)
    == Tip { at: Point(-90, 0), height: 244 }
  expect built(on_valley(0, 0), on_valley(0, 200)).tip(:cloud)
    == Tip { at: Point(0, 200), height: 184 }
}

test "on any stack, the cloud is over the smallest of the highest layers" (seed: u32) {
  mountain = drawn_stack(puzzles[seed % puzzles.size], seed)
  peak = mountain.slabs().min_by(slab => {
    (-slab.top, slab.outline.edges.sum(edge => side(origin, edge.from, edge.to)))
  }) else panic("the valley floor is missing")

  expect mountain.cloud().at == mountain.places[peak.layer]?.pose.at
  expect mountain.cloud().height == peak.top + 64 and peak.outline.surrounds(mountain.cloud().at)
}

test "a layer carries what's on it, and not what's beside it" {
  expect built(on_valley(0, 0), on_ridge(0, 0)).carries(ridge, knoll)
  expect not built(on_valley(0, 0), on_ridge(0, 0)).carries(knoll, ridge)
  expect not built(on_valley(0, 0), on_valley(0, 200)).carries(ridge, knoll)
}
