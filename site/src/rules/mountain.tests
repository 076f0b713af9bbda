import ./atlas { puzzles }
import ./grid { side }
import ./samples { bare_valley, built, knoll, on_ridge, on_valley, ridge, try_building }
import ./stacks { drawn_stack }

test "a layer has to rest wholly on the one beneath" {
  expect try_building(on_valley(0, 0), on_ridge(0, 29)) is not none
  expect try_building(on_valley(0, 0), on_ridge(0, 31)) is none
  expect try_building(on_valley(0, 450), none) is none
}

test "a layer can't float, or rest on itself or on one that's loose" {
  expect try_building(Place { ..on_valley(0, 0), level: 2 }, none) is none
  expect try_building(on_ridge(0, 0), none) is none
  expect try_building(none, on_ridge(0, 0)) is none
  expect try_building(Place { ..on_valley(0, 0), support: 9 }, none) is none
}

test "two layers can share a support, but not the same ground" {
  expect try_building(on_valley(0, 0), on_valley(0, 111)) is not none
  expect try_building(on_valley(0, 0), on_valley(0, 109)) is none
  expect try_building(on_valley(0, 0), on_valley(0, 0)) is none
}

test "a layer can't crush a building, wherever that has been turned to" {
  expect try_building(on_valley(0, 0), on_ridge(100, 0)) is none
  expect try_building(on_valley(0, 0, turn: 3), on_ridge(100, 0)) is not none
  expect try_building(on_valley(0, 0, turn: 3), on_ridge(-100, 0)) is none
}

test "the valley floor stays put, and each layer has exactly one entry" {
  expect bare_valley().arranged([none, none, none]) is none
  expect bare_valley().arranged([valley_place, none]) is none
  expect bare_valley().arranged([valley_place, none, none, on_valley(0, 0)]) is none
  expect bare_valley().arranged([]) is none
}

test "a building goes where its layer does" {
  expect bare_valley().tip(:tower) is none
  expect built(on_valley(10, 0, turn: 1), none).tip(:tower)
    == Tip { at: Point(10, 150), height: 232 }
}

test "the cloud hangs over the highest layer, or the smaller of two" {
  expect built(on_valley(0, 0), on_ridge(-90, 0)).tip(:cloud)
    == Tip { at: Point(-90, 0), height: 244 }
  expect built(on_valley(0, 0), on_valley(0, 200)).tip(:cloud)
    == Tip { at: Point(0, 200), height: 184 }
}

test "on any stack, the cloud is over the smallest of the highest layers" (seed: u32) {
  mountain = drawn_stack(puzzles[seed % puzzles.size], seed)
  peak = mountain.slabs().min_by(slab => {
    (-slab.top, slab.outline.edges.sum(edge => side(origin, edge.from, edge.to)))
  }) else panic("the valley floor is missing")

  expect mountain.cloud().at == mountain.places[peak.layer]?.pose.at
  expect mountain.cloud().height == peak.top + 64 and peak.outline.surrounds(mountain.cloud().at)
}

test "a layer carries what's on it, and not what's beside it" {
  expect built(on_valley(0, 0), on_ridge(0, 0)).carries(ridge, knoll)
  expect not built(on_valley(0, 0), on_ridge(0, 0)).carries(knoll, ridge)
  expect not built(on_valley(0, 0), on_valley(0, 200)).carries(ridge, knoll)
}
