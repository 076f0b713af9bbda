import ./samples { bare_valley, built, on_ridge, on_valley }

const card = Postcard {
  viewer: :red_hut,
  sees: [:tower],
  misses: [:blue_hut],
  message: "",
  sender: "",
}

test "any stack that makes the postcards true wins" {
  expect is_won(built(on_valley(0, 0), on_ridge(0, 0)), [card])
  expect is_won(built(on_valley(0, 300), on_valley(0, 0)), [card])
  expect not is_won(built(on_valley(0, 0), on_ridge(-100, 0)), [card])
  expect not is_won(built(on_valley(0, 300), on_ridge(0, 300)), [card])
}

test "true postcards don't win while a layer is left over" {
  mountain = built(on_valley(0, 0), none)
  expect card.is_true(mountain) and not is_won(mountain, [card])
}

test "leaving a building on the shelf doesn't count as hiding it" {
  hidden = Sighting { viewer: :red_hut, target: :tower, is_seen: false }
  expect hidden.verdict(bare_valley()) == :waiting
}
