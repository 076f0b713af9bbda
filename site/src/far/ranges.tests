import ../rules/atlas { puzzles }

test "every slug reads back as its own mountain, and none is the title of one of the eight" {
  for size in FarSize.all {
    for number in 1..=last_number {
      far = Far { size, number }
      expect Far.from_slug(far.slug()) == far
      expect puzzles.all(puzzle => puzzle.title != far.slug())
    }
  }
}

expect Far { size: :fell, number: 12 }.slug() == "fell-12"
expect Far { size: :peak, number: 999 }.label() == "Peak 999"

test "any other text names no mountain" {
  slug = each(
    "fell-0",
    "fell-1000",
    "alp-3",
    "fell-99999999999999999999",
    "",
    "fell",
    "fell-",
    "-12",
    "fell--12",
    "fell-+12",
    "fell-012",
    "Fell-12",
    "fell-12-",
    "fell-1.5",
    "The Molehill",
  )

  expect Far.from_slug(slug) is none
}

test "a search for a mountain goes round after the last, and tries every number" {
  (start, wanted, found) = each((5, 5, 5), (5, 9, 9), (5, 4, 700), (701, 4, 4), (999, 1, 1))
  expect first_from(:fell, start, far => far.number == wanted or far.number == 700)
    == Far { size: :fell, number: found }
  expect first_from(:hill, 5, far => far.number == 4)?.number == 4
  expect first_from(:hill, 5, _ => false) is none
}
