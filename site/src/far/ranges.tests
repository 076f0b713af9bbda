import ../rules/atlas { puzzles }

test "every slug reads back as its own mountain, and none is the title of one of the eight" {
  for size in FarSize.all {
    for number in 1..=last_number {
      far = Far { size, number }
      expect Far.from_slug(far.slug()) == far
      expect puzzles.all(puzzle => puzzle.title != far.slug())
    }
  }
}

expect Far { size: :fell, number: 12 }.slug() == "fell-12"
expect Far { size: :peak, number: 999 }.label() == "Peak 999"

test "any other text names no mountain" {
  slug = each(
    "fell-0",
    "fell-1000",
    "alp-3",
    "fell-99999999999999999999",
    "",
    "fell",
    "fell-",
    "-12",
    "fell--12",
    "fell-+12",
    "fell-012",
    "Fell-12",
    "fell-12-",
    "fell-1.5",
    "The Molehill",
  )

  expect Far.from_slug(slug) is none
}

test "the next number skips those that are rebuilt, and goes round after the last" {
  (after, next) = each((3, 4), (4, 7), (700, 701), (997, 998), (998, 2), (999, 2))
  expect next_unbuilt(after, Set.of([1, 5, 6, 999])) == next
}

test "the last number that's left is found from anywhere" {
  var rebuilt = Set.of(List.filled_by(last_number, index => index + 1))
  expect next_unbuilt(5, rebuilt) is none and lowest_unbuilt(rebuilt) is none
  _ = rebuilt.swap_remove(4)
  expect next_unbuilt(each(3, 5, 999), rebuilt) == 4 and lowest_unbuilt(rebuilt) == 4
}
