import ./ranges { FarSize }
import ./scout { scouted_draft }

test "the drafts are those that the scout picks" {
  set_time_limit(300s)
  far = each(Far { size: :hill, number: 5 }, Far { size: :fell, number: 6 })
  expect drafts.draft_of(far) == scouted_draft(far)
}

test "a mountain is the same whatever was made before it" {
  fell = Far { size: :fell, number: 12 }
  first = puzzle_at(fell)
  for size in FarSize.all {
    expect puzzle_at(Far { size, number: 11 }).layers != first.layers
  }

  expect puzzle_at(fell) == first
}
