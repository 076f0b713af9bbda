import fnv
import ../rules/stacks { drawn_stack }
import ./audit { drawn_far, expect_playable, expect_well_made, is_rare_enough, lucky_wins }
import ./ranges { FarSize }
import ./scout { scouted_draft }

test "the drafts are those that the scout picks" {
  set_time_limit(300s)
  far = each(Far { size: :hill, number: 5 }, Far { size: :fell, number: 6 })
  expect drafts.draft_of(far) == scouted_draft(far)
}

test "a mountain is the same whatever was made before it" {
  fell = Far { size: :fell, number: 12 }
  first = puzzle_at(fell)
  for size in FarSize.all {
    expect puzzle_at(Far { size, number: 11 }).layers != first.layers
  }

  expect puzzle_at(fell) == first
}

// All that a size and a number settle.
fn spelled_out(puzzle: Puzzle) -> Text {
  var text = "{puzzle.title};"
  for index, layer in puzzle.layers {
    place = puzzle.answer[index]
    text.add("{layer.name} {place.support} {place.pose.at.x} {place.pose.at.y} {place.pose.turn};")
    for edge in layer.outline.edges { text.add("{edge.from.x} {edge.from.y};") }
    for it in layer.buildings { text.add("{it.landmark.name} {it.at.x} {it.at.y};") }
  }

  for card in puzzle.postcards { text.add("{card.message} {card.sender};") }
  for it in puzzle.sightings() { text.add("{it.viewer.name} {it.target.name} {it.is_seen};") }
  text
}

fn has_side_by_side(puzzle: Puzzle) -> Bool {
  Set.of(puzzle.answer[1..].map(place => place.support)).size < puzzle.answer.size - 1
}

// If a fingerprint changes, so do the mountains behind links that have been sent. Undo that change.
test "every far mountain can be won, is well made, and keeps its fingerprint" {
  set_time_limit(600s)
  (size, fingerprint) =
    each((FarSize.hill, 3255212462), (FarSize.fell, 3567366893), (FarSize.peak, 4122676660))
  var hash: u32 = 0, shapes = Set<u64>(), layer_count = 0, twins = 0
  for number in 1..=last_number {
    puzzle = puzzle_at(Far { size, number })
    expect puzzle.solved() is some(built) and is_won(built, puzzle.postcards)
    expect_well_made(size, puzzle)
    hash = fnv.hash_32(spelled_out(puzzle).bytes, earlier: hash)
    for layer in puzzle.layers {
      shapes.add(fnv.hash_64(layer.outline.edges.map(edge => "{edge.from.x}").join(" ").bytes))
    }

    layer_count += puzzle.layers.size
    if has_side_by_side(puzzle) { twins += 1 }
    if size != :hill and number >= 3 { expect 3 * twins >= number }
  }

  expect shapes.size == layer_count and Int(hash) == fingerprint
}

// slow/far_ranges.sh tries them all.
test "an answer can be reached by dragging and by the keys, and never by the shelf's order" {
  set_time_limit(120s)
  expect_playable(puzzle_at(Far { size: each(FarSize.all), number: each(1, 500, 999) }))
}

test "over the first 30 of each size, few random stacks win" {
  set_time_limit(600s)
  size = each(FarSize.all)
  expect is_rare_enough(size, lucky_wins(size, each(false, true), 15), 30 * 15)
}

test "from any stack of a far mountain, hints end in a win" (seed: u32) {
  puzzle = drawn_far(seed)
  var mountain = drawn_stack(puzzle, seed)
  for _ in 1..puzzle.layers.size {
    if hints.hinted(mountain, puzzle.answer) is some((_, after)) { mountain = after }
  }

  expect is_won(mountain, puzzle.postcards)
}
