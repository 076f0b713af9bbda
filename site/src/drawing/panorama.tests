import ../rules/atlas { puzzles }

test "a landmark is drawn above the skyline just when the rules say that it's seen" {
  puzzle = puzzles[each(0..puzzles.size)]
  mountain = Mountain(puzzle.layers).arranged(puzzle.answer.map(place => some(place)))
    else panic("the answer doesn't stand")
  for viewer in puzzle.lookouts() {
    panorama = seen_from(mountain, viewer) else panic("the viewer is loose")
    for sight in panorama.sights {
      expect sight.is_seen == (sight.upright.top >= panorama.ridge_before(sight.upright))
    }
  }
}
