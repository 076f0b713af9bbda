// A slip of the hand never takes a layer off the one that it rests on.
import math { tau }
import random
import test_tabs { BrowserTab, css }
import ./drawing/aim
import ./far/charts { puzzle_at }
import ./far/ranges { Far }
import ./player {
  blank_phone, camera_of, model, open_link, pixel_at, point, press_hint, pull, supports,
  visit_mountain,
}
import ./rules/atlas { corkscrew_peak, old_king, two_sisters }
import ./rules/grid { Point }
import ./rules/puzzle { Puzzle }
import ./rules/stacks { drawn_stack }
import ./rules/vector { Vector }
import ./stored { open_saved, saved_pose }

with test_tabs

const top_layer = 6

// Wins by hints, and gives the pixel at the middle of the top layer.
fn win(tab: BrowserTab, puzzle: Puzzle) -> Vector {
  press_hint(tab, 6)
  expect tab.is_visible(css(".victory"))
  aim.pivot_pixel(camera_of(tab, puzzle: puzzle), puzzle.answer[top_layer])
}

test "the Crown stays on the King when it's dragged a little way" {
  set_time_limit(120s)
  tab = open_link("/")
  tab.resize(1280, 800)
  visit_mountain(tab, "The Old King")
  middle = win(tab, old_king)
  pull(tab, middle, middle + each(Vector(0.0, 10.0), Vector(0.0, 19.0), Vector(-15.0, 0.0)))
  tab.pointer_up()
  expect tab.attribute("Crown", "aria-pressed") == "true" and supports(tab).last() == "on King"
  expect tab.count(css(".notice")) == 0
}

test "the Crown stays on the King when a finger slips" {
  set_time_limit(120s)
  tab = blank_phone()
  tab.visit("/")
  visit_mountain(tab, "The Old King")
  middle = win(tab, old_king)
  tab.finger_down(model(), middle.x, middle.y)
  tab.finger_move(model(), middle.x, middle.y + 7.0)
  tab.finger_up()
  expect tab.attribute("Crown", "aria-pressed") == "true" and supports(tab).last() == "on King"
}

test "the Nub stays on the Horn whichever way it's nudged, and a long drag takes it to the Downs" {
  set_time_limit(120s)
  puzzle = puzzle_at(Far { size: :peak, number: 12 })
  tab = open_link("/?mountain=peak-12")
  tab.resize(1280, 800)
  middle = win(tab, puzzle)
  for (x, y) in [(-10.0, 0.0), (10.0, 0.0), (0.0, -10.0), (0.0, 10.0)] {
    pull(tab, middle, middle + Vector(x, y))
    tab.pointer_up()
    expect tab.attribute("Nub", "aria-pressed") == "true" and supports(tab).last() == "on Horn"
    if saved_pose(tab, "peak-12", top_layer) != puzzle.answer[top_layer].pose { tab.click("Undo") }
  }

  pull(tab, middle, pixel_at(camera_of(tab, puzzle: puzzle), 560, -320, 180))
  tab.pointer_up()
  expect supports(tab).last() == "on Downs"
  expect saved_pose(tab, "peak-12", top_layer).at == Point(560, -320)
}

test "on any stack, a drag that ends within 20 pixels changes nothing's support" {
  set_time_limit(180s)
  (puzzle, seed, width, height) =
    each((two_sisters, 3, 1280, 800), (corkscrew_peak, 4, 320, 560), (old_king, 7, 390, 800))
  places = drawn_stack(puzzle, u32(seed)).places
  tab = open_saved(puzzle, places)
  tab.resize(width, height)
  (camera, before) = (camera_of(tab, puzzle: puzzle), supports(tab))
  var rng = random.new(seed), slides = 0
  for entry in places[1..] {
    from = aim.pivot_pixel(camera, entry else continue)
    for length in [6.0 + 14.0 * rng.float(), 20.0] {
      // The way there doesn't matter, even if it's out of the picture.
      pull(tab, from, if rng.below(2) == 0 { from } else { Vector(-5.0, from.y) })
      point(tab, from + Vector(length, 0.0).rotated(tau * rng.float()))
      tab.pointer_up()
      expect supports(tab) == before and tab.count(css(".notice")) == 0
      if tab.is_disabled("Undo") { continue }
      tab.click("Undo")
      slides += 1
    }
  }

  expect slides > 0
}

test "a short drag over the picture's edge doesn't take a layer off, and a longer one does" {
  (length, expected) = each((20.0, "on Valley floor"), (22.0, "loose"))
  tab = open_link("/")
  tab.click("Meadow")
  (slice, picture) = (tab.bounding_box("Meadow"), tab.bounding_box(model()))
  from = Vector(slice.x + slice.width - 2.0 - picture.x, slice.y + 40.0 - picture.y)
  tab.point_at("Meadow", slice.width - 2.0, 40.0)
  tab.pointer_down()
  point(tab, Vector(1.0, from.y))
  point(tab, from - Vector(length, 0.0))
  tab.pointer_up()
  expect supports(tab) == [expected, "loose"]
}
