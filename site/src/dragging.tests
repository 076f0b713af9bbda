// Drags that run their course. Short ones are in nudging.tests, and those that are interrupted are
// in interruptions.tests.
import test_tabs { css, open_tab }
import ./drawing/aim
import ./drawing/piece { Piece }
import ./player {
  camera_of, color_at, drag_from_shelf, grass, has_banner, model, open_link, pixel_at, point,
  press_at, press_hint, pull, selected, snow, supports, visit_mountain,
}
import ./rules/atlas { corkscrew_peak, molehill, puzzles }
import ./rules/mountain { Place }
import ./rules/vector { Vector }
import ./stored { pose, saved_pose }

with test_tabs

test "every mountain can be won by dragging and swiveling alone" {
  set_time_limit(300s)
  puzzle = puzzles[each(0..puzzles.size)]
  tab = open_tab("/")
  tab.set_reduced_motion(true)
  visit_mountain(tab, puzzle.title)
  camera = camera_of(tab, puzzle: puzzle)
  for index in 1..puzzle.layers.size {
    (layer, goal) = (puzzle.layers[index], puzzle.answer[index])
    drag_from_shelf(tab, layer.name, aim.pivot_pixel(camera, goal))
    dropped = Piece(index, Place { ..goal, pose: saved_pose(tab, puzzle.title, index) })
    turned = Piece { ..dropped, angle: Piece(index, goal).angle }

    // Other stacks win too, so the last layer may not need its swivel.
    if turned == dropped or has_banner(tab) { continue }

    pull(tab, aim.knob_pixel(camera, layer, dropped), aim.knob_pixel(camera, layer, turned))
    tab.pointer_up()
    drag_from_shelf(tab, layer.name, aim.pivot_pixel(camera, goal))
  }

  expect tab.count(css(".postcard.true")) == puzzle.postcards.size
  expect tab.is_visible("{puzzle.title}, whole again") and tab.is_disabled("Hint")
}

test "a layer is drawn where it's dragged, and the whole drag is one step to undo" {
  tab = open_tab("/")
  camera = camera_of(tab)
  (west, east) = (pixel_at(camera, -200, 80, 120), pixel_at(camera, 200, -80, 120))
  drag_from_shelf(tab, "Summit", west)
  pull(tab, west, pixel_at(camera, 0, 0, 120))
  point(tab, east)
  tab.pointer_up()
  probe = pixel_at(camera, 295, -100, 120)  // This is between the specks on the face.
  expect color_at(tab, probe) == snow
  tab.click("Undo")
  expect color_at(tab, probe) == grass
  expect supports(tab) == ["loose", "on Valley floor"]
}

test "a layer that's dropped in thin air goes back, and one that's dropped on the shelf stays" {
  tab = open_tab("/")
  middle = pixel_at(camera_of(tab), 0, 0, 120)
  drag_from_shelf(tab, "Summit", middle)
  point(tab, middle)
  tab.pointer_down()
  tab.point_at(model(), 40.0, 40.0)
  tab.pointer_up()
  expect tab.is_visible("A layer has to rest wholly on the one beneath, clear of any building.")
  expect supports(tab) == ["loose", "on Valley floor"]

  point(tab, middle)
  tab.pointer_down()
  tab.point_at(model(), -60.0, 100.0)
  tab.pointer_up()
  expect supports(tab) == ["loose", "loose"]
}

test "a layer can be picked up where a building is hidden behind it" {
  tab = open_tab("/")
  tab.set_reduced_motion(true)
  visit_mountain(tab, "Corkscrew Peak")
  press_hint(tab, 3)
  tab.press("escape")
  pine = corkscrew_peak.layers[0].buildings[0].at

  // This is just east of the trunk, to be clear of the yellow hut.
  point(tab, pixel_at(camera_of(tab, puzzle: corkscrew_peak), pine.x + 25, pine.y, 70))
  tab.pointer_down()
  expect selected(tab) == ["Scree"]
}

test "a press on the knob turns a layer right, and only a press on the sky lets go of it" {
  tab = open_link("/")
  tab.resize(1280, 800)
  tab.click("Meadow")
  place = Place { support: 0, level: 1, pose: pose(0, 0, 0) }
  expect saved_pose(tab, "The Molehill", 1) == place.pose
  press_at(tab, aim.knob_pixel(camera_of(tab), molehill.layers[1], Piece(1, place)))
  expect saved_pose(tab, "The Molehill", 1) == pose(40, -40, 5) and selected(tab) == ["Meadow"]
  pull(tab, Vector(40.0, 40.0), Vector(140.0, 40.0))
  tab.pointer_up()
  expect selected(tab) == ["Meadow"]
  press_at(tab, Vector(40.0, 40.0))
  expect selected(tab).is_empty()
  tab.click("Undo")
  expect saved_pose(tab, "The Molehill", 1) == place.pose
}
