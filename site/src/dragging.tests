import test_tabs { BrowserTab, css, open_tab }
import ./drawing/aim
import ./drawing/piece { Piece }
import ./player {
  camera_of, color_at, drag_from_shelf, grass, has_banner, model, pixel_at, point, press_hint, pull,
  snow, supports, visit_mountain,
}
import ./rules/atlas { corkscrew_peak, puzzles }
import ./rules/mountain { Place }
import ./rules/vector { Vector }
import ./stored { saved_pose }

with test_tabs

test "every mountain can be won by dragging and swiveling alone" {
  set_time_limit(300s)
  puzzle = puzzles[each(0..puzzles.size)]
  tab = open_tab("/")
  tab.set_reduced_motion(true)
  visit_mountain(tab, puzzle.title)
  camera = camera_of(tab, puzzle: puzzle)
  for index in 1..puzzle.layers.size {
    (layer, goal) = (puzzle.layers[index], puzzle.answer[index])
    drag_from_shelf(tab, layer.name, aim.pivot_pixel(camera, goal))
    dropped = Piece(index, Place { ..goal, pose: saved_pose(tab, puzzle.title, index) })
    turned = Piece { ..dropped, angle: Piece(index, goal).angle }

    // Other stacks win too, so the last layer may not need its swivel.
    if turned == dropped or has_banner(tab) { continue }

    pull(tab, aim.knob_pixel(camera, layer, dropped), aim.knob_pixel(camera, layer, turned))
    tab.pointer_up()
    drag_from_shelf(tab, layer.name, aim.pivot_pixel(camera, goal))
  }

  expect tab.count(css(".postcard.true")) == puzzle.postcards.size
  expect tab.is_visible("{puzzle.title}, whole again") and tab.is_disabled("Hint")
}

test "a layer is drawn where it's dragged, and the whole drag is one step to undo" {
  tab = open_tab("/")
  camera = camera_of(tab)
  (west, east) = (pixel_at(camera, -200, 80, 120), pixel_at(camera, 200, -80, 120))
  drag_from_shelf(tab, "Summit", west)
  pull(tab, west, pixel_at(camera, 0, 0, 120))
  point(tab, east)
  tab.pointer_up()
  probe = pixel_at(camera, 295, -100, 120)  // This is between the specks on the face.
  expect color_at(tab, probe) == snow
  tab.click("Undo")
  expect color_at(tab, probe) == grass
  expect supports(tab) == ["loose", "on Valley floor"]
}

test "postcards follow a drag before it's let go, and Escape calls it off" {
  tab = open_tab("/")
  middle = pixel_at(camera_of(tab), 0, 0, 120)
  tab.hover("Meadow")
  tab.pointer_down()
  point(tab, middle)
  expect tab.count(css(".sighting.waiting")) == 0
  tab.press("escape")
  tab.pointer_up()
  expect tab.count(css(".sighting.waiting")) == 2
  expect supports(tab) == ["loose", "loose"] and tab.is_disabled("Undo")
}

test "a layer that's dropped in thin air goes back, and one that's dropped on the shelf stays" {
  tab = open_tab("/")
  middle = pixel_at(camera_of(tab), 0, 0, 120)
  drag_from_shelf(tab, "Summit", middle)
  point(tab, middle)
  tab.pointer_down()
  tab.point_at(model(), 40.0, 40.0)
  tab.pointer_up()
  expect tab.is_visible("A layer has to rest wholly on the one beneath, clear of any building.")
  expect supports(tab) == ["loose", "on Valley floor"]

  point(tab, middle)
  tab.pointer_down()
  tab.point_at(model(), -60.0, 100.0)
  tab.pointer_up()
  expect supports(tab) == ["loose", "loose"]
}

test "Undo in the middle of a drag ends the drag" {
  tab = open_tab("/")
  camera = camera_of(tab)
  tab.click("Summit")
  pull(tab, pixel_at(camera, 0, 0, 120), pixel_at(camera, 120, 0, 120))
  tab.press("ctrl+z")
  tab.pointer_up()
  expect supports(tab) == ["loose", "loose"] and tab.is_enabled("Redo")
}

test "a second finger doesn't take over a drag, and an interrupted touch changes nothing" {
  tab = open_tab("/")
  middle = pixel_at(camera_of(tab), 0, 0, 120)
  tab.click("Summit")
  tab.finger_down(model(), middle.x, middle.y)
  tab.finger_move(model(), -60.0, 100.0)
  tab.finger_down(model(), 300.0, 80.0, finger: 2)
  tab.finger_up(finger: 2)
  expect supports(tab) == ["loose", "loose"]
  tab.cancel_touch()
  expect supports(tab) == ["loose", "on Valley floor"]
}

// Drags the Summit off the model with one finger, and leaves the finger down.
fn lift_summit(tab: BrowserTab, middle: Vector, finger: Int) {
  tab.finger_down(model(), middle.x, middle.y, finger: finger)
  tab.finger_move(model(), -60.0, 100.0, finger: finger)
}

test "a void drag doesn't lock other fingers out, or end their drags" {
  tab = open_tab("/")
  middle = pixel_at(camera_of(tab), 0, 0, 120)
  tab.click("Summit")
  tab.finger_down(model(), 40.0, 40.0)
  tab.press("q")  // This turns the Summit, which makes the first finger's drag void.
  lift_summit(tab, middle, 2)
  expect supports(tab) == ["loose", "loose"]
  tab.finger_up()
  expect supports(tab) == ["loose", "loose"]
  tab.finger_up(finger: 2)
  tab.reload()
  expect supports(tab) == ["loose", "loose"]
}

test "a void drag stays void, even if the mountain changes back" {
  tab = open_tab("/")
  middle = pixel_at(camera_of(tab), 0, 0, 120)
  tab.click("Summit")
  lift_summit(tab, middle, 1)
  tab.press("ctrl+z")
  tab.press("ctrl+shift+z")
  expect supports(tab) == ["loose", "on Valley floor"]
  tab.finger_up()
  expect supports(tab) == ["loose", "on Valley floor"]
}

// The finger's button goes with the shelf, so the page never hears that it was lifted.
test "a finger that was on the shelf when the mountain was changed doesn't lock others out" {
  tab = open_tab("/")
  middle = pixel_at(camera_of(tab), 0, 0, 120)
  tab.click("Summit")
  tab.finger_down("Meadow", 20.0, 20.0)
  visit_mountain(tab, "Cowbell Hill")
  tab.click(css(".signpost"))
  tab.finger_up()
  tab.click(css(".peak", showing: "The Molehill"))
  lift_summit(tab, middle, 2)
  tab.finger_up(finger: 2)
  expect supports(tab) == ["loose", "loose"]
}

test "a press on the shelf that slips a few pixels doesn't take the pile off" {
  tab = open_tab("/")
  tab.click("Meadow")
  tab.click("Summit")
  tab.point_at("Meadow", 40.0, 40.0)
  tab.pointer_down()
  tab.point_at("Meadow", 46.0, 40.0)
  tab.pointer_up()
  expect supports(tab) == ["on Valley floor", "on Meadow"]
}

test "a palm that the device rejects doesn't end a drag" {
  tab = open_tab("/")
  camera = camera_of(tab)
  tab.click("Summit")
  pull(tab, pixel_at(camera, 0, 0, 120), pixel_at(camera, 120, 0, 120))
  tab.finger_down(model(), 40.0, 40.0)
  tab.cancel_touch()
  tab.pointer_up()
  expect saved_pose(tab, "The Molehill", 2).at.x == 120
}

test "a layer can be picked up where a building is hidden behind it" {
  tab = open_tab("/")
  tab.set_reduced_motion(true)
  visit_mountain(tab, "Corkscrew Peak")
  press_hint(tab, 3)
  tab.press("escape")
  pine = corkscrew_peak.layers[0].buildings[0].at

  // This is just east of the trunk, to be clear of the yellow hut.
  point(tab, pixel_at(camera_of(tab, puzzle: corkscrew_peak), pine.x + 25, pine.y, 70))
  tab.pointer_down()
  expect tab.texts(css(".slice[aria-pressed=true] strong")) == ["Scree"]
}
