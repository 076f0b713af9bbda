// Whatever happens in the middle of a drag, the drag counts in full or not at all. A drag that
// another tab interrupts is in tabs.tests.
import test_tabs { BrowserTab, css, open_tab }
import ./player {
  camera_of, model, open_link, pixel_at, point, pull, selected, supports, visit_mountain,
}
import ./rules/grid { Point }
import ./rules/vector { Vector }
import ./stored { saved_game, saved_pose }

with test_tabs

table Interruption | calls_it_off: Bool {
  escape           | true
  undo_and_redo    | true
  lifted_finger    | false
  canceled_finger  | false
}

fn interrupt(tab: BrowserTab, how: Interruption) {
  match how {
    :escape => tab.press("escape")
    :undo_and_redo => for key in ["ctrl+z", "ctrl+shift+z"] { tab.press(key) }
    :lifted_finger | :canceled_finger => {
      tab.finger_down(model(), 40.0, 40.0)
      if how == :lifted_finger { tab.finger_up() } else { tab.cancel_touch() }
    }
  }
}

test "a drag is called off by Escape or by a change, and never by another pointer" {
  set_time_limit(120s)
  how = Interruption.all[each(0..Interruption.all.size)]
  (is_from_shelf, has_moved) = (each(true, false), each(true, false))
  tab = open_tab("/")
  tab.set_reduced_motion(true)
  camera = camera_of(tab)
  tab.click(if is_from_shelf { "Meadow" } else { "Summit" })
  before = saved_game(tab)
  top = if is_from_shelf { 180 } else { 120 }

  if is_from_shelf { tab.hover("Summit") } else { point(tab, pixel_at(camera, 0, 0, top)) }
  tab.pointer_down()
  if has_moved { point(tab, pixel_at(camera, -40, 40, top)) }
  interrupt(tab, how)
  point(tab, pixel_at(camera, -40, 120, top))
  tab.pointer_up()

  if how.calls_it_off {
    expect saved_game(tab) == before
  } else {
    expect saved_pose(tab, "The Molehill", 2).at == Point(-40, 120)
  }
}

test "postcards follow a drag before it's let go, and Escape calls it off" {
  tab = open_tab("/")
  middle = pixel_at(camera_of(tab), 0, 0, 120)
  tab.hover("Meadow")
  tab.pointer_down()
  point(tab, middle)
  expect tab.count(css(".sighting.waiting")) == 0
  tab.press("escape")
  tab.pointer_up()
  expect tab.count(css(".sighting.waiting")) == 2
  expect supports(tab) == ["loose", "loose"] and tab.is_disabled("Undo")
}

test "Escape calls off a drag and keeps its layer selected, and a second Escape lets go" {
  tab = open_link("/")
  tab.resize(1280, 800)
  tab.click("Meadow")
  middle = pixel_at(camera_of(tab), 0, 0, 120)
  pull(tab, middle, middle + Vector(60.0, 0.0))
  tab.press("escape")
  tab.pointer_up()
  expect saved_pose(tab, "The Molehill", 1).at == Point(0, 0) and selected(tab) == ["Meadow"]
  tab.press("escape")
  expect selected(tab).is_empty()
}

test "a press on the shelf that Escape has called off doesn't stack its layer" {
  tab = open_tab("/")
  tab.click("Meadow")
  tab.press("escape")
  tab.hover("Summit")
  tab.pointer_down()
  tab.press("escape")
  tab.hover(css("#model"))
  tab.pointer_up()
  expect supports(tab) == ["on Valley floor", "loose"]
}

test "Undo in the middle of a drag ends the drag" {
  tab = open_tab("/")
  camera = camera_of(tab)
  tab.click("Summit")
  pull(tab, pixel_at(camera, 0, 0, 120), pixel_at(camera, 120, 0, 120))
  tab.press("ctrl+z")
  tab.pointer_up()
  expect supports(tab) == ["loose", "loose"] and tab.is_enabled("Redo")
}

test "pinning a layer in the middle of a drag ends the drag" {
  tab = open_link("/")
  camera = camera_of(tab)
  tab.click("Summit")
  before = saved_pose(tab, "The Molehill", 2)
  pull(tab, pixel_at(camera, 0, 0, 120), pixel_at(camera, 120, 0, 120))
  tab.press("p")
  point(tab, pixel_at(camera, 160, 0, 120))
  tab.pointer_up()
  expect supports(tab) == ["loose", "on Valley floor pinned"]
  expect saved_pose(tab, "The Molehill", 2) == before
}

test "a second finger doesn't take over a drag, and an interrupted touch changes nothing" {
  tab = open_tab("/")
  middle = pixel_at(camera_of(tab), 0, 0, 120)
  tab.click("Summit")
  tab.finger_down(model(), middle.x, middle.y)
  tab.finger_move(model(), -60.0, 100.0)
  tab.finger_down(model(), 300.0, 80.0, finger: 2)
  tab.finger_up(finger: 2)
  expect supports(tab) == ["loose", "loose"]
  tab.cancel_touch()
  expect supports(tab) == ["loose", "on Valley floor"]
}

test "a palm that the device rejects doesn't end a drag" {
  tab = open_tab("/")
  camera = camera_of(tab)
  tab.click("Summit")
  pull(tab, pixel_at(camera, 0, 0, 120), pixel_at(camera, 120, 0, 120))
  tab.finger_down(model(), 40.0, 40.0)
  tab.cancel_touch()
  tab.pointer_up()
  expect saved_pose(tab, "The Molehill", 2).at.x == 120
}

// Drags the Summit off the model with one finger, and leaves the finger down.
fn lift_summit(tab: BrowserTab, middle: Vector, finger: Int) {
  tab.finger_down(model(), middle.x, middle.y, finger: finger)
  tab.finger_move(model(), -60.0, 100.0, finger: finger)
}

test "a void drag doesn't lock other fingers out, or end their drags" {
  tab = open_tab("/")
  middle = pixel_at(camera_of(tab), 0, 0, 120)
  tab.click("Summit")
  tab.finger_down(model(), 40.0, 40.0)
  tab.press("q")  // This turns the Summit, which makes the first finger's drag void.
  lift_summit(tab, middle, 2)
  expect supports(tab) == ["loose", "loose"]
  tab.finger_up()
  expect supports(tab) == ["loose", "loose"]
  tab.finger_up(finger: 2)
  tab.reload()
  expect supports(tab) == ["loose", "loose"]
}

test "a void drag stays void, even if the mountain changes back" {
  tab = open_tab("/")
  middle = pixel_at(camera_of(tab), 0, 0, 120)
  tab.click("Summit")
  lift_summit(tab, middle, 1)
  tab.press("ctrl+z")
  tab.press("ctrl+shift+z")
  expect supports(tab) == ["loose", "on Valley floor"]
  tab.finger_up()
  expect supports(tab) == ["loose", "on Valley floor"]
}

// The finger's button goes with the shelf, so the page never hears that it was lifted.
test "a finger that was on the shelf when the mountain was changed doesn't lock others out" {
  tab = open_tab("/")
  middle = pixel_at(camera_of(tab), 0, 0, 120)
  tab.click("Summit")
  tab.finger_down("Meadow", 20.0, 20.0)
  visit_mountain(tab, "Cowbell Hill")
  tab.click(css(".signpost"))
  tab.finger_up()
  tab.click(css(".peak", showing: "The Molehill"))
  lift_summit(tab, middle, 2)
  tab.finger_up(finger: 2)
  expect supports(tab) == ["loose", "loose"]
}
