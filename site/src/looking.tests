// Turning the table, looking from above, and picking out one postcard's lines.
import math { tau }
import test_tabs { BrowserTab, css, open_tab }
import ./drawing/camera { Camera, overhead_pitch }
import ./player { camera_of, color_at, pixel_at, pull, visit_mountain }
import ./rules/atlas { echo_pass, molehill }
import ./rules/vector { Vector }
import ./stored { saved_pose }

with test_tabs

// This looks at a hut's wall, between its window and its right corner.
fn wall_color(tab: BrowserTab, camera: Camera, x: Int, y: Int, ground: Int) -> (Int, Int, Int) {
  color = color_at(tab, pixel_at(camera, x, y, ground + 8) + Vector(27.0 * camera.scale, 0.0))
  (color.r / 10, color.g / 10, color.b / 10)
}

const red_paint = (21, 6, 4)
const blue_paint = (6, 12, 20)

test "Turn left carries a hut counterclockwise, and Turn right carries it back" {
  tab = open_tab("/")
  camera = camera_of(tab)
  hut = molehill.layers[1].buildings[1].at
  tab.click("Meadow")
  tab.click("Turn left")
  pose = saved_pose(tab, "The Molehill", 1)
  expect pose.turn == 1
  expect wall_color(tab, camera, pose.at.x - hut.y, pose.at.y + hut.x + hut.y, 120) == blue_paint
  tab.click("Turn right")
  expect saved_pose(tab, "The Molehill", 1).turn == 0
}

test "the table turns by a drag or a button, and the arrow keys follow the view" {
  tab = open_tab("/")
  camera = camera_of(tab)
  hut = molehill.layers[0].buildings[0].at
  tab.click("Summit")
  for _ in 0..4 { tab.click("Walk round") }
  tab.press("right")
  expect saved_pose(tab, "The Molehill", 2).at.x == -40

  pull(tab, Vector(50.0, 50.0), Vector(300.0, 50.0))
  tab.pointer_up()
  expect wall_color(tab, Camera { ..camera, yaw: tau / 2.0 + 2.0 }, hut.x, hut.y, 60) == red_paint
}

test "a layer can be dragged from above" {
  tab = open_tab("/")
  tab.click("Summit")
  tab.click("From above")
  camera = camera_of(tab, pitch: overhead_pitch)
  pull(tab, pixel_at(camera, 0, 0, 0), pixel_at(camera, 0, 160, 0))
  tab.pointer_up()
  at = saved_pose(tab, "The Molehill", 2).at
  expect (at.x, at.y) == (0, 160)
}

test "pointing at a postcard hides the other postcards' lines" {
  tab = open_tab("/")
  visit_mountain(tab, "Echo Pass")
  camera = camera_of(tab, puzzle: echo_pass)
  (hut, tower) = (echo_pass.layers[0].buildings[0].at, echo_pass.layers[0].buildings[1].at)
  on_line = pixel_at(camera, hut.x, hut.y, 112).toward(pixel_at(camera, tower.x, tower.y, 172), 0.5)
  with_line = color_at(tab, on_line)
  tab.hover(css(".postcard", showing: "Yuki"))
  expect color_at(tab, on_line) != with_line
  tab.hover(css(".postcard", showing: "Ada"))
  expect color_at(tab, on_line) == with_line
}

test "Slide nearer takes back Slide away" {
  tab = open_tab("/")
  tab.click("Summit")
  tab.press("up")
  tab.press("down")
  at = saved_pose(tab, "The Molehill", 2).at
  expect (at.x, at.y) == (0, 0)
}

test "tabbing to a postcard hides the other postcards' lines" {
  tab = open_tab("/")
  visit_mountain(tab, "Echo Pass")
  camera = camera_of(tab, puzzle: echo_pass)
  (hut, tower) = (echo_pass.layers[0].buildings[0].at, echo_pass.layers[0].buildings[1].at)
  on_line = pixel_at(camera, hut.x, hut.y, 112).toward(pixel_at(camera, tower.x, tower.y, 172), 0.5)
  with_line = color_at(tab, on_line)
  tab.press_in("See the view from the red hut", "tab")
  expect tab.is_focused("See the view from the blue hut")
  expect color_at(tab, on_line) != with_line
  tab.press("shift+tab")
  expect color_at(tab, on_line) == with_line
}

test "the page says what the dots beside a sentence mean" {
  tab = open_tab("/")
  expect tab.has_text(css(".legend"), "Waiting for a loose layer")
}
