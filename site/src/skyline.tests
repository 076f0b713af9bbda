// Opening a building's view, and what it shows.
import test_tabs { TestColor, css, open_tab, role, wait }
import ./player { camera_of, grass, is_cliff_of, pixel_at, press_at, press_hint, visit_mountain }
import ./rules/atlas { molehill, old_king }

with test_tabs

test "a stamp opens its hut's view, which follows the model" {
  tab = open_tab("/")
  tab.click("See the view from the red hut")
  expect tab.is_visible("In sight: summit cloud. Hidden: nothing.")
  box = tab.bounding_box(css("#skyline"))
  expect tab.color_at(css("#skyline"), box.width / 2.0 - 60.0, box.height * 0.8) == grass

  press_hint(tab, 2)
  expect tab.is_visible("In sight: tower, summit cloud. Hidden: blue hut.")
  meadow_cliff = TestColor { r: 179, g: 160, b: 119, a: 255 }
  expect tab.color_at(css("#skyline"), box.width / 2.0 - 60.0, box.height * 0.75) == meadow_cliff
  tab.click("Close the view")
  expect tab.count(css("#skyline")) == 0
}

test "tapping a hut opens its view, and a building on a loose layer has none" {
  tab = open_tab("/")
  hut = molehill.layers[0].buildings[0].at
  press_at(tab, pixel_at(camera_of(tab), hut.x, hut.y, 85))
  expect tab.is_visible("In sight: summit cloud. Hidden: nothing.")
  tab.click(role(:tab, name: "tower"))
  expect tab.is_visible("The tower is on a loose layer. Stack that to see its view.")
}

test "the arrow keys go between the views without sliding the selected layer" {
  tab = open_tab("/")
  tab.click("Meadow")
  tab.click("See the view from the red hut")
  tab.press_in(role(:tab, name: "red hut"), "right")
  expect tab.is_focused(role(:tab, name: "blue hut"))
  tab.click("Undo")
  expect tab.is_disabled("Undo")
}

test "from the tower of The Old King, the Throne's cliff has no streaks of ground" {
  set_time_limit(120s)
  tab = open_tab("/")
  tab.set_reduced_motion(true)
  visit_mountain(tab, "The Old King")
  for layer in old_king.layers[1..] { tab.click(layer.name) }
  tab.click("See the view from the tower")
  expect tab.is_visible("In sight: red hut, lone pine, summit cloud, yellow hut. Hidden: blue hut.")
  wait(100ms)
  for x in 325..375 {
    expect is_cliff_of(tab.color_at(css("#skyline"), F64(x), 150.0), 2, old_king.layers.size)
  }
}
