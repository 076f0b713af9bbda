// The page's plainest uses, and random play.
import test_tabs { css, open_tab }
import ./player { camera_of, color_at, pixel_at, supports }
import ./rules/atlas { molehill }

with test_tabs

test "the example in README.md wins The Molehill without Hint" {
  tab = open_tab("/")
  tab.click("Meadow")
  tab.click("Summit")
  expect supports(tab) == ["on Valley floor", "on Meadow"]
  expect tab.texts(css(".sighting.disagrees")) == ["The red hut cannot see the blue hut."]
  tab.click("Meadow")
  tab.click("Turn left")
  expect tab.is_visible("The Molehill, whole again")
}

test "pressing a loose layer stacks it, and the shelf says where it is" {
  tab = open_tab("/")
  expect tab.texts(css(".slice small")) == ["loose", "loose"]
  tab.click("Meadow")
  tab.click("Summit")
  tab.click("Summit")
  expect tab.texts(css(".slice small")) == ["on Valley floor", "on Meadow"]
}

test "a postcard is judged afresh as each layer goes on" {
  tab = open_tab("/")
  expect tab.texts(css(".sighting.waiting"))
    == ["The red hut can see the tower.", "The red hut cannot see the blue hut."]
  expect tab.texts(css(".sighting.agrees")) == ["The red hut can see the summit cloud."]
  tab.click("Meadow")
  tab.click("Summit")
  expect tab.count(css(".sighting.waiting")) == 0
  expect tab.texts(css(".sighting.disagrees")) == ["The red hut cannot see the blue hut."]
  expect tab.is_visible("Postcards: 0 of 1 true")
}

test "a big layer is refused while a small one is in its way" {
  tab = open_tab("/")
  tab.click("Summit")
  tab.click("Meadow")
  expect tab.is_visible("There's no room for that. Move a smaller layer, or take it off.")
  expect supports(tab) == ["loose", "on Valley floor"]
  expect tab.is_disabled("Turn left")
}

test "taking a layer off takes its pile, and Undo and Redo retrace that" {
  tab = open_tab("/")
  expect tab.is_disabled("Undo") and tab.is_disabled("Start over")
  tab.click("Meadow")
  expect tab.is_visible("1 layer still to stack.")
  tab.click("Summit")
  tab.click("Meadow")
  tab.click("Hop")
  expect tab.is_visible("No other layer has room for it.")
  tab.click("Take off")
  expect supports(tab) == ["loose", "loose"] and tab.is_disabled("Take off")
  tab.press("ctrl+z")
  expect supports(tab) == ["on Valley floor", "on Meadow"]
  tab.click("Undo")
  expect supports(tab) == ["on Valley floor", "loose"]
  tab.click("Redo")
  tab.click("Start over")
  expect supports(tab) == ["loose", "loose"] and tab.is_disabled("Redo")
}

test "the arrow keys slide a layer to the edge, and no farther" {
  tab = open_tab("/")
  tab.press_in("Meadow", "enter")
  tab.press("right")
  expect tab.is_visible("1 layer still to stack.")
  for _ in 0..12 { tab.press("right") }
  expect tab.is_visible("It can't slide any farther that way.")
}

test "the help lists the keys, which leave the model alone while it's open" {
  tab = open_tab("/")
  tab.click("Meadow")
  tab.click("How to play")
  expect tab.has_text(css("dialog"), "Hop to another layer")
  tab.press("x")
  tab.click("Got it")
  expect supports(tab) == ["on Valley floor", "loose"]
  tab.press("x")
  expect supports(tab) == ["loose", "loose"]
}

test "a sight line is drawn between its landmarks, in red if its postcard disagrees" {
  tab = open_tab("/")
  camera = camera_of(tab)
  tab.click("Meadow")
  tab.click("Summit")

  // The Meadow lands unturned in the middle, so both huts are where the atlas lists them.
  (red, blue) = (molehill.layers[0].buildings[0].at, molehill.layers[1].buildings[1].at)
  start = pixel_at(camera, red.x, red.y, 112)
  on_line = start.toward(pixel_at(camera, blue.x, blue.y, 172), 0.8)

  // A see-through copy of the line lies over it, and blending rounds each channel by up to one.
  color = color_at(tab, on_line)
  expect [color.r - 217, color.g - 47, color.b - 38].all(error => error.abs() <= 1)
}

test "random play never breaks the page" {
  set_time_limit(180s)
  tab = open_tab("/")
  tab.set_reduced_motion(true)
  tab.run_random_steps(40)
}
