// A layer's button can be pressed or dragged, and has to tell which was meant.
import random
import test_tabs { BrowserTab, css, open_tab }
import ./player { supports }
import ./rules/vector { Vector }

with test_tabs

// The Meadow is stacked, the Summit is loose, and neither is selected.
fn half_built() -> BrowserTab {
  tab = open_tab("/")
  tab.click("Meadow")
  tab.press("escape")
  tab
}

fn drawn_point(tab: BrowserTab, button: Str, edit rng: random.Rng) -> Vector {
  box = tab.bounding_box(button)
  Vector(5.0 + (box.width - 10.0) * rng.float(), 5.0 + (box.height - 10.0) * rng.float())
}

test "a press that ends on its button is a click, however it slips" {
  set_time_limit(120s)
  name = each("Meadow", "Summit")
  tab = half_built()
  var rng = random.new(each(0..3))
  for step in 0..3 {
    at = drawn_point(tab, name, edit rng)
    tab.point_at(name, at.x, at.y)
    if step == 0 { tab.pointer_down() }
  }

  tab.pointer_up()
  expect supports(tab) == ["on Valley floor", if name == "Summit" { "on Meadow" } else { "loose" }]
  expect tab.attribute(name, "aria-pressed") == "true"
}

test "a press that leaves its button, and never reaches the model, moves nothing" {
  set_time_limit(120s)
  (name, end) = each(("Meadow", "Summit"), ("Summit", "Meadow"), ("Meadow", css("h1")))
  is_finger = each(false, true)
  tab = half_built()
  if is_finger {
    tab.finger_down(name, 40.0, 40.0)
    tab.finger_move(name, -6.0, 40.0)
    tab.finger_move(end, 10.0, 10.0)
    tab.finger_up()
  } else {
    tab.hover(name)
    tab.pointer_down()
    tab.hover(end)
    tab.pointer_up()
  }

  expect supports(tab) == ["on Valley floor", "loose"]
}

test "a press on the shelf that slips a few pixels doesn't take the pile off" {
  tab = open_tab("/")
  tab.click("Meadow")
  tab.click("Summit")
  tab.point_at("Meadow", 40.0, 40.0)
  tab.pointer_down()
  tab.point_at("Meadow", 46.0, 40.0)
  tab.pointer_up()
  expect supports(tab) == ["on Valley floor", "on Meadow"]
}
