// Several tabs share one saved game, and none may lose what another has built.
import random
import test_tabs { open_tab }
import ./player { camera_of, pixel_at, pull, supports, visit_mountain }
import ./stored { saved_game, store_game }

with test_tabs

const layers = ["Meadow", "Pasture", "Summit"]
const layer_keys = ["q", "left", "right", "h", "x"]

test "moves that are shared between two tabs build what they would in one" {
  set_time_limit(120s)
  var rng = random.new(each(0..4))
  alone = open_tab("/", browser: "alone")
  tabs = [open_tab("/"), open_tab("/")]
  for tab in [alone, tabs[0], tabs[1]] {
    tab.set_reduced_motion(true)
    visit_mountain(tab, "Cowbell Hill")
  }

  for _ in 0..8 {
    (layer, key) = (layers[rng.below(layers.size)], layer_keys[rng.below(layer_keys.size)])
    for tab in [alone, tabs[rng.below(2)]] {
      tab.click(layer)
      tab.press(key)
    }

    expect saved_game(tabs[0]) == saved_game(alone)
    expect supports(tabs[0]) == supports(alone) and supports(tabs[1]) == supports(alone)
  }
}

// A frozen tab isn't told of another's saves.
test "whatever a tab does first after missing a save, it shows that stack and keeps it" {
  set_time_limit(120s)
  (tab, other) = (open_tab("/"), open_tab("/", browser: "other"))
  for it in [tab, other] { it.set_reduced_motion(true) }
  tab.click("Meadow")
  tab.click("Turn left")
  tab.click("Undo")
  other.click("Summit")
  missed = saved_game(other)
  store_game(tab, missed, is_heard: false)
  tab.click(each("Summit", "Turn right", "Take off", "Hint", "Start over", "Undo", "Redo"))
  expect saved_game(tab) == missed
  expect supports(tab) == supports(other)
}

test "a drag is void if another tab moves before it's let go" {
  (tab, other) = (open_tab("/"), open_tab("/"))
  camera = camera_of(tab)
  tab.click("Meadow")
  pull(tab, pixel_at(camera, 0, 120, 120), pixel_at(camera, 40, 120, 120))
  other.click("Summit")
  tab.pointer_up()
  expect supports(tab) == ["on Valley floor", "on Meadow"] and supports(other) == supports(tab)
}
