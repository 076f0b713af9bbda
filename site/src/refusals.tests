// A move is either made, or the page says why it wasn't.
import test_tabs { BrowserTab, css, open_tab }
import ./drawing/aim
import ./drawing/piece { Piece }
import ./player { camera_of, notice, press_hint, pull, visit_mountain }
import ./rules/atlas { two_sisters }
import ./rules/grid { Pose }
import ./rules/mountain { Place }
import ./rules/vector { Vector }
import ./stored { saved_game }

with test_tabs

// The Saddle has no room at two of its six angles.
fn hinted_sisters(is_won: Bool) -> BrowserTab {
  tab = open_tab("/")
  tab.set_reduced_motion(true)
  visit_mountain(tab, two_sisters.title)
  press_hint(tab, 3)
  if is_won { tab.click("Hint") }
  expect tab.is_disabled("Hint") == is_won
  tab
}

// A move that's made is undone again, so that each is tried on the same stack.
fn is_made_or_explained(tab: BrowserTab, move: fn()) -> Bool {
  expect tab.count(css(".notice")) == 0
  before = saved_game(tab)
  move()
  if saved_game(tab) == before { return tab.is_visible(css(".notice")) }
  tab.click("Undo")
  true
}

test "each key makes its move or says why not, whether or not the mountain is won" {
  set_time_limit(120s)
  tab = hinted_sisters(each(true, false))
  for layer in ["Saddle", "Little sister"] {
    for key in ["q", "e", "h", "x", "left", "right", "up", "down"] {
      tab.click(layer)
      expect is_made_or_explained(tab, () => tab.press(key))
    }
  }
}

// The arrow keys aren't moves then, and scroll the page.
test "with no layer selected, each key says why it does nothing" {
  tab = hinted_sisters(each(true, false))
  for key in ["q", "e", "h", "x", "p"] {
    tab.press("escape")
    expect is_made_or_explained(tab, () => tab.press(key))
  }
}

test "a swivel to any angle is made, or says why not" {
  set_time_limit(120s)
  tab = hinted_sisters(each(true, false))
  camera = camera_of(tab, puzzle: two_sisters)
  (layer, place) = (two_sisters.layers[1], two_sisters.answer[1])
  knobs = List.filled_by(6, turn => {
    aim.knob_pixel(camera, layer, Piece(1, Place { ..place, pose: Pose { ..place.pose, turn } }))
  })

  for turn, knob in knobs {
    if turn == place.pose.turn { continue }
    tab.click(layer.name)
    expect is_made_or_explained(tab, () => {
      pull(tab, knobs[place.pose.turn], knob)
      tab.pointer_up()
    })
  }
}

test "spinning the table clears a refusal" {
  tab = open_tab("/")
  tab.press("q")
  pull(tab, Vector(40.0, 40.0), Vector(140.0, 40.0))
  expect notice(tab) == "Press a layer first, to select it."
  tab.pointer_up()
  expect notice(tab) == ""
}
