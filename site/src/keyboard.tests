// Whatever resting the pointer shows, someone with only a keyboard can see too.
import test_tabs { BrowserTab, TestColor, css, open_tab, wait }
import ./drawing/scene { Spot }
import ./player { camera_of, model, visit_mountain, win_by_hints }
import ./rules/atlas { cloven_horn, two_sisters }
import ./rules/puzzle { Puzzle }
import ./rules/stacks { answer_of }
import ./rules/vector { Vector }

with test_tabs

test "each tooltip that the focus can't reach is in the legend" {
  tab = open_tab("/")
  if each(false, true) { tab.click("Meadow") }
  unreached = "[data-tip]:not(button)"
  explained = tab.texts(css(".legend li")).map(line => `:not([data-tip="` + line + `"])`).join("")
  expect tab.count(css(unreached)) > 0
  expect tab.count(css(unreached + explained)) == 0
}

// A pixel halfway along each of a finished mountain's sight lines.
fn line_pixels(tab: BrowserTab, puzzle: Puzzle) -> List<Vector> {
  (mountain, camera) = (answer_of(puzzle), camera_of(tab, puzzle: puzzle))
  puzzle.sightings().map(it => {
    (some(from), some(to)) =
      (mountain.tip(it.viewer), mountain.tip(it.target)) else panic("a landmark is loose")
    middle = Spot(from).toward(Spot(to), 0.5)
    camera.project(middle.ground, middle.height)
  })
}

fn colors_at(tab: BrowserTab, pixels: [Vector]) -> List<TestColor> {
  wait(100ms)
  pixels.map(pixel => tab.color_at(model(), pixel.x, pixel.y))
}

test "the focus picks out each postcard's lines as the pointer does, and a press doesn't" {
  set_time_limit(120s)
  puzzle = each(two_sisters, cloven_horn)
  tab = open_tab("/")
  tab.set_reduced_motion(true)
  visit_mountain(tab, puzzle.title)
  win_by_hints(tab)
  tab.click("See the view from the red hut")
  tab.hover(css("h1"))
  pixels = line_pixels(tab, puzzle)
  every_line = colors_at(tab, pixels)

  for card in puzzle.postcards {
    stamp = "See the view from the {card.viewer.label}"
    tab.hover(stamp)
    own_lines = colors_at(tab, pixels)
    expect own_lines != every_line
    tab.hover(css("h1"))
    tab.press_in("How to play", "tab")
    expect colors_at(tab, pixels) == every_line
    tab.focus(stamp)
    expect colors_at(tab, pixels) == own_lines

    // A press gives the stamp the focus too, but mustn't leave the other lines hidden.
    tab.click(css("h1"))
    tab.tap(stamp)
    expect colors_at(tab, pixels) == every_line
  }
}
