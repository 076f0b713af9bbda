// Any stack may win, so players go on to try others.
import test_tabs { BrowserTab, css, open_tab }
import ./player {
  has_banner, is_on_screen, model, press_hint, supports, visit_mountain, win_by_hints,
}

with test_tabs

const banner = "The Molehill, whole again"
const tool_names = ["Turn left", "Turn right", "Hop", "Take off", "Pin"]

fn won_molehill() -> BrowserTab {
  tab = open_tab("/")
  press_hint(tab, 2)
  tab
}

test "a won mountain keeps its tools, and says why a move is refused" {
  tab = won_molehill()
  expect tab.is_visible(banner) and tool_names.all(name => tab.is_visible(name))
  expect tab.is_visible("The Summit is now where the old survey has it.")
  tab.click("Meadow")
  expect not tab.has_text(css("body"), "until no line is red")
  tab.click("Hop")
  expect tab.is_visible("No other layer has room for it.") and tab.is_visible(banner)
}

test "Take off ends a win, which is remembered, and Undo brings it back" {
  tab = won_molehill()
  picture = tab.bounding_box(model())
  tab.click("Meadow")
  tab.click("Take off")
  expect supports(tab) == ["loose", "loose"] and not tab.is_visible(banner)
  expect tab.bounding_box(model()) == picture
  tab.click(css(".signpost"))
  expect tab.texts(css(".peak"))[0] == "The Molehill Rebuilt"
  tab.click("Close")
  tab.click("Undo")
  expect supports(tab) == ["on Valley floor", "on Meadow"] and tab.is_visible(banner)
}

test "the advice to slide and turn shows on a whole mountain that isn't won" {
  tab = open_tab("/")
  tab.click("Meadow")
  tab.click("Summit")
  expect tab.is_visible("Every layer is on. Slide and turn them until no line is red.")
}

test "a layer stays selected while it goes from one win to another" {
  tab = won_molehill()
  tab.click("Summit")
  for _ in 0..2 { tab.click("Turn left") }
  expect tab.is_visible(banner) and tab.is_enabled("Turn left")
}

test "the banner covers nothing, and the model holds still as it comes and goes" {
  set_time_limit(120s)
  (width, height) = each((1280, 800), (920, 600), (768, 1024), (390, 800))
  tab = open_tab("/")
  tab.set_reduced_motion(true)
  tab.resize(width, height)
  visit_mountain(tab, "The Sleeping Marmot")  // This has the longest title.
  if each(false, true) { tab.click("See the view from the lone pine") }
  tab.click("Hint")
  before = tab.bounding_box(model())
  win_by_hints(tab)
  expect tab.bounding_box(model()) == before

  victory = tab.bounding_box(css(".victory"))
  expect not victory.overlaps(before) and not victory.overlaps(tab.bounding_box(css(".tools")))
  expect not tab.overflows_horizontally(css(".victory"))
  for part in [css(".victory"), css(".tools"), model()] {
    expect is_on_screen(tab, part, width, height)
  }

  tab.click("Undo")
  expect not has_banner(tab) and tab.bounding_box(model()) == before
}
