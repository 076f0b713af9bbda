// The chooser, and Next mountain.
import test_tabs { BrowserTab, css, open_tab }
import ./player {
  has_banner, loose_count, open_link, press_hint, shows_far, tallies, type_number, visit_mountain,
}
import ./rules/grid { Point }
import ./stored { Form, Game, open_game, saved_pose }

with test_tabs

const refusal = "Pick a number from 1 to 999."

fn offers(tab: BrowserTab) -> List<Text> { tab.texts(css(".far-ranges li button")) }

test "the far ranges are open from the start, and are counted apart from the eight" {
  set_time_limit(120s)
  tab = open_link("/")
  tab.click(css(".signpost"))
  expect tab.is_visible("You've rebuilt 0 of 8.") and offers(tab) == ["Hill 1", "Fell 1", "Peak 1"]
  tab.click("Hill 1")
  expect shows_far(tab, :hill, 1) and loose_count(tab) == 3 and tab.count(css(".postcard")) == 2
  for name in tab.texts(css(".slice strong")) { tab.click(name) }
  expect loose_count(tab) == 0 and not has_banner(tab)
  tab.click("Start over")
  press_hint(tab, 3)
  expect has_banner(tab)

  tab.click(css(".signpost"))
  expect tallies(tab)[0] == "1 hill rebuilt"
  tab.click("Hill 2")
  press_hint(tab, 3)
  type_number(tab, "Hill", "1")
  expect shows_far(tab, :hill, 1) and has_banner(tab)
  tab.click("Next mountain")
  expect shows_far(tab, :hill, 3) and loose_count(tab) == 3
  tab.click(css(".signpost"))
  expect tallies(tab) == ["2 hills rebuilt", "0 fells rebuilt", "0 peaks rebuilt"]
  expect tab.is_visible("You've rebuilt 0 of 8.") and offers(tab) == ["Hill 3", "Fell 1", "Peak 1"]
}

test "anything but a whole number from 1 to 999 is refused" {
  set_time_limit(120s)
  tab = open_link("/?mountain=peak-1")
  for digits in ["0", "1000", "2.5", "ten", "", "-3", "1e2", "99999999999999999999"] {
    tab.click(css(".signpost"))
    expect not tab.is_visible(refusal)
    type_number(tab, "Peak", digits)
    expect tab.is_visible(refusal)
    tab.click("Close")
    expect shows_far(tab, :peak, 1)
  }

  type_number(tab, "Fell", "x")
  type_number(tab, "Fell", " 012 ")
  expect shows_far(tab, :fell, 12) and tab.count(css(".chooser")) == 0
}

test "choosing the mountain that's open keeps its Undo, and choosing another doesn't" {
  tab = open_link("/?mountain=hill-1")
  press_hint(tab, 1)
  tab.click(css(".signpost"))
  tab.click("Hill 1")
  expect tab.is_enabled("Undo")
  tab.click(css(".signpost"))
  tab.click("Fell 1")
  expect shows_far(tab, :fell, 1) and tab.is_disabled("Undo")
}

test "Next mountain goes round to one that's still in pieces" {
  tab = open_tab("/")
  press_hint(tab, 2)
  visit_mountain(tab, "The Old King")
  press_hint(tab, 6)
  expect tab.is_visible("Postcards: 3 of 3 true")
  tab.click("Next mountain")
  expect tab.texts(css(".signpost")) == ["2 of 8 Cowbell Hill"]
}

test "Next mountain goes round to the last hill that's left, and then says that there are none" {
  set_time_limit(120s)
  hills: List<Text> = List.filled_by(999, i => "hill-{i + 1}")
  game = Game { latest: "hill-5", rebuilt: hills.filter(it => it != "hill-4") }
  tab = open_game(game.stored(form: each(Form.all)))
  press_hint(tab, 3)
  tab.click("Next mountain")
  expect shows_far(tab, :hill, 4)
  press_hint(tab, 3)
  expect tab.is_visible("You've rebuilt every hill!") and not tab.is_visible("Next mountain")
  tab.click(css(".victory button", text: "The far ranges"))
  expect offers(tab) == ["Fell 1", "Peak 1"] and tallies(tab)[0] == "999 hills rebuilt"
}

test "Next mountain goes round from Peak 999 to Peak 1" {
  set_time_limit(120s)
  tab = open_link("/")
  type_number(tab, "Peak", "999")
  expect shows_far(tab, :peak, 999)
  press_hint(tab, 6)
  expect has_banner(tab)
  tab.click("Next mountain")
  expect shows_far(tab, :peak, 1) and loose_count(tab) == 6
}

test "choosing a mountain closes the skyline and turns the table back, but keeps From above" {
  tab = open_link("/")
  for step in ["From above", "Walk round", "Walk round", "See the view from the red hut"] {
    tab.click(step)
  }

  expect tab.count(css(".lookout")) == 1
  visit_mountain(tab, "Cowbell Hill")
  expect tab.attribute("From above", "aria-pressed") == "true" and tab.count(css(".lookout")) == 0
  tab.click("Summit")
  expect saved_pose(tab, "Cowbell Hill", 3).at == Point(0, 0)
  tab.press("right")
  expect saved_pose(tab, "Cowbell Hill", 3).at == Point(40, 0)
  tab.reload()
  expect tab.attribute("From above", "aria-pressed") == "false"
}
