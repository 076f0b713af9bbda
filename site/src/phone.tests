// On a phone the page is one column, and the model stays in sight while the rest scrolls.
import test_tabs { BrowserTab, css, open_blank_tab, wait }
import ./player { is_on_screen, model, visit_mountain }

with test_tabs

const width = 390
const height = 800

fn on_phone(title: Str, hints: Int) -> BrowserTab {
  tab = open_blank_tab()
  tab.add_touch_screen()
  tab.set_reduced_motion(true)
  tab.resize(width, height)
  tab.visit("/")
  visit_mountain(tab, title)
  for _ in 0..hints { tab.click("Hint") }
  tab
}

// Scrolls until the target is just above the bottom of the screen, or as near as it goes.
fn scroll_to(tab: BrowserTab, target: Str) {
  box = tab.bounding_box(target)
  tab.scroll_by(model(), 0.0, box.y + box.height + 4.0 - F64(height))
  wait(500ms)
}

// The model, the tools, any banner and the target are all on the screen, and none covers another.
fn shows_with_model(tab: BrowserTab, target: Str) -> Bool {
  var parts: List<Text> = [model(), css(".tools"), target]
  if tab.count(css(".victory")) == 1 and target != css(".victory") { parts.push(css(".victory")) }
  boxes = parts.map(part => tab.bounding_box(part))
  parts.all(part => is_on_screen(tab, part, width, height))
    and boxes.all(box => boxes.count(other => other.overlaps(box)) == 1)
}

test "Uncle Otto's postcard can be watched while a layer is turned" {
  tab = on_phone("The Old King", 5)
  otto = css(".postcard", showing: "Uncle Otto")
  scroll_to(tab, otto)
  expect shows_with_model(tab, otto)
  expect tab.texts(css(".postcard:last-of-type .sighting")).size == 3
  expect tab.texts(css(".sighting.disagrees")) == ["The blue hut cannot see the red hut."]
  tab.tap("Turn left")
  expect shows_with_model(tab, otto)
}

test "a win shows its banner with the tools and the whole model" {
  tab = on_phone("The Molehill", 2)
  expect shows_with_model(tab, css(".victory"))
  expect is_on_screen(tab, "Next mountain", width, height)
}
