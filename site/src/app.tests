import test_tabs { css, open_tab }

with test_tabs

test "pressing a loose layer stacks it, and the shelf says where it is" {
  tab = open_tab("/")
  expect tab.texts(css(".slice small")) == ["loose", "loose"]
  tab.click("Meadow")
  tab.click("Summit")
  tab.click("Summit")
  expect tab.texts(css(".slice small")) == ["on Valley floor", "on Meadow"]
}

test "a postcard is judged afresh as each layer goes on" {
  tab = open_tab("/")
  expect tab.texts(css(".sighting.waiting"))
    == ["The red hut can see the tower.", "The red hut cannot see the blue hut."]
  expect tab.texts(css(".sighting.agrees")) == ["The red hut can see the summit cloud."]
  tab.click("Meadow")
  tab.click("Summit")
  expect tab.count(css(".sighting.waiting")) == 0
  expect tab.texts(css(".sighting.disagrees")) == ["The red hut cannot see the blue hut."]
  expect tab.is_visible("Postcards: 0 of 1 true")
}
