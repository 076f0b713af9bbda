import test_tabs { css, open_tab }

with test_tabs

test "pressing a loose layer stacks it, and the shelf says where it is" {
  tab = open_tab("/")
  expect tab.texts(css(".slice small")) == ["loose", "loose"]
  tab.click("Meadow")
  tab.click("Summit")
  tab.click("Summit")
  expect tab.texts(css(".slice small")) == ["on Valley floor", "on Meadow"]
}
