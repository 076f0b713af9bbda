// Pins go wherever the stack does: through Undo, into the saved game and on to other tabs.
import test_tabs { becomes_true, css }
import ./player { loose_count, open_link, pinned, supports, type_number }
import ./rules/grid { Point, Pose }
import ./stored { cowbell_begun, open_game, saved_game, saved_pose, store_game }

with test_tabs

test "pinning and unpinning are steps for Undo and Redo, and Start over takes pins out" {
  tab = open_link("/?mountain=hill-1")
  for step in ["Hint", "Pin", "Undo"] { tab.click(step) }
  expect supports(tab) == ["on Valley floor", "loose", "loose"]
  tab.click("Undo")
  expect loose_count(tab) == 3
  for _ in 0..2 { tab.click("Redo") }
  expect pinned(tab) == ["Lea"]
  tab.click("Start over")
  expect supports(tab) == ["loose", "loose", "loose"]
  tab.click("Undo")
  expect pinned(tab) == ["Lea"]
  expect saved_pose(tab, "hill-1", 1) == Pose { at: Point(0, -40), turn: 2 }

  for step in ["Lea", "Unpin", "Undo"] { tab.click(step) }
  expect pinned(tab) == ["Lea"]
  for step in ["Start over", "Lea"] { tab.click(step) }
  expect supports(tab) == ["on Valley floor", "loose", "loose"]
}

test "a pin shows in another tab, and belongs to just its own mountain" {
  set_time_limit(120s)
  (first, second) = (open_link("/?mountain=fell-12"), open_link("/?mountain=fell-12"))
  first.click("Hint")
  first.click("Pin")
  expect becomes_true(5s, () => pinned(second) == ["Downs"])
  second.reload()
  expect pinned(second) == ["Downs"]

  type_number(second, "Hill", "12")
  second.click("Hint")
  expect loose_count(second) == 2 and pinned(second).is_empty() and pinned(first) == ["Downs"]

  type_number(second, "Fell", "12")
  second.click("Downs")
  second.click("Unpin")
  expect becomes_true(5s, () => pinned(first).is_empty())
  first.click("Undo")
  expect becomes_true(5s, () => pinned(second) == ["Downs"])
}

test "a tab that has missed a pin shows it, and doesn't move the layer" {
  set_time_limit(120s)
  (tab, other) = (open_link("/"), open_link("/", browser: "other"))
  for it in [tab, other] { it.click("Meadow") }
  other.click("Pin")
  missed = saved_game(other)
  store_game(tab, missed, is_heard: false)
  tab.click(each("Turn left", "Take off", "Pin", "Hint", "Undo"))
  expect saved_game(tab) == missed and pinned(tab) == ["Meadow"]
}

test "a game that was saved before there were pins opens as it was, and can then keep one" {
  tab = open_game(cowbell_begun().stored(form: :old_text))
  expect supports(tab) == ["on Valley floor", "loose", "loose"]
  tab.press("p")
  expect tab.is_visible("Press a layer first, to select it.")

  tab.click("Meadow")
  tab.click("Pin")
  tab.reload()
  expect supports(tab) == ["on Valley floor pinned", "loose", "loose"]
  expect saved_pose(tab, "Cowbell Hill", 1) == Pose { at: Point(80, -40), turn: 5 }
  tab.click(css(".signpost"))
  expect tab.is_visible("You've rebuilt 1 of 8.")
}
