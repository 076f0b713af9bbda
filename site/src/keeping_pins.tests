// Pins go wherever the stack does: through Undo, into the saved game and on to other tabs.
import test_tabs { css }
import ./player { loose_count, open_link, pinned, supports }
import ./rules/grid { Point, Pose }
import ./stored { cowbell_begun, open_game, saved_pose }

with test_tabs

test "pinning and unpinning are steps for Undo and Redo, and Start over takes pins out" {
  tab = open_link("/?mountain=hill-1")
  for step in ["Hint", "Pin", "Undo"] { tab.click(step) }
  expect supports(tab) == ["on Valley floor", "loose", "loose"]
  tab.click("Undo")
  expect loose_count(tab) == 3
  for _ in 0..2 { tab.click("Redo") }
  expect pinned(tab) == ["Lea"]
  tab.click("Start over")
  expect supports(tab) == ["loose", "loose", "loose"]
  tab.click("Undo")
  expect pinned(tab) == ["Lea"]
  expect saved_pose(tab, "hill-1", 1) == Pose { at: Point(0, -40), turn: 2 }

  for step in ["Lea", "Unpin", "Undo"] { tab.click(step) }
  expect pinned(tab) == ["Lea"]
  for step in ["Start over", "Lea"] { tab.click(step) }
  expect supports(tab) == ["on Valley floor", "loose", "loose"]
}

test "a game that was saved before there were pins opens as it was, and can then keep one" {
  tab = open_game(cowbell_begun().stored(form: :old_text))
  expect supports(tab) == ["on Valley floor", "loose", "loose"]
  tab.press("p")
  expect tab.is_visible("Press a layer first, to select it.")

  tab.click("Meadow")
  tab.click("Pin")
  tab.reload()
  expect supports(tab) == ["on Valley floor pinned", "loose", "loose"]
  expect saved_pose(tab, "Cowbell Hill", 1) == Pose { at: Point(80, -40), turn: 5 }
  tab.click(css(".signpost"))
  expect tab.is_visible("You've rebuilt 1 of 8.")
}
