// What only holds for a game in the old single text. What holds for both forms is in saving.tests.
import test_tabs { css }
import ./player { has_banner, loose_count, marks, press_hint, supports, visit_mountain }
import ./rules/grid { Point, Pose }
import ./stored {
  as_old_text, cowbell_begun, hill_2_won, open_game, saved_pose, two_rebuilt, unreadable,
  with_turn_of_7,
}

with test_tabs

test "a game that was saved before there were pins opens as it was, and can then keep one" {
  tab = open_game(cowbell_begun().stored(form: :old_text))
  expect supports(tab) == ["on Valley floor", "loose", "loose"]
  tab.press("p")
  expect tab.is_visible("Press a layer first, to select it.")

  tab.click("Meadow")
  tab.click("Pin")
  tab.reload()
  expect supports(tab) == ["on Valley floor pinned", "loose", "loose"]
  expect saved_pose(tab, "Cowbell Hill", 1) == Pose { at: Point(80, -40), turn: 5 }
  tab.click(css(".signpost"))
  expect tab.is_visible("You've rebuilt 1 of 8.")
}

test "a turn of 7 in Hill 2's stack costs just that stack" {
  set_time_limit(120s)
  game = two_rebuilt(with_turn_of_7(hill_2_won()))
  tab = open_game(game.stored(form: :old_text), address: "/?mountain=fell-12")
  loose = loose_count(tab)
  expect tab.count(css(".notice")) == 0
  press_hint(tab, 1)
  tab.reload()
  expect loose_count(tab) == loose - 1 and marks(tab) == [1, 1, 0, 0]
  visit_mountain(tab, "The Molehill")
  expect has_banner(tab)
  tab.visit("/?mountain=hill-2")
  expect loose_count(tab) == 3 and marks(tab) == [1, 1, 0, 0]
}

test "a saved game with its last byte cut off starts anew, and says so once" {
  text = two_rebuilt(hill_2_won()).old_text()
  tab = open_game(as_old_text(text[..text.size - 1]))
  expect tab.texts(css(".signpost")) == ["1 of 8 The Molehill"] and loose_count(tab) == 2
  expect tab.is_visible(unreadable)
  tab.reload()
  expect not tab.is_visible(unreadable) and marks(tab) == [0, 0, 0, 0]
}

test "an unreadable game and an address that names no mountain are both reported" {
  tab = open_game(as_old_text("scree"), address: "/?mountain=alp-3")
  expect tab.is_visible("{unreadable} There's no such mountain.")
  expect tab.stored(:local, "progress.unread") == "scree"
}

test "a stack that's started over stays bare and rebuilt, and the old text stays as it was" {
  text = `{"latest":"The Molehill","stacks":{"The Molehill":[`
    + `{"support":0,"level":0,"x":0,"y":0,"turn":0},`
    + `{"support":0,"level":1,"x":80,"y":0,"turn":1,"is_pinned":false},`
    + `{"support":1,"level":2,"x":-80,"y":40,"turn":1}]},"rebuilt":["The Molehill"]}`
  tab = open_game(as_old_text(text))
  expect has_banner(tab)
  tab.click("Start over")
  tab.visit("/?mountain=hill-1")
  visit_mountain(tab, "The Molehill")
  expect supports(tab) == ["loose", "loose"] and marks(tab) == [1, 0, 0, 0]
  expect tab.stored(:local, "progress") == text
}

test "a spoiled entry hides the old text's stack and latest mountain, but not its mark" {
  var texts = two_rebuilt(hill_2_won()).stored(form: :old_text)
  for name in ["latest", "stack/The Molehill", "rebuilt/The Molehill"] {
    texts["progress/{name}"] = "scree"
  }

  tab = open_game(texts)
  expect tab.address() == "/" and supports(tab) == ["loose", "loose"]
  expect tab.count(css(".notice")) == 0 and marks(tab) == [1, 1, 0, 0]
}

test "an old text that can't be read is set aside, and what's been saved since is kept" {
  var texts = two_rebuilt(hill_2_won()).stored()
  texts["progress"] = "scree"
  tab = open_game(texts)
  expect tab.is_visible(unreadable) and has_banner(tab) and marks(tab) == [1, 1, 0, 0]
  expect tab.stored(:local, "progress") is none and tab.stored(:local, "progress.unread") == "scree"
}
