import test_tabs { css, open_tab }
import ./player { supports, visit_mountain, win_by_hints }
import ./rules/atlas { echo_pass, old_king, two_sisters }
import ./rules/mountain { valley_place }
import ./rules/stacks { drawn_stack }
import ./stored { Form, Game, clear_storage, on, open_game, saved_stack, stack_text }

with test_tabs

test "a win is remembered, even once the mountain is taken apart" {
  tab = open_tab("/")
  tab.click("Hint")
  expect not tab.is_visible("The Molehill, whole again")
  tab.click("Hint")
  expect tab.is_visible("The Molehill, whole again")
  tab.click("Start over")
  expect not tab.is_visible("The Molehill, whole again")
  tab.reload()
  tab.click(css(".signpost"))
  expect tab.is_visible("You've rebuilt 1 of 8.")
  expect tab.texts(css(".peak"))[..2] == ["The Molehill Rebuilt", "Cowbell Hill 3 loose layers"]
}

test "each mountain keeps its own stack, and nothing of one is carried to another" {
  tab = open_tab("/")
  tab.click("Meadow")
  visit_mountain(tab, "The Old King")
  tab.click("Crown")
  tab.click("See the view from the lone pine")
  visit_mountain(tab, "The Molehill")
  expect supports(tab) == ["on Valley floor", "loose"]
  expect tab.is_disabled("Undo") and tab.is_disabled("Take off") and tab.count(css(".lookout")) == 0
  visit_mountain(tab, "The Old King")
  tab.reload()
  expect supports(tab) == ["loose", "loose", "loose", "loose", "loose", "on Valley floor"]
}

test "a saved stack is only loaded if it stands" {
  (x, expected) = each((0, "on Valley floor"), (32000, "loose"), (9000000000000000000, "loose"))
  stack = stack_text([valley_place, none, on(0, x, 0)])
  game = Game { latest: "Atlantis", stacks: [("The Molehill", stack)] }
  tab = open_game(game.stored(form: each(Form.all)))
  expect supports(tab) == ["loose", expected]
}

test "a drawn stack is loaded as it was saved, and Hint wins from there" {
  set_time_limit(120s)
  (puzzle, seed) = each((two_sisters, 3), (echo_pass, 5), (old_king, 7))
  places = drawn_stack(puzzle, u32(seed)).places
  game = Game { latest: puzzle.title, stacks: [(puzzle.title, stack_text(places))] }
  texts = game.stored(form: each(Form.all))
  tab = open_game(texts)
  expect supports(tab)
    == places[1..].map(entry => entry.map(it => "on {puzzle.layers[it.support].name}") else "loose")
  for name, text in texts { expect tab.stored(:local, name) == text }

  win_by_hints(tab)
  expect tab.is_visible("{puzzle.title}, whole again")
}

test "what's undone stays undone after a reload" {
  tab = open_tab("/")
  tab.click("Meadow")
  tab.click("Summit")
  tab.click("Undo")
  tab.reload()
  expect supports(tab) == ["on Valley floor", "loose"]
}

test "a saved stack that this version can't load isn't erased just by opening the page" {
  stack = stack_text([valley_place, none, none, none])  // This has a layer too many.
  texts = Game { stacks: [("The Molehill", stack)] }.stored(form: each(Form.all))
  tab = open_game(texts)
  expect supports(tab) == ["loose", "loose"]
  for name, text in texts { expect tab.stored(:local, name) == text }
}

test "the stack that's shown outlasts storage that's full, or has been cleared" {
  tab = open_tab("/")
  tab.click("Meadow")
  if each(true, false) { tab.set_storage_full(true) } else { clear_storage(tab) }
  tab.click("Summit")
  tab.click("Turn left")
  expect supports(tab) == ["on Valley floor", "on Meadow"]
}

test "a win that can't be saved is reported and kept, and goes in with the next save that works" {
  set_time_limit(120s)
  refused = "Your changes couldn't be saved on this device."
  tab = open_tab("/")
  tab.click("Hint")
  expect not tab.is_visible(refused)
  tab.set_storage_full(true)
  tab.click("Hint")
  expect tab.is_visible(refused)
  tab.click("Dismiss")
  visit_mountain(tab, "Cowbell Hill")
  visit_mountain(tab, "The Molehill")
  expect tab.is_visible("The Molehill, whole again") and not tab.is_visible(refused)
  tab.click("Next mountain")
  tab.set_storage_full(false)
  tab.click("Hint")
  tab.reload()
  tab.click(css(".signpost"))
  tab.click(css(".peak", text: "The Molehill Rebuilt"))
  expect tab.is_visible("The Molehill, whole again")
}

test "a saved pin is loaded and saved again, and a layer with none is saved as it always was" {
  stack = stack_text([valley_place, on(0, 0, 0), none], pinned: [1])
  tab = open_game(Game { stacks: [("The Molehill", stack)] }.stored(form: each(Form.all)))
  expect supports(tab) == ["on Valley floor pinned", "loose"]
  tab.click("Summit")
  expect saved_stack(tab, "The Molehill")
    == `[{"support":0,"level":0,"x":0,"y":0,"turn":0},`
      + `{"support":0,"level":1,"x":0,"y":0,"turn":0,"is_pinned":true},`
      + `{"support":1,"level":2,"x":0,"y":80,"turn":1}]`
}
