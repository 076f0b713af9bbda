// What one tab saves and opens again, even if the saved game is damaged or the storage is full.
import test_tabs { css, open_blank_tab, open_tab }
import ./player {
  has_banner, loose_count, marks, open_link, press_hint, supports, visit_mountain, win_by_hints,
}
import ./rules/atlas { echo_pass, old_king, two_sisters }
import ./rules/mountain { valley_place }
import ./rules/stacks { drawn_stack }
import ./stored {
  Form, Game, clear_storage, hill_2_won, on, open_game, saved_game, saved_stack, stack_text,
  store_game, two_rebuilt, unreadable, with_turn_of_7,
}

with test_tabs

const molehill_won = `[{"support":0,"level":0,"x":0,"y":0,"turn":0},`
  + `{"support":0,"level":1,"x":80,"y":0,"turn":1},`
  + `{"support":1,"level":2,"x":-80,"y":40,"turn":1}]`

test "a win stores just three entries: the latest mountain, its mark and its stack" {
  tab = open_tab("/")
  press_hint(tab, 2)
  expect tab.stored_keys(:local).size == 3
  expect tab.stored(:local, "progress/latest") == "The Molehill"
  expect tab.stored(:local, "progress/rebuilt/The Molehill") == "true"
  expect tab.stored(:local, "progress/stack/The Molehill") == molehill_won
}

test "a latest mountain that isn't real gives way to The Molehill, with no notice" {
  game = Game {
    latest: "Atlantis",
    stacks: [("The Molehill", molehill_won)],
    rebuilt: ["The Molehill"],
  }

  tab = open_game(game.stored(form: each(Form.all)))
  expect tab.is_visible("The Molehill, whole again") and tab.count(css(".notice")) == 0
  expect marks(tab) == [1, 0, 0, 0] and tab.stored(:local, "progress/latest") == "The Molehill"
}

test "a win is remembered, even once the mountain is taken apart" {
  tab = open_tab("/")
  tab.click("Hint")
  expect not tab.is_visible("The Molehill, whole again")
  tab.click("Hint")
  expect tab.is_visible("The Molehill, whole again")
  tab.click("Start over")
  expect not tab.is_visible("The Molehill, whole again")
  tab.reload()
  tab.click(css(".signpost"))
  expect tab.is_visible("You've rebuilt 1 of 8.")
  expect tab.texts(css(".peak"))[..2] == ["The Molehill Rebuilt", "Cowbell Hill 3 loose layers"]
}

test "each mountain keeps its own stack, and nothing of one is carried to another" {
  tab = open_tab("/")
  tab.click("Meadow")
  visit_mountain(tab, "The Old King")
  tab.click("Crown")
  tab.click("See the view from the lone pine")
  visit_mountain(tab, "The Molehill")
  expect supports(tab) == ["on Valley floor", "loose"]
  expect tab.is_disabled("Undo") and tab.is_disabled("Take off") and tab.count(css(".lookout")) == 0
  visit_mountain(tab, "The Old King")
  tab.reload()
  expect supports(tab) == ["loose", "loose", "loose", "loose", "loose", "on Valley floor"]
}

test "what's undone stays undone after a reload" {
  tab = open_tab("/")
  tab.click("Meadow")
  tab.click("Summit")
  tab.click("Undo")
  tab.reload()
  expect supports(tab) == ["on Valley floor", "loose"]
}

test "a saved pin is loaded and saved again, and a layer with none is saved as it always was" {
  stack = stack_text([valley_place, on(0, 0, 0), none], pinned: [1])
  tab = open_game(Game { stacks: [("The Molehill", stack)] }.stored(form: each(Form.all)))
  expect supports(tab) == ["on Valley floor pinned", "loose"]
  tab.click("Summit")
  expect saved_stack(tab, "The Molehill")
    == `[{"support":0,"level":0,"x":0,"y":0,"turn":0},`
      + `{"support":0,"level":1,"x":0,"y":0,"turn":0,"is_pinned":true},`
      + `{"support":1,"level":2,"x":0,"y":80,"turn":1}]`
}

test "a drawn stack is loaded as it was saved, and Hint wins from there" {
  set_time_limit(120s)
  (puzzle, seed) = each((two_sisters, 3), (echo_pass, 5), (old_king, 7))
  places = drawn_stack(puzzle, u32(seed)).places
  game = Game { latest: puzzle.title, stacks: [(puzzle.title, stack_text(places))] }
  texts = game.stored(form: each(Form.all))
  tab = open_game(texts)
  expect supports(tab)
    == places[1..].map(entry => entry.map(it => "on {puzzle.layers[it.support].name}") else "loose")
  for name, text in texts { expect tab.stored(:local, name) == text }

  win_by_hints(tab)
  expect tab.is_visible("{puzzle.title}, whole again")
}

test "a saved stack is only loaded if it stands" {
  (x, expected) = each((0, "on Valley floor"), (32000, "loose"), (9000000000000000000, "loose"))
  stack = stack_text([valley_place, none, on(0, x, 0)])
  game = Game { latest: "Atlantis", stacks: [("The Molehill", stack)] }
  tab = open_game(game.stored(form: each(Form.all)))
  expect supports(tab) == ["loose", expected]
}

test "a saved stack that this version can't load isn't erased just by opening the page" {
  stack = stack_text([valley_place, none, none, none])  // This has a layer too many.
  texts = Game { stacks: [("The Molehill", stack)] }.stored(form: each(Form.all))
  tab = open_game(texts)
  expect supports(tab) == ["loose", "loose"]
  for name, text in texts { expect tab.stored(:local, name) == text }
}

// The Molehill and Hill 2 are won, either in the old text or by playing them.
fn two_wins(form: Form) -> Map<Text, Text?> {
  if form == :old_text { return two_rebuilt(hill_2_won()).stored(form: form) }
  tab = open_link("/", browser: "earlier")
  press_hint(tab, 2)
  tab.visit("/?mountain=hill-2")
  press_hint(tab, 3)
  saved_game(tab)
}

test "however a stack is spoiled, its mountain opens bare and keeps its mark, and the rest stay" {
  set_time_limit(180s)
  (whole, stack) = (two_wins(each(Form.all)), hill_2_won())
  tab = open_blank_tab()
  tab.set_reduced_motion(true)
  for spoiled in [
    with_turn_of_7(stack),
    stack.replace(`"x":0`, `"x":1e99`),
    stack.replace(`"level":0,`, ""),
    stack.replace(`"support":0`, `"support":200`),
    "[]",
    "null",
    `"scree"`,
  ] {
    var game = copy whole
    for name, text in whole { game[name] = text?.replace(stack, spoiled) }
    store_game(tab, game)
    tab.visit("/")
    expect tab.address() == "/?mountain=hill-2" and loose_count(tab) == 3
    expect tab.count(css(".notice")) == 0 and marks(tab) == [1, 1, 0, 0]
    visit_mountain(tab, "The Molehill")
    expect has_banner(tab)
    tab.visit("/?mountain=hill-2")
  }
}

test "whatever has made all of a saved game unreadable, the page says so once, and saves anew" {
  set_time_limit(180s)
  (form, address) = each((Form.old_text, "/?mountain=hill-2"), (Form.entries, "/"))
  junk = each("", "[]", `{"latest":7,"stacks":{"hill-2":7},"rebuilt":7}`)
  var game = two_wins(form)
  for name in game.keys() { game[name] = junk }
  tab = open_game(game, address: address)
  expect tab.is_visible(unreadable) and loose_count(tab) == supports(tab).size
  tab.reload()
  expect not tab.is_visible(unreadable)
  press_hint(tab, 1)
  tab.reload()
  expect not tab.is_visible(unreadable) and loose_count(tab) == supports(tab).size - 1
}

test "the stack that's shown outlasts storage that's full, or has been cleared" {
  tab = open_tab("/")
  tab.click("Meadow")
  if each(true, false) { tab.set_storage_full(true) } else { clear_storage(tab) }
  tab.click("Summit")
  tab.click("Turn left")
  expect supports(tab) == ["on Valley floor", "on Meadow"]
}

test "a win that can't be saved is reported and kept, and goes in with the next save that works" {
  set_time_limit(120s)
  refused = "Your changes couldn't be saved on this device."
  tab = open_tab("/")
  tab.click("Hint")
  expect not tab.is_visible(refused)
  tab.set_storage_full(true)
  tab.click("Hint")
  expect tab.is_visible(refused)
  tab.click("Dismiss")
  visit_mountain(tab, "Cowbell Hill")
  visit_mountain(tab, "The Molehill")
  expect tab.is_visible("The Molehill, whole again") and not tab.is_visible(refused)
  tab.click("Next mountain")
  tab.set_storage_full(false)
  tab.click("Hint")
  tab.reload()
  tab.click(css(".signpost"))
  tab.click(css(".peak", text: "The Molehill Rebuilt"))
  expect tab.is_visible("The Molehill, whole again")
}
