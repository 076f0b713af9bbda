// Nothing that happens to one mountain in the saved game costs anything of another.
import test_tabs { css, open_blank_tab }
import ./player { has_banner, loose_count, marks, open_link, press_hint, supports, visit_mountain }
import ./stored { Form, as_old_text, hill_2_won, open_game, saved_game, store_game, two_rebuilt }

with test_tabs

const unreadable = "Your saved game couldn't be read."

fn with_turn_of_7(stack: Str) -> Text { stack.replace(`"turn":0}`, `"turn":7}`) }

test "a turn of 7 in Hill 2's stack costs just that stack" {
  set_time_limit(120s)
  game = two_rebuilt(with_turn_of_7(hill_2_won()))
  tab = open_game(game.stored(form: :old_text), address: "/?mountain=fell-12")
  loose = loose_count(tab)
  expect tab.count(css(".notice")) == 0
  press_hint(tab, 1)
  tab.reload()
  expect loose_count(tab) == loose - 1 and marks(tab) == [1, 1, 0, 0]
  visit_mountain(tab, "The Molehill")
  expect has_banner(tab)
  tab.visit("/?mountain=hill-2")
  expect loose_count(tab) == 3 and marks(tab) == [1, 1, 0, 0]
}

test "a saved game with its last byte cut off starts anew, and says so once" {
  text = two_rebuilt(hill_2_won()).old_text()
  tab = open_game(as_old_text(text[..text.size - 1]))
  expect tab.texts(css(".signpost")) == ["1 of 8 The Molehill"] and loose_count(tab) == 2
  expect tab.is_visible(unreadable)
  tab.reload()
  expect not tab.is_visible(unreadable) and marks(tab) == [0, 0, 0, 0]
}

// The Molehill and Hill 2 are won, either in the old text or by playing them.
fn two_wins(form: Form) -> Map<Text, Text?> {
  if form == :old_text { return two_rebuilt(hill_2_won()).stored(form: form) }
  tab = open_link("/", browser: "earlier")
  press_hint(tab, 2)
  tab.visit("/?mountain=hill-2")
  press_hint(tab, 3)
  saved_game(tab)
}

test "however a stack is spoiled, its mountain opens bare and keeps its mark, and the rest stay" {
  set_time_limit(180s)
  (whole, stack) = (two_wins(each(Form.all)), hill_2_won())
  tab = open_blank_tab()
  tab.set_reduced_motion(true)
  for spoiled in [
    with_turn_of_7(stack),
    stack.replace(`"x":0`, `"x":1e99`),
    stack.replace(`"level":0,`, ""),
    stack.replace(`"support":0`, `"support":200`),
    "[]",
    "null",
    `"scree"`,
  ] {
    var game = copy whole
    for name, text in whole { game[name] = text?.replace(stack, spoiled) }
    store_game(tab, game)
    tab.visit("/")
    expect tab.address() == "/?mountain=hill-2" and loose_count(tab) == 3
    expect tab.count(css(".notice")) == 0 and marks(tab) == [1, 1, 0, 0]
    visit_mountain(tab, "The Molehill")
    expect has_banner(tab)
    tab.visit("/?mountain=hill-2")
  }
}

test "whatever has made all of a saved game unreadable, the page says so once, and saves anew" {
  set_time_limit(180s)
  (form, address) = each((Form.old_text, "/?mountain=hill-2"), (Form.entries, "/"))
  junk = each("", "[]", `{"latest":7,"stacks":{"hill-2":7},"rebuilt":7}`)
  var game = two_wins(form)
  for name in game.keys() { game[name] = junk }
  tab = open_game(game, address: address)
  expect tab.is_visible(unreadable) and loose_count(tab) == supports(tab).size
  tab.reload()
  expect not tab.is_visible(unreadable)
  press_hint(tab, 1)
  tab.reload()
  expect not tab.is_visible(unreadable) and loose_count(tab) == supports(tab).size - 1
}

test "an unreadable game and an address that names no mountain are both reported" {
  tab = open_game(as_old_text("scree"), address: "/?mountain=alp-3")
  expect tab.is_visible("{unreadable} There's no such mountain.")
  expect tab.stored(:local, "progress.unread") == "scree"
}
