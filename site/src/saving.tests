// Nothing that happens to one mountain in the saved game costs anything of another.
import random
import test_tabs { BrowserTab, css, open_blank_tab }
import ./far/charts { puzzle_at }
import ./far/ranges { Far }
import ./player {
  has_banner, loose_count, open_link, press_hint, supports, tallies, visit_mountain, win_by_hints,
}
import ./rules/atlas { molehill }
import ./stored { Form, Game, answer_text, as_old_text, open_game, saved_game, store_game }

with test_tabs

const changed_elsewhere = "This mountain was changed in another tab."
const unreadable = "Your saved game couldn't be read."

// A tab that's busy goes by what it last heard, and its saves reach the others late. So a test
// runs it in a browser of its own, and passes these on afterward.
fn saves_since(tab: BrowserTab, before: Map<Text, Text?>) -> Map<Text, Text?> {
  var saves = saved_game(tab)
  for name, _ in before { _ = saves.get_or_insert(name, none) }
  saves.retain((name, text) => before.get(name) != some(text))
  saves
}

// How many of the eight are rebuilt, and then how many hills, fells and peaks.
fn marks(tab: BrowserTab) -> List<Int> {
  tab.click(css(".signpost"))
  var counts: List<Int> = [tab.count(css(".peak .rebuilt"))]
  for tally in tallies(tab) {
    counts.push(tally.cut(' ').0.to_int() else panic("a tally starts with a number"))
  }

  tab.click("Close")
  counts
}

test "a win is kept, though another tab was loading a link at that moment" {
  set_time_limit(120s)
  first = open_link("/")
  press_hint(first, 1)
  before = saved_game(first)
  loading = open_game(before, address: "/?mountain=peak-356", browser: "busy")
  press_hint(first, 1)
  (win, visit) = (saves_since(first, before), saves_since(loading, before))
  store_game(loading, win)
  store_game(first, visit)
  expect has_banner(first) and marks(first) == [1, 0, 0, 0]
  for tab in [first, loading] {
    expect not tab.is_visible(changed_elsewhere)
    tab.reload()
    visit_mountain(tab, "The Molehill")
    expect has_banner(tab) and marks(tab) == [1, 0, 0, 0]
  }
}

fn hill_2_won() -> Text { answer_text(puzzle_at(Far { size: :hill, number: 2 })) }

// The Molehill is won, and Hill 2 is rebuilt and has this stack.
fn two_rebuilt(hill_2: Text) -> Game {
  Game {
    latest: "hill-2",
    stacks: [("The Molehill", answer_text(molehill)), ("hill-2", hill_2)],
    rebuilt: ["The Molehill", "hill-2"],
  }
}

fn with_turn_of_7(stack: Str) -> Text { stack.replace(`"turn":0}`, `"turn":7}`) }

test "a turn of 7 in Hill 2's stack costs just that stack" {
  set_time_limit(120s)
  game = two_rebuilt(with_turn_of_7(hill_2_won()))
  tab = open_game(game.stored(form: :old_text), address: "/?mountain=fell-12")
  loose = loose_count(tab)
  expect tab.count(css(".notice")) == 0
  press_hint(tab, 1)
  tab.reload()
  expect loose_count(tab) == loose - 1 and marks(tab) == [1, 1, 0, 0]
  visit_mountain(tab, "The Molehill")
  expect has_banner(tab)
  tab.visit("/?mountain=hill-2")
  expect loose_count(tab) == 3 and marks(tab) == [1, 1, 0, 0]
}

test "a saved game with its last byte cut off starts anew, and says so once" {
  text = two_rebuilt(hill_2_won()).old_text()
  tab = open_game(as_old_text(text[..text.size - 1]))
  expect tab.texts(css(".signpost")) == ["1 of 8 The Molehill"] and loose_count(tab) == 2
  expect tab.is_visible(unreadable)
  tab.reload()
  expect not tab.is_visible(unreadable) and marks(tab) == [0, 0, 0, 0]
}

// Opens a mountain, makes a few moves or none, and may go on to win.
fn play(tab: BrowserTab, slug: Str, edit rng: random.Rng) {
  tab.visit("/?mountain={slug}")
  for _ in 0..rng.below(3) {
    tab.click(tab.texts(css(".slice strong"))[rng.below(3)])
    tab.press(["p", "q", "x", "ctrl+z"][rng.below(4)])
  }

  if rng.below(2) == 0 { return }
  win_by_hints(tab)
}

test "tabs that play different mountains at once keep all of it, whoever's saves land last" {
  set_time_limit(180s)
  round = each(0..4)
  var rng = random.new(round)
  (game, rebuilt) = if round % 2 == 0 { (Map(), 0) } else { (two_wins(:old_text), 1) }
  var slugs: List<Text> = ["hill-1", "hill-12", "fell-12"], tabs = List<BrowserTab>()
  rng.shuffle(edit slugs)
  last = open_game(game)
  before = saved_game(last)
  var expected: List<Int> = [rebuilt, rebuilt, 0, 0]
  for slug in slugs {
    tab = open_game(before, browser: slug)
    play(tab, slug, edit rng)
    if has_banner(tab) {
      expected[if slug == "fell-12" { 2 } else { 1 }] += 1
    }

    store_game(last, saves_since(tab, before))
    tabs.push(tab)
  }

  expect marks(last) == expected
  for index, slug in slugs {
    last.visit("/?mountain={slug}")
    expect supports(last) == supports(tabs[index]) and has_banner(last) == has_banner(tabs[index])
  }

  visit_mountain(last, "The Molehill")
  expect has_banner(last) == (rebuilt == 1) and marks(last) == expected
}

// The Molehill and Hill 2 are won, either in the old text or by playing them.
fn two_wins(form: Form) -> Map<Text, Text?> {
  if form == :old_text { return two_rebuilt(hill_2_won()).stored(form: form) }
  tab = open_link("/", browser: "earlier")
  press_hint(tab, 2)
  tab.visit("/?mountain=hill-2")
  press_hint(tab, 3)
  saved_game(tab)
}

test "however a stack is spoiled, its mountain opens bare and keeps its mark, and the rest stay" {
  set_time_limit(180s)
  (whole, stack) = (two_wins(each(Form.all)), hill_2_won())
  tab = open_blank_tab()
  tab.set_reduced_motion(true)
  for spoiled in [
    with_turn_of_7(stack),
    stack.replace(`"x":0`, `"x":1e99`),
    stack.replace(`"level":0,`, ""),
    stack.replace(`"support":0`, `"support":200`),
    "[]",
    "null",
    `"scree"`,
  ] {
    var game = copy whole
    for name, text in whole { game[name] = text?.replace(stack, spoiled) }
    store_game(tab, game)
    tab.visit("/")
    expect tab.address() == "/?mountain=hill-2" and loose_count(tab) == 3
    expect tab.count(css(".notice")) == 0 and marks(tab) == [1, 1, 0, 0]
    visit_mountain(tab, "The Molehill")
    expect has_banner(tab)
    tab.visit("/?mountain=hill-2")
  }
}

test "whatever has made all of a saved game unreadable, the page says so once, and saves anew" {
  set_time_limit(180s)
  (form, address) = each((Form.old_text, "/?mountain=hill-2"), (Form.entries, "/"))
  junk = each("", "[]", `{"latest":7,"stacks":{"hill-2":7},"rebuilt":7}`)
  var game = two_wins(form)
  for name in game.keys() { game[name] = junk }
  tab = open_game(game, address: address)
  expect tab.is_visible(unreadable) and loose_count(tab) == supports(tab).size
  tab.reload()
  expect not tab.is_visible(unreadable)
  press_hint(tab, 1)
  tab.reload()
  expect not tab.is_visible(unreadable) and loose_count(tab) == supports(tab).size - 1
}

test "a move that couldn't be saved never replaces a later one from another tab" {
  set_time_limit(120s)
  (tab, other) = (open_link("/"), open_link("/", browser: "other"))
  tab.set_storage_full(true)
  tab.click("Summit")
  visit_mountain(tab, "Cowbell Hill")
  tab.set_storage_full(false)
  press_hint(other, 2)
  store_game(tab, saved_game(other))
  press_hint(tab, 1)
  visit_mountain(tab, "The Molehill")
  expect has_banner(tab)
}

test "an unreadable game and an address that names no mountain are both reported" {
  tab = open_game(as_old_text("scree"), address: "/?mountain=alp-3")
  expect tab.is_visible("{unreadable} There's no such mountain.")
  expect tab.stored(:local, "progress.unread") == "scree"
}
