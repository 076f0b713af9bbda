// Every test in which tabs share a saved game. None may lose what another has built.
import random
import test_tabs { BrowserTab, becomes_true, css, open_tab }
import ./player {
  camera_of, has_banner, loose_count, marks, open_link, pinned, pixel_at, press_hint, pull,
  shows_far, supports, type_number, visit_mountain, win_by_hints,
}
import ./stored { Game, hill_2_won, open_game, saved_game, store_game, two_rebuilt }

with test_tabs

const changed_elsewhere = "This mountain was changed in another tab."
const layers = ["Meadow", "Pasture", "Summit"]
const layer_keys = ["q", "left", "right", "h", "x"]

// First come tabs on the same mountain.

test "if two tabs play the same mountain, each shows the other's moves" {
  (first, second) = (open_tab("/"), open_tab("/"))
  first.click("Meadow")
  second.click("Summit")
  expect supports(first) == ["on Valley floor", "on Meadow"]
  expect first.is_visible(changed_elsewhere)
  first.click("Take off")
  expect supports(second) == ["loose", "loose"]
  second.reload()
  expect supports(second) == ["loose", "loose"]
}

test "moves that are shared between two tabs build what they would in one" {
  set_time_limit(120s)
  var rng = random.new(each(0..4))
  alone = open_tab("/", browser: "alone")
  tabs = [open_tab("/"), open_tab("/")]
  for tab in [alone, tabs[0], tabs[1]] {
    tab.set_reduced_motion(true)
    visit_mountain(tab, "Cowbell Hill")
  }

  for _ in 0..8 {
    (layer, key) = (layers[rng.below(layers.size)], layer_keys[rng.below(layer_keys.size)])
    for tab in [alone, tabs[rng.below(2)]] {
      tab.click(layer)
      tab.press(key)
    }

    expect saved_game(tabs[0]) == saved_game(alone)
    expect supports(tabs[0]) == supports(alone) and supports(tabs[1]) == supports(alone)
  }
}

test "Undo and Redo retrace another tab's moves one at a time, and are moves too" {
  set_time_limit(120s)
  (first, second) = (open_tab("/"), open_tab("/"))
  first.click("Meadow")
  second.click("Summit")
  first.click("Undo")
  expect supports(open_tab("/")) == ["on Valley floor", "loose"]
  first.click("Redo")
  expect supports(open_tab("/")) == ["on Valley floor", "on Meadow"]
}

test "a move in a tab that was left open adds to what the other tab has built" {
  (idle, busy) = (open_tab("/"), open_tab("/"))
  busy.click("Meadow")
  busy.close()
  idle.click("Summit")
  expect supports(open_tab("/")) == ["on Valley floor", "on Meadow"]
}

test "a win in one tab is remembered, whatever the other does next" {
  (winner, other) = (open_tab("/"), open_tab("/"))
  press_hint(winner, 2)
  other.click("Summit")
  other.click(css(".signpost"))
  expect other.is_visible("You've rebuilt 1 of 8.")
}

test "tabs on one far mountain show each other's moves, and one on another doesn't" {
  set_time_limit(120s)
  (first, second) = (open_link("/?mountain=fell-12"), open_link("/?mountain=fell-12"))
  third = open_link("/?mountain=hill-12")
  press_hint(first, 1)
  expect supports(second) == supports(first) and loose_count(third) == 3
  press_hint(third, 1)
  for tab in [first, second, third] {
    tab.reload()
    expect loose_count(tab) == supports(tab).size - 1
  }

  expect shows_far(first, :fell, 12)
    and shows_far(second, :fell, 12)
    and shows_far(third, :hill, 12)
}

test "a pin shows in another tab, and belongs to just its own mountain" {
  set_time_limit(120s)
  (first, second) = (open_link("/?mountain=fell-12"), open_link("/?mountain=fell-12"))
  first.click("Hint")
  first.click("Pin")
  expect becomes_true(5s, () => pinned(second) == ["Downs"])
  second.reload()
  expect pinned(second) == ["Downs"]

  type_number(second, "Hill", "12")
  second.click("Hint")
  expect loose_count(second) == 2 and pinned(second).is_empty() and pinned(first) == ["Downs"]

  type_number(second, "Fell", "12")
  second.click("Downs")
  second.click("Unpin")
  expect becomes_true(5s, () => pinned(first).is_empty())
  first.click("Undo")
  expect becomes_true(5s, () => pinned(second) == ["Downs"])
}

test "a drag is void if another tab moves before it's let go" {
  (tab, other) = (open_tab("/"), open_tab("/"))
  camera = camera_of(tab)
  tab.click("Meadow")
  pull(tab, pixel_at(camera, 0, 120, 120), pixel_at(camera, 40, 120, 120))
  other.click("Summit")
  tab.pointer_up()
  expect supports(tab) == ["on Valley floor", "on Meadow"] and supports(other) == supports(tab)
}

// Next come tabs that have missed a save, as a frozen one does.

test "whatever a tab does first after missing a save, it shows that stack and keeps it" {
  set_time_limit(120s)
  (tab, other) = (open_tab("/"), open_tab("/", browser: "other"))
  for it in [tab, other] { it.set_reduced_motion(true) }
  tab.click("Meadow")
  tab.click("Turn left")
  tab.click("Undo")
  other.click("Summit")
  missed = saved_game(other)
  store_game(tab, missed, is_heard: false)
  tab.click(each("Summit", "Turn right", "Take off", "Hint", "Start over", "Undo", "Redo"))
  expect saved_game(tab) == missed
  expect supports(tab) == supports(other)
}

test "a tab that has missed a pin shows it, and doesn't move the layer" {
  set_time_limit(120s)
  (tab, other) = (open_link("/"), open_link("/", browser: "other"))
  for it in [tab, other] { it.click("Meadow") }
  other.click("Pin")
  missed = saved_game(other)
  store_game(tab, missed, is_heard: false)
  tab.click(each("Turn left", "Take off", "Pin", "Hint", "Undo"))
  expect saved_game(tab) == missed and pinned(tab) == ["Meadow"]
}

test "a tab that makes no move doesn't save over another tab's" {
  set_time_limit(120s)
  (idle, busy) = (open_tab("/"), open_tab("/", browser: "other"))
  idle.click("Meadow")
  idle.reload()
  idle.click("Meadow")
  busy.click("Summit")
  store_game(idle, saved_game(busy), is_heard: false)
  idle.press(each("ctrl+z", "ctrl+shift+z", "h", "escape"))
  idle.reload()
  expect supports(idle) == ["loose", "on Valley floor"]
}

test "opening a mountain keeps a move that this tab hasn't heard of yet" {
  (tab, other) = (open_tab("/"), open_tab("/", browser: "other"))
  visit_mountain(tab, "Cowbell Hill")
  other.click("Summit")
  store_game(tab, saved_game(other), is_heard: false)
  visit_mountain(tab, "The Molehill")
  expect supports(tab) == ["loose", "on Valley floor"]
  tab.reload()
  expect supports(tab) == ["loose", "on Valley floor"]
}

test "a tab that has missed a win on another mountain counts it after its next command" {
  set_time_limit(120s)
  tab = open_link("/")
  store_game(tab, Game { rebuilt: ["hill-2"] }.stored(), is_heard: false)
  expect marks(tab) == [0, 0, 0, 0]
  if each(true, false) { tab.click("Meadow") } else { visit_mountain(tab, "Cowbell Hill") }
  expect marks(tab) == [0, 1, 0, 0]
}

// Last come tabs on different mountains.

test "two tabs on different mountains keep each other's work" {
  (first, second) = (open_tab("/"), open_tab("/"))
  visit_mountain(second, "Cowbell Hill")
  second.click("Meadow")
  first.click("Summit")
  second.click("Pasture")
  first.reload()
  expect supports(first) == ["on Valley floor", "on Meadow", "loose"]
  visit_mountain(first, "The Molehill")
  expect supports(first) == ["loose", "on Valley floor"]
}

test "a move that couldn't be saved never replaces a later one from another tab" {
  set_time_limit(120s)
  (tab, other) = (open_link("/"), open_link("/", browser: "other"))
  tab.set_storage_full(true)
  tab.click("Summit")
  visit_mountain(tab, "Cowbell Hill")
  tab.set_storage_full(false)
  press_hint(other, 2)
  store_game(tab, saved_game(other))
  press_hint(tab, 1)
  visit_mountain(tab, "The Molehill")
  expect has_banner(tab)
}

// A tab that's busy goes by what it last heard, and its saves reach the others late. So a test
// runs it in a browser of its own, and passes these on afterward.
fn saves_since(tab: BrowserTab, before: Map<Text, Text?>) -> Map<Text, Text?> {
  var saves = saved_game(tab)
  for name, _ in before { _ = saves.get_or_insert(name, none) }
  saves.retain((name, text) => before.get(name) != some(text))
  saves
}

test "a win is kept, though another tab was loading a link at that moment" {
  set_time_limit(120s)
  first = open_link("/")
  press_hint(first, 1)
  before = saved_game(first)
  loading = open_game(before, address: "/?mountain=peak-356", browser: "busy")
  press_hint(first, 1)
  (win, visit) = (saves_since(first, before), saves_since(loading, before))
  store_game(loading, win)
  store_game(first, visit)
  expect has_banner(first) and marks(first) == [1, 0, 0, 0]
  for tab in [first, loading] {
    expect not tab.is_visible(changed_elsewhere)
    tab.reload()
    visit_mountain(tab, "The Molehill")
    expect has_banner(tab) and marks(tab) == [1, 0, 0, 0]
  }
}

// Opens a mountain, makes a few moves or none, and may go on to win.
fn play(tab: BrowserTab, slug: Str, edit rng: random.Rng) {
  tab.visit("/?mountain={slug}")
  for _ in 0..rng.below(3) {
    tab.click(tab.texts(css(".slice strong"))[rng.below(3)])
    tab.press(["p", "q", "x", "ctrl+z"][rng.below(4)])
  }

  if rng.below(2) == 0 { return }
  win_by_hints(tab)
}

test "tabs that play different mountains at once keep all of it, whoever's saves land last" {
  set_time_limit(180s)
  round = each(0..4)
  var rng = random.new(round)
  old_game = two_rebuilt(hill_2_won()).stored(form: :old_text)
  (game, rebuilt) = if round % 2 == 0 { (Map(), 0) } else { (old_game, 1) }
  var slugs: List<Text> = ["hill-1", "hill-12", "fell-12"], tabs = List<BrowserTab>()
  rng.shuffle(edit slugs)
  last = open_game(game)
  before = saved_game(last)
  var expected: List<Int> = [rebuilt, rebuilt, 0, 0]
  for slug in slugs {
    tab = open_game(before, browser: slug)
    play(tab, slug, edit rng)
    if has_banner(tab) {
      expected[if slug == "fell-12" { 2 } else { 1 }] += 1
    }

    store_game(last, saves_since(tab, before))
    tabs.push(tab)
  }

  expect marks(last) == expected
  for index, slug in slugs {
    last.visit("/?mountain={slug}")
    expect supports(last) == supports(tabs[index]) and has_banner(last) == has_banner(tabs[index])
  }

  visit_mountain(last, "The Molehill")
  expect has_banner(last) == (rebuilt == 1) and marks(last) == expected
}
