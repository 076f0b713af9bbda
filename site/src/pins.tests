// A layer never moves while it's pinned, whatever is tried on it.
import test_tabs { BrowserTab, css, open_tab }
import ./drawing/aim
import ./drawing/piece { Piece }
import ./player {
  camera_of, color_at, drag_from_shelf, loose_count, notice, open_link, pinned, pixel_at, press_at,
  press_hint, pull, supports, visit_mountain,
}
import ./rules/atlas { cowbell_hill, molehill, two_sisters }
import ./rules/grid { Point, Pose, Turn }
import ./rules/mountain { Place, valley_place }
import ./rules/vector { Vector }
import ./stored { on, open_saved, pose, saved_game, saved_pose }

with test_tabs

const meadow = 1
const summit = 2
const move_tools = ["Turn left", "Turn right", "Hop", "Take off"]
const move_keys = ["q", "e", "h", "x", "left", "right", "up", "down"]

// Presses these layers on The Molehill's shelf, and pins the last.
fn pinned_after(names: [Str]) -> BrowserTab {
  tab = open_link("/")
  tab.resize(1280, 800)
  for name in names { tab.click(name) }
  tab.click("Pin")
  tab
}

fn meadows_knob(tab: BrowserTab, turn: Turn) -> Vector {
  place = Place { support: 0, level: 1, pose: pose(0, 0, turn) }
  aim.knob_pixel(camera_of(tab), molehill.layers[meadow], Piece(meadow, place))
}

// With the Meadow selected afresh, this attempt saves nothing, and gives this reason.
fn expect_refused(tab: BrowserTab, reason: Str, attempt: fn()) {
  tab.click("Meadow")
  expect notice(tab) == ""
  before = saved_game(tab)
  attempt()
  expect notice(tab) == reason and saved_game(tab) == before
}

test "no tool or key moves a pinned layer, until P takes its pin out" {
  set_time_limit(120s)
  tab = pinned_after(["Meadow"])
  expect supports(tab) == ["on Valley floor pinned", "loose"]
  expect tab.texts(css(".tools button")) == ["Turn left", "Turn right", "Hop", "Take off", "Unpin"]
  for tool in move_tools {
    expect_refused(tab, "The Meadow is pinned.", () => tab.click(tool))
  }

  for key in move_keys {
    expect_refused(tab, "The Meadow is pinned.", () => tab.press(key))
  }

  expect saved_pose(tab, molehill.title, meadow) == pose(0, 0, 0)

  tab.press("p")
  tab.press("q")
  expect saved_pose(tab, molehill.title, meadow) == pose(0, 0, 1)
  expect supports(tab) == ["on Valley floor", "loose"] and tab.is_enabled("Pin")
}

test "dragging a pinned layer spins the table, and from the shelf is refused" {
  tab = pinned_after(["Meadow"])
  camera = camera_of(tab)
  (middle, before) = (pixel_at(camera, 0, 0, 120), saved_game(tab))
  hut = molehill.layers[0].buildings[0].at
  wall = pixel_at(camera, hut.x, hut.y, 90)
  red = color_at(tab, wall)
  pull(tab, middle, middle + Vector(100.0, 0.0))
  tab.pointer_up()
  expect color_at(tab, wall) != red and saved_game(tab) == before

  // The same drag of the sky, the other way, brings the red hut back.
  pull(tab, Vector(140.0, 40.0), Vector(40.0, 40.0))
  tab.pointer_up()
  expect color_at(tab, wall) == red

  to = pixel_at(camera, each(0, 80), 0, 120)
  expect_refused(tab, "The Meadow is pinned.", () => drag_from_shelf(tab, "Meadow", to))
}

test "another layer is set on a pinned one, turned there and taken off" {
  tab = pinned_after(["Meadow"])
  tab.click("Summit")
  expect supports(tab) == ["on Valley floor pinned", "on Meadow"] and tab.is_enabled("Pin")
  expect saved_pose(tab, molehill.title, summit) == pose(0, 80, 1)
  tab.press("q")
  expect saved_pose(tab, molehill.title, summit) == pose(-40, 120, 2)
  tab.press("x")
  expect supports(tab) == ["on Valley floor pinned", "loose"]
  expect saved_pose(tab, molehill.title, meadow) == pose(0, 0, 0)
}

test "a press selects a pinned layer, by its rock or its building, and a spin doesn't" {
  tab = pinned_after(["Meadow"])
  camera = camera_of(tab)
  hut = molehill.layers[meadow].buildings[1].at
  for (pixel, skylines) in [
    (pixel_at(camera, 0, 0, 120), 0),
    (pixel_at(camera, hut.x, hut.y, 146), 1),
  ] {
    tab.press("escape")
    press_at(tab, pixel)
    expect tab.attribute("Meadow", "aria-pressed") == "true"
    expect tab.count(css(".lookout")) == skylines
  }

  tab.click("Close the view")
  tab.click("Summit")
  edge = pixel_at(camera_of(tab), 0, -160, 120)
  pull(tab, edge, edge + Vector(100.0, 0.0))
  tab.pointer_up()
  expect tab.attribute("Summit", "aria-pressed") == "true" and notice(tab) == ""
  expect saved_pose(tab, molehill.title, meadow) == pose(0, 0, 0)
}

test "a pinned layer has no knob to press" {
  tab = pinned_after(["Meadow"])
  press_at(tab, meadows_knob(tab, 0))
  expect notice(tab) == "" and saved_pose(tab, molehill.title, meadow) == pose(0, 0, 0)
}

test "nothing moves the layer under a pinned one, even while a drag is held" {
  set_time_limit(120s)
  tab = pinned_after(["Meadow", "Summit"])
  reason = "The Summit is pinned."
  for tool in move_tools { expect_refused(tab, reason, () => tab.click(tool)) }
  for key in move_keys { expect_refused(tab, reason, () => tab.press(key)) }

  camera = camera_of(tab)
  (edge, peak) = (pixel_at(camera, 0, -160, 120), pixel_at(camera, 0, 80, 180))
  knob = meadows_knob(tab, 0)
  expect_refused(tab, reason, () => drag_from_shelf(tab, "Meadow", edge))
  for (from, to) in [
    (edge, edge + Vector(60.0, 0.0)),
    (edge, Vector(-60.0, 100.0)),
    (knob, meadows_knob(tab, 2)),
    (knob, knob),
  ] {
    expect_refused(tab, reason, () => {
      seen = color_at(tab, peak)
      pull(tab, from, to)
      expect color_at(tab, peak) == seen
      expect supports(tab) == ["on Valley floor", "on Meadow pinned"]
      tab.pointer_up()
    })
  }
}

test "hints work round the pins in layers that they've placed" {
  tab = open_link("/?mountain=hill-1")
  for step in ["Hint", "Pin", "Hint", "Pin", "Hint"] { tab.click(step) }
  expect tab.is_visible(css(".victory"))
  expect pinned(tab) == ["Lea", "Ledge"]
  expect tab.texts(css(".slice:not(:has(.pin)) strong")) == ["Bonnet"]
}

test "a hint names the one layer that it has unpinned" {
  name = each("Meadow", "Summit")
  tab = pinned_after(["Meadow", name])
  tab.click("Hint")
  expect notice(tab) == "The Meadow is now where the old survey has it. The {name} lost its pin."
}

test "a hint counts the pins that it took out, and Undo puts them back" {
  tab = pinned_after(["Meadow"])
  for step in ["Summit", "Pin", "Hint"] { tab.click(step) }
  expect notice(tab) == "The Meadow is now where the old survey has it. 2 layers lost their pins."
  expect supports(tab) == ["on Valley floor", "on Meadow"]
  tab.click("Undo")
  expect supports(tab) == ["on Valley floor pinned", "on Meadow pinned"]
  expect saved_pose(tab, molehill.title, meadow) == pose(0, 0, 0)
  tab.click("Hint")
  expect tab.is_visible(css(".victory"))
}

const saddle_is_placed = "The Saddle is now where the old survey has it."

fn sisters_poses(tab: BrowserTab, layers: [Int]) -> List<Pose> {
  layers.map(index => saved_pose(tab, two_sisters.title, index))
}

test "a hint leaves two pinned layers side by side, where both can still stand" {
  tab = open_link("/")
  visit_mountain(tab, two_sisters.title)
  for name in ["Saddle", "Big sister"] { tab.click(name) }
  for key in ["left", "p"] { tab.press(key) }
  tab.click("Little sister")
  for key in ["h", "p"] { tab.press(key) }
  expect sisters_poses(tab, [1, 2, 3]) == [pose(40, 0, 1), pose(0, 0, 0), pose(320, -160, 0)]
  tab.click("Hint")
  expect notice(tab) == saddle_is_placed
  expect sisters_poses(tab, [1, 2, 3]) == [pose(40, 80, 0), pose(0, 0, 0), pose(320, -160, 0)]
  expect supports(tab) == ["on Valley floor", "on Saddle pinned", "on Saddle pinned", "loose"]
}

test "a hint leaves an unpinned layer where it is, if there's a pinned one on it" {
  stack = [valley_place, on(0, 40, 0, turn: 1), on(1, 0, 0), on(1, 320, -160), on(2, 0, 0)]
  tab = open_saved(two_sisters, stack, pinned: [4])
  tab.click("Hint")
  expect notice(tab) == saddle_is_placed
  expect sisters_poses(tab, [1, 2, 4]) == [pose(40, 80, 0), pose(0, 0, 0), pose(0, 0, 0)]
  expect supports(tab) == ["on Valley floor", "on Saddle", "on Saddle", "on Big sister pinned"]
}

test "a hint unpins a layer that can't stand where it was, and not its neighbor" {
  stack = [valley_place, on(0, 40, 0, turn: 1), on(1, 0, 0), on(1, 360, -80), none]
  tab = open_saved(two_sisters, stack, pinned: [2, 3])
  tab.click("Hint")
  expect notice(tab) == "{saddle_is_placed} The Little sister lost its pin."
  expect sisters_poses(tab, [1, 2]) == [pose(40, 80, 0), pose(0, 0, 0)]
  expect pinned(tab) == ["Big sister"]
}

test "a pinned layer stays where it is on a support that a hint carries" {
  (is_pinned, summit_pose) = each((true, pose(-120, 160, 5)), (false, pose(-40, 80, 5)))
  pins: List<Int> = if is_pinned { [3] } else { [] }
  stack = [valley_place, on(0, 0, 40, turn: 5), on(1, -80, 80, turn: 5), on(2, -120, 160, turn: 5)]
  tab = open_saved(cowbell_hill, stack, pinned: pins)
  tab.click("Hint")
  expect notice(tab) == "The Meadow is now where the old survey has it."
  expect [1, 2, 3].map(index => saved_pose(tab, cowbell_hill.title, index))
    == [pose(80, -40, 5), pose(0, 0, 5), summit_pose]
  expect pinned(tab) == pins.map(index => cowbell_hill.layers[index].name)
}

test "pinning and unpinning leave a win and its sentences as they were" {
  tab = open_tab("/")
  press_hint(tab, 2)
  tab.click("Summit")
  for tool in ["Pin", "Unpin"] {
    tab.click(tool)
    expect tab.is_visible("The Molehill, whole again") and tab.count(css(".sighting.agrees")) == 3
    expect tab.attribute("Summit", "aria-pressed") == "true"
  }
}

test "pinning and unpinning are steps for Undo and Redo, and Start over takes pins out" {
  tab = open_link("/?mountain=hill-1")
  for step in ["Hint", "Pin", "Undo"] { tab.click(step) }
  expect supports(tab) == ["on Valley floor", "loose", "loose"]
  tab.click("Undo")
  expect loose_count(tab) == 3
  for _ in 0..2 { tab.click("Redo") }
  expect pinned(tab) == ["Lea"]
  tab.click("Start over")
  expect supports(tab) == ["loose", "loose", "loose"]
  tab.click("Undo")
  expect pinned(tab) == ["Lea"]
  expect saved_pose(tab, "hill-1", 1) == Pose { at: Point(0, -40), turn: 2 }

  for step in ["Lea", "Unpin", "Undo"] { tab.click(step) }
  expect pinned(tab) == ["Lea"]
  for step in ["Start over", "Lea"] { tab.click(step) }
  expect supports(tab) == ["on Valley floor", "loose", "loose"]
}

test "holding P down pins a layer once" {
  tab = open_tab("/")
  tab.click("Meadow")
  tab.key_down("p")
  tab.key_repeat("p")
  tab.key_up("p")
  expect supports(tab) == ["on Valley floor pinned", "loose"]
}

test "How to play lists the key" {
  tab = open_tab("/")
  tab.click("How to play")
  expect tab.has_text(css("dialog"), "Pin or unpin") and tab.texts(css("dialog kbd")).has("P")
}
