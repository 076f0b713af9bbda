// On a phone the page is one column, and the model stays in sight while the rest scrolls.
import test_tabs { BrowserTab, css, open_tab, role, wait }
import ./player {
  blank_phone, camera_of, has_banner, is_on_screen, model, open_link, pixel_at, press_hint,
  visit_mountain, win_by_hints,
}
import ./rules/atlas { corkscrew_peak, old_king, puzzles }
import ./rules/layer { Landmark }
import ./stored { Game, saved_pose, start_game }

with test_tabs

// This is the size of `blank_phone`, unless it's given another.
const width = 390
const height = 800

fn on_phone(title: Str, hints: Int) -> BrowserTab {
  tab = blank_phone()
  tab.visit("/")
  visit_mountain(tab, title)
  press_hint(tab, hints)
  tab
}

// Scrolls until the target is just above the bottom of the screen, or as near as it goes.
fn scroll_to(tab: BrowserTab, target: Str, down: Int = height) {
  box = tab.bounding_box(target)
  tab.scroll_by(model(), 0.0, box.y + box.height + 4.0 - F64(down))
  wait(500ms)
}

// The model, the tools, any banner and the target are all on the screen, and none covers another.
fn shows_with_model(
  tab: BrowserTab,
  target: Str,
  tools: Str = ".tools",
  across: Int = width,
  down: Int = height,
) -> Bool {
  var parts: List<Text> = [model(), css(tools), target]
  if has_banner(tab) and target != css(".victory") { parts.push(css(".victory")) }
  boxes = parts.map(part => tab.bounding_box(part))
  parts.all(part => is_on_screen(tab, part, across, down))
    and boxes.all(box => boxes.count(other => other.overlaps(box)) == 1)
}

test "Uncle Otto's postcard can be watched while a layer is turned" {
  tab = on_phone("The Old King", 5)
  otto = css(".postcard", showing: "Uncle Otto")
  scroll_to(tab, otto)
  expect shows_with_model(tab, otto)
  expect tab.texts(css(".postcard:last-of-type .sighting")).size == 3
  expect tab.texts(css(".sighting.disagrees")) == ["The blue hut cannot see the red hut."]
  tab.tap("Turn left")
  expect shows_with_model(tab, otto)
}

test "a win shows its banner with the tools and the whole model" {
  tab = on_phone("The Molehill", 2)
  expect shows_with_model(tab, css(".victory"))
  expect is_on_screen(tab, "Next mountain", width, height)
}

test "each postcard, and the skyline that its stamp opens, shows with the model, won or not" {
  set_time_limit(180s)
  puzzle = puzzles[each(0..puzzles.size)]
  tab = on_phone(puzzle.title, 1)
  for is_won in [false, true] {
    if is_won { win_by_hints(tab) }
    for card in puzzle.postcards {
      postcard = css(".postcard", showing: card.sender)
      scroll_to(tab, postcard)
      expect shows_with_model(tab, postcard)
      tab.tap("See the view from the {card.viewer.label}")
      wait(500ms)
      expect shows_with_model(tab, css(".lookout"))
    }
  }

  expect not tab.overflows_horizontally(css("html"))
}

test "the largest mountain fits a phone, with a skyline open" {
  tab = open_tab("/")
  tab.resize(360, 740)
  visit_mountain(tab, "The Old King")
  tab.click("See the view from the lone pine")
  expect not tab.overflows_horizontally(css("html"))
}

test "the keyboard's focus is never left under the model" {
  tab = on_phone("The Old King", each(5, 6))
  tab.tap("See the view from the blue hut")
  scroll_to(tab, css(".legend.lines"))
  tab.focus("See the view from the blue hut")
  for name in ["See the view from the tower", "See the view from the lone pine"] {
    tab.press("shift+tab")
    expect tab.is_focused(name) and shows_with_model(tab, name)
  }

  tab.focus("Close the view")
  expect shows_with_model(tab, "Close the view")
}

test "however far the page is scrolled, the model holds still as the banner goes and comes" {
  set_time_limit(120s)
  (title, hints) = each(("The Molehill", 2), ("The Old King", 6))
  tab = on_phone(title, hints)
  for distance in [100.0, 110.0, 2000.0] {
    tab.scroll_by(model(), 0.0, distance)
    wait(500ms)
    picture = tab.bounding_box(model())
    for (key, banners) in [("ctrl+z", 0), ("ctrl+shift+z", 1)] {
      tab.press(key)
      wait(100ms)
      expect tab.count(css(".victory")) == banners and tab.bounding_box(model()) == picture
    }
  }
}

test "a finger on the model drags a layer, and never scrolls the page" {
  tab = on_phone("The Old King", 0)
  tab.tap("Crown")
  scroll_to(tab, css(".postcard", showing: "Mo and Jo"))
  (camera, card) = (camera_of(tab, puzzle: old_king), tab.bounding_box(css(".goal")))
  (from, to) = (pixel_at(camera, 0, 0, 120), pixel_at(camera, -160, 320, 120))
  tab.finger_down(model(), from.x - 5.0, from.y)
  tab.finger_move(model(), to.x - 5.0, to.y)
  tab.finger_up()
  at = saved_pose(tab, "The Old King", 6).at
  expect (at.x, at.y) == (-160, 320)

  tab.finger_down(model(), 20.0, 40.0)
  tab.finger_move(model(), 20.0, 200.0)
  tab.finger_up()
  wait(500ms)
  expect tab.bounding_box(css(".goal")) == card
}

test "the buttons that turn the table never cover a summit" {
  tab = on_phone("Cowbell Hill", 0)
  expect not tab.bounding_box(css(".camera")).overlaps(tab.bounding_box(model()))
}

fn shows_each_postcard(tab: BrowserTab, tools: Str = ".tools") -> Bool {
  for number in 1..=tab.count(css(".postcard")) {
    postcard = css(".postcard:nth-of-type({number})")
    scroll_to(tab, postcard)
    if not shows_with_model(tab, postcard, tools: tools) { return false }
  }

  not tab.overflows_horizontally(css("html"))
}

// Wins this mountain, with the other seven rebuilt.
fn after_whole_range(title: Str) -> BrowserTab {
  tab = blank_phone()
  others = puzzles.map(puzzle => puzzle.title).filter(it => it != title)
  start_game(tab, Game { latest: title, rebuilt: others }.stored())
  win_by_hints(tab)
  tab
}

test "the banner for the whole range covers nothing, and leaves room for each postcard" {
  set_time_limit(120s)
  tab = after_whole_range(each("The Sleeping Marmot", "The Cloven Horn", "The Old King"))
  expect tab.is_visible("You've rebuilt the whole range!")
  expect shows_with_model(tab, css(".victory")) and shows_each_postcard(tab)
  expect not tab.overflows_horizontally(css(".victory"))
}

test "the banner for the whole range leads to the far ranges" {
  set_time_limit(120s)
  tab = after_whole_range("The Old King")
  tab.tap("The far ranges")
  wait(500ms)
  expect is_on_screen(tab, css(".far-ranges"), width, height) and tab.is_focused(css(".far-ranges"))
  tab.tap("Peak 1")
  expect tab.texts(css(".signpost")) == ["Peak 1"] and tab.count(css(".postcard")) == 3
  expect is_on_screen(tab, "Copy link", width, height)
  tab.tap("Copy link")
  expect tab.copied()?.ends_with("/?mountain=peak-1") == true
  expect shows_with_model(tab, css(".share"))
  tab.press("escape")

  // As on the eight, a bare mountain's advice takes two lines, and reaches into the picture's foot.
  expect shows_each_postcard(tab, tools: ".tools fieldset")
  (picture, advice) = (tab.bounding_box(model()), tab.bounding_box(css(".tools")))
  expect tab.color_at(model(), picture.width / 2.0, advice.y - picture.y).a < 50
  press_hint(tab, 1)
  expect shows_each_postcard(tab)
}

test "a far mountain's postcards and skylines each show with the model and the banner" {
  set_time_limit(180s)
  tab = blank_phone()
  tab.visit("/?mountain={each("hill-2", "fell-12", "peak-8")}")
  win_by_hints(tab)
  expect shows_each_postcard(tab)
  tab.tap(css(".postcard:last-of-type .stamp"))
  wait(500ms)
  expect shows_with_model(tab, css(".lookout")) and not tab.overflows_horizontally(css("html"))
}

test "a pin moves nothing on the page, and each postcard shows with the model and five tools" {
  set_time_limit(120s)
  tab = blank_phone()
  tab.visit("/?mountain=peak-1")
  tab.tap("Hint")
  parts = [model(), css(".tools fieldset"), "Downs"]
  boxes = parts.map(part => tab.bounding_box(part))
  tab.tap("Pin")
  expect parts.map(part => tab.bounding_box(part)) == boxes

  badge = tab.bounding_box(css(".slice .pin"))
  expect tab.texts(css(".slice small"))[0] == "on Valley floor pinned"
  expect boxes[2].x < badge.x and boxes[2].y < badge.y and not tab.overflows_horizontally("Downs")
  expect not badge.overlaps(tab.bounding_box(css(".slice strong", text: "Downs")))
  expect tab.count(css(".postcard")) == 3 and shows_each_postcard(tab)
  for tool in ["Turn left", "Turn right", "Hop", "Take off", "Unpin"] {
    expect is_on_screen(tab, tool, width, height)
  }
}

test "at any width, the five tools fit in one row, clear of the model" {
  set_time_limit(120s)
  tab = on_phone("The Molehill", 1)
  tab.tap("Pin")
  for across in [320, 360, 385, 390, 481, 521, 901, 975, 1280] {
    tab.resize(across, height)
    wait(100ms)
    (room, first, last) =
      (tab.bounding_box(css(".tools")), tab.bounding_box("Turn left"), tab.bounding_box("Unpin"))
    expect room.x <= first.x and last.x + last.width <= room.x + room.width and first.y == last.y
    expect not tab.overflows_horizontally(css(".tools fieldset"))
    expect not last.overlaps(tab.bounding_box(model()))
  }
}

// Everything that's built is inside the picture, as drawing/camera.tests shows.
fn shows_sentences(tab: BrowserTab, number: Int, across: Int, down: Int) -> Bool {
  sentences = css(".postcard:nth-of-type({number}) ul")
  scroll_to(tab, sentences, down: down)
  shows_with_model(tab, sentences, across: across, down: down)
}

test "a short phone shows the whole model, the tools and the banner over a postcard's sentences" {
  set_time_limit(120s)
  (title, hints, button, presses) = each(
    ("Corkscrew Peak", 4, "Walk round", 0),
    ("Corkscrew Peak", 4, "Walk round", 4),
    ("The Old King", 6, "From above", 1),
  )
  tab = blank_phone(across: 375, down: 553)
  tab.visit("/")
  visit_mountain(tab, title)
  press_hint(tab, hints)
  for _ in 0..presses { tab.tap(button) }
  expect tab.is_visible(css(".victory")) and shows_sentences(tab, 1, 375, 553)
}

// Peak 1 has a postcard of four sentences, and the Marmot has the longest title for the banner.
test "on any phone from 375 by 553 up, the model keeps its size and stays whole on the screen" {
  set_time_limit(300s)
  (across, down) = each((375, 553), (375, 620), (390, 664), (430, 700), (540, 553), (768, 1024))
  latest = each("peak-1", "The Sleeping Marmot")
  tab = blank_phone(across: across, down: down)
  peaks: List<Text> = List.filled_by(999, index => "peak-{index + 1}")
  rebuilt: List<Text> = if across == 375 { puzzles.map(it => it.title) + peaks } else { [] }
  start_game(tab, Game { latest, rebuilt }.stored())
  press_hint(tab, 1)
  picture = tab.bounding_box(model())
  for is_won in [false, true] {
    if is_won { win_by_hints(tab) }
    for number in 1..=tab.count(css(".postcard")) {
      expect shows_sentences(tab, number, across, down)
    }

    tab.scroll_by(model(), 0.0, 2000.0)
    wait(500ms)
    now = tab.bounding_box(model())
    expect is_on_screen(tab, model(), across, down)
    expect (now.width, now.height) == (picture.width, picture.height)
  }
}

test "at 390 by 800 the picture is as large as it ever was" {
  picture = on_phone("The Molehill", 0).bounding_box(model())
  expect (picture.width, picture.height) == (366.0, 341.5)
}

test "the picture is sized for its screen, and stays at the top only if that's upright" {
  set_time_limit(120s)
  (across, down, size) = each(
    (375, 553, (351.0, 190.0)),
    (390, 664, (366.0, 274.0)),
    (768, 1024, (744.0, 508.0)),
    (844, 390, (820.0, 244.0)),
  )
  tab = blank_phone(across: across, down: down)
  tab.visit("/")
  tab.scroll_by(css("h1"), 0.0, 2000.0)
  wait(500ms)
  picture = tab.bounding_box(model())
  expect (picture.width.round(), picture.height.round()) == size
  expect if across < down { picture.y.round() == 55.0 } else { picture.y < 0.0 }
}

// The name is wholly inside its bar and the screen, and nothing lies over it.
fn shows_name(tab: BrowserTab, name: Str, across: Int, down: Int) -> Bool {
  target = role(:tab, name: name)
  (box, bar) = (tab.bounding_box(target), tab.bounding_box(css("[role=tablist]")))
  covers = tab.bounding_boxes(css(".stage, .victory, .bar > button"))
  bar.x <= box.x <= bar.x + bar.width - box.width + 0.1
    and is_on_screen(tab, target, across, down)
    and not tab.overflows_horizontally(target)
    and not covers.any(cover => cover.overlaps(box))
}

fn marked_names(tab: BrowserTab) -> List<Text> { tab.texts(css("[role=tab][aria-selected=true]")) }

test "a phone shows that a skyline is the lone pine's, and then the red hut's" {
  set_time_limit(120s)
  across = each(390, 320)
  tab = blank_phone(across: across)
  tab.visit("/")
  visit_mountain(tab, "Corkscrew Peak")
  press_hint(tab, 1)
  for (target, name) in [
    (css(".postcard:first-of-type .stamp"), "lone pine"),
    (role(:tab, name: "red hut"), "red hut"),
  ] {
    tab.tap(target)
    wait(500ms)
    expect marked_names(tab) == [name] and shows_name(tab, name, across, height)

    // At 320 the hint's notice takes two lines, and reaches into the picture's foot.
    tools = if across == 320 { ".tools fieldset" } else { ".tools" }
    expect shows_with_model(tab, css(".lookout"), tools: tools, across: across)
  }
}

test "at any width from 320, a skyline shows every building's name, and marks its own" {
  set_time_limit(300s)
  (is_touch, hints) = each((true, 4), (false, 1))
  tab = if is_touch { blank_phone() } else { open_link("/") }
  tab.visit("/")
  visit_mountain(tab, "Corkscrew Peak")
  press_hint(tab, hints)
  names = corkscrew_peak.lookouts().map(landmark => landmark.label)
  expect names.size == Landmark.all.size - 1
  for index, across in [320, 345, 375, 430, 500, 540, 601, 660, 720, 901, 1000, 1100, 1280] {
    down = if across == 375 { 553 } else { height }
    tab.resize(across, down)
    viewer = corkscrew_peak.postcards[index % corkscrew_peak.postcards.size].viewer
    tab.press_in("See the view from the {viewer.label}", "enter")
    wait(500ms)
    expect marked_names(tab) == [viewer.label]
    for name in names { expect shows_name(tab, name, across, down) }
    tab.click("Close the view")
  }
}

test "a skyline fits below the model on a short phone too, until the banner comes" {
  set_time_limit(120s)
  (across, down) = each((375, 553), (390, 664), (490, 800))
  tab = blank_phone(across: across, down: down)
  tab.visit("/?mountain=peak-1")
  press_hint(tab, 1)
  tab.press_in("See the view from the lone pine", "enter")
  wait(500ms)
  expect shows_with_model(tab, css(".lookout"), across: across, down: down)
}
