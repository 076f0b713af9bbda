// Builds saved games for the page tests, and reads back what the page has stored. Both forms are
// written out here without the page's own types, so that a change to those fails a test.
import json { Json }
import test_tabs { BrowserTab, open_blank_tab }
import ./far/charts { puzzle_at }
import ./far/ranges { Far }
import ./rules/atlas { molehill }
import ./rules/grid { Point, Pose, Turn }
import ./rules/mountain { Place, valley_place }
import ./rules/puzzle { Puzzle }

pub const unreadable = "Your saved game couldn't be read."

data StoredPlace { support: Int, level: Int, x: Int, y: Int, turn: Turn, is_pinned: Bool = false }
StoredPlace is Json { omits_defaults = true }

pub fn pose(x: Int, y: Int, turn: Turn) -> Pose { Pose { at: Point(x, y), turn } }

// A layer's place on a support that has as many layers under it as its index.
pub fn on(support: Int, x: Int, y: Int, turn: Turn = 0) -> Place? {
  Place { support, level: support + 1, pose: pose(x, y, turn) }
}

pub fn stack_text(places: [Place?], pinned: [Int] = []) -> Text {
  json.encode(List.filled_by(places.size, index => {
    place = try places[index]
    (support, level, turn) = (place.support, place.level, place.pose.turn)
    (x, y) = (place.pose.at.x, place.pose.at.y)
    some(StoredPlace { support, level, x, y, turn, is_pinned: pinned.has(index) })
  }))
}

pub fn answer_text(puzzle: Puzzle) -> Text { stack_text(puzzle.answer.map(place => some(place))) }

// Each stack is a mountain's key and a text, which a test may have spoiled.
pub data Game { latest: Text? = none, stacks: List<(Text, Text)> = [], rebuilt: List<Text> = [] }

// The page saves separate entries, and still reads the single text that it used to save.
pub type Form = entries | old_text

pub fn Game.old_text(self) -> Text {
  stacks = @stacks.map(((key, stack)) => "{json.encode(key)}:{stack}").join(",")
  var parts = List<Text>()
  if @latest is some(key) { parts.push("\"latest\":{json.encode(key)}") }
  if not @stacks.is_empty() { parts.push("\"stacks\":\{{stacks}}") }
  if not @rebuilt.is_empty() { parts.push("\"rebuilt\":{json.encode(@rebuilt)}") }
  "\{{parts.join(",")}}"
}

// The browser's storage, with nothing but this where the old text goes.
pub fn as_old_text(text: Text) -> Map<Text, Text?> { Map.of([text], it => ("progress", some(it))) }

// The browser's storage, with nothing but this game.
pub fn Game.stored(self, form: Form = :entries) -> Map<Text, Text?> {
  if form == :old_text { return as_old_text(@old_text()) }
  var texts = Map<Text, Text?>()
  if @latest is some(key) { texts["progress/latest"] = key }
  for (key, stack) in @stacks { texts["progress/stack/{key}"] = stack }
  for key in @rebuilt { texts["progress/rebuilt/{key}"] = "true" }
  texts
}

// The Molehill is rebuilt, and Cowbell Hill has just its Meadow on.
pub fn cowbell_begun() -> Game {
  Game {
    latest: "Cowbell Hill",
    stacks: [("Cowbell Hill", stack_text([valley_place, on(0, 80, -40, turn: 5), none, none]))],
    rebuilt: ["The Molehill"],
  }
}

pub fn hill_2_won() -> Text { answer_text(puzzle_at(Far { size: :hill, number: 2 })) }

pub fn with_turn_of_7(stack: Str) -> Text { stack.replace(`"turn":0}`, `"turn":7}`) }

// The Molehill is won, and Hill 2 is rebuilt and has this stack.
pub fn two_rebuilt(hill_2: Text) -> Game {
  Game {
    latest: "hill-2",
    stacks: [("The Molehill", answer_text(molehill)), ("hill-2", hill_2)],
    rebuilt: ["The Molehill", "hill-2"],
  }
}

// Stores these texts as another tab would. A frozen tab doesn't hear of them.
pub fn store_game(tab: BrowserTab, game: Map<Text, Text?>, is_heard: Bool = true) {
  for name, text in game { tab.store(:local, name, text, is_heard: is_heard) }
}

pub fn clear_storage(tab: BrowserTab) {
  for name in tab.stored_keys(:local) { tab.store(:local, name, none) }
}

// A blank tab has no page to tell of each text, and telling it is slow when there are hundreds.
pub fn start_game(blank_tab: BrowserTab, game: Map<Text, Text?>, address: Str = "/") {
  store_game(blank_tab, game, is_heard: false)
  blank_tab.visit(address)
}

// Opens the page on these stored texts, with nothing animated.
pub fn open_game(game: Map<Text, Text?>, address: Str = "/", browser: Str = "tab") -> BrowserTab {
  tab = open_blank_tab(browser: browser)
  tab.set_reduced_motion(true)
  start_game(tab, game, address: address)
  tab
}

// Opens this stack at 1280 by 800, with nothing animated.
pub fn open_saved(
  puzzle: Puzzle,
  places: [Place?],
  pixel_ratio: F64 = 1.0,
  pinned: [Int] = [],
) -> BrowserTab {
  game = Game { latest: puzzle.title, stacks: [(puzzle.title, stack_text(places, pinned: pinned))] }
  tab = open_blank_tab()
  tab.set_reduced_motion(true)
  tab.resize(1280, 800, pixel_ratio: pixel_ratio)
  start_game(tab, game.stored())
  tab
}

// Everything that the page has kept in the browser.
pub fn saved_game(tab: BrowserTab) -> Map<Text, Text?> {
  Map.of(tab.stored_keys(:local), name => (name, tab.stored(:local, name)))
}

pub fn saved_stack(tab: BrowserTab, title: Str) -> Text? {
  if tab.stored(:local, "progress/stack/{title}") is some(text) { return text }
  old_game = try json.parse_object(try tab.stored(:local, "progress"))
  old_game.at("stacks").get(title)?.json()
}

// A test can't see shapes on a canvas, so this asks the saved game where a layer is.
pub fn saved_pose(tab: BrowserTab, title: Str, index: Int) -> Pose {
  text = saved_stack(tab, title) else panic("the mountain isn't saved")
  stack = json.decode<List<StoredPlace?>>(text)
  place = stack[index] else panic("the layer didn't land")
  pose(place.x, place.y, place.turn)
}
