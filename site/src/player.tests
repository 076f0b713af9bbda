// Steps and questions that the page tests share. Those about saved games are in stored.tests.
import test_tabs { BrowserTab, TestColor, css, open_blank_tab, wait }
import ./drawing/camera { Camera, side_pitch }
import ./drawing/tint
import ./far/charts { puzzle_at }
import ./far/ranges { Far, FarSize }
import ./rules/atlas { molehill }
import ./rules/grid { Point }
import ./rules/puzzle { Puzzle }
import ./rules/vector { Vector }

pub fn model() -> Text { css("#model") }

// What the shelf says that each layer rests on.
pub fn supports(tab: BrowserTab) -> List<Text> { tab.texts(css(".slice small")) }

// Waits for the picture to settle, and gives the camera for a table that hasn't been spun.
pub fn camera_of(tab: BrowserTab, puzzle: Puzzle = molehill, pitch: F64 = side_pitch) -> Camera {
  wait(500ms)
  box = tab.bounding_box(model())
  Camera.framing(puzzle.layers, puzzle.headroom, Vector(box.width, box.height), 0.0, pitch)
}

pub fn pixel_at(camera: Camera, x: Int, y: Int, height: Int) -> Vector {
  camera.project(Vector.from_grid(Point(x, y)), F64(height))
}

pub fn point(tab: BrowserTab, pixel: Vector) { tab.point_at(model(), pixel.x, pixel.y) }

pub fn press_at(tab: BrowserTab, pixel: Vector) {
  point(tab, pixel)
  tab.pointer_down()
  tab.pointer_up()
}

// This leaves the button down.
pub fn pull(tab: BrowserTab, from: Vector, to: Vector) {
  point(tab, from)
  tab.pointer_down()
  point(tab, to)
}

pub fn drag_from_shelf(tab: BrowserTab, name: Str, to: Vector) {
  tab.hover(name)
  tab.pointer_down()
  point(tab, to)
  tab.pointer_up()
}

pub fn color_at(tab: BrowserTab, pixel: Vector) -> TestColor {
  wait(500ms)
  tab.color_at(model(), pixel.x, pixel.y)
}

pub const grass = TestColor { r: 126, g: 168, b: 116, a: 255 }
pub const snow = TestColor { r: 250, g: 249, b: 246, a: 255 }

// Whether a skyline's pixel has the color of this layer's cliff, or its hatching, or a blend.
pub fn is_cliff_of(color: TestColor, layer: Int, layer_count: Int) -> Bool {
  base = tint.of_layer(layer, layer_count)
  (dark, light) = (base.shaded(0.5), base.shaded(0.3))
  color.a == 255
    and dark.red - 2.0 < F64(color.r) < light.red + 2.0
    and dark.green - 2.0 < F64(color.g) < light.green + 2.0
    and dark.blue - 2.0 < F64(color.b) < light.blue + 2.0
}

// Whether all of an element is inside a window of this size.
pub fn is_on_screen(tab: BrowserTab, target: Str, width: Int, height: Int) -> Bool {
  box = tab.bounding_box(target)
  0.0 <= box.x <= F64(width) - box.width and 0.0 <= box.y <= F64(height) - box.height
}

pub fn visit_mountain(tab: BrowserTab, title: Str) {
  tab.click(css(".signpost"))
  tab.click(css(".peak", showing: title))
}

pub fn open_link(address: Str, browser: Str = "tab") -> BrowserTab {
  tab = open_blank_tab(browser: browser)
  tab.set_reduced_motion(true)
  tab.visit(address)
  tab
}

pub fn blank_phone(across: Int = 390, down: Int = 800) -> BrowserTab {
  tab = open_blank_tab()
  tab.add_touch_screen()
  tab.set_reduced_motion(true)
  tab.resize(across, down)
  tab
}

// This leaves the chooser open if the number is refused.
pub fn type_number(tab: BrowserTab, size: Str, digits: Str) {
  if tab.count(css(".chooser")) == 0 { tab.click(css(".signpost")) }
  tab.type("Size", size)
  tab.type("Number", digits)
  tab.click("Open")
}

pub fn press_hint(tab: BrowserTab, times: Int) {
  for _ in 0..times { tab.click("Hint") }
}

// No mountain needs more hints than it has layers.
pub fn win_by_hints(tab: BrowserTab) {
  for _ in supports(tab) {
    if tab.is_enabled("Hint") { tab.click("Hint") }
  }

  expect has_banner(tab)
}

pub fn has_banner(tab: BrowserTab) -> Bool { tab.count(css(".victory")) == 1 }

pub fn notice(tab: BrowserTab) -> Text { tab.texts(css(".notice")).join("") }

pub fn selected(tab: BrowserTab) -> List<Text> {
  tab.texts(css(".slice[aria-pressed=true] strong"))
}

pub fn pinned(tab: BrowserTab) -> List<Text> { tab.texts(css(".slice:has(.pin) strong")) }

// What the open chooser says is rebuilt in the far ranges.
pub fn tallies(tab: BrowserTab) -> List<Text> { tab.texts(css(".tally")) }

// How many of the eight are rebuilt, and then how many hills, fells and peaks.
pub fn marks(tab: BrowserTab) -> List<Int> {
  tab.click(css(".signpost"))
  var counts: List<Int> = [tab.count(css(".peak .rebuilt"))]
  for tally in tallies(tab) {
    counts.push(tally.cut(' ').0.to_int() else panic("a tally starts with a number"))
  }

  tab.click("Close")
  counts
}

pub fn loose_count(tab: BrowserTab) -> Int { supports(tab).count(it => it == "loose") }

// Whether the header, the shelf and the postcards are this far mountain's, and the address names
// it.
pub fn shows_far(tab: BrowserTab, size: FarSize, number: Int) -> Bool {
  far = Far { size, number }
  puzzle = puzzle_at(far)
  sentences: List<Text> = puzzle.sightings().map(it => {
    "The {it.viewer.label} {if it.is_seen { "can" } else { "cannot" }} see the {it.target.label}."
  })

  tab.address() == "/?mountain={size.name}-{number}"
    and tab.texts(css(".signpost")) == ["{size.label} {number} {puzzle.title}"]
    and tab.texts(css(".slice strong")) == puzzle.layers[1..].map(layer => layer.name)
    and tab.texts(css(".postcard p")) == puzzle.postcards.map(it => "{it.message} — {it.sender}")
    and tab.texts(css(".sighting")) == sentences
}
