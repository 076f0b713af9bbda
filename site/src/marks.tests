// The knob and the × marks shrink with the model, so that they don't hide it.
import test_tabs { BrowserTab, TestColor, open_tab }
import ./drawing/aim
import ./drawing/camera { Camera }
import ./drawing/piece { Piece }
import ./drawing/scene { Spot, thread_for }
import ./drawing/slabs
import ./player { camera_of, color_at, model, point, press_at, press_hint, visit_mountain }
import ./rules/atlas { old_king }
import ./rules/mountain { Mountain }
import ./rules/vector { Vector }
import ./stored { saved_pose }

with test_tabs

const knob_blue = TestColor { r: 53, g: 88, b: 184, a: 255 }
const pin_black = TestColor { r: 51, g: 48, b: 46, a: 255 }
const jester = 5

fn with_jester_selected(width: Int) -> BrowserTab {
  tab = open_tab("/")
  tab.set_reduced_motion(true)
  tab.resize(width, 800)
  visit_mountain(tab, old_king.title)
  press_hint(tab, jester)
  tab
}

fn jesters_knob(camera: Camera) -> Vector {
  aim.knob_pixel(camera, old_king.layers[jester], Piece(jester, old_king.answer[jester]))
}

// How far a color reaches above or below a pixel, whichever is less.
fn radius_of(tab: BrowserTab, center: Vector, color: TestColor) -> Int {
  radii = [-1.0, 1.0].map(way => {
    for step in reverse 1..=14 {
      if tab.color_at(model(), center.x, center.y + way * F64(step)) == color { return step }
    }

    0
  })

  min(radii[0], radii[1])
}

test "the knob is about half the size on a phone" {
  (width, least, most) = each((1280, 11, 12), (390, 4, 7))
  tab = with_jester_selected(width)
  knob = jesters_knob(camera_of(tab, puzzle: old_king))
  expect least <= radius_of(tab, knob, knob_blue) <= most
}

test "a × is about half the size on a phone" {
  (width, least, most) = each((1280, 5, 7), (390, 2, 4))
  tab = with_jester_selected(width)
  camera = camera_of(tab, puzzle: old_king)
  places = List.filled_by(old_king.answer.size, i => if i <= jester {
    some(old_king.answer[i])
  } else {
    none
  })

  mountain = Mountain(old_king.layers).arranged(places) else panic("the hints don't stand")

  // This one, between the tower and the blue hut, has no other near it.
  thread = thread_for(old_king.postcards[1].sightings()[2], mountain) else panic("a hut is loose")
  stop = Spot(thread.line.from).toward(Spot(thread.line.to), thread.clear_share)
  green = TestColor { r: 21, g: 115, b: 79, a: 255 }
  expect least <= radius_of(tab, camera.project(stop.ground, stop.height), green) <= most
}

test "at any size, the knob takes a press up to 18 pixels from its middle" {
  set_time_limit(120s)
  tab = with_jester_selected(each(1280, 390))
  knob = jesters_knob(camera_of(tab, puzzle: old_king))
  turn = old_king.answer[jester].pose.turn
  for (offset, is_taken) in [
    (Vector(17.0, 0.0), true), (Vector(0.0, 17.0), true), (Vector(0.0, -17.0), true),
    (Vector(-17.0, 0.0), true), (Vector(-19.0, 0.0), false),
  ] {
    press_at(tab, knob + offset)
    expect (saved_pose(tab, old_king.title, jester).turn != turn) == is_taken
    tab.press("ctrl+z")
  }
}

fn shows_pin(tab: BrowserTab, camera: Camera, layer: Int) -> Bool {
  point = slabs.front(camera, old_king.layers[layer], Piece(layer, old_king.answer[layer]))
  color_at(tab, point + Vector(5.0, -13.0) * camera.mark_scale()) == pin_black
}

test "a pinned layer shows a pin, selected or not, and has no knob until it's unpinned" {
  set_time_limit(120s)
  tab = with_jester_selected(each(1280, 390))
  camera = camera_of(tab, puzzle: old_king)
  knob = jesters_knob(camera)
  tab.click("Pin")
  expect shows_pin(tab, camera, jester) and radius_of(tab, knob, knob_blue) == 0
  expect not shows_pin(tab, camera, 1)

  tab.click("High moor")
  tab.click("Pin")
  expect shows_pin(tab, camera, jester) and shows_pin(tab, camera, 1)

  tab.click("Jester")
  tab.click("Unpin")
  expect not shows_pin(tab, camera, jester) and radius_of(tab, knob, knob_blue) >= 4
}
