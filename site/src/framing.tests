// The picture has room for whatever is built in it.
import test_tabs { BrowserTab, open_tab, wait }
import ./drawing/camera { Camera }
import ./player { camera_of, model, pixel_at, point, pull }
import ./rules/atlas { cowbell_hill, sleeping_marmot }
import ./rules/grid { Point, Pose }
import ./rules/mountain { Place, valley_place }
import ./rules/puzzle { Puzzle }
import ./rules/vector { Vector }
import ./stored { open_saved }

with test_tabs

// Opens a saved game in which each layer is on the one before. A pose is an x, a y and a turn.
fn open_pile(puzzle: Puzzle, poses: [(Int, Int, Int)]) -> BrowserTab {
  var places: List<Place?> = [valley_place]
  for support, (x, y, turn) in poses {
    places.push(Place { support, level: support + 1, pose: Pose { at: Point(x, y), turn } })
  }

  open_saved(puzzle, places)
}

// The cloud is painted where it's expected, and the canvas is bare above it.
fn shows_whole_cloud(tab: BrowserTab, camera: Camera, middle: Vector) -> Bool {
  wait(100ms)
  puffs = [-20.0, 26.0].map(x => middle + Vector(x, -15.0) * camera.scale)
  puffs.all(it => {
    it.y > 0.0
      and tab.color_at(model(), it.x, it.y).a == 255
      and tab.color_at(model(), it.x, 0.0).a == 0
  })
}

const cloud_height = 304  // Over the third layer of a pile.

test "a tall stack at the back of Cowbell Hill keeps its cloud, with a view open" {
  tab = open_pile(cowbell_hill, [(80, 40, 5), (40, 120, 5), (-120, 320, 1)])
  tab.click("See the view from the blue hut")
  expect tab.is_visible("In sight: tower, red hut, summit cloud. Hidden: nothing.")
  camera = camera_of(tab, puzzle: cowbell_hill)
  expect shows_whole_cloud(tab, camera, pixel_at(camera, -120, 320, cloud_height))
}

test "a tall stack on The Sleeping Marmot keeps its cloud through a whole turn" {
  set_time_limit(120s)
  tab = open_pile(sleeping_marmot, [(-120, -120, 3), (0, -280, 2), (-40, -320, 4)])
  tab.click("See the view from the yellow hut")
  tab.hover("How to play")
  start = camera_of(tab, puzzle: sleeping_marmot)
  pull(tab, Vector(10.0, 100.0), Vector(10.0, 100.0))
  for distance in 25..=800 by 25 {
    point(tab, Vector(10.0 + F64(distance), 100.0))
    camera = Camera { ..start, yaw: 0.008 * F64(distance) }
    expect shows_whole_cloud(tab, camera, pixel_at(camera, -40, -320, cloud_height))
  }
}

test "The Molehill has room with no view open, so its plinth takes 94% of the picture's width" {
  tab = open_tab("/")
  camera = camera_of(tab)
  width = tab.bounding_box(model()).width
  for (x, is_plinth) in [(0.026, false), (0.034, true), (0.966, true), (0.974, false)] {
    expect (tab.color_at(model(), x * width, camera.middle.y).a == 255) == is_plinth
  }
}
