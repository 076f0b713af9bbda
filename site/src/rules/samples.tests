// Shapes that are simple enough to work answers out by hand.
import ./grid { Point, Pose, Turn }
import ./layer { Building, Layer }
import ./mountain { Mountain, Place, valley_place }
import ./outline { Outline }

pub fn block(west: Int, south: Int, east: Int, north: Int) -> Outline {
  Outline.through([Point(west, south), Point(east, south), Point(east, north), Point(west, north)])
}

pub const ridge = 1
pub const knoll = 2

// Two huts face each other across a valley. A long ridge has a tower at one end.
pub fn bare_valley() -> Mountain {
  Mountain([
    Layer {
      name: "Valley",
      outline: block(-500, -500, 500, 500),
      buildings: [
        Building { landmark: :red_hut, at: Point(-400, 0) },
        Building { landmark: :blue_hut, at: Point(400, 0) },
      ],
    },
    Layer {
      name: "Ridge",
      outline: block(-200, -70, 200, 70),
      buildings: [Building { landmark: :tower, at: Point(150, 0) }],
    },
    Layer { name: "Knoll", outline: block(-40, -40, 40, 40) },
  ])
}

pub fn on_valley(x: Int, y: Int, turn: Turn = 0) -> Place {
  Place { support: 0, level: 1, pose: Pose { at: Point(x, y), turn } }
}

pub fn on_ridge(x: Int, y: Int, turn: Turn = 0) -> Place {
  Place { support: ridge, level: 2, pose: Pose { at: Point(x, y), turn } }
}

pub fn try_building(ridge_place: Place?, knoll_place: Place?) -> Mountain? {
  bare_valley().arranged([valley_place, ridge_place, knoll_place])
}

pub fn built(ridge_place: Place?, knoll_place: Place?) -> Mountain {
  try_building(ridge_place, knoll_place) else panic("the sample doesn't stand")
}
