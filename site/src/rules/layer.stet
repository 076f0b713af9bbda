// The loose parts of the model.
import ./grid { Point }
import ./outline { Outline }

pub const layer_thickness = 60

// The radius of the ground round a building, which no layer may cover.
pub const yard_radius = 34

// Sight lines run between landmarks' tips, which are `height` above the layer that they stand on.
// The cloud's is its middle.
pub table Landmark | label: Str     | height: Int {
  red_hut          | "red hut"      | 52
  blue_hut         | "blue hut"     | 52
  yellow_hut       | "yellow hut"   | 52
  tower            | "tower"        | 112
  pine             | "lone pine"    | 85
  cloud            | "summit cloud" | 64
}

// `at` is measured from the layer's pivot.
pub data Building { landmark: Landmark, at: Point }

pub data Layer { name: Text, outline: Outline, buildings: List<Building> = [] }
