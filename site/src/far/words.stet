// The names and the handwriting of the far ranges. None of it may hint at an answer, so it says
// nothing of views, weather, heights, buildings or where anything is.
import random { Rng }

// From the lowest ground to the highest. No name is in two rows.
const layer_names: List<List<Text>> = [
  ["Meadow", "Heath", "Common", "Downs", "Lea"],
  ["Pasture", "Moor", "Upland", "Terrace", "Brae"],
  ["Shoulder", "Bluff", "Plateau", "Ledge", "Bench"],
  ["Scree", "Buttress", "Ridge", "Spur", "Rib"],
  ["Crag", "Knoll", "Tor", "Horn", "Stump"],
  ["Crown", "Cap", "Tooth", "Bonnet", "Nub"],
]

// `count` includes the valley floor.
pub fn layer_name(index: Int, count: Int, edit rng: Rng) -> Text {
  if index == 0 { return "Valley floor" }
  names = layer_names[(index - 1) * (layer_names.size - 1) / (count - 2)]
  names[rng.below(names.size)]
}
