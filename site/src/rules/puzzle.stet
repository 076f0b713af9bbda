// A box of layers, with the postcards that were sent from that mountain.
import ./grid { Point }
import ./hints
import ./layer { Building, Landmark, Layer }
import ./mountain { Mountain, Place }
import ./outline { Outline }
import ./postcard { Postcard, Sighting, is_won }

pub data Puzzle {
  title: Text,
  layers: List<Layer>,  // From large to small, starting with the valley floor.
  postcards: List<Postcard>,
  answer: List<Place>,  // One way to win. Hints lead to it, and the chooser's portraits draw it.
  // How far above the plinth's middle any stack can be drawn, from the side, in the model's units.
  // For the eight it's found by a search, which drawing/camera.tests repeats. A far mountain's is a
  // simpler bound, from `camera.ample_headroom`.
  headroom: Int,
}

pub fn Puzzle.sightings(self) -> List<Sighting> {
  @postcards.flat_map(postcard => postcard.sightings())
}

// The landmarks that someone could look out from, which is all but the cloud.
pub fn Puzzle.lookouts(self) -> List<Landmark> {
  Landmark.all.filter(landmark => {
    @layers.any(layer => layer.buildings.any(it => it.landmark == landmark))
  })
}

// The mountain as the answer has it, or none if that doesn't stand.
pub fn Puzzle.solved(self) -> Mountain? {
  claim if result is some(built) {
    built.layers == @layers and built.places == hints.as_places(@answer)
  }

  if @layers.is_empty() { return none }
  Mountain(@layers).arranged(@answer.map(place => some(place)))
}

// Whether the answer stands, wins, and is listed as hints need it to be.
pub fn Puzzle.can_be_won(self) -> Bool {
  claim if result { hints.is_answer(@layers, @answer) }
  claim if result { @solved() is some(built) and is_won(built, @postcards) }

  built = @solved() else return false
  for index in 1..@answer.size {
    if @answer[index].support >= index { return false }
  }

  is_won(built, @postcards)
}

pub fn cut(name: Str, radii: [Int], take buildings: List<Building>) -> Layer {
  Layer { name, outline: Outline.smooth(radii), buildings }
}

pub fn building(landmark: Landmark, x: Int, y: Int) -> Building {
  Building { landmark, at: Point(x, y) }
}
