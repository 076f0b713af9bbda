// Any mountain that can be played.
import ./far/charts
import ./far/ranges { Far }
import ./rules/atlas { puzzles }
import ./rules/puzzle { Puzzle }

// One of the eight is `home`, and goes by its index in the atlas.
pub type Destination = home(Int) | far(Far)

pub fn Destination.puzzle(self) -> Puzzle {
  match self {
    :home(index) => puzzles[index]
    :far(far) => charts.puzzle_at(far)
  }
}

// What a saved game knows it by. Far mountains may share a title, but no two share a key.
pub fn Destination.key(self) -> Text {
  match self {
    :home(index) => puzzles[index].title
    :far(far) => far.slug()
  }
}

pub fn Destination.from_key(key: Str) -> Destination? {
  if Far.from_slug(key) is some(far) { return :far(far) }
  :home(try puzzles.find_where(puzzle => puzzle.title == key))
}
