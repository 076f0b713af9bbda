// What's kept in the browser between visits. Mountains are known by their keys.
import json { Json }
import storage
import ./destination { Destination }
import ./far/ranges { Far, FarSize }
import ./rules/board { Board }
import ./rules/grid { Point, Pose, Turn }
import ./rules/mountain { Mountain, Place }
import ./rules/puzzle { Puzzle }

// Saved text could hold anything, and these narrow types keep out numbers that would overflow.
data SavedPlace { support: u8, level: u8, x: i16, y: i16, turn: Turn, is_pinned: Bool = false }
SavedPlace is Json { omits_defaults = true }

data Progress {
  latest: Text = "",
  stacks: Map<Text, List<SavedPlace?>> = Map(),
  rebuilt: List<Text> = [],
}

Progress is Json

live saved = storage.slot("progress", Progress {}, on.outside_change: @outside_saves += 1)

pub live latest = Destination.from_key(@saved.value.latest)

// This goes up whenever another tab saves.
pub var outside_saves = 0

pub fn is_rebuilt(destination: Destination) -> Bool { @saved.value.rebuilt.has(destination.key()) }

pub fn rebuilt_numbers(size: FarSize) -> Set<Int> {
  mountains = @saved.value.rebuilt.filter_map(key => Far.from_slug(key))
  Set.of(mountains.filter(far => far.size == size).map(far => Int(far.number)))
}

fn packed(place: Place, is_pinned: Bool = false) -> SavedPlace {
  (at, turn) = (place.pose.at, place.pose.turn)
  SavedPlace {
    support: u8(place.support),
    level: u8(place.level),
    x: i16(at.x),
    y: i16(at.y),
    turn,
    is_pinned,
  }
}

fn SavedPlace.unpacked(self) -> Place {
  Place { support: @support, level: @level, pose: Pose { at: Point(@x, @y), turn: @turn } }
}

fn Progress.record(edit self, key: Str, take stack: List<SavedPlace?>, is_won: Bool) {
  claim @stacks.get(key) == old stack
  claim @rebuilt.has(key) == (is_won or (old @rebuilt).has(key))

  // No other mountain's stack or mark is changed, added or lost.
  claim every other: Text {
    if other != key {
      @stacks.get(other) == (old @stacks).get(other)
        and @rebuilt.has(other) == (old @rebuilt).has(other)
    }
  }

  @latest = key
  @stacks[key] = stack
  if is_won and not @rebuilt.has(key) { @rebuilt.push(key) }
}

pub fn note_visit(destination: Destination) { @saved.change(it => it.latest = destination.key()) }

pub fn save(destination: Destination, board: Board, is_won: Bool) {
  stack = List.filled_by(board.pins.size, index => {
    board.mountain.places[index].map(place => packed(place, is_pinned: board.pins[index]))
  })

  @saved.change(it => it.record(destination.key(), stack, is_won))
}

// Returns none for a stack that's missing, or that wouldn't stand.
pub fn load(destination: Destination, puzzle: Puzzle) -> Board? {
  @saved.read_again()  // A tab that was frozen may have missed another's moves.
  stack = try @saved.value.stacks.get(destination.key())
  mountain = try Mountain(puzzle.layers).arranged(stack.map(entry => entry?.unpacked()))
  Board(mountain, index => stack[index]?.is_pinned == true)
}
