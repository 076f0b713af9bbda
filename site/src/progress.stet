// What's kept in the browser between visits. Mountains are known by their titles.
import json { Json }
import storage
import ./rules/grid { Point, Pose, Turn }
import ./rules/mountain { Mountain, Place }
import ./rules/puzzle { Puzzle }

// Saved text could hold anything, and these narrow types keep out numbers that would overflow.
data SavedPlace { support: u8, level: u8, x: i16, y: i16, turn: Turn }
SavedPlace is Json

data Progress {
  latest: Text = "",
  stacks: Map<Text, List<SavedPlace?>> = Map(),
  rebuilt: List<Text> = [],
}

Progress is Json

live saved = storage.slot("progress", Progress {}, on.outside_change: @outside_saves += 1)

pub live latest_title = @saved.value.latest

// This goes up whenever another tab saves.
pub var outside_saves = 0

pub fn is_rebuilt(puzzle: Puzzle) -> Bool { @saved.value.rebuilt.has(puzzle.title) }

fn packed(place: Place) -> SavedPlace {
  (at, turn) = (place.pose.at, place.pose.turn)
  SavedPlace {
    support: u8(place.support),
    level: u8(place.level),
    x: i16(at.x),
    y: i16(at.y),
    turn,
  }
}

fn SavedPlace.unpacked(self) -> Place {
  Place { support: @support, level: @level, pose: Pose { at: Point(@x, @y), turn: @turn } }
}

pub fn note_visit(puzzle: Puzzle) { @saved.change(it => it.latest = puzzle.title) }

pub fn save(puzzle: Puzzle, mountain: Mountain, is_won: Bool) {
  stack = mountain.places.map(entry => entry.map(place => packed(place)))
  @saved.change(it => {
    it.latest = puzzle.title
    it.stacks[puzzle.title] = stack
    if is_won and not it.rebuilt.has(puzzle.title) { it.rebuilt.push(puzzle.title) }
  })
}

// Returns none for a stack that's missing, or that wouldn't stand.
pub fn load(puzzle: Puzzle) -> Mountain? {
  @saved.read_again()  // A tab that was frozen may have missed another's moves.
  stack = try @saved.value.stacks.get(puzzle.title)
  Mountain(puzzle.layers).arranged(stack.map(entry => entry?.unpacked()))
}
