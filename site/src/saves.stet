// The saved game as the page writes it today, in the locker's entries: which mountain is the
// latest, and each one's stack and rebuilt mark. Mountains are known by their keys.
import json { Json }
import widgets/toasts
import ./destination { Destination }
import ./locker { Entry }
import ./rules/board { Board }
import ./rules/grid { Point, Pose, Turn }
import ./rules/mountain { Mountain, Place }
import ./rules/puzzle { Puzzle }

// Saved text could hold anything, and these narrow types keep out numbers that would overflow.
pub data SavedPlace { support: u8, level: u8, x: i16, y: i16, turn: Turn, is_pinned: Bool = false }
SavedPlace is Json { omits_defaults = true }

const mark_text = "true"

// The mountains that are marked as rebuilt. Markup can't ask the locker itself.
pub var marks = Set<Text>()

task report_refused_saves {
  run while locker.has_unsaved

  toasts.show("Your changes couldn't be saved on this device.", kind: :error, duration: 0s)
}

fn packed(place: Place, is_pinned: Bool) -> SavedPlace {
  (at, turn) = (place.pose.at, place.pose.turn)
  SavedPlace {
    support: u8(place.support),
    level: u8(place.level),
    x: i16(at.x),
    y: i16(at.y),
    turn,
    is_pinned,
  }
}

fn SavedPlace.unpacked(self) -> Place {
  Place { support: @support, level: @level, pose: Pose { at: Point(@x, @y), turn: @turn } }
}

// Returns none if the stack isn't of this mountain's layers, or wouldn't stand.
pub fn board_from(stack: [SavedPlace?], puzzle: Puzzle) -> Board? {
  mountain = try Mountain(puzzle.layers).arranged(stack.map(entry => entry?.unpacked()))
  Board(mountain, index => stack[index]?.is_pinned == true)
}

pub fn note_visit(destination: Destination) { locker.put(:latest, destination.key()) }

// Whether this text reads back as every layer's place and pin.
spec fn is_record_of(text: Str, board: Board) -> Bool {
  any stack: List<SavedPlace?> {
    json.spells(text, stack) and stack.size == board.pins.size and every index, entry in stack {
      entry?.unpacked() == board.mountain.places[index]
        and (entry?.is_pinned == true) == board.pins[index]
    }
  }
}

pub fn save(destination: Destination, board: Board, is_won: Bool) {
  // The stack is always saved, and a win always gets its mark.
  claim locker.put(Entry.stack(destination.key())) called
  claim if is_won { locker.put(Entry.mark(destination.key())) called }
  claim every key: Text {
    @marks.has(key) == ((old @marks).has(key) or (is_won and key == destination.key()))
  }

  // What's saved is this board. No other mountain's stack or mark is written, and a mark is only
  // ever given for a win.
  claim before locker.put(entry, text) {
    match entry {
      :latest => true
      :stack(key) => key == destination.key() and is_record_of(text, board)
      :mark(key) => key == destination.key() and is_won and text == mark_text
    }
  }

  stack = List.filled_by(board.pins.size, index => {
    board.mountain.places[index].map(place => packed(place, board.pins[index]))
  })

  if is_won {
    locker.put(:mark(destination.key()), mark_text)
    @marks.add(destination.key())
  }

  locker.put(:stack(destination.key()), json.encode(stack))
  note_visit(destination)
}

pub fn latest() -> Text? { locker.get(:latest) }

// Returns none only if no stack was saved. One that can't be read comes back with no layers.
pub fn stack_of(key: Str) -> List<SavedPlace?>? {
  json.try_decode<List<SavedPlace?>>(try locker.get(:stack(key))) else List<SavedPlace?>()
}

fn can_be_read(entry: Entry) -> Bool {
  match entry {
    :latest => latest() is some(key) and Destination.from_key(key) is not none
    :stack(key) => stack_of(key) is some(stack) and not stack.is_empty()
    :mark(_) => locker.get(entry) == mark_text
  }
}

// Takes up the wins that other tabs have saved, which a tab that was frozen hasn't heard of.
pub fn refresh_marks() {
  var found = Set<Text>()
  for entry in locker.entries() {
    if entry is :mark(key) and can_be_read(entry) { found.add(key) }
  }

  @marks = found
}

// Whether there are entries, and not one of them can be read.
pub fn is_unreadable() -> Bool {
  entries = locker.entries()
  not entries.is_empty() and not entries.any(can_be_read)
}
