// What's kept in the browser between visits. Mountains are known by their keys.
import json { Json }
import storage
import widgets/toasts
import ./destination { Destination }
import ./far/ranges { Far, FarSize }
import ./locker { Entry }
import ./rules/board { Board }
import ./rules/grid { Point, Pose, Turn }
import ./rules/mountain { Mountain, Place }
import ./rules/puzzle { Puzzle }

// Saved text could hold anything, and these narrow types keep out numbers that would overflow.
data SavedPlace { support: u8, level: u8, x: i16, y: i16, turn: Turn, is_pinned: Bool = false }
SavedPlace is Json { omits_defaults = true }

// The page used to keep everything in this one text, which still answers for any mountain that has
// no entry in the locker. Copying it out could overwrite what another tab had just saved.
data OldGame {
  latest: Text = "",
  stacks: Map<Text, List<SavedPlace?>> = Map(),
  rebuilt: List<Text> = [],
}

OldGame is Json

// Leaves out any part that can't be read, and returns none if that's all of it.
fn OldGame.from_text(text: Str) -> OldGame? {
  if json.try_decode<OldGame>(text) is some(whole) { return whole }
  parts = try json.parse_object(text)
  var game = OldGame { latest: parts.at("latest").as_text() else "" }
  for member in parts.at("stacks").as_object() else json.no_members {
    game.stacks[member.name] = member.value.decode<List<SavedPlace?>>() catch _ { continue }
  }

  for item in parts.at("rebuilt").as_list() else json.no_items {
    game.rebuilt.push(item.as_text() else continue)
  }

  if game == OldGame {} { none } else { game }
}

const old_name = "progress"

live old_game = storage.slot(old_name, OldGame {}, from_text: OldGame.from_text)

const mark_text = "true"

// The keys of the mountains that have a mark in the locker. Markup can't ask the locker itself.
var marks = Set<Text>()

live rebuilt = Set.of(@old_game.value.rebuilt + @marks.keys())

fn read_marks() {
  var found = Set<Text>()
  for entry in locker.entries() {
    if entry is :mark(key) and can_be_read(entry) { found.add(key) }
  }

  @marks = found
}

task report_refused_saves {
  run while locker.has_unsaved

  toasts.show("Your changes couldn't be saved on this device.", kind: :error, duration: 0s)
}

pub fn latest() -> Destination? {
  Destination.from_key(locker.get(:latest) else @old_game.value.latest)
}

pub fn is_rebuilt(destination: Destination) -> Bool { @rebuilt.has(destination.key()) }

pub fn rebuilt_numbers(size: FarSize) -> Set<Int> {
  mountains = @rebuilt.keys().filter_map(key => Far.from_slug(key))
  Set.of(mountains.filter(far => far.size == size).map(far => Int(far.number)))
}

fn packed(place: Place, is_pinned: Bool = false) -> SavedPlace {
  (at, turn) = (place.pose.at, place.pose.turn)
  SavedPlace {
    support: u8(place.support),
    level: u8(place.level),
    x: i16(at.x),
    y: i16(at.y),
    turn,
    is_pinned,
  }
}

fn SavedPlace.unpacked(self) -> Place {
  Place { support: @support, level: @level, pose: Pose { at: Point(@x, @y), turn: @turn } }
}

fn read_stack(text: Str) -> List<SavedPlace?>? { json.try_decode<List<SavedPlace?>>(text) }

fn can_be_read(entry: Entry) -> Bool {
  text = locker.get(entry) else return false
  match entry {
    :latest => Destination.from_key(text) is not none
    :stack(_) => read_stack(text) is some(stack) and not stack.is_empty()
    :mark(_) => text == mark_text
  }
}

// Returns whether a game was saved of which nothing can be read. It won't be again once a mountain
// has been visited.
pub fn give_up_if_unreadable() -> Bool {
  if @old_game.is_unreadable {
    text = Storage.get(:local, old_name)
    _ = Storage.set(:local, old_name, none)
    _ = Storage.set(:local, "{old_name}.unread", text)  // Someone could still mend it by hand.
    return true
  }

  entries = locker.entries()
  @old_game.value == OldGame {} and not entries.is_empty() and not entries.any(can_be_read)
}

pub fn note_visit(destination: Destination) { locker.put(:latest, destination.key()) }

pub fn save(destination: Destination, board: Board, is_won: Bool) {
  // No other mountain's stack or mark is written, and a mark is only ever given for a win.
  claim before locker.put(entry, text) {
    match entry {
      :latest => true
      :stack(key) => key == destination.key()
      :mark(key) => key == destination.key() and is_won and text == mark_text
    }
  }

  stack = List.filled_by(board.pins.size, index => {
    board.mountain.places[index].map(place => packed(place, is_pinned: board.pins[index]))
  })

  if is_won {
    locker.put(:mark(destination.key()), mark_text)
    @marks.add(destination.key())
  }

  locker.put(:stack(destination.key()), json.encode(stack))
  note_visit(destination)
}

// Returns none for a stack that's missing, that can't be read or that wouldn't stand.
pub fn load(destination: Destination, puzzle: Puzzle) -> Board? {
  read_marks()  // A tab that was frozen may have missed another's wins.
  stack = try match locker.get(:stack(destination.key())) {
    some(text) => read_stack(text)
    none => @old_game.value.stacks.get(destination.key())
  }

  mountain = try Mountain(puzzle.layers).arranged(stack.map(entry => entry?.unpacked()))
  Board(mountain, index => stack[index]?.is_pinned == true)
}
