// What a player has done so far. This is the only place where the saved game's two forms meet:
// saves.stet has today's, and old_game.stet answers for whatever hasn't been saved there.
import ./destination { Destination }
import ./far/ranges { Far, FarSize }
import ./old_game
import ./rules/board { Board }
import ./rules/puzzle { Puzzle }
import ./saves

// A mark is never taken away, so one in either form counts.
live rebuilt = Set.of(saves.marks.keys() + old_game.marks)

pub fn latest() -> Destination? { Destination.from_key(saves.latest() else old_game.latest()) }

// Returns none for a stack that's missing, that can't be read or that wouldn't stand.
pub fn load(destination: Destination, puzzle: Puzzle) -> Board? {
  key = destination.key()
  saves.board_from(saves.stack_of(key) else try old_game.stack_of(key), puzzle)
}

// Whether the player should be told that a saved game is lost: either the old text can't be read,
// or today's entries are all that there is and they can't.
pub fn is_lost() -> Bool {
  old_game.is_unreadable() or (old_game.is_empty() and saves.is_unreadable())
}

pub fn is_rebuilt(destination: Destination) -> Bool { @rebuilt.has(destination.key()) }

pub fn rebuilt_numbers(size: FarSize) -> Set<Int> {
  mountains = @rebuilt.keys().filter_map(key => Far.from_slug(key))
  Set.of(mountains.filter(far => far.size == size).map(far => Int(far.number)))
}
