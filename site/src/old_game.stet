// The single text in which the page used to keep the whole game. It's read where it lies, since
// copying it into today's entries could overwrite what another tab had just saved.
import json { Json }
import storage
import ./locker
import ./saves { SavedPlace }

data OldGame {
  latest: Text = "",
  stacks: Map<Text, List<SavedPlace?>> = Map(),
  rebuilt: List<Text> = [],
}

OldGame is Json

// Leaves out any part that can't be read, and returns none if that's all of it.
fn OldGame.from_text(text: Str) -> OldGame? {
  if json.try_decode<OldGame>(text) is some(whole) { return whole }
  parts = try json.parse_object(text)
  var game = OldGame { latest: parts.at("latest").as_text() else "" }
  for member in parts.at("stacks").as_object() else json.no_members {
    game.stacks[member.name] = member.value.decode<List<SavedPlace?>>() catch _ { continue }
  }

  for item in parts.at("rebuilt").as_list() else json.no_items {
    game.rebuilt.push(item.as_text() else continue)
  }

  if game == OldGame {} { none } else { game }
}

const stored_name = "progress"

live slot = storage.slot(stored_name, OldGame {}, from_text: OldGame.from_text)

pub live marks = @slot.value.rebuilt

pub fn latest() -> Text { @slot.value.latest }

pub fn stack_of(key: Str) -> List<SavedPlace?>? { @slot.value.stacks.get(key) }

pub fn is_empty() -> Bool { @slot.value == OldGame {} }

// Whether there's a text, and no part of it can be read.
pub fn is_unreadable() -> Bool { @slot.is_unreadable }

pub fn set_aside_if_unreadable() {
  if is_unreadable() { locker.set_aside(stored_name) }
}
