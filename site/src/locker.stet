// The browser's storage, in which each stack and each rebuilt mark is a text of its own. A tab may
// be behind on what the others have saved, so it must never write back a text that it only read.
import storage

// A stack and a mark go by their mountain's key.
pub type Entry = latest | stack(Text) | mark(Text)

const prefix = "progress/"

fn Entry.name(self) -> Text {
  match self {
    :latest => "{prefix}latest"
    :stack(key) => "{prefix}stack/{key}"
    :mark(key) => "{prefix}rebuilt/{key}"
  }
}

fn Entry.from_name(name: Str) -> Entry? {
  match (try name.strip_prefix(prefix)).cut('/') {
    ("latest", none) => :latest
    ("stack", some(key)) => :stack(key)
    ("rebuilt", some(key)) => :mark(key)
    else => none
  }
}

// Writing one entry can't replace another.
pub proof fn names_are_not_shared(a: Entry, b: Entry) {
  claim if a.name() == b.name() { a == b }

  prove Entry.from_name(a.name()) == a
}

// A text that the browser hasn't taken yet. It's out of date once `replaces` is no longer stored.
data Unsaved { text: Text, replaces: Text? }

var unsaved = Map<Entry, Unsaved>()

pub live has_unsaved = not @unsaved.is_empty()

// This goes up whenever another tab saves.
pub var outside_saves = 0

live other_tabs = storage.watch(prefix, on.outside_change: @outside_saves += 1)

fn stored(entry: Entry) -> Text? { Storage.get(:local, entry.name()) }

pub fn get(entry: Entry) -> Text? {
  text = stored(entry)
  if @unsaved.get(entry) is some(it) and it.replaces == text { it.text } else { text }
}

// The entries that have a text. One may be listed twice.
pub fn entries() -> List<Entry> {
  Storage.keys(:local).filter_map(name => Entry.from_name(name)) + @unsaved.keys()
}

// If the browser refuses, the text is kept in this tab, and is tried again at the next call.
pub fn put(entry: Entry, text: Str) {
  var waiting = copy @unsaved
  waiting[entry] = Unsaved { text, replaces: stored(entry) }
  waiting.retain(
    (it, save) => stored(it) == save.replaces and not Storage.set(:local, it.name(), save.text)
  )
  @unsaved = waiting
}

// Moves a text that can't be read to another name, where someone could still mend it by hand.
pub fn set_aside(name: Str) {
  proved require not name.starts_with(prefix)  // It isn't an entry.

  text = Storage.get(:local, name)
  _ = Storage.set(:local, name, none)
  _ = Storage.set(:local, "{name}.unread", text)
}
