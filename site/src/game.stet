// The state of play, and the commands that change it.
import extra/undo
import ./address { Sharing }
import ./destination { Destination }
import ./far/ranges { Far }
import ./locker
import ./old_game
import ./progress
import ./rules/atlas { puzzles }
import ./rules/board { Board }
import ./rules/mountain { Mountain }
import ./rules/moves
import ./rules/postcard
import ./rules/vector { Vector }
import ./saves

pub const no_room_to_turn = "There's no room to turn it here."

pub var destination = Destination.home(0)
pub var board = Board.bare(puzzles[0].layers)

// Why the last command did nothing, or what a hint or Copy link did.
pub var notice: Text? = none

// This goes up whenever the mountain or a pin changes, even if it changes back.
pub var version = 0

var chosen: Int? = none
var history = undo.History<Board>.new()

pub live mountain = @board.mountain
pub live puzzle = @destination.puzzle()
pub live is_won = postcard.is_won(@mountain, @puzzle.postcards)
pub live is_bare = @mountain.loose_count() == @mountain.places.size - 1
pub live can_undo = @history.can_undo()
pub live can_redo = @history.can_redo()

// A loose layer is never selected, however it came to be loose.
pub live selected: Int? = if @chosen is some(index) and @mountain.places[index] is not none {
  index
} else {
  none
}

pub live is_selected_pinned = @selected is some(index) and @board.pins[index]

task resume {
  var problems = List<Text>()

  // The next visit won't say this again. By then an old text that can't be read has been set aside,
  // and `open` has saved the latest mountain, which is an entry that can.
  if progress.is_lost() { problems.push("Your saved game couldn't be read.") }
  old_game.set_aside_if_unreadable()

  slug = address.named_mountain()
  if slug is some(it) and Far.from_slug(it) is some(far) {
    open(:far(far))
  } else {
    open(progress.latest() else :home(0))
    if slug is not none { problems.push("There's no such mountain.") }
  }

  if not problems.is_empty() { @notice = problems.join(" ") }
}

task follow_other_tabs {
  restart on locker.outside_saves

  catch_up()
}

fn is_current(other: Board) -> Bool {
  other.mountain.places == @mountain.places and other.pins == @board.pins
}

// Takes up a stack that another tab has saved, as a step that can be undone, and returns whether
// there was one. A command is dropped if there was, since it was meant for the old stack.
fn catch_up() -> ignorable Bool {
  saves.refresh_marks()
  saved = progress.load(@destination, @puzzle) else return false
  if is_current(saved) { return false }
  @history.record(@board)
  @board = saved
  @version += 1
  @notice = "This mountain was changed in another tab."
  true
}

fn note_change() {
  @version += 1
  saves.save(@destination, @board, @is_won)
}

pub fn open(wanted: Destination) {
  // Opening a mountain saves no stack and no mark, not even its own.
  claim before locker.put(entry, _) { entry is :latest }

  select(none)
  @destination = wanted
  saves.refresh_marks()
  @board = progress.load(@destination, @puzzle) else Board.bare(@puzzle.layers)
  @history.clear()
  @version += 1
  saves.note_visit(wanted)
  address.show(wanted)
}

// Takes one step that can be undone.
fn go_to(next: Board) {
  if catch_up() { return }
  @notice = none
  if is_current(next) { return }
  was_won = @is_won
  @history.record(@board)
  @board = next
  if @is_won and not was_won { @chosen = none }
  note_change()
}

pub fn refuse(reason: Str) {
  if not catch_up() { @notice = reason }
}

pub fn clear_notice() {
  if not catch_up() { @notice = none }
}

// Moves a layer, or says why it can't be moved. `move` may change only that layer's pile, and isn't
// tried if there's a pin in that.
pub fn play(index: Int, move: fn(Int) -> Mountain?, refusal: Str = "") {
  if @board.holder(index) is some(pinned) {
    return refuse("The {@puzzle.layers[pinned].name} is pinned.")
  }

  next = move(index) else return refuse(refusal)
  go_to(@board.restacked(next) else panic("the move disturbed a layer outside its pile"))
}

pub fn select(index: Int?) {
  @chosen = index
  @notice = none
}

// Selects a layer, and stacks it first if it's loose.
pub fn choose(index: Int) {
  select(index)
  if @mountain.places[index] is not none { return }
  play(
    index,
    loose => moves.stacked(@mountain, loose),
    refusal: "There's no room for that. Move a smaller layer, or take it off.",
  )
}

fn ask_for_layer() { refuse("Press a layer first, to select it.") }

fn move_selected(move: fn(Int) -> Mountain?, refusal: Str = "") {
  index = @selected else return ask_for_layer()
  play(index, move, refusal: refusal)
}

pub fn turn(way: Int) {
  move_selected(index => moves.turned(@mountain, index, way), refusal: no_room_to_turn)
}

pub fn slide(direction: Vector) {
  move_selected(
    index => moves.slid(@mountain, index, direction),
    refusal: "It can't slide any farther that way.",
  )
}

pub fn hop() {
  move_selected(index => moves.hopped(@mountain, index), refusal: "No other layer has room for it.")
}

pub fn take_off() { move_selected(index => moves.taken_off(@mountain, index)) }

pub fn toggle_pin() {
  index = @selected else return ask_for_layer()
  go_to(@board.toggled(index))
}

pub action copy_link(far: Far) {
  skip if running

  @notice = if await Sharing.copy_text(address.link_to(far)) is :copied {
    "The link to {far.label()} is copied."
  } else {
    "Couldn't copy the link. It's in the address bar."
  }
}

pub fn start_over() { go_to(Board.bare(@puzzle.layers)) }

pub fn hint() {
  if catch_up() or @is_won { return }
  (index, after) = @board.hinted(@puzzle.answer) else return
  unpinned = report_lost_pins(after)
  @chosen = index
  go_to(after)
  @notice = "The {@puzzle.layers[index].name} is now where the old survey has it.{unpinned}"
}

// Several are only counted, since a long notice would cover the model on a phone.
fn report_lost_pins(after: Board) -> Text {
  var names = List<Text>()
  for index, layer in @puzzle.layers {
    if @board.pins[index] and not after.pins[index] { names.push(layer.name) }
  }

  match names {
    [] => ""
    [name] => " The {name} lost its pin."
    else => " {names.size} layers lost their pins."
  }
}

pub fn step_back() {
  if catch_up() { return }
  @notice = none
  if @history.undo(edit @board) { note_change() }
}

pub fn step_forward() {
  if catch_up() { return }
  @notice = none
  if @history.redo(edit @board) { note_change() }
}
