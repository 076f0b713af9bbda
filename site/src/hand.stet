// Follows a drag. A drag only changes a preview, and the game hears of it once, when it's let go.
// So there's nothing to put back if it's interrupted.
import page
import ./drawing/aim
import ./drawing/piece { Piece, pieces_of }
import ./game
import ./rules/mountain { Mountain, valley, valley_place }
import ./rules/moves
import ./rules/vector { Vector }
import ./viewpoint

const tap_slack = 5.0     // A press that moves fewer pixels than this is a tap.
const nudge_reach = 20.0  // A drag that's within this many pixels of where it began is a nudge.
const spin_per_pixel = 0.008

// A carried layer's pivot is `offset` pixels from the pointer.
type Grip = carry(offset: Vector) | swivel | spin

// What has become of a drag so far.
type Outcome =
  | unmoved  // It's still only a press.
  | spun
  | settled  // The layer rests where the preview has it.
  | lifted   // The carried layer is off the mountain.
  | stuck    // The knob points where the layer doesn't fit, and the layer hasn't turned at all.

type Drag {
  layer: Int,  // The layer that was pressed. The sky counts as the valley floor.
  grip: Grip,
  pointer_id: Int,
  version: Int,
  before: Mountain,
  preview: Mountain,
  start: Vector,
  pixel: Vector,
  outcome: Outcome = :unmoved,
}
  // The preview is what's played if the drag ends here. Only a long carry changes a support.
  claim if @grip is not :carry(_) or is_nudge(@start, @pixel) {
    moves.has_same_supports(@before, @preview)
  }

// This goes by whole pixels, since the browser's positions aren't exact.
fn is_nudge(start: Vector, pixel: Vector) -> Bool {
  (pixel - start).length().round() <= nudge_reach
}

var pressed: Drag? = none

// The browser sends a click after a drag too, and after a press that strayed or was called off.
pub var ignores_click = false

// A drag is void for good once the mountain changes under it, as when another finger presses Undo.
live drag: Drag? = if @pressed is some(it) and it.version == game.version { it } else { none }

pub live is_busy = @drag is not none
pub live shown: Mountain = @drag?.preview else game.mountain

// A drag can undo a win before it's let go.
pub live shows_win = game.is_won and @shown.places == game.mountain.places

// The pile that's being carried, while it has nowhere to land.
pub live airborne: List<Piece> = if @drag is some(it) { pile_in_air(it) } else { [] }

fn pile_in_air(held: Drag) -> List<Piece> {
  (:carry(offset), :lifted) = (held.grip, held.outcome) else return []
  layer = held.layer
  bottom = Piece(layer, held.before.places[layer] else valley_place)
  var pile = pieces_of(held.before).filter(piece => held.before.carries(layer, piece.layer))
  if pile.is_empty() { pile.push(bottom) }

  shift = viewpoint.framing.ground_at(held.pixel + offset, bottom.top) - bottom.at
  above_all = held.before.places.size + 1
  pile.map(piece => Piece { ..piece, at: piece.at + shift, level: piece.level + above_all })
}

// A drag may begin on the shelf, so positions go by the window and not by the event's element.
fn pixel_of(event: PointerEvent) -> Vector {
  canvas = page.rect("#model") else panic("the model is always on the page")
  Vector(event.client_x - canvas.x, event.client_y - canvas.y)
}

// The layer that a press at this pixel is on, and what a drag from there would do.
fn grip_at(pixel: Vector) -> (Int, Grip) {
  (camera, mountain) = (viewpoint.framing, game.mountain)
  has_knob = not game.is_selected_pinned
  if has_knob and game.selected is some(index) and mountain.places[index] is some(place) {
    knob = aim.knob_pixel(camera, mountain.layers[index], Piece(index, place))
    if (pixel - knob).length() < aim.knob_radius + tap_slack { return (index, :swivel) }
  }

  index = aim.held_at(camera, mountain, pixel) else valley
  if index == valley or game.board.pins[index] { return (index, :spin) }
  place = mountain.places[index] else return (valley, :spin)
  (index, :carry(aim.pivot_pixel(camera, place) - pixel))
}

fn begin(event: PointerEvent, layer: Int, grip: Grip) {
  is_second_finger = @drag is some(other) and other.pointer_id != event.id
  if event.button != 0 or is_second_finger { return }
  @ignores_click = false
  (before, pixel) = (game.mountain, pixel_of(event))
  @pressed = Drag {
    layer,
    grip,
    pointer_id: event.id,
    version: game.version,
    before,
    preview: before,
    start: pixel,
    pixel,
  }

  if grip is :carry(_) { game.select(layer) }
}

pub fn press_model(event: PointerEvent) {
  (layer, grip) = grip_at(pixel_of(event))
  begin(event, layer, grip)
}

pub fn press_shelf(event: PointerEvent, layer: Int) {
  begin(event, layer, :carry(Vector(0.0, 0.0)))
}

// A press on the shelf doesn't become a drag until it reaches the model.
fn starts_drag(from: Vector, to: Vector) -> Bool {
  if is_off_stage(from) { not is_off_stage(to) } else { (to - from).length() >= tap_slack }
}

pub fn move(event: PointerEvent) {
  held = @drag else return
  pixel = pixel_of(event)
  if held.pointer_id != event.id { return }
  if held.outcome == :unmoved and not starts_drag(held.pixel, pixel) { return }
  if held.grip is :spin { viewpoint.spin((pixel.x - held.pixel.x) * spin_per_pixel) }
  (preview, outcome) = dragged_to(held, pixel)
  @pressed = Drag { ..held, pixel, preview, outcome }
  @ignores_click = true
}

fn dragged_to(held: Drag, pixel: Vector) -> (Mountain, Outcome) {
  match held.grip {
    :spin => (held.before, :spun)

    // A pile with a pin in it stays where it is, and the game says why when it's let go.
    _ if game.board.holder(held.layer) is not none => (held.before, :settled)
    :carry(offset) => carried_to(held, pixel, offset)
    :swivel => swiveled_to(held, pixel)
  }
}

fn carried_to(held: Drag, pixel: Vector, offset: Vector) -> (Mountain, Outcome) {
  (camera, before, layer) = (viewpoint.framing, held.before, held.layer)
  landed = if is_nudge(held.start, pixel) {
    some(aim.nudged(camera, before, layer, pixel + offset))
  } else if is_off_stage(pixel) {
    none
  } else {
    aim.landing(camera, before, layer, pixel + offset)
  }

  preview = landed else moves.taken_off(before, layer) else panic("the valley is never carried")
  (preview, if preview.places[layer] is none { :lifted } else { :settled })
}

// Where the layer doesn't fit, it keeps the last turn that did.
fn swiveled_to(held: Drag, pixel: Vector) -> (Mountain, Outcome) {
  (before, layer) = (held.before, held.layer)
  place = before.places[layer] else panic("a loose layer has no knob")
  turn = aim.turn_toward(viewpoint.framing, before.layers[layer], place, pixel)
  if moves.turned_to(before, layer, turn) is some(turned) { return (turned, :settled) }
  (held.preview, if held.preview.places == before.places { :stuck } else { :settled })
}

fn is_off_stage(pixel: Vector) -> Bool {
  not (0.0 <= pixel.x <= viewpoint.size.x and 0.0 <= pixel.y <= viewpoint.size.y)
}

pub fn release(event: PointerEvent) {
  if @pressed?.pointer_id != event.id { return }
  has_strayed = not (0.0 <= event.x <= event.width and 0.0 <= event.y <= event.height)
  if has_strayed or @drag is none { @ignores_click = true }
  if @drag is some(held) { finish(held) }
  @pressed = none
}

fn finish(held: Drag) {
  match held.outcome {
    :unmoved => tap(held)
    :spun => game.clear_notice()
    :stuck => game.refuse(game.no_room_to_turn)
    :lifted if not is_off_stage(held.pixel) =>
      game.refuse("A layer has to rest wholly on the one beneath, clear of any building.")
    :lifted | :settled => game.play(held.layer, _ => held.preview)
  }
}

fn tap(held: Drag) {
  if held.grip is :swivel { return game.turn(-1) }

  // A layer that can be carried was selected as soon as it was pressed.
  if held.grip is :spin and held.layer != valley { game.select(held.layer) }
  if aim.building_at(viewpoint.framing, held.before, held.pixel) is some((landmark, _)) {
    viewpoint.look_from(landmark)
  } else if held.layer == valley {
    game.select(none)
  }
}

pub fn call_off() {
  @pressed = none
  @ignores_click = true
}

pub fn cancel(event: PointerEvent) {
  if @pressed?.pointer_id == event.id { call_off() }
}
