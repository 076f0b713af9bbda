// Follows a drag. A drag only changes a preview, and the game hears of it once, when it's let go.
// So there's nothing to put back if it's interrupted.
import page
import ./drawing/aim
import ./drawing/piece { Piece, pieces_of }
import ./game
import ./rules/mountain { Mountain, valley, valley_place }
import ./rules/moves
import ./rules/vector { Vector }
import ./viewpoint

const tap_slack = 5.0     // A press that moves fewer pixels than this is a tap.
const nudge_reach = 20.0  // A drag that's within this many pixels of where it began is a nudge.
const spin_per_pixel = 0.008

// A carried layer's pivot is `offset` pixels from the pointer. The table may be spun by a `pinned`
// layer.
type Grip = carry(layer: Int, offset: Vector) | swivel(layer: Int) | spin(pinned: Int?)

type Drag {
  grip: Grip,
  pointer_id: Int,
  version: Int,
  before: Mountain,
  preview: Mountain,
  start: Vector,
  pixel: Vector,
  has_moved: Bool = false,
}
  // The preview is what's played if the drag ends here. Only a long carry changes a support.
  claim if @grip is not :carry(_, _) or is_nudge(@start, @pixel) {
    moves.has_same_supports(@before, @preview)
  }

// This goes by whole pixels, since the browser's positions aren't exact.
fn is_nudge(start: Vector, pixel: Vector) -> Bool {
  (pixel - start).length().round() <= nudge_reach
}

var pressed: Drag? = none

// The browser sends a click after a drag too, and after a press that strayed or was called off.
pub var ignores_click = false

// A drag is void for good once the mountain changes under it, as when another finger presses Undo.
live drag: Drag? = if @pressed is some(it) and it.version == game.version { it } else { none }

pub live is_busy = @drag is not none
pub live shown: Mountain = @drag?.preview else game.mountain

// A drag can undo a win before it's let go.
pub live shows_win = game.is_won and @shown.places == game.mountain.places

// The pile that's being carried, while it has nowhere to land.
pub live airborne: List<Piece> = if @drag is some(it) { pile_in_air(it) } else { [] }

fn pile_in_air(held: Drag) -> List<Piece> {
  :carry(layer, offset) = held.grip else return []
  if not held.has_moved or held.preview.places[layer] is not none { return [] }
  bottom = Piece(layer, held.before.places[layer] else valley_place)
  var pile = pieces_of(held.before).filter(piece => held.before.carries(layer, piece.layer))
  if pile.is_empty() { pile.push(bottom) }

  shift = viewpoint.framing.ground_at(held.pixel + offset, bottom.top) - bottom.at
  above_all = held.before.places.size + 1
  pile.map(piece => Piece { ..piece, at: piece.at + shift, level: piece.level + above_all })
}

// A drag may begin on the shelf, so positions go by the window and not by the event's element.
fn pixel_of(event: PointerEvent) -> Vector {
  canvas = page.rect("#model") else panic("the model is always on the page")
  Vector(event.client_x - canvas.x, event.client_y - canvas.y)
}

fn grip_at(pixel: Vector) -> Grip {
  (camera, mountain) = (viewpoint.framing, game.mountain)
  has_knob = not game.is_selected_pinned
  if has_knob and game.selected is some(index) and mountain.places[index] is some(place) {
    knob = aim.knob_pixel(camera, mountain.layers[index], Piece(index, place))
    if (pixel - knob).length() < aim.knob_radius + tap_slack { return :swivel(index) }
  }

  index = aim.held_at(camera, mountain, pixel) else valley
  if game.board.pins[index] { return :spin(index) }
  place = mountain.places[index] else return :spin(none)
  if index == valley { :spin(none) } else { :carry(index, aim.pivot_pixel(camera, place) - pixel) }
}

fn pin_refusal(grip: Grip) -> Text? {
  match grip {
    :carry(layer, _) | :swivel(layer) => game.pin_refusal(layer)
    :spin(_) => none
  }
}

fn begin(event: PointerEvent, grip: Grip) {
  is_second_finger = @drag is some(other) and other.pointer_id != event.id
  if event.button != 0 or is_second_finger { return }
  @ignores_click = false
  (before, pixel) = (game.mountain, pixel_of(event))
  @pressed = Drag {
    grip,
    pointer_id: event.id,
    version: game.version,
    before,
    preview: before,
    start: pixel,
    pixel,
  }

  if grip is :carry(layer, _) { game.select(layer) }
}

pub fn press_model(event: PointerEvent) { begin(event, grip_at(pixel_of(event))) }

pub fn press_shelf(event: PointerEvent, layer: Int) {
  begin(event, :carry(layer, Vector(0.0, 0.0)))
}

// A press on the shelf doesn't become a drag until it reaches the model.
fn starts_drag(from: Vector, to: Vector) -> Bool {
  if is_off_stage(from) { not is_off_stage(to) } else { (to - from).length() >= tap_slack }
}

pub fn move(event: PointerEvent) {
  held = @drag else return
  pixel = pixel_of(event)
  if held.pointer_id != event.id { return }
  if not held.has_moved and not starts_drag(held.pixel, pixel) { return }
  if held.grip is :spin(_) { viewpoint.spin((pixel.x - held.pixel.x) * spin_per_pixel) }
  @pressed = Drag {
    ..held,
    pixel,
    has_moved: true,
    preview: preview_at(held, pixel) else held.preview,
  }

  @ignores_click = true
}

fn preview_at(held: Drag, pixel: Vector) -> Mountain? {
  if pin_refusal(held.grip) is not none { return held.before }
  (camera, before) = (viewpoint.framing, held.before)
  match held.grip {
    :carry(layer, offset) if is_nudge(held.start, pixel) =>
      aim.nudged(camera, before, layer, pixel + offset)
    :carry(layer, _) if is_off_stage(pixel) => moves.taken_off(before, layer)
    :carry(layer, offset) =>
      aim.landing(camera, before, layer, pixel + offset) else moves.taken_off(before, layer)
    :swivel(layer) => {
      turn = aim.turn_toward(camera, before.layers[layer], try before.places[layer], pixel)
      moves.turned_to(before, layer, turn)
    }
    :spin(_) => none
  }
}

fn is_off_stage(pixel: Vector) -> Bool {
  not (0.0 <= pixel.x <= viewpoint.size.x and 0.0 <= pixel.y <= viewpoint.size.y)
}

pub fn release(event: PointerEvent) {
  if @pressed?.pointer_id != event.id { return }
  has_strayed = not (0.0 <= event.x <= event.width and 0.0 <= event.y <= event.height)
  if has_strayed or @drag is none { @ignores_click = true }
  if @drag is some(held) { finish(held) }
  @pressed = none
}

fn finish(held: Drag) {
  if not held.has_moved {
    tap(held)
  } else if pin_refusal(held.grip) is some(reason) {
    game.refuse(reason)
  } else if is_stuck_swivel(held) {
    game.refuse(game.no_room_to_turn)
  } else if @airborne.is_empty() or is_off_stage(held.pixel) {
    game.play(held.preview)
  } else {
    game.refuse("A layer has to rest wholly on the one beneath, clear of any building.")
  }
}

// Whether the knob points where the layer doesn't fit, and the layer hasn't turned at all.
fn is_stuck_swivel(held: Drag) -> Bool {
  held.grip is :swivel(_)
    and held.preview.places == held.before.places
    and preview_at(held, held.pixel) is none
}

fn tap(held: Drag) {
  if held.grip is :swivel(_) { return game.turn(-1) }
  if held.grip is :spin(some(layer)) { game.select(layer) }
  if aim.building_at(viewpoint.framing, held.before, held.pixel) is some((landmark, _)) {
    viewpoint.look_from(landmark)
  } else if held.grip == :spin(none) {
    game.select(none)
  }
}

pub fn call_off() {
  @pressed = none
  @ignores_click = true
}

pub fn cancel(event: PointerEvent) {
  if @pressed?.pointer_id == event.id { call_off() }
}
