// The keyboard can do everything that dragging can.
import widgets/shortcuts { Command }
import ./game
import ./hand
import ./rules/vector { Vector }
import ./viewpoint

pub type Order =
  | turn(Int)
  | slide(right: Int, away: Int)
  | hop
  | take_off
  | pin
  | undo
  | redo
  | let_go

pub const commands: List<Command<Order>> = [
  Command { id: Order.turn(1), label: "Turn left", keys: "q" },
  Command { id: Order.turn(-1), label: "Turn right", keys: "e" },
  Command { id: Order.slide(-1, 0), label: "Slide left", keys: "left" },
  Command { id: Order.slide(1, 0), label: "Slide right", keys: "right" },
  Command { id: Order.slide(0, 1), label: "Slide away", keys: "up" },
  Command { id: Order.slide(0, -1), label: "Slide nearer", keys: "down" },
  Command { id: Order.hop, label: "Hop to another layer", keys: "h" },
  Command { id: Order.take_off, label: "Take off", keys: "x" },
  Command { id: Order.pin, label: "Pin or unpin", keys: "p" },
  Command { id: Order.undo, label: "Undo", keys: "mod+z" },
  Command { id: Order.redo, label: "Redo", keys: "mod+shift+z" },
  Command { id: Order.let_go, label: "Let go", keys: "escape" },
]

var listener = shortcuts.Listener()

// With no layer selected, the arrow keys are left to scroll the page.
live available =
  commands.filter(command => game.selected is not none or command.id is not :slide(_, _))

pub fn press(event: KeyEvent) {
  order = @listener.press(event, @available) else return
  match order {
    :turn(way) => game.turn(way)
    :slide(right, away) => game.slide(Vector(F64(right), F64(away)).rotated(-viewpoint.framing.yaw))
    :hop => game.hop()
    :take_off => game.take_off()
    :pin => if not event.repeat { game.toggle_pin() }
    :undo => game.step_back()
    :redo => game.step_forward()
    :let_go => if hand.is_busy { hand.call_off() } else { game.select(none) }
  }
}
