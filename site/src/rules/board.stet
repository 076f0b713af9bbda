// A mountain with the player's pins in it. Sight lines and wins are judged on the mountain alone.
import ./hints { can_stay, follows, is_answer }
import ./layer { Layer }
import ./mountain { Mountain, Place, is_in_pile, valley }
import ./moves { moves_only_its_pile }

pub type Board {
  pub readonly mountain: Mountain,
  pub readonly pins: List<Bool>,  // Whether each layer is pinned.
}
  claim @pins.size == @mountain.places.size
  claim every index, is_pinned in @pins {
    if is_pinned { index != valley and @mountain.places[index] is not none }
  }

// A loose layer or the valley floor can't hold a pin, so any that's wanted there is left out.
pub fn Board.new(take mountain: Mountain, wants_pin: fn(Int) -> Bool) -> Board {
  claim result.mountain == old mountain

  pins = List.filled_by(mountain.places.size, index => {
    index != valley and mountain.places[index] is not none and wants_pin(index)
  })

  Board { mountain, pins }
}

// The valley floor, with every other layer loose.
pub fn Board.bare(take layers: List<Layer>) -> Board {
  require layers.size > 0
  claim every is_pinned in result.pins { not is_pinned }

  Board(Mountain(layers), _ => false)
}

// Pins a stacked layer, or takes its pin out.
pub fn Board.toggled(self, index: Int) -> Board {
  require 1 <= index < @pins.size and @mountain.places[index] is not none
  claim result.mountain == @mountain
  claim every other, was in @pins { result.pins[other] == (was != (other == index)) }

  Board(@mountain, other => @pins[other] != (other == index))
}

// The pinned layer that keeps this one from moving, which is itself or else one that rides on it.
pub fn Board.holder(self, index: Int) -> Int? {
  require 0 <= index < @pins.size
  claim if @pins[index] { result == index }
  claim if result is some(held) { @pins[held] and is_in_pile(@mountain.places, index, held) }
  claim if result is none {
    every other, is_pinned in @pins {
      not (is_pinned and is_in_pile(@mountain.places, index, other))
    }
  }

  if @pins[index] { return index }
  for rider, is_pinned in @pins {
    if is_pinned and @mountain.carries(index, rider) { return rider }
  }

  none
}

// The same pins in another stack, or none if a pinned layer isn't just where it was. Every move
// comes through here.
pub fn Board.restacked(self, after: Mountain) -> Board? {
  require after.places.size == @pins.size
  claim (result is not none) == every index, is_pinned in @pins {
    if is_pinned { after.places[index] == @mountain.places[index] }
  }

  claim if result is some(board) { board.mountain == after and board.pins == @pins }

  for index, is_pinned in @pins {
    if is_pinned and after.places[index] != @mountain.places[index] { return none }
  }

  Board { mountain: after, pins: @pins }
}

// A pin is never in the way of a layer that it doesn't hold, whether that's moved or taken off.
pub proof fn pins_hold_nothing_else(board: Board, index: Int, after: Mountain) {
  require 0 <= index < board.pins.size and board.holder(index) is none
  require moves_only_its_pile(board.mountain, after, index)
    or moves.taken_off(board.mountain, index) == after
  claim board.restacked(after) is not none
}

// A hint has to reach a win from any stack, so a pin can't refuse one. The pin comes out instead.
pub fn Board.hinted(self, answer: [Place]) -> (Int, Board)? {
  // Whatever is pinned, there's a hint until the answer is built, and each gets farther.
  claim if is_answer(@mountain.layers, answer) {
    if result is some((index, after)) {
      after.mountain.layers == @mountain.layers
        and follows(@mountain, answer, index)
        and not follows(@mountain, answer, index + 1)
        and follows(after.mountain, answer, index + 1)
    } else {
      follows(@mountain, answer, answer.size)
    }
  }

  // A layer is pinned afterward just if it was before, and hasn't moved.
  claim if result is some((_, after)) {
    every other, was_pinned in @pins {
      after.pins[other] == (was_pinned and after.mountain.places[other] == @mountain.places[other])
    }
  }

  // No pin comes out that could have stayed.
  claim if is_answer(@mountain.layers, answer) and result is some((index, after)) {
    every other, was_pinned in @pins {
      if was_pinned and other != index and can_stay(@mountain, answer, index, other) {
        after.pins[other]
      }
    }
  }

  (index, stack) = try hints.hinted(@mountain, answer, pins: @pins)
  (index, Board(stack, other => @pins[other] and stack.places[other] == @mountain.places[other]))
}
