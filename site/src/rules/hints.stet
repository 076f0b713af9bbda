// What an answer is, and the hints that lead to one.
//
// A hint builds the mountain afresh, in three steps. `hinted` takes the first, and leaves the other
// two to `with_rest_restacked`.
// 1. The answer is built as far as the first misplaced layer, and every later layer is left loose.
// 2. Each pinned layer goes back to just where it was, if it can stand there, and so do the loose
//    layers beneath it. That's `with_pinned_unmoved`.
// 3. Each other layer goes on its old support. It's carried with that if it fits, or else stays
//    where it was, or else comes off. Step 2 is tried again after each.
import ./layer { Layer }
import ./mountain { Mountain, Place, is_in_pile, stands, valley_place }
import ./moves { moved }

pub spec fn as_places(answer: [Place]) -> [Place?] { answer.map(place => some(place)) }

// An answer is a stack of all the layers, which lists each one after its support.
pub spec fn is_answer(layers: [Layer], answer: [Place]) -> Bool {
  answer.size == layers.size and answer.first() == valley_place and every index in 1..answer.size {
    answer[index].support < index and stands(layers, as_places(answer), index)
  }
}

// The first `count` layers are where the answer has them.
pub spec fn follows(mountain: Mountain, answer: [Place], count: Int) -> Bool {
  0 <= count <= min(answer.size, mountain.places.size)
    and every index in 0..count { mountain.places[index] == answer[index] }
}

// Whether a layer can stand where it is once the answer is built as far as `hinted`, if the other
// layers beneath it are left unmoved and all the rest make way.
pub spec fn can_stay(mountain: Mountain, answer: [Place], hinted: Int, layer: Int) -> Bool {
  require answer.size == mountain.places.size and 0 <= layer < answer.size

  every index in 1..answer.size {
    stands(mountain.layers, places_if_it_stays(mountain, answer, hinted, layer), index)
  }
}

// The stack that `can_stay` asks about.
spec fn places_if_it_stays(
  mountain: Mountain,
  answer: [Place],
  hinted: Int,
  layer: Int,
) -> [Place?] {
  require answer.size == mountain.places.size and 0 <= layer < answer.size

  range_list(0, answer.size).map(index => {
    if index <= hinted {
      some(answer[index])
    } else if is_in_pile(mountain.places, index, layer) {
      mountain.places[index]
    } else {
      none
    }
  })
}

// Puts the first misplaced layer where `answer` has it, and takes off any pile that's in the way.
// `pins` says which layers are to be left where they are, if they can be.
pub fn hinted(mountain: Mountain, answer: [Place], pins: [Bool] = []) -> (Int, Mountain)? {
  require pins.size <= mountain.places.size

  // There's always a hint until the answer is built, and each gets at least one layer farther.
  claim if is_answer(mountain.layers, answer) {
    if result is some((index, after)) {
      after.layers == mountain.layers
        and follows(mountain, answer, index)
        and not follows(mountain, answer, index + 1)
        and follows(after, answer, index + 1)
    } else {
      follows(mountain, answer, answer.size)
    }
  }

  claim if result is some((index, after)) { index >= 0 and after.layers == mountain.layers }
  claim if is_answer(mountain.layers, answer) and result is some((index, after)) {
    every layer, is_pinned in pins {
      if is_pinned and layer != index and can_stay(mountain, answer, index, layer) {
        mountain.places[layer] is none or after.places[layer] == mountain.places[layer]
      }
    }
  }

  for index, place in answer {
    invariant if is_answer(mountain.layers, answer) { follows(mountain, answer, index) }

    if mountain.places[index] == place { continue }
    placed: List<Place?> =
      List.filled_by(answer.size, i => if i <= index { some(answer[i]) } else { none })
    start = try mountain.arranged(placed)

    prove every layer in 0..pins.size {
      if can_stay(mountain, answer, index, layer) { can_restore(start, mountain, layer) }
    } by {
      prove places_if_restored(start, mountain, layer)
        == places_if_it_stays(mountain, answer, index, layer)
    }

    return (index, with_rest_restacked(start, mountain, pins))
  }

  none
}

// Every layer that's stacked in `part` is in the same place in `whole`.
spec fn is_part_of(part: Mountain, whole: Mountain) -> Bool {
  whole.layers == part.layers
    and every index, was in part.places { was is none or whole.places[index] == was }
}

// Puts the pinned layers back first, so that the others make way for them. Then it sets each layer
// that's still loose on the support that it had before, if it fits there. Larger layers come first
// in the list, so each is tried after its support.
fn with_rest_restacked(start: Mountain, before: Mountain, pins: [Bool]) -> Mountain {
  require start.layers == before.layers and pins.size <= before.places.size
  claim is_part_of(start, result)
  claim every layer, is_pinned in pins {
    if is_pinned and start.places[layer] is none and can_restore(start, before, layer) {
      result.places[layer] == before.places[layer] or before.places[layer] is none
    }
  }

  var filled = with_pinned_unmoved(start, before, pins)
  for index, entry in before.places {
    was = entry else continue
    if filled.places[index] is not none { continue }
    from = before.places[was.support] else panic("no layer floats")
    to = filled.places[was.support] else continue
    carried = Place { ..was, level: to.level + 1, pose: was.pose.carried(from.pose, to.pose) }
    filled = moved(filled, index, carried) else moved(filled, index, was) else continue

    // A pinned layer may be able to stay on this one, even though it has been carried.
    filled = with_pinned_unmoved(filled, before, pins)
  }

  filled
}

// Puts back each loose layer that's pinned, if it can stand just where it was. One never keeps
// another out, since they stood together before.
fn with_pinned_unmoved(take mountain: Mountain, before: Mountain, pins: [Bool]) -> Mountain {
  require mountain.layers == before.layers and pins.size <= before.places.size
  spec start = old mountain
  claim is_part_of(start, result)
  claim every layer, is_pinned in pins {
    if is_pinned and start.places[layer] is none and can_restore(start, before, layer) {
      result.places[layer] == before.places[layer]
    }
  }

  var filled = mountain
  for layer, is_pinned in pins {
    invariant is_part_of(start, filled) and adds_only_from(before, start, filled)
    invariant every done in 0..layer {
      if pins[done] and start.places[done] is none and can_restore(start, before, done) {
        filled.places[done] == before.places[done]
      }
    }

    if not is_pinned or filled.places[layer] is not none { continue }
    filled = with_layer_restored(filled, before, layer) else continue
  }

  filled
}

// Whatever `filled` has that `start` hasn't is where `before` has it.
spec fn adds_only_from(before: Mountain, start: Mountain, filled: Mountain) -> Bool {
  require start.layers == before.layers and filled.layers == before.layers

  every index, now in filled.places { now == start.places[index] or now == before.places[index] }
}

// Where every layer would be after `with_layer_restored`, whether or not that would stand.
spec fn places_if_restored(mountain: Mountain, before: Mountain, layer: Int) -> [Place?] {
  require mountain.layers == before.layers and 0 <= layer < before.places.size

  range_list(0, before.places.size).map(index => {
    is_missing = mountain.places[index] is none and is_in_pile(before.places, index, layer)
    if is_missing { before.places[index] } else { mountain.places[index] }
  })
}

spec fn can_restore(mountain: Mountain, before: Mountain, layer: Int) -> Bool {
  require mountain.layers == before.layers and 0 <= layer < before.places.size

  every index in 1..before.places.size {
    stands(before.layers, places_if_restored(mountain, before, layer), index)
  }
}

// Returns one layer to where `before` has it, along with any loose ones that were beneath it.
fn with_layer_restored(mountain: Mountain, before: Mountain, layer: Int) -> Mountain? {
  require mountain.layers == before.layers and 0 <= layer < before.places.size
  claim (result is not none) == can_restore(mountain, before, layer)
  claim if result is some(after) {
    after.layers == before.layers and after.places == places_if_restored(mountain, before, layer)
  }

  mountain.arranged(List.filled_by(before.places.size, index => {
    is_missing = mountain.places[index] is none and before.carries(index, layer)
    if is_missing { before.places[index] } else { mountain.places[index] }
  }))
}
