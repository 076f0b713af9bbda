part of moves

// Some layers have been taken away, but none that another still rests on.
spec fn is_lower_part(fewer: [Place?], all: [Place?]) -> Bool {
  fewer.size == all.size and every index, entry in fewer {
    if entry is some(place) {
      all[index] == place and 0 <= place.support < fewer.size and fewer[place.support] is not none
    }
  }
}

proof fn fewer_still_stand(layers: [Layer], all: [Place?], fewer: [Place?]) {
  claim if layers.size == all.size and is_lower_part(fewer, all) {
    every index in 1..all.size {
      if stands(layers, all, index) { stands(layers, fewer, index) }
    }
  }
}

// The layers that a hint has already placed rest on each other, so the next hint can't move them.
proof fn earlier_layers_stay(mountain: Mountain, answer: [Place], index: Int) {
  claim if is_answer(mountain.layers, answer) and follows(mountain, answer, index) {
    every earlier in 0..index { not is_in_pile(mountain.places, index, earlier) }
  }

  if not is_answer(mountain.layers, answer) or not follows(mountain, answer, index) { return }
  prove every earlier in 0..index { not is_in_pile(mountain.places, index, earlier) } by {
    rests_on_earlier(mountain, answer, index, earlier)
  }
}

proof fn rests_on_earlier(mountain: Mountain, answer: [Place], index: Int, earlier: Int) {
  require is_answer(mountain.layers, answer) and follows(mountain, answer, index)
  require 0 <= earlier < index
  decreases earlier
  claim not is_in_pile(mountain.places, index, earlier)

  if earlier != valley {
    rests_on_earlier(mountain, answer, index, answer[earlier].support)
  }
}
