import ../rules/atlas { cloven_horn, corkscrew_peak, echo_pass, old_king }
import ../rules/stacks { answer_of }

// README.md's rules for a far mountain's postcards.
pub fn expect_fair(cards: [Postcard], buildings: [Landmark]) {
  expect Set.of(cards.map(card => card.viewer)).size == cards.size
  expect Set.of(cards.map(card => card.sender)).size == cards.size
  expect Set.of(cards.map(card => card.message)).size == cards.size
  expect cards.all(card => buildings.has(card.viewer) and 2 <= card.sightings().size <= 4)
  expect cards.sum(card => card.sees.size) >= 2 and cards.sum(card => card.misses.size) >= 2

  var pairs = Set<(Landmark, Landmark)>()
  for sentence in cards.flat_map(card => card.sightings()) {
    expect sentence.viewer != sentence.target and not pairs.has((sentence.viewer, sentence.target))
    pairs.add((sentence.viewer, sentence.target))
    pairs.add((sentence.target, sentence.viewer))
  }

  for building in buildings {
    expect Landmark.all.any(other => pairs.has((building, other)))
  }
}

test "postcards that are dealt are fair, and true of their mountain" (seed: u32) {
  puzzle = [corkscrew_peak, echo_pass, cloven_horn, old_king][seed % 4]
  answer = answer_of(puzzle)
  var rng = random.new(seed)
  deals = List.filled_by(20, _ => dealt(answer, 3, edit rng)).filter_map(cards => cards)
  expect not deals.is_empty()
  for cards in deals {
    expect_fair(cards, puzzle.lookouts())
    expect cards.size == 3 and cards.all(card => card.is_true(answer))
  }
}

test "no handwriting speaks of a landmark, a view or the lie of the land" {
  clues = "hut tower pine tree cloud summit view sight see saw hid rock top high low side valley"
  for message in words.messages {
    for word in message.lower_ascii().words() {
      expect not clues.words().list().any(clue => word.starts_with(clue))
    }
  }
}
