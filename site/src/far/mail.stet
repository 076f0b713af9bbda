// Writes a far mountain's postcards, from what's true of its answer.
import random { Rng }
import ../rules/layer { Landmark }
import ../rules/mountain { Mountain }
import ../rules/postcard { Postcard, Sighting }
import ../rules/sight { sight_line }
import ./words

const fewest_sentences = 2
const most_sentences = 4

// What's true of each pair of landmarks on a whole mountain. A pair is listed just one way round.
fn facts_of(answer: Mountain) -> List<Sighting> {
  var facts = List<Sighting>()
  for index, viewer in Landmark.all {
    for target in Landmark.all[index + 1..] {
      line = sight_line(answer, viewer, target) else continue
      facts.push(Sighting { viewer, target, is_seen: line.is_clear() })
    }
  }

  facts
}

fn is_about(fact: Sighting, landmark: Landmark) -> Bool {
  fact.viewer == landmark or fact.target == landmark
}

// Deals some of the facts to `count` postcards, or returns none if that came out lopsided.
pub fn dealt(answer: Mountain, count: Int, edit rng: Rng) -> List<Postcard>? {
  buildings = answer.layers.flat_map(layer => layer.buildings.map(it => it.landmark))
  var unused = facts_of(answer), cards = List<Postcard>()
  rng.shuffle(edit unused)
  (senders, messages) = (rng.sample(words.senders, count), rng.sample(words.messages, count))
  for index, viewer in rng.sample(buildings, count) {
    var card = Postcard { viewer, message: messages[index], sender: senders[index] }
    for _ in 0..fewest_sentences + rng.below(most_sentences - fewest_sentences + 1) {
      fact = unused.remove(try unused.find_where(it => is_about(it, viewer)))
      target = if fact.viewer == viewer { fact.target } else { fact.viewer }
      if fact.is_seen { card.sees.push(target) } else { card.misses.push(target) }
    }

    cards.push(card)
  }

  sentences = cards.flat_map(card => card.sightings())
  is_balanced = sentences.count(it => it.is_seen) >= 2
    and sentences.count(it => not it.is_seen) >= 2
    and buildings.all(building => sentences.any(it => is_about(it, building)))
  if is_balanced { cards } else { none }
}
