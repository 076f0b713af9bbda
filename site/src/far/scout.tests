// Finds the first draft of a far mountain that's worth playing. This is where drafts.stet came
// from.
import ../rules/layer { Layer }
import ../rules/mountain { Mountain }
import ../rules/moves
import ../rules/outline { Outline }
import ../rules/postcard { is_won }
import ../rules/puzzle { Puzzle }
import ../rules/routes { can_be_dragged, can_be_keyed }
import ../rules/stacks { drawn_stack, even_stack, full_stacks }
import ./charts { drafted_answer, drafted_puzzle, drafts_per_answer }
import ./ranges { Far }

// A draft is tried on this many random stacks of each of two kinds.
const rival_count = 300

// What comes of pressing the layers in the shelf's order, or none if one of them has no room.
pub fn piled_up(puzzle: Puzzle) -> Mountain? {
  var mountain = Mountain(puzzle.layers)
  for index in 1..puzzle.layers.size { mountain = try moves.stacked(mountain, index) }
  mountain
}

// With a sixth of the corners, a stack is judged about as well, and many times sooner.
fn roughed(layer: Layer) -> Layer {
  corners = layer.outline.edges.chunks(6).map(chunk => chunk[0].from)
  Layer { ..layer, outline: Outline.through(corners) }
}

// Few of these stacks win, and no sentence is true of them all.
fn is_hard(puzzle: Puzzle, rivals: [Mountain], allowed_wins: Int) -> Bool {
  var wins = 0
  for rival in rivals {
    if is_won(rival, puzzle.postcards) { wins += 1 }
    if wins > allowed_wins { return false }
  }

  rivals.size == rival_count
    and puzzle.sightings().all(it => rivals.any(rival => it.verdict(rival) == :disagrees))
}

// Now and then the true outlines let far more stacks win than the rough ones did. They're slow, so
// only the first mountains, which are played the most, get a long trial.
fn stays_hard(far: Far, puzzle: Puzzle) -> Bool {
  count = if far.number <= 30 { 300 } else { 25 }
  allowed_wins = 1 + count / (if far.size == :hill { 40 } else { 100 })
  tall = full_stacks(count, seed => drawn_stack(puzzle, seed))
  flat = full_stacks(count, seed => even_stack(puzzle, seed))
  [tall, flat].all(stacks => stacks.count(it => is_won(it, puzzle.postcards)) <= allowed_wins)
}

// Tries the drafts that share an answer. The slowest checks come last.
fn first_good_draft(far: Far, start: Int) -> Int? {
  answer = try drafted_answer(far, start)
  var drafts = List
    .filled_by(drafts_per_answer, step => start + step)
    .filter_map(draft => (draft, try drafted_puzzle(far, draft, answer)))
  sample = copy (try drafts.first()).1
  if not can_be_dragged(sample) { return none }
  pile = try piled_up(sample)

  rough = Puzzle { ..sample, layers: sample.layers.map(roughed) }
  allowed_wins = if far.size == :hill { 5 } else { 1 }
  tall = full_stacks(rival_count, seed => drawn_stack(rough, seed))
  drafts.retain(((_, it)) => is_hard(it, tall, allowed_wins) and not is_won(pile, it.postcards))
  if drafts.is_empty() { return none }

  flat = full_stacks(rival_count, seed => even_stack(rough, seed))
  (draft, puzzle) = try drafts.first_where(((_, it)) => is_hard(it, flat, allowed_wins))
  if can_be_keyed(puzzle) and stays_hard(far, puzzle) { draft } else { none }
}

pub fn scouted_draft(far: Far) -> Int {
  var start = 0
  loop {
    if first_good_draft(far, start) is some(draft) { return draft }
    start += drafts_per_answer
  }
}
