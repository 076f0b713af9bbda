// Stacks of the real mountains: their answers, and others that are drawn at random.
import random
import ./atlas { puzzles }
import ./grid { Point, Pose }
import ./mountain { Mountain, Place, is_sound }
import ./moves { peg_spacing }
import ./puzzle { Puzzle }

pub fn answer_of(puzzle: Puzzle) -> Mountain {
  puzzle.solved() else panic("the answer doesn't stand")
}

// A place on some stacked layer, up to eight pegs from its pivot. Nothing need fit there.
pub fn drawn_place(mountain: Mountain, edit rng: random.Rng) -> Place {
  slabs = mountain.slabs()
  support = slabs[max(rng.below(slabs.size), rng.below(slabs.size))].layer
  beneath = mountain.places[support] else panic("a slab is never loose")
  pegs = 1 + rng.below(if support == 0 { 12 } else { 8 })
  step = Point(
    (rng.below(2 * pegs + 1) - pegs) * peg_spacing,
    (rng.below(2 * pegs + 1) - pegs) * peg_spacing,
  )
  pose = Pose { at: beneath.pose.at.plus(step), turn: rng.below(6) }
  Place { support, level: beneath.level + 1, pose }
}

// Most layers go on from large to small, as a player would stack them. Some go on late, and a few
// are left loose.
pub fn drawn_stack(puzzle: Puzzle, seed: u32) -> Mountain {
  var rng = random.new(seed), mountain = Mountain(puzzle.layers)
  for _ in 0..2 {
    for index in 1..puzzle.layers.size {
      if mountain.places[index] is not none or rng.below(10) == 0 { continue }
      var places = copy mountain.places
      for _ in 0..1000 {
        places[index] = drawn_place(mountain, edit rng)
        if not is_sound(puzzle.layers, places, index) { continue }
        mountain = mountain.arranged(places) else panic("a layer that fits unsettled another")
        break
      }
    }
  }

  mountain
}

// The layers go on from large to small, and every peg and turn where one fits is as likely as any
// other. That gives flatter stacks than a player's. A layer that finds no room is left loose.
pub fn even_stack(puzzle: Puzzle, seed: u32) -> Mountain {
  bare = Mountain(puzzle.layers)
  var rng = random.new(seed), places = copy bare.places
  for index in 1..puzzle.layers.size {
    for _ in 0..5000 {
      support = rng.below(index)
      beneath = places[support] else continue
      at = beneath.pose.at.plus(
        Point(rng.between(-22, 22), rng.between(-22, 22)).times(peg_spacing)
      )
      if not puzzle.layers[support].outline.surrounds(beneath.pose.undo(at)) { continue }
      pose = Pose { at, turn: rng.below(6) }
      places[index] = Place { support, level: beneath.level + 1, pose }
      if is_sound(puzzle.layers, places, index) { break }
      places[index] = none
    }
  }

  bare.arranged(places) else panic("a layer that fits unsettled another")
}

// The first `count` stacks of this kind that use every layer. There may be fewer if few do.
pub fn full_stacks(count: Int, draw: fn(u32) -> Mountain) -> List<Mountain> {
  var stacks = List<Mountain>()
  for seed in 0..4 * count {
    if stacks.size == count { break }
    stack = draw(u32(seed))
    if stack.loose_count() == 0 { stacks.push(stack) }
  }

  stacks
}

fn has_twin_peaks(mountain: Mountain) -> Bool {
  tops = mountain.slabs().map(slab => slab.top)
  Set.of(tops).size < tops.size
}

test "drawn stacks are whole and unfinished, tall and side by side" {
  puzzle = puzzles[each(1..puzzles.size)]
  stacks = List.filled_by(40, seed => drawn_stack(puzzle, u32(seed)))
  expect stacks.count(stack => stack.loose_count() == 0) >= 10
  expect stacks.any(stack => stack.loose_count() > 0)
  expect stacks.any(stack => stack.places.any(place => place?.level == 3))
  expect stacks.any(has_twin_peaks)
}
