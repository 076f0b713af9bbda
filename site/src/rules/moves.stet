// The moves that a player can make. Each only proposes places, and `Mountain.arranged` decides.
// They return the mountain as it would be afterward, or none if the move can't be made.
import ./grid { Point, Pose, Turn, squared_distance }
import ./mountain { Mountain, Place, Slab, is_in_pile, is_sound, only_the_valley_is_lowest, valley }
import ./outline { Outline }
import ./vector { Vector }

// A layer's pivot always sits on a peg, and pegs are this far apart.
pub const peg_spacing = 40

// A layer may slide this far to make room for a turn.
const longest_shuffle = 160.0

// This is more than any distance on the model, so it ranks one preference above nearness.
const priority = 10_000.0

// This is too little to matter, except between two places that are equally near.
const tie_breaker = 0.001

spec fn rides_along(was: Place, entry: Place?, from: Place, to: Place) -> Bool {
  entry is some(now)
    and now.support == was.support
    and now.pose == was.pose.carried(from.pose, to.pose)
}

// This layer is stacked afterward. Its riders stay on the same supports and are carried with it,
// and every other layer is just as it was.
pub spec fn moves_only_its_pile(before: Mountain, after: Mountain, index: Int) -> Bool {
  after.layers == before.layers
    and after.places.size == before.places.size
    and 0 <= index < after.places.size
    and after.places[index] is some(to)
    and every other in 0..before.places.size {
      if not is_in_pile(before.places, index, other) {
        after.places[other] == before.places[other]
      } else if other != index {
        before.places[index] is some(from)
          and before.places[other] is some(was)
          and rides_along(was, after.places[other], from, to)
      }
    }
}

// Each layer rests on the one that it did, or is still loose.
pub spec fn has_same_supports(before: Mountain, after: Mountain) -> Bool {
  after.places.size == before.places.size
    and every index, was in before.places { after.places[index]?.support == was?.support }
}

// Whatever was stacked still is, and nothing but this layer has come off the shelf.
pub proof fn moving_loosens_nothing(before: Mountain, after: Mountain, index: Int, other: Int) {
  require moves_only_its_pile(before, after, index) and 0 <= other < before.places.size
  claim (after.places[other] is none) == (before.places[other] is none and other != index)
}

// Where every layer would be if this one's pile were moved, whether or not it would fit.
fn places_after(mountain: Mountain, index: Int, to: Place) -> List<Place?> {
  var places = copy mountain.places
  if mountain.places[index] is some(from) {
    for rider, entry in mountain.places {
      invariant every other, was in mountain.places {
        if other < rider and is_in_pile(mountain.places, index, other) {
          was is some(place) and rides_along(place, places[other], from, to)
        } else {
          places[other] == was
        }
      }

      place = entry else continue
      if not mountain.carries(index, rider) { continue }
      level = place.level + to.level - from.level
      places[rider] = Place {
        support: place.support,
        level,
        pose: place.pose.carried(from.pose, to.pose),
      }
    }
  }

  places[index] = to
  places
}

// Moves a layer, along with everything that's piled on it.
pub fn moved(mountain: Mountain, index: Int, to: Place) -> Mountain? {
  claim if result is some(after) {
    moves_only_its_pile(mountain, after, index) and after.places[index] == to
  }

  places = places_after(mountain, index, to)

  // If any layer is unsound it's this one, so a search saves time by checking it first.
  if not is_sound(mountain.layers, places, index) { return none }
  mountain.arranged(places)
}

// Takes a layer off, along with everything that's piled on it.
pub fn taken_off(mountain: Mountain, index: Int) -> Mountain? {
  claim (result is none) == (index == valley)
  claim if result is some(after) {
    after.layers == mountain.layers and every other, was in mountain.places {
      after.places[other] == if is_in_pile(mountain.places, index, other) { none } else { was }
    }
  }

  places = List.filled_by(mountain.places.size, other => {
    if mountain.carries(index, other) { none } else { mountain.places[other] }
  })

  proof only_the_valley_is_lowest(mountain)
  mountain.arranged(places)
}

// Moves a layer to the cheapest place where it fits. `cost` gives none to rule a place out.
pub fn cheapest(mountain: Mountain, index: Int, cost: fn(Place) -> F64?) -> Mountain? {
  claim if result is some(after) {
    moves_only_its_pile(mountain, after, index)
      and after.places[index] is some(place)
      and cost(place) is not none
  }

  var candidates = List<(F64, Place)>()
  slabs = mountain.slabs().filter(slab => not mountain.carries(index, slab.layer))
  for slab in slabs {
    invariant every candidate in candidates { cost(candidate.1) is not none }

    beneath = mountain.places[slab.layer] else continue
    for at in pegs_inside(slab.outline) {
      invariant every candidate in candidates { cost(candidate.1) is not none }

      for turn in 0..6 {
        invariant every candidate in candidates { cost(candidate.1) is not none }

        place = Place { support: slab.layer, level: beneath.level + 1, pose: Pose { at, turn } }
        if cost(place) is some(price) { candidates.push((price, place)) }
      }
    }
  }

  candidates.sort_with((a, b) => a.0 < b.0)
  for (_, place) in candidates {
    if not might_fit(mountain.layers[index].outline, place, slabs) { continue }
    if moved(mountain, index, place) is some(after) { return after }
  }

  none
}

// Trying a few corners rules out most places, far sooner than the full check would.
fn might_fit(outline: Outline, place: Place, slabs: [Slab]) -> Bool {
  for sample in 0..outline.edges.size by 6 {
    corner = place.pose.apply(outline.edges[sample].from)
    for slab in slabs {
      if slab.layer == place.support and not slab.outline.surrounds(corner) { return false }
      if slab.top == place.top() and slab.outline.surrounds(corner) { return false }
    }
  }

  true
}

fn pegs_inside(outline: Outline) -> List<Point> {
  columns = outline.edges.map(edge => edge.from.x.floor_div(peg_spacing))
  rows = outline.edges.map(edge => edge.from.y.floor_div(peg_spacing))
  var pegs = List<Point>()
  for row in (rows.min() else 0)..=(rows.max() else 0) {
    for column in (columns.min() else 0)..=(columns.max() else 0) {
      peg = Point(column * peg_spacing, row * peg_spacing)
      if outline.surrounds(peg) { pegs.push(peg) }
    }
  }

  pegs
}

fn distance(a: Place, b: Place) -> F64 { F64(squared_distance(a.pose.at, b.pose.at)).sqrt() }

// The sixths between two turns, by the shorter way round.
pub fn turns_between(a: Turn, b: Turn) -> Int { min((a - b).floor_mod(6), (b - a).floor_mod(6)) }

// Sets a loose layer as high as it will go, near the middle of what's there.
pub fn stacked(mountain: Mountain, index: Int) -> Mountain? {
  claim if result is some(after) { moves_only_its_pile(mountain, after, index) }

  cheapest(mountain, index, place => {
    distance(place, try mountain.places[place.support]) - priority * F64(place.level)
  })
}

// Turns a layer to the next angle at which it fits. `way` is 1 for counterclockwise, or else -1.
pub fn turned(mountain: Mountain, index: Int, way: Int) -> Mountain? {
  claim if result is some(after) { moves_only_its_pile(mountain, after, index) }
  claim if result is some(after) {
    mountain.places[index] is some(was)
      and after.places[index] is some(now)
      and now.support == was.support
      and (way.abs() != 1 or now.pose.turn != was.pose.turn)
  }

  from = try mountain.places[index]
  for sixths in 1..6 {
    turn = (from.pose.turn + way * sixths).floor_mod(6)
    if turned_to(mountain, index, turn) is some(after) { return after }
  }

  none
}

pub fn turned_to(mountain: Mountain, index: Int, turn: Turn) -> Mountain? {
  claim if result is some(after) { moves_only_its_pile(mountain, after, index) }
  claim if result is some(after) {
    mountain.places[index] is some(was)
      and after.places[index] is some(now)
      and now.support == was.support
      and now.pose.turn == turn
  }

  from = try mountain.places[index]
  cheapest(mountain, index, place => {
    if place.support != from.support or place.pose.turn != turn { return none }
    if distance(place, from) > longest_shuffle { none } else { distance(place, from) }
  })
}

// No peg has a neighbor due north or south, so a slide that way has two to choose from. It keeps
// to its column, which is a zigzag of pegs.
fn column_of(place: Place) -> Int {
  (2 * place.pose.at.x + place.pose.at.y).floor_div(2 * peg_spacing)
}

// Slides a layer to the next free peg that's roughly in this direction, whose length is 1.
pub fn slid(mountain: Mountain, index: Int, direction: Vector) -> Mountain? {
  claim if result is some(after) { moves_only_its_pile(mountain, after, index) }
  claim if result is some(after) {
    mountain.places[index] is some(was)
      and after.places[index] is some(now)
      and now.support == was.support
      and now.pose.turn == was.pose.turn
  }

  from = try mountain.places[index]
  cheapest(mountain, index, place => {
    if place.support != from.support or place.pose.turn != from.pose.turn { return none }
    step = Vector.from_grid(place.pose.at.minus(from.pose.at))
    ahead = step.x * direction.x + step.y * direction.y
    aside = (step.x * direction.y - step.y * direction.x).abs()
    drift = (column_of(place) - column_of(from)).abs()
    if ahead > aside { ahead + aside + tie_breaker * F64(drift) } else { none }
  })
}

// Moves a layer to the next support that has room. Doing it again goes round them all.
pub fn hopped(mountain: Mountain, index: Int) -> Mountain? {
  claim if result is some(after) { moves_only_its_pile(mountain, after, index) }
  claim if result is some(after) {
    mountain.places[index] is some(was)
      and after.places[index] is some(now)
      and now.support != was.support
  }

  from = try mountain.places[index]
  cheapest(mountain, index, place => {
    if place.support == from.support { return none }
    rank = (place.support - from.support).floor_mod(mountain.places.size)
    twist = turns_between(place.pose.turn, from.pose.turn) * peg_spacing
    priority * F64(rank) + distance(place, from) + F64(twist)
  })
}
