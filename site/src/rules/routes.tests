// Whether a player can get to a mountain's answer, by the keys and by dragging.
import ../drawing/aim
import ../drawing/camera { Camera, side_pitch }
import ./grid { squared_distance }
import ./mountain { Mountain, Place }
import ./moves
import ./puzzle { Puzzle }
import ./vector { Vector }

// Searches the places that the keys can take a layer to, nearest to its goal first.
fn can_key_to(start: Mountain, index: Int, goal: Place) -> Bool {
  arrows = [Vector(1.0, 0.0), Vector(0.0, 1.0), Vector(-1.0, 0.0), Vector(0.0, -1.0)]
  var open: List<Mountain> = [start], seen = Set<Place?>()
  while open.pop() is some(mountain) {
    if mountain.places[index] == goal { return true }
    if seen.has(mountain.places[index]) { continue }
    seen.add(mountain.places[index])
    open.append(arrows.filter_map(arrow => moves.slid(mountain, index, arrow)))
    open.append([-1, 1].filter_map(way => moves.turned(mountain, index, way)))
    if moves.hopped(mountain, index) is some(after) { open.push(after) }
    open.sort_by(it => remoteness(it.places[index] else panic("a key loosened it"), goal))
    open.reverse()
  }

  false
}

fn remoteness(place: Place, goal: Place) -> (Bool, Int, Int) {
  twist = moves.turns_between(place.pose.turn, goal.pose.turn)
  (place.support != goal.support, twist, squared_distance(place.pose.at, goal.pose.at))
}

pub fn can_be_keyed(puzzle: Puzzle) -> Bool {
  var mountain = Mountain(puzzle.layers)
  for index in 1..puzzle.layers.size {
    start = moves.stacked(mountain, index) else return false
    if not can_key_to(start, index, puzzle.answer[index]) { return false }
    mountain = moves.moved(mountain, index, puzzle.answer[index]) else return false
  }

  true
}

// Each layer gets to its place by a drop on its support, a swivel and a slide.
pub fn can_be_dragged(puzzle: Puzzle) -> Bool {
  camera = Camera.framing(puzzle.layers, puzzle.headroom, Vector(776.0, 670.0), 0.0, side_pitch)
  var mountain = Mountain(puzzle.layers)
  for index in 1..puzzle.layers.size {
    goal = puzzle.answer[index]
    target = aim.pivot_pixel(camera, goal)
    mountain = aim.landing(camera, mountain, index, target) else return false
    if mountain.places[index]?.support != goal.support { return false }
    mountain = moves.turned_to(mountain, index, goal.pose.turn) else return false
    mountain = aim.landing(camera, mountain, index, target) else return false
    if mountain.places[index] != goal { return false }
  }

  true
}
