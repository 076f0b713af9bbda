// Works out how far up the picture any stack of a mountain can reach, by trying every place on the
// grid for every layer. It errs only on the high side.
//
// A pile stands whatever it's moved onto, and still stands when its neighbors are taken off. So the
// reach of a layer and its riders follows from the reach of each smaller layer, in each direction.
import math { tau }
import ../rules/atlas { puzzles }
import ../rules/grid { Point, Pose, Turn, origin }
import ../rules/layer { Landmark, Layer, layer_thickness, yard_radius }
import ../rules/outline { Outline }
import ../rules/stacks { drawn_stack }
import ../rules/vector { Vector }
import ./camera { rise_at, side_pitch }

// How far the pictures in figures.stet go above their tips, with their outlines.
pub const cloud_crest = 34.1
pub const roof_crest = 0.9

const directions = 72
const between_directions = 1.0  // The most that can be missed between two of them.

// A stretch of one row of the grid, with both its ends.
data Span { from: F64, to: F64 }

const whole_row = Span { from: -10_000.0, to: 10_000.0 }

// Where each row of the grid crosses an outline, from west to east.
fn crossings(outline: Outline) -> Map<Int, List<F64>> {
  var rows = Map<Int, List<F64>>()
  for edge in outline.edges {
    (from, step) = (edge.from, edge.to.minus(edge.from))
    for row in min(from.y, edge.to.y)..max(from.y, edge.to.y) {
      rows.get_or_insert(row, []).push(F64(from.x) + F64(step.x * (row - from.y)) / F64(step.y))
    }
  }

  for _, edit row in rows { row.sort_with((a, b) => a < b) }
  rows
}

// The parts of `spans` that lie between the first two `ends`, or the next two, and so on.
fn kept(spans: [Span], ends: [F64], shift: Int) -> List<Span> {
  var parts = List<Span>()
  for span in spans {
    for i in 0..ends.size by 2 {
      (from, to) = (max(span.from, ends[i] + F64(shift)), min(span.to, ends[i + 1] + F64(shift)))
      if from <= to { parts.push(Span { from, to }) }
    }
  }

  parts
}

// The first and last pivot in each row at which a layer's corners are all on its support, and it
// covers none of a ring of points in each yard. Every place where it fits is between two of these.
fn outermost_pivots(support: Layer, layer: Layer, turn: Turn) -> List<Point> {
  face = crossings(support.outline)
  corners = layer.outline.posed(Pose { at: origin, turn }).edges.map(edge => edge.from)

  // A layer covers a point just when the same layer there, turned half round, covers its pivot.
  reversed = crossings(layer.outline.posed(Pose { at: origin, turn: (turn + 3) % 6 }))
  ring = List.filled_by(12, i => Vector(F64(yard_radius - 1), 0.0).rotated(tau * F64(i) / 12.0))
  yards = support.buildings.flat_map(it => ring.map(step => it.at.plus(step.to_grid())))

  var pivots = List<Point>()
  for row in face.keys() {
    var free: List<Span> = [whole_row]
    for corner in corners {
      free = if face.get(row + corner.y) is some(ends) { kept(free, ends, -corner.x) } else { [] }
      if free.is_empty() { break }
    }

    for point in yards {
      ends = reversed.get(row - point.y) else continue
      free = kept(free, [whole_row.from] + ends + [whole_row.to], point.x)
    }

    (some(first), some(last)) = (free.first(), free.last()) else continue
    pivots.push(Point(first.from.floor().to_int_clamped(), row))
    pivots.push(Point(last.to.ceil().to_int_clamped(), row))
  }

  pivots
}

// How far up the picture the farthest of these points is, with each direction turned to the back.
fn farthest(points: [Point]) -> List<F64> {
  grounds = points.map(point => Vector.from_grid(point))
  List.filled_by(directions, direction => {
    back = Vector(side_pitch.sin(), 0.0).rotated(tau * F64(direction) / F64(directions))
    var most = whole_row.from
    for ground in grounds { most = max(most, ground.x * back.x + ground.y * back.y) }
    most
  })
}

fn raise(edit reach: List<F64>, other: [F64], height: F64) {
  for i in 0..directions {
    reach[i] = max(reach[i], other[i] + height * rise_at(side_pitch))
  }
}

// It's measured from the middle of the plinth, in the model's units, as seen from the side.
pub fn highest_reach(layers: [Layer]) -> F64 {
  // Each layer's reach is measured from its pivot, on its face.
  var reaches = layers.map(layer => farthest(layer.outline.edges.map(edge => edge.from)))
  for index, layer in reverse layers {
    var reach = copy reaches[index]
    raise(edit reach, farthest([origin]), F64(Landmark.cloud.height) + cloud_crest)
    for building in layer.buildings {
      raise(edit reach, farthest([building.at]), F64(building.landmark.height) + roof_crest)
    }

    for rider in index + 1..layers.size {
      for turn in 0..6 {
        pivots = outermost_pivots(layer, layers[rider], turn)
        if pivots.is_empty() { continue }
        slides = farthest(pivots)
        carried = List.filled_by(directions, i => {
          slides[i] + reaches[rider][(i - turn * directions / 6).floor_mod(directions)]
        })

        raise(edit reach, carried, F64(layer_thickness))
      }
    }

    reaches[index] = reach
  }

  var highest = 0.0
  for reach in reaches[0] { highest = max(highest, reach) }
  highest + F64(layer_thickness) * rise_at(side_pitch) + between_directions
}

test "the search leaves out no place where a layer stands" (seed: u32) {
  mountain = drawn_stack(puzzles[seed % puzzles.size], seed)
  for index in 1..mountain.places.size {
    place = mountain.places[index] else continue
    beneath = mountain.places[place.support]?.pose else panic("a support is never loose")
    pose = place.pose.carried(beneath, Pose { at: origin, turn: 0 })
    row = outermost_pivots(mountain.layers[place.support], mountain.layers[index], pose.turn)
      .filter(pivot => pivot.y == pose.at.y)
    expect place.support < index and row.size == 2 and row[0].x <= pose.at.x <= row[1].x
  }
}
