// The rules measure the model on a triangular grid, whose x axis points east and whose y axis
// points 60° north of that. A sixth of a turn takes whole numbers to whole numbers there, so no
// amount of sliding and turning ever rounds anything.

pub data Point { x: Int, y: Int }

pub const origin = Point { x: 0, y: 0 }

// Sixths of a full turn, counterclockwise as seen from above.
pub type Turn = Int where 0 <= it < 6

pub fn Point.new(x: Int, y: Int) -> Point { Point { x, y } }

pub fn Point.plus(self, other: Point) -> Point { Point(@x + other.x, @y + other.y) }

pub fn Point.minus(self, other: Point) -> Point { Point(@x - other.x, @y - other.y) }

pub fn Point.times(self, factor: Int) -> Point { Point(@x * factor, @y * factor) }

fn Point.turned(self, turn: Turn) -> Point {
  match turn {
    0 => self
    1 => Point(-@y, @x + @y)
    2 => Point(-@x - @y, @x)
    3 => Point(-@x, -@y)
    4 => Point(@y, -@x - @y)
    else => Point(@x + @y, -@x)
  }
}

pub fn squared_distance(a: Point, b: Point) -> Int {
  step = b.minus(a)
  step.x * step.x + step.x * step.y + step.y * step.y
}

// Positive if `point` is to the left of the line from `from` to `to`, and zero if it's on it. Its
// size is in proportion to the point's distance from that line.
pub fn side(from: Point, to: Point, point: Point) -> Int {
  (to.x - from.x) * (point.y - from.y) - (to.y - from.y) * (point.x - from.x)
}

// Where a layer's pivot is, and how far the layer is turned about it.
pub data Pose { at: Point, turn: Turn }

// Where a point of the layer is on the model.
pub fn Pose.apply(self, point: Point) -> Point { point.turned(@turn).plus(@at) }

// Which point of the layer is at this point of the model.
pub fn Pose.undo(self, point: Point) -> Point {
  claim @apply(result) == point

  point.minus(@at).turned((6 - @turn) % 6)
}

// The pose of a layer that rides along while the one under it goes from `from` to `to`.
pub fn Pose.carried(self, from: Pose, to: Pose) -> Pose {
  Pose { at: to.apply(from.undo(@at)), turn: (@turn + to.turn + 6 - from.turn) % 6 }
}

// Sliding and turning never stretch a layer.
pub proof fn poses_are_rigid(pose: Pose, a: Point, b: Point) {
  claim squared_distance(pose.apply(a), pose.apply(b)) == squared_distance(a, b)
}

// An unturned layer is only shifted. Each further sixth takes a point to the next corner, going
// counterclockwise, of a triangle that has equal sides and a corner at the pivot.
pub proof fn turns_are_sixths(pivot: Point, turn: Turn, point: Point) {
  spec before = Pose { at: pivot, turn }.apply(point)
  spec after = Pose { at: pivot, turn: (turn + 1) % 6 }.apply(point)
  claim if turn == 0 {
    before.x == pivot.x + point.x and before.y == pivot.y + point.y
  }

  claim squared_distance(pivot, before) == squared_distance(origin, point)
  claim squared_distance(before, after) == squared_distance(origin, point)
  claim side(pivot, before, after) == squared_distance(origin, point)
}

// Each point of a rider stays over the same point of the layer that carries it.
pub proof fn riders_do_not_slip(rider: Pose, from: Pose, to: Pose, point: Point) {
  claim to.undo(rider.carried(from, to).apply(point)) == from.undo(rider.apply(point))
}

expect Pose { at: Point(10, 0), turn: 1 }.apply(Point(3, 0)) == Point(10, 3)
expect squared_distance(Point(3, 0), Point(0, 3)) == 9
expect side(origin, Point(5, 0), Point(0, 1)) > 0
