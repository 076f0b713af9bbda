// The height line that a layer is cut along, and how two of them lie against each other.
import math { tau }
import ./geometry
import ./grid { Point, Pose, side, squared_distance }
import ./vector { Vector }

const corners_per_radius = 6

pub data Segment { from: Point, to: Point }

// Whether the ends of `other` are on opposite sides of this segment's line, or just one is on it.
fn Segment.splits(self, other: Segment) -> Bool {
  (first, second) = (side(@from, @to, other.from), side(@from, @to, other.to))
  first != second and min(first, second) <= 0 <= max(first, second)
}

// Whether two segments cross or touch. Parallel ones never do. That loses nothing for an outline,
// since what runs along an edge also meets the edge that turns away from it.
pub fn Segment.meets(self, other: Segment) -> Bool {
  claim result == geometry.cross(self, other)

  proof geometry.splitting_is_crossing(self, other)
  @splits(other) and other.splits(self)
}

fn Segment.is_near(self, point: Point, radius: Int) -> Bool {
  claim result == geometry.comes_within(self, point, radius)

  proof geometry.nearest_point(self, point, radius)
  length = squared_distance(@from, @to)
  (to_start, to_end) = (squared_distance(point, @from), squared_distance(point, @to))
  is_alongside = (to_start - to_end).abs() < length
  if not is_alongside { return min(to_start, to_end) < radius * radius }

  // A cell of the grid has an area of √3 / 2, which gives the 3 and the 4 when it's squared.
  cells = side(@from, @to, point)
  3 * cells * cells < 4 * radius * radius * length
}

// Whether the segment crosses the ray that runs east from `point`.
fn Segment.passes_east_of(self, point: Point) -> Bool {
  claim result == geometry.passes_east(self, point)

  if @from.y <= point.y < @to.y { return side(@from, @to, point) > 0 }
  @to.y <= point.y < @from.y and side(@from, @to, point) < 0
}

// A closed loop of edges, which runs counterclockwise.
pub type Outline { pub readonly edges: List<Segment> }
  claim geometry.is_closed(@edges)

pub fn Outline.through(corners: [Point]) -> Outline {
  claim result.edges.map(edge => edge.from) == corners

  count = corners.size
  Outline {
    edges: List.filled_by(count, i => Segment { from: corners[i], to: corners[(i + 1) % count] }),
  }
}

// A smooth loop round the origin. `radii` are its distances at even angles, starting from the east.
pub fn Outline.smooth(radii: [Int]) -> Outline {
  count = radii.size * corners_per_radius
  Outline.through(List.filled_by(count, corner => {
    Vector(radius_at(radii, corner), 0.0).rotated(tau * F64(corner) / F64(count)).to_grid()
  }))
}

// This is a Catmull-Rom spline.
fn radius_at(radii: [Int], corner: Int) -> F64 {
  near =
    List.filled_by(4, i => F64(radii[(corner / corners_per_radius + i - 1).floor_mod(radii.size)]))
  (a, b, c, d) = (near[0], near[1], near[2], near[3])
  t = F64(corner % corners_per_radius) / F64(corners_per_radius)
  b + 0.5 * t * (c - a + t * (2.0 * a - 5.0 * b + 4.0 * c - d + t * (3.0 * (b - c) + d - a)))
}

pub fn Outline.posed(self, pose: Pose) -> Outline {
  claim result.edges.size == @edges.size
  claim every i, edge in @edges {
    result.edges[i].from == pose.apply(edge.from) and result.edges[i].to == pose.apply(edge.to)
  }

  Outline {
    edges: @edges.map(edge => Segment { from: pose.apply(edge.from), to: pose.apply(edge.to) }),
  }
}

pub fn Outline.surrounds(self, point: Point) -> Bool {
  claim result == geometry.is_inside(@edges, point)

  @edges.count(edge => edge.passes_east_of(point)) % 2 == 1
}

fn Outline.touches(self, other: Outline) -> Bool {
  claim result == geometry.rims_cross(@edges, other.edges)

  @edges.any(edge => other.edges.any(other_edge => edge.meets(other_edge)))
}

// The corners alone wouldn't do, since an edge could bridge a gully between two of them.
pub fn Outline.lies_within(self, other: Outline) -> Bool {
  claim result == geometry.is_nested(@edges, other.edges)

  @edges.all(edge => other.surrounds(edge.from)) and not @touches(other)
}

pub fn Outline.lies_apart_from(self, other: Outline) -> Bool {
  claim result == geometry.are_apart(@edges, other.edges)

  not @edges.any(edge => other.surrounds(edge.from))
    and not other.edges.any(edge => @surrounds(edge.from))
    and not @touches(other)
}

// Whether the whole of a circle is outside the outline.
pub fn Outline.clears(self, center: Point, radius: Int) -> Bool {
  claim result == geometry.keeps_off(@edges, center, radius)

  not @surrounds(center) and not @edges.any(edge => edge.is_near(center, radius))
}

// Whether the whole of a circle is inside the outline.
pub fn Outline.encloses(self, center: Point, radius: Int) -> Bool {
  claim result
    == (geometry.is_inside(@edges, center)
      and every edge in @edges { not geometry.comes_within(edge, center, radius) })

  @surrounds(center) and not @edges.any(edge => edge.is_near(center, radius))
}
