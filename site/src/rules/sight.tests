import ./grid { Point }
import ./samples { bare_valley, built, on_ridge, on_valley, try_building }

fn can_see(mountain: Mountain, viewer: Landmark, target: Landmark) -> Bool? {
  sight_line(mountain, viewer, target)?.is_clear()
}

test "a layer between two huts hides them, and one to the side doesn't" {
  expect can_see(bare_valley(), :red_hut, :blue_hut) == true
  expect can_see(built(none, on_valley(0, 39)), :red_hut, :blue_hut) == false
  expect can_see(built(none, on_valley(0, 41)), :red_hut, :blue_hut) == true
}

test "a line is cut where it enters and leaves the rock" {
  line = sight_line(built(on_valley(40, 0), none), :red_hut, :blue_hut)
  expect line?.crossings.sorted() == [0.3, 0.8]
}

test "the tower shows over the knoll only if the knoll is near it" {
  // The line climbs from 112 at x = -400 to 232 at x = 150, so it passes 180 at x = -88.3.
  expect can_see(built(on_valley(0, 0), on_ridge(-48, 0)), :red_hut, :tower) == true
  expect can_see(built(on_valley(0, 0), on_ridge(-49, 0)), :red_hut, :tower) == false
}

test "there's no line to a building whose layer is loose" {
  expect can_see(bare_valley(), :red_hut, :tower) is none
}

// This walks along the line in small steps, and asks at each whether it's underground.
fn goes_underground(mountain: Mountain, line: SightLine) -> Bool {
  steps = 4000
  for slab in mountain.slabs() {
    var enlarged = copy slab.outline
    for edit edge in enlarged.edges {
      edge = Segment { from: scaled(edge.from, steps), to: scaled(edge.to, steps) }
    }

    for step in 0..=steps {
      at = scaled(line.from.at, steps - step).plus(scaled(line.to.at, step))
      height = line.from.height * (steps - step) + line.to.height * step
      if height < slab.top * steps and enlarged.surrounds(at) { return true }
    }
  }

  false
}

fn scaled(point: Point, factor: Int) -> Point { Point(point.x * factor, point.y * factor) }

test "sight lines agree with a walk along them" {
  turn = each(0..6)
  ridge_place = on_valley(13, each(-131, 7, 97), turn: turn)
  pivot = ridge_place.pose.apply(Point(each(-150, -70, 50), 11))
  mountain = built(ridge_place, on_ridge(pivot.x, pivot.y, turn: turn))
  for viewer in Landmark.all {
    for target in Landmark.all {
      line = sight_line(mountain, viewer, target) else continue
      expect line.is_clear() == not goes_underground(mountain, line)
    }
  }
}

test "a line that grazes an edge gets by" {
  edge = Segment { from: Point(25, -10), to: Point(25, 10) }
  (low, high) = (Tip { at: Point(0, 0), height: 100 }, Tip { at: Point(100, 0), height: 180 })
  expect not is_blocked_by(edge, 120, low, high)
  expect is_blocked_by(edge, 121, low, high)
}
