import ./atlas { puzzles }
import ./grid { Point }
import ./outline { Outline }
import ./samples { bare_valley, built, on_ridge, on_valley, try_building }
import ./stacks { drawn_stack }
import ./survey { Rim, hair }
import ./vector { Vector }

fn can_see(mountain: Mountain, viewer: Landmark, target: Landmark) -> Bool? {
  sight_line(mountain, viewer, target)?.is_clear()
}

test "a layer between two huts hides them, and one to the side doesn't" {
  expect can_see(bare_valley(), :red_hut, :blue_hut) == true
  expect can_see(built(none, on_valley(0, 39)), :red_hut, :blue_hut) == false
  expect can_see(built(none, on_valley(0, 41)), :red_hut, :blue_hut) == true
}

test "a line is cut where it enters and leaves the rock" {
  line = sight_line(built(on_valley(40, 0), none), :red_hut, :blue_hut)
  expect line?.crossings.sorted() == [0.3, 0.8]
}

test "the tower shows over the knoll only if the knoll is near it" {
  // The line climbs from 112 at x = -400 to 232 at x = 150, so it passes 180 at x = -88.3.
  expect can_see(built(on_valley(0, 0), on_ridge(-48, 0)), :red_hut, :tower) == true
  expect can_see(built(on_valley(0, 0), on_ridge(-49, 0)), :red_hut, :tower) == false
}

test "there's no line to a building whose layer is loose" {
  expect can_see(bare_valley(), :red_hut, :tower) is none
}

// This walks along the line in small steps, and asks at each whether it's underground.
fn goes_underground(mountain: Mountain, line: SightLine) -> Bool {
  steps = 4000
  for slab in mountain.slabs() {
    enlarged = Outline.through(slab.outline.edges.map(edge => edge.from.times(steps)))
    for step in 0..=steps {
      at = line.from.at.times(steps - step).plus(line.to.at.times(step))
      height = line.from.height * (steps - step) + line.to.height * step
      if height < slab.top * steps and enlarged.surrounds(at) { return true }
    }
  }

  false
}

test "sight lines agree with a walk along them" {
  turn = each(0..6)
  ridge_place = on_valley(13, each(-131, 7, 97), turn: turn)
  pivot = ridge_place.pose.apply(Point(each(-150, -70, 50), 11))
  mountain = built(ridge_place, on_ridge(pivot.x, pivot.y, turn: turn))
  for viewer in Landmark.all {
    for target in Landmark.all {
      line = sight_line(mountain, viewer, target) else continue
      expect line.is_clear() == not goes_underground(mountain, line)
    }
  }
}

// Whether there's rock this far along the line, counting a layer's wall as rock.
fn is_at_rock(mountain: Mountain, line: SightLine, share: F64) -> Bool {
  ground = Vector.from_grid(line.from.at).toward(Vector.from_grid(line.to.at), share)
  height = F64(line.from.height) + F64(line.to.height - line.from.height) * share
  for index, entry in mountain.places {
    place = entry else continue
    rim = Rim(mountain.layers[index], place.pose)
    if height < F64(place.top()) - hair and rim.distance_to(ground) < hair { return true }
  }

  false
}

// A walk can step over a sliver of rock, so a line that's blocked has to show where it's blocked.
fn check_lines(seed: u32) {
  mountain = drawn_stack(puzzles[seed % puzzles.size], seed)
  for viewer in Landmark.all {
    for target in Landmark.all[..Int(viewer)] {
      line = sight_line(mountain, viewer, target) else continue
      expect can_see(mountain, target, viewer) == line.is_clear()
      expect line.crossings.all(share => 0.0 < share < 1.0 and is_at_rock(mountain, line, share))
      if line.is_clear() { expect not goes_underground(mountain, line) }
    }
  }
}

test "on any stack, a clear line stays above ground and a blocked one meets rock" (seed: u32) {
  check_lines(seed)
}

// Here the line from the pine to a hut passes 0.002 below the top of an edge.
test "a line is blocked by the thinnest sliver" { check_lines(1227514365) }

test "a line that touches a layer's corner from the side is blocked" {
  // The knoll is turned so that only its northern tip reaches the line between the huts.
  expect can_see(built(none, on_valley(0, -80, turn: 1)), :red_hut, :blue_hut) == false
  expect can_see(built(none, on_valley(0, -81, turn: 1)), :red_hut, :blue_hut) == true
}

test "a line that grazes an edge gets by" {
  edge = Segment { from: Point(25, -10), to: Point(25, 10) }
  (low, high) = (Tip { at: Point(0, 0), height: 100 }, Tip { at: Point(100, 0), height: 180 })
  expect not is_blocked_by(edge, 120, low, high)
  expect is_blocked_by(edge, 121, low, high)
}

test "a sloping line is blocked by an edge near its low end, whichever end that is" {
  // The line is 120 high at x = 25, and gains 0.8 for each step east.
  (low, high) = (Tip { at: Point(0, 0), height: 100 }, Tip { at: Point(100, 0), height: 180 })
  x = each(1, 24, 26, 99)
  edge = Segment { from: Point(x - 5, -10), to: Point(x + 15, 30) }
  expect is_blocked_by(edge, 120, low, high) == (x < 25)
  expect is_blocked_by(edge, 120, high, low) == (x < 25)
}
