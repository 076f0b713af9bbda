import test_tabs { css, role, wait }
import ../player { is_cliff_of }
import ../rules/atlas { cloven_horn, corkscrew_peak, echo_pass, old_king, puzzles }
import ../rules/layer { Landmark, layer_thickness }
import ../rules/stacks { drawn_stack }
import ../rules/survey { Rim }
import ../stored { open_saved }
import ./panorama { seen_from }
import ./scene { Spot }

// The side of a layer, where someone who looks along a bearing meets it.
data Met { layer: Int, distance: F64, top: F64, foot: F64, is_entry: Bool }

// From near to far. This goes by the survey, and not by the panorama's cliffs.
fn sides_along(mountain: Mountain, eye: Spot, heading: F64) -> List<Met> {
  var sides = List<Met>()
  for layer, entry in mountain.places {
    place = entry else continue
    corners =
      Rim(mountain.layers[layer], place.pose).corners.map(it => (it - eye.ground).rotated(-heading))
    for i, from in corners {
      to = corners[(i + 1) % corners.size]
      if (from.y > 0.0) == (to.y > 0.0) { continue }
      distance = from.toward(to, from.y / (from.y - to.y)).x
      if distance < 0.0 { continue }
      rise = F64(place.top()) - eye.height
      (top, foot) = (rise.atan2(distance), (rise - F64(layer_thickness)).atan2(distance))
      sides.push(Met { layer, distance, top, foot, is_entry: from.y > 0.0 })
    }
  }

  sides.sort_with((a, b) => a.distance < b.distance)
  sides
}

fn eye_of(mountain: Mountain, viewer: Landmark) -> Spot {
  Spot(mountain.tip(viewer) else panic("the viewer is loose"))
}

test "on any stack, the cliffs along each bearing are painted from far to near" (seed: u32) {
  puzzle = puzzles[seed % puzzles.size]
  mountain = drawn_stack(puzzle, seed)
  for viewer in puzzle.lookouts() {
    around = seen_from(mountain, viewer) else continue
    for step in 0..100 {
      bearing = 24.0 * (F64(step) / 100.0 - 0.503).pow(3.0)  // Most are toward the summit.
      painted = around.cliffs
        .filter(it => (it.from.bearing < bearing) != (it.to.bearing < bearing))
        .map(it => (it.layer, it.faces_viewer()))
      sides = sides_along(mountain, eye_of(mountain, viewer), around.facing - bearing)
      expect painted.reversed() == sides.map(it => (it.layer, it.is_entry))
    }
  }
}

// The layer whose cliff is seen in this direction, if that's a cliff and not ground or sky.
fn cliff_in(sides: [Met], elevation: F64) -> Int? {
  side = try sides.first_where(it => elevation < it.top)
  if side.is_entry and elevation > side.foot { side.layer } else { none }
}

// A screen's own pixels needn't line up with those of CSS.
test "on any screen, nothing that's behind a cliff shows through it" with test_tabs {
  set_time_limit(180s)
  (puzzle, seed, pixel_ratio) = each(
    (old_king, 7, 1.0),
    (cloven_horn, 6, 1.25),
    (echo_pass, 5, 1.5),
    (corkscrew_peak, 4, 2.625),
  )
  mountain = drawn_stack(puzzle, u32(seed))
  viewer = puzzle.layers[0].buildings[0].landmark
  around = seen_from(mountain, viewer) else panic("the valley is never loose")
  tab = open_saved(puzzle, mountain.places, pixel_ratio: pixel_ratio)
  tab.click("See the view from the {puzzle.postcards[0].viewer.label}")
  tab.click(role(:tab, name: viewer.label))
  wait(100ms)

  box = tab.bounding_box(css("#skyline"))
  size = Vector(box.width.round(), box.height.round())
  frame = frame_for(around, size, pixel_ratio)
  columns = List.filled_by(size.x.to_int_clamped(), x => {
    bearing = ((F64(x) + 0.5) / size.x - 0.5) * 2.0 * frame.half_span
    sides_along(mountain, eye_of(mountain, viewer), around.facing - bearing)
  })

  var probes = 0
  for x in 3..columns.size - 3 {
    // Landmarks and their names are painted over the cliffs, and so is the compass at the bottom.
    if around.sights.any(it => (frame.pixel(it.upright.bearing, 0.0).x - F64(x)).abs() < 30.0) {
      continue
    }

    y = 50.0 + F64(x * 37 % 100)
    (upper, lower) = (elevation_at(frame, y - 3.0), elevation_at(frame, y + 4.0))
    layer = cliff_in(columns[x], upper) else continue
    is_well_inside = columns[x - 3..=x + 3].all(
      it => cliff_in(it, upper) == layer and cliff_in(it, lower) == layer
    )
    if not is_well_inside { continue }
    expect is_cliff_of(tab.color_at(css("#skyline"), F64(x), y), layer, mountain.layers.size)
    probes += 1
  }

  expect probes >= 40
}

fn elevation_at(frame: Frame, y: F64) -> F64 {
  frame.highest - y / frame.size.y * (frame.highest - frame.lowest)
}
