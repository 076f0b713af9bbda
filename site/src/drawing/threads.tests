import ../rules/atlas { puzzles, sleeping_marmot }
import ../rules/layer { Landmark }
import ../rules/postcard { Sighting }
import ../rules/stacks { answer_of, drawn_stack }
import ../rules/survey { Rim, hair }
import ./scene { thread_for }

test "a line that comes down onto a layer's face has its × there, and not where it comes out" {
  mountain = answer_of(sleeping_marmot)
  thread = thread_for(Sighting { viewer: :pine, target: :red_hut, is_seen: false }, mountain)
    else panic("a landmark is loose")

  // The line falls from 205 to 172, and the Pasture's face is at 180.
  expect (thread.clear_share - 25.0 / 33.0).abs() < 0.000001
}

// How far inside the rock a spot is. It's zero on the surface, and negative in the air.
fn depth_of(spot: Spot, rocks: [(Rim, F64)]) -> F64 {
  var depth = -1.0
  for (rim, top) in rocks {
    if spot.height > top + 1.0 { continue }
    inward = rim.distance_to(spot.ground) * if rim.holds(spot.ground) { 1.0 } else { -1.0 }
    depth = max(depth, min(inward, top - spot.height))
  }

  depth
}

test "on any stack, a line is solid only in the air, and its × is on the rock" (seed: u32) {
  mountain = drawn_stack(puzzles[seed % puzzles.size], seed)
  rocks = mountain.slabs().map(slab => {
    pose = mountain.places[slab.layer]?.pose else panic("a slab is never loose")
    (Rim(mountain.layers[slab.layer], pose), F64(slab.top))
  })

  for viewer in Landmark.all {
    for target in Landmark.all {
      thread = thread_for(Sighting { viewer, target, is_seen: true }, mountain) else continue
      (from, to) = (Spot(thread.line.from), Spot(thread.line.to))
      stop = from.toward(to, thread.clear_share)
      expect if thread.agrees {
        thread.clear_share == 1.0
      } else {
        depth_of(stop, rocks).abs() < hair
      }

      for share in [0.2, 0.4, 0.6, 0.8, 0.9, 0.99, 0.999] {
        expect depth_of(from.toward(stop, share), rocks) < hair
      }
    }
  }
}
