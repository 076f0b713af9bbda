// What the hikers wrote, and whether a mountain bears them out.
import ./layer { Landmark }
import ./mountain { Mountain }
import ./sight { sight_line }

pub data Sighting { viewer: Landmark, target: Landmark, is_seen: Bool }

// The `message` is only for color. What's judged is what the hiker `sees` and `misses`.
pub data Postcard {
  viewer: Landmark,
  sees: List<Landmark> = [],
  misses: List<Landmark> = [],
  message: Text,
  sender: Text,
}

// A sighting is `waiting` while one of its ends is on a loose layer.
pub type Verdict = agrees | disagrees | waiting

pub fn Postcard.sightings(self) -> List<Sighting> {
  @sees.map(target => Sighting { viewer: @viewer, target, is_seen: true })
    + @misses.map(target => Sighting { viewer: @viewer, target, is_seen: false })
}

pub fn Sighting.verdict(self, mountain: Mountain) -> Verdict {
  claim (result == :waiting) == (mountain.tip(@viewer) is none or mountain.tip(@target) is none)
  claim (result == :agrees) == (sight_line(mountain, @viewer, @target)?.is_clear() == @is_seen)

  line = sight_line(mountain, @viewer, @target) else return :waiting
  if line.is_clear() == @is_seen { :agrees } else { :disagrees }
}

pub fn Postcard.is_true(self, mountain: Mountain) -> Bool {
  claim result
    == (every target in @sees { sight_line(mountain, @viewer, target)?.is_clear() == true }
      and every target in @misses { sight_line(mountain, @viewer, target)?.is_clear() == false })

  @sightings().all(sighting => sighting.verdict(mountain) == :agrees)
}

// Any stack that makes the postcards true wins, so this knows nothing of an intended answer.
pub fn is_won(mountain: Mountain, postcards: [Postcard]) -> Bool {
  claim result
    == (every place in mountain.places { place is not none }
      and every postcard in postcards { postcard.is_true(mountain) })

  mountain.loose_count() == 0 and postcards.all(postcard => postcard.is_true(mountain))
}
