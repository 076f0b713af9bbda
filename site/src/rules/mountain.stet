// A mountain that's partly or wholly built. One that breaks the rules of stacking can't be made.
import ./geometry { are_apart, is_inside, is_nested, keeps_off, rims_cross, squared_length }
import ./grid { Point, Pose, origin }
import ./layer { Building, Landmark, Layer, layer_thickness, yard_radius }
import ./outline { Outline, Segment }

// `support` is the index of the layer beneath, and `level` counts all the layers beneath.
pub data Place { support: Int, level: Int, pose: Pose }

// The first layer is the valley floor, which is fixed to the table.
pub const valley = 0
pub const valley_place = Place { support: valley, level: 0, pose: Pose { at: origin, turn: 0 } }

// The height of the layer's upper face.
pub fn Place.top(self) -> Int {
  // The valley floor lies on the table, and each level is one layer higher than the last.
  claim result == layer_thickness + @level * layer_thickness

  (@level + 1) * layer_thickness
}

pub type Mountain {
  pub readonly layers: Frozen<List<Layer>>,
  pub readonly places: List<Place?>,  // It's none for a layer that's still loose.
}
  // Each layer has one entry, so none can be lost or used twice.
  claim @places.size == @layers.size and @places.size > 0
  claim @places[valley] == valley_place
  claim every index in 1..@places.size { stands(@layers, @places, index) }

pub spec fn rim(layer: Layer, place: Place) -> [Segment] { layer.outline.posed(place.pose).edges }

// The rules of stacking, for one layer. A loose layer breaks none of them.
pub spec fn stands(layers: [Layer], places: [Place?], index: Int) -> Bool {
  require layers.size == places.size and 0 <= index < places.size

  place = places[index] else return true
  0 <= place.support < places.size
    and places[place.support] is some(beneath)
    and place.level == beneath.level + 1
    and bears(layers[place.support], beneath, rim(layers[index], place))
    and has_room(layers, places, index, rim(layers[index], place), place.level)
}

// What's on a layer is inside its rim, and off its buildings' yards.
spec fn bears(support: Layer, place: Place, load: [Segment]) -> Bool {
  is_nested(load, rim(support, place)) and every building in support.buildings {
    keeps_off(load, place.pose.apply(building.at), yard_radius)
  }
}

// A layer is apart from all the others on its level, whichever layers they rest on.
spec fn has_room(
  layers: [Layer],
  places: [Place?],
  index: Int,
  own: [Segment],
  level: Int,
) -> Bool {
  require layers.size == places.size

  every other, entry in places {
    if other != index and entry is some(place) and place.level == level {
      are_apart(own, rim(layers[other], place))
    }
  }
}

// Whether this layer is loose, or else rests on the one beneath and is clear of those beside it.
pub fn is_sound(layers: [Layer], places: [Place?], index: Int) -> Bool {
  require layers.size == places.size and 0 <= index < places.size
  claim result == stands(layers, places, index)

  place = places[index] else return true
  if not 0 <= place.support < places.size { return false }
  beneath = places[place.support] else return false
  outline = layers[index].outline.posed(place.pose)

  place.level == beneath.level + 1
    and rests_on(outline, layers[place.support], beneath.pose)
    and not has_collision(layers, places, index, outline, place.level)
}

fn rests_on(outline: Outline, support: Layer, pose: Pose) -> Bool {
  support.buildings.all(building => outline.clears(pose.apply(building.at), yard_radius))
    and outline.lies_within(support.outline.posed(pose))
}

fn has_collision(
  layers: [Layer],
  places: [Place?],
  index: Int,
  outline: Outline,
  level: Int,
) -> Bool {
  require layers.size == places.size
  claim result == not has_room(layers, places, index, outline.edges, level)

  for other, entry in places {
    place = entry else continue
    if other == index or place.level != level { continue }
    if not outline.lies_apart_from(layers[other].outline.posed(place.pose)) { return true }
  }

  false
}

// The valley floor, with every other layer loose.
pub fn Mountain.new(take layers: List<Layer>) -> Mountain {
  require layers.size > 0

  var places: List<Place?> = List.filled(layers.size, none)
  places[valley] = valley_place
  Mountain { layers: Frozen.of(layers), places }
}

// The same layers in other places, or none if they can't stand like that. Every move and every
// saved game comes through here.
pub fn Mountain.arranged(self, take places: List<Place?>) -> Mountain? {
  claim if result is some(built) { built.places == places and built.layers == @layers }
  claim (result is not none)
    == (places.size == @layers.size
      and places[valley] == valley_place
      and every index in 1..places.size { stands(@layers, places, index) })

  if places.size != @layers.size or places[valley] != valley_place { return none }
  for index in 1..places.size {
    if not is_sound(@layers, places, index) { return none }
  }

  Mountain { layers: @layers, places }
}

// No layer floats, and no corner of one hangs over thin air.
pub proof fn nothing_overhangs(mountain: Mountain, index: Int, place: Place) {
  require 1 <= index < mountain.places.size and mountain.places[index] == place
  claim mountain.places[place.support] is some(beneath)
    and place.top() - layer_thickness == beneath.top()
    and every edge in mountain.layers[index].outline.posed(place.pose).edges {
      mountain.layers[place.support].outline.posed(beneath.pose).surrounds(edge.from)
    }
}

// Whether this layer is stacked, and lies over this point of the table.
spec fn covers(mountain: Mountain, index: Int, point: Point) -> Bool {
  0 <= index < mountain.places.size
    and mountain.places[index] is some(place)
    and is_inside(rim(mountain.layers[index], place), point)
}

// There's rock under all of a layer, and its rim never reaches the rim of the one beneath, even
// over a gully that's too narrow to have a point of the grid in it.
pub proof fn rests_wholly(mountain: Mountain, index: Int, place: Place, point: Point) {
  require 1 <= index < mountain.places.size and mountain.places[index] == place
  claim if covers(mountain, index, point) { covers(mountain, place.support, point) }
  claim mountain.places[place.support] is some(beneath)
    and not rims_cross(
      rim(mountain.layers[index], place),
      rim(mountain.layers[place.support], beneath),
    )

  beneath = mountain.places[place.support] else return
  geometry.nested_all_over(
    rim(mountain.layers[index], place),
    rim(mountain.layers[place.support], beneath),
    point,
  )
}

// Two layers at the same height never share any ground, and their rims never meet.
pub proof fn layers_never_overlap(
  mountain: Mountain,
  first: Int,
  second: Int,
  a: Place,
  b: Place,
  point: Point,
) {
  require 0 <= first < second < mountain.places.size
  require mountain.places[first] == a and mountain.places[second] == b and a.top() == b.top()
  claim not (covers(mountain, first, point) and covers(mountain, second, point))
  claim not rims_cross(rim(mountain.layers[second], b), rim(mountain.layers[first], a))

  geometry.apart_all_over(rim(mountain.layers[second], b), rim(mountain.layers[first], a), point)
}

// A layer covers no part of the yard round a building on the layer beneath.
pub proof fn yards_stay_open(
  mountain: Mountain,
  index: Int,
  place: Place,
  beneath: Place,
  building: Building,
  point: Point,
) {
  require 1 <= index < mountain.places.size and mountain.places[index] == place
  require mountain.places[place.support] == beneath
  require mountain.layers[place.support].buildings.has(building)

  spec door = beneath.pose.apply(building.at)

  require squared_length(point.x - door.x, point.y - door.y) < yard_radius * yard_radius

  claim not covers(mountain, index, point)

  geometry.off_all_over(rim(mountain.layers[index], place), door, yard_radius, point)
}

pub fn Mountain.loose_count(self) -> Int { @places.count(place => place is none) }

// Going down from support to support always ends at the valley floor, since each step is a level
// lower and nothing else is as low as that.
pub proof fn only_the_valley_is_lowest(mountain: Mountain) {
  claim every index in 1..mountain.places.size { (mountain.places[index]?.level else 1) >= 1 }

  lowest = mountain.places.min_by(entry => entry?.level else 0)
  prove lowest is some(entry) and (entry?.level else 0) >= 0
}

// A layer's pile is that layer, and each layer that rests on one in the pile.
pub spec fn is_in_pile(places: [Place?], index: Int, rider: Int) -> Bool {
  decreases max(places[rider]?.level else 0, 0)
  require 0 <= rider < places.size
  claim if result and rider != index { 0 <= index < places.size and places[index] is not none }

  if rider == index { return true }
  place = places[rider] else return false
  0 <= place.support < places.size
    and places[place.support] is some(beneath)
    and 0 <= beneath.level < place.level
    and is_in_pile(places, index, place.support)
}

// Whether `rider` is this layer, or is somewhere in the pile on top of it.
pub fn Mountain.carries(self, index: Int, rider: Int) -> Bool {
  claim if 0 <= rider < @places.size { result == is_in_pile(@places, index, rider) }

  proof only_the_valley_is_lowest(self)
  var layer = rider
  while layer != index {
    invariant if 0 <= rider < @places.size {
      0 <= layer < @places.size
        and is_in_pile(@places, index, layer) == is_in_pile(@places, index, rider)
    }

    if layer == valley { return false }
    layer = @places[layer]?.support else return false
  }

  true
}

// The place of the highest layer. Layers are listed from large to small, and the smaller takes a
// tie.
fn Mountain.summit(self) -> Place {
  claim any index, entry in @places { entry == result and is_summit(@places, index, result.level) }

  var highest = valley_place
  for entry in @places {
    if entry is some(place) and place.level >= highest.level { highest = place }
  }

  highest
}

// A point in the air over the model.
pub data Tip { at: Point, height: Int }

// Whether a tip is this high above this point of a layer's upper face.
spec fn stands_on(tip: Tip, place: Place, point: Point, height: Int) -> Bool {
  tip.at == place.pose.apply(point) and tip.height == place.top() + height
}

// Every other stacked layer is lower, or is as high and comes earlier in the list.
spec fn is_summit(places: [Place?], index: Int, level: Int) -> Bool {
  every other, entry in places {
    if entry is some(place) {
      place.level < level or (place.level == level and other <= index)
    }
  }
}

spec fn hangs_over_summit(tip: Tip, places: [Place?]) -> Bool {
  any index, entry in places {
    entry is some(place)
      and is_summit(places, index, place.level)
      and stands_on(tip, place, origin, Landmark.cloud.height)
  }
}

pub fn Mountain.cloud(self) -> Tip {
  claim hangs_over_summit(result, @places)

  summit = @summit()
  Tip { at: summit.pose.at, height: summit.top() + Landmark.cloud.height }
}

spec fn has_building(layer: Layer, landmark: Landmark) -> Bool {
  any building in layer.buildings { building.landmark == landmark }
}

// Returns none if the landmark is on a loose layer, or isn't in this model.
pub fn Mountain.tip(self, landmark: Landmark) -> Tip? {
  claim if landmark == :cloud { result is some(tip) and hangs_over_summit(tip, @places) }

  // A building's tip is over its own spot on its own layer, wherever that layer has been put.
  claim if landmark != :cloud and result is some(tip) {
    any index, layer in @layers {
      @places[index] is some(place) and any building in layer.buildings {
        building.landmark == landmark and stands_on(tip, place, building.at, landmark.height)
      }
    }
  }

  claim if result is none and any layer in @layers { has_building(layer, landmark) } {
    any index, layer in @layers { has_building(layer, landmark) and @places[index] is none }
  }

  if landmark == :cloud { return @cloud() }

  for index, layer in @layers {
    building = layer.buildings.first_where(it => it.landmark == landmark) else continue
    place = try @places[index]
    return Tip { at: place.pose.apply(building.at), height: place.top() + landmark.height }
  }

  none
}

// A layer as it lies on the model.
pub data Slab { layer: Int, outline: Outline, top: Int }

pub fn Mountain.slabs(self) -> List<Slab> {
  claim every index, entry in @places {
    if entry is some(place) { result.has(@slab(index, place)) }
  }

  claim every slab in result {
    @places[slab.layer] is some(place) and slab == @slab(slab.layer, place)
  }

  var slabs = List<Slab>()
  for index, entry in @places {
    if entry is some(place) { slabs.push(@slab(index, place)) }
  }

  slabs
}

fn Mountain.slab(self, index: Int, place: Place) -> Slab {
  // Sight lines are judged against the same rims and heights as the stacking is.
  claim result.layer == index and result.top == place.top()
  claim result.outline.edges == rim(@layers[index], place)

  Slab { layer: index, outline: @layers[index].outline.posed(place.pose), top: place.top() }
}
