// Cuts a far mountain's layers, stacks them into its answer, and puts up its buildings.
//
// Draws are made with `below`, `float`, `sample` and `shuffle` alone, since only those are promised
// to give the same numbers in every release of Stet.
import math { tau }
import random { Rng }
import ../rules/grid { Point, Pose, origin, side, squared_distance }
import ../rules/layer { Building, Landmark, Layer, yard_radius }
import ../rules/mountain { Mountain, Place, valley, valley_place }
import ../rules/moves { peg_spacing }
import ../rules/outline { Outline }
import ./ranges { FarSize }
import ./words

// The build of a mountain. Each layer, from the valley floor on, has a rough radius and a support.
pub data Plan { radii: List<Int>, supports: List<Int> }

const hill_plans = [
  Plan { radii: [530, 360, 220, 105], supports: [0, 0, 1, 2] },
  Plan { radii: [540, 375, 245, 120], supports: [0, 0, 1, 2] },
  Plan { radii: [550, 400, 170, 120], supports: [0, 0, 1, 1] },
  Plan { radii: [560, 285, 190, 135], supports: [0, 0, 0, 1] },
]

const fell_plans = [
  Plan { radii: [590, 440, 300, 190, 90], supports: [0, 0, 1, 2, 3] },
  Plan { radii: [575, 440, 195, 135, 90], supports: [0, 0, 1, 1, 2] },
  Plan { radii: [610, 295, 215, 160, 95], supports: [0, 0, 0, 1, 2] },
  Plan { radii: [660, 520, 390, 275, 170, 80], supports: [0, 0, 1, 2, 3, 4] },
  Plan { radii: [620, 295, 215, 170, 105, 75], supports: [0, 0, 0, 1, 2, 3] },
  Plan { radii: [645, 505, 370, 165, 112, 72], supports: [0, 0, 1, 2, 2, 3] },
]

const peak_plans = [
  Plan { radii: [690, 535, 255, 180, 155, 85, 68], supports: [0, 0, 1, 1, 2, 3, 4] },
  Plan { radii: [720, 580, 450, 220, 140, 120, 62], supports: [0, 0, 1, 2, 2, 3, 5] },
  Plan { radii: [720, 370, 250, 220, 150, 125, 70], supports: [0, 0, 1, 0, 2, 3, 4] },
  Plan { radii: [720, 580, 455, 340, 150, 105, 68], supports: [0, 0, 1, 2, 3, 3, 4] },
  Plan { radii: [740, 600, 470, 355, 250, 155, 72], supports: [0, 0, 1, 2, 3, 4, 5] },
]

pub fn drawn_plan(size: FarSize, edit rng: Rng) -> Plan {
  match size {
    :hill => hill_plans[rng.below(hill_plans.size)]
    :fell => fell_plans[rng.below(fell_plans.size)]
    :peak => peak_plans[rng.below(peak_plans.size)]
  }
}

// A rim is a circle with a few waves round it. Each has a count of crests, and a greatest height.
const waves = [(2.0, 0.17), (3.0, 0.14), (4.0, 0.08), (5.0, 0.04)]

// As on the eight, the valley floor is rounder than what's on it.
const valley_roughness = 0.5

fn drawn_outline(radius: Int, roughness: F64, edit rng: Rng) -> Outline {
  var shares = List.filled(12, 0.96 + 0.08 * rng.float())
  for (crests, greatest) in waves {
    (height, phase) = (roughness * greatest * (0.3 + 0.7 * rng.float()), tau * rng.float())
    for i in 0..shares.size {
      shares[i] += height * (phase + tau * crests * F64(i) / F64(shares.size)).sin()
    }
  }

  Outline.smooth(shares.map(share => (share * F64(radius)).round().to_int_clamped()))
}

// A point whose coordinates are each within `range` of zero.
fn drawn_point(range: Int, edit rng: Rng) -> Point {
  Point(rng.below(2 * range + 1) - range, rng.below(2 * range + 1) - range)
}

// A search gives up after this many draws.
const patience = 200

// Sets a loose layer on a random peg of its support.
fn with_layer(plan: Plan, mountain: Mountain, index: Int, edit rng: Rng) -> Mountain? {
  support = plan.supports[index]
  beneath = try mountain.places[support]
  pegs = 2 + (plan.radii[support] - plan.radii[index]) / peg_spacing
  for _ in 0..patience {
    at = beneath.pose.at.plus(drawn_point(pegs, edit rng).times(peg_spacing))
    place = Place { support, level: beneath.level + 1, pose: Pose { at, turn: rng.below(6) } }
    if moves.moved(mountain, index, place) is some(after) { return after }
  }

  none
}

// A building keeps this far from its layer's rim, from its pivot, where the cloud may hang, and
// from every other building.
const rim_gap = yard_radius + 4
const pivot_gap = 60
const building_gap = 130

fn are_farther_than(gap: Int, a: Point, b: Point) -> Bool { squared_distance(a, b) > gap * gap }

// Puts up a building on an open ledge. The valley floor gets the first, and no layer more than two.
fn with_building(plan: Plan, mountain: Mountain, landmark: Landmark, edit rng: Rng) -> Mountain? {
  others = Landmark.all.filter(it => it != :cloud).filter_map(it => mountain.tip(it)?.at)
  for _ in 0..patience {
    index = if others.is_empty() { valley } else { rng.below(mountain.layers.size - 1) }
    (layer, at) = (mountain.layers[index], drawn_point(plan.radii[index] * 5 / 4, edit rng))
    ground = (try mountain.places[index]).pose.apply(at)
    is_spacious = layer.buildings.size < 2
      and are_farther_than(pivot_gap, at, origin)
      and others.all(other => are_farther_than(building_gap, ground, other))
      and layer.outline.encloses(at, rim_gap)
    if not is_spacious { continue }

    var layers = mountain.layers.map(it => it)
    layers[index].buildings.push(Building { landmark, at })
    if Mountain(layers).arranged(copy mountain.places) is some(after) { return after }
  }

  none
}

fn area(layer: Layer) -> Int {
  layer.outline.edges.sum(edge => side(origin, edge.from, edge.to))
}

// A whole mountain that's built to this plan, or none if the draws were unlucky.
pub fn drawn_mountain(plan: Plan, building_count: Int, edit rng: Rng) -> Mountain? {
  var layers = List<Layer>()
  for index, radius in plan.radii {
    name = words.layer_name(index, plan.radii.size, edit rng)
    outline = drawn_outline(radius, if index == valley { valley_roughness } else { 1.0 }, edit rng)
    layers.push(Layer { name, outline })
    if index > 0 and area(layers[index]) >= area(layers[index - 1]) { return none }
  }

  var mountain = Mountain(layers)
  for index in 1..plan.radii.size { mountain = try with_layer(plan, mountain, index, edit rng) }
  for landmark in rng.sample(Landmark.all.filter(it => it != :cloud), building_count) {
    mountain = try with_building(plan, mountain, landmark, edit rng)
  }

  mountain
}
