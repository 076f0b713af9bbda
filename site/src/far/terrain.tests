import ../rules/survey { Rim, located }

fn first_mountain(plan: Plan, seed: u32) -> Mountain {
  var rng = random.new(seed)
  for _ in 0..100 {
    if drawn_mountain(plan, 5, edit rng) is some(mountain) { return mountain }
  }

  panic("the plan is too tight")
}

fn every_plan() -> List<Plan> { hill_plans[..] + fell_plans[..] + peak_plans[..] }

test "a hill has 3 loose layers, a fell 4 or 5, and a peak 6" {
  expect Set.of(hill_plans.map(plan => plan.radii.size - 1)) == Set.of([3])
  expect Set.of(fell_plans.map(plan => plan.radii.size - 1)) == Set.of([4, 5])
  expect Set.of(peak_plans.map(plan => plan.radii.size - 1)) == Set.of([6])
}

test "each plan is built as it says, on the pegs, with every yard on its own layer" {
  plan = each(every_plan())
  mountain = first_mountain(plan, 1)
  expect mountain.places.filter_map(place => place?.support) == plan.supports
  expect Landmark.all.all(landmark => mountain.tip(landmark) is not none)
  expect Set.of(mountain.layers.map(layer => layer.name)).size == plan.radii.size
  for index, layer in mountain.layers {
    at = mountain.places[index]?.pose.at else panic("a layer is loose")
    expect at.x % peg_spacing == 0 and at.y % peg_spacing == 0
    rim = Rim(layer, valley_place.pose)
    for door in layer.buildings.map(it => located(it.at, valley_place.pose)) {
      expect rim.holds(door) and rim.distance_to(door) >= F64(yard_radius)
    }
  }
}
