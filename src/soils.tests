const loam = Soil { field_capacity_percent: 30, wilting_point_percent: 10 }

expect loam.capacity(500) == 100
expect loam.root_zone(500, 22.5) == RootZone { water: 62.5, capacity: 100 }
expect loam.root_zone(333, 10.2).water == 0.6
expect loam.root_zone(500, 45).water == 100
expect loam.root_zone(500, 4).water == 0
expect loam.water_reached(250, 1_000, 12) == 15 and loam.water_reached(250, 1_000, 45) == 150
expect loam.water_reached(1_000, 250, 12) == 0
expect loam.mean_moisture([20, 29]) == 24.5 and loam.mean_moisture([]) is none
expect loam.mean_moisture([20, 31]) == 25 and loam.mean_moisture([4, 22, 60]) == 20.7

test "any soil is full at field capacity and empty at its wilting point" (
  soil: Soil,
  root_depth: RootDepth,
) {
  expect soil.root_zone(root_depth, soil.field_capacity_percent).water == soil.capacity(root_depth)
  expect soil.root_zone(root_depth, soil.wilting_point_percent).water == 0
}
