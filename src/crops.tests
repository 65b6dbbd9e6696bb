import ./scenes

fn maize() -> Crop { json.decode<Crop>(scenes.maize) }

test "a day's warmth counts only what's between the base and the ceiling" {
  expect maize().warmth(15, 25.1) == 10.05
  expect maize().warmth(-5, 9) == 0
  expect maize().warmth(0, 20) == 5
  expect maize().warmth(20, 45) == 15
}

test "a stage begins once its warmth is reached, and the last never ends" {
  expect maize().stage_at(0).name == "seedling"
  expect maize().stage_at(29.99).name == "seedling"
  expect maize().stage_at(30).name == "leafy"
  expect maize().stage_at(90_000).name == "ripe"
}

test "demand is rounded to the nearest tenth" {
  seedling = maize().stage_at(0)
  expect seedling.demand(5) == 2.5 and seedling.demand(5.1) == 2.6 and seedling.demand(0) == 0
}

test "the refill point is what's left after the allowed depletion" {
  expect maize().stage_at(30).refill_point(100) == 60
  expect maize().stage_at(30).refill_point(0.1) == 0.1
  expect maize().stage_at(1_500).refill_point(100) == 0
}

test "a crop is refused unless its stages start at 0 and rise" {
  (good, bad) = each((`days":0`, `days":1`), (`days":30`, `days":0`), (`days":1500`, `days":20`))
  expect json.try_decode<Crop>(scenes.maize.replace(good, bad)) is none
}

expect json.try_decode<Crop>(`{"base_c":10,"ceiling_c":30,"stages":[]}`) is none
expect json.try_decode<Crop>(scenes.maize.replace(`"base_c":10`, `"base_c":30`)) is none
