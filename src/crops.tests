import ./samples { maize }

test "a day's warmth counts only what's between the base and the ceiling" {
  expect maize.warmth(15, 25.1) == 10.05
  expect maize.warmth(-5, 9) == 0
  expect maize.warmth(0, 20) == 5
  expect maize.warmth(20, 45) == 15
}

test "a stage begins once its warmth is reached, and the last never ends" {
  expect maize.stage_at(0).name == "seedling"
  expect maize.stage_at(29.99).name == "seedling"
  expect maize.stage_at(30).name == "leafy"
  expect maize.stage_at(90_000).name == "ripe"
}

test "demand is rounded to the nearest tenth" {
  seedling = maize.stage_at(0)
  expect seedling.demand(5) == 2.5 and seedling.demand(5.1) == 2.6 and seedling.demand(0) == 0
}

test "the refill point is what's left after the allowed depletion" {
  expect maize.stage_at(30).refill_point(100) == 60
  expect maize.stage_at(30).refill_point(0.1) == 0.1
  expect maize.stage_at(1_500).refill_point(100) == 0
}

// Whether a crop is read whose ceiling is 30 degrees, and whose stages start at these degree days.
fn is_accepted(starts: [Int], base_c: Int = 10) -> Bool {
  stages = starts.map(start => {
    json.object()
      .put("name", "any")
      .put("from_degree_days", start)
      .put("water_use_factor", 1)
      .put("root_depth_mm", 500)
      .put("allowed_depletion_percent", 40)
      .finish()
  })

  sent = json.object().put("base_c", base_c).put("ceiling_c", 30).raw_list("stages", stages)
  json.try_decode<Crop>(sent.finish()) is not none
}

test "a crop is refused unless its stages start at 0 and rise" {
  expect is_accepted([0, 30, 1_500])
  expect not is_accepted([1, 30, 1_500])
  expect not is_accepted([0, 0, 1_500])
  expect not is_accepted([0, 30, 20])
}

expect not is_accepted([])
expect not is_accepted([0, 30, 1_500], base_c: 30)
