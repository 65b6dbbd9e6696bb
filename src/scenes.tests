// What the tests that run the whole server share.
import time
import server/scenarios { TestClient, anonymous, as_user }

pub fn sign_up(name: Str) -> TestClient {
  as_user(name).with_login(anonymous().post("/join", "name={name}&password={name}+password", :form))
}

pub fn log_in(name: Str) -> TestClient {
  as_user(name)
    .with_login(anonymous().post("/login", "name={name}&password={name}+password", :form))
}

pub const well: Str = `{"liters_per_minute":1000,"hours_per_day":10.0,"water_early":false}`
pub const loam: Str = `{"field_capacity_percent":30.0,"wilting_point_percent":10.0}`

pub const maize: Text = `{"base_c":10,"ceiling_c":30,"stages":[`
  + `{"name":"seedling","from_degree_days":0,"water_use_factor":0.5,`
  + `"root_depth_mm":250,"allowed_depletion_percent":50},`
  + `{"name":"leafy","from_degree_days":30,"water_use_factor":1.2,`
  + `"root_depth_mm":500,"allowed_depletion_percent":40},`
  + `{"name":"ripe","from_degree_days":1500,"water_use_factor":0.3,`
  + `"root_depth_mm":500,"allowed_depletion_percent":100}]}`

pub const grass: Text =
  `{"base_c":10,"ceiling_c":30,"stages":[{"name":"grown","from_degree_days":0,`
    + `"water_use_factor":1,"root_depth_mm":500,"allowed_depletion_percent":40}]}`

pub const standard_rules: Text = `{"min_percent":2,"max_percent":60,"stuck_readings":3,`
  + `"stuck_within_percent":0.1,"max_jump_percent":5,"correction_percent":50}`

// One hectare of maize. Its pump puts on 0.08 mm a minute.
pub const hectare: Text = `{"area_m2":10000,"soil":"loam","crop":"maize","sensor_rules":"standard",`
  + `"pump":"well","efficiency_percent":80,"planted_on":"2027-02-25",`
  + `"moisture_at_planting_percent":24.5}`

// Signs up a grower with a pump named "well" and a field named "north".
pub fn new_grower(name: Str) -> TestClient {
  (admin, grower) = (log_in("admin"), sign_up(name))
  expect admin.put("/soils/loam", loam).status() == 200
  expect admin.put("/crops/maize", maize).status() == 200
  expect admin.put("/sensor-rules/standard", standard_rules).status() == 200
  expect grower.put("/pumps/well", well).status() == 200
  expect grower.put("/fields/north", hectare).status() == 200
  grower
}

// A report in which each day adds 10 degree days, and has an ET0 of 5 mm.
pub fn warm_days(first: Str, count: Int, rain_mm: Int = 0) -> Text {
  start = time.Date.read(first) else panic("that's a date")
  days = List.filled_by(count, i => {
    date = start.plus_days(i) else panic("that's a date")
    `{"date":"` + "{date}" + `","low_c":15,"high_c":25,"et0_mm":5,"rain_mm":` + "{rain_mm}}"
  })

  `{"days":[` + days.join(",") + "]}"
}
