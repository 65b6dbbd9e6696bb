// The agronomists' tables, which every member may read. A row can be replaced but not removed, so
// a field never names one that's gone.
import server/http { Request, Response, SignedIn }
import server/verbs { Verbs }
import /src/crops { Crop }
import /src/roles { Agronomist }
import /src/sensors { SensorRules }
import /src/soils { Soil }
import /src/state { database }
import /src/units { Name }

pub fn add_routes(edit router: http.Router<Text>) {
  router.read("GET /soils", list_soils)
  router.read("GET /crops", list_crops)
  router.read("GET /sensor-rules", list_sensor_rules)

  // allow(mass-assignment): the agronomist sets every field of a Soil.
  router.write("PUT /soils/:name", save_soil)

  // allow(mass-assignment): the agronomist sets every field of a Crop.
  router.write("PUT /crops/:name", save_crop)

  // allow(mass-assignment): the agronomist sets every field of the rules.
  router.write("PUT /sensor-rules/:name", save_sensor_rules)
}

fn list_soils(_: SignedIn<Text>, request: Request) -> Map<Text, Soil> {
  database.read(request, state => Map.of_pairs(state.soils.all().to_list()))
}

fn save_soil(by: Agronomist, request: Request, name: Name, soil: Soil) -> Response {
  database.write(request, by.caller, (state, _) => {
    state.soils.put(name, soil)
    http.json_of(200, soil)
  })
}

fn list_crops(_: SignedIn<Text>, request: Request) -> Map<Text, Crop> {
  database.read(request, state => Map.of_pairs(state.crops.all().to_list()))
}

fn save_crop(by: Agronomist, request: Request, name: Name, crop: Crop) -> Response {
  database.write(request, by.caller, (state, _) => {
    state.crops.put(name, crop)
    http.json_of(200, crop)
  })
}

fn list_sensor_rules(_: SignedIn<Text>, request: Request) -> Map<Text, SensorRules> {
  database.read(request, state => Map.of_pairs(state.sensor_rules.all().to_list()))
}

fn save_sensor_rules(by: Agronomist, request: Request, name: Name, rules: SensorRules) -> Response {
  database.write(request, by.caller, (state, _) => {
    state.sensor_rules.put(name, rules)
    http.json_of(200, rules)
  })
}
