// Saving a field, and the rows that it names.
import json
import tasks
import server/scenarios
import /src/farm { Field }
import /src/main { with_server }
import /src/samples { hectare, well }
import ./helpers { new_grower, save, save_pump, sign_up }

test "a field can name only rows that exist, and keeps its pump from being deleted" with scenarios {
  with_server(() => {
    ann = new_grower("ann")
    expect ann.get("/fields").json_at("north")
      == `{"area_m2":10000,"soil":"loam","crop":"maize","sensor_rules":"standard","pump":"well",`
        + `"efficiency_percent":80,"planted_on":"2027-02-25","moisture_at_planting_percent":24.5}`

    for (part, field) in [
      ("soil", Field { ..hectare, soil: "other" }),
      ("crop", Field { ..hectare, crop: "other" }),
      ("sensor_rules", Field { ..hectare, sensor_rules: "other" }),
    ] {
      expect ann.put("/fields/south", json.encode(field)).text_at("field") == part
    }

    expect sign_up("bo").put("/fields/south", json.encode(hectare)).text_at("field") == "pump"

    expect ann.delete("/pumps/well").status() == 409
    expect ann.delete("/fields/north").status() == 204
    expect ann.delete("/fields/north").status() == 404
    expect ann.delete("/pumps/well").status() == 204
  })
}

test "if a pump is deleted while a field takes it up, only one succeeds" with scenarios {
  with_server(() => {
    ann = new_grower("ann")
    save_pump(ann, "river", well)
    statuses = simulate(only: [], () => tasks.map_index(2, i => {
      if i == 0 { return ann.delete("/pumps/river").status() }
      ann.put("/fields/north", json.encode(Field { ..hectare, pump: "river" })).status()
    }))

    expect statuses == [204, 400] or statuses == [409, 200]
  })
}
