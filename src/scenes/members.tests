// Roles, signing in and leaving.
import server/scenarios { anonymous, day, wait }
import /src/main { with_server }
import ./helpers { log_in, new_grower, send_watering, sign_up, today }

// The tables' rows are written out, to test their form in JSON.
const loam: Str = `{"field_capacity_percent":30.0,"wilting_point_percent":10.0}`
const too_narrow: Str = `{"field_capacity_percent":10.9,"wilting_point_percent":10.0}`

const maize: Text = `{"base_c":10,"ceiling_c":30,"stages":[`
  + `{"name":"seedling","from_degree_days":0,"water_use_factor":0.5,`
  + `"root_depth_mm":250,"allowed_depletion_percent":50},`
  + `{"name":"leafy","from_degree_days":30,"water_use_factor":1.2,`
  + `"root_depth_mm":500,"allowed_depletion_percent":40}]}`

const standard_rules: Text = `{"min_percent":2,"max_percent":60,"stuck_readings":3,`
  + `"stuck_within_percent":0.1,"max_jump_percent":5,"correction_percent":50}`

test "a member can change the tables only while they're an agronomist" with scenarios {
  with_server(() => {
    id = anonymous().post("/join", "name=ida&password=ida+password", :form).text_at("id")
    (ida, admin) = (log_in("ida"), log_in("admin"))
    expect ida.put("/soils/loam", loam).status() == 403
    expect ida.put("/members/{id}/role", `{"role":"agronomist"}`).status() == 403

    expect admin.put("/members/{id}/role", `{"role":"agronomist"}`).status() == 204
    expect ida.put("/soils/loam", loam).status() == 200
    expect ida.put("/soils/loam", too_narrow).status() == 400
    expect ida.put("/crops/maize", maize).status() == 200
    expect ida.get("/crops").text_at("maize.stages.1.name") == "leafy"
    expect ida.put("/sensor-rules/standard", standard_rules).status() == 200
    expect ida.get("/sensor-rules").int_at("standard.stuck_readings") == 3
    expect sign_up("ann").get("/soils").json_at("loam") == loam

    expect admin.put("/members/{id}/role", `{"role":"grower"}`).status() == 204
    expect ida.put("/soils/loam", loam).status() == 403
  })
}

test "a wrong password is refused, and logging out ends just that session" with scenarios {
  with_server(() => {
    first = new_grower("ann")
    expect anonymous().post("/login", "name=ann&password=wrong+password", :form).status() == 401

    second = log_in("ann")
    expect first.post("/logout", "").status() == 204
    expect first.get("/fields").status() == 401
    expect second.get("/fields").text_at("north.soil") == "loam"
  })
}

test "a member can leave on a day that they've watered" with scenarios {
  with_server(() => {
    ann = new_grower("ann")
    send_watering(ann, today, "01:00", 500)
    expect ann.delete("/me").status() == 204
  })
}

test "an old session needs the password to delete the account" with scenarios {
  with_server(() => {
    ann = sign_up("ann")
    wait(day)
    expect ann.delete("/me").status() == 403
    expect ann.call("DELETE", "/me", `{"password":"ann password"}`).status() == 204
  })
}
