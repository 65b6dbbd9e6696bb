// What the tests that run the whole server share.
import server/scenarios { TestClient, anonymous, as_user }

pub fn sign_up(name: Str) -> TestClient {
  as_user(name).with_login(anonymous().post("/join", "name={name}&password={name}+password", :form))
}

pub fn log_in(name: Str) -> TestClient {
  as_user(name)
    .with_login(anonymous().post("/login", "name={name}&password={name}+password", :form))
}

pub const well: Str = `{"liters_per_minute":1000,"hours_per_day":10.0}`
pub const loam: Str = `{"field_capacity_percent":30.0,"wilting_point_percent":10.0}`
