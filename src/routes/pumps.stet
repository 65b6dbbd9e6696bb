// A grower's pumps.
import error
import server/http { Request, Response, SignedIn }
import server/verbs { Verbs }
import /src/access
import /src/farm { Pump }
import /src/state { database }
import /src/units { Name }

pub fn add_routes(edit router: http.Router<Text>) {
  router.read("GET /pumps", list)
  router.write("DELETE /pumps/:name", delete)

  // allow(mass-assignment): the grower sets every field of a Pump.
  router.write("PUT /pumps/:name", save)
}

fn list(caller: SignedIn<Text>, request: Request) -> Map<Text, Pump> {
  database.read(request, state => access.viewer_for(caller).pumps(state))
}

fn save(caller: SignedIn<Text>, request: Request, name: Name, pump: Pump) -> Response {
  database.write(request, caller, (state, tx) => {
    viewer = access.writer_for(tx)
    state.pumps.put(viewer.key(name), viewer.own(pump))
    http.json_of(200, pump)
  })
}

fn delete(caller: SignedIn<Text>, request: Request, name: Name) -> Response {
  database.write(request, caller, (state, tx) => {
    viewer = access.writer_for(tx)
    _ = viewer.pump(state, name)
    if state.is_pump_in_use(viewer.key(name)) {
      fail error.conflict("a field still uses this pump", code: "in_use")
    }

    state.pumps.remove(viewer.key(name))
    http.empty(204)
  })
}
