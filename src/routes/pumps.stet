// A grower's pumps.
import server/http { Request, Response, SignedIn }
import server/verbs { Verbs }
import /src/access
import /src/farm { Pump }
import /src/state { database }
import /src/units { Name }

pub fn add_routes(edit router: http.Router<Text>) {
  router.read("GET /pumps", list)

  // allow(mass-assignment): the grower sets every field of a Pump.
  router.write("PUT /pumps/:name", save)
}

fn list(caller: SignedIn<Text>, request: Request) -> Map<Text, Pump> {
  database.read(request, state => access.viewer_for(caller).pumps(state))
}

fn save(caller: SignedIn<Text>, request: Request, name: Name, pump: Pump) -> Response {
  database.write(request, caller, (state, tx) => {
    viewer = access.writer_for(tx)
    state.pumps.put(viewer.key(name), viewer.own(pump))
    http.json_of(200, pump)
  })
}
