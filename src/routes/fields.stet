// A grower's fields.
import error
import server/http { Request, Response, SignedIn }
import server/verbs { Verbs }
import /src/access
import /src/deleted_waterings
import /src/farm { Field }
import /src/state { database }
import /src/units { Name }
import ./dates
import ./limits

pub fn add_routes(edit router: http.Router<Text>) {
  router.read("GET /fields", list)
  router.with(limits.delete_options, group => group.write("DELETE /fields/:name", delete))

  // allow(mass-assignment): the grower sets every part of a Field.
  router.write("PUT /fields/:name", save)
}

fn list(caller: SignedIn<Text>, request: Request) -> Map<Text, Field> {
  database.read(request, state => access.viewer_for(caller).fields(state))
}

fn save(caller: SignedIn<Text>, request: Request, name: Name, field: Field) -> Response {
  database.write(request, caller, (state, tx) => {
    viewer = access.writer_for(tx)
    if state.unknown_reference(viewer.grower(), field) is some(reference) {
      fail error.with_field(error.bad_request("there is none by that name"), reference)
    }

    state.fields.put(viewer.key(name), viewer.own(field))
    http.json_of(200, field)
  })
}

fn delete(caller: SignedIn<Text>, request: Request, name: Name) -> Response {
  database.write(request, caller, (state, tx) => {
    viewer = access.writer_for(tx)
    _ = viewer.field(state, name)
    deleted_waterings.set_aside(edit state, tx, name, dates.earliest, dates.latest)
    state.fields.remove(viewer.key(name))
    _ = state.records.remove_range(:under(viewer.key(name)))
    http.empty(204)
  })
}
