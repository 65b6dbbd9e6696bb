// A grower's pumps, and their hours on particular dates.
import error
import json { Json }
import time { Date }
import server/http { Request, Response, SignedIn }
import server/verbs { Verbs }
import /src/access
import /src/farm { HoursPerDay, Pump }
import /src/state { database }
import /src/units { Name }
import ./dates { OpenPeriod, Period }
import ./limits

pub fn add_routes(edit router: http.Router<Text>) {
  router.read("GET /pumps", list)
  router.write("DELETE /pumps/:name", delete)

  // allow(mass-assignment): the grower sets every field of a Pump.
  router.write("PUT /pumps/:name", save)

  router.read("GET /pumps/:name/hours", list_hours)
  router.write("DELETE /pumps/:name/hours", delete_hours)
  router.with(limits.batch_options, group => group.write("POST /pumps/:name/hours", add_hours))
}

fn list(caller: SignedIn<Text>, request: Request) -> Map<Text, Pump> {
  database.read(request, state => access.viewer_for(caller).pumps(state))
}

fn save(caller: SignedIn<Text>, request: Request, name: Name, pump: Pump) -> Response {
  database.write(request, caller, (state, tx) => {
    viewer = access.writer_for(tx)
    state.pumps.put(viewer.key(name), viewer.own(pump))
    http.json_of(200, pump)
  })
}

fn delete(caller: SignedIn<Text>, request: Request, name: Name) -> Response {
  database.write(request, caller, (state, tx) => {
    viewer = access.writer_for(tx)
    _ = viewer.pump(state, name)
    if state.is_pump_in_use(viewer.key(name)) {
      fail error.conflict("a field still uses this pump", code: "in_use")
    }

    state.pumps.remove(viewer.key(name))
    _ = state.pump_hours.remove_range(:under(viewer.key(name)))
    http.empty(204)
  })
}

data NewHours { date: Date, hours: HoursPerDay }
type NewDays = List<NewHours> where it.size <= limits.max_batch
data HoursBatch is Json { days: NewDays }

fn add_hours(caller: SignedIn<Text>, request: Request, name: Name, batch: HoursBatch) -> Response {
  database.write(request, caller, (state, tx) => {
    viewer = access.writer_for(tx)
    _ = viewer.pump(state, name)
    for day in batch.days {
      state.pump_hours.put((viewer.grower(), name, day.date), viewer.own(day.hours))
    }

    http.empty(204)
  })
}

fn list_hours(
  caller: SignedIn<Text>,
  request: Request,
  name: Name,
  period: OpenPeriod,
) -> Map<Date, HoursPerDay> {
  database.read(request, state => {
    viewer = access.viewer_for(caller)
    _ = viewer.pump(state, name)
    viewer.pump_hours(state, name, period.from, period.to)
  })
}

fn delete_hours(caller: SignedIn<Text>, request: Request, name: Name, period: Period) -> Response {
  database.write(request, caller, (state, tx) => {
    viewer = access.writer_for(tx)
    _ = viewer.pump(state, name)
    for date, _ in viewer.pump_hours(state, name, period.from, period.to) {
      state.pump_hours.remove((viewer.grower(), name, date))
    }

    http.empty(204)
  })
}
