// What the service works out from a farm's records.
import json { Json }
import time { Date }
import server/http { Request, Response, SignedIn }
import server/verbs { Verbs }
import /src/access { Viewer }
import /src/advice { Farm }
import /src/farm { Field }
import /src/season { Day, NoAccount, Obstacle, Planting }
import /src/state { State, database }
import /src/units { Name }
import ./dates

pub fn add_routes(edit router: http.Router<Text>) {
  router.read("GET /advice", show_advice)
  router.read("GET /fields/:name/account", show_account)
}

// The caller says what day it is, since the service doesn't know a farm's time zone.
data AsOf is http.Query { date: Date }

fn day_before(date: Date) -> Date { date.plus_days(-1) else dates.earliest }

fn load_planting(state: State, viewer: Viewer, name: Str, field: Field, last: Date) -> Planting {
  Planting {
    field,
    soil: state.soils.get(field.soil) else panic("whatever a field names exists"),
    crop: state.crops.get(field.crop) else panic("whatever a field names exists"),
    rules: state.sensor_rules.get(field.sensor_rules) else panic("whatever a field names exists"),

    // A watering may run on into the day of planting. One that reaches the last day takes up its
    // pump even if nothing is planted yet.
    records: viewer.records(state, name, day_before(min(field.planted_on, last)), last),
  }
}

fn show_advice(caller: SignedIn<Text>, request: Request, as_of: AsOf) -> Response {
  database.read(request, state => {
    viewer = access.viewer_for(caller)
    var plantings = Map<Text, Planting>()
    for name, field in viewer.fields(state) {
      plantings[name] = load_planting(state, viewer, name, field, as_of.date)
    }

    pumps = viewer.pumps(state)
    pump_hours =
      Map.of(pumps.keys(), name => (name, viewer.pump_hours(state, name, as_of.date, dates.latest)))
    farm = Farm {
      pumps,
      pump_hours,
      plantings,
      weather: viewer.weather(state, dates.earliest, dates.latest),
      deleted_waterings: viewer.deleted_waterings(state, day_before(as_of.date), as_of.date),
    }

    http.json_of(200, farm.advise(as_of.date))
  })
}

data AccountReply is Json { days: List<Day> }

// An error in the server's usual form, with the date that it's about.
data Refusal is Json { error: Obstacle, message: Text, date: Date }

fn show_account(caller: SignedIn<Text>, request: Request, name: Name, as_of: AsOf) -> Response {
  database.read(request, state => {
    viewer = access.viewer_for(caller)
    field = viewer.field(state, name)
    weather = viewer.weather(state, field.planted_on, as_of.date)
    planting = load_planting(state, viewer, name, field, as_of.date)
    days = planting.season(weather, as_of.date) catch NoAccount(why) {
      refusal = Refusal { error: why.reason, message: explain(why), date: why.date }
      return http.json(409, json.encode(refusal))
    }

    http.json_of(200, AccountReply { days })
  })
}

fn explain(why: NoAccount) -> Text {
  match why.reason {
    :not_planted => "the field isn't planted until {why.date}"
    :missing_weather => "there's no weather or forecast for {why.date}"
  }
}
