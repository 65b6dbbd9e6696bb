// A farm's measured weather and its forecast.
import json { Json }
import time
import server/http { Request, Response, SignedIn }
import server/verbs { Verbs }
import /src/access
import /src/crops { Et0 }
import /src/state { database }
import /src/units { Celsius }
import /src/weather { Rain, Source, Weather }
import ./dates { OpenPeriod, Period }
import ./limits

pub fn add_routes(edit router: http.Router<Text>) {
  router.read("GET /weather", list)
  router.write("DELETE /weather", delete)
  router.with(limits.batch_options, group => {
    group.write("POST /weather", add_measured)
    group.write("POST /forecast", add_forecast)
  })
}

data NewDay { date: time.Date, low_c: Celsius, high_c: Celsius, et0_mm: Et0, rain_mm: Rain }
  where low_c <= high_c, "must not have a low_c above its high_c"

type NewDays = List<NewDay> where it.size <= limits.max_batch
data Report is Json { days: NewDays }

fn add_measured(caller: SignedIn<Text>, request: Request, report: Report) -> Response {
  add(caller, request, report, :measured)
}

fn add_forecast(caller: SignedIn<Text>, request: Request, report: Report) -> Response {
  add(caller, request, report, :forecast)
}

fn add(caller: SignedIn<Text>, request: Request, report: Report, source: Source) -> Response {
  database.write(request, caller, (state, tx) => {
    viewer = access.writer_for(tx)
    for NewDay { date, low_c, high_c, et0_mm, rain_mm } in report.days {
      if source is :measured { dates.refuse_future(date, tx.now) }
      day = Weather { source, low_c, high_c, et0_mm, rain_mm }
      if day.replaces(viewer.weather_on(state, date)) {
        state.weather.put((viewer.grower(), date), viewer.own(day))
      }
    }

    http.empty(204)
  })
}

fn list(caller: SignedIn<Text>, request: Request, period: OpenPeriod) -> Map<time.Date, Weather> {
  database.read(request, state => access.viewer_for(caller).weather(state, period.from, period.to))
}

fn delete(caller: SignedIn<Text>, request: Request, period: Period) -> Response {
  database.write(request, caller, (state, tx) => {
    grower = access.writer_for(tx).grower()
    keys = state.weather.all().from((grower, period.from)).through((grower, period.to)).keys()
    for key in keys { state.weather.remove(key) }

    http.empty(204)
  })
}
