// A field's readings, rainfall and past watering.
import error
import json { Json }
import time { Date, TimeOfDay }
import server/http { Request, Response, SignedIn }
import server/saved_state { Tx }
import server/verbs { Verbs }
import /src/access
import /src/deleted_waterings
import /src/records { DayRecords, Watering, max_readings_per_day }
import /src/sensors { Reading }
import /src/state { State, database }
import /src/units { Minutes, Name, Points }
import /src/weather { Rain }
import ./dates { OpenPeriod, Period }
import ./limits

pub fn add_routes(edit router: http.Router<Text>) {
  router.with(limits.listing_options, group => group.read("GET /fields/:name/records", list))

  router.with(limits.delete_options, group => {
    group.write("DELETE /fields/:name/records", delete)
    group.write("DELETE /fields/:name/readings", delete_readings)
  })

  router.with(limits.batch_options, group => {
    group.write("POST /fields/:name/readings", add_readings)
    group.write("POST /fields/:name/rainfall", add_rainfall)
    group.write("POST /fields/:name/waterings", add_waterings)
  })
}

fn edit_day(
  edit state: State,
  tx: Tx,
  field: Str,
  date: Date,
  change: fn(edit DayRecords) fails error.Error,
) {
  dates.refuse_future(date, tx.now)
  viewer = access.writer_for(tx)
  var day = viewer.records_on(state, field, date) else DayRecords {}
  change(edit day)
  state.records.put((viewer.grower(), field, date), viewer.own(day))
}

// JSON takes six bytes for a control character, which could make a farm's reports too large to
// send. The names that come in a path can't have one either.
type SensorName = Name where it.bytes.all(byte => byte >= ' '), "must not have control characters"

data NewReading { date: Date, time: TimeOfDay, sensor: SensorName, moisture_percent: Points }
type NewReadings = List<NewReading> where it.size <= limits.max_batch
data ReadingBatch is Json { readings: NewReadings }

fn add_readings(
  caller: SignedIn<Text>,
  request: Request,
  name: Name,
  batch: ReadingBatch,
) -> Response {
  database.write(request, caller, (state, tx) => {
    _ = access.writer_for(tx).field(state, name)
    for date, sent in batch.readings.group_by(it => it.date) {
      readings = sent.map(it => {
        Reading { sensor: it.sensor, time: it.time, moisture_percent: it.moisture_percent }
      })

      edit_day(edit state, tx, name, date, day => {
        day.add_readings(readings) catch _ {
          fail error.conflict("a field can have at most {max_readings_per_day} readings a day")
        }
      })
    }

    http.empty(204)
  })
}

data NewRainfall { date: Date, rain_mm: Rain }
type NewRainfalls = List<NewRainfall> where it.size <= limits.max_batch
data RainfallBatch is Json { rainfall: NewRainfalls }

fn add_rainfall(
  caller: SignedIn<Text>,
  request: Request,
  name: Name,
  batch: RainfallBatch,
) -> Response {
  database.write(request, caller, (state, tx) => {
    _ = access.writer_for(tx).field(state, name)
    for date, rain in Map.of(batch.rainfall, it => (it.date, it.rain_mm)) {
      edit_day(edit state, tx, name, date, day => day.rain_mm = rain)
    }

    http.empty(204)
  })
}

data NewWatering { date: Date, time: TimeOfDay, minutes: Minutes }
type NewWaterings = List<NewWatering> where it.size <= limits.max_batch
data WateringBatch is Json { waterings: NewWaterings }

fn add_waterings(
  caller: SignedIn<Text>,
  request: Request,
  name: Name,
  batch: WateringBatch,
) -> Response {
  database.write(request, caller, (state, tx) => {
    viewer = access.writer_for(tx)
    pump = viewer.field(state, name).pump
    liters_per_minute = viewer.pump(state, pump).liters_per_minute
    for date, sent in batch.waterings.group_by(it => it.date) {
      waterings =
        sent.map(it => Watering { time: it.time, minutes: it.minutes, pump, liters_per_minute })
      edit_day(edit state, tx, name, date, day => {
        day.add_waterings(waterings) catch _ {
          fail error.bad_request("a day's waterings add up to more than 24 hours")
        }
      })

      for watering in sent {
        key = deleted_waterings.key(viewer.grower(), date, name, watering.time)
        if state.deleted_waterings.has(key) { state.deleted_waterings.remove(key) }
      }
    }

    http.empty(204)
  })
}

// The reply may be large, so it's written inside the read, where other requests get their turns.
fn list(caller: SignedIn<Text>, request: Request, name: Name, period: OpenPeriod) -> Response {
  database.read(request, state => {
    viewer = access.viewer_for(caller)
    _ = viewer.field(state, name)
    var days = viewer.records(state, name, period.from, period.to)
    days.retain((_, day) => not day.is_empty())  // A withdrawn watering can leave an empty row.
    http.json_of(200, days)
  })
}

fn delete(caller: SignedIn<Text>, request: Request, name: Name, period: Period) -> Response {
  database.write(request, caller, (state, tx) => {
    viewer = access.writer_for(tx)
    _ = viewer.field(state, name)
    deleted_waterings.set_aside(edit state, tx, name, period.from, period.to)
    days = record_keys(state, viewer.grower(), name, period.from, period.to)
    for key in days { state.records.remove(key) }

    http.empty(204)
  })
}

// An empty `sensor=` is refused, so that it isn't taken to mean every sensor. It needn't be a
// SensorName, since older readings may have been saved under any Name. deletes.stet lists these
// parameters again, so change the two together.
data ReadingsToDelete { from: Date, to: Date, sensor: Name? }
ReadingsToDelete is http.Query { null_is_none = false }

fn delete_readings(
  caller: SignedIn<Text>,
  request: Request,
  name: Name,
  chosen: ReadingsToDelete,
) -> Response {
  database.write(request, caller, (state, tx) => {
    viewer = access.writer_for(tx)
    _ = viewer.field(state, name)
    for key in record_keys(state, viewer.grower(), name, chosen.from, chosen.to) {
      var day = viewer.records_on(state, name, key.2) else panic("a listed key has a row")
      count_before = day.readings.size
      day.remove_readings(chosen.sensor)
      if day.is_empty() {
        state.records.remove(key)
      } else if day.readings.size < count_before {
        state.records.put(key, viewer.own(day))
      }
    }

    http.empty(204)
  })
}

fn record_keys(
  state: State,
  grower: Str,
  field: Str,
  first: Date,
  last: Date,
) -> List<(Text, Text, Date)> {
  state.records.all().from((grower, field, first)).through((grower, field, last)).keys()
}
