// Who may see what. A farm is its grower's alone, and handlers look inside its rows only through
// a Viewer.
import error
import time { Date }
import server/http
import server/private_rows { Private, Reader }
import server/saved_state { Tx }
import ./farm { Field, HoursPerDay, Pump }
import ./records { DayRecords, Watering }
import ./state { State }
import ./weather { Weather }

// Who is asking. The field is private, so that handlers can't test a role or read a row themselves.
pub check Viewer { reader: Reader }

pub fn viewer_for(caller: http.SignedIn<Text>) -> Viewer {
  claim result.reader.owner == caller.id

  Viewer { reader: private_rows.read_as(caller.id) }
}

// Who a change is for, which a handler can't set. Use this inside a change, so that a proof of the
// rules knows it too.
pub fn writer_for(tx: Tx) -> Viewer {
  claim result.reader.owner == tx.user_id

  Viewer { reader: private_rows.read_as(tx.user_id) }
}

pub fn Viewer.grower(self) -> Str { @reader.owner }

// The key of the viewer's pump or field.
pub fn Viewer.key(self, name: Str) -> (Text, Text) { (@grower(), name) }

// Wraps a row to be saved, so that only the viewer can read it.
pub fn Viewer.own<T>(self, take row: T) -> Private<T> { Private(@grower(), row) }

// Returns none if the row is someone else's.
pub fn Viewer.read<T: Copy>(self, stored: Private<T>) -> T? { stored.read(@reader) }

fn Viewer.open<T: Copy>(self, stored: Private<T>) -> T {
  @read(stored) else panic("a row under a grower's key is that grower's")
}

pub fn Viewer.pumps(self, state: State) -> Map<Text, Pump> {
  Map.of(state.pumps.all().under(@grower()).to_list(), ((key, stored)) => (key.1, @open(stored)))
}

pub fn Viewer.fields(self, state: State) -> Map<Text, Field> {
  Map.of(state.fields.all().under(@grower()).to_list(), ((key, stored)) => (key.1, @open(stored)))
}

// Fails with 404 unless the viewer has such a pump.
pub fn Viewer.pump(self, state: State, name: Str) -> Pump {
  @open(error.found(state.pumps.get(@key(name))))
}

pub fn Viewer.pump_hours(
  self,
  state: State,
  pump: Str,
  first: Date,
  last: Date,
) -> Map<Date, HoursPerDay> {
  rows = state.pump_hours.all().from((@grower(), pump, first)).through((@grower(), pump, last))
  Map.of(rows.to_list(), ((key, stored)) => (key.2, @open(stored)))
}

// Fails with 404 unless the viewer has such a field.
pub fn Viewer.field(self, state: State, name: Str) -> Field {
  @open(error.found(state.fields.get(@key(name))))
}

pub fn Viewer.weather_on(self, state: State, date: Date) -> Weather? {
  @open(try state.weather.get((@grower(), date)))
}

pub fn Viewer.weather(self, state: State, first: Date, last: Date) -> Map<Date, Weather> {
  rows = state.weather.all().from((@grower(), first)).through((@grower(), last))
  Map.of(rows.to_list(), ((key, stored)) => (key.1, @open(stored)))
}

pub fn Viewer.records_on(self, state: State, field: Str, date: Date) -> DayRecords? {
  @open(try state.records.get((@grower(), field, date)))
}

pub fn Viewer.records(
  self,
  state: State,
  field: Str,
  first: Date,
  last: Date,
) -> Map<Date, DayRecords> {
  rows = state.records.all().from((@grower(), field, first)).through((@grower(), field, last))
  Map.of(rows.to_list(), ((key, stored)) => (key.2, @open(stored)))
}

// Up to `limit` of a field's waterings, the latest first, each with its date.
pub fn Viewer.latest_waterings(
  self,
  state: State,
  field: Str,
  first: Date,
  last: Date,
  limit: Size,
) -> List<(Date, Watering)> {
  rows = state.records.all().from((@grower(), field, first)).through((@grower(), field, last))
  var found = List<(Date, Watering)>()
  for row in rows.reversed() {
    waterings = @open(row.value()).waterings
    for watering in waterings.reversed() {
      if found.size == limit { return found }
      found.push((row.key().2, watering))
    }
  }

  found
}

pub fn Viewer.deleted_waterings(
  self,
  state: State,
  first: Date,
  last: Date,
) -> Map<Date, List<Watering>> {
  var found = Map<Date, List<Watering>>()
  for row in state.deleted_waterings.all().from((@grower(), first)).through((@grower(), last)) {
    found.get_or_insert(row.key().1, []).push(@open(row.value()))
  }

  found
}
