// The stored data, and the rules that every change to it follows.
import time { Date }
import server/private_rows { Private }
import server/saved_state { Tx }
import server/store
import ./access
import ./crops { Crop }
import ./deleted_waterings as deleted { WateringKey }
import ./farm { Field, HoursPerDay, Pump }
import ./records { DayRecords, Watering }
import ./roles
import ./sensors { SensorRules }
import ./soils { Soil }
import ./weather { Weather }

pub data FieldIndexes { pump: store.Index<(Text, Text)> }

pub FieldIndexes is store.Indexes<(Text, Text), Private<Field>> {
  fn add_keys(edit self, key: (Text, Text), stored: Private<Field>) {
    @pump.add((key.0, stored.read_for_index(@pump).pump))
  }
}

// Counts each grower's readings and waterings.
pub data RecordIndexes { readings: store.Index<Text>, waterings: store.Index<Text> }

pub RecordIndexes is store.Indexes<(Text, Text, Date), Private<DayRecords>> {
  fn add_keys(edit self, key: (Text, Text, Date), stored: Private<DayRecords>) {
    day = stored.read_for_index(@readings)
    if day.readings.size > 0 { @readings.add_amount(key.0, day.readings.size) }
    if day.waterings.size > 0 { @waterings.add_amount(key.0, day.waterings.size) }
  }
}

pub type State {
  // The agronomists' tables, by name.
  pub soils: store.Table<Text, Soil> = store.Table(),
  pub crops: store.Table<Text, Crop> = store.Table(),
  pub sensor_rules: store.Table<Text, SensorRules> = store.Table(),

  // The farms. Each key begins with the grower's id.
  pub pumps: store.Table<(Text, Text), Private<Pump>> = store.Table(),
  pub pump_hours: store.Table<(Text, Text, Date), Private<HoursPerDay>> = store.Table(),
  pub fields: store.Table<(Text, Text), Private<Field>, store.InMemory, FieldIndexes> =
    store.Table(),
  pub weather: store.Table<(Text, Date), Private<Weather>> = store.Table(),
  pub records: store.Table<(Text, Text, Date), Private<DayRecords>, store.InMemory, RecordIndexes> =
    store.Table(),
  pub deleted_waterings: store.Table<WateringKey, Private<Watering>> = store.Table(),
}

pub State is store.Tables

pub const database = saved_state.Database<State>.new()

// Deletes a removed member's farm. The library calls it as that member.
pub fn State.remove_member(edit self, edit tx: Tx, _member_id: Str) {
  // A new table won't compile until it's listed here.
  State {
    soils: _,
    crops: _,
    sensor_rules: _,
    pumps: _,
    pump_hours: _,
    fields: _,
    weather: _,
    records: _,
    deleted_waterings: _,
  } = self

  _ = @pumps.remove_range(:under(tx.user_id))
  _ = @pump_hours.remove_range(:under(tx.user_id))
  _ = @fields.remove_range(:under(tx.user_id))
  _ = @weather.remove_range(:under(tx.user_id))
  _ = @records.remove_range(:under(tx.user_id))
  _ = @deleted_waterings.remove_range(:under(tx.user_id))
}

// The first part of the field that names a row which doesn't exist.
pub fn State.unknown_reference(self, grower: Str, field: Field) -> Text? {
  if not @soils.has(field.soil) { return "soil" }
  if not @crops.has(field.crop) { return "crop" }
  if not @sensor_rules.has(field.sensor_rules) { return "sensor_rules" }
  if not @pumps.has((grower, field.pump)) { return "pump" }
  none
}

pub fn State.is_pump_in_use(self, pump: (Text, Text)) -> Bool {
  @fields.count_by(it => it.pump, pump) > 0
}

// Whether a changed row is under the key of the member who changed it, and readable only by them.
fn is_own<T>(tx: Tx, grower: Str, row: Private<T>?) -> Bool {
  grower == tx.user_id and (row is none or row is some(stored) and stored.owner == grower)
}

pub State is saved_state.Stored {
  keeps_members = true

  fn rules(before: State, after: State, edit tx: Tx) {
    // A new table won't compile until it's listed here.
    State {
      soils,
      crops,
      sensor_rules,
      pumps,
      pump_hours,
      fields,
      weather,
      records,
      deleted_waterings,
    } = after

    tables_unchanged = soils.all_changes(before.soils, (_, _, _) => false)
      and crops.all_changes(before.crops, (_, _, _) => false)
      and sensor_rules.all_changes(before.sensor_rules, (_, _, _) => false)
    tx.guard_rule(
      "only agronomists change the tables",
      tables_unchanged or tx.role >= roles.agronomist_rank,
    )

    only_own_farm = pumps.all_changes(before.pumps, (key, _, row) => is_own(tx, key.0, row))
      and pump_hours.all_changes(before.pump_hours, (key, _, row) => is_own(tx, key.0, row))
      and fields.all_changes(before.fields, (key, _, row) => is_own(tx, key.0, row))
      and weather.all_changes(before.weather, (key, _, row) => is_own(tx, key.0, row))
      and records.all_changes(before.records, (key, _, row) => is_own(tx, key.0, row))
      and deleted_waterings.all_changes(
        before.deleted_waterings,
        (key, _, row) => is_own(tx, key.0, row),
      )
    tx.guard_rule("a grower can change only their own farm", only_own_farm)

    references_exist = fields.all_changes(before.fields, (key, _, row) => {
      stored = row else return true
      access.writer_for(tx).read(stored) is some(field)
        and after.unknown_reference(key.0, field) is none
    })

    none_removed = soils.all_changes(before.soils, (_, _, row) => row is not none)
      and crops.all_changes(before.crops, (_, _, row) => row is not none)
      and sensor_rules.all_changes(before.sensor_rules, (_, _, row) => row is not none)
      and pumps.all_changes(
        before.pumps,
        (key, _, row) => row is not none or not after.is_pump_in_use(key),
      )
    tx.guard_rule("whatever a field names exists", references_exist and none_removed)

    no_orphans = records.all_changes(
      before.records,
      (key, _, row) => row is none or fields.has((key.0, key.1)),
    )
      and fields.all_changes(
        before.fields,
        (key, _, row) => row is not none or records.count_under(key) == 0,
      )
    tx.guard_rule("records belong to a field", no_orphans)

    hours_have_pumps = pump_hours.all_changes(
      before.pump_hours,
      (key, _, row) => row is none or pumps.has((key.0, key.1)),
    )
      and pumps.all_changes(
        before.pumps,
        (key, _, row) => row is not none or pump_hours.count_under(key) == 0,
      )
    tx.guard_rule("dated hours belong to a pump", hours_have_pumps)

    // A member who leaves has no pumps left to run.
    pump_time_kept = pumps.count_under(tx.user_id) == 0
      or records.all_changes(before.records, (key, old_row, row) => {
        if row is not none or deleted.may_forget(key.2, tx.now) { return true }
        stored = old_row else return true
        access.writer_for(tx).read(stored) is some(day) and day.waterings.all(watering => {
          deleted_waterings.has(deleted.key(key.0, key.2, key.1, watering.time))
        })
      })

    tx.guard_rule("deleting records gives a pump none of today's time back", pump_time_kept)

    tx.guard_rule(
      "a grower has at most 200 pumps and 200 fields",
      pumps.count_under(tx.user_id) <= 200 and fields.count_under(tx.user_id) <= 200,
      message: "You can have at most 200 pumps and 200 fields.",
    )
    tx.guard_rule(
      "a grower has at most 10,000 days of dated hours",
      pump_hours.count_under(tx.user_id) <= 10_000,
      message: "You can keep at most 10,000 days of dated pump hours. Delete some old ones.",
    )
    tx.guard_rule(
      "a grower has at most 3,660 days of weather",
      weather.count_under(tx.user_id) <= 3_660,
      message: "You can keep at most 3,660 days of weather. Delete some old ones.",
    )
    tx.guard_rule(
      "a grower has records on at most 75,000 field days",
      records.count_under(tx.user_id) <= 75_000,
      message: "You can keep records on at most 75,000 field days. Delete some old ones.",
    )
    tx.guard_rule(
      "a grower has at most 500,000 readings and 500,000 waterings",
      records.sum_by(it => it.readings, tx.user_id) <= 500_000
        and records.sum_by(it => it.waterings, tx.user_id) <= 500_000,
      message: "You can keep at most 500,000 readings and 500,000 waterings. Delete some old ones.",
    )
    tx.guard_rule(
      "a grower has at most 10,000 deleted waterings",
      deleted_waterings.count_under(tx.user_id) <= deleted.max_kept,
      message: "You can delete at most 10,000 waterings from the last few days.",
    )
  }
}
