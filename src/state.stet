// The stored data, and the rules that every change to it follows.
part rules

import time { Date }
import server/private_rows { Private }
import server/saved_state { Tx }
import server/store
import ./access
import ./crops { Crop }
import ./deleted_waterings as deleted { WateringKey }
import ./farm { Field, HoursPerDay, Pump }
import ./quotas
import ./records { DayRecords, Watering }
import ./roles
import ./sensors { SensorRules }
import ./soils { Soil }
import ./weather { Weather }

pub data FieldIndexes { pump: store.Index<(Text, Text)> }

pub FieldIndexes is store.Indexes<(Text, Text), Private<Field>> {
  fn add_keys(edit self, key: (Text, Text), stored: Private<Field>) {
    @pump.add((key.0, stored.read_for_index(@pump).pump))
  }
}

// Counts each grower's readings and waterings.
pub data RecordIndexes { readings: store.Index<Text>, waterings: store.Index<Text> }

pub RecordIndexes is store.Indexes<(Text, Text, Date), Private<DayRecords>> {
  fn add_keys(edit self, key: (Text, Text, Date), stored: Private<DayRecords>) {
    day = stored.read_for_index(@readings)
    if day.readings.size > 0 { @readings.add_amount(key.0, day.readings.size) }
    if day.waterings.size > 0 { @waterings.add_amount(key.0, day.waterings.size) }
  }
}

pub type State {
  // The agronomists' tables, by name.
  pub soils: store.Table<Text, Soil> = store.Table(),
  pub crops: store.Table<Text, Crop> = store.Table(),
  pub sensor_rules: store.Table<Text, SensorRules> = store.Table(),

  // The farms. Each key begins with the grower's id.
  pub pumps: store.Table<(Text, Text), Private<Pump>> = store.Table(),
  pub pump_hours: store.Table<(Text, Text, Date), Private<HoursPerDay>> = store.Table(),
  pub fields: store.Table<(Text, Text), Private<Field>, store.InMemory, FieldIndexes> =
    store.Table(),
  pub weather: store.Table<(Text, Date), Private<Weather>> = store.Table(),
  pub records: store.Table<(Text, Text, Date), Private<DayRecords>, store.InMemory, RecordIndexes> =
    store.Table(),
  pub deleted_waterings: store.Table<WateringKey, Private<Watering>> = store.Table(),
}

pub State is store.Tables

pub const database = saved_state.Database<State>.new()

// Deletes a removed member's farm. The library calls it as that member.
pub fn State.remove_member(edit self, edit tx: Tx, _member_id: Str) {
  // A new table won't compile until it's listed here.
  State {
    soils: _,
    crops: _,
    sensor_rules: _,
    pumps: _,
    pump_hours: _,
    fields: _,
    weather: _,
    records: _,
    deleted_waterings: _,
  } = self

  _ = @pumps.remove_range(:under(tx.user_id))
  _ = @pump_hours.remove_range(:under(tx.user_id))
  _ = @fields.remove_range(:under(tx.user_id))
  _ = @weather.remove_range(:under(tx.user_id))
  _ = @records.remove_range(:under(tx.user_id))
  _ = @deleted_waterings.remove_range(:under(tx.user_id))
}

// The first part of the field that names a row which doesn't exist.
pub fn State.unknown_reference(self, grower: Str, field: Field) -> Text? {
  if not @soils.has(field.soil) { return "soil" }
  if not @crops.has(field.crop) { return "crop" }
  if not @sensor_rules.has(field.sensor_rules) { return "sensor_rules" }
  if not @pumps.has((grower, field.pump)) { return "pump" }
  none
}

pub fn State.is_pump_in_use(self, pump: (Text, Text)) -> Bool {
  @fields.count_by(it => it.pump, pump) > 0
}

pub State is saved_state.Stored {
  keeps_members = true

  fn rules(before: State, after: State, edit tx: Tx) {
    tx.guard_rule(
      "only agronomists change the tables",
      only_agronomists_change_tables(before, after, tx),
    )
    tx.guard_rule(
      "a grower can change only their own farm",
      changes_only_own_farm(before, after, tx),
    )
    tx.guard_rule("whatever a field names exists", named_rows_exist(before, after, tx))
    tx.guard_rule("records belong to a field", records_have_fields(before, after))
    tx.guard_rule("dated hours belong to a pump", hours_have_pumps(before, after))
    tx.guard_rule(
      "deleting records gives a pump none of today's time back",
      deleted_waterings_are_set_aside(before, after, tx),
    )
    quotas.guard(after, edit tx)
  }
}
