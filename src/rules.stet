// The rules that `State.rules` checks on every change, apart from the quotas. Each looks only at
// the rows that changed.
part of state

fn only_agronomists_change_tables(before: State, after: State, tx: Tx) -> Bool {
  unchanged = after.soils.all_changes(before.soils, (_, _, _) => false)
    and after.crops.all_changes(before.crops, (_, _, _) => false)
    and after.sensor_rules.all_changes(before.sensor_rules, (_, _, _) => false)
  unchanged or tx.role >= roles.agronomist_rank
}

fn changes_only_own_farm(before: State, after: State, tx: Tx) -> Bool {
  // A new table won't compile until it's listed here.
  State {
    soils: _,
    crops: _,
    sensor_rules: _,
    pumps,
    pump_hours,
    fields,
    weather,
    records,
    deleted_waterings,
  } = after

  pumps.all_changes(before.pumps, (key, _, row) => is_own(tx, key.0, row))
    and pump_hours.all_changes(before.pump_hours, (key, _, row) => is_own(tx, key.0, row))
    and fields.all_changes(before.fields, (key, _, row) => is_own(tx, key.0, row))
    and weather.all_changes(before.weather, (key, _, row) => is_own(tx, key.0, row))
    and records.all_changes(before.records, (key, _, row) => is_own(tx, key.0, row))
    and deleted_waterings.all_changes(
      before.deleted_waterings,
      (key, _, row) => is_own(tx, key.0, row),
    )
}

// Whether a changed row is under the key of the member who changed it, and readable only by them.
fn is_own<T>(tx: Tx, grower: Str, row: Private<T>?) -> Bool {
  grower == tx.user_id and (row is none or row is some(stored) and stored.owner == grower)
}

fn named_rows_exist(before: State, after: State, tx: Tx) -> Bool {
  references_exist = after.fields.all_changes(before.fields, (key, _, row) => {
    stored = row else return true
    access.writer_for(tx).read(stored) is some(field)
      and after.unknown_reference(key.0, field) is none
  })

  none_removed = after.soils.all_changes(before.soils, (_, _, row) => row is not none)
    and after.crops.all_changes(before.crops, (_, _, row) => row is not none)
    and after.sensor_rules.all_changes(before.sensor_rules, (_, _, row) => row is not none)
    and after.pumps.all_changes(
      before.pumps,
      (key, _, row) => row is not none or not after.is_pump_in_use(key),
    )
  references_exist and none_removed
}

fn records_have_fields(before: State, after: State) -> Bool {
  after.records.all_changes(
    before.records,
    (key, _, row) => row is none or after.fields.has((key.0, key.1)),
  )
    and after.fields.all_changes(
      before.fields,
      (key, _, row) => row is not none or after.records.count_under(key) == 0,
    )
}

fn hours_have_pumps(before: State, after: State) -> Bool {
  after.pump_hours.all_changes(
    before.pump_hours,
    (key, _, row) => row is none or after.pumps.has((key.0, key.1)),
  )
    and after.pumps.all_changes(
      before.pumps,
      (key, _, row) => row is not none or after.pump_hours.count_under(key) == 0,
    )
}

fn deleted_waterings_are_set_aside(before: State, after: State, tx: Tx) -> Bool {
  // A member who leaves has no pumps left to run.
  if after.pumps.count_under(tx.user_id) == 0 { return true }

  after.records.all_changes(before.records, (key, old_row, row) => {
    if row is not none or deleted.may_forget(key.2, tx.now) { return true }
    stored = old_row else return true
    access.writer_for(tx).read(stored) is some(day) and day.waterings.all(watering => {
      after.deleted_waterings.has(deleted.key(key.0, key.2, key.1, watering.time))
    })
  })
}
