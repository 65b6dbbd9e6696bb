// How much one grower may store. The limits on one day of a field are in records.stet, and those on
// one request are in routes/limits.stet.
import server/saved_state { Tx }
import ./state { State }

pub const max_pumps = 200
pub const max_fields = 200
pub const max_dated_hours = 10_000  // These are days, over all of their pumps.
pub const max_weather_days = 3_660
pub const max_field_days = 75_000  // These are days with records, over all of their fields.
pub const max_readings = 500_000
pub const max_waterings = 500_000
pub const max_deleted_waterings = 10_000  // Beyond that, the oldest are forgotten, if they may be.

// Refuses a change that leaves its grower over a quota. The store takes only a literal as a
// message, so each one spells out its number, and state.tests checks that it's the one above.
pub fn guard(after: State, edit tx: Tx) {
  tx.guard_rule(
    "the quotas of pumps and fields",
    after.pumps.count_under(tx.user_id) <= max_pumps
      and after.fields.count_under(tx.user_id) <= max_fields,
    message: "You can have at most 200 pumps and 200 fields.",
  )
  tx.guard_rule(
    "the quota of dated hours",
    after.pump_hours.count_under(tx.user_id) <= max_dated_hours,
    message: "You can keep at most 10,000 days of dated pump hours. Delete some old ones.",
  )
  tx.guard_rule(
    "the quota of weather",
    after.weather.count_under(tx.user_id) <= max_weather_days,
    message: "You can keep at most 3,660 days of weather. Delete some old ones.",
  )
  tx.guard_rule(
    "the quota of field days",
    after.records.count_under(tx.user_id) <= max_field_days,
    message: "You can keep records on at most 75,000 field days. Delete some old ones.",
  )
  tx.guard_rule(
    "the quotas of readings and waterings",
    after.records.sum_by(it => it.readings, tx.user_id) <= max_readings
      and after.records.sum_by(it => it.waterings, tx.user_id) <= max_waterings,
    message: "You can keep at most 500,000 readings and 500,000 waterings. Delete some old ones.",
  )
  tx.guard_rule(
    "the quota of deleted waterings",
    after.deleted_waterings.count_under(tx.user_id) <= max_deleted_waterings,
    message: "You can delete at most 10,000 waterings from the last few days.",
  )
}
