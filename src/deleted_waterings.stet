// Deleting a watering's record doesn't undo the time that its pump ran. So the watering is set
// aside, and still comes off the pump's hours until it's sent again or withdrawn.
import time { Date, TimeOfDay }
import server/saved_state { Tx }
import ./access
import ./quotas { max_deleted_waterings }
import ./state { State }
import ./weather

// The grower, the date, the field, and the milliseconds from midnight to when it began.
pub type WateringKey = (Text, Date, Text, Int)

pub fn key(grower: Str, date: Date, field: Str, time: TimeOfDay) -> WateringKey {
  (grower, date, field, time.ms_since_midnight())
}

// A watering may run past midnight, so it matters until the day after its date is over.
pub fn may_forget(date: Date, now: Moment) -> Bool { weather.has_ended(date, now - 24h) }

// Call this before deleting a field's records from `first` through `last`.
pub fn set_aside(edit state: State, tx: Tx, field: Str, first: Date, last: Date) {
  viewer = access.writer_for(tx)
  grower = viewer.grower()
  for (date, watering) in viewer.latest_waterings(
    state, field, first, last, max_deleted_waterings,
  ) {
    state.deleted_waterings.put(key(grower, date, field, watering.time), viewer.own(watering))
  }

  excess = max(state.deleted_waterings.count_under(grower) - max_deleted_waterings, 0)
  for oldest in state.deleted_waterings.all().under(grower).limit(excess).keys() {
    if may_forget(oldest.1, tx.now) { state.deleted_waterings.remove(oldest) }
  }
}
