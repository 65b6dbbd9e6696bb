// Shares one day of the pumps' time among the fields that need water.
import json { Json }
import time { Date }
import ./farm { Field, LitersPerMinute }
import ./units { Depth, Minutes }

pub data Need {
  name: Text,
  field: Field,
  liters_per_minute: LitersPerMinute,
  wanted: Depth,
  room: Depth,  // The soil's remaining capacity.
}

// A field's turn at its pump. It has no minutes if nothing could be done for the field.
pub data Run is Json {
  date: Date,
  field: Text,
  pump: Text,
  minutes: Minutes,
  water_mm: Depth,
  room_mm: Depth,
  is_cut_short: Bool,  // The pump ran out of time.
}

// Whether pumping for this long puts on no more than `depth`, with nothing rounded. A tenth of a
// millimeter on a square meter is a tenth of a liter, and both sides are in hundredths of a liter.
spec fn fits(need: Need, minutes: Int, depth: Depth) -> Bool {
  minutes * need.liters_per_minute * need.field.efficiency_percent
    <= depth.units * need.field.area_m2 * 10
}

// The same, for at least `depth`.
spec fn covers(need: Need, minutes: Int, depth: Depth) -> Bool {
  minutes * need.liters_per_minute * need.field.efficiency_percent
    >= depth.units * need.field.area_m2 * 10
}

// The whole minutes that put on what's wanted, or as many as the soil has room for.
fn Need.minutes(self) -> Int {
  claim result >= 0 and fits(self, result, @room)
  claim covers(self, result, @wanted) or not fits(self, result + 1, @room)
  claim not covers(self, result - 1, @wanted)

  per_minute = @liters_per_minute * @field.efficiency_percent
  per_tenth_mm = @field.area_m2 * 10
  min((@wanted.units * per_tenth_mm).ceil_div(per_minute), @room.units * per_tenth_mm / per_minute)
}

spec fn minutes_on(runs: [Run], pump: Text) -> Int {
  runs.sum(run => if run.pump == pump { run.minutes } else { 0 })
}

// Returns a run for each need. The needs come most urgent first, and `free` has the minutes that
// each pump has left.
pub fn share_out(date: Date, needs: [Need], free: Map<Text, Minutes>) -> List<Run> {
  claim result.size == needs.size
  claim every i, run in result {
    run.field == needs[i].name and run.pump == needs[i].field.pump
  }

  // No field gets more than its soil has room for, and no pump runs for longer than it's free.
  claim every i, run in result { fits(needs[i], run.minutes, needs[i].room) }
  claim every pump: Text { minutes_on(result, pump) <= (free.get(pump) else 0) }

  // A field goes short only if it and more urgent ones have used up its pump.
  claim every i, run in result {
    run.minutes == needs[i].minutes()
      or minutes_on(result[..i + 1], run.pump) == (free.get(run.pump) else 0)
  }

  var runs = List<Run>(), left = copy free
  for need in needs {
    invariant every name: Text {
      minutes_on(runs, name) + (left.get(name) else 0) == (free.get(name) else 0)
    }

    invariant every i, run in runs {
      run.minutes == needs[i].minutes()
        or minutes_on(runs[..i + 1], run.pump) == (free.get(run.pump) else 0)
    }

    pump = need.field.pump
    available = left.get(pump) else panic("a field's pump exists")
    minutes = min(need.minutes(), available)
    left[pump] = available - minutes
    runs.push(Run {
      date,
      field: need.name,
      pump,
      minutes,
      water_mm: need.field.depth_of(minutes * need.liters_per_minute),
      room_mm: need.room,
      is_cut_short: minutes < need.minutes(),
    })
  }

  runs
}
