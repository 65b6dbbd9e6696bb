// Shares one day of the pumps' time among the fields that need water.
import json { Json }
import time { Date }
import ./dryness { Dryness, is_drier }
import ./farm { Field, LitersPerMinute, StepMinutes }
import ./units { Depth, Minutes }

pub data Need {
  name: Text,
  field: Field,
  liters_per_minute: LitersPerMinute,
  step_minutes: StepMinutes,
  wanted: Depth,
  room: Depth,       // The soil's remaining capacity.
  dryness: Dryness,  // As the day would end with no run.
}

// The drier field is the more urgent, or else the first by name.
pub spec fn is_more_urgent(a: Need, b: Need) -> Bool {
  is_drier(a.dryness, b.dryness) or not is_drier(b.dryness, a.dryness) and a.name < b.name
}

// The order in which fields get a pump's time, lowest first. `name` is the field's name, or a
// number that sorts as its name does.
pub fn place_in_queue<N>(dryness: Dryness, take name: N) -> (Int, N) { (dryness.reserve(), name) }

// What a field gets from its pump. It has no minutes if nothing could be done for the field.
pub data Run is Json {
  date: Date,
  field: Text,
  pump: Text,
  minutes: Minutes,
  water_mm: Depth,
  room_mm: Depth,
  is_cut_short: Bool,  // The pump ran out of time.
  is_early: Bool,      // The field wasn't due that day.
}

// Whether pumping for this long puts on no more than `depth`, with nothing rounded. A tenth of a
// millimeter on a square meter is a tenth of a liter, and both sides are in hundredths of a liter.
pub spec fn fits(need: Need, minutes: Int, depth: Depth) -> Bool {
  minutes * need.liters_per_minute * need.field.efficiency_percent
    <= depth.units * need.field.area_m2 * 10
}

// The same, for at least `depth`.
pub spec fn covers(need: Need, minutes: Int, depth: Depth) -> Bool {
  minutes * need.liters_per_minute * need.field.efficiency_percent
    >= depth.units * need.field.area_m2 * 10
}

// The minutes in the fewest steps that put on what's wanted, or in as many as the soil has room
// for.
pub fn Need.minutes(self) -> Int {
  claim result >= 0 and result % @step_minutes == 0 and fits(self, result, @room)
  claim covers(self, result, @wanted) or not fits(self, result + @step_minutes, @room)
  claim not covers(self, result - @step_minutes, @wanted)

  minutes_to_set(@field, @liters_per_minute, @step_minutes, @wanted, @room)
}

pub fn minutes_to_set(
  field: Field,
  liters_per_minute: LitersPerMinute,
  step_minutes: StepMinutes,
  wanted: Depth,
  room: Depth,
) -> Int {
  per_step = step_minutes * liters_per_minute * field.efficiency_percent
  per_tenth_mm = field.area_m2 * 10
  steps =
    min((wanted.units * per_tenth_mm).ceil_div(per_step), room.units * per_tenth_mm / per_step)
  steps * step_minutes
}

// What a field that asks for these minutes gets, when its turn comes and its pump has `left`.
pub fn minutes_granted(asked: Int, left: Minutes, step_minutes: StepMinutes) -> Int {
  min(asked, in_whole_steps(left, step_minutes))
}

// The part of a pump's time that its timer can be set to.
fn in_whole_steps(minutes: Minutes, step_minutes: StepMinutes) -> Minutes {
  claim result % step_minutes == 0 and result <= minutes < result + step_minutes

  minutes / step_minutes * step_minutes
}

pub spec fn minutes_on(runs: [Run], pump: Text) -> Int {
  runs.sum(run => if run.pump == pump { run.minutes } else { 0 })
}

pub spec fn minutes_for(runs: [Run], field: Text) -> Int {
  runs.sum(run => if run.field == field { run.minutes } else { 0 })
}

// The depth that these minutes put on, rounded down to a tenth of a millimeter.
pub spec fn depth(need: Need, minutes: Int) -> Int {
  minutes * need.liters_per_minute * need.field.efficiency_percent / (need.field.area_m2 * 10)
}

pub spec fn serves(run: Run, need: Need) -> Bool {
  run.field == need.name
    and run.pump == need.field.pump
    and run.room_mm == need.room
    and run.is_early == not need.dryness.is_too_dry()
    and run.minutes % need.step_minutes == 0
    and run.water_mm.units == depth(need, run.minutes)
}

// Whether these runs leave the need's pump with less than a step.
pub spec fn use_up_pump(runs: [Run], need: Need, free: Map<Text, Minutes>) -> Bool {
  minutes_on(runs, need.field.pump) + need.step_minutes > (free.get(need.field.pump) else 0)
}

pub spec fn share_a_timer(a: Need, b: Need) -> Bool {
  a.field.pump == b.field.pump and a.step_minutes == b.step_minutes
}

pub spec fn have_own_names(needs: [Need]) -> Bool {
  every j in 0..needs.size {
    every i in 0..j { needs[i].name != needs[j].name }
  }
}

// One day's pumping. `free` has the minutes that each pump had to give.
pub type Rota {
  pub readonly date: Date,
  pub readonly needs: List<Need>,
  pub readonly free: Map<Text, Minutes>,
  pub readonly runs: List<Run>,
}
  claim every run in @runs {
    run.date == @date and run.minutes > 0 and any need in @needs { serves(run, need) }
  }
  claim every run in @runs { minutes_for(@runs, run.field) == run.minutes }

  // No field gets more than its soil has room for, and no pump runs for longer than it's free.
  claim every need in @needs { 0 <= minutes_for(@runs, need.name) <= need.minutes() }
  claim every pump: Text { minutes_on(@runs, pump) <= (@free.get(pump) else 0) }

  // A field goes short only if its pump is used up, and then no less urgent one gets a minute.
  claim every need in @needs {
    minutes_for(@runs, need.name) == need.minutes() or use_up_pump(@runs, need, @free)
  }

  claim every need in @needs {
    every other in @needs {
      if minutes_for(@runs, need.name) < need.minutes()
          and share_a_timer(need, other)
          and is_more_urgent(need, other) {
        minutes_for(@runs, other.name) == 0
      }
    }
  }

  // The runs come most urgent first.
  claim every j in 0..@runs.size {
    every i in 0..j {
      every a in @needs {
        every b in @needs {
          if a.name == @runs[i].field and b.name == @runs[j].field { is_more_urgent(a, b) }
        }
      }
    }
  }

pub fn Rota.new(date: Date, take needs: List<Need>, take free: Map<Text, Minutes>) -> Rota {
  proved require have_own_names(needs)
  claim result.date == date and result.needs == needs and identical(result.free, free)

  queue = driest_first(needs)
  all_runs = share_out(date, queue, free)
  runs = all_runs.filter(run => run.minutes > 0)
  prove every pump: Text { minutes_on(runs, pump) == minutes_on(all_runs, pump) }
  prove every i in 0..queue.size { minutes_for(runs, queue[i].name) == all_runs[i].minutes }

  prove every need in queue { needs.has(need) }
  Rota { date, needs, free, runs }
}

fn driest_first(needs: [Need]) -> List<Need> {
  proved require have_own_names(needs)
  claim is_permutation(result, needs) and have_own_names(result)
  claim every j in 0..result.size {
    every i in 0..j { is_more_urgent(result[i], result[j]) }
  }

  prove every a: Dryness {
    every b: Dryness { (a.reserve() < b.reserve()) == is_drier(a, b) }
  } by {
    dryness.reserve_is_exact(a, b)
  }

  needs.sorted_by(need => place_in_queue(need.dryness, need.name[..]))
}

// Returns a run for each need. The needs come most urgent first, and `free` has the minutes that
// each pump has left.
pub fn share_out(date: Date, needs: [Need], free: Map<Text, Minutes>) -> List<Run> {
  claim result.size == needs.size
  claim every i, run in result {
    run.date == date and serves(run, needs[i]) and run.minutes <= needs[i].minutes()
  }

  // No field gets more than its soil has room for, and no pump runs for longer than it's free.
  claim every i, run in result { fits(needs[i], run.minutes, needs[i].room) }
  claim every pump: Text { minutes_on(result, pump) <= (free.get(pump) else 0) }

  // A field goes short only if it and more urgent ones have used up its pump.
  claim every i, run in result {
    run.minutes == needs[i].minutes() or use_up_pump(result[..i + 1], needs[i], free)
  }

  claim every j in 0..result.size {
    every i in 0..j {
      if result[i].minutes < needs[i].minutes() and share_a_timer(needs[i], needs[j]) {
        result[j].minutes == 0
      }
    }
  }

  var runs = List<Run>(), left = copy free
  for need in needs {
    invariant every name: Text {
      minutes_on(runs, name) + (left.get(name) else 0) == (free.get(name) else 0)
    }

    invariant every i, run in runs {
      run.minutes == needs[i].minutes() or use_up_pump(runs[..i + 1], needs[i], free)
    }

    invariant every i, run in runs {
      run.minutes == needs[i].minutes() or (left.get(run.pump) else 0) < needs[i].step_minutes
    }

    pump = need.field.pump
    available = left.get(pump) else panic("a field's pump exists")
    minutes = minutes_granted(need.minutes(), available, need.step_minutes)
    left[pump] = available - minutes
    runs.push(Run {
      date,
      field: need.name,
      pump,
      minutes,
      water_mm: need.field.depth_of(minutes * need.liters_per_minute),
      room_mm: need.room,
      is_cut_short: minutes < need.minutes(),
      is_early: not need.dryness.is_too_dry(),
    })
  }

  runs
}
