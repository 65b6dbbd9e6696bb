import ./advice { Advice, Farm }
import ./crops { Stage }
import ./farm { HoursPerDay, Pump, StepMinutes }
import ./histories { Sketch }
import ./records { DayRecords, Watering }
import ./samples { at, grass, june, listed, maize_field, planting_of, warm, watering, well }
import ./season { Planting }
import ./weather { Weather }

// Each field starts June 1 with 75 mm of 100, uses 5 mm a day for a week, and is due below 60 mm.
// The well puts on 0.08 mm a minute, and has 10 hours on each day that isn't given its own.
fn farm_with(names: [Str], hours: [(Int, HoursPerDay)] = []) -> Farm {
  var planting = Planting { ..maize_field(), crop: grass }
  planting.field.planted_on = june(1)
  planting.field.moisture_at_planting_percent = 25
  Farm {
    pumps: Map.of_pairs([("well", Pump { ..well, water_early: true })]),
    pump_hours: Map.of_pairs([("well", Map.of(hours, it => (june(it.0), it.1)))]),
    plantings: Map.of(names, name => (Text(name), planting)),
    weather: Map.of_pairs(
      List.filled_by(7, i => (june(i + 1), Weather { ..warm, source: :forecast }))
    ),
  }
}

const stopped: List<(Int, HoursPerDay)> = [(3, 0), (4, 0), (5, 0)]

fn Farm.with_water_early_off(take self) -> Farm {
  for _, edit pump in @pumps { pump.water_early = false }

  self
}

fn Farm.runs(self) -> Text { listed(@advise(june(1)).runs) }

fn Farm.dry_days(self) -> Text {
  fields = @advise(june(1)).fields
  fields.flat_map(it => it.too_dry_on.map(date => "{date.day} {it.field}")).join(", ")
}

test "a field isn't watered early if that wouldn't help" {
  farm = farm_with(["a"])
  expect farm.runs() == "4 a 500 40.0" and farm.with_water_early_off().runs() == "4 a 500 40.0"
  expect farm.advise(june(1)).runs[0].water_mm == 40
}

test "a field is watered before its pump stops, and is as urgent as it was" {
  farm = farm_with(["a"], stopped)
  expect farm.runs() == "1 a 312 24.9 early" and farm.dry_days() == ""

  advice = farm.advise(june(1))
  expect advice.runs[0].water_mm == 24.9
  expect advice.fields[0].urgency == :soon and advice.fields[0].due_on == june(4)
  expect advice.pump_days.map(it => it.available_minutes) == [600, 600, 0, 0, 0, 600, 600]
  expect advice.pump_days.map(it => it.planned_minutes) == [312, 0, 0, 0, 0, 0, 0]

  usual = farm.with_water_early_off()
  expect usual.runs() == "6 a 600 48.0 short" and usual.dry_days() == "4 a, 5 a"
}

test "an early run leaves room for the rain that's coming" {
  var farm = farm_with(["a"], stopped)
  farm.weather[june(3)] = Weather { ..warm, source: :forecast, rain_mm: 4 }
  expect farm.runs() == "1 a 263 21.0 early" and farm.advise(june(1)).runs[0].water_mm == 21

  farm.weather[june(3)] = Weather { ..warm, source: :forecast, rain_mm: 25 }
  expect farm.runs() == "" and farm.advise(june(1)).fields[0].urgency == :not_due
}

test "one field is watered early to leave time for another" {
  farm = farm_with(["c", "a", "b"])
  expect farm.runs() == "1 a 312 24.9 early, 4 b 500 40.0, 4 c 100 8.0 short, 5 c 462 36.9"
    and farm.dry_days() == ""
  expect farm.with_water_early_off().dry_days() == "4 c"

  fields = farm.advise(june(1)).fields
  expect fields.map(it => it.field).join(" ") == "a b c" and fields.all(it => it.due_on == june(4))
}

test "an early run gets the time that recorded waterings and due fields leave" {
  var farm = farm_with(["a", "b"], stopped + [(1, 12)])
  planting_of(edit farm, "b").field.moisture_at_planting_percent = 22
  planting_of(edit farm, "b").records[june(1)] = DayRecords {
    waterings: [Watering { ..watering(25), time: at(1) }],
  }

  expect farm.runs() == "1 b 475 38.0, 1 a 220 17.6 early short, 7 a 467 37.3"
    and farm.dry_days() == ""

  advice = farm.advise(june(1))
  expect advice.runs[1].water_mm == 17.6
  expect advice.pump_days[0].available_minutes == 695 and advice.pump_days[0].planned_minutes == 695
}

test "there's no early run if it would make a field miss its pump's last working day" {
  only_june_5: List<(Int, HoursPerDay)> = [(2, 0), (3, 0), (4, 0), (6, 0), (7, 0)]
  longer = farm_with(["a"], only_june_5 + [(1, 2.5)])
  expect longer.runs() == "5 a 562 44.9" and longer.dry_days() == "4 a"

  shorter = farm_with(["a"], only_june_5 + [(1, 2)])
  expect shorter.runs() == "1 a 120 9.6 early short, 5 a 442 35.3" and shorter.dry_days() == ""
}

fn Farm.with_step(take self, step_minutes: StepMinutes) -> Farm {
  for _, edit pump in @pumps { pump.step_minutes = step_minutes }

  self
}

test "an early run is rounded down to the soil's room, and to the pump's time" {
  expect farm_with(["a"], stopped).with_step(15).runs() == "1 a 300 24.0 early"

  farm = farm_with(["a"], stopped + [(1, 0.9), (2, 0)])
  expect farm.with_step(15).runs() == "1 a 45 3.6 early short, 6 a 570 45.6"
  expect farm.with_step(60).runs() == "6 a 600 48.0"  // The soil has no room for 660 either.
}

test "whether an early run helps is judged by its whole steps" {
  only_june_5: List<(Int, HoursPerDay)> = [(2, 0), (3, 0), (4, 0), (6, 0), (7, 0)]

  // All 150 minutes would make the field miss June 5, but 120 don't.
  farm = farm_with(["a"], only_june_5 + [(1, 2.5)])
  expect farm.runs() == "5 a 562 44.9"
  expect farm.with_step(60).runs() == "1 a 120 9.6 early short, 5 a 420 33.6"
}

test "a stage that may dry out completely gets no early run, even if the next stage is short" {
  var farm = farm_with(["a"], [(2, 0), (3, 0), (4, 0), (5, 0)])
  grown = planting_of(farm, "a").crop.stages[0]
  for (depletion, runs) in [(99, "1 a 312 24.9 early"), (100, "6 a 600 48.0 short")] {
    planting_of(edit farm, "a").crop.stages = [
      Stage { ..grown, allowed_depletion_percent: depletion },
      Stage { ..grown, from_degree_days: 10 },
    ]
    expect farm.runs() == runs
  }
}

test "the last check refuses an outlook that's further below its refill point on any day" {
  watered = farm_with(["a"], stopped).advise(june(1)).fields[0].outlook
  usual = farm_with(["a"], stopped).with_water_early_off().advise(june(1)).fields[0].outlook
  expect is_no_drier(watered, usual) and is_no_drier(usual, usual)
  expect not is_no_drier(usual, watered) and not is_no_drier(watered[..3], usual)
}

// Each day is given the early runs that the plan has, whether or not the trials would choose them.
test "a trial shares a pump's time as the plan does" (sketch: Sketch) {
  history = histories.each_kind(sketch)
  usual = advice.plan_with_no_early_runs(history.farm(), history.today)
  for planned in [usual, add_runs(usual)] {
    for pump, on_pump in planned.plots.group_by(plot => plot.evidence.field.pump) {
      sharers = Sharers(planned, pump, on_pump)
      plots = sharers.plots
      var openings = plots.map(plot => plot.outlook.so_far.corrected_opening())
      for ahead, rota in planned.rotas {
        var day = sharers.water_due_fields(ahead, openings)
        for bid in sharers.early_bids(ahead, openings) {
          if rota.runs.any(run => run.field == plots[bid.at].name) { sharers.serve(edit day, bid) }
        }

        expect day.closings == plots.map(plot => plot.outlook.planned[ahead].account.closing())
        expect sharers.free[ahead] - day.minutes_left
          == rota.runs.sum(run => if run.pump == pump { run.minutes } else { 0 })
        openings = day.closings
      }
    }
  }
}
