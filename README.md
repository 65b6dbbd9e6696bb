# Field Watering Advice
An HTTP service that tells growers which fields need water, how much and how soon. Agronomists store soils, crops and rules for distrusting sensors. Growers send weather, readings and past watering. The service works out a daily account of the water around each field's roots, and returns pumping times in order of urgency, with the evidence.

## Running it
    stet build
    ADMIN_NAME=admin ADMIN_PASSWORD='a long secret' tmp/main

It listens on `HOST` and `PORT` (127.0.0.1:8080), and keeps its data in the folder `DATA` (data/). The admin appoints agronomists, and may do all that they do.

**Anyone who can reach the service may join** as a grower. Batches on a full field can take gigabytes of disk for a while, since each rewrites every day that it touches, and so can deletes of readings. So leave disk to spare, or limit who can reach it. The largest deletes also make other changes wait for a second or two.

```sh
sign_in() { curl -s 127.0.0.1:8080/$1 --json "$2" | sed 's/.*"token":"\([^"]*\)".*/\1/'; }
send() { curl -s -X $1 127.0.0.1:8080$2 -H "Authorization: Bearer $token" --json "$3"; }

token=$(sign_in login '{"name": "admin", "password": "a long secret"}')
send PUT /soils/loam '{"field_capacity_percent": 30, "wilting_point_percent": 10}'
send PUT /crops/maize '{"base_c": 10, "ceiling_c": 30, "stages": [
  {"name": "seedling", "from_degree_days": 0, "water_use_factor": 0.5, "root_depth_mm": 250, "allowed_depletion_percent": 50},
  {"name": "leafy", "from_degree_days": 300, "water_use_factor": 1.2, "root_depth_mm": 500, "allowed_depletion_percent": 40}]}'
send PUT /sensor-rules/standard '{"min_percent": 2, "max_percent": 60, "stuck_readings": 3,
  "stuck_within_percent": 0.1, "max_jump_percent": 5, "correction_percent": 50}'

token=$(sign_in join '{"name": "ann", "password": "another long secret"}')
send PUT /pumps/well '{"liters_per_minute": 1000, "hours_per_day": 10}'
send PUT /fields/north '{"area_m2": 10000, "soil": "loam", "crop": "maize", "sensor_rules": "standard",
  "pump": "well", "efficiency_percent": 80, "planted_on": "2026-06-01", "moisture_at_planting_percent": 21}'
send POST /weather '{"days": [{"date": "2026-06-01", "low_c": 15, "high_c": 25, "et0_mm": 5, "rain_mm": 0}]}'
send POST /forecast '{"days": [{"date": "2026-06-02", "low_c": 16, "high_c": 28, "et0_mm": 6, "rain_mm": 0}]}'
send POST /fields/north/rainfall '{"rainfall": [{"date": "2026-06-01", "rain_mm": 0.4}]}'
send POST /fields/north/waterings '{"waterings": [{"date": "2026-06-01", "time": "07:00", "minutes": 20}]}'
send POST /fields/north/readings '{"readings": [
  {"date": "2026-06-02", "time": "05:00", "sensor": "probe", "moisture_percent": 18},
  {"date": "2026-06-02", "time": "06:00", "sensor": "probe", "moisture_percent": 44}]}'

curl -s '127.0.0.1:8080/advice?date=2026-06-02' -H "Authorization: Bearer $token"
```

The advice has:
- `runs`: what to pump, by date and then most urgent first. Here it's
  `{"date":"2026-06-02","field":"north","pump":"well","minutes":312,"water_mm":24.9,"room_mm":25.0,"is_cut_short":false,"is_early":false}`.
  A field is due on a day that would end with more than its stage's allowed depletion. A run is cut short if its pump's time, and not the soil's room, took a step off it. It's early if its field wasn't due that day. A day's early runs come last.
- `fields`, most urgent first. Each has its `urgency` (`today`, `soon` or `not_due`), the day it's `due_on`, any days that it's still `too_dry_on`, and the `outlook` for its account if the advice is followed. Its `evidence` has its soil, sensor rules and pump, and the last seven days, with their stages and each reading that was used or distrusted. Here the 44 has `jumped`.
- `unadvised`: the fields that aren't planted yet, or that lack a day of weather, with that date.
- `pump_days`: each pump on each planned day, by date and then name, with its `available_minutes` after recorded waterings, and its `planned_minutes`.
- `planned_through`: the forecast's last day, up to two weeks in all. `not_due` says nothing beyond it.

## Setting a timer's step
If a pump's timer is set in steps, save the pump with `step_minutes`, a whole number from 1 to 120. It's 1 if it's left out, even when you replace a pump that had one.

```sh
send PUT /pumps/well '{"liters_per_minute": 1000, "hours_per_day": 10, "step_minutes": 15}'
```

Each of its runs, early or not, is then rounded up to whole steps, so 438 minutes becomes 450. The amounts, outlooks and `pump_days` count the minutes that you're told to set. Record a watering with the minutes that really ran, which are never rounded.

**A run is rounded down if the longer one wouldn't fit** the soil's room or the pump's hours. So the 312 minutes above, which fill the soil, become 300. It's as many whole steps as fit. If not even one does, the field gets no run that day, and its `too_dry_on` shows it. That can be every day for a small field on a strong pump.

## Watering early
Fields that fall due together can be too much for their pump, and a pump may be stopped on the day that it's needed. Send its hours for those dates, and save it with `"water_early": true`, which is false if it's left out.

Each day, the fields that are due get their runs first. Then the pump's other fields are considered, driest first. One gets an early run only if that leaves some field less far below its refill point on some day, and none further below on any. The field that's helped may be another one.

**This won't always find the best plan.** It tries one run at a time, so it misses runs that only help together, and a shorter one that would help where a full one doesn't. **It sees no further than `planned_through`,** so a stop after the forecast's last day changes nothing.

A field's `urgency`, `due_on` and place in the list are what they'd be with no early runs, so one that's only `soon` may have a run today. Its `outlook` and `too_dry_on` count all of its runs.

## How far to trust a sensor
A rise is trusted only as far as `max_jump_percent`, plus what rain and the watering that had run by then could add up to field capacity. But no rule can always tell a failed probe from a real change, and these may all be believed:
- a wrong first reading
- a drift in small steps
- a probe that sticks at a value which a fall or added water could explain
- a stuck probe that flickers by more than `stuck_within_percent`

A wrong reading that's believed can get the right ones after it distrusted. Delete it, and they're judged afresh.

The corrected account sets the soil's room. A `correction_percent` of 100 gives the sensors the most weight. With less, a field may be watered while a sensor reads full.

A reading counts as no wetter than field capacity and no drier than the wilting point, so `sensed_percent` may differ from the mean of the readings as they're listed. It has seen only the whole minutes of watering that had run by its time. So a later watering doesn't cancel its correction, and one that's still running from the night before isn't erased by it.

**A probe stands for the whole root zone,** however deep the roots are.

## Limits
- **The water that deeper roots reach is an estimate.** That soil is taken to have the field's planting moisture, plus what the account has drained since and roots haven't yet reached, up to field capacity.
- **A watering's time is its start.** Resending it with another time counts it twice, so withdraw the first by sending it with 0 minutes.
- **Deleting a growing season's records can change today's advice,** since the account and the verdicts are worked out afresh from planting.
- **Passwords can't be changed.**

## Routes
| Who | Route | For |
|-|-|-|
| Anyone | `POST /join`, `POST /login` | A member's `id` and `token` |
| Anyone | `GET /healthz` | Readiness |
| The admin | `PUT /members/:id/role` | `{"role": "agronomist"}` or `{"role": "grower"}` |
| Agronomists | `PUT /soils/:name`, `/crops/:name`, `/sensor-rules/:name` | Adding or replacing a row of the tables |
| Members | `GET /soils`, `/crops`, `/sensor-rules` | Reading the tables |
| Members | `POST /logout`, `DELETE /me` | Leaving. The second deletes their farm |
| Growers | `GET /pumps`, `PUT` or `DELETE /pumps/:name` | Their pumps |
| Growers | `POST /pumps/:name/hours`, `GET` or `DELETE /pumps/:name/hours?from=&to=` | A pump's hours on particular dates, sent as `{"days": [{"date": "2026-06-03", "hours": 0}]}`. Deleting them restores its `hours_per_day` |
| Growers | `GET /fields`, `PUT` or `DELETE /fields/:name` | Their fields |
| Growers | `POST /weather`, `POST /forecast`, `GET` or `DELETE /weather?from=&to=` | Their farm's weather |
| Growers | `POST /fields/:name/readings`, `/rainfall`, `/waterings`, `GET` or `DELETE /fields/:name/records?from=&to=` | A field's records |
| Growers | `DELETE /fields/:name/readings?from=&to=`, with an optional `&sensor=` | Deleting those days' readings, or just that sensor's, trusted or not. Rainfall and waterings stay |
| Growers | `GET /fields/:name/account?date=` | Each day since planting |
| Growers | `GET /advice?date=` | The advice on that day |

A `DELETE` with a query parameter that isn't shown here is refused, and deletes nothing. Other methods ignore such parameters.

Moisture is in percent of the soil's volume, and `et0_mm` is the day's reference evapotranspiration. Amounts of water, moisture, temperatures and hours have one decimal place. NOTES.md says how the advice is worked out.

## What's proved and what's tested
The rules are numbered as in NOTES.md. src/promises.stet states rules 3 to 5 and 9 to 11, which are about the whole advice for any farm.

**The proofs are about the account, and not the real soil.** A run fits the room that the account shows, which is too large if the account is too dry. A wrong reading that's believed, or water that nobody recorded, can make it so.

**The proofs stop at the store,** apart from rule 6's. Saving a request's records under the right field and date, loading a farm, and writing the reply are only tested. Nor does any proof say that a request can't panic or run out of memory, or that a record is accepted.

**The proofs about sensors cover one reading or one day at a time** (rules 2, 7 and 12). It's only tested that every reading is judged before it's used, and that each sensor's history is carried through the season.

1. **The account balances.**
   - Proved: Every day balances exactly. The account has each day since planting, and each opens with what the day before closed with, as do an outlook's days after today. After the first day, there's a root change only if the capacity changed. A correction can't hide in the rain or the watering, and there's none unless something was sensed. The mean that's taken of readings is between the wilting point and field capacity.
   - Only tested: Working out a day's stage, rain, watering, crop use and sensed moisture from the records. The water at planting, and what roots lose when they get shallower. The size of a correction, with what its readings had seen and what an overnight watering had still to put on.
2. **A distrusted reading has no effect.**
   - Proved: Leaving out a reading that a day lists as distrusted changes neither that day's account and readings used, nor what it hands on to the next day. A reading that's out of range is distrusted. Adding readings to a day loses none, and keeps none twice.
   - Only tested: That the whole advice is the same if it's never sent. Which readings are replaced, stuck or have fallen too far, and the order in which they're saved.
   - The rule covers only readings that were accepted, since distrusted ones count toward the limits until they're deleted.
3. **Watering fits the soil.**
   - Proved: Each run fits the room in its field's outlook for that day, and its `water_mm` and `room_mm` are right. The outlook starts from today's account, with its correction, rain and watering, and counts every run's water. Water that fits the room adds nothing to that day's drainage.
   - Only tested: An outlook's forecast rain and crop use, and its capacity after today.
4. **Watering fits the pump.**
   - Proved: Each run is on its field's pump. A pump's runs on a day fit its hours for that date, less the waterings recorded through today. That counts waterings on any field, the deleted ones that were found, and minutes past midnight. Each of the `pump_days` has the right minutes. A watering keeps its pump and flow when more are added to its day, unless it's withdrawn.
   - Only tested: That a watering is saved with the minutes last sent. Finding the deleted waterings, and replacing or withdrawing them. That `pump_days` has each pump and day once, in order.
5. **Urgent fields come first.**
   - Proved: Every field that has an account is advised. If a field is left too dry with room for another step, its pump has less than a step left that day, and gave no time to a less urgent field.
   - Proved: Runs are in order of date, dryness and name. Fields say when they'd be due with no early runs, and are in that order, and then by dryness and name.
   - Proved: A run is marked early exactly when its field isn't due that day. It's then on a pump that waters early, and for a stage that has a refill point.
   - Only tested: The refill point, the test for being below it, and `too_dry_on`. How much more than the day's need a run puts on, and `is_cut_short`. Which early runs are given, and their size. How far the plan reaches, and the list of `unadvised` fields.
6. **A farm is private.**
   - Proved: What's saved in a farm's pumps, fields, records and weather can be opened only in the name of the signed-in member, or by the store for its indexes. That doesn't cover the names and dates that they're filed under.
   - Only tested: That no reply to anyone else, even the admin, depends on any of those. How long a reply takes isn't compared.
7. **An unexplained rise isn't trusted.**
   - Proved: A reading is distrusted if it's above its sensor's last trusted one by more than `max_jump_percent` plus what water explains. That counts the water from the last one's day up to what's given for this reading, and only up to field capacity, so waiting explains nothing. No smaller rise has `jumped`.
   - Only tested: How far a reading may fall over several days. Which minutes of watering fall on which side of midnight. Turning the rain and the minutes that had run into points of moisture, and judging a field by its own soil and rules.
8. **Deleted readings leave no trace.**
   - Proved: Deleting from a day removes just that sensor's readings, or all if none is named, and leaves its rainfall and waterings.
   - Only tested: That the records, account and advice are the same as if they were never sent. Choosing the days, dropping the empty ones, the order of the readings that stay, and freeing the quotas.
9. **Watering early does no harm.**
   - Checked on every call: The request fails if any field would end a day further below its refill point than with no early runs.
   - Proved: If no pump waters early, the outlooks are those of the plan with no early runs.
   - Only tested: That the check never fails. That the plan with no early runs is the one given with `water_early` off.
10. **Early runs take only spare time.**
    - Proved: On a day when a pump runs early, each of its due fields has had all that it can use. Either it has no room for another step, or it isn't left too dry and is full apart from the next two days' rain.
    - Only tested: The refill point, and an outlook's forecast rain.
11. **Runs are whole steps.**
    - Proved: Every run is one or more whole steps of its field's pump.
    - Only tested: That a run is rounded up when that fits, and by less than a step.
12. **A reading doesn't see a later watering.**
    - Proved: Leaving out a watering that began after each of a day's readings changes neither that day's correction nor the readings that it uses and distrusts. The liters that a date's waterings had pumped by a given time are those of their whole minutes.
    - Only tested: That it changes no earlier day, and so nothing that the day starts from.
13. **Deeper roots find planted and drained water.**
    - Proved: On each day of the account, soil that roots newly reach has its water at planting, to within a tenth of a millimeter. Any more comes out of earlier days' drainage, once, and none is left waiting while that soil has room.
    - Only tested: The same for outlooks, and for the trials of early runs.
14. **A misspelled delete deletes nothing.**
    - Only tested: Every `DELETE` route that the server has is sent parameters that it doesn't take.

**These are checked on every change,** and aren't proved: that only agronomists change the tables, that a grower changes only their own farm, that whatever a field names exists, that dated hours belong to a pump, that a deleted watering is set aside unless the day after it is over, and the quotas.

**The tests** compare every amount, verdict, run and order with a plain model of NOTES.md, on generated farms of up to 130 days with their own crops, soils, sensor rules, weather, pump hours and steps. They also compare the server's advice with that model after generated requests, which include edits, deletes and crashes. One checks that a probe which reads the true moisture is always trusted and corrects nothing, whenever the pump runs. Others cover disk faults, requests that race, and farms at the quotas, whose reports take up to a few seconds, even with all 200 fields on one pump that waters early. The script that fills every quota, slow/largest.py, is run by hand.
