# Field Watering Advice
This HTTP service tells the growers of a farming cooperative which fields need water, how soon, and how long to run their pumps. Agronomists describe the soils, the crops and when to distrust a sensor. Growers send their weather, sensor readings and past waterings. The service keeps a daily account of the water around each field's roots, and plans up to two weeks of pumping from it, with the evidence that it used.

## How it decides
A soil's **moisture** is the percentage of its volume that's water. The soil is full at its **field capacity**, and any more water drains away. It's empty at its **wilting point**, where roots can draw no more. The account counts the water between those two, as deep as the roots reach, in millimeters. A millimeter is a liter on each square meter.

A crop goes through **stages** as it gathers warmth, which is measured in **degree days**. For a crop that grows above 10 °C, a day that averages 20 °C adds 10. Each day the crop uses **ET0**, the reference evapotranspiration, times its stage's `water_use_factor`. ET0 is the water that well-watered grass would lose in that day's weather, and many weather services report it.

Each stage also has an **allowed depletion**, which is the share of a full soil's water that the crop can lose without harm. What's left then is the **refill point**. So a field that holds 100 mm and may lose 40% has a refill point of 60 mm. The field is **due** on a day that would end below that. It's then given a **run** of its pump, which never puts on more than the soil has **room** for.

## Getting advice
Build the server and start it. It keeps running until you stop it, so it needs a terminal of its own.

```sh
stet build
ADMIN_NAME=admin ADMIN_PASSWORD='a long secret' tmp/main
```

It listens on 127.0.0.1:8080 and keeps its data in the folder data/, unless you set `HOST`, `PORT` or `DATA`. The admin appoints agronomists, and may do all that they do.

Once it's listening, paste this into a second terminal. It needs curl 7.82 or later, and a server with no data yet. The admin describes a soil, a crop and the sensor rules. Then a grower named Ann joins, describes her pump and her field, sends her records, and asks what to do on June 2. Her field's `efficiency_percent` is the share of the pumped water that reaches its roots, and its `rainfall` is what its own rain gauge caught.

```sh
sign_in() { curl -s 127.0.0.1:8080/$1 --json "$2" | sed 's/.*"token":"\([^"]*\)".*/\1/'; }
send() { curl -s -w '\n' -X $1 127.0.0.1:8080$2 -H "Authorization: Bearer $token" --json "$3"; }

token=$(sign_in login '{"name": "admin", "password": "a long secret"}')
send PUT /soils/loam '{"field_capacity_percent": 30, "wilting_point_percent": 10}'
send PUT /crops/maize '{"base_c": 10, "ceiling_c": 30, "stages": [
  {"name": "seedling", "from_degree_days": 0, "water_use_factor": 0.5, "root_depth_mm": 250, "allowed_depletion_percent": 50},
  {"name": "leafy", "from_degree_days": 300, "water_use_factor": 1.2, "root_depth_mm": 500, "allowed_depletion_percent": 40}]}'
send PUT /sensor-rules/standard '{"min_percent": 2, "max_percent": 60, "stuck_readings": 3,
  "stuck_within_percent": 0.1, "max_jump_percent": 5, "correction_percent": 50}'

token=$(sign_in join '{"name": "ann", "password": "another long secret"}')
send PUT /pumps/well '{"liters_per_minute": 1000, "hours_per_day": 10}'
send PUT /fields/north '{"area_m2": 10000, "soil": "loam", "crop": "maize", "sensor_rules": "standard",
  "pump": "well", "efficiency_percent": 80, "planted_on": "2026-06-01", "moisture_at_planting_percent": 21}'
send POST /weather '{"days": [{"date": "2026-06-01", "low_c": 15, "high_c": 25, "et0_mm": 5, "rain_mm": 0}]}'
send POST /forecast '{"days": [{"date": "2026-06-02", "low_c": 16, "high_c": 28, "et0_mm": 6, "rain_mm": 0}]}'
send POST /fields/north/rainfall '{"rainfall": [{"date": "2026-06-01", "rain_mm": 0.4}]}'
send POST /fields/north/waterings '{"waterings": [{"date": "2026-06-01", "time": "07:00", "minutes": 20}]}'
send POST /fields/north/readings '{"readings": [
  {"date": "2026-06-02", "time": "05:00", "sensor": "probe", "moisture_percent": 18},
  {"date": "2026-06-02", "time": "06:00", "sensor": "probe", "moisture_percent": 44}]}'

curl -s '127.0.0.1:8080/advice?date=2026-06-02' -H "Authorization: Bearer $token"
```

The last reply is the advice. Its one run tells Ann to pump for 312 minutes on June 2:

```json
{"date":"2026-06-02","field":"north","pump":"well","minutes":312,"water_mm":24.9,"room_mm":25.0,"is_cut_short":false,"is_early":false}
```

## Reading the advice
- `runs` says what to pump, by date and then most urgent first. A run is cut short if its pump's time, and not the soil's room, made it shorter. It's early if its field wasn't due that day.
- `fields` lists the fields, most urgent first. Each has an `urgency` of `today`, `soon` or `not_due`, and the date that it's `due_on`. Its `outlook` is how its account will go on if you follow the advice, and `too_dry_on` lists the days that will end below the refill point even so.
- `unadvised` lists the fields that aren't planted yet, or that lack a day of weather, each with that date.
- `pump_days` has each pump on each planned day, by date and then name. It gives the `available_minutes` that recorded waterings have left, and the `planned_minutes`.
- `planned_through` is the plan's last day. The plan goes as far as the forecast does without a gap, up to two weeks in all, and `not_due` says nothing beyond it.

Each field's `evidence` has its soil, its sensor rules and its pump, and these three things:
- `recent_days` has the last seven days of the account, with each day's stage and the readings that were used or distrusted. In the example, the reading of 44 is distrusted because it has `jumped`.
- `last_trusted_reading_on` is the latest day since planting on which a reading was trusted, so no sensor has checked the account since then. It's left out if there has been none.
- `past_days_with_only_a_forecast` counts the days from planting through yesterday that have a forecast but no measured weather. The account takes their temperatures and ET0 from the forecast, and counts only the rain that the field's own gauge caught. Send the measured weather to put them right.

## Setting a timer's step
If a pump's timer is set in steps, save the pump with `step_minutes`, which is a whole number from 1 to 120. It's 1 if it's left out, even when you replace a pump that had one.

```sh
send PUT /pumps/well '{"liters_per_minute": 1000, "hours_per_day": 10, "step_minutes": 15}'
```

Each of its runs, early or not, is then rounded up to whole steps, so 438 minutes becomes 450. The amounts, outlooks and `pump_days` count the minutes that you're told to set. Record a watering with the minutes that really ran, which are never rounded.

**A run is rounded down if the longer one wouldn't fit** the soil's room or the pump's hours. It gets as many whole steps as do fit, so the 312 minutes above, which fill the soil, become 300. If not even one step fits, the field gets no run that day, and its `too_dry_on` shows it. That can be every day for a small field on a strong pump.

## Watering early
Fields that fall due together can be too much for their pump, and a pump may be stopped on the day that it's needed. To plan for that, send the pump's hours for those dates, and save it with `"water_early": true`, which is false if it's left out.

Each day, the fields that are due get their runs first. Then the pump's other fields are considered, driest first. One gets an early run only if that leaves some field less far below its refill point on some day, and none further below on any. The field that's helped may be another one.

**This won't always find the best plan.** It tries one run at a time, so it misses runs that only help together, and a shorter one that would help where a full one doesn't. **It sees no further than `planned_through`,** so a stop after the forecast's last day changes nothing.

A field's `urgency`, `due_on` and place in the list are what they'd be with no early runs, so one that's only `soon` may have a run today. Its `outlook` and `too_dry_on` count all of its runs.

## How far to trust a sensor
The sensor rules distrust a reading that's out of range, that's stuck at one value, or that jumps too far. But no rule can always tell a failed sensor from a real change. The service may believe a wrong first reading, or a drift in small steps. It may also believe a sensor that sticks at a value which a fall or added water could explain, or a stuck one that flickers by more than `stuck_within_percent`.

A wrong reading that's believed can get the right ones after it distrusted. Delete it, and they're judged afresh.

Trusted readings correct the account, and the corrected account sets the soil's room. A `correction_percent` of 100 gives the sensors the most weight. With less, a field may be watered while a sensor reads full.

A reading counts as no wetter than field capacity and no drier than the wilting point, so a day's `sensed_percent` may differ from the mean of the readings as they're listed. It has seen only the whole minutes of watering that had run by its time. So a later watering doesn't cancel its correction, and one that's still running from the night before isn't erased by it.

**A sensor stands for the whole root zone,** however deep the roots are.

## Limits
- **The water that deeper roots reach is an estimate.** That soil is taken to have the field's planting moisture, plus what the account has drained since and roots haven't yet reached, up to field capacity.
- **A watering's time is its start.** Resending it with another time counts it twice, so withdraw the first by sending it with 0 minutes.
- **Deleting a growing season's records can change today's advice,** since the account and the verdicts are worked out afresh from planting.
- **Distrusted readings count toward a grower's quotas** until they're deleted, so a broken sensor can crowd out a good one.
- **Passwords can't be changed.**
- **Anyone who can reach the service may join** as a grower. Batches on a full field can take gigabytes of disk for a while, since each rewrites every day that it touches, and so can deletes of readings. So leave disk to spare, or limit who can reach it. The largest deletes also make other changes wait for a second or two.

## Routes
| Who | Route | For |
|-|-|-|
| Anyone | `POST /join`, `POST /login` | A member's `id` and `token` |
| Anyone | `GET /healthz` | Readiness |
| The admin | `PUT /members/:id/role` | `{"role": "agronomist"}` or `{"role": "grower"}` |
| Agronomists | `PUT /soils/:name`, `/crops/:name`, `/sensor-rules/:name` | Adding or replacing a row of the tables |
| Members | `GET /soils`, `/crops`, `/sensor-rules` | Reading the tables |
| Members | `POST /logout`, `DELETE /me` | Leaving. The second deletes their farm |
| Growers | `GET /pumps`, `PUT` or `DELETE /pumps/:name` | Their pumps |
| Growers | `POST /pumps/:name/hours`, `GET` or `DELETE /pumps/:name/hours?from=&to=` | A pump's hours on particular dates, sent as `{"days": [{"date": "2026-06-03", "hours": 0}]}`. Deleting them restores its `hours_per_day` |
| Growers | `GET /fields`, `PUT` or `DELETE /fields/:name` | Their fields |
| Growers | `POST /weather`, `POST /forecast`, `GET` or `DELETE /weather?from=&to=` | Their farm's weather |
| Growers | `POST /fields/:name/readings`, `/rainfall`, `/waterings`, `GET` or `DELETE /fields/:name/records?from=&to=` | A field's records |
| Growers | `DELETE /fields/:name/readings?from=&to=`, with an optional `&sensor=` | Deleting those days' readings, or just that sensor's, trusted or not. Rainfall and waterings stay |
| Growers | `GET /fields/:name/account?date=` | Each day since planting |
| Growers | `GET /advice?date=` | The advice on that day |

A `DELETE` with a query parameter that isn't shown here is refused, and deletes nothing. Other methods ignore such parameters.

Amounts of water, moisture, temperatures and hours have one decimal place. NOTES.md has the rest of the rules, including how much a grower may store.

## What's proved and what's tested
The compiler checks a proof for every possible farm, while a test tries only some. The numbers here are those of the rules in NOTES.md.

The proofs stop in three places.
- **They're about the account, and not the real soil.** A wrong reading that's believed, or water that nobody recorded, can make the account show more room than the soil has.
- **They don't cover storage or HTTP,** apart from rule 6's. Saving records, loading a farm and writing the reply are only tested. No proof says that a record is accepted, or that a request can't fail or run out of memory.
- **Those about sensors cover one reading or one day at a time.** It's only tested that every reading is judged before it's used, and that each sensor's history is carried through the season.

**The account (1, 13).** It's proved that every day since planting balances exactly, shows the sensors' correction separately, and opens with what the day before closed with. It's also proved that soil which roots newly reach is credited with its water at planting, to within a tenth of a millimeter, and beyond that only with water that has drained. For outlooks, that last part is only tested. Working out each day's stage and amounts from the records is only tested too, and that includes the size of a correction.

**Sensors (2, 7, 8, 12).** Four things are proved. A reading is distrusted if it's out of range, or rises by more than `max_jump_percent` beyond what water explains. Leaving out a distrusted reading changes neither its day's account nor what the next day starts from. A watering that began after a day's readings changes neither their verdicts nor that day's correction. Deleting a day's readings removes just the chosen ones. It's only tested how much of a rise water explains, which readings are stuck, replaced or have fallen too far, and that the whole advice is as if distrusted or deleted readings were never sent.

**Runs (3, 4, 11).** It's proved that every run is whole steps and fits the room in its field's outlook, which starts from today's account and counts every run. It's also proved that a pump's runs fit its hours for that date, less the waterings that were recorded on any field. The outlook's forecast rain, crop use and later capacity are only tested. So are finding the deleted waterings, and rounding a run up when that fits.

**Urgency (5).** It's proved that every field with an account is advised, and that runs and fields come in order of urgency. It's also proved that if a field is left too dry with room for another step, its pump has less than a step left that day, and gave no time to a less urgent field. The refill point, the comparison with it, and how far a run goes beyond the day's need are only tested. So are `too_dry_on`, `is_cut_short`, `unadvised` and how far the plan reaches.

**Watering early (9, 10).** It's proved that only a pump which waters early has early runs, and only on a day when its due fields have had all that they can use. That they do no harm is checked on every call: the request fails if any field would end a day further below its refill point than with no early runs. It's only tested that this never happens, that the plan it compares with is the one for `water_early` off, and that the right early runs are chosen.

**Privacy (6).** It's proved that a farm's saved pumps, fields, records and weather can be opened only in the name of the signed-in member, or by the store for its indexes. That doesn't cover the names and dates that they're filed under. It's only tested that no reply to anyone else, even the admin, depends on any of those, and how long a reply takes isn't compared.

**Changes (6, 14).** Nothing is proved about who may change what. Instead, every change is checked before it's saved: only agronomists change the tables, a grower changes only their own farm and keeps within the quotas, and a delete neither removes something that's still in use nor gives a pump today's time back. It's only tested that a delete with a stray parameter deletes nothing.

The tests compare every amount, verdict and run with a separate, plain version of the rules, on generated farms of up to 130 days and after generated requests. Others cover crashes, disk faults and requests that race. Farms at the quotas are tested too, and their reports take up to a few seconds. The script that fills every quota, slow/largest.py, is run by hand.
