# Reviews

## 2027-01-08, of c94b236
Two bugs, both where a correct reading meets a recorded watering. Each follows the wording under "Sensors" in NOTES.md, but breaks rule 3 and SPEC.md's promise that watering never exceeds the soil's remaining capacity. None was found in the pumps' steps.

The cases use README.md's loam and well. Field a is like its north, with a crop of one stage (factor 1, roots 500 mm, allowed depletion 40%), so it holds 100 mm and a minute puts on 0.08 mm. The sensor rules are the standard ones, with a `correction_percent` of 100 in the two bugs. June 1 to 7, 2026 have a forecast of 15 to 25 °C, ET0 5 mm and no rain.

### Bugs
**1. A reading taken during an overnight watering erases that watering, and the field is watered again.**
- **Input:** Plant a on June 1 at 22%. Record the advised 500 minutes (40 mm) at 23:30 on June 1. Send what a correct probe reads: 21.5 at 12:00 on June 1, 21.5 at 00:00 and 28.5 at 12:00 on June 2, and 28 at 00:00 and 27.5 at 12:00 on June 3. Ask for June 3's advice.
- **Right answer:** No run. The records and the probe agree that June 3 opens with 90 mm, which leaves room for 10. That's the answer if the watering is at 14:00, and the probe reads 29 at midnight.
- **What it did:** It advised **531 minutes (42.4 mm)** on June 3, with a `room_mm` of 42.5. June 2 has a correction of −32.5 mm, and the three readings after the watering have all `jumped`, though it explains them. With a `correction_percent` of 50, they've still `jumped`, and the correction is −16.2 mm.

**2. Recording a watering cancels the correction from a reading taken before it, so the same water is advised twice.**
- **Input:** Give the well 24 hours. Plant a on June 1 at 18%, and send a reading of 22 at 05:00 that day. June 1's advice is 500 minutes (40 mm), for a room of 40 mm. Record 250 minutes (20 mm) at 07:00, and ask again.
- **Right answer:** A room of 20 mm, and no run of more than that. The soil held 60 mm at 05:00, and got 20 more afterward.
- **What it did:** It advised **500 minutes (40 mm) again**, with a `room_mm` of 40. The correction went from 20 mm to 0. Recording all 500 minutes instead closes the day at 75 mm, where the advice had said 95. With a `correction_percent` of 50, the 20 mm takes only 10 off the room.

### For the owner to decide
These look deliberate, but could hurt a grower.
- **A misspelled `sensor` deletes every sensor's readings.** `DELETE /fields/a/readings?from=…&to=…&sensors=c` got 204 and deleted them all. Should a delete refuse a parameter that it doesn't know?
- **A long step can leave a field unwatered, with no reason given.** With a step of 60, a field of 400 m² gets no run in 14 days and dries to 0 mm, and one of 600 m² waits 8 days. A pump with a step of 120 and 1.5 hours a day is accepted, and never runs. Should the advice say why?
- **A wrong first reading can put off a needed run.** On a field at 18%, a reading of 55 moved its run from June 1 to June 3, and the next day's correct 17 had `jumped`.
- **A field can be watered while its probe reads full.** Planted at 14%, with a trusted reading of 30, it was told to take 40 mm.
- **Rain that was only forecast is missed, or counted twice.** After 40 mm that nobody recorded, the probe's rise from 22 to 29 had `jumped`, and the field was told to take 44.9 mm. And once a probe had seen today's forecast 15 mm (18 to 21, at a `correction_percent` of 100), the outlook added it again, and a needed run moved to June 3.
- **Deleting a mistyped watering doesn't give the pump its time back.** After 600 minutes were deleted, the well had 0 available and a due field got no run. No route lists the deleted watering, though withdrawing it takes its exact time.
- **A stop after the forecast's last day is ignored without warning.** With three days of forecast, and the well stopped for the next eleven, a field at 28% was `not_due` and got no early run.

### What else was tried, with nothing found
- The ticket's cases 1 and 5, bad steps, odd names and times, the years 0 and 9999, and the largest readings.
- 700 random farms with steps, dated hours and early runs. The runs' sizes and `is_cut_short` were recomputed, and the shortfalls and order compared with `water_early` off.
- A stranger, another grower and the admin on someone's farm, a demoted agronomist, and a deleted member's name taken again.
- Sixteen callers sending repeated records at once, a kill during writes, and a second server on the same data. A data file cut in half loses what was cut, and the store logs that it was torn.
- 200 fields on one pump that waters early, with 3,660 days of weather, 500,000 readings and 500,000 waterings. Advice took about 1 s, or 2 s with six callers at once.

## 2027-01-08, of 5bf7035
No new bug. The code is the same as in the review above, so its two bugs stand, and this one looked elsewhere. The cases have that review's setting, but the standard `correction_percent` of 50 unless they say otherwise.

### For the owner to decide
These follow NOTES.md or the server library, but could hurt a user. The worst come first.
- **When roots deepen, a run can be far more than the soil has lost.** The new soil is taken to be as moist as the top, even if the field was planted full. Take a crop whose roots go from 250 mm (allowed depletion 50%) to 1,000 mm (40%) at 40 degree days, a well with 24 hours, and a field planted at 30%. It loses 20 mm in four days, and is told to take **80 mm** on June 5. It errs the other way too: README.md's maize, planted at 12% and given just enough rain to keep its top 250 mm full, is credited with 50 mm on the day its roots deepen, where the planting moisture gives 5. Should new soil have the moisture that it had at planting?
- **One blip a day gets a stuck probe believed every day.** On a field planted at 28%, a probe read 28 every hour for 20 dry days, but 27.8 at 03:00. Most of its readings were `stuck`, yet a 28 was used each day. June 20 closed at 80 mm, with no run until June 25. Without the blips, it closed at 0 mm and was due that day.
- **The admin's password can't be changed, and the admin can't be demoted.** After a restart with a new `ADMIN_PASSWORD`, the old one still logged in and the new one got 401. A second admin, added by a new `ADMIN_NAME`, got 403 `outranked` for demoting the first, who could still change the soils. No route changes or resets any member's password, so a grower who forgets theirs loses their farm.
- **Deleting old records, as the quotas' messages say to, can change today's advice.** A probe that failed from 26 to 55 on June 2 had `jumped` every day. Once June 1 to 5's readings were deleted, its 55 was trusted, and June 7's run moved to June 12. Deleting a day that had a 40 mm watering moved a run from June 9 to June 3. With a probe in each of 200 fields reporting every 15 minutes, the readings' quota lasts 26 days, so such deletes would be routine. Should the messages warn against deleting from a growing season?
- **A wet probe counts for more than a full soil.** Readings are averaged before they're held to field capacity. On a field at 18%, probes reading 18 and 30 leave its run on June 1. With 18 and 42 they average 30, and the run moves to June 3, though 42 counts as no fuller than 30.
- **A corrected reading can be refused as `stuck`, and the mistake is then used.** Send 22 at 05:00 and 06:00 on June 1, a mistyped 26 at 07:00, and then the right 22 for 07:00. The 26 was used, and June 1's run moved to June 3.
- **An evening reading has that day's use taken off it again.** At a `correction_percent` of 100, on a field planted at 18%, a reading of 22 (60 mm) at 23:59 closed June 1 at 55 mm. June 2's run was 44.9 mm, for soil with room for 40. No watering is needed for this, unlike the bugs above.
- **A watering that's sent again with a corrected time counts twice.** 250 minutes at 07:00 and 250 at 07:05, on one field and pump, were both accepted. They put 40 mm in the account and took 500 minutes off the well. Should overlapping waterings be refused?
- **A field that its pump can't keep up with takes all of the pump's time.** A field of 100,000 m² at 10% got the well's 600 minutes on all 14 days, and closed each at 0 mm. One of 500 m² on that well, which needed 25 minutes on June 1, got none and dried to 0 mm too. Both did list those days in `too_dry_on`.

### What else was tried, with nothing found
- Data saved by the builds of 5b9b3f7, cace660 and 7838f07, each stopped by a kill and cleanly. The records were kept, old sessions worked, and pumps got a step of 1. Those builds refuse to start on newer data, and leave it whole.
- 150 random farms with steps, stops, early runs and changing roots, whose advice was followed for 14 days while the forecast came true. Each day's plan was the rest of the first day's, and the final accounts equaled the first outlooks. Recording a run never brought more for that field that day than a minute or two, from rounding.
- A data file that can't grow: the write got 507, and just the acknowledged ones were there after a restart. A data folder reached through a link.
- A field with ten probes reporting every five minutes for 170 days. Batches that touched every day took under 0.3 s, and nine callers reading it held up another grower's writes by under 0.2 s.
- Unknown, repeated and null JSON fields, odd forms of times and numbers, periods that end before they start, and names with `+`, `&`, `%`, spaces or accents in paths and in `sensor=`.
- Joining as `admin` before the admin was added, which gives no role. Guessing passwords, which slows to one try in 30 s.
