# Reviews

## 2027-01-08, of c94b236
Two bugs, both where a correct reading meets a recorded watering. Each follows the wording under "Sensors" in NOTES.md, but breaks rule 3 and SPEC.md's promise that watering never exceeds the soil's remaining capacity. None was found in the pumps' steps.

The cases use README.md's loam and well. Field a is like its north, with a crop of one stage (factor 1, roots 500 mm, allowed depletion 40%), so it holds 100 mm and a minute puts on 0.08 mm. The sensor rules are the standard ones, with a `correction_percent` of 100 in the two bugs. June 1 to 7, 2026 have a forecast of 15 to 25 °C, ET0 5 mm and no rain.

### Bugs
**1. A reading taken during an overnight watering erases that watering, and the field is watered again.**
- **Input:** Plant a on June 1 at 22%. Record the advised 500 minutes (40 mm) at 23:30 on June 1. Send what a correct probe reads: 21.5 at 12:00 on June 1, 21.5 at 00:00 and 28.5 at 12:00 on June 2, and 28 at 00:00 and 27.5 at 12:00 on June 3. Ask for June 3's advice.
- **Right answer:** No run. The records and the probe agree that June 3 opens with 90 mm, which leaves room for 10. That's the answer if the watering is at 14:00, and the probe reads 29 at midnight.
- **What it did:** It advised **531 minutes (42.4 mm)** on June 3, with a `room_mm` of 42.5. June 2 has a correction of −32.5 mm, and the three readings after the watering have all `jumped`, though it explains them. With a `correction_percent` of 50, they've still `jumped`, and the correction is −16.2 mm.

**2. Recording a watering cancels the correction from a reading taken before it, so the same water is advised twice.**
- **Input:** Give the well 24 hours. Plant a on June 1 at 18%, and send a reading of 22 at 05:00 that day. June 1's advice is 500 minutes (40 mm), for a room of 40 mm. Record 250 minutes (20 mm) at 07:00, and ask again.
- **Right answer:** A room of 20 mm, and no run of more than that. The soil held 60 mm at 05:00, and got 20 more afterward.
- **What it did:** It advised **500 minutes (40 mm) again**, with a `room_mm` of 40. The correction went from 20 mm to 0. Recording all 500 minutes instead closes the day at 75 mm, where the advice had said 95. With a `correction_percent` of 50, the 20 mm takes only 10 off the room.

### For the owner to decide
These look deliberate, but could hurt a grower.
- **A misspelled `sensor` deletes every sensor's readings.** `DELETE /fields/a/readings?from=…&to=…&sensors=c` got 204 and deleted them all. Should a delete refuse a parameter that it doesn't know?
- **A long step can leave a field unwatered, with no reason given.** With a step of 60, a field of 400 m² gets no run in 14 days and dries to 0 mm, and one of 600 m² waits 8 days. A pump with a step of 120 and 1.5 hours a day is accepted, and never runs. Should the advice say why?
- **A wrong first reading can put off a needed run.** On a field at 18%, a reading of 55 moved its run from June 1 to June 3, and the next day's correct 17 had `jumped`.
- **A field can be watered while its probe reads full.** Planted at 14%, with a trusted reading of 30, it was told to take 40 mm.
- **Rain that was only forecast is missed, or counted twice.** After 40 mm that nobody recorded, the probe's rise from 22 to 29 had `jumped`, and the field was told to take 44.9 mm. And once a probe had seen today's forecast 15 mm (18 to 21, at a `correction_percent` of 100), the outlook added it again, and a needed run moved to June 3.
- **Deleting a mistyped watering doesn't give the pump its time back.** After 600 minutes were deleted, the well had 0 available and a due field got no run. No route lists the deleted watering, though withdrawing it takes its exact time.
- **A stop after the forecast's last day is ignored without warning.** With three days of forecast, and the well stopped for the next eleven, a field at 28% was `not_due` and got no early run.

### What else was tried, with nothing found
- The ticket's cases 1 and 5, bad steps, odd names and times, the years 0 and 9999, and the largest readings.
- 700 random farms with steps, dated hours and early runs. The runs' sizes and `is_cut_short` were recomputed, and the shortfalls and order compared with `water_early` off.
- A stranger, another grower and the admin on someone's farm, a demoted agronomist, and a deleted member's name taken again.
- Sixteen callers sending repeated records at once, a kill during writes, and a second server on the same data. A data file cut in half loses what was cut, and the store logs that it was torn.
- 200 fields on one pump that waters early, with 3,660 days of weather, 500,000 readings and 500,000 waterings. Advice took about 1 s, or 2 s with six callers at once.
