# Notes

## Rules that must always hold
1. Every day of my field's water account balances exactly, in tenths of a millimeter, with the sensors' correction on a line of its own. Each day opens with what the day before closed with.
2. A distrusted reading never affects my advice: I'm told just what I'd be told if it had never been sent. This is about the readings that were accepted, since distrusted ones count toward the quotas.
3. I'm never told to put on more water than the soil has room for, early or not.
4. I'm never told to run a pump for longer than its hours for that date, counting all of its fields, early runs and what it has already run.
5. A field that needs water isn't passed over while its pump has time, or for a field that's less urgent.
6. Nobody else sees or changes my farm, and only agronomists change the soils, crops and sensor rules.
7. A rise of more than `max_jump_percent` is never trusted unless rain or watering explains the rest, however long the sensor keeps reporting it.
8. After I delete readings, my records, account and advice are just what they'd be if I had never sent those readings.
9. Watering early never leaves any field further below its refill point, on any planned day, than it would be with `water_early` off.
10. An early run never takes time that a due field could use that day.
11. Every run, early or not, is a whole number of its pump's steps.
12. Recording a watering that began after a day's last reading changes neither that day's correction nor which of its readings are trusted.
13. Soil that roots newly reach is never drier than at planting, and is wetter only by water that has drained.
14. A delete with a query parameter that its route doesn't take deletes nothing. It gets 400, whose `field` is the first such parameter, or 401 if I'm not signed in.

## Other rules
These add to SPEC.md and README.md.

### The account
- A planting moisture below the wilting point counts as empty, and one above field capacity counts as full.
- Opening + root change + sensor correction + rain + watering − crop use − drainage = closing.
- It's worked out afresh from the records and today's tables, so a late record, an edited field or an edited table changes past days too.
- Missing weather is never guessed. A field has no account or advice until every day from its planting through today has measured weather or a forecast.
- A day's warmth is the mean of its low and high, each held between the crop's base and ceiling, less the base. Its stage is set by the warmth before that day.
- Crop use is rounded to the nearest tenth, and is never more than the soil has. Only what doesn't fit after that drains.
- When roots deepen, they find only the drainage of earlier days, and what doesn't fit waits for the next deepening. An outlook does the same, with its own drainage from today on.
- The planting moisture's part of what they find is how much more the deeper root zone held at planting than the shallower one, with each rounded down.
- Roots that get shallower leave soil that's as moist as the rest. Its water isn't drainage, and if they deepen again, that soil counts as newly reached.
- A field's gauge overrides the farm's measured rain. Forecast rain never enters the account, even today's.
- A watering's water counts wholly on its date, at the flow that the field's pump had when it was first sent. Its depth is rounded down.

### Sensors
- A reading is `out_of_range` below `min_percent` or above `max_percent`.
- It's `replaced` if one that was sent later, for the same sensor and time, is trusted. That one is judged as if the first had never been sent.
- It's `stuck` if its sensor's last `stuck_readings` − 1 trusted readings are all within `stuck_within_percent` of it.
- It has `jumped` if it's too far from its sensor's last trusted reading. It may be lower by `max_jump_percent` for each day between them, counting at least one. It may be higher by as much as rule 7 allows.
- The water that explains a rise is the rain from the last trusted reading's day through this one's, and the minutes of watering from the start of that day up to this reading's time. Each day's explains as much as it would raise the moisture around that day's roots, rounded down. In all it explains no more than the distance from that reading up to field capacity, and nothing from there or above.
- A reading is judged only against the trusted ones before it. So a distrusted one never counts against its sensor, and a stuck sensor's first readings stay trusted.
- A sensor's first reading after planting is judged only by its range.
- A day's moisture, its `sensed_percent`, is the mean of each sensor's last trusted reading.
- That moisture corrects the account by `correction_percent` of how far it's outside what can be explained by the day's use, its rain, and the part of its own waterings that the reading had seen. With several sensors, that's the mean of the depths that their readings had seen, rounded down.
- Before that correction, what the previous day's waterings had still to put on is added to the water that was sensed, up to full. It's averaged in the same way, and isn't in `sensed_percent`.
- Readings allow for a watering that began the day before planting, as for any other night's, though the account doesn't have it.

### Advice
- A stage that allows 100% depletion is never watered, early or not, which is how a crop's watering ends.
- The field that's due soonest is most urgent. Then it's the one with the least water as a share of its refill point, and then the first by name. Each day's pump time is shared by that day's dryness.
- A run, early or not, fills the soil, less the next two days' forecast rain, but is at least enough for its own day if that fits. The room allows for that day's rain, and not for its use.
- A pump is one grower's. Its hours run from midnight to midnight, and are those last sent for that date, or else its `hours_per_day`. Today's recorded waterings come off them, even once they or their field have been deleted. Sending one again, for a field of the same name, replaces or withdraws it.
- A watering that runs past midnight comes whole off its own day's hours, and its minutes after midnight come off the next day's too.
- Readings, gauges and waterings after the date that's asked about are ignored, and later weather serves as the forecast.
- The plan is made a day at a time, and each field that isn't due is considered once a day for an early run. That compares the rest of the plan with and without the run, in whole steps, both with the early runs already given and no further ones.

### Records
- Dates and times are the farm's own. A measurement is refused if its date hasn't begun anywhere on Earth.
- A batch or a delete is saved whole or not at all. A number with too many decimal places is refused, and not rounded.
- Every different reading is kept until it's deleted, trusted or not. An exact copy is kept once.
- Any other record replaces the one with the same date and time, as far as it has those. A forecast never replaces measured weather.
- A watering that's sent again changes only its minutes, and 0 minutes withdraws it. To correct its pump or flow, withdraw or delete it first.
- A day with no records isn't listed. One that was emptied by withdrawing a watering still counts among the field days, until a delete of records or readings covers its date.
- The tables' rows can't be deleted, and nor can a pump that a field uses. Deleting a field deletes its records, apart from the time that its pump ran.
- Replacing a pump keeps its dated hours, and deleting it deletes them. They may be for any date, past or future.
- A sensor's name can't have a control character below U+0020. Readings that were once saved under such a name can still be deleted by it.
- A name has up to 64 bytes, a crop up to 50 stages, a batch up to 10,000 records, and a field up to 3,000 readings and 24 hours of watering a day.
- A grower may keep 200 pumps, 200 fields, 10,000 days of dated hours over all of their pumps, 3,660 days of weather, 500,000 readings and 500,000 waterings, with records on up to 75,000 days over all of their fields.
- A grower's latest 10,000 deleted waterings are kept for their pumps' hours. A delete is refused if it would push out one whose next day isn't over everywhere on Earth.
