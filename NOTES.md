# Notes

## Open questions
- **Should readings allow for a watering that began the day before planting?** The account has no watering from before planting, but the minutes that run past midnight do wet the field. So they explain a jump, and what they had still to put on is added to what's sensed, as on any other day.

## Rules that must always hold
1. Every day of my field's water account balances exactly, in tenths of a millimeter, with the sensors' correction on a line of its own. Each day opens with what the day before closed with.
2. A distrusted reading never affects my advice: I'm told just what I'd be told if it had never been sent. This is about the readings that were accepted, since distrusted ones count toward the limits.
3. I'm never told to put on more water than the soil has room for, early or not.
4. I'm never told to run a pump for longer than its hours for that date, counting all of its fields, early runs and what it has already run.
5. A field that needs water isn't passed over while its pump has time, or for a field that's less urgent.
6. Nobody else sees or changes my farm, and only agronomists change the soils, crops and sensor rules.
7. A rise of more than `max_jump_percent` is never trusted unless rain or watering explains the rest, however long the sensor keeps reporting it.
8. After I delete readings, my records, account and advice are just what they'd be if I had never sent those readings.
9. Watering early never leaves any field further below its refill point, on any planned day, than it would be with `water_early` off.
10. An early run never takes time that a due field could use that day.
11. Every run is a whole number of its pump's steps.
12. Recording a watering that began after a day's last reading changes neither that day's correction nor which of its readings are trusted.
13. Soil that roots newly reach is never drier than at planting, and is wetter only by water that has drained.
14. A delete with a parameter that it doesn't take deletes nothing.

## Other rules
### The account
- It counts the water that roots can draw, from 0 at the wilting point to the capacity at field capacity. A moisture outside those counts as empty or full.
- Opening + root change + sensor correction + rain + watering − crop use − drainage = closing.
- It's worked out afresh from the records and today's tables, so a late record, an edited field or an edited table changes past days too.
- Missing weather is never guessed. A field has no account or advice until every day from its planting through today has measured weather or a forecast.
- A day's warmth is the mean of its low and high, each held between the crop's base and ceiling, less the base. Its stage is set by the warmth before that day.
- Crop use is ET0 times the stage's factor, to the nearest tenth, and never more than the soil has. What then doesn't fit drains.
- Soil that roots newly reach has the field's planting moisture, plus the drainage of earlier days, up to field capacity. Drained water counts only once, and what doesn't fit waits for the next deepening. An outlook does the same, with its own drainage from today on.
- The planting moisture's part is how much more the deeper root zone held at planting than the shallower one, with each rounded down.
- Roots that get shallower leave soil that's as moist as the rest. Its water isn't drainage, and if they deepen again, that soil counts as newly reached.
- A field's gauge overrides the farm's measured rain. Forecast rain never enters the account, though a forecast's temperatures and ET0 stand in for measured ones.
- A watering's water counts wholly on its date, at the flow that the field's pump had when it was first sent. Its depth is rounded down.

### Sensors
- A reading is `out_of_range` below `min_percent` or above `max_percent`.
- It's `replaced` if one that was sent later, for the same sensor and time, is trusted. That one is judged as if the first had never been sent.
- It's `stuck` if its sensor's last `stuck_readings` − 1 trusted readings are all within `stuck_within_percent` of it.
- It has `jumped` if it's below the last trusted one by more than `max_jump_percent` for each day between them, counting at least one.
- It has also `jumped` if it's above that one by more than `max_jump_percent`, counted once, plus what rain and watering explain.
- A reading has seen only the whole minutes of a watering that had run by its time.
- Rain counts from the last trusted reading's day through this one's, both included. Watering counts by the minutes that ran from the start of that day up to this reading's time.
- Each day's rain and minutes explain as much as they'd raise the moisture around that day's roots, rounded down. But in all they explain no more than the distance from that reading up to field capacity, and nothing from there or above.
- A reading is judged only against the trusted ones before it. So a distrusted one never counts against its sensor, and a stuck sensor's first readings stay trusted.
- A sensor's first reading after planting is judged only by its range.
- A day's moisture, its `sensed_percent`, is the mean of each sensor's last trusted reading, with each first held between the wilting point and field capacity. Readings are judged and listed as sent.
- That moisture corrects the account by `correction_percent` of how far it's outside what can be explained by the day's use, its rain, and the part of its own waterings that the reading had seen. With several sensors, that's the mean of the depths that their readings had seen, rounded down.
- Before that correction, what the previous day's waterings had still to put on is added to the water that was sensed, up to full. It's averaged in the same way, and isn't in `sensed_percent`.

### Advice
- A field is due on a day that would end with more than the stage's allowed depletion. A stage that allows 100% is never watered, which is how a crop's watering ends.
- The field that's due soonest is most urgent. Then it's the one with the least water as a share of its refill point, and then the first by name. A field's `urgency`, `due_on` and place in the list are what they'd be with no early runs. Each day's pump time is shared by that day's dryness.
- A run fills the soil, less the next two days' forecast rain, but is at least enough for its own day if that fits. The room allows for that day's rain, and not for its use.
- A run, early or not, is rounded up to a whole number of its pump's `step_minutes`. If the soil has no room for that, or the pump has no time, it's as many whole steps as fit, which may be none.
- A run is cut short only if the pump's time took a step off it, and not if the soil's room did.
- Amounts, outlooks, later days and whether an early run helps all count the rounded minutes. Recorded waterings and `available_minutes` are never rounded.
- A pump is one grower's. Its hours run from midnight to midnight, and are those last sent for that date, or else its `hours_per_day`. Today's recorded waterings come off them, even once they or their field have been deleted. Sending one again, for a field of the same name, replaces or withdraws it.
- A watering that runs past midnight comes whole off its own day's hours, and its minutes after midnight come off the next day's too.
- Readings, gauges and waterings after the date that's asked about are ignored, and later weather serves as the forecast.

### Early runs
- Only a pump with `water_early` waters a field that isn't due. The plan is made a day at a time, and that day's due fields get their runs first.
- While the pump has time left, each of its other fields is considered once, in order of that day's dryness and then of name. One whose stage allows 100% depletion is skipped.
- An early run fills the soil, less the next two days' forecast rain. It's cut short to the whole steps that are left.
- It's given only if it helps: some field ends some planned day less far below its refill point, and none ends any day further below. That compares the rest of the plan with and without it, both with the early runs already given and no further ones.

### Records
- Dates and times are the farm's own. A measurement is refused if its date hasn't begun anywhere on Earth.
- A delete with a query parameter that its route doesn't take gets 400, whose `field` is the first such parameter. A caller who isn't signed in gets 401 first. Other methods ignore such parameters.
- A batch or a delete is saved whole or not at all. A number with too many decimal places is refused, and not rounded.
- Every different reading is kept until it's deleted, and counts toward the limits below, trusted or not. An exact copy is kept once.
- Any other record replaces the one with the same date and time, as far as it has those. A forecast never replaces measured weather.
- A watering that's sent again changes only its minutes, and 0 minutes withdraws it. To correct its pump or flow, withdraw or delete it first.
- A day with no records isn't listed. One that was emptied by withdrawing a watering still counts among the field days, until a delete of records or readings covers its date.
- The tables' rows can't be deleted, and nor can a pump that a field uses. Deleting a field deletes its records, apart from the time that its pump ran.
- Replacing a pump keeps its dated hours, and deleting it deletes them. They may be for any date, past or future.
- A sensor's name can't have a control character below U+0020. Readings that were once saved under such a name can still be deleted by it.
- A name has up to 64 bytes, a crop up to 50 stages, a batch up to 10,000 records, and a field up to 3,000 readings and 24 hours of watering a day.
- A grower may keep 200 pumps, 200 fields, 10,000 days of dated hours over all of their pumps, 3,660 days of weather, 500,000 readings and 500,000 waterings, with records on up to 75,000 days over all of their fields.
- A grower's latest 10,000 deleted waterings are kept for their pumps' hours. A delete is refused if it would push out one whose next day isn't over everywhere on Earth.
