#!/usr/bin/env python3
"""Asks for advice on farms at the quotas, with every field on one pump that waters early."""
import time

from support.farms import (
    ALL_DATES, DATED_HOURS, FIELD_DAYS, FIELDS, RECORDS, TODAY, add_tables, days_ago, new_farm, reading, send, timed,
)
from support.service import Server

PUMP = {"liters_per_minute": 100_000, "hours_per_day": 24, "water_early": True}


def crowded_farm(name, days_with_readings):
    """Each field starts today with 700 to 900 mm of 1,000, and is due below 600."""
    grower = new_farm(name, FIELDS)
    grower.call("PUT", "/pumps/0", PUMP)
    readings = [reading(n % days_with_readings, n, n % 7, -999) for n in range(RECORDS // FIELDS)]
    for field, saved in grower.call("GET", "/fields").items():
        grower.call("PUT", f"/fields/{field}", {**saved, "pump": "0", "area_m2": 10_000})
        send(grower, field, "readings", readings)
        send(grower, field, "rainfall", [{"date": days_ago(1), "rain_mm": 850 + int(field) * 37 % FIELDS}])
    return grower


def advice_for(grower, et0_mm):
    weather = {"low_c": 15, "high_c": 25, "et0_mm": et0_mm, "rain_mm": 0}
    grower.call("POST", "/forecast", {"days": [{"date": days_ago(-n), **weather} for n in range(14)]}, 204)
    start = time.monotonic()
    advice = timed(grower, "GET", f"/advice?date={TODAY}")
    assert time.monotonic() - start < 10
    assert len(advice["fields"]) == FIELDS and len(advice["pump_days"]) == FIELDS * 14
    assert all(day["planned_minutes"] <= day["available_minutes"] for day in advice["pump_days"])
    return advice


def most_trials(grower):
    """No field is ever due, so an early run is tried for each one on each day."""
    assert advice_for(grower, et0_mm=2)["runs"] == []


def most_dated_hours(grower):
    """The pump stops after four days, which is before any field is due."""
    days = [{"date": days_ago(-4 - n), "hours": 0} for n in range(DATED_HOURS)]
    timed(grower, "POST", "/pumps/0/hours", {"days": days}, 204)
    grower.call("POST", "/pumps/1/hours", {"days": days[:1]}, 409)
    assert len(timed(grower, "GET", "/pumps/0/hours")) == DATED_HOURS

    for step in [1, 7]:  # The second doesn't divide the pump's day.
        grower.call("PUT", "/pumps/0", {**PUMP, "step_minutes": step})
        runs = advice_for(grower, et0_mm=8)["runs"]
        assert len(runs) >= FIELDS and all(run["is_early"] and run["minutes"] % step == 0 for run in runs)

    timed(grower, "DELETE", f"/pumps/0/hours?{ALL_DATES}", status=204)
    timed(grower, "POST", "/pumps/1/hours", {"days": days}, 204)
    timed(grower, "DELETE", "/pumps/1", status=204)


with Server():
    add_tables()
    # The second has all of its readings in the advice's evidence.
    for name, days_with_readings in [("wide", FIELD_DAYS // FIELDS), ("recent", 7)]:
        grower = crowded_farm(name, days_with_readings)
        most_trials(grower)
        most_dated_hours(grower)
