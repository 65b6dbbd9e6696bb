#!/usr/bin/env python3
"""Deletes readings in one request from fields that are at their growers' quotas."""
from support.farms import (
    ALL_DATES, FIELD_DAYS, RECORDS, add_tables, days_ago, longest_name, new_farm, reading, send, timed,
)
from support.service import Server


def deleting_readings_at_every_quota(days):
    """The first delete takes one reading from each day, and so rewrites all that the field has."""
    grower, name = new_farm(f"cleared{days}", 1), longest_name(0)
    grower.call("PUT", f"/pumps/{name}", {"liters_per_minute": 100_000, "hours_per_day": 24})
    grower.call("PUT", f"/fields/{name}", {**grower.call("GET", "/fields")["0"], "pump": name})
    readings = [reading(n % days, 86_399 - n // days, n // days, -10**17) for n in range(RECORDS)]
    readings.sort(key=lambda it: it["date"])
    send(grower, name, "readings", readings)
    send(grower, name, "waterings", [{"date": it["date"], "time": it["time"], "minutes": 1} for it in readings])
    send(grower, name, "rainfall", [{"date": days_ago(n), "rain_mm": 2_000} for n in range(days)])

    path = f"/fields/{name}/readings"
    one_more = {"readings": [reading(0, 0, 0)]}
    grower.call("POST", path, one_more, 409)
    for sensor, left in [(f"&sensor={longest_name(0)}", RECORDS - days), ("", 0)]:
        timed(grower, "DELETE", f"{path}?{ALL_DATES}{sensor}", status=204)
        grower.call("POST", path, one_more, 204)
        saved = timed(grower, "GET", f"/fields/{name}/records").values()
        assert sum(len(day["readings"]) for day in saved) == left + 1
        assert sum(len(day["waterings"]) for day in saved) == RECORDS
        assert [day["rain_mm"] for day in saved] == [2_000] * days


def deleting_readings_frees_field_days():
    grower = new_farm("emptied", 1)
    send(grower, 0, "readings", [reading(n * FIELD_DAYS // RECORDS, 0, n) for n in range(RECORDS)])
    new_day = {"rainfall": [{"date": days_ago(FIELD_DAYS), "rain_mm": 1}]}
    grower.call("POST", "/fields/0/rainfall", new_day, 409)

    timed(grower, "DELETE", f"/fields/0/readings?{ALL_DATES}", status=204)
    assert grower.call("GET", "/fields/0/records") == {}
    grower.call("POST", "/fields/0/rainfall", new_day, 204)


with Server():
    add_tables()
    deleting_readings_at_every_quota(days=350)
    deleting_readings_at_every_quota(days=FIELD_DAYS)
    deleting_readings_frees_field_days()
