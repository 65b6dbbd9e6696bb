#!/usr/bin/env python3
"""Fills farms to their quotas, in the largest batches, and then uses every report and delete."""
import datetime
import json
import time
from urllib.parse import quote

from support.service import Client, Server

FIELDS = 200
WEATHER_DAYS = 3_660
FIELD_DAYS = 75_000
RECORDS = 500_000
BATCH = 10_000
BATCH_BYTES = 2_000_000
READINGS_PER_DAY = 3_000

TODAY = datetime.date(2026, 6, 1)
SEASON_DAYS = WEATHER_DAYS - 13


def days_ago(days):
    return str(TODAY - datetime.timedelta(days=days))


def longest_name(number, filler="x"):
    return filler * ((64 - len(str(number))) // len(filler.encode())) + str(number)


def timed(grower, method, path, body=None, status=200):
    start = time.monotonic()
    reply = grower.call(method, path, body, status)
    print(f"{time.monotonic() - start:6.2f} s  {method} {path}", flush=True)
    return reply


def add_tables():
    admin = Client("/login", "admin")
    admin.call("PUT", "/soils/loam", {"field_capacity_percent": 30, "wilting_point_percent": 10})
    stages = [
        {"name": longest_name(n), "from_degree_days": n * 700, "water_use_factor": 3,
         "root_depth_mm": 100 * (n + 1), "allowed_depletion_percent": 40}
        for n in range(50)
    ]
    admin.call("PUT", "/crops/tree", {"base_c": 10, "ceiling_c": 30, "stages": stages})
    admin.call("PUT", "/sensor-rules/patient", {
        "min_percent": 2, "max_percent": 60, "stuck_readings": 100,
        "stuck_within_percent": 0, "max_jump_percent": 5, "correction_percent": 50,
    })


def new_farm(name, fields):
    grower = Client("/join", name)
    weather = {"low_c": 15, "high_c": 25, "et0_mm": 50, "rain_mm": 1}
    days = [{"date": days_ago(n), **weather} for n in range(-13, SEASON_DAYS)]
    grower.call("POST", "/forecast", {"days": days}, 204)
    grower.call("POST", "/weather", {"days": days[14:]}, 204)
    for n in range(fields):
        grower.call("PUT", f"/pumps/{n}", {"liters_per_minute": 100_000, "hours_per_day": 24})
        grower.call("PUT", f"/fields/{n}", {
            "area_m2": 100_000_000, "soil": "loam", "crop": "tree", "sensor_rules": "patient",
            "pump": str(n), "efficiency_percent": 100, "planted_on": days_ago(SEASON_DAYS - 1),
            "moisture_at_planting_percent": 30,
        })
    return grower


def send(grower, field, kind, records):
    size = min(BATCH, BATCH_BYTES // len(json.dumps({kind: records[:1]})))
    for start in range(0, len(records), size):
        grower.call("POST", f"/fields/{field}/{kind}", {kind: records[start:start + size]}, 204)


def reading(days, second, sensor, moisture=12, filler="x"):
    clock = f"{second // 3600:02}:{second // 60 % 60:02}:{second % 60:02}"
    return {"date": days_ago(days), "time": clock, "sensor": longest_name(sensor, filler), "moisture_percent": moisture}


def most_fields():
    grower = new_farm("wide", FIELDS)
    days = FIELD_DAYS // FIELDS
    for field in range(FIELDS):
        send(grower, field, "readings", [reading(n % days, n, n % 7) for n in range(RECORDS // FIELDS)])
    grower.call("POST", "/fields/0/readings", {"readings": [reading(0, 0, 99)]}, 409)

    advice = timed(grower, "GET", f"/advice?date={TODAY}")
    assert len(advice["fields"]) == FIELDS and len(advice["runs"]) == FIELDS * 14
    assert all(run["minutes"] == 1_440 for run in advice["runs"])
    assert len(timed(grower, "GET", "/weather")) == WEATHER_DAYS
    timed(grower, "DELETE", "/weather?from=0000-01-01&to=9999-12-31", status=204)
    timed(grower, "DELETE", "/me", {"password": "wide password"}, 204)


def most_readings_in_one_field(name, moisture, listed_as):
    """Every reading is from a different sensor."""
    grower = new_farm(name, 1)
    readings = [reading(n // READINGS_PER_DAY, 0, n, moisture) for n in range(RECORDS)]
    send(grower, 0, "readings", readings)
    timed(grower, "POST", "/fields/0/readings", {"readings": readings[::RECORDS // BATCH]}, 204)

    account = timed(grower, "GET", f"/fields/0/account?date={TODAY}")
    assert sum(len(day[listed_as]) for day in account["days"]) == RECORDS
    assert len(timed(grower, "GET", f"/advice?date={TODAY}")["runs"]) == 14
    assert sum(len(day["readings"]) for day in timed(grower, "GET", "/fields/0/records").values()) == RECORDS

    send(grower, 0, "waterings", [{"date": str(TODAY), "time": "00:00", "minutes": 1_440}])
    assert len(grower.call("GET", f"/advice?date={TODAY}")["runs"]) == 13
    timed(grower, "DELETE", "/fields/0", status=204)


def most_evidence():
    """Every reading is in the last week, and is shown in the advice."""
    fields = 25
    grower = new_farm("recent", fields)
    readings = [reading(n % 7, 0, n) for n in range(RECORDS // fields)]
    for field in range(fields):
        send(grower, field, "readings", readings)

    advice = timed(grower, "GET", f"/advice?date={TODAY}")
    days = [day for field in advice["fields"] for day in field["evidence"]["recent_days"]]
    assert sum(len(day["readings_used"]) for day in days) == RECORDS


def costliest_filler():
    """Of the characters that a sensor's name may have, the one that makes the longest reply."""
    grower, sizes = new_farm("probe", 1), {}
    for days, filler in enumerate([chr(code) for code in range(256)] + ["\u2028", "\U0001f4a7"]):
        batch = {"readings": [reading(days, 0, 0, filler=filler)]}
        if grower.request("POST", "/fields/0/readings", batch)[0] == 204:
            path = f"/fields/0/records?from={days_ago(days)}&to={days_ago(days)}"
            sizes[filler] = len(grower.request("GET", path)[1])
    return max(sizes, key=sizes.get)


def most_distrusted_evidence(filler):
    """However much room they take in the evidence, distrusted readings leave the runs as they were."""
    fields = 25
    grower = new_farm("doubted", fields)
    runs = grower.call("GET", f"/advice?date={TODAY}")["runs"]
    readings = [reading(n % 7, 0, n, -10**17, filler) for n in range(RECORDS // fields)]
    for field in range(fields):
        send(grower, field, "readings", readings)

    assert timed(grower, "GET", f"/advice?date={TODAY}")["runs"] == runs


def most_days_in_one_field():
    grower = new_farm("long", 1)
    dates = [days_ago(n) for n in range(FIELD_DAYS)]
    send(grower, 0, "rainfall", [{"date": date, "rain_mm": 2_000} for date in dates])
    send(grower, 0, "waterings", [{"date": date, "time": "00:00", "minutes": 1_440} for date in dates])
    assert len(timed(grower, "GET", "/fields/0/records")) == FIELD_DAYS
    timed(grower, "DELETE", "/fields/0/records?from=0000-01-01&to=9999-12-31", status=204)


def water_every_minute(grower):
    send(grower, 0, "waterings", [
        {"date": days_ago(n // 1_440), "time": f"{n // 60 % 24:02}:{n % 60:02}", "minutes": 1}
        for n in range(RECORDS)
    ])


def most_waterings_in_one_field():
    """The last day's waterings still fill the pump once their field is gone."""
    grower = new_farm("watered", 1)
    water_every_minute(grower)
    field = grower.call("GET", "/fields")["0"]
    timed(grower, "DELETE", "/fields/0", status=204)

    grower.call("PUT", "/fields/0", field)
    runs = grower.call("GET", f"/advice?date={TODAY}")["runs"]
    assert [run["date"] for run in runs] == [days_ago(-n) for n in range(1, 14)]


def both_quotas_in_one_field(filler):
    grower, pump = new_farm("full", 1), longest_name(0, '"')
    grower.call("PUT", f"/pumps/{quote(pump)}", {"liters_per_minute": 100_000, "hours_per_day": 24})
    grower.call("PUT", "/fields/0", {**grower.call("GET", "/fields")["0"], "pump": pump})
    water_every_minute(grower)
    send(grower, 0, "readings", [reading(n // 1_440, 0, n, -10**17, filler) for n in range(RECORDS)])

    days = timed(grower, "GET", "/fields/0/records").values()
    assert sum(len(day["readings"]) + len(day["waterings"]) for day in days) == 2 * RECORDS
    assert len(timed(grower, "GET", f"/fields/0/account?date={TODAY}")["days"]) == SEASON_DAYS
    assert len(timed(grower, "GET", f"/advice?date={TODAY}")["runs"]) == 13
    timed(grower, "DELETE", "/fields/0", status=204)


with Server():
    add_tables()
    filler = costliest_filler()
    most_fields()
    most_readings_in_one_field("trusted", 12, "readings_used")
    most_readings_in_one_field("distrusted", -999, "readings_distrusted")
    most_evidence()
    most_distrusted_evidence(filler)
    most_days_in_one_field()
    most_waterings_in_one_field()
    both_quotas_in_one_field(filler)
