"""The quotas, and what the scripts use to fill a farm to them."""
import datetime
import json
import time

from support.service import Client

FIELDS = 200
WEATHER_DAYS = 3_660
DATED_HOURS = 10_000
FIELD_DAYS = 75_000
RECORDS = 500_000
BATCH = 10_000
BATCH_BYTES = 2_000_000
READINGS_PER_DAY = 3_000

TODAY = datetime.date(2026, 6, 1)
SEASON_DAYS = WEATHER_DAYS - 13
ALL_DATES = "from=0000-01-01&to=9999-12-31"


def days_ago(days):
    return str(TODAY - datetime.timedelta(days=days))


def longest_name(number, filler="x"):
    return filler * ((64 - len(str(number))) // len(filler.encode())) + str(number)


def timed(grower, method, path, body=None, status=200):
    start = time.monotonic()
    reply = grower.call(method, path, body, status)
    print(f"{time.monotonic() - start:6.2f} s  {method} {path}", flush=True)
    return reply


def add_tables():
    admin = Client("/login", "admin")
    admin.call("PUT", "/soils/loam", {"field_capacity_percent": 30, "wilting_point_percent": 10})
    stages = [
        {"name": longest_name(n), "from_degree_days": n * 700, "water_use_factor": 3,
         "root_depth_mm": 100 * (n + 1), "allowed_depletion_percent": 40}
        for n in range(50)
    ]
    admin.call("PUT", "/crops/tree", {"base_c": 10, "ceiling_c": 30, "stages": stages})
    admin.call("PUT", "/sensor-rules/patient", {
        "min_percent": 2, "max_percent": 60, "stuck_readings": 100,
        "stuck_within_percent": 0, "max_jump_percent": 5, "correction_percent": 50,
    })


def new_farm(name, fields):
    grower = Client("/join", name)
    weather = {"low_c": 15, "high_c": 25, "et0_mm": 50, "rain_mm": 1}
    days = [{"date": days_ago(n), **weather} for n in range(-13, SEASON_DAYS)]
    grower.call("POST", "/forecast", {"days": days}, 204)
    grower.call("POST", "/weather", {"days": days[14:]}, 204)
    for n in range(fields):
        grower.call("PUT", f"/pumps/{n}", {"liters_per_minute": 100_000, "hours_per_day": 24})
        grower.call("PUT", f"/fields/{n}", {
            "area_m2": 100_000_000, "soil": "loam", "crop": "tree", "sensor_rules": "patient",
            "pump": str(n), "efficiency_percent": 100, "planted_on": days_ago(SEASON_DAYS - 1),
            "moisture_at_planting_percent": 30,
        })
    return grower


def send(grower, field, kind, records):
    size = min(BATCH, BATCH_BYTES // len(json.dumps({kind: records[:1]})))
    for start in range(0, len(records), size):
        grower.call("POST", f"/fields/{field}/{kind}", {kind: records[start:start + size]}, 204)


def reading(days, second, sensor, moisture=12, filler="x"):
    clock = f"{second // 3600:02}:{second // 60 % 60:02}:{second % 60:02}"
    return {"date": days_ago(days), "time": clock, "sensor": longest_name(sensor, filler), "moisture_percent": moisture}
