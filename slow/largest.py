#!/usr/bin/env python3
"""Fills farms to their quotas, in the largest batches, and then reads and deletes them."""
from urllib.parse import quote

from support.farms import (
    ALL_DATES, BATCH, FIELD_DAYS, FIELDS, READINGS_PER_DAY, RECORDS, SEASON_DAYS, TODAY, WEATHER_DAYS,
    add_tables, days_ago, longest_name, new_farm, reading, send, timed,
)
from support.service import Client, Server


def most_fields():
    grower = new_farm("wide", FIELDS)
    days = FIELD_DAYS // FIELDS
    for field in range(FIELDS):
        send(grower, field, "readings", [reading(n % days, n, n % 7) for n in range(RECORDS // FIELDS)])
    grower.call("POST", "/fields/0/readings", {"readings": [reading(0, 0, 99)]}, 409)

    advice = timed(grower, "GET", f"/advice?date={TODAY}")
    assert len(advice["fields"]) == FIELDS and len(advice["runs"]) == FIELDS * 14
    assert all(run["minutes"] == 1_440 for run in advice["runs"])
    assert len(timed(grower, "GET", "/weather")) == WEATHER_DAYS
    timed(grower, "DELETE", f"/weather?{ALL_DATES}", status=204)
    timed(grower, "DELETE", "/me", {"password": "wide password"}, 204)


def most_readings_in_one_field(name, moisture, listed_as):
    """Every reading is from a different sensor."""
    grower = new_farm(name, 1)
    readings = [reading(n // READINGS_PER_DAY, 0, n, moisture) for n in range(RECORDS)]
    send(grower, 0, "readings", readings)
    timed(grower, "POST", "/fields/0/readings", {"readings": readings[::RECORDS // BATCH]}, 204)

    account = timed(grower, "GET", f"/fields/0/account?date={TODAY}")
    assert sum(len(day[listed_as]) for day in account["days"]) == RECORDS
    assert len(timed(grower, "GET", f"/advice?date={TODAY}")["runs"]) == 14
    assert sum(len(day["readings"]) for day in timed(grower, "GET", "/fields/0/records").values()) == RECORDS

    send(grower, 0, "waterings", [{"date": str(TODAY), "time": "00:00", "minutes": 1_440}])
    assert len(grower.call("GET", f"/advice?date={TODAY}")["runs"]) == 13
    timed(grower, "DELETE", "/fields/0", status=204)


def most_evidence():
    """Every reading is in the last week, and is shown in the advice."""
    fields = 25
    grower = new_farm("recent", fields)
    readings = [reading(n % 7, 0, n) for n in range(RECORDS // fields)]
    for field in range(fields):
        send(grower, field, "readings", readings)

    advice = timed(grower, "GET", f"/advice?date={TODAY}")
    days = [day for field in advice["fields"] for day in field["evidence"]["recent_days"]]
    assert sum(len(day["readings_used"]) for day in days) == RECORDS


def costliest_filler():
    """Of the characters that a sensor's name may have, the one that makes the longest reply."""
    grower, sizes = new_farm("probe", 1), {}
    for days, filler in enumerate([chr(code) for code in range(256)] + ["\u2028", "\U0001f4a7"]):
        batch = {"readings": [reading(days, 0, 0, filler=filler)]}
        if grower.request("POST", "/fields/0/readings", batch)[0] == 204:
            path = f"/fields/0/records?from={days_ago(days)}&to={days_ago(days)}"
            sizes[filler] = len(grower.request("GET", path)[1])
    return max(sizes, key=sizes.get)


def most_distrusted_evidence(filler):
    """However much room they take in the evidence, distrusted readings leave the runs as they were."""
    fields = 25
    grower = new_farm("doubted", fields)
    runs = grower.call("GET", f"/advice?date={TODAY}")["runs"]
    readings = [reading(n % 7, 0, n, -10**17, filler) for n in range(RECORDS // fields)]
    for field in range(fields):
        send(grower, field, "readings", readings)

    assert timed(grower, "GET", f"/advice?date={TODAY}")["runs"] == runs


def most_days_in_one_field():
    grower = new_farm("long", 1)
    dates = [days_ago(n) for n in range(FIELD_DAYS)]
    send(grower, 0, "rainfall", [{"date": date, "rain_mm": 2_000} for date in dates])
    send(grower, 0, "waterings", [{"date": date, "time": "00:00", "minutes": 1_440} for date in dates])
    assert len(timed(grower, "GET", "/fields/0/records")) == FIELD_DAYS
    timed(grower, "DELETE", f"/fields/0/records?{ALL_DATES}", status=204)


def water_every_minute(grower):
    send(grower, 0, "waterings", [
        {"date": days_ago(n // 1_440), "time": f"{n // 60 % 24:02}:{n % 60:02}", "minutes": 1}
        for n in range(RECORDS)
    ])


def most_waterings_in_one_field():
    """The last day's waterings still fill the pump once their field is gone."""
    grower = new_farm("watered", 1)
    water_every_minute(grower)
    field = grower.call("GET", "/fields")["0"]
    timed(grower, "DELETE", "/fields/0", status=204)

    grower.call("PUT", "/fields/0", field)
    runs = grower.call("GET", f"/advice?date={TODAY}")["runs"]
    assert [run["date"] for run in runs] == [days_ago(-n) for n in range(1, 14)]


def both_quotas_in_one_field(filler):
    grower, pump = new_farm("full", 1), longest_name(0, '"')
    grower.call("PUT", f"/pumps/{quote(pump)}", {"liters_per_minute": 100_000, "hours_per_day": 24})
    grower.call("PUT", "/fields/0", {**grower.call("GET", "/fields")["0"], "pump": pump})
    water_every_minute(grower)
    send(grower, 0, "readings", [reading(n // 1_440, 0, n, -10**17, filler) for n in range(RECORDS)])

    days = timed(grower, "GET", "/fields/0/records").values()
    assert sum(len(day["readings"]) + len(day["waterings"]) for day in days) == 2 * RECORDS
    assert len(timed(grower, "GET", f"/fields/0/account?date={TODAY}")["days"]) == SEASON_DAYS
    assert len(timed(grower, "GET", f"/advice?date={TODAY}")["runs"]) == 13
    timed(grower, "DELETE", "/fields/0", status=204)


with Server():
    add_tables()
    filler = costliest_filler()
    most_fields()
    most_readings_in_one_field("trusted", 12, "readings_used")
    most_readings_in_one_field("distrusted", -999, "readings_distrusted")
    most_evidence()
    most_distrusted_evidence(filler)
    most_days_in_one_field()
    most_waterings_in_one_field()
    both_quotas_in_one_field(filler)
