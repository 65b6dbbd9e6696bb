#!/usr/bin/env python3
"""Asks for reports on fields at both quotas, whose every reading is used, and is among waterings."""
import time

from support.farms import READINGS_PER_DAY, RECORDS, TODAY, add_tables, days_ago, new_farm, reading, send, timed
from support.service import Server

DAYS = RECORDS // READINGS_PER_DAY


def watering(days, second, minutes):
    return {"date": days_ago(days), "time": reading(days, second, 0)["time"], "minutes": minutes}


def reports_on(name, waterings):
    """Each day has these waterings, as the second that each begins and its minutes."""
    grower = new_farm(name, 1)
    send(grower, 0, "waterings", [watering(days, *it) for days in range(DAYS) for it in waterings])
    send(grower, 0, "readings", [
        reading(days, n * 28, days * READINGS_PER_DAY + n) for days in range(DAYS) for n in range(READINGS_PER_DAY)
    ])

    start = time.monotonic()
    assert len(timed(grower, "GET", f"/advice?date={TODAY}")["fields"]) == 1
    assert time.monotonic() - start < 10
    account = timed(grower, "GET", f"/fields/0/account?date={TODAY}")
    assert sum(len(day["readings_used"]) for day in account["days"]) == DAYS * READINGS_PER_DAY


with Server():
    add_tables()
    reports_on("pulsed", [(n * 60, 1) for n in range(1_440)])

    # One runs all through the others, and on past midnight.
    reports_on("overlapping", [(43_300, 720)] + [(43_301 + n, 1) for n in range(720)])
