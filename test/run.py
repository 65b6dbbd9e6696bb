#!/usr/bin/env python3
"""Checks the built server on real sockets and files: it survives a kill, and stops cleanly."""
from support.service import Client, Server

WELL = {"liters_per_minute": 1000, "hours_per_day": 10}

with Server():
    ann = Client("/join", "ann")
    ann.call("PUT", "/pumps/well", WELL)

with Server() as server:
    assert ann.call("GET", "/pumps") == {"well": {**WELL, "water_early": False, "step_minutes": 1}}
    server.process.terminate()
    assert server.process.wait(timeout=20) == 0
