#!/usr/bin/env python3
"""Checks plain.py against dateutil and the machine's time zones, where those are installed."""
import os
import random
import sys
from datetime import datetime, timedelta

from plain import DAY, PATTERNS, WEEKDAYS, ZONES, repeats

try:
    from dateutil.rrule import rrulestr
    from zoneinfo import ZoneInfo
    REAL_ZONES = [ZoneInfo(zone.name) for zone in ZONES]
except (ImportError, KeyError):
    open(os.environ["SKIP_FILE"], "w").write("needs Python's dateutil and time zone data")
    sys.exit()

for zone, real in zip(ZONES, REAL_ZONES):
    for day in range(4 * 366):
        for hours in (0, 1, 1.5, 2, 2.25, 3, 9, 23, 23.5):
            wall = datetime(2025, 1, 1) + timedelta(day, hours=hours)
            assert zone.instant(wall) == wall.replace(tzinfo=real).timestamp(), (zone.name, wall)

rng = random.Random(0)
for pattern in PATTERNS * 60:
    # A slice's rule may have only some of each list's items.
    frequency, *lists = pattern.split(";")
    rule = f"FREQ={frequency};INTERVAL={rng.randint(1, 3)};WKST={rng.choice(WEEKDAYS)}"
    for name, value in (part.split("=") for part in lists):
        items = value.split(",")
        rule += f";{name}={','.join(rng.sample(items, rng.randint(1, len(items))))}"
    rule += rng.choice(["", f";COUNT={rng.randint(1, 30)}"])
    start = datetime(2026, 1, 1, 9) + rng.randrange(800) * DAY
    horizon = start + 700 * DAY
    expected = rrulestr(rule, dtstart=start).between(start, horizon, inc=True)
    assert repeats(rule, start, horizon) == expected, (rule, start)
