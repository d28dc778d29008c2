#!/usr/bin/env python3
"""Pipes 20 years of meetings, 100,000 events in 220 MB, through the built program, $PROGRAM."""
import os
import subprocess
from datetime import date, timedelta

EVENTS = 100_000
FIRST, LAST = date(2027, 2, 1), date(2027, 2, 28)

program = subprocess.Popen(
    [os.environ["PROGRAM"], "--from", str(FIRST), "--to", str(LAST),
     "--zone", "Europe/Berlin", "--client", "@client.example"],
    stdin=subprocess.PIPE, stdout=subprocess.PIPE, text=True)

expected_singles = expected_series = 0
program.stdin.write("BEGIN:VCALENDAR\n")
for number in range(EVENTS):
    day = date(2008, 1, 1) + timedelta(days=number % 7300)
    repeats = number % 100 == 0 and day < FIRST
    expected_series += repeats
    expected_singles += FIRST <= day <= LAST
    program.stdin.write(
        f"BEGIN:VEVENT\nUID:{number}\nDTSTART;TZID=Europe/Berlin:{day:%Y%m%d}T090000\n"
        f"DURATION:PT1H\nDESCRIPTION:{'x' * 2000}\nATTENDEE:mailto:ann@client.example\n"
        + ("RRULE:FREQ=WEEKLY;COUNT=2000\n" if repeats else "") + "END:VEVENT\n")
output, _ = program.communicate("END:VCALENDAR\n")

assert program.returncode == 0
assert output.count("RRULE:FREQ=WEEKLY;COUNT=4;") == expected_series
assert output.count("BEGIN:VEVENT") == expected_series + expected_singles
