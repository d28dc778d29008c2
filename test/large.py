#!/usr/bin/env python3
"""Pipes 20 years of meetings, 100,000 events in 220 MB, through the built program, $PROGRAM."""
import os
import subprocess
from datetime import date, timedelta

EVENTS = 100_000
FIRST, LAST = date(2027, 2, 1), date(2027, 2, 28)
DAYS = [date(2008, 1, 1) + timedelta(days=number % 7300) for number in range(EVENTS)]
REPEATS = [number % 100 == 0 and day < FIRST for number, day in enumerate(DAYS)]


def run(*options, has_moves=False):
    program = subprocess.Popen(
        [os.environ["PROGRAM"], "--from", str(FIRST), "--to", str(LAST),
         "--zone", "Europe/Berlin", "--client", "@client.example", *options],
        stdin=subprocess.PIPE, stdout=subprocess.PIPE, text=True)

    program.stdin.write("BEGIN:VCALENDAR\n")
    for number, (day, repeats) in enumerate(zip(DAYS, REPEATS)):
        program.stdin.write(
            f"BEGIN:VEVENT\nUID:{number}\nDTSTART;TZID=Europe/Berlin:{day:%Y%m%d}T090000\n"
            f"DURATION:PT1H\nDESCRIPTION:{'x' * 2000}\nATTENDEE:mailto:ann@client.example\n"
            + ("RRULE:FREQ=WEEKLY;COUNT=2000\nSUMMARY:Weekly\n" if repeats else "") + "END:VEVENT\n")
        if repeats and has_moves:
            planned = FIRST + timedelta(days=(day - FIRST).days % 7)
            program.stdin.write(
                f"BEGIN:VEVENT\nUID:{number}\nRECURRENCE-ID;VALUE=DATE:{planned:%Y%m%d}\n"
                f"DTSTART:{planned + timedelta(days=1):%Y%m%d}T090000\nDURATION:PT1H\n"
                "SUMMARY:Weekly\nATTENDEE:mailto:ann@client.example\nEND:VEVENT\n")
    output, _ = program.communicate("END:VCALENDAR\n")
    assert program.returncode == 0
    return output


expected_series = sum(REPEATS)
expected_singles = sum(FIRST <= day <= LAST for day in DAYS)
output = run()
assert output.count("RRULE:FREQ=WEEKLY;COUNT=4;") == expected_series
assert output.count("BEGIN:VEVENT") == expected_series + expected_singles

output = run("--preview", "--hide", "weekly", "--hide-at", str(LAST))
hidden_singles = DAYS.count(LAST)
assert output.endswith(
    f"\n{expected_singles - hidden_singles} shown, {4 * expected_series + hidden_singles} busy\n")

output = run("--mark-moves", has_moves=True)
assert output.count("SUMMARY:Weekly (moved from 2027-02-0") == expected_series
