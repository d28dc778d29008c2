#!/usr/bin/env python3
"""Checks that joining a calendar changes no event's times in the built program, $PROGRAM.

Each of reference.py's calendars is joined to another, in which every zone's name means something
else. The slice has to have the occurrences that the two have apart.
"""
from plain import DAY, EPOCH, ZONES, Zone
from reference import OWN_ZONES, Export, Series, check_slice, definition, try_seeds


def cut_to(export, zone):
    """The zone as a slice would define it, which is right only around the window."""
    offset = [after for onset, _, after in zone.changes if onset < export.first - 3 * DAY][-1]
    changes = [(EPOCH, offset, offset)]
    changes += [each for each in zone.changes if export.first - 3 * DAY <= each[0] <= export.last + 3 * DAY]
    return Zone(zone.name, changes, [(None, [onset], *offsets) for onset, *offsets in changes])


def check(rng):
    export = Export(rng)
    zones = [cut_to(export, zone) for zone in OWN_ZONES]
    zones += [Zone(zone.name, other.changes, other.rules)
              for zone, other in zip(ZONES, rng.choices(ZONES, k=len(ZONES)))]
    others = [Series(rng, export.home, export.first, export.last + 30 * DAY, n < 4, zones) for n in range(6)]
    export.series += others
    joined = ["\n".join(lines) for series in others for lines in series.lines]
    joined += ["\n".join(definition(rng, zone)) for zone in zones]
    rng.shuffle(joined)

    first, second = rng.sample([export.components, joined], 2)
    check_slice(export, export.run([*first, "END:VCALENDAR", "BEGIN:VCALENDAR", *second]))


try_seeds(check)
