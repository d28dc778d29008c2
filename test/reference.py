#!/usr/bin/env python3
"""Checks the built program, $PROGRAM, against plain.py on random calendars.

The occurrences that a slice should have are worked out as each calendar is made up. The slice is
then read back and expanded in full, with no window, and has to have exactly those.
"""
import os
import random
import subprocess
from collections import Counter, namedtuple
from datetime import datetime, timedelta

from plain import DAY, EPOCH, PATTERNS, UTC, WEEKDAYS, ZONES, Zone, repeats, zone_with


# These zones are defined in the export. The last overrides a built-in one.
OWN_ZONES = [
    zone_with("Head office, north", 5.75, (6.75, (3, "1FR", 0), (10, "3SA", 2))),
    zone_with("Ship's time", -9.5),
    zone_with("Asia/Tokyo", -3, (-1, (9, "-1SU", 1), (2, "3SU", 3)))]

# What a VEVENT says of each occurrence that it stands for. `title` is the one in the slice.
Look = namedtuple("Look", "days seconds title is_busy own_title is_labeled")

# `planned` and `wall` are the times on the series' clock that it was planned for, and that it has.
Occurrence = namedtuple("Occurrence", "start end look series planned wall is_exception")


def definition(rng, zone):
    """Writes a VTIMEZONE, whose changes either follow a rule or are listed."""
    def offset(length):
        minutes = int(length.total_seconds()) // 60
        return f"{'-' if minutes < 0 else '+'}{abs(minutes) // 60:02}{abs(minutes) % 60:02}"

    lines = ["BEGIN:VTIMEZONE", "TZID:" + zone.name.replace(",", "\\,"), "X-LIC-LOCATION:secret"]
    for rule, onsets, before, after in zone.rules or [(None, [EPOCH], *zone.changes[0][1:])]:
        kind = "DAYLIGHT" if after > before else "STANDARD"
        times = [f"{onset:%Y%m%dT%H%M%S}" for onset in onsets]
        lines += [
            f"BEGIN:{kind}", f"DTSTART:{times[0]}", "TZNAME:secret",
            f"TZOFFSETFROM:{offset(before)}", f"TZOFFSETTO:{offset(after)}",
            f"RRULE:{rule}" if rule and rng.random() < 0.5 else "RDATE:" + ",".join(times),
            f"END:{kind}"]
    return lines + ["END:VTIMEZONE"]


class Series:
    """A random event with exceptions: its `lines`, and its `occurrences` up to `horizon`."""

    def __init__(self, rng, home, near, horizon, has_rule, zones=ZONES + OWN_ZONES):
        self.rng, self.uid, self.lines, self.occurrences = rng, f"secret-{rng.random()}", [], []
        self.kind = rng.choice(["zoned", "zoned", "zoned", "utc", "floating", "date"])
        self.zone = {"zoned": rng.choice(zones), "utc": UTC}.get(self.kind, home)
        self.home, self.zones, self.is_private = home, zones, False

        if has_rule:
            start = self.time_on(near - rng.choice([-3, 0, 1, 9, 40, 400]) * DAY)
            rule, planned = self.repeat(start, horizon + 150 * DAY)  # Later ones may be moved in.
        else:
            start = self.time_on(rng.choice([near, horizon - 30 * DAY]) + rng.randint(-2, 2) * DAY)
            rule, planned = [], [start]
        dates, lengths = self.added_dates(near, planned)
        planned = sorted({*planned, *lengths})
        self.start, self.planned = start, planned

        # Nuuk's skipped 23:30 is 0:30 on the next day, for all that an RDATE in UTC says.
        self.unclear_days = {
            (wall + days * DAY).date() for wall in lengths for days in (0, 1)
            if self.zone.instant(wall) > self.zone.instant(wall.replace(hour=0, minute=0) + DAY)
            and self.in_utc(wall) in "".join(dates)}
        nearby = [wall for wall in planned if near - 20 * DAY < wall < horizon]
        changed = rng.sample(nearby, min(len(nearby), rng.randrange(8 if has_rule else 2)))
        removed = changed[:rng.randrange(3)]
        dates += [self.meaning("EXDATE", wall) for wall in removed]
        look, self.is_private = self.add(start, rule + dates, rng.random() < 0.15)

        shift = timedelta()
        for wall in planned:
            if wall not in changed:
                if look:
                    self.occurs(wall, wall + shift, look._replace(**lengths.get(wall, {})))
            elif wall not in removed:
                moved = rng.choice([wall, self.time_on(near + rng.randrange(-20, 50) * DAY)])
                is_canceled, is_lasting = rng.random() < 0.2, rng.random() < 0.15
                name = "RECURRENCE-ID" + ";RANGE=THISANDFUTURE" * is_lasting
                lines = ["STATUS:CANCELLED"] * is_canceled
                own_look, is_labeled = self.add(moved, lines, rng.random() < 0.3, (name, wall))
                if is_lasting:
                    shift, look, lengths = moved - wall, None if is_canceled else own_look, {}
                    self.is_private |= is_labeled
                if is_lasting and rng.random() < 0.4:  # A later revision is for this occurrence alone.
                    moved, is_canceled = self.time_on(near + rng.randrange(-20, 50) * DAY), rng.random() < 0.2
                    own_look, _ = self.add(moved, ["STATUS:CANCELLED"] * is_canceled, rng.random() < 0.3,
                                           ("RECURRENCE-ID", wall), lowest_revision=11)
                if not is_canceled:
                    self.occurs(wall, moved, own_look, is_exception=True)

    def occurs(self, planned, wall, look, is_exception=False):
        end = self.zone.instant(wall + look.days * DAY) + look.seconds
        self.occurrences.append(Occurrence(self.zone.instant(wall), end, look, self, planned, wall, is_exception))

    def time_on(self, day):
        hours = 0 if self.kind == "date" else self.rng.choice([0, 1.5, 2.25, 9, 23.5])
        return day + timedelta(hours=hours)

    def stamp(self, name, wall):
        if self.kind == "date":
            return f"{name};VALUE=DATE:{wall:%Y%m%d}"
        zone = f';TZID="{self.zone.name}"' if self.kind == "zoned" else ""
        return f"{name}{zone}:{wall:%Y%m%dT%H%M%S}" + "Z" * (self.kind == "utc")

    def in_utc(self, wall):
        return f"{EPOCH + timedelta(seconds=self.zone.instant(wall)):%Y%m%dT%H%M%SZ}"

    def naming(self, name, wall):
        """Names an occurrence as the series' start is named, or on another clock."""
        if self.kind == "zoned" and self.rng.random() < 0.3:
            return f"{name}:{self.in_utc(wall)}"
        if self.kind == "date" and self.rng.random() < 0.6:
            return name + self.time_for(wall)
        return self.stamp(name, wall)

    def time_for(self, day):
        """A time in any zone that names this day: its 00:00, or another that's in the owner's day."""
        zone = self.rng.choice([UTC, *self.zones])
        first, last = self.zone.instant(day), self.zone.instant(day + DAY) - 1
        walls = [zone.wall(at) for at in (first, self.rng.randint(first, last), last)]
        wall = self.rng.choice(
            [day] + [each for each in walls if each.time() != day.time() and first <= zone.instant(each) <= last])
        if zone is UTC and (self.rng.random() < 0.5 or UTC not in self.zones):
            return f":{wall:%Y%m%dT%H%M%SZ}"
        return f';TZID="{zone.name}":{wall:%Y%m%dT%H%M%S}'

    def meaning(self, name, wall):
        """Names an occurrence by its start, or by a date or a midnight that means it."""
        midnight = wall.replace(hour=0, minute=0)
        that_day = [other for other in self.planned if other.date() == wall.date()]
        names = [self.naming(name, wall), f"{name}:{self.without_zone(wall):%Y%m%dT%H%M%S}"]
        meant = min(that_day, key=lambda other: (other.time() != self.start.time(), other))
        if wall == meant and wall.date() not in self.unclear_days:
            names.append(f"{name};VALUE=DATE:{wall:%Y%m%d}")
            if midnight not in that_day:
                names.append(self.naming(name, midnight))
        return self.rng.choice(names)

    def without_zone(self, wall):
        """A start on the series' clock, or on the owner's if that names nothing on the series'."""
        owners = self.home.wall(self.zone.instant(wall))
        midnights = {other.replace(hour=0, minute=0) for other in self.planned}
        is_taken = (owners in midnights or owners.date() in self.unclear_days or any(
            self.zone.instant(other) == self.zone.instant(owners)
            for other in self.planned if abs(other - owners) < DAY))
        return wall if is_taken or self.rng.random() < 0.3 else owners

    def repeat(self, start, horizon):
        rng = self.rng
        rule = (f"FREQ={rng.choice(PATTERNS)};INTERVAL={rng.choice([1, 1, 2, 3])}"
                f";WKST={rng.choice(WEEKDAYS)}")
        planned = sorted({start, *repeats(rule, start, horizon)})
        count = rng.randint(1, len(planned))
        until = planned[count - 1]
        until = self.in_utc(until) if self.kind == "zoned" else self.stamp("", until).split(":")[1]
        end = rng.choice(["", f";COUNT={count}", f";UNTIL={until}"])
        return [f"RRULE:{rule}{end}"], planned[:count] if end else planned

    def added_dates(self, near, planned):
        """Returns some RDATE lines, and for each one's time, any length of its own."""
        rng, lines, lengths = self.rng, [], {}
        for _ in range(rng.choice([0, 0, 1, 4])):
            wall = self.time_on(near + rng.randrange(-4, 34) * DAY)
            if rng.random() < 0.3:
                wall = min(planned, key=lambda other: abs(other - wall))
            lines.append(self.naming("RDATE", wall))
            if not lengths.setdefault(wall, {}) and self.kind != "date" and rng.random() < 0.4:
                end = wall + timedelta(hours=rng.choice([5, 60]))
                seconds = self.zone.instant(end) - self.zone.instant(wall)
                ending = rng.choice([f"PT{seconds}S", self.in_utc(end)])
                lines[-1] = f"{self.naming('RDATE;VALUE=PERIOD', wall)}/{ending}"
                lengths[wall] = {"days": 0, "seconds": seconds}
        return lines, lengths

    def add(self, start, lines, is_labeled, replaced=None, lowest_revision=0):
        """Adds a VEVENT and some copies of it. Returns its Look, and if it counts as labeled."""
        rng = self.rng
        days = rng.choice([1, 1, 3]) if self.kind == "date" else rng.choice([0, 0, 0, 1])
        seconds = 0 if self.kind == "date" else rng.choice([0, 1800, 3600, 3600, 100_000])
        end = start + timedelta(days, seconds)
        exact = self.zone.instant(end) - self.zone.instant(start)
        if rng.random() < 0.5 or exact < 0:
            ending = f"DURATION:P{days}D" + f"T{seconds}S" * (seconds > 0)
        else:
            ending = self.stamp("DTEND", end)
            days, seconds = (days, 0) if self.kind == "date" else (0, exact)

        # Any copy of the latest revision can hide the event, by its label or by leaving Ann out.
        copies = [(rng.random() < 0.7, is_labeled)]
        if rng.random() < 0.2:
            copies.append((rng.random() < 0.7, rng.random() < 0.3))
        is_shared = not self.is_private and all(each == (True, False) for each in copies)
        title = f"{'shared' if is_shared else 'secret'}-{rng.random()}"
        revision, is_busy = lowest_revision + rng.choice([0, 0, 1, 10]), rng.random() < 0.9
        timing = [self.stamp("DTSTART", start), ending, *lines, *["TRANSP:TRANSPARENT"] * (not is_busy)]
        for each in copies:
            self.write(revision, replaced, timing, title, *each)

        # An earlier revision counts for nothing, whatever it says.
        if revision > lowest_revision and rng.random() < 0.6:
            earlier = [self.stamp("DTSTART", start + rng.choice([-35, -1, 0, 2, 35]) * DAY), "DURATION:P1D"]
            earlier += [line for line in lines if line.startswith("RRULE")]
            earlier += ["STATUS:CANCELLED"] * (rng.random() < 0.2)
            self.write(rng.randrange(lowest_revision, revision), replaced, earlier,
                       "secret", True, rng.random() < 0.3)

        is_labeled = any(has_label for _, has_label in copies)
        look = Look(days, seconds, title if is_shared else "Busy", is_busy, title, is_labeled or self.is_private)
        return look, is_labeled

    def write(self, revision, replaced, timing, title, is_invited, is_labeled):
        if replaced:
            timing = timing + [self.meaning(*replaced)]  # Each copy names it in its own way.
        self.lines.append([
            "BEGIN:VEVENT", f"UID:{self.uid}", *[f"SEQUENCE:{revision}"] * (revision > 0), *timing,
            f"SUMMARY:{title}", f"LOCATION:{title}", f"ATTENDEE:mailto:{title}@office.example",
            "COMMENT:secret", "ATTACH:https://secret.example", "LAST-MODIFIED;X-BY=secret:20200101T000000Z",
            *["ATTENDEE:mailto:ann@client.example"] * is_invited, *["CLASS:PRIVATE"] * is_labeled,
            "END:VEVENT"])


def clipped(occurrences, low, high):
    for start, end, (_, _, title, is_busy, *_), *_ in occurrences:
        is_shared = title != "Busy"
        overlaps = max(start, low) < min(end, high)
        if (overlaps and (is_busy or is_shared)) or (is_shared and low <= start == end < high):
            yield max(start, low), min(end, high), title, is_busy


def blocks(text, name):
    """Reads each such component as a dict from a property's name to its (parameter, value)s."""
    for block in text.replace("\n ", "").split(f"BEGIN:{name}\n")[1:]:
        properties = {}
        for line in block.split(f"END:{name}\n")[0].splitlines():
            head, value = line.split(":", 1)
            key, _, parameter = head.partition(";")
            properties.setdefault(key, []).append((parameter.replace('"', ""), value))
        yield properties


def wall_of(value):
    return datetime.strptime((value + "T000000")[:15], "%Y%m%dT%H%M%S")


def zone_of(block):
    changes = [
        (wall_of(onset[1]), *(datetime.strptime(value, "%z").utcoffset() for _, value in offsets))
        for onset, *offsets in zip(block["DTSTART"], block["TZOFFSETFROM"], block["TZOFFSETTO"])]
    return Zone(block["TZID"][0][1].replace("\\,", ","), changes)


def expand(text, home, low, high):
    """Yields all the occurrences of a slice."""
    zones = {"TZID=" + zone.name: zone for zone in map(zone_of, blocks(text, "VTIMEZONE"))}
    assert len(zones) == text.count("BEGIN:VTIMEZONE"), "no zone is defined twice"

    def resolve(stamp, wall=None):
        zone = home if stamp[0] == "VALUE=DATE" else UTC if stamp[1].endswith("Z") else zones[stamp[0]]
        return zone.instant(wall or wall_of(stamp[1]))

    events = list(blocks(text, "VEVENT"))
    replaced = {(event["UID"][0], resolve(stamp)) for event in events
                for stamp in event.get("RECURRENCE-ID", []) + event.get("EXDATE", [])}
    for event in events:
        first = event["DTSTART"][0]
        if "DTEND" not in event:
            units = event["DURATION"][0][1].translate(str.maketrans("PDTHMS", " " * 6))
            days, hours, minutes, seconds = map(int, units.split())
            seconds += hours * 3600 + minutes * 60
        elif first[0] == "VALUE=DATE":
            days, seconds = (wall_of(event["DTEND"][0][1]) - wall_of(first[1])).days, 0
        else:
            days, seconds = 0, resolve(event["DTEND"][0]) - resolve(first)

        rule = event.get("RRULE", [("", "FREQ=DAILY;COUNT=1")])[0][1]
        walls = repeats(rule, wall_of(first[1]), wall_of(first[1]) + 400 * DAY)
        assert walls[0] == wall_of(first[1]) and f"COUNT={len(walls)}" in rule.split(";")
        for wall in walls:
            start, end = resolve(first, wall), resolve(first, wall + days * DAY) + seconds
            assert low <= start <= end <= high, "even a replaced occurrence is inside the window"
            if "RRULE" in event and (event["UID"][0], start) in replaced:
                replaced.remove((event["UID"][0], start))
            else:
                yield start, end, event["SUMMARY"][0][1], event["TRANSP"][0][1] == "OPAQUE"

    assert not replaced, "each exception replaces an occurrence"
    kinds = {(event["UID"][0], event["SUMMARY"][0][1] == "Busy") for event in events}
    assert len(kinds) == len(dict(kinds)), "no UID is both shared and private"


class Export:
    """A random calendar's `series`, its `components` as text, and a window on it."""

    def __init__(self, rng):
        self.home = rng.choice(ZONES)
        self.first = datetime(2027, rng.choice([2, 3, 4, 9, 10, 12]), 1) + rng.randrange(31) * DAY
        self.last = self.first + rng.choice([0, 6, 30, 90]) * DAY
        self.low, self.high = self.home.instant(self.first), self.home.instant(self.last + DAY)
        self.series = [Series(rng, self.home, self.first, self.last + 30 * DAY, has_rule=n < 6) for n in range(9)]
        self.components = ["\n".join(lines) for series in self.series for lines in series.lines]
        self.components += ["\n".join(definition(rng, zone)) for zone in OWN_ZONES]
        rng.shuffle(self.components)

    def run(self, components, *options):
        return subprocess.check_output(
            [os.environ["PROGRAM"], "--from", f"{self.first:%F}", "--to", f"{self.last:%F}",
             "--zone", self.home.name, "--client", "ann@client.example", *options],
            input="\n".join(["BEGIN:VCALENDAR", *components, "END:VCALENDAR"]), text=True)


def check(rng):
    export = Export(rng)
    check_slice(export, export.run(export.components))


def check_slice(export, text):
    calendar, home, low, high = export.series, export.home, export.low, export.high
    expected = Counter(each for series in calendar for each in clipped(series.occurrences, low, high))
    found = Counter(expand(text, home, low, high))
    assert found == expected, f"missing {expected - found}, and extra {found - expected}"
    assert "secret" not in text
    titles = {event["SUMMARY"][0][1] for event in blocks(text, "VEVENT")}
    assert titles == {title for _, _, title, _ in expected}, "no title is from outside the window"


def try_seeds(check):
    for seed in range(int(os.environ.get("CALENDARS", 500))):
        try:
            check(random.Random(seed))
        except Exception:
            print(f"calendar {seed} failed")
            raise


if __name__ == "__main__":
    try_seeds(check)
