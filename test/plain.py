"""Slow, plain repetition rules and time zones for reference.py, written from RFC 5545.

They need no package and no time zone data. plain_agrees.py checks them against dateutil.
"""
from datetime import datetime, timedelta

DAY = timedelta(days=1)
EPOCH = datetime(1970, 1, 1)
WEEKDAYS = "MO TU WE TH FR SA SU".split()
PATTERNS = [
    "DAILY", "DAILY;BYDAY=MO,TU,WE,TH,FR", "WEEKLY", "WEEKLY;BYDAY=SU,TU,SA", "WEEKLY;BYMONTH=3,10",
    "MONTHLY", "MONTHLY;BYMONTHDAY=1,15,31,-2", "MONTHLY;BYDAY=1MO,-1SU,5FR",
    "MONTHLY;BYDAY=MO,TU,WE,TH,FR;BYSETPOS=2,-1", "YEARLY", "YEARLY;BYMONTH=3,4;BYDAY=-1SU",
    "YEARLY;BYYEARDAY=1,70,90,-90,-1", "MONTHLY;BYMONTHDAY=1,2,3,10,11,20;BYDAY=MO,TU,FR",
    "YEARLY;BYDAY=10MO,14FR,-12TH,-1SU", "MONTHLY;BYMONTH=3,4,10;BYDAY=MO,FR;BYSETPOS=1,2,-1",
    "MONTHLY;BYMONTHDAY=2,9,28,30,31;BYSETPOS=1,-1", "YEARLY;BYMONTH=3,4,10;BYDAY=MO;BYSETPOS=1,4,5,-1,-2"]


def periods(start, frequency, interval, week_start):
    """Yields the days of each period that a rule visits, at the start's time of day."""
    days = {"DAILY": 1, "WEEKLY": 7}.get(frequency)
    if days:
        first = start - (start.weekday() - WEEKDAYS.index(week_start)) % days * DAY
        while True:
            yield [first + n * DAY for n in range(days)]
            first += days * interval * DAY

    def month_start(number):
        return start.replace(year=number // 12, month=number % 12 + 1, day=1)

    months = {"MONTHLY": 1, "YEARLY": 12}[frequency]
    month = (start.year * 12 + start.month - 1) // months * months
    while True:
        first = month_start(month)
        yield [first + n * DAY for n in range((month_start(month + months) - first).days)]
        month += months * interval


def picked(items, numbers):
    """The items at these places, which count from 1, or from the end if they're negative."""
    return {items[n - (n > 0)] for n in map(int, numbers) if abs(n) <= len(items)}


def on_weekdays(days, names):
    found = set()
    for name in names:
        alike = [day for day in days if WEEKDAYS[day.weekday()] == name[-2:]]
        found |= picked(alike, [name[:-2]]) if name[:-2] else set(alike)
    return found


def repeats(rule, start, horizon):
    """Lists the times that an RRULE with no UNTIL chooses, from `start` up to `horizon`."""
    parts = dict(part.split("=") for part in rule.split(";"))
    frequency, count = parts.pop("FREQ"), int(parts.pop("COUNT", 10 ** 9))
    interval, week_start = int(parts.pop("INTERVAL", 1)), parts.pop("WKST", "MO")
    by = {name: value.split(",") for name, value in parts.items()}
    assert by.keys() <= {"BYMONTH", "BYMONTHDAY", "BYYEARDAY", "BYDAY", "BYSETPOS"}
    if not by.keys() & {"BYMONTHDAY", "BYYEARDAY", "BYDAY"}:
        implied = {"DAILY": {}, "WEEKLY": {"BYDAY": [WEEKDAYS[start.weekday()]]},
                   "MONTHLY": {"BYMONTHDAY": [start.day]},
                   "YEARLY": {"BYMONTHDAY": [start.day], "BYMONTH": [start.month]}}
        by = {**implied[frequency], **by}

    found = []
    for days in periods(start, frequency, interval, week_start):
        if days[0] > horizon or len(found) >= count:
            return found[:count]
        months = [[day for day in days if day.month == month]
                  for month in {day.month for day in days}]
        chosen = set(days)
        if "BYMONTH" in by:
            chosen &= {day for day in days if day.month in map(int, by["BYMONTH"])}
        if "BYMONTHDAY" in by:
            chosen &= {day for month in months for day in picked(month, by["BYMONTHDAY"])}
        if "BYYEARDAY" in by:
            chosen &= picked(days, by["BYYEARDAY"])
        if "BYDAY" in by:
            groups = months if "BYMONTH" in by else [days]
            chosen &= {day for group in groups for day in on_weekdays(group, by["BYDAY"])}
        if "BYSETPOS" in by:
            chosen = picked(sorted(chosen), by["BYSETPOS"])
        found += [day for day in sorted(chosen) if start <= day <= horizon]


class Zone:
    """Each of the `changes` is a time on the wall clock, and the offsets before and after it."""

    def __init__(self, name, changes, rules=()):
        self.name, self.changes, self.rules = name, sorted(changes), rules

    def instant(self, wall):
        """A time that's skipped or repeated has the offset from before the change."""
        offsets = [after for onset, before, after in self.changes
                   if wall >= onset + max(after - before, timedelta())]
        return int((wall - offsets[-1] - EPOCH).total_seconds())

    def wall(self, instant):
        utc = EPOCH + timedelta(seconds=instant)
        return utc + [after for onset, before, after in self.changes if utc >= onset - before][-1]


def zone_with(name, hours, summer=None):
    """`summer` has that season's hours, and the month, days and hour of its start and its end."""
    standard = timedelta(hours=hours)
    changes, rules = [(EPOCH, standard, standard)], []
    if summer:
        daylight = timedelta(hours=summer[0])
        for (month, days, hour), offsets in zip(summer[1:], [(standard, daylight), (daylight, standard)]):
            rule = f"FREQ=YEARLY;BYMONTH={month};BYDAY={days}"
            onsets = repeats(rule, datetime(2023, 1, 1, hour), datetime(2031, 1, 1))
            changes += [(onset, *offsets) for onset in onsets]
            rules.append((rule, onsets, *offsets))
    return Zone(name, changes, rules)


AFTER_FIRST_SATURDAY = "SU;BYMONTHDAY=2,3,4,5,6,7,8"
BEFORE_LAST_SUNDAY = "SA;BYMONTHDAY=24,25,26,27,28,29,30"
UTC = zone_with("UTC", 0)
ZONES = [
    UTC,
    zone_with("Europe/Berlin", 1, (2, (3, "-1SU", 2), (10, "-1SU", 3))),
    zone_with("America/New_York", -5, (-4, (3, "2SU", 2), (11, "1SU", 2))),
    zone_with("America/Santiago", -4, (-3, (9, AFTER_FIRST_SATURDAY, 0), (4, AFTER_FIRST_SATURDAY, 0))),
    zone_with("Australia/Lord_Howe", 10.5, (11, (10, "1SU", 2), (4, "1SU", 2))),
    zone_with("Asia/Beirut", 2, (3, (3, "-1SU", 0), (10, "-1SU", 0))),
    zone_with("America/Nuuk", -2, (-1, (3, BEFORE_LAST_SUNDAY, 23), (10, "-1SU", 0))),
    zone_with("Pacific/Kiritimati", 14),
    zone_with("Pacific/Pago_Pago", -11)]
