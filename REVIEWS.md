# Reviews

## 2027-01-08, at 4640833

**Tried:** some 60 exports by hand (joined, doubled, nested, cut short, Exchange's zones, a 40 MB line), the
gaps that README.md and NOTES.md name, and large inputs. On about 10,000 random exports that mix dates, UTC and
11 zones, I compared the preview with that of the slice piped back in, with and without notes, and the slice with
that of the export shuffled and doubled. Nothing panicked, and one differed, on the day that Samoa skipped in
2011. `--mark-moves` showed no bug of its own. The slowest run took 16 seconds, for 1,000 joined exports whose
VTIMEZONEs start in 1601 and differ in `LAST-MODIFIED`.

Each input below goes inside a VCALENDAR. Unless it says otherwise, the arguments are
`--from 2027-03-01 --to 2027-03-31 --zone Europe/Berlin --client ann@client.example`.

### Bug 1. An all-day series shows a private day and loses a busy one, if midnight is given in another zone

    BEGIN:VEVENT
    UID:a
    DTSTART;VALUE=DATE:20270301
    RRULE:FREQ=DAILY;COUNT=3
    SUMMARY:Workshop
    ATTENDEE:mailto:ann@client.example
    END:VEVENT
    BEGIN:VEVENT
    UID:a
    RECURRENCE-ID;TZID=UTC:20270301T230000
    DTSTART;VALUE=DATE:20270302
    SUMMARY:Workshop
    ATTENDEE:mailto:ann@client.example
    CLASS:PRIVATE
    END:VEVENT

**Right:** March 1 and 3 are shown, and March 2 is only busy. The exception names the instant at which March 2
starts in Berlin (NOTES.md's rules 1, 5 and 8). `RECURRENCE-ID:20270301T230000Z` does give that.

**Seen:** exit 0. March 1 is free, and March 2 has the title and attendee beside its busy block.
- `TZID=Europe/London` does the same, and an `EXDATE` that's written this way cancels the wrong day.
- Without the `CLASS`, `--mark-moves` adds a false `(moved from 2027-03-01)`, against rule 15.

### Bug 2. A joined calendar's time zone changes the busy minutes of another calendar

    BEGIN:VTIMEZONE
    TZID:Europe/Berlin
    BEGIN:DAYLIGHT
    DTSTART:20260329T020000
    TZOFFSETFROM:+0100
    TZOFFSETTO:+0200
    END:DAYLIGHT
    BEGIN:STANDARD
    DTSTART:20261025T030000
    TZOFFSETFROM:+0200
    TZOFFSETTO:+0100
    END:STANDARD
    END:VTIMEZONE
    BEGIN:VEVENT
    UID:f
    DTSTART;TZID=Europe/Berlin:20260706T090000
    DTEND;TZID=Europe/London:20260706T100000
    RRULE:FREQ=WEEKLY
    SUMMARY:Flight
    END:VEVENT

Join example/february.ics after that calendar, and slice February 2027. Like any slice, that file defines
Europe/Berlin for its own window alone.

**Right:** the flight takes 09:00 to 11:00 each Monday (rule 1), as it does alone or joined in the other order.
A refusal would do too (rule 7).

**Seen:** exit 0, and 09:00 to 10:00. Likewise, take a calendar with no VTIMEZONE and an event at
`DTSTART;TZID=Europe/Berlin:20270405T090000`. Joined to february.ics, April's preview starts it at 10:00.

### Bug 3. Copies with the same timing are refused if they spell it differently

    BEGIN:VEVENT
    UID:a
    DTSTART;TZID=Europe/Berlin:20270301T090000
    DURATION:PT1H
    RRULE:FREQ=WEEKLY;COUNT=3
    EXDATE;TZID=Europe/Berlin:20270308T090000
    END:VEVENT

Give that event twice, the second time with `EXDATE;VALUE=DATE:20270308`.

**Right:** busy on March 1 and 15, as with two identical copies. Rule 8 says so, and NOTES.md refuses copies only
"if their timing differs".

**Seen:** exit 1, with "this event contradicts its copy". The same comes of the same `EXDATE`s in another order,
the same start in UTC, or a `DTEND` in place of the `DURATION`.

### For the owner to decide

I saw each of these. README.md or NOTES.md allows it, or leaves it open.

The client may see too much:
1. **Whose day does a UTC time name?** With `--zone Australia/Sydney`, `RECURRENCE-ID:20270301T220000Z` is 9:00 on
   March 2, but names March 1 of an all-day series, with bug 1's harm. So does a Berlin organizer's midnight, given
   in UTC, for an owner in London. If the series is missing, a private revision named by the Sydney date leaves
   such an exception shown, and a cancellation for the date before removes it. Neither file names the clock.
2. A private exception leaves the series' details shown if it names 11:00 for a 9:00 meeting, or the start that a
   "this and all later" change gave it. So does one that names a date with both an `EXDATE` and an added time, or
   a midnight when the series is missing. Only the preview gives any sign. Should these be refused?
3. An old exception outlives a newer series. It's still shown, and busy, after a higher `SEQUENCE` gives its day an
   `EXDATE` or cancels "this and all later" occurrences. It's also shown after the client is taken off the series.
4. `--hide "O'Brien"` misses `O’Brien`, `--hide istanbul` misses `İSTANBUL`, and `--hide 'rival ltd'` misses
   `Rival%20Ltd` in a URL. No match is no error, so the meeting goes out.
5. A note on a hidden series' shown exception explains that series' busy blocks (NOTES.md's third question).
6. A shared series with one occurrence in the window keeps its rule. `FREQ=MONTHLY;COUNT=1;INTERVAL=3` hints at
   dates outside it, and a description may state them.

The client may come at the wrong time:

7. A meeting that was moved in from outside the window gets no note, nor does one that clipping puts back on its
   day (NOTES.md's first two questions). The first is the very mix-up that the ticket describes.
8. "This and all later" occurrences that were moved in from over five years away are an hour off, with no warning,
   if the export defines their zone and names them in UTC.

One old entry still stops a slice:

9. A series that ended in 2015 is refused if it has `FREQ=HOURLY;COUNT=3`, or if its end before its start is
   written `DURATION:-PT1H`. So is a running series with one exception from 2015 in an unknown zone.
