# Reviews

## 2027-01-08, at 4640833

**Tried:** some 60 exports by hand (joined, doubled, nested, cut short, Exchange's zones, a 40 MB line), the
gaps that README.md and NOTES.md name, and large inputs. On about 10,000 random exports that mix dates, UTC and
11 zones, I compared the preview with that of the slice piped back in, with and without notes, and the slice with
that of the export shuffled and doubled. Nothing panicked, and one differed, on the day that Samoa skipped in
2011. `--mark-moves` showed no bug of its own. The slowest run took 16 seconds, for 1,000 joined exports whose
VTIMEZONEs start in 1601 and differ in `LAST-MODIFIED`.

Each input below goes inside a VCALENDAR. Unless it says otherwise, the arguments are
`--from 2027-03-01 --to 2027-03-31 --zone Europe/Berlin --client ann@client.example`.

### Bug 1. An all-day series shows a private day and loses a busy one, if midnight is given in another zone

    BEGIN:VEVENT
    UID:a
    DTSTART;VALUE=DATE:20270301
    RRULE:FREQ=DAILY;COUNT=3
    SUMMARY:Workshop
    ATTENDEE:mailto:ann@client.example
    END:VEVENT
    BEGIN:VEVENT
    UID:a
    RECURRENCE-ID;TZID=UTC:20270301T230000
    DTSTART;VALUE=DATE:20270302
    SUMMARY:Workshop
    ATTENDEE:mailto:ann@client.example
    CLASS:PRIVATE
    END:VEVENT

**Right:** March 1 and 3 are shown, and March 2 is only busy. The exception names the instant at which March 2
starts in Berlin (NOTES.md's rules 1, 5 and 8). `RECURRENCE-ID:20270301T230000Z` does give that.

**Seen:** exit 0. March 1 is free, and March 2 has the title and attendee beside its busy block.
- `TZID=Europe/London` does the same, and an `EXDATE` that's written this way cancels the wrong day.
- Without the `CLASS`, `--mark-moves` adds a false `(moved from 2027-03-01)`, against rule 15.

### Bug 2. A joined calendar's time zone changes the busy minutes of another calendar

    BEGIN:VTIMEZONE
    TZID:Europe/Berlin
    BEGIN:DAYLIGHT
    DTSTART:20260329T020000
    TZOFFSETFROM:+0100
    TZOFFSETTO:+0200
    END:DAYLIGHT
    BEGIN:STANDARD
    DTSTART:20261025T030000
    TZOFFSETFROM:+0200
    TZOFFSETTO:+0100
    END:STANDARD
    END:VTIMEZONE
    BEGIN:VEVENT
    UID:f
    DTSTART;TZID=Europe/Berlin:20260706T090000
    DTEND;TZID=Europe/London:20260706T100000
    RRULE:FREQ=WEEKLY
    SUMMARY:Flight
    END:VEVENT

Join example/february.ics after that calendar, and slice February 2027. Like any slice, that file defines
Europe/Berlin for its own window alone.

**Right:** the flight takes 09:00 to 11:00 each Monday (rule 1), as it does alone or joined in the other order.
A refusal would do too (rule 7).

**Seen:** exit 0, and 09:00 to 10:00. Likewise, take a calendar with no VTIMEZONE and an event at
`DTSTART;TZID=Europe/Berlin:20270405T090000`. Joined to february.ics, April's preview starts it at 10:00.

### Bug 3. Copies with the same timing are refused if they spell it differently

    BEGIN:VEVENT
    UID:a
    DTSTART;TZID=Europe/Berlin:20270301T090000
    DURATION:PT1H
    RRULE:FREQ=WEEKLY;COUNT=3
    EXDATE;TZID=Europe/Berlin:20270308T090000
    END:VEVENT

Give that event twice, the second time with `EXDATE;VALUE=DATE:20270308`.

**Right:** busy on March 1 and 15, as with two identical copies. Rule 8 says so, and NOTES.md refuses copies only
"if their timing differs".

**Seen:** exit 1, with "this event contradicts its copy". The same comes of the same `EXDATE`s in another order,
the same start in UTC, or a `DTEND` in place of the `DURATION`.

### For the owner to decide

I saw each of these. README.md or NOTES.md allows it, or leaves it open.

The client may see too much:
1. **Whose day does a UTC time name?** With `--zone Australia/Sydney`, `RECURRENCE-ID:20270301T220000Z` is 9:00 on
   March 2, but names March 1 of an all-day series, with bug 1's harm. So does a Berlin organizer's midnight, given
   in UTC, for an owner in London. If the series is missing, a private revision named by the Sydney date leaves
   such an exception shown, and a cancellation for the date before removes it. Neither file names the clock.
2. A private exception leaves the series' details shown if it names 11:00 for a 9:00 meeting, or the start that a
   "this and all later" change gave it. So does one that names a date with both an `EXDATE` and an added time, or
   a midnight when the series is missing. Only the preview gives any sign. Should these be refused?
3. An old exception outlives a newer series. It's still shown, and busy, after a higher `SEQUENCE` gives its day an
   `EXDATE` or cancels "this and all later" occurrences. It's also shown after the client is taken off the series.
4. `--hide "O'Brien"` misses `O’Brien`, `--hide istanbul` misses `İSTANBUL`, and `--hide 'rival ltd'` misses
   `Rival%20Ltd` in a URL. No match is no error, so the meeting goes out.
5. A note on a hidden series' shown exception explains that series' busy blocks (NOTES.md's third question).
6. A shared series with one occurrence in the window keeps its rule. `FREQ=MONTHLY;COUNT=1;INTERVAL=3` hints at
   dates outside it, and a description may state them.

The client may come at the wrong time:

7. A meeting that was moved in from outside the window gets no note, nor does one that clipping puts back on its
   day (NOTES.md's first two questions). The first is the very mix-up that the ticket describes.
8. "This and all later" occurrences that were moved in from over five years away are an hour off, with no warning,
   if the export defines their zone and names them in UTC.

One old entry still stops a slice:

9. A series that ended in 2015 is refused if it has `FREQ=HOURLY;COUNT=3`, or if its end before its start is
   written `DURATION:-PT1H`. So is a running series with one exception from 2015 in an unknown zone.

## 2027-01-08, a second review, at dd931b7

The code hasn't changed since the review above, so its bugs stand. Numbers go on from it, and so do its arguments.

**Tried:** some 100 exports by hand, on times with no zone, the machine's zone, VTIMEZONE rules, line endings, odd
parameters, arguments and the gaps in NOTES.md that are not listed above. Also a link, a pipe and a full disk, and:
- 3,600 random rules in random zones, with both export and slice expanded by dateutil. All agreed. Weekly rules
  with a `BYSETPOS` were left out.
- 8,000 exports with extreme years, offsets and lengths. Nothing panicked.
- 3,000 series with "this and all later" changes and exceptions in other zones and forms. Hiding, canceling one
  occurrence and slicing the slice to fewer days changed only what they should.
- 8,000 series, most with an unknown zone. I compared those that weren't refused with the same in three real zones,
  and three differed (bug 5).
- 14 large inputs. The slowest took 19 seconds, for 20,000 series from 2010 with a `COUNT` and a `BYSETPOS`.

All five bugs need an unusual export. Those of bugs 4, 6 and 7 bend RFC 5545, but the program accepts them, and
rule 7 asks for a right slice or a refusal.

### Bug 4. A private occurrence is shown if it's named by a time with no zone

    BEGIN:VEVENT
    UID:a
    DTSTART:20270301T080000Z
    DURATION:PT1H
    RRULE:FREQ=WEEKLY;COUNT=3
    SUMMARY:Steering
    ATTENDEE:mailto:ann@client.example
    END:VEVENT
    BEGIN:VEVENT
    UID:a
    RECURRENCE-ID:20270308T090000
    DTSTART:20270308T090000
    DURATION:PT1H
    CLASS:PRIVATE
    END:VEVENT

**Right:** March 8 is only busy (rule 5). NOTES.md says that "times with no zone are in the owner's zone", and the
meeting starts at 9:00 in Berlin. `RECURRENCE-ID;TZID=Europe/Berlin:20270308T090000` does give that.

**Seen:** exit 0. March 8 has the title and attendee at 9:00, beside a busy block at 9:00. In the same series,
`EXDATE:20270308T090000` cancels nothing, and `RDATE:20270303T090000` adds a meeting at 10:00.

### Bug 5. Skipping a series in an unknown zone can lose a meeting that was moved into the window

    BEGIN:VEVENT
    UID:a
    DTSTART;TZID=Customized Time Zone:20270201T090000
    DURATION:PT1H
    RDATE:20270203T140000Z
    RDATE;TZID=Customized Time Zone:20270203T110000
    END:VEVENT
    BEGIN:VEVENT
    UID:a
    RECURRENCE-ID;VALUE=DATE:20270203
    DTSTART:20270310T140000Z
    DURATION:PT1H
    END:VEVENT
    BEGIN:VEVENT
    UID:a
    SEQUENCE:1
    RECURRENCE-ID;TZID=Customized Time Zone:20270203T110000
    STATUS:CANCELLED
    END:VEVENT

**Right:** exit 1 for the unknown zone (rules 7 and 10). If it's New York's, the date names the 9:00 meeting, which
was moved to March 10, and only the 11:00 one is canceled. With `America/New_York`, March 10 is indeed busy.

**Seen:** exit 0, and all of March is free.

### Bug 6. A zone's times are an hour off for good, if its rule's `UNTIL` is the date of its last change

    BEGIN:VTIMEZONE
    TZID:Mexico
    BEGIN:DAYLIGHT
    DTSTART:20020407T020000
    RRULE:FREQ=YEARLY;BYMONTH=4;BYDAY=1SU;UNTIL=20221030
    TZOFFSETFROM:-0600
    TZOFFSETTO:-0500
    END:DAYLIGHT
    BEGIN:STANDARD
    DTSTART:20021027T020000
    RRULE:FREQ=YEARLY;BYMONTH=10;BYDAY=-1SU;UNTIL=20221030
    TZOFFSETFROM:-0500
    TZOFFSETTO:-0600
    END:STANDARD
    END:VTIMEZONE
    BEGIN:VEVENT
    UID:a
    DTSTART;TZID=Mexico:20270302T090000
    DURATION:PT1H
    END:VEVENT

**Right:** busy from 16:00 to 17:00 (rule 1), as with `UNTIL=20221030T070000Z`. An `UNTIL` includes its date, as it
does in an event's rule.

**Seen:** exit 0, and 15:00 to 16:00.

### Bug 7. An all-day series gets times, and an extra busy hour, if its end is midnight given in UTC

    BEGIN:VEVENT
    UID:a
    DTSTART;VALUE=DATE:20270321
    DTEND:20270321T230000Z
    RRULE:FREQ=WEEKLY
    END:VEVENT

**Right:** all of March 21 and 28, since "all-day events stay all-day" (NOTES.md). The same instant, written
`DTEND;TZID=Europe/Berlin:20270322T000000`, does give that.

**Seen:** exit 0. Neither is all-day, and the second runs to 01:00 on March 29. An all-day event on March 28 with
`DURATION:PT24H` does the same.

### Bug 8. Two refusals that NOTES.md rules out

Each should give a slice, and gave exit 1.
- An event has `DTSTART:20270401T090000Z`, `DURATION:PT1H` and `RRULE:FREQ=YEARLY;BYWEEKNO=13;BYDAY=TH`. Such a rule
  is refused "unless its start or its `UNTIL` rules the window out", which this start does. An hourly rule with
  `UNTIL=20270226T090000Z` is refused too. A day further away, both pass.
- A weekly series has run since 2015, and an exception of that year ends before it starts. That gives a slice,
  but not if the exception repeats the series' `RRULE`, though an exception's own rule is "ignored".

### For the owner to decide

I saw each of these too. README.md or NOTES.md allows it, or leaves it open.

The client may see too much:

10. **The owner's zone can have two meanings in one run.** Without `--zone`, the window goes by the machine's zone
    data, and events by the built-in data. With older data (2025b) and `TZ=America/Vancouver`, February showed a
    meeting of March 1 at 00:00, lost February 1's first hour, and previewed 9:00 as 8:00. With `--zone`, an
    export's own, older definition of that zone likewise let a January 31 event in. Should either be refused?
11. A series in UTC has its midnight in UTC. So a private exception that's named by the owner's midnight, as
    `TZID=Europe/Berlin:20270308T000000`, leaves that day's details shown.
12. A private label is lost, even one on the whole calendar, if a joined export has a copy with a higher `SEQUENCE`
    and no label, as a colleague's might.
13. `--hide 'AT&T'` misses `AT&amp;T` in a description in HTML. `--hide rival` misses a word with a soft hyphen, or
    one that's folded in a file whose lines end in CR CR LF. A `CLASS:PRIVATE` after a lone CR becomes part of the
    title before it, and the meeting is shown.

The client may come at the wrong time:

14. An old cancellation beats a newer event. A canceled series cancels an exception with a higher `SEQUENCE`. An old
    cancellation of "this and all later" occurrences cancels all of a newer series that starts months after it.
15. A "this and all later" change that names no occurrence still moves the later ones. Named by `20270308T000000Z`,
    one that keeps a Berlin series at 9:00 puts them all at 17:00.
16. These are free, with no warning: an all-day event with `DURATION:P0D` or a `DTEND` at its own first midnight, an
    event with both a `DURATION` and a `DTEND` at its start, and a `VFREEBUSY`'s busy times. So are the later
    occurrences of a "this and all later" change whose series is missing.
17. A weekly 2:00 to 3:00 series is never busy if it began on the night that the clocks skip that hour. An event
    from 2:30 to 3:00 that night is refused, as ending before it starts.
18. A series whose `UNTIL` is before its start still has its first occurrence, shown and busy.
19. After "this and all later" meetings move to Tuesdays, one that's moved back to its Monday gets no note.

One old entry still stops a slice:

20. Copies of a series that ended in 2015 are refused if their `COUNT`s differ. So is an event of 2015 with a room
    called `CN="Room (85\" TV)"`.
