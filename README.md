# calslice

Rewrites a calendar export (`.ics`) so that you can send it to a client. The slice has only the days
that you choose. The client sees the meetings that they take part in, unless those are labeled
private. Everything else becomes a block called "Busy". You can preview the slice, and hide more.

## Running it

Build it with `stet build`, which writes `tmp/main`. First **preview** the slice:

    slice() {
      tmp/main example/work.ics --from 2027-02-01 --to 2027-02-28 \
        --zone Europe/Berlin --client ann@client.example "$@"
    }
    slice --preview

That prints a line for each occurrence, on your clock, and the details that Ann would get:

    For you alone. Don't send this.
    2027-02-01T10:00 to 11:00 shown: Project sync
      LOCATION: Room 4
      ATTENDEE: Ann Lee mailto:ann@client.example
    2027-02-08T10:00 to 11:00 shown: Project sync
      as on 2027-02-01T10:00
    2027-02-12T14:00 to 16:00 busy (not invited): Pitch to Rival Ltd
    2027-02-15T10:00 to 11:00 busy (private): Should we drop this project?
    2027-02-22T10:00 to 11:00 shown: Project sync
      as on 2027-02-01T10:00
    2027-02-25T10:00 to 11:00 shown: Project sync
      LOCATION: Room 2
      ATTENDEE: Ann Lee mailto:ann@client.example
    2027-02-26T14:00 to 16:00 busy (not invited): Pitch to Rival Ltd
    2027-02-27 to 2027-02-28 busy (not invited): Skiing
    4 shown, 4 busy

Then **hide** what she shouldn't see, and look again. The 8th and the 25th are now `busy (hidden)`:

    slice --hide 'room 2' --hide-at 2027-02-08T10:00 --preview

Last, leave out `--preview` to get the **slice** that you send:

    slice --hide 'room 2' --hide-at 2027-02-08T10:00 > tmp/slice.ics

| Argument | Meaning |
|-|-|
| `FILE` | The export. Without it, standard input is read. |
| `--from`, `--to` | The first and the last day to share. |
| `--client` | The client's address, or `@client.example` for everyone there. It may be repeated. Without it, the slice has only busy blocks. |
| `--zone` | Your time zone, which decides when a day starts. It's required. The zone data is built in, so every machine gives the same slice. |
| `--preview` | Prints an agenda in place of the slice. It has the titles of busy blocks too, so don't send it. |
| `--hide TEXT` | Hides each occurrence that has TEXT in its title or in one detail, in any case. No match is no error. It may be repeated. |
| `--hide-at WHEN` | Hides each occurrence whose start the preview prints as WHEN, or for a date, all that start on it. It's an error if the preview without hiding has none. It may be repeated. |
| `--mark-moves` | Adds a note to the title of each shown meeting that was moved from another day of the window. |

A hidden occurrence is treated as a private one. It becomes a busy block, or is left out if it's transparent
(`shown as free`). Each goes by its own text, so a clean exception to a hidden series is still shown.
`--hide` searches just what the preview prints, less any note of a move. The slice also has parameters that
the preview doesn't print, such as an attendee's `ROLE`.

For `--hide`, the apostrophes ‘, ’ and ' are the same. A title or a detail also matches if it does after `&amp;`,
`&lt;`, `&gt;`, `&quot;`, `&apos;`, `&#39;` and `&nbsp;` are read, once, as their characters. **Other spellings are
missed,** such as `%20`, a tag or a soft hyphen inside a name, or `İ` for `i`, so look at the preview.

With `--mark-moves`, a shown occurrence gets a note, in the slice and the preview, if its own exception starts
it on another day than its series planned. Both days are on your clock, and the note ends its first title:

    SUMMARY:Steering (moved from 2027-03-08)

A new time on the same day, a new length or a new room is no move. A change to "this and all later"
occurrences gets a note, but those that it only carries along don't. There's no note if the title is missing or
blank, if the series is missing, or if it never had that occurrence. **Nor is there one if the planned day is
outside the window,** since a slice tells of no such date, or if clipping puts the start back on that day.
**A note can let the client guess what a series' busy blocks are,** if the rest of that series is private or hidden.

With nothing hidden, [example/work.ics](example/work.ics) becomes [example/february.ics](example/february.ics):
- A weekly meeting with Ann, 40 times from September, now runs 4 times from February 1.
- Its private occurrence on the 15th is taken out of the series, and becomes a busy block.
- Its occurrence that was moved from March 1 to February 25 is there, with no mention of March,
  even with `--mark-moves`.
- A monthly meeting with another firm is a repeating busy block, and a holiday stops at the month's end.

An export may name a changed or canceled occurrence (in `RECURRENCE-ID` or `EXDATE`) by its start, by
its date, or by midnight on the series' clock if no occurrence starts then. If the day has several, a
date or a midnight means the one at the series' usual time, or else the earliest. **Any other time, or a
day with no occurrence, replaces nothing.** So if a private exception names 11:00 for a 9:00 meeting,
the client still sees that meeting.

A `RECURRENCE-ID` or `EXDATE` with no zone is read on the series' clock first. If it names no occurrence there, it
names the one that starts at that time on your clock, if there is one. **An added time (`RDATE`) with no zone
stays on the series' clock.**

In an all-day series, a `RECURRENCE-ID`, `EXDATE` or added date that's written as 00:00 names its written date,
whatever its zone. So does any time in an unknown zone. Any other time names the day on which it falls on your
clock. **So if you're in London, a Berlin midnight that's given in UTC still names the day before.**

**If the export has exceptions without their series,** its occurrences aren't known. A date then counts as a
copy of every exception that names a time on that day, and a midnight is a time like any other. So a private
revision that's named by midnight doesn't replace a shared one that's named by 9:00, and the client still
sees that one. The preview shows it, and `--hide-at` can hide it.

You can join calendars, as `cat` does. An event's zones are those that its own calendar defines, or else the
built-in ones. Any other is unknown, even if a joined calendar defines it. Two definitions of a zone that differ
inside the window are refused.

The exit code is 1 if the export can't be understood, with the line at fault and no output. It's 2 for
a wrong argument, or if reading or writing fails. A series with an unknown time zone, or an end before its
start, is skipped if it ends or starts over two days outside the window, added and moved dates included.
[NOTES.md](NOTES.md) has the finer rules.

## Limits

These unusual exports give a wrong slice with no warning, so look at the preview.

The client may see too much:
- A private exception replaces nothing if it names the start that a "this and all later" change gave its meeting,
  or your midnight when the series is on another clock.
- If the series is missing, a time counts for its written date, unless it's your day's first or last second in
  UTC. So a revision that's named by your date can miss its exception, or replace another day's.
- An old exception stays shown and busy after a newer series removes its day or takes the client off, or a newer
  change cancels "this and all later" occurrences.
- A copy with a higher `SEQUENCE` and no label drops a private label, even a whole calendar's.
- In a file with lone or doubled CRs, a `CLASS:PRIVATE` can be read as text, and `--hide` misses a folded word.
- A rule's `INTERVAL` can hint at dates outside the window, and a description may state them.

Times may be wrong:
- The window goes by the built-in `--zone`. If the export defines that zone otherwise, its events seem shifted,
  and one can cross the window's edge.
- If a VTIMEZONE rule's `UNTIL` is the bare date of its last change, that change is lost for good.
- An all-day event whose length is in hours, or whose end is your midnight in UTC, gets times. It can be an hour
  off when the clocks change.
- Skipping a series with an unknown zone can lose a meeting that was moved in, if which occurrence its exception
  names depends on that zone, as on a day with added times in both that zone and another.
- A canceled series cancels even a newer exception, and canceling "this and all later" occurrences a newer series'.
- A "this and all later" change that names no occurrence still moves the later ones. After any such change, a
  meeting that's moved back to its first planned day gets no note.
- A series whose `UNTIL` is before its start keeps its first occurrence.
- These count as free: an all-day event with `DURATION:P0D` or a timed `DTEND` at its first midnight, an event
  with a `DURATION` and also a `DTEND` at its start, a series whose first meeting is just the hour that the clocks
  skip, a `VFREEBUSY`, and the later occurrences of a "this and all later" change whose series is missing.

These are refused, though they needn't be:
- Copies that spell the same timing differently, as by `EXDATE`s in another form or order.
- A rule that can't be followed, if it starts or ends within a few days of the window.
- An event from 2:30 to 3:00 on the night that the clocks skip that hour.
- However old they are: an hourly rule with a `COUNT`, a negative `DURATION`, copies whose `COUNT`s differ, a
  `\"` in a quoted name, and a running series' exception that's in an unknown zone, or that repeats the `RRULE`
  and ends before it starts.

## What's proved

The proofs start from an event's properties, once they've been read, and end at the slice's properties,
before they're turned into text. They cover the runs that give a slice or a preview.

Three jobs that these rules rest on are only tested: finding all of a series' occurrences, converting between
time zones, and matching an exception to the occurrence that it replaces. A slip in one could lose busy time, show
a meeting beside its private exception, or make a note false. Matching is proved in just one case: the occurrence
comes from the series' rule, and is named by its start, in the same zone and form as the series' start.

- **What's asked for.** The window runs from the midnight that starts `--from` to the one that ends `--to`.
  An event is busy unless it says that it's transparent, and canceled exactly if it says so.
- **Who sees what.** An event has details only if the client attends or organizes it and it has no private
  label. They're its title, place, description, URL, status, organizer and attendees, word for word but for a
  note of a move, with only the parameters that NOTES.md lists. Every event that the client may see starts out
  with its details. It's only tested that no later step drops them needlessly, and that `--client` is read right.
- **Copies.** The latest revision counts, and is private if any copy of it is. Otherwise the text that's
  chosen is from a copy with the latest `DTSTAMP`. It's only tested that `DTSTAMP` is read right, that the first
  copy wins a tie, and that no later step takes another copy's text.
- **Exceptions.** A private exception stays private, and never borrows its series' details. A private label
  on the series, or on "this and all later" occurrences, covers the exceptions under it. Such a change is
  replaced only by a later one of its kind, so revising its first occurrence leaves it in force. An
  exception that isn't canceled is among the occurrences, wherever it was moved from, unless its series is
  canceled.
- **Hiding.** An occurrence loses its details exactly when they match a `--hide`, or a `--hide-at` names its
  clipped start. Nothing else about it changes, so you're busy at the same seconds. Details that match aren't
  kept for a series' rule either. There's output only if each `--hide-at` names an occurrence of the slice
  without hiding. Which text matches, reading the two options, and that no good `--hide-at` is refused are
  only tested.
- **Marking.** `--mark-moves` only adds a note to the end of a shown occurrence's first title, so you're busy at
  the same seconds. Notes are added after hiding, and never without the option.
- **Notes.** Only an exception gets a note, and its date is that of the occurrence that it replaces, on your
  clock. The series planned that occurrence inside the window, and it now starts on another day, both before and
  after clipping. Every shown exception like that gets a note, if it has a title and its occurrence came from the
  series' rule. Notes for added dates or an event that doesn't repeat, and which titles count as missing or blank,
  are only tested.
- **The preview.** It's written from the same occurrences that the slice has, with the same times,
  details and notes. The titles and reasons that are kept for it are dropped before a slice is trimmed. Its text,
  and that it has as many of two identical occurrences as the slice, are only tested.
- **Trimming.** Given an event's occurrences, what's left after trimming is busy at exactly the same
  seconds of the window, and has nothing outside it. No occurrence gets another's details, and no series
  is left both private and shared.
- **New starts and counts.** The rule that's written, with its narrowed lists, its new start and its count,
  falls on the original's days from the first that's kept to the last, and on no others. It names no month
  or date that it doesn't use, and no such weekday unless it has a `BYSETPOS`. The days of a rule with a
  `BYSETPOS`, and the times of a private series on your clock, are checked on every run, and if they
  differ the occurrences stand alone. Both rules are read by the same code, so that other calendars read
  them that way is only tested.
- **What's written.** Each event that repeats, or comes within a day of the window, is sliced with its
  exceptions, unless that fails and it's found to be far from the window. One with a change to "this and
  all later" occurrences is never skipped. The slice has events for just what trimming left, the zones that
  they need, and a fixed heading. An all-day event is written with the days that its ends are in. That
  those ends are the owner's midnights is only tested.
- **Busy blocks.** A private occurrence or series has the title "Busy", times in digits, and perhaps a
  rule made from numbers and weekdays. If it has a zone, that has only your own zone's offsets, and is
  called `Zone-` and 12 hex digits. Every other event has only times, and the details of an occurrence in
  the window. A shared series' times may have their zone's name. All events also get the window's start as their
  `DTSTAMP`, and a UID that's made from their own part of the slice and a number.
- That slice, or the preview, is all that's printed, and only after the whole export has been read and sliced.

## What's only tested

- Reading and writing the text of lines, times and rules, grouping events by UID, and what's refused.
- An event's start and length, and that a private label on a calendar reaches its events.
- Which occurrence is named by a time in another zone or in none, or by a date or a midnight that isn't its start.
- Which exceptions are copies of each other, if they're named in those ways or their series is missing.
- Which days a rule chooses, where it ends, how far around the window to look, `RDATE`, `EXDATE`, and
  how far a change to "this and all later" occurrences moves them.
- Which broken series are far from the window, and so that skipping them loses no busy time.
- Time zones, reading `--zone`, and the zones' definitions in the slice.
- That each of several joined calendars keeps its own zones, and that joining them changes no times.
- That UIDs differ, and that they, the order of events and a private zone's hex digits tell nothing.
- That a slice with hiding is byte for byte that of an export in which those occurrences are private.
- The preview's titles, verdicts, details, times and order.

Beside the examples, four tests cover the whole program:
- `test/reference.py` compares the slices of 500 random calendars with occurrences that it works out
  itself. They have rules, added dates, moved and canceled occurrences, "this and all later" changes,
  revisions, occurrences named by a date, a midnight or another clock, and zones of their own. It needs only Python.
  `test/plain_agrees.py` checks its rules and zones against dateutil, and is skipped where that's missing.
- `test/joined.py` joins each of those calendars to one in which the zones' names mean other zones, and expects
  the occurrences that the two have apart.
- `test/preview.py` works out the previews of the same calendars, with and without random hiding and
  `--mark-moves`. It checks the slices' notes, and compares each slice with hiding to that of an export that
  was edited instead, byte for byte.
- `src/secrecy.tests` makes exports that differ in their private text, UIDs, order and what lies
  outside the window, and expects the same slice from them, byte for byte, with or without
  `--mark-moves`. They have no "this and all later" changes, and no zones of their own.

The slices haven't been tried in a calendar application.

## What's checked at run time

Some 70 checks, mostly that a number or a date is in range, aren't proved. One that failed would stop
the program before it printed anything.

## Speed

An export of 200,000 events (440 MB) takes about a second and 100 MB of memory for one month, also with
a preview, hiding or notes. With all of them in the window, it takes 6 to 12 seconds and 2 GB. A rule with a
`COUNT` is followed from its start, so a yearly one with a `BYSETPOS` that starts in the year 1 can take 15 seconds.
Skipping 200,000 series in an unknown zone takes about 6 seconds.
