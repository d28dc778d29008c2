# calslice

calslice lets you show a client your calendar without showing them your other business. It reads a calendar export
(`.ics`), and writes a *slice*: a smaller calendar that has only a *window* of days that you choose. The client sees
the meetings that they take part in, unless those are labeled private. Everything else becomes a block called "Busy".

Meetings may repeat daily, weekly, monthly or yearly. A repeating meeting is called a *series* here, each of its
meetings is an *occurrence*, and an entry that changes or cancels an occurrence is an *exception*.

## Running it

Run these commands from the top of the project. The first builds the program as `tmp/main`, and the second
**previews** February of the example calendar for a client called Ann.

    stet build
    tmp/main example/work.ics --from 2027-02-01 --to 2027-02-28 \
      --zone Europe/Berlin --client ann@client.example --preview

The preview has a line for each occurrence, on your clock, and the details that Ann would get:

    For you alone. Don't send this.
    2027-02-01T10:00 to 11:00 shown: Project sync
      LOCATION: Room 4
      ATTENDEE: Ann Lee mailto:ann@client.example
    2027-02-08T10:00 to 11:00 shown: Project sync
      as on 2027-02-01T10:00
    2027-02-12T14:00 to 16:00 busy (not invited): Pitch to Rival Ltd
    2027-02-15T10:00 to 11:00 busy (private): Should we drop this project?
    2027-02-22T10:00 to 11:00 shown: Project sync
      as on 2027-02-01T10:00
    2027-02-25T10:00 to 11:00 shown: Project sync
      LOCATION: Room 2
      ATTENDEE: Ann Lee mailto:ann@client.example
    2027-02-26T14:00 to 16:00 busy (not invited): Pitch to Rival Ltd
    2027-02-27 to 2027-02-28 busy (not invited): Skiing
    4 shown, 4 busy

If that's what she should see, leave out `--preview` to get the **slice** that you send:

    tmp/main example/work.ics --from 2027-02-01 --to 2027-02-28 \
      --zone Europe/Berlin --client ann@client.example > tmp/slice.ics

The result is [example/february.ics](example/february.ics), and it differs from [example/work.ics](example/work.ics)
in these ways:
- A weekly meeting with Ann, which runs 40 times from September, now runs 4 times from February 1.
- Its private occurrence on the 15th is taken out of the series, and becomes a busy block.
- Its occurrence that was moved from March 1 to February 25 is there, with no mention of March.
- A monthly meeting with another firm is a repeating busy block, and a holiday stops at the month's end.

The slice's events have new UIDs, so they never overwrite the client's own copy of a meeting. A later slice should
therefore replace an earlier one, and not be imported on top of it.

| Argument | Meaning |
|-|-|
| `FILE` | This is the export. Without it, standard input is read. |
| `--from`, `--to` | These are the first and the last day to share. |
| `--zone` | This is your time zone, which decides when a day starts. It's required, and the zone data is built in. |
| `--client` | This is the client's address, or `@client.example` for everyone there. It may be repeated. Without it, the slice has only busy blocks. |
| `--preview` | This prints an agenda in place of the slice. |
| `--hide TEXT` | This hides each occurrence that has TEXT in its title or in one detail, in any case. It may be repeated. |
| `--hide-at WHEN` | This hides each occurrence whose start the preview prints as WHEN, or for a date, all that start on it. It's an error if the preview without hiding has none. It may be repeated. |
| `--mark-moves` | This adds a note to the title of each shown meeting that was moved from another day of the window. |

The exit code is 1 if the export can't be understood. The message then gives the line at fault, and there's no
output. The code is 2 for a wrong argument, or if reading or writing fails.

### Hiding more

If the preview shows something that the client shouldn't see, hide it and look again. Here the 8th and the 25th
become `busy (hidden)`:

    tmp/main example/work.ics --from 2027-02-01 --to 2027-02-28 \
      --zone Europe/Berlin --client ann@client.example \
      --hide 'room 2' --hide-at 2027-02-08T10:00 --preview

A hidden occurrence is treated as a private one. It becomes a busy block, or is left out if it leaves its time free
(`shown as free`). Give the same options again when you make the slice.

### Marking moves

With `--mark-moves`, a shown meeting that now starts on another day than its series planned gets a note, in both the
slice and the preview. Both days are on your clock. A new time on the same day, a new length or a new room is no move.

    SUMMARY:Steering (moved from 2027-03-08)

### Several calendars

You can join exports, as `cat` does, and slice them together. An event's time zones are those that its own calendar
defines, or else the built-in ones. Any other is unknown, even if a joined calendar defines it.

[NOTES.md](NOTES.md) has the finer rules, such as which occurrence an exception replaces, and what's refused.

## Limits

Apart from the refusals, the program gives no warning of these, so look at the preview before you send a slice. The
slices haven't been tried in a calendar application.

### The client may see too much

In any export:
- **The preview has the titles of busy blocks too, so don't send it.**
- **`--hide` misses other spellings,** such as `%20`, a tag or a soft hyphen inside a name, or `İ` for `i`. It finds
  `R&D` in `R&amp;D`, but not the other way around. It's no error if nothing matches.
- `--hide` searches just what the preview prints, less any note of a move. The slice also has parameters that the
  preview doesn't print, such as an attendee's `ROLE`.
- Each occurrence is hidden by its own text, so an exception to a hidden series is still shown if it doesn't match.
- **A note of a move can let the client guess what a series' busy blocks are,** if the rest of that series is private
  or hidden.
- A rule's `INTERVAL` can hint at dates outside the window, and a description may state them.

If an exception names its occurrence in an unusual way, the client may still see a meeting that it makes private:
- **A time at which no occurrence starts replaces nothing,** unless it's midnight on the series' clock. Nor does a day
  with no occurrence. So if a private exception names 11:00 for a 9:00 meeting, the client still sees that meeting.
  The same goes for the start that a "this and all later" change gave it, and for your midnight when the series is
  on another clock.
- In an all-day series, a time other than 00:00 names the day on which it falls on your clock. **So if you're in
  London, a Berlin midnight that's given in UTC names the day before.**
- If a day has both an occurrence that an `EXDATE` removed and an added time, a private exception for that date
  doesn't hide the added one.
- **If the export has exceptions without their series,** its occurrences aren't known. A date then counts as a copy of
  every exception that names a time on that day, and a midnight is a time like any other. So a private revision
  that's named by midnight doesn't replace a shared one that's named by 9:00. The preview shows that one, and
  `--hide-at` can hide it.
- Without the series, a time also counts for its written date, unless it's your day's first or last second in UTC.
  So a revision that's named by your date can miss its exception, or replace another day's.

In other unusual exports:
- An old exception stays shown and busy after a newer series removes its day or takes the client off, or a newer
  change cancels "this and all later" occurrences.
- A copy with a higher `SEQUENCE` and no label drops a private label, even a whole calendar's.
- In a file with lone or doubled CRs, a `CLASS:PRIVATE` can be read as text, and `--hide` misses a folded word.

### Times may be wrong

- The window goes by the built-in `--zone`. If the export defines that zone otherwise, its events seem shifted,
  and one can cross the window's edge.
- If a VTIMEZONE rule's `UNTIL` is the bare date of its last change, that change is lost for good.
- The export's own zones are followed for five years past the window. If "this and all later" occurrences were moved
  in from further away, and are named in another zone, they can be an hour off.
- **An added time (`RDATE`) with no zone is read on the series' clock,** even if it was meant on yours.
- An all-day event whose length is in hours, or whose end is your midnight in UTC, gets times. It can be an hour
  off when the clocks change.
- A shared all-day event on a day that your zone skipped, such as 2011-12-30 in Pacific/Apia, makes the next day look
  busy.
- A series with an unknown zone is skipped if it stays over two days from the window. That can lose a meeting that
  was moved in, if which occurrence its exception names depends on that zone, as on a day with added times in both
  that zone and another.
- A canceled series cancels all of its exceptions, even newer ones. Canceling "this and all later" occurrences cancels
  even those of a newer series.
- A "this and all later" change that names no occurrence still moves the later ones.
- A series whose `UNTIL` is before its start keeps its first occurrence.
- These count as free: an all-day event with `DURATION:P0D` or a timed `DTEND` at its first midnight, an event
  with a `DURATION` and also a `DTEND` at its start, a series whose first meeting is just the hour that the clocks
  skip, a `VFREEBUSY`, and the later occurrences of a "this and all later" change whose series is missing.

### A move may have no note

- **No note tells of a day outside the window,** so a meeting that was moved in gets none. NOTES.md lists the other
  moves that get none.
- After a "this and all later" change, a meeting that's moved back to its first planned day gets no note.

### Some exports are refused, though they needn't be

- Copies are refused if they spell the same timing differently, as by `EXDATE`s in another form or order.
- A rule that can't be followed is refused if it starts or ends within a few days of the window.
- An event from 2:30 to 3:00 is refused on the night that the clocks skip that hour.
- These are refused however old they are: an hourly rule with a `COUNT`, a negative `DURATION`, copies whose `COUNT`s
  differ, a `\"` in a quoted name, and a running series' exception that's in an unknown zone, or that has an `RRULE`
  or an `RDATE` and ends before it starts.

## What's proved

The compiler proves the statements below for every run that gives a slice or a preview. The proofs start once the
export's lines have been read, and stop just before the slice is turned into text.

They rest on three jobs that are only tested: finding all of a series' occurrences, converting between time zones,
and, in most cases, matching an exception to the occurrence that it replaces. A slip in one of those could lose busy
time, show a meeting beside its private exception, or make a note false.

- **You're busy at the same times, and nothing outside the window appears.** The window runs from the midnight that
  starts `--from` to the one that ends `--to`. Cutting a series down to it keeps every busy second inside it, and adds
  none. An event is busy unless it says that it's transparent, and canceled exactly if it says so.
- **No meeting is forgotten.** Every event that repeats, or comes within a day of the window, is sliced with its
  exceptions, unless it's broken and was found to be far away. A series with a "this and all later" change is never
  skipped. An exception that isn't canceled counts wherever it was moved from, unless its series is canceled. The
  slice has what's left in the window, the time zones that it needs and a fixed heading, and nothing else.
- **The client sees only their own meetings.** A meeting has details only if the client attends or organizes it and
  it has no private label, and every such meeting starts out with them. They're its title, place, description, URL,
  status, organizer and attendees, word for word but for a note of a move, with only the parameters that NOTES.md
  lists. Alarms, attachments and all other properties are dropped. No occurrence gets another's details when its
  series is cut down.
- **A busy block says nothing else.** It has the title "Busy", its times, and perhaps a rule made from numbers and
  weekdays. If it has a time zone, that has only your own zone's offsets, under a name like `Zone-a12e2309485c`.
  No series in the slice is partly private and partly shared, and only a shared one names its zone. Every event's
  `DTSTAMP` is the window's start, and its UID is made from its own part of the slice and a number.
- **A private exception stays private.** It never borrows its series' details. A private label on the series, or on
  "this and all later" occurrences, covers the exceptions under it. Such a change is replaced only by a later one of
  its kind, so revising its first occurrence leaves it in force.
- **The plainest exceptions are matched to the right meeting.** That's proved for one that names a start just as the
  series gives its own, with the same zone and time of day. The start may be the first, one from the series' rule, or
  an added date that's written that way too. If the series has no such start, the exception isn't matched to another,
  unless it gives a date or a midnight, or gives a zone and is in another calendar than its series.
- **The latest revision of a meeting counts.** It's private if any copy of that revision is. Otherwise its text is
  chosen from a copy with the latest `DTSTAMP`.
- **A shortened series repeats on the right days.** Its new rule falls on the original's days from the first that's
  kept to the last, and on no others. It names no month or date that it doesn't use, and no such weekday unless it
  has a `BYSETPOS`. The days of a rule with a `BYSETPOS`, and the times of a private series on your clock, are checked
  on every run instead, and if they differ the occurrences are written one by one.
- **Hiding takes away just what you asked for.** An occurrence loses its details exactly when they match a `--hide`,
  or a `--hide-at` names the start that it has in the window. You're busy at the same seconds as without it. Details
  that match aren't kept for the rest of a series either. There's output only if each `--hide-at` names an occurrence.
- **A note of a move is true, and changes nothing else.** It's added only with `--mark-moves`, after hiding, at the
  end of a shown exception's first title. Its date is that of the occurrence that was replaced, on your clock. The
  series planned that one inside the window, and it now starts on another day, even once it's cut at the window's
  edge. Every shown exception like that gets a note, if it has a title and its occurrence came from the series' rule.
- **The preview is made from the slice's occurrences,** with the same times, details and notes. The titles of busy
  blocks, and the reasons for them, are dropped before a slice is made.
- **Nothing else is printed,** and nothing at all until the whole export has been read and sliced.

Some 70 checks, mostly that a number or a date is in range, aren't proved, and are made as the program runs. One that
failed would stop it before it printed anything.

## What's only tested

- **Reading and writing.** Tests cover the text of lines, times and rules, an event's start, length and `DTSTAMP`, the
  values of `--client`, `--zone`, `--hide` and `--hide-at`, grouping events by UID, and what's refused.
- **Series.** Tests cover which days a rule chooses, where it ends, how far around the window to look, added and
  removed dates, and how far a "this and all later" change moves its occurrences. The old rule and the new one are
  read by the same code, so it's only tested that other calendars read them that way.
- **Exceptions.** Tests cover which occurrence is named in any other way, such as in another zone, at another time of
  day, or by a date or a midnight that isn't its start. They also cover which exceptions are copies of each other, if
  they're named in those ways or their series is missing.
- **Copies.** Tests check that the first copy wins a tie, and that no later step takes another copy's text.
- **Time zones.** Tests cover converting times, the zones that the slice defines, and that an all-day event starts
  and ends at your midnights. They check that each joined calendar keeps its own zones, and its events their times.
- **Broken series.** Tests cover which ones are far from the window, and so that skipping them loses no busy time.
- **Privacy.** Tests check that a label on a calendar reaches its events, and that no step drops a meeting's details
  needlessly. They check that UIDs differ, and that the UIDs, the order of events and a private zone's name tell
  nothing.
- **Hiding.** Tests cover which text matches, and that no good `--hide-at` is refused. They check that the slice is
  byte for byte that of an export in which the hidden occurrences are private.
- **Notes.** Tests cover the notes for added dates and for an event that doesn't repeat, and which titles are blank.
- **The preview.** Tests cover its text and its order, and that it has as many of two identical occurrences as the
  slice.

Run the proofs with `stet prove`, and the tests with `stet test --scripts`. Beside the examples, four tests cover the
whole program:
- `test/reference.py` compares the slices of 500 random calendars with occurrences that it works out
  itself. They have rules, added dates, moved and canceled occurrences, "this and all later" changes,
  revisions, occurrences named by a date, a midnight or another clock, and zones of their own. It needs only Python.
  `test/plain_agrees.py` checks its rules and zones against dateutil, and is skipped where that's missing.
- `test/joined.py` joins each of those calendars to one in which the zones' names mean other zones, and expects
  the occurrences that the two have apart.
- `test/preview.py` works out the previews of the same calendars, with and without random hiding and
  `--mark-moves`. It checks the slices' notes, and compares each slice with hiding to that of an export that
  was edited instead, byte for byte.
- `src/secrecy.tests` makes exports that differ in their private text, UIDs, order and what lies
  outside the window, and expects the same slice from them, byte for byte, with or without
  `--mark-moves`. They have no "this and all later" changes, and no zones of their own.

## Speed

An export of 200,000 events (440 MB) takes about a second and 100 MB of memory for one month, also with
a preview, hiding or notes. With all of them in the window, it takes 6 to 12 seconds and 2 GB. A rule with a
`COUNT` is followed from its start, so a yearly one with a `BYSETPOS` that starts in the year 1 can take 15 seconds.
Skipping 200,000 series in an unknown zone takes 2 to 3 seconds.
