# Notes

## Rules that must always hold
README.md's limits give the exports for which the owner accepts that one doesn't.

1. Inside the window, I'm busy in the slice exactly when I'm busy in my calendar. A meeting that was moved in is
   there, and one that was canceled or moved out isn't. Hiding, marking and skipping a broken series change none
   of my busy minutes.
2. Nothing from outside the window appears, not even the date that a meeting was moved from or to.
3. The client sees details only of meetings that they're part of, and that aren't labeled private or hidden. Any
   other occurrence reveals no title, place or attendee, even within a shared series.
4. The client can't tell hidden from private. The slice is byte for byte what I'd get by taking the client off
   the events that `--hide` matches, and by a private exception for each occurrence that `--hide-at` hides.
5. A trimmed rule repeats on the same days of the window as the rule that it came from.
6. An export that can't be understood gives an error and no output, never a slice that's wrong. So does a
   `--hide-at` that names no start of the preview without hiding.
7. Two ways of naming the same occurrence give the same slice, such as its start and a date or midnight that
   means it.
8. Revising one occurrence never moves or reveals another.
9. The preview has exactly the slice's occurrences, with details and notes just where the slice has them.
10. Marking only adds notes, and each is true: the series planned that meeting for that day, and it now starts on
    another. Every occurrence keeps its times, its verdict and its other details.
11. The same export and arguments give the same slice on every machine.
12. Joining an unrelated calendar never changes the times of my events.

## Other rules
A *lasting change* is an exception for "this and all later" occurrences (`RANGE=THISANDFUTURE`).

What's shown:
- A private label is a `CLASS` or an `X-CALENDARSERVER-ACCESS` other than `PUBLIC`. One on a `VCALENDAR`
  covers all of its events, and is refused if it comes after any of them.
- A public label alone shows nothing, and a series' private label wins over an exception's public one.
- An exception has only its own attendees, details and length. If it doesn't list the client, it's private.
- A shared event keeps only the parameters `CN`, `EMAIL`, `CUTYPE`, `ROLE`, `PARTSTAT` and `LANGUAGE`.
- Only events are read. Tasks, journals, free/busy lists and the calendar's name are dropped.

What's busy:
- A tentative, declined or all-day event is busy too. One that's transparent or takes no time appears only if
  it's shared.
- An event that's all-day, or starts at a time with no zone, is in the owner's zone. An end or an `UNTIL` with
  no zone is on its event's clock. All-day events stay all-day, unless they take no time.
- A time that the clocks skip or repeat has the offset from before the change.

Series:
- An event's exceptions may stand anywhere in the export.
- An event's start is its first occurrence, even on a day that its rule doesn't choose.
- An all-day series' `UNTIL` counts for its written date, unless it's the first or the last second of the
  owner's day, given in UTC.
- An `RDATE` with a length of its own, a *period*, replaces the occurrence that starts then, and stands alone. Of
  two that start together, the first counts.
- An exception counts even if its series is missing, never had that occurrence or has an `EXDATE` for it.
- An exception's own `RRULE`, `RDATE` and `EXDATE` are ignored if it's for one occurrence. A lasting change's are
  refused unless they're copies of the series'.
- A lasting change moves later occurrences by the series' wall clock. If it's all-day, they take the owner's
  whole days.
- Only a later revision that's a lasting change too replaces one. Any other replaces just its own occurrence.
- A lasting change's private label covers that occurrence and all later exceptions, even if the series is missing.

Which occurrence a `RECURRENCE-ID` or an `EXDATE` names:
- It may give the occurrence's start, its date, or midnight on the series' clock if no occurrence starts then. If
  the day has several, a date or a midnight means the one at the series' usual time, or else the earliest.
- An occurrence that an `EXDATE` removed can still be named, since some exports give both for one occurrence.
- A time with no zone is read on the series' clock. If it names no occurrence there, even as a midnight, it names
  the one that starts at that time on the owner's clock. In an hour that those clocks repeat, that's the first.
- If a joined calendar gives the series' zone another meaning, its exception's `RECURRENCE-ID` is read in the
  series' zone, and in its own calendar's if that names nothing. Otherwise a private exception that names the
  9:00 meeting just as its series does would leave it shown (rule 3).
- In an all-day series, a time names a period that starts then, and otherwise a day. That's its written date if
  it's 00:00 or in an unknown zone, and otherwise the owner's day on which it falls. An `RDATE` with no length
  adds its day in the same way. If the day has only periods, it takes a date or the owner's midnight to name the
  earliest.
- If a rule can't be followed but stays out of the window, a midnight names none of its occurrences.

Copies of an event or an exception:
- The highest `SEQUENCE` counts. Copies that share it are refused if their timing differs, though each may name
  its occurrence in its own way.
- They're also refused if their calendars' zones give them different times in the window, or leave one's zone
  unknown.
- The text is that of the first with the latest `DTSTAMP`. That's read as UTC, the later counts if there are two,
  and one that's missing or unreadable counts as the oldest.

How the slice is written:
- The order of events comes from what's shown.
- Events that don't repeat are written in UTC. A private series is written with the offsets of the owner's
  zone, or in UTC. If its days and its time of day fit neither, its occurrences stand alone.
- If joined calendars give two shared series different zones of one name, the later series' is called `Zone-`
  and 12 hex digits.
- An occurrence leaves its series, and stands alone, if it was planned across the window's edge, was moved
  in from outside, or is private in a shared series or shared in a private one.
- A trimmed rule drops the positions that the window doesn't use, and keeps the weekdays that its `BYSETPOS` counts
  among.
- No rule is written for a single busy block, or if every occurrence in the window was changed.

Previewing and hiding:
- In a value, `\n`, `\N`, `\,`, `\;` and `\\` are escapes. In a `CN` or an `EMAIL`, they're `\,`, `\;`, `^n`,
  `^'` and `^^`, so a name like `CORP\nancy` stays whole. A person with two `CN`s or `EMAIL`s has both printed.
- An occurrence that's shown as free counts as shown, in the last line and for `as on`.
- `--hide` ignores case by Unicode's full folding, so `STRASSE` matches `Straße`. It doesn't tell `ü` from a `u`
  with a combining mark, but does tell it from `u`. The apostrophes ‘, ’ and ' are the same.
- A title or a detail also matches if it does after `&amp;`, `&lt;`, `&gt;`, `&quot;`, `&apos;`, `&#39;` and
  `&nbsp;` are read, once and only in lower case, as their characters. They aren't read in the option's own text.
- `--hide` matches the printed `(no title)`, so `--hide title` also hides every meeting that has none.
- A time in `--hide-at` never names an all-day occurrence. In an hour that the clocks repeat, it names both starts.
- A `WHEN` that's neither a date nor a start as the preview prints it is refused before the export is read. One
  that names no start is refused only if the export is understood, and the error quotes all such.

Marking moves:
- Only an occurrence's own exception earns it a note. So a lasting change gets one, but the occurrences that it
  carries along don't.
- The planned day is the one before any change, even a lasting one.
- There's no note if the series is missing, or never planned that occurrence. It did plan its own start, even if it
  doesn't repeat, and an occurrence that it has an `EXDATE` for.
- A meeting that was moved in from outside the window gets no note, which would give a date outside it (rule 2).
- Nor does one that was moved from the window's first day to before it, and still reaches in. The slice starts it
  on the planned day, so a note would look false, and would tell that it starts outside (rule 2).
- A shown exception gets its note even if the rest of its series is private or hidden.
- There's no note if the preview would print `(no title)` in the title's place. Any other title is kept as it was
  written, with any spaces or any note that it already ends in.
- In the preview, the note is part of the title for `as on` and the order.

What's refused:
- An export that's cut short, isn't UTF-8, has a line or a time that can't be read, or has an `EXRULE`, or
  an event that gives its rule, UID, status or the like twice.
- A zone in use if any calendar's definition of it can't be read, or two differ in the window or the day before.
- A byte-order mark anywhere but at the start of a calendar. Joined exports may each have one.
- An unknown time zone or an end before the start, if its event could touch the window. A series with either
  is skipped if it has no lasting change, and its start, `UNTIL` or `COUNT`, added dates and exceptions keep all
  of it over two days from the window. For that, the latest revisions count, an unknown zone is read as UTC, and
  an end before the start covers the time between them. It isn't skipped if only cancellations or moves keep its
  own dates away, or if its rule runs on past the window.
- `BYWEEKNO` or a rule that repeats within a day, unless its start or its `UNTIL` keeps it a few days from the window.
- A window outside the years 1 to 9998.
