# Notes

## Open questions
- **Does a meeting that was moved in from outside the window get a note?** No. The ticket for `--mark-moves`
  makes no exception for it, but the note would give a date outside the window, which rule 2 forbids.
- **Does one that was moved from the window's first day to before it, and still reaches in?** No. The slice
  starts it on the planned day, so a note would look false, and would tell that it starts outside (rule 2).
- **Does a shown exception get a note if the rest of its series is private or hidden?** Yes, as the ticket
  says. The client may then guess that the busy blocks on that weekday are the same meeting.
- **If an exception is in another calendar than its series, and their zone's name means something else there,
  whose zone is its `RECURRENCE-ID` in?** The series' first, and its own calendar's if that names nothing. The
  ticket gives an event only its own calendar's zones, but then a private exception that names the 9:00 meeting
  just as its series does would leave it shown, which rule 5 forbids.

## Rules that must always hold
README.md's limits give the exports for which the owner accepts that one doesn't.

1. Inside the window, I'm busy in the slice exactly when I'm busy in my calendar.
2. Nothing from outside the window appears, not even the date that a meeting was moved from or to.
3. A meeting that was moved into the window is there, and one that was canceled or moved out isn't.
4. The client sees details only of meetings that they're part of, and that aren't labeled private or hidden.
5. A private occurrence reveals no title, place or attendee, even within a shared series.
6. A trimmed rule repeats on the same days of the window as the rule that it came from.
7. An export that can't be understood gives an error and no slice, never a slice that's wrong.
8. Two ways of naming the same occurrence give the same slice, such as its start and a date or midnight that
   means it.
9. Revising one occurrence never moves or reveals another.
10. Skipping a broken series never loses a busy minute of the window.
11. The preview has exactly the slice's occurrences, and details just where the slice has them.
12. The client can't tell hidden from private. The slice is byte for byte what I'd get by taking the client off
    the events that `--hide` matches, and by a private exception for each occurrence that `--hide-at` hides.
13. Hiding never changes my busy minutes, and a busy occurrence's title never reaches a slice.
14. A `--hide-at` that names no start of the preview without hiding gives an error, and no output.
15. A note is true: the series planned that meeting for that day, and it now starts on another.
16. Marking only adds notes. Every occurrence keeps its times, its verdict and its other details.
17. The preview has the same notes as the slice.
18. The same export and arguments give the same slice on every machine.
19. Joining an unrelated calendar never changes the times of my events.

## Other rules
What's shown:
- A private label is a `CLASS` or an `X-CALENDARSERVER-ACCESS` other than `PUBLIC`. One on a `VCALENDAR`
  covers all of its events, and is refused if it comes after any of them.
- A public label alone shows nothing, and a series' private label wins over an exception's public one.
- An exception has only its own attendees, details and length. If it doesn't list the client, it's private.
- A private label on a change to "this and all later" occurrences also covers the later exceptions, even
  if the series is missing.
- A shared event keeps its title, place, description, URL, status, organizer and attendees, word for
  word but for a note of a move. Alarms, attachments, categories and all other properties are dropped. So are
  all parameters, except `CN`, `EMAIL`, `CUTYPE`, `ROLE`, `PARTSTAT` and `LANGUAGE`.
- Of copies with the highest `SEQUENCE`, the text is that of the first with the latest `DTSTAMP`. That's read
  as UTC, the later counts if there are two, and one that's missing or unreadable counts as the oldest.
- Only events are read. Tasks, journals, free/busy lists and the calendar's name are dropped.
- UIDs are new, so a slice never overwrites the client's own copy of a meeting. They and the order of
  events come from what's shown, and `DTSTAMP` is the window's start. A later slice should therefore
  replace an earlier one, and not be imported on top of it.
- Events that don't repeat are written in UTC. A private series is written with the offsets of the owner's
  zone, or in UTC. If its days and its time of day fit neither, its occurrences stand alone.
- If joined calendars give two shared series different zones of one name, the later series' is called `Zone-`
  and 12 hex digits.

Previewing and hiding:
- In a value, `\n`, `\N`, `\,`, `\;` and `\\` are escapes. In a `CN` or an `EMAIL`, they're `\,`, `\;`, `^n`,
  `^'` and `^^`, so a name like `CORP\nancy` stays whole. A person with two `CN`s or `EMAIL`s has both printed.
- An occurrence that's shown as free counts as shown, in the last line and for `as on`.
- Case is ignored by Unicode's full folding, so `STRASSE` matches `Straße`.
- `--hide` doesn't tell `ü` from a `u` with a combining mark, but does tell it from `u`.
- Entities are read only in lower case, and not in TEXT, so `--hide 'R&amp;D'` misses `R&D`.
- `--hide` matches the printed `(no title)`, so `--hide title` also hides every meeting that has none.
- A time never names an all-day occurrence. In an hour that the clocks repeat, it names both starts.
- A `WHEN` of another form is refused before the export is read. One that names no start is refused only
  if the export is understood, and the error quotes all such.

Marking moves:
- The planned day is the one before any change, even a change to "this and all later" occurrences.
- A series planned its own start, even if it doesn't repeat, and an occurrence that it has an `EXDATE` for.
- A title is blank if the preview would print `(no title)` in its place. Any other is kept as it was written,
  with any spaces or any note that it already ends in.
- In the preview, the note is part of the title for `as on` and the order.

What's busy:
- Every event is busy unless it's canceled or `TRANSP:TRANSPARENT`, even if it's tentative, declined or
  all-day. One that's transparent or takes no time appears only if it's shared.
- Canceling a series cancels its exceptions too.
- An exception counts even if its series is missing, never had that occurrence or has an `EXDATE` for it.
- Of an event's copies, the highest `SEQUENCE` counts. If several have it, any of them can make the event
  private, and it's an error if their timing differs. How each names its occurrence doesn't matter.
- Copies in joined calendars each have their own calendar's zones. It's an error if that gives them different
  times in the window, or leaves one's zone unknown.
- An event that's all-day, or starts at a time with no zone, is in the owner's zone. An end or an `UNTIL` with
  no zone is on its event's clock. All-day events stay all-day, unless they take no time.
- A time that the clocks skip or repeat has the offset from before the change.
- The export's own zones are followed for five years past the window. If "this and all later" occurrences
  were moved in from further away, and are named in another zone, they can be an hour off.

Series:
- An event's exceptions may stand anywhere in the export.
- In an all-day series, a time names an added period that starts then, and otherwise a day, as README.md says.
  If that day has only added periods, it takes a date or the owner's midnight to name the earliest.
- An all-day series' `UNTIL` counts for its written date, unless it's the first or the last second of the
  owner's day, given in UTC.
- A date can name an occurrence that an `EXDATE` removed, since some exports give both for one occurrence.
  So if the day also has an added time, a private exception for the date doesn't hide that one.
- A time with no zone isn't tried on the owner's clock if it names a removed occurrence on the series', or is
  midnight of a day that has one there. In an hour that the owner's clocks repeat, it names the first start.
- If the series is missing, a date is a copy of every exception that names a time on that day, and a
  midnight is a time like any other.
- If a rule can't be followed but stays out of the window, a midnight names none of its occurrences.
- An exception's own `RRULE`, `RDATE` and `EXDATE` are ignored if it's for one occurrence. If it's for "this
  and all later" ones, they're refused unless they're copies of the series'. With an `RRULE` or an `RDATE`, even
  an old exception to a running series is refused if it ends before it starts.
- An occurrence leaves its series, and stands alone, if it was planned across the window's edge, was moved
  in from outside, or is private in a shared series or shared in a private one.
- A trimmed rule drops the days, months and positions that the window doesn't use, except for weekdays that
  its `BYSETPOS` counts among. If it would then choose other days, its occurrences stand alone.
- No rule is written for a single busy block, or if every occurrence in the window was changed.
- An event's start is its first occurrence, even on a day that its rule doesn't choose.
- Yearly rules, `RDATE` and `RANGE=THISANDFUTURE` work too. Such a change moves later occurrences by the
  series' wall clock. If it's all-day, they take the owner's whole days.
- Only a later revision that also says `THISANDFUTURE` replaces such a change. Any other replaces just its
  own occurrence, and the change's private label still covers it.
- An `RDATE` with a length of its own replaces the occurrence that starts then, and stands alone. Of two
  that start together, the first counts.

What's refused:
- An export that's cut short, isn't UTF-8, has a line or a time that can't be read, or has an `EXRULE`, or
  an event that gives its rule, UID, status or the like twice.
- A zone in use if any calendar's definition of it can't be read, or two differ in the window or the day before.
- A byte-order mark anywhere but at the start of a calendar. Joined exports may each have one.
- An unknown time zone or an end before the start, if its event could touch the window. A series with either
  is skipped if it has no `THISANDFUTURE` change, and its start, `UNTIL` or `COUNT`, added dates and
  exceptions keep all of it over two days from the window. For that, the latest revisions count, an unknown
  zone is read as UTC, and an end before the start covers the time between them. It isn't skipped if only
  cancellations or moves keep its own dates away, or if its rule runs on past the window.
- `BYWEEKNO` or a rule that repeats within a day, unless its start or its `UNTIL` keeps it a few days from the window.
- A window outside the years 1 to 9998.
