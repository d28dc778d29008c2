// Tells whether a series that can't be sliced is too far from the window to matter.
import tzdata
import ./copies { latest_as_written }
import ./event { Event }
import ./guessing { guessed_event }
import ./naming { grouped_as_written, grouped_despite_unknown_zones }
import ./occurrence { Occurrence }
import ./pattern { nearest_day }
import ./recurrence { Recurrence }
import ./rule
import ./time_zone { TimeZone }
import ./times { Instant, Span, day_of, day_seconds }
import ./zoned_event { ZonedEvent }
import ./zones { Zones }

// Times in an unknown zone are read as UTC here. That can put a start and a length out, but no real
// zones make the two add up to this. One that names a whole day keeps its written date instead.
const margin = 2 * day_seconds

// `events` are all those with one UID.
pub fn is_far_from(window: Span, events: [Event], edit zones: Zones, home: TimeZone) -> Bool {
  claim if succeeds and result {
    every event in events { not event.timing.changes_later_ones }
  }

  if events.any(event => event.timing.changes_later_ones) { return false }
  written = latest_as_written(events.filter(event => event.replaces is none))
    else return exceptions_are_clear_of(window, grouped_as_written(events), edit zones, home)

  main = ZonedEvent(guessed_event(written, edit zones), edit zones, home)
  exceptions = grouped_despite_unknown_zones(
    events.filter(event => event.replaces is not none),
    main,
    written.start(),
    edit zones,
  )
  is_clear_of(window, main.occurrence(main.first_start()))
    and main.event.timing.added.all(date => is_clear_of(window, main.added(date, edit zones).1))
    and rule_stays_clear_of(window, main, zones.knows(written.start()))
    and exceptions_are_clear_of(window, exceptions, edit zones, home)
}

fn exceptions_are_clear_of(
  window: Span,
  exceptions: [List<Event>],
  edit zones: Zones,
  home: TimeZone,
) -> Bool {
  exceptions.filter_map(copies => latest_as_written(copies)).all(newest => {
    exception = ZonedEvent(guessed_event(newest, edit zones), edit zones, home)
    newest.timing.is_canceled or is_clear_of(window, exception.occurrence(exception.first_start()))
  })
}

// It may end before it starts, and then either end may be the one that was meant.
fn is_clear_of(window: Span, occurrence: Occurrence) -> Bool {
  Span { start, end } = occurrence.span
  max(start, end) < window.start - margin or min(start, end) > window.end + margin
}

// Whether the rule starts after the window, or has run out before its turns come near.
fn rule_stays_clear_of(window: Span, main: ZonedEvent, is_zone_known: Bool) -> Bool {
  value = main.event.timing.rule else return true
  if main.first_start().at > window.end + margin { return true }

  near = window.start - margin - max(main.length.rough_seconds(), 0)
  recurrence = Recurrence.of(main) catch _ { return rule.ends_before(value, day_of(near) + 1) }
  if recurrence?.until is some(until) and until < near { return true }

  // An unknown zone may be the one whose clocks fit the most turns in before the UNTIL.
  earliest = if is_zone_known { main } else { ZonedEvent { ..main, zone: furthest_east() } }
  last = last_day(earliest, window.end) else return false
  main.start_on(last).at < near
}

fn furthest_east() -> TimeZone {
  TimeZone(tzdata.load("Etc/GMT-14") else panic("it's built in"))
}

// The day of a rule's last turn, or of its start if it has none. Returns none if the rule hasn't
// run out by `end`.
fn last_day(main: ZonedEvent, end: Instant) -> Int? {
  recurrence = Recurrence.of(main) else panic("it has a rule")
  days = recurrence.days(main, recurrence.first, nearest_day(day_of(end) + 1))
  has_run_out = recurrence.count == days.size or (recurrence.until is some(until) and until <= end)
  if has_run_out { days.last() else recurrence.first } else { none }
}
