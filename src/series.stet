// Works out the occurrences of one event and its exceptions, in and around the window.
import time { DayNumber }
import ./content { Problem, Property }
import ./event { Event, latest }
import ./exceptions { Exceptions }
import ./pattern { Pattern, nearest_day }
import ./rule { Rule }
import ./schedule { Schedule, Turn }
import ./time_zone { TimeZone }
import ./times { Instant, Length, Span, Stamp, day_of }
import ./zoned_event { ZonedEvent }
import ./zones { Zones }

// What it takes to write a schedule's turns as a rule again.
pub data Repetition { pattern: Pattern, start: Stamp, zone: TimeZone, length: Length }

pub data Series { schedule: Schedule = Schedule {}, repetition: Repetition? = none }

// `events` are all those with one UID.
pub fn Series.of(events: [Event], window: Span, edit zones: Zones, home: TimeZone) -> Series {
  main = latest(events.filter(event => event.replaces is none))
    .map(event => ZonedEvent(copy event, edit zones, home))
  if main is some(found) and found.event.timing.is_canceled { return Series {} }

  exceptions = Exceptions.of(events, main, edit zones, home)
  var series = Series {}
  if main is some(found) {
    check_length(found, window)
    series = planned_series(found, exceptions, window, edit zones)
  }

  // An exception counts wherever it came from, even if the rule never had such an occurrence.
  turn_starts = Set.of(series.schedule.turns.map(turn => turn.planned.span.start))
  for planned_at, exception in exceptions.by_start {
    if exception.event.timing.is_canceled { continue }
    check_length(exception, window)
    if not turn_starts.has(planned_at) {
      series.schedule.singles.push(exception.occurrence(exception.first_start()))
    }
  }

  series
}

// Refuses an event that ends before it starts, if it could matter what was meant.
fn check_length(zoned: ZonedEvent, window: Span) {
  span = zoned.occurrence(zoned.first_start()).span
  if span.end < min(span.start, window.end)
      and (span.start >= window.start or zoned.event.repeats()) {
    fail Problem { line: zoned.event.line, message: "this event ends before it starts" }
  }
}

// Lists the turns of the main event's rule, and those of its other dates that no exception
// replaces.
fn planned_series(
  main: ZonedEvent,
  exceptions: Exceptions,
  window: Span,
  edit zones: Zones,
) -> Series {
  timing = main.event.timing
  removed = Set.of(timing.removed.map(stamp => main.named_start(stamp, edit zones).at))
  var series = Series {}, listed = Set<Instant>()

  (from, to) = days_that_reach(window, main, exceptions)
  if timing.rule is some(value)
      and day_of(timing.start.wall) <= to
      and not rule.ends_before(value, from) {
    repeat = Rule.read(Property { name: "RRULE", value, line: main.event.line }, timing.start)
    series.repetition = Repetition {
      pattern: repeat.pattern,
      start: timing.start,
      zone: main.zone,
      length: main.length,
    }

    for day in rule_days(main, repeat, from, to, edit zones) {
      start = main.start_on(day)
      planned = main.occurrence(start)
      actual = exceptions.applied(start, if removed.has(start.at) { none } else { planned })
      series.schedule.turns.push(Turn { day, planned, actual })
      listed.add(start.at)
    }
  }

  var dates = timing.added.map(date => main.added(date, edit zones))
  dates.push((main.first_start(), main.occurrence(main.first_start())))
  for (start, planned) in dates {
    if listed.has(start.at) or removed.has(start.at) or exceptions.by_start.has(start.at) {
      continue
    }

    if exceptions.applied(start, planned) is some(actual) { series.schedule.singles.push(actual) }
    listed.add(start.at)
  }

  series
}

// The first and the last day for which an occurrence could be planned and still touch the window.
fn days_that_reach(
  window: Span,
  main: ZonedEvent,
  exceptions: Exceptions,
) -> (DayNumber, DayNumber) {
  var earliest = window.start - main.length.rough_seconds(), last = window.end
  for change in exceptions.lasting {
    earliest = min(earliest, window.start - change.shift - change.exception.length.rough_seconds())
    last = max(last, window.end - change.shift)
  }

  (nearest_day(day_of(earliest) - 1), nearest_day(day_of(last) + 1))  // No zone is a day from UTC.
}

fn rule_days(
  main: ZonedEvent,
  repeat: Rule,
  from: DayNumber,
  to: DayNumber,
  edit zones: Zones,
) -> List<DayNumber> {
  // An event's start counts as its first occurrence, even on a day that its rule doesn't choose.
  first = DayNumber(day_of(main.event.timing.start.wall))
  count = repeat.count.map(all => if repeat.pattern.falls_on(first, first) { all } else { all - 1 })
  days = repeat.pattern.days(first, count, from, to)
  last = main.named_start(repeat.until else return days, edit zones)
  days.filter(day => main.start_on(day).at <= last.at)
}
