// Works out the occurrences of one event and its exceptions, in and around the window.
part series_rules, series_trimming

import time { DayNumber }
import ./content { Problem }
import ./copies { latest }
import ./event { Event, are_quoted }
import ./exceptions { Exceptions }
import ./naming { planned_starts }
import ./occurrence { Occurrence }
import ./pattern { Pattern, part_of_a_run }
import ./plan { days_that_reach, placed, removed_starts }
import ./privacy { Details }
import ./recurrence { Recurrence, has_turn_on }
import ./rule
import ./schedule { Schedule, Turn, kept_run }
import ./time_zone { TimeZone }
import ./times { Frame, Instant, Length, Span, Stamp, day_of, day_seconds }
import ./zoned_event { ZonedEvent }
import ./zones { Zones }

// What it takes to write a schedule's turns as a rule again.
pub data Repetition { pattern: Pattern, start: Stamp, zone: TimeZone, length: Length }

// Whether repeating the first of these turns gives just what was planned for each of them.
pub spec fn Repetition.plans(self, turns: [Turn]) -> Bool {
  first = turns.first() else return true
  @pattern.has_run(first.day, turns.map(turn => turn.day)) and every turn in turns {
    @has_span(turn.day, turn.planned.span)
      and turn.planned == Occurrence { ..first.planned, span: turn.planned.span }
  }
}

// An occurrence starts at the same time on the wall clock each day, and has the same length.
pub spec fn Repetition.has_span(self, day: DayNumber, span: Span) -> Bool {
  wall = day * day_seconds + @start.wall.floor_mod(day_seconds)
  @zone.reads(wall, span.start)
    and @zone.reads(wall + @length.days * day_seconds, span.end - @length.seconds)
}

pub data Series { schedule: Schedule = Schedule {}, repetition: Repetition? = none }

pub spec fn Series.follows_its_rule(self) -> Bool {
  @schedule.turns.is_empty()
    or (@repetition is some(repetition) and repetition.plans(@schedule.turns))
}

// `events` are all those with one UID.
pub fn Series.of(events: [Event], window: Span, edit zones: Zones, home: TimeZone) -> Series {
  claim if succeeds { result.follows_its_rule() }

  // The series itself is its latest revision, and has no occurrences if that's canceled.
  claim before Exceptions.of(_, main, _, _) {
    match main {
      some(found) => found.event.is_latest_of(events.filter(event => event.replaces is none))
        and not found.event.timing.is_canceled
      none => events.all(event => event.replaces is not none)
    }
  }

  claim if succeeds { Exceptions.of returned _ or result.schedule == Schedule {} }

  // Unless the series is canceled, its exceptions are matched and every one of them is obeyed.
  claim if succeeds {
    is_canceled(events) or Exceptions.of(events, _, _, _) returned _
  }

  claim if succeeds {
    every Exceptions.of(_, main, _, _) returned exceptions {
      result.obeys(main, exceptions) and result.carries(exceptions)
    }
  }

  claim if succeeds { result.has_details_only_from(events) }
  claim if succeeds {
    every event in events { result.keeps_private(event, events) }
  }

  // A private label on the series' latest revision hides all of it.
  claim if succeeds and is_labeled_private(events) {
    every details: Details { not result.schedule.reveals(details) }
  }

  main = latest(events.filter(event => event.replaces is none), edit zones, home)
  if main is some(found) and found.event.timing.is_canceled { return Series {} }

  exceptions = Exceptions.of(events, main, edit zones, home)
  series = with_exceptions(main, exceptions, window, edit zones)
  proof details_have_a_source(series, main, exceptions)

  series
}

fn with_exceptions(
  main: ZonedEvent?,
  exceptions: Exceptions,
  window: Span,
  edit zones: Zones,
) -> Series {
  proved require if main is some(found) { not found.event.timing.is_canceled }

  claim if succeeds { result.follows_its_rule() and result.repeats_from(main) }
  claim if succeeds { result.obeys(main, exceptions) }
  claim if succeeds { result.carries(exceptions) }

  // An exception that's no turn's replaced a planned start only if the series lists that start.
  claim if succeeds {
    every single in result.schedule.singles {
      if single.origin is some(:replaced(at)) {
        any ZonedEvent.listed_starts(_, _) returned starts { starts.any(start => start.at == at) }
      }
    }
  }

  var series = Series {}, listed_starts = Set<Instant>()
  if main is some(found) {
    check_length(found, window)
    series = planned_series(found, exceptions, window, edit zones)
    if not exceptions.by_start.is_empty() {
      listed_starts = Set.of(found.listed_starts(edit zones).map(start => start.at))
    }
  }

  for change in exceptions.lasting {
    if change.exception.event.timing.is_canceled { continue }
    check_length(change.exception, window)
    check_repetition(change.exception.event, main, edit zones)
  }

  // An exception counts wherever it came from, even if the rule never had such an occurrence.
  turn_starts = series.turn_starts()
  spec planned = series
  for planned_at, exception in exceptions.by_start {
    invariant series.schedule.turns == planned.schedule.turns
    invariant identical(series.repetition, planned.repetition)
    invariant every single in series.schedule.singles { single_obeys(single, main, exceptions) }
    invariant every at, own in exceptions.by_start {
      _rest.has(at)
        or own.event.timing.is_canceled
        or turn_starts.has(at)
        or any single in series.schedule.singles { own.starts(single) }
    }

    if exception.event.timing.is_canceled { continue }
    check_length(exception, window)
    if not turn_starts.has(planned_at) {
      var single = exception.occurrence(exception.first_start())
      if listed_starts.has(planned_at) { single.origin = :replaced(planned_at) }
      series.schedule.singles.push(single)
    }
  }

  prove every turn in series.schedule.turns {
    if exceptions.by_start.get(turn.planned.span.start) is some(own)
        and not own.event.timing.is_canceled {
      turn.actual is some(actual) and own.starts(actual)
    }
  }

  prove every at, own in exceptions.by_start {
    if turn_starts.has(at) and not own.event.timing.is_canceled {
      any turn in series.schedule.turns { turn.actual is some(actual) and own.starts(actual) }
    }
  }

  series
}

// RFC 5545 doesn't say what a lasting change's own rule or dates mean, so they have to be copies.
fn check_repetition(exception: Event, main: ZonedEvent?, edit zones: Zones) {
  own = exception.timing
  is_copied = match main {
    some(series) => (own.rule is none or own.rule == series.event.timing.rule)
      and is_subset(own.added, series.event.timing.added)
      and copies_removals(exception, series, edit zones)
    none => not exception.repeats() and own.removed.is_empty()
  }

  if not is_copied {
    fail Problem {
      line: exception.line,
      message: "can't follow a change to a series' rule or dates",
    }
  }
}

fn copies_removals(exception: Event, series: ZonedEvent, edit zones: Zones) -> Bool {
  is_subset(exception.timing.removed, series.event.timing.removed)
    or is_subset(
      planned_starts(series, exception.removed(), edit zones),
      planned_starts(series, series.event.removed(), edit zones),
    )
}

fn is_subset<T: Key + Copy>(part: [T], whole: [T]) -> Bool {
  part.is_empty() or Set.of(whole).has_all(Set.of(part))
}

fn check_length(zoned: ZonedEvent, window: Span) {
  has_later_ones = zoned.event.repeats() or zoned.event.timing.changes_later_ones
  check_span(zoned.occurrence(zoned.first_start()).span, zoned.event.line, window, has_later_ones)
}

// Refuses an occurrence that ends before it starts, if it could matter what was meant.
fn check_span(span: Span, line: Int, window: Span, has_later_ones: Bool = false) {
  if span.end < min(span.start, window.end) and (span.start >= window.start or has_later_ones) {
    fail Problem { line, message: "this event ends before it starts", matters_only_nearby: true }
  }
}

// Lists the turns of the main event's rule, and those of its other dates that no exception
// replaces.
fn planned_series(
  main: ZonedEvent,
  exceptions: Exceptions,
  window: Span,
  edit zones: Zones,
) -> Series {
  proved require not main.event.timing.is_canceled

  claim if succeeds { result.follows_its_rule() and result.repeats_from(main) }
  claim if succeeds { result.obeys(main, exceptions) }
  claim if succeeds {
    every single in result.schedule.singles { single.origin is some(:listed(_)) }
  }

  timing = main.event.timing
  removed = removed_starts(main, edit zones)

  // An RDATE with a length of its own takes the place of any other occurrence at that time.
  var dates = placed(timing.added.filter(date => date.ending is not none), main, edit zones)
  resized = Set.of(dates.map(((start, _)) => start.at))
  dates.append(placed(timing.added.filter(date => date.ending is none), main, edit zones))
  first = main.first_start()
  dates.push((first, main.occurrence(first)))

  var series = Series {}
  (from, to) = days_to_follow(window, main, exceptions)
  if timing.rule is some(value)
      and day_of(timing.start.wall) <= to
      and not rule.ends_before(value, from)
      and Recurrence.of(main) is some(recurrence) {
    series.repetition = Repetition {
      pattern: recurrence.pattern,
      start: timing.start,
      zone: main.zone,
      length: main.length,
    }

    days = recurrence.days(main, from, to)
    vacated = removed.union(resized)
    series.schedule.turns = days.map(day => turn_on(day, main, exceptions, vacated))
    prove series.schedule.turns.map(turn => turn.day) == days
  }

  var listed = series.turn_starts().difference(resized)
  for (start, planned) in dates {
    if listed.has(start.at) or removed.has(start.at) or exceptions.by_start.has(start.at) {
      continue
    }

    if exceptions.applied(start, planned) is some(actual) {
      check_span(actual.span, main.event.line, window)
      series.schedule.singles.push(actual.with_origin(:listed(start.at)))
    }

    listed.add(start.at)
  }

  series
}

fn turn_on(
  day: DayNumber,
  main: ZonedEvent,
  exceptions: Exceptions,
  removed: Set<Instant>,
) -> Turn {
  claim main.event.timing.is_canceled or turn_obeys(result, main, exceptions)
  claim result.day == day and is_planned(main, day, result.planned)

  // A turn that no exception governs is missing exactly when it was removed.
  claim if exceptions.governing(result.planned.span.start) is none {
    (result.actual is none) == removed.has(result.planned.span.start)
  }

  start = main.start_on(day)
  planned = main.occurrence(start)
  actual = exceptions.applied(start, if removed.has(start.at) { none } else { planned })
  Turn { day, planned, actual }
}

fn Series.turn_starts(self) -> Set<Instant> {
  claim every at: Instant {
    result.has(at) == any turn in @schedule.turns { turn.planned.span.start == at }
  }

  Set.of(@schedule.turns.map(turn => turn.planned.span.start))
}

// The days whose turns could touch the window, as they were planned or after a lasting change.
fn days_to_follow(
  window: Span,
  main: ZonedEvent,
  exceptions: Exceptions,
) -> (DayNumber, DayNumber) {
  var days = days_that_reach(window, main.length)
  for change in exceptions.lasting {
    (from, to) = days_that_reach(window, change.exception.length, change.shift)
    days = (min(days.0, from), max(days.1, to))
  }

  days
}
