// The exceptions to one event, and what they make of its planned occurrences.
import ./copies { latest }
import ./event { Event }
import ./naming { may_mean, planned_starts, starts_without_series }
import ./occurrence { Occurrence }
import ./time_zone { TimeZone }
import ./times { Instant, day_of, day_seconds }
import ./zoned_event { Start, ZonedEvent }
import ./zones { Zones }

pub type Exceptions {
  // By the instant at which the occurrence that they replace was planned to start.
  pub readonly by_start: Map<Instant, ZonedEvent> = Map(),
  pub readonly lasting: List<LastingChange> = [],  // The earliest is first.
}
  claim every index in 1..@lasting.size { @lasting[index - 1].from < @lasting[index].from }
  claim every change in @lasting {
    @by_start.get(change.from) is some(own)
      and is_or_revises(own.event, change.exception.event)
      and change.exception.event.timing.changes_later_ones
  }
  // A private label for "this and all later occurrences" covers every exception from there on.
  claim every change in @lasting {
    if change.exception.event.has_private_label { @are_private_from(change.from) }
  }

// An exception that also applies to later occurrences, and moves each by `shift` seconds on the
// wall clock. It's held in the series' time zone, unless it takes whole days, which are the
// owner's.
pub data LastingChange { from: Instant, shift: Int, exception: ZonedEvent }

// `main` is none if the export has exceptions without their event.
pub fn Exceptions.of(
  events: [Event],
  main: ZonedEvent?,
  edit zones: Zones,
  home: TimeZone,
) -> Exceptions {
  claim if succeeds and main is some(series) and series.event.has_private_label {
    result.are_private_from(Int.min_value())
  }

  claim if succeeds { result.come_from(events) }
  claim if succeeds {
    every event in events { result.account_for(event, main) }
  }

  claim if succeeds { result.lists_lasting_changes() }

  // Only another lasting change ever replaces one.
  claim if succeeds {
    every event in events { result.keep_applying(event, main) }
  }

  copies = by_planned_start(events, main, edit zones, home)
  var exceptions = Exceptions {}
  var is_series_private = main is some(series) and series.event.has_private_label
  starts = copies.keys().sorted()
  prove every j in 0..starts.size {
    every i in 0..j { starts[i] < starts[j] }
  }

  prove every at, _ in copies { starts.has(at) }
  for index, planned_at in starts {
    invariant every at: Instant { exceptions.by_start.has(at) == starts[..index].has(at) }
    invariant every at, kept in exceptions.by_start {
      copies.get(at) is some(group) and kept.event.is_latest_of(group)
    }

    invariant if main is some(series) and series.event.has_private_label {
      is_series_private and exceptions.are_private_from(Int.min_value())
    }

    invariant every change in exceptions.lasting {
      if change.exception.event.has_private_label { is_series_private }
    }

    invariant exceptions.lists_lasting_changes()
    invariant every change in exceptions.lasting {
      copies.get(change.from) is some(group) and is_latest_change_of(change.exception.event, group)
    }

    invariant every at, group in copies {
      if exceptions.by_start.has(at) and any event in group { event.timing.changes_later_ones } {
        any change in exceptions.lasting { change.from == at }
      }
    }

    prove every at, _ in exceptions.by_start { at < planned_at }
    prove every change in exceptions.lasting { change.from < planned_at }
    group = copies[planned_at]
    var exception = latest(group, edit zones, home) else panic("no list is empty")
    var lasting = lasting_revision(exception, group, edit zones, home)
    if lasting is some(change) and change.event.has_private_label { is_series_private = true }
    if is_series_private {
      exception.event = exception.event.labeled()
      if edit lasting is some(change) { change.event = change.event.labeled() }
    }

    exceptions.by_start[planned_at] = exception
    if lasting is some(change) {
      exceptions.lasting.push(LastingChange(planned_at, change, main))
    }
  }

  prove every at, group in copies {
    exceptions.by_start.get(at) is some(kept)
      and every event in group { kept.event.overrides(event) }
  }

  exceptions
}

// Finds the latest of an exception's copies that's for "this and all later occurrences". If the
// `newest` of them all isn't, it has replaced only its own occurrence.
fn lasting_revision(
  newest: ZonedEvent,
  copies: [Event],
  edit zones: Zones,
  home: TimeZone,
) -> ZonedEvent? {
  proved require newest.event.is_latest_of(copies)

  claim if succeeds {
    match result {
      some(change) =>
        is_latest_change_of(change.event, copies) and is_or_revises(newest.event, change.event)
      none => every event in copies { not event.timing.changes_later_ones }
    }
  }

  if newest.event.timing.changes_later_ones { return newest }
  latest(copies.filter(event => event.timing.changes_later_ones), edit zones, home)
}

spec fn is_latest_change_of(change: Event, copies: [Event]) -> Bool {
  change.timing.changes_later_ones and change.is_one_of(copies) and every other in copies {
    if other.timing.changes_later_ones { change.overrides(other) }
  }
}

spec fn is_or_revises(own: Event, change: Event) -> Bool {
  if own.timing.changes_later_ones { own == change } else { own.revision > change.revision }
}

// Whether none was made up.
pub spec fn Exceptions.come_from(self, events: [Event]) -> Bool {
  (every _, kept in @by_start { is_exception_in(kept.event, events) })
    and every change in @lasting { is_exception_in(change.exception.event, events) }
}

spec fn is_exception_in(kept: Event, events: [Event]) -> Bool {
  kept.replaces is not none and kept.is_one_of(events)
}

// Whether this event, if it's an exception, was kept or gave way to a later revision.
pub spec fn Exceptions.account_for(self, event: Event, main: ZonedEvent?) -> Bool {
  name = event.replaced() else return true
  any at, kept in @by_start { kept.event.overrides(event) and may_mean(name, at, main) }
}

// Whether this event, if it's a lasting change, applies or gave way to another that does.
spec fn Exceptions.keep_applying(self, event: Event, main: ZonedEvent?) -> Bool {
  if event.replaced() is some(name) and event.timing.changes_later_ones {
    any change in @lasting {
      change.exception.event.overrides(event) and may_mean(name, change.from, main)
    }
  }
}

spec fn Exceptions.are_private_from(self, from: Instant) -> Bool {
  (every at, own in @by_start { at < from or own.event.has_private_label })
    and every change in @lasting {
      change.from < from or change.exception.event.has_private_label
    }
}

spec fn Exceptions.lists_lasting_changes(self) -> Bool {
  every at, kept in @by_start {
    if kept.event.timing.changes_later_ones {
      any change in @lasting { change.from == at }
    }
  }
}

fn by_planned_start(
  events: [Event],
  main: ZonedEvent?,
  edit zones: Zones,
  home: TimeZone,
) -> Map<Instant, List<Event>> {
  claim if succeeds {
    every _, group in result {
      every event in group { event.replaces is not none and events.has(event) }
    }
  }

  claim if succeeds {
    every event in events {
      if event.replaced() is some(name) {
        any at, group in result { group.has(event) and may_mean(name, at, main) }
      }
    }
  }

  exceptions = events.filter(event => event.replaces is not none)
  names = exceptions.map(event => event.replaced() else panic("it's an exception"))
  starts = match main {
    some(series) => planned_starts(series, names, edit zones)
    none => starts_without_series(names, edit zones, home)
  }

  var copies = Map<Instant, List<Event>>()
  for index, event in exceptions {
    invariant every done in 0..index {
      copies.get(starts[done]) is some(group) and group.has(exceptions[done])
    }

    copies.get_or_insert(starts[index], []).push(event)
  }

  copies
}

fn LastingChange.new(from: Instant, exception: ZonedEvent, main: ZonedEvent?) -> LastingChange {
  claim result.from == from and result.exception.event == exception.event

  series = main else return LastingChange { from, shift: 0, exception }  // There's nothing to move.

  to = exception.event.timing.start
  if to.frame is :date {
    return LastingChange { from, shift: to.wall - series.planned_wall(from), exception }
  }

  // A time is taken as it was written where it can be, since the clocks may skip it that day.
  at = exception.first_start().at
  is_as_written = to.frame == series.event.timing.start.frame and series.zone.instant(to.wall) == at
  shift = (if is_as_written { to.wall } else { series.zone.wall(at) }) - series.planned_wall(from)
  LastingChange { from, shift, exception: ZonedEvent { ..exception, zone: series.zone } }
}

fn LastingChange.moved(self, planned: Start) -> Start {
  if @exception.event.timing.start.frame is :date {
    // The shift went back to a midnight, so rounding it up gives the days.
    return @exception.start_on(day_of(planned.wall) + @shift.ceil_div(day_seconds))
  }

  @exception.start_at(planned.wall + @shift)
}

// Returns what became of a planned occurrence, or none if it was canceled. `planned` is none if an
// EXDATE removed it.
pub fn Exceptions.applied(self, start: Start, planned: Occurrence?) -> Occurrence? {
  // An exception never borrows details from its series.
  claim if @by_start.get(start.at) is some(own) and result is some(actual) {
    actual.details == own.event.details
  }

  // Only an occurrence's own exception is said to have replaced it.
  claim if result is some(actual) and planned?.origin is none {
    if @by_start.has(start.at) {
      actual.origin == :replaced(start.at)
    } else {
      actual.origin is none
    }
  }

  claim match @governing(start.at) {
    some(source) => if result is some(actual) { source.gives(actual) }
    none => result == planned
  }

  // Whatever an all-day lasting change governs is all-day too.
  claim if not @by_start.has(start.at)
      and @lasting.last_where(change => change.from < start.at) is some(change)
      and change.exception.takes_whole_days()
      and result is some(actual) {
    actual.is_all_day
  }

  if @by_start.get(start.at) is some(own) {
    return (try unless_canceled(own, own.first_start())).with_origin(:replaced(start.at))
  }

  if planned is none { return none }
  change = @lasting.last_where(change => change.from < start.at) else return planned
  unless_canceled(change.exception, change.moved(start))
}

// The exception that decides about the occurrence planned for this instant: its own, or else the
// last lasting change before it.
pub spec fn Exceptions.governing(self, at: Instant) -> Event? {
  if @by_start.get(at) is some(own) { return own.event }
  (try @lasting.last_where(change => change.from < at)).exception.event
}

fn unless_canceled(exception: ZonedEvent, start: Start) -> Occurrence? {
  if exception.event.timing.is_canceled { none } else { exception.occurrence(start) }
}
