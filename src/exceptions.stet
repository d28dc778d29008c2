// The exceptions to one event, and what they make of its planned occurrences.
import ./event { Event, latest }
import ./occurrence { Occurrence }
import ./time_zone { TimeZone }
import ./times { Instant }
import ./zoned_event { Start, ZonedEvent }
import ./zones { Zones }

pub type Exceptions {
  // By the instant at which the occurrence that they replace was planned to start.
  pub readonly by_start: Map<Instant, ZonedEvent> = Map(),
  pub readonly lasting: List<LastingChange> = [],  // The earliest is first.
}

// An exception that also applies to later occurrences, and moves each by `shift` seconds on the
// wall clock. It's held in the series' time zone.
pub data LastingChange { from: Instant, shift: Int, exception: ZonedEvent }

// `main` is none if the export has exceptions without their event.
pub fn Exceptions.of(
  events: [Event],
  main: ZonedEvent?,
  edit zones: Zones,
  home: TimeZone,
) -> Exceptions {
  claim if succeeds and main is some(series) and series.event.has_private_label {
    every _, exception in result.by_start { exception.event.details is none }
  }

  var copies = Map<Instant, List<Event>>()
  for event in events {
    replaced = event.replaces else continue
    planned = match main {
      some(series) => series.named_start(replaced, edit zones)
      none => ZonedEvent(event, edit zones, home).named_start(replaced, edit zones)
    }

    copies.get_or_insert(planned.at, []).push(event)
  }

  var exceptions = Exceptions {}
  var is_series_private = main is some(series) and series.event.has_private_label
  for planned_at in copies.keys().sorted() {
    var exception =
      ZonedEvent(latest(copies[planned_at]) else panic("no list is empty"), edit zones, home)
    if is_series_private { exception.event.details = none }
    if exception.event.timing.changes_later_ones and main is some(series) {
      exceptions.lasting.push(LastingChange(planned_at, exception, series.zone))
      if exception.event.has_private_label { is_series_private = true }
    }

    exceptions.by_start[planned_at] = exception
  }

  exceptions
}

fn LastingChange.new(from: Instant, exception: ZonedEvent, zone: TimeZone) -> LastingChange {
  shift = zone.wall(exception.first_start().at) - zone.wall(from)
  LastingChange { from, shift, exception: ZonedEvent { ..exception, zone } }
}

// Returns what became of a planned occurrence, or none if it was canceled. `planned` is none if an
// EXDATE removed it.
pub fn Exceptions.applied(self, start: Start, planned: Occurrence?) -> Occurrence? {
  // An exception never borrows details from its series.
  claim if @by_start.get(start.at) is some(own) and result is some(actual) {
    actual.details == own.event.details
  }

  if @by_start.get(start.at) is some(own) { return unless_canceled(own, own.first_start()) }
  if planned is none { return none }
  change = @lasting.last_where(change => change.from < start.at) else return planned
  unless_canceled(change.exception, change.exception.start_at(start.wall + change.shift))
}

fn unless_canceled(exception: ZonedEvent, start: Start) -> Occurrence? {
  if exception.event.timing.is_canceled { none } else { exception.occurrence(start) }
}
