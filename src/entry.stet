// Turns a trimmed schedule back into VEVENTs.
part entry_rules

import codec
import sha256
import time { DayNumber }
import ./busy_block { has_only_offsets, is_bare_time, is_bare_zone, is_busy_block, is_nameless }
import ./components { Component }
import ./content { Property }
import ./event { Event, are_quoted }
import ./occurrence { Occurrence }
import ./pattern { Pattern, trimmed_rule_has_the_days }
import ./privacy { Details }
import ./rule { counted_rule, is_counted_rule }
import ./schedule { Schedule, Turn }
import ./series { Repetition, Series }
import ./time_zone { TimeZone }
import ./times { Frame, Instant, Span, Stamp }

// VEVENTs that will share a UID, and the VTIMEZONE that they need.
pub data Entry { start: Instant, events: List<Component>, zone: Component? = none }

// Trims a series to the window, and makes an entry for each single and one for the turns.
// `taken` are the VTIMEZONEs that the slice already has.
pub fn entries_of(series: Series, window: Span, home: TimeZone, taken: [Component]) -> List<Entry> {
  proved require series.follows_its_rule() and series.schedule.is_stripped()

  spec trimmed = series.trimmed(window, home)
  spec left = trimmed.schedule
  claim result.size == left.singles.size + if left.turns.is_empty() { 0 } else { 1 }
  claim every index, single in left.singles { result[index].states_single(single, home) }
  claim if not left.turns.is_empty() {
    trimmed.repetition is some(repetition)
      and result[left.singles.size].states_run(left.turns, repetition, window, home)
  }

  // A private series tells of no zone but the owner's.
  claim if left.turns.first() is some(turn) and turn.planned.details is none {
    result[left.singles.size].has_no_zone_but(home, window)
  }

  // Whatever isn't a bare busy block has only the details of an occurrence in the window.
  claim every entry in result { entry.is_only_busy() or entry.shares_only(left) }
  claim every sources: List<Event> {
    every entry in result {
      entry.is_only_busy()
        or (entry.keeps_to(sources, series, may_have_notes: false)
          and entry.keeps_to(sources, series, may_have_notes: true))
    }
  } by {
    shared_details_are_quoted(series, left, sources, entry)
  }

  Series { schedule: shown, repetition: restated } = series.trimmed(window, home)
  var entries = shown.singles.map(single => Entry.single(single, home))
  prove every entry in entries { entry.is_only_busy() or entry.shares_only(shown) }
  if not shown.turns.is_empty() {
    repetition = restated else panic("turns come from a rule")
    prove any turn in shown.turns {
      shown.has(turn.planned) and turn.planned.details == shown.turns[0].planned.details
    }

    run = Entry.repeating(shown.turns, repetition, window, home, taken)
    prove if shown.turns[0].planned.details is none {
      run.is_only_busy()
    } else {
      run.shares_only(shown)
    }

    entries.push(run)
  }

  entries
}

fn Entry.single(occurrence: Occurrence, home: TimeZone) -> Entry {
  claim result.states_single(occurrence, home)
  claim if occurrence.details is none {
    result.is_only_busy()
  } else {
    shares(result.events[0], occurrence)
  }

  Entry {
    start: occurrence.span.start,
    events: [event_for(occurrence, start_and_end(occurrence, home))],
  }
}

// Writes consecutive turns as a rule that starts with the first and counts to the last.
fn Entry.repeating(
  turns: [Turn],
  repetition: Repetition,
  window: Span,
  home: TimeZone,
  taken: [Component],
) -> Entry {
  require not turns.is_empty()

  claim if repetition.plans(turns)
      and repetition.pattern.is_fitted_to(turns.map(turn => turn.day)) {
    result.states_run(turns, repetition, window, home)
  }

  spec is_private = turns.all(turn => turn.planned.details is none and turn.actual?.details is none)
  claim if is_private { result.is_only_busy() }

  claim result.has_no_zone_but(repetition.zone, window)
  claim if repetition.start.frame is :utc { result.zone is none }
  claim if result.zone is some(zone) { has_only_offsets(zone) }
  claim result.events.size > 0
    and (turns[0].planned.details is none or shares(result.events[0], turns[0].planned))
  claim every index in 1..result.events.size { is_from_a_turn(result.events[index], turns) }

  first = turns[0].planned
  frame = frame_for(repetition, first, window, taken)
  start = Stamp { ..repetition.start, frame }
  var timing: List<Property> = [
    start.on(turns[0].day).property("DTSTART"),
    ending_for(repetition, first, frame),
    rule_for(turns.map(turn => turn.day), repetition.pattern),
  ]

  var events = List<Component>()
  spec opening = timing
  for index, turn in turns {
    invariant lists_removals(timing, opening, turns[..index], start)
    invariant every property in timing { is_about_time(property) }
    invariant every event in events { is_from_a_turn(event, turns) }
    invariant lists_changes(events, turns[..index], start, home)
    invariant if is_private {
      (every event in events { is_busy_block(event) })
        and every property in timing { is_bare_time(property) }
    }

    planned_start = start.on(turn.day)
    match turn.actual {
      none => timing.push(planned_start.property("EXDATE"))
      some(actual) if actual == turn.planned => {}
      some(actual) => events.push(
        event_for(actual, start_and_end(actual, home) + [planned_start.property("RECURRENCE-ID")])
      )
    }
  }

  prove lists_removals(timing, opening, turns, start) and lists_changes(events, turns, start, home)
  events.insert(0, event_for(first, timing))
  zone = if frame is :zoned(name) { repetition.zone.definition(name, window) } else { none }
  Entry { start: first.span.start, events, zone }
}

fn rule_for(days: [DayNumber], pattern: Pattern) -> Property {
  require not days.is_empty()

  claim is_bare_time(result)
  claim if pattern.is_fitted_to(days) { falls_just_on(result, days) }

  prove every day: DayNumber {
    if pattern.has_run(days[0], days) { pattern.occurs(days[0], days.size, day) == days.has(day) }
  } by {
    trimmed_rule_has_the_days(pattern, days[0], days, day)
  }

  counted_rule(pattern, days.size)
}

// A digest of all that the entry shows.
pub fn Entry.fingerprint(self) -> Text {
  codec.hex(sha256.sha256(@events.map(event => event.written()).join("")))
}

fn event_for(occurrence: Occurrence, take timing: List<Property>) -> Component {
  claim is_event(result, old timing, occurrence)
  claim if occurrence.details is not none
      and every property in old timing { is_about_time(property) } {
    shares(result, occurrence)
  }

  claim if occurrence.details is none and every property in old timing { is_bare_time(property) } {
    is_busy_block(result)
  }

  var properties = timing
  properties.push(Property {
    name: "TRANSP",
    value: if occurrence.is_busy { "OPAQUE" } else { "TRANSPARENT" },
  })

  match occurrence.details {
    some(details) => properties.extend(details.properties)
    none => properties.push(Property { name: "SUMMARY", value: "Busy" })
  }

  Component { name: "VEVENT", properties }
}

// Times are in UTC, since a time zone would say where a private meeting is.
fn start_and_end(occurrence: Occurrence, home: TimeZone) -> List<Property> {
  claim result.size == 2 and starts_with_span(result, occurrence, home)
  claim every property in result { is_bare_time(property) }

  frame: Frame = if occurrence.is_all_day { :date } else { :utc }
  [
    stamp_at(occurrence.span.start, frame, home).property("DTSTART"),
    stamp_at(occurrence.span.end, frame, home).property("DTEND"),
  ]
}

// A rule needs its zone, to follow the clocks when they change. A private one gets a name for it
// that's made from the offsets alone. So does one whose name a joined calendar's zone has taken.
fn frame_for(repetition: Repetition, first: Occurrence, window: Span, taken: [Component]) -> Frame {
  claim if first.details is none and result is :zoned(name) { is_nameless(name) }
  claim suits(result, repetition, first)
  claim if repetition.start.frame is :utc { result is not :zoned(_) }

  if first.is_all_day { return :date }
  match repetition.start.frame {
    :utc => :utc
    :zoned(name)
      if not first.is_private() and not clashes(repetition.zone.definition(name, window), taken) =>
        :zoned(name)
    :zoned(_) | :floating | :date => {
      offsets = repetition.zone.definition("", window).written()
      :zoned("Zone-{codec.hex(sha256.sha256(offsets)[..6])}")
    }
  }
}

fn clashes(zone: Component, taken: [Component]) -> Bool {
  taken.any(other => other.properties == zone.properties and other.parts != zone.parts)
}

// A DTEND gives every turn the same number of seconds, so a length in days stays a DURATION.
fn ending_for(repetition: Repetition, first: Occurrence, frame: Frame) -> Property {
  claim states_length(result, repetition, first, frame)
  claim is_bare_time(result) or (frame is :zoned(name) and not is_nameless(name))

  if repetition.length.days > 0 and not first.is_all_day {
    return Property { name: "DURATION", value: repetition.length.written() }
  }

  stamp_at(first.span.end, frame, repetition.zone).property("DTEND")
}

// The second pass through an hour that the clocks repeat can only be named in UTC.
fn stamp_at(instant: Instant, frame: Frame, zone: TimeZone) -> Stamp {
  wall = zone.wall(instant)
  needs_utc = frame is :utc or (frame is :zoned(_) and zone.instant(wall) != instant)
  if needs_utc { Stamp { wall: instant, frame: :utc } } else { Stamp { wall, frame } }
}
