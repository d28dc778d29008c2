// Turns a trimmed schedule back into VEVENTs.
import codec
import sha256
import ./busy_block { is_bare_time, is_bare_zone, is_busy_block, is_nameless }
import ./components { Component }
import ./content { Property }
import ./occurrence { Occurrence }
import ./rule { counted_rule }
import ./schedule { Turn }
import ./series { Repetition }
import ./time_zone { TimeZone }
import ./times { Frame, Instant, Span, Stamp }

// VEVENTs that will share a UID, and the VTIMEZONE that they need.
pub data Entry { start: Instant, events: List<Component>, zone: Component? = none }

pub spec fn Entry.is_only_busy(self) -> Bool {
  (every event in @events { is_busy_block(event) })
    and if @zone is some(zone) { is_bare_zone(zone) }
}

pub fn Entry.single(occurrence: Occurrence, home: TimeZone) -> Entry {
  claim if occurrence.details is none { result.is_only_busy() }

  Entry {
    start: occurrence.span.start,
    events: [event_for(occurrence, start_and_end(occurrence, home))],
  }
}

// Writes consecutive turns as a rule that starts with the first and counts to the last.
pub fn Entry.repeating(
  turns: [Turn],
  repetition: Repetition,
  window: Span,
  home: TimeZone,
) -> Entry {
  require not turns.is_empty()

  spec is_private = turns.all(turn => turn.planned.details is none and turn.actual?.details is none)
  claim if is_private { result.is_only_busy() }

  first = turns[0].planned
  frame = frame_for(repetition, first, window)
  start = Stamp { ..repetition.start, frame }
  var timing: List<Property> = [
    start.on(turns[0].day).property("DTSTART"),
    ending_for(repetition, first, frame),
    counted_rule(repetition.pattern.narrowed_to(turns.map(turn => turn.day)), turns.size),
  ]

  var events = List<Component>()
  for turn in turns {
    invariant if is_private {
      (every event in events { is_busy_block(event) })
        and every property in timing { is_bare_time(property) }
    }

    planned_start = start.on(turn.day)
    match turn.actual {
      none => timing.push(planned_start.property("EXDATE"))
      some(actual) if actual == turn.planned => {}
      some(actual) => events.push(
        event_for(actual, start_and_end(actual, home) + [planned_start.property("RECURRENCE-ID")])
      )
    }
  }

  events.insert(0, event_for(first, timing))
  zone = if frame is :zoned(name) { repetition.zone.definition(name, window) } else { none }
  Entry { start: first.span.start, events, zone }
}

// A digest of all that the entry shows.
pub fn Entry.fingerprint(self) -> Text {
  codec.hex(sha256.sha256(@events.map(event => event.written()).join("")))
}

fn event_for(occurrence: Occurrence, take timing: List<Property>) -> Component {
  claim if occurrence.details is none and every property in old timing { is_bare_time(property) } {
    is_busy_block(result)
  }

  var properties = timing
  properties.push(Property {
    name: "TRANSP",
    value: if occurrence.is_busy { "OPAQUE" } else { "TRANSPARENT" },
  })

  match occurrence.details {
    some(details) => properties.extend(details.properties)
    none => properties.push(Property { name: "SUMMARY", value: "Busy" })
  }

  Component { name: "VEVENT", properties }
}

// Times are in UTC, since a time zone would say where a private meeting is.
fn start_and_end(occurrence: Occurrence, home: TimeZone) -> List<Property> {
  frame: Frame = if occurrence.is_all_day { :date } else { :utc }
  [
    stamp_at(occurrence.span.start, frame, home).property("DTSTART"),
    stamp_at(occurrence.span.end, frame, home).property("DTEND"),
  ]
}

// A rule needs its zone, to follow the clocks when they change. A private one gets a name for it
// that's made from the offsets alone.
fn frame_for(repetition: Repetition, first: Occurrence, window: Span) -> Frame {
  claim if first.details is none and result is :zoned(name) { is_nameless(name) }

  if first.is_all_day { return :date }
  match repetition.start.frame {
    :utc => :utc
    :zoned(name) if not first.is_private() => :zoned(name)
    :zoned(_) | :floating | :date => {
      offsets = repetition.zone.definition("", window).written()
      :zoned("Zone-{codec.hex(sha256.sha256(offsets)[..6])}")
    }
  }
}

// A DTEND gives every turn the same number of seconds, so a length in days stays a DURATION.
fn ending_for(repetition: Repetition, first: Occurrence, frame: Frame) -> Property {
  if repetition.length.days > 0 and not first.is_all_day {
    return Property { name: "DURATION", value: repetition.length.written() }
  }

  stamp_at(first.span.end, frame, repetition.zone).property("DTEND")
}

// The second pass through an hour that the clocks repeat can only be named in UTC.
fn stamp_at(instant: Instant, frame: Frame, zone: TimeZone) -> Stamp {
  wall = zone.wall(instant)
  needs_utc = frame is :utc or (frame is :zoned(_) and zone.instant(wall) != instant)
  if needs_utc { Stamp { wall: instant, frame: :utc } } else { Stamp { wall, frame } }
}
