// Says, for the claims, which VEVENTs stand for an occurrence or a run of turns. Each of their
// properties is accounted for, so nothing can be added or left out.
part of entry

pub spec fn Entry.is_only_busy(self) -> Bool {
  (every event in @events { is_busy_block(event) })
    and if @zone is some(zone) { is_bare_zone(zone) }
}

spec fn Entry.has_no_zone_but(self, zone: TimeZone, window: Span) -> Bool {
  @zone is none or any name: Text {
    zone.definition(name, window) returns _ and @zone == zone.definition(name, window)
  }
}

// Whether each event has only times, and the details of one of the schedule's occurrences.
pub spec fn Entry.shares_only(self, schedule: Schedule) -> Bool {
  (if @zone is some(zone) { has_only_offsets(zone) }) and every event in @events {
    any shown: Occurrence { schedule.has(shown) and shares(event, shown) }
  }
}

// Whether each event has only times, and the details of one of these events of the export.
pub spec fn Entry.quotes_only(self, sources: [Event], may_have_notes: Bool) -> Bool {
  (if @zone is some(zone) { has_only_offsets(zone) }) and every event in @events {
    any details: Details {
      are_quoted(details, sources, may_have_notes) and has_only(event, details)
    }
  }
}

// Whether it quotes only these events, if its series does.
spec fn Entry.keeps_to(self, sources: [Event], series: Series, may_have_notes: Bool) -> Bool {
  if series.quotes_only(sources, may_have_notes) { @quotes_only(sources, may_have_notes) }
}

spec fn is_from_a_turn(event: Component, turns: [Turn]) -> Bool {
  any turn in turns {
    turn.actual is some(actual) and (actual.details is none or shares(event, actual))
  }
}

spec fn shares(event: Component, occurrence: Occurrence) -> Bool {
  occurrence.details is some(details) and has_only(event, details)
}

spec fn has_only(event: Component, details: Details) -> Bool {
  event.name == "VEVENT" and event.parts.is_empty() and every property in event.properties {
    is_about_time(property) or details.properties.has(property)
  }
}

spec fn is_about_time(property: Property) -> Bool {
  property.name is "DTSTART" | "DTEND" | "DURATION" | "RRULE" | "EXDATE" | "RECURRENCE-ID"
    | "TRANSP"
}

pub spec fn Entry.states_single(self, occurrence: Occurrence, home: TimeZone) -> Bool {
  @zone is none
    and @events.size == 1
    and @events[0].properties.size >= 2
    and is_event(@events[0], @events[0].properties[..2], occurrence)
    and starts_with_span(@events[0].properties, occurrence, home)
}

// The first event repeats the first turn as it was planned, and has an EXDATE for each canceled
// turn. An event for each changed turn follows it.
pub spec fn Entry.states_run(
  self,
  turns: [Turn],
  repetition: Repetition,
  window: Span,
  home: TimeZone,
) -> Bool {
  if turns.is_empty() or @events.is_empty() { return false }
  any start: Stamp {
    any timing: List<Property> {
      start.wall == repetition.start.wall
        and suits(start.frame, repetition, turns[0].planned)
        and defines(@zone, start.frame, repetition.zone, window)
        and is_event(@events[0], timing, turns[0].planned)
        and starts_with_rule(timing, turns, start, repetition)
        and lists_removals(timing, timing[..3], turns, start)
        and lists_changes(@events[1..], turns, start, home)
    }
  }
}

// Whether a VEVENT has this timing, says if the occurrence is busy, and ends with its details.
spec fn is_event(event: Component, timing: [Property], occurrence: Occurrence) -> Bool {
  shown_as = Property {
    name: "TRANSP",
    value: if occurrence.is_busy { "OPAQUE" } else { "TRANSPARENT" },
  }

  event.name == "VEVENT" and event.parts.is_empty() and match occurrence.details {
    some(details) => event.properties == timing + [shown_as] + details.properties[..]
    none => event.properties == timing + [shown_as] + [Property { name: "SUMMARY", value: "Busy" }]
  }
}

spec fn starts_with_span(timing: [Property], occurrence: Occurrence, home: TimeZone) -> Bool {
  frame: Frame = if occurrence.is_all_day { :date } else { :utc }
  timing.size >= 2
    and names_instant(timing[0], "DTSTART", occurrence.span.start, frame, home)
    and names_instant(timing[1], "DTEND", occurrence.span.end, frame, home)
}

// A date names the day that an instant is in.
spec fn names_instant(
  property: Property,
  name: Str,
  at: Instant,
  frame: Frame,
  zone: TimeZone,
) -> Bool {
  any stamp: Stamp {
    stamp.is_written_as(property, name) and match frame {
      :utc => stamp.frame is :utc and stamp.wall == at
      :zoned(_) => (stamp.frame is :utc and stamp.wall == at)
        or (stamp.frame == frame and zone.reads(stamp.wall, at))
      :date | :floating => stamp.frame == frame and zone.shows(at, stamp.wall)
    }
  }
}

// Whether a property names the start's time of day on this day.
spec fn names_turn(property: Property, name: Str, start: Stamp, day: DayNumber) -> Bool {
  Stamp { ..start, wall: day * 86_400 + start.wall.floor_mod(86_400) }.is_written_as(property, name)
}

spec fn suits(frame: Frame, repetition: Repetition, first: Occurrence) -> Bool {
  if first.is_all_day {
    frame is :date
  } else {
    frame is :zoned(_) or (frame is :utc and repetition.start.frame is :utc)
  }
}

spec fn defines(definition: Component?, frame: Frame, zone: TimeZone, window: Span) -> Bool {
  :zoned(name) = frame else return definition is none
  zone.definition(name, window) returns _ and definition == zone.definition(name, window)
}

spec fn starts_with_rule(
  timing: [Property],
  turns: [Turn],
  start: Stamp,
  repetition: Repetition,
) -> Bool {
  first = turns.first() else return false
  timing.size >= 3
    and names_turn(timing[0], "DTSTART", start, first.day)
    and states_length(timing[1], repetition, first.planned, start.frame)
    and falls_just_on(timing[2], turns.map(turn => turn.day))
}

spec fn states_length(
  property: Property,
  repetition: Repetition,
  first: Occurrence,
  frame: Frame,
) -> Bool {
  length = repetition.length
  if first.is_all_day or length.days <= 0 {
    return names_instant(property, "DTEND", first.span.end, frame, repetition.zone)
  }

  length.written() returns _ and property == Property { name: "DURATION", value: length.written() }
}

// Whether this RRULE, started on the first of these days, falls on them all and tells of no other.
spec fn falls_just_on(property: Property, days: [DayNumber]) -> Bool {
  first = days.first() else return false
  count = Size.of(days.size) else return false
  any pattern: Pattern {
    is_counted_rule(property, pattern, count)
      and pattern.needs_every_item_for(days)
      and every day: DayNumber { pattern.occurs(first, count, day) == days.has(day) }
  }
}

spec fn lists_removals(
  timing: [Property],
  opening: [Property],
  turns: [Turn],
  start: Stamp,
) -> Bool {
  canceled = turns.filter(turn => turn.actual is none)
  opening.is_prefix_of(timing)
    and timing.size == opening.size + canceled.size
    and every index, turn in canceled {
      names_turn(timing[opening.size + index], "EXDATE", start, turn.day)
    }
}

spec fn lists_changes(events: [Component], turns: [Turn], start: Stamp, home: TimeZone) -> Bool {
  changed = turns.filter(turn => turn.actual is some(actual) and actual != turn.planned)
  events.size == changed.size
    and every index, turn in changed { states_change(events[index], turn, start, home) }
}

spec fn states_change(event: Component, turn: Turn, start: Stamp, home: TimeZone) -> Bool {
  actual = turn.actual else return false
  event.properties.size >= 3
    and is_event(event, event.properties[..3], actual)
    and starts_with_span(event.properties, actual, home)
    and names_turn(event.properties[2], "RECURRENCE-ID", start, turn.day)
}

proof fn shared_details_are_quoted(series: Series, left: Schedule, sources: [Event], entry: Entry) {
  require every shown: Occurrence {
    if left.has(shown) and shown.details is some(details) { series.schedule.reveals(details) }
  }

  claim if entry.shares_only(left) {
    entry.keeps_to(sources, series, may_have_notes: false)
      and entry.keeps_to(sources, series, may_have_notes: true)
  }
}
