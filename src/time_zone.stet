// Converts between wall clocks and instants, and reads and writes VTIMEZONE components.
import time { DayNumber }
import zone { LocalTime, Offset, Zone }
import ./busy_block { has_only_offsets, is_bare_change, is_bare_zone, is_nameless }
import ./components { Component }
import ./content { Property }
import ./pattern { nearest_day }
import ./rule { Rule }
import ./times { Instant, Span, Stamp, Wall, day_of, day_seconds, read_stamp, second_of }

pub type TimeZone { rules: Frozen<Zone> }

pub fn TimeZone.new(take rules: Zone) -> TimeZone { TimeZone { rules: Frozen.of(rules) } }
pub fn TimeZone.utc() -> TimeZone { TimeZone(Zone.new_utc()) }

pub fn TimeZone.wall(self, instant: Instant) -> Wall { instant + @offset_at(instant) }

// As RFC 5545 asks, a time that's skipped or repeated has the offset from before the clocks
// changed.
pub fn TimeZone.instant(self, wall: Wall) -> Instant {
  shown = Moment.from_seconds(nearest_day(day_of(wall)) * day_seconds + second_of(wall))
  local = LocalTime { date: time.date(shown), time: time.time_of_day(shown) }
  moment = match @rules.to_moment(local) {
    :unique(at) | :ambiguous(at, _) | :skipped(_, at) => at
  }

  wall - (shown - moment).seconds()
}

// Like `instant`, but a time that's repeated is its second pass.
pub fn TimeZone.last_instant(self, wall: Wall) -> Instant {
  first = @instant(wall)
  second = wall - @offset_at(first + day_seconds)
  if @wall(second) == wall { second } else { first }
}

// The day that an UNTIL stands for, or a RECURRENCE-ID whose series is missing. The first or the
// last second of a local day may be given in UTC, where the date differs.
pub fn TimeZone.named_day(self, stamp: Stamp) -> Int {
  if stamp.frame is not :utc { return day_of(stamp.wall) }
  local = @wall(stamp.wall)

  // Where the clocks change, a day may start or end at another time.
  is_edge_of_day =
    second_of(local + 1) <= 1 or day_of(@wall(stamp.wall - 1)) < day_of(@wall(stamp.wall + 1))
  day_of(if is_edge_of_day { local } else { stamp.wall })
}

// Whether this time on the wall clock means this instant.
pub spec fn TimeZone.reads(self, wall: Int, instant: Int) -> Bool {
  Int.min_value() <= wall <= Int.max_value()
    and @instant(wall) returns _
    and @instant(wall) == instant
}

// Whether the wall clock shows this time at this instant.
pub spec fn TimeZone.shows(self, instant: Int, wall: Int) -> Bool {
  Int.min_value() <= instant <= Int.max_value()
    and @wall(instant) returns _
    and @wall(instant) == wall
}

fn TimeZone.offset_at(self, instant: Instant) -> Int {
  @rules.offset_at(Moment.from_seconds(instant)).seconds
}

// The clocks go from one offset to another.
data Change { at: Instant, from: Int, to: Int }

// Follows a VTIMEZONE's rules as far as `last_day`. Returns none if it has no rules.
pub fn TimeZone.read(definition: Component, last_day: DayNumber) -> TimeZone? {
  observances = definition.parts.filter(part => part.name is "STANDARD" | "DAYLIGHT")
  changes = observances.flat_map(observance => changes_of(observance, last_day))
  first = try changes.min_by(change => change.at)
  offsets =
    changes.map(change => (Moment.from_seconds(change.at), Offset { seconds: change.to, name: "" }))
  TimeZone(Zone.from_changes(Offset { seconds: first.from, name: "" }, offsets))
}

fn changes_of(observance: Component, last_day: DayNumber) -> List<Change> {
  from = read_offset(observance.required("TZOFFSETFROM"))
  to = read_offset(observance.required("TZOFFSETTO"))
  first = observance.required("DTSTART")
  start = read_stamp(first, first.value)

  var onsets: List<Instant> = [onset(start, from)]
  for dates in observance.all("RDATE") {
    for text in dates.value.split(',') { onsets.push(onset(read_stamp(dates, text), from)) }
  }

  for property in observance.all("RRULE") {
    rule = Rule.read(property, start)
    first_day = DayNumber(day_of(start.wall))
    for day in rule.pattern.days(first_day, rule.count, first_day, last_day) {
      at = onset(start.on(day), from)
      if rule.until is some(until) and at > onset(until, from) { break }
      onsets.push(at)
    }
  }

  onsets.map(at => Change { at, from, to })
}

fn onset(stamp: Stamp, offset_before: Int) -> Instant {
  if stamp.frame is :utc { stamp.wall } else { stamp.wall - offset_before }
}

fn read_offset(property: Property) -> Int {
  times.parse_offset(property.value.trim()) else fail property.problem("isn't an offset from UTC")
}

// Makes a VTIMEZONE that's right for the times in a window.
pub fn TimeZone.definition(self, name: Str, window: Span) -> Component {
  claim has_only_offsets(result)
  claim if is_nameless(name) { is_bare_zone(result) }

  // A change just before the window decides what a skipped time at its start means.
  var at = window.start - day_seconds
  first = @offset_at(at)
  var changes: List<Change> = [Change { at: min(at, -first), from: first, to: first }]
  while @rules.next_change(Moment.from_seconds(at)) is some(next) and next.seconds() <= window.end {
    at = next.seconds()
    changes.push(Change { at, from: @offset_at(at - 1), to: @offset_at(at) })
  }

  Component {
    name: "VTIMEZONE",
    properties: [Property { name: "TZID", value: name.replace(",", `\,`).replace(";", `\;`) }],
    parts: changes.map(change => change.observance()),
  }
}

fn Change.observance(self) -> Component {
  claim is_bare_change(result)

  Component {
    name: if @to > @from { "DAYLIGHT" } else { "STANDARD" },
    properties: [
      Stamp { wall: @at + @from, frame: :floating }.property("DTSTART"),
      Property { name: "TZOFFSETFROM", value: times.offset_text(@from) },
      Property { name: "TZOFFSETTO", value: times.offset_text(@to) },
    ],
  }
}
