// Finds the time zones that an export's events name. An export may join several calendars, and a
// definition serves only the one that it's in.
import tzdata
import ./components { Component }
import ./content { Problem }
import ./pattern { nearest_day }
import ./time_zone { TimeZone }
import ./times { Frame, Span, day_of }

// A zone's rules are followed this far past the window, for meetings that were moved from there.
const days_past_window = 5 * 366

pub type Zones {
  pub readonly window: Span,
  calendar_lines: List<Int> = [],  // The line on which each calendar begins.
  definitions: Map<Text, Definitions> = Map(),
  built_in: Map<Text, TimeZone> = Map(),
}

type CalendarNumber = Size

// The VTIMEZONEs that have one name. Many calendars may have the same one, which is kept once.
type Definitions {
  distinct: List<Component> = [],
  indexes: Map<Text, Size> = Map(),  // By the definition's text.
  owners: Set<(CalendarNumber, Size)> = Set(),
  loaded: Map<CalendarNumber, Defined>? = none,
}

data Defined { index: Size, zone: TimeZone }

pub fn Zones.new(window: Span) -> Zones { Zones { window } }

// Notes that what's read next is in the calendar that begins on this line.
pub fn Zones.enter_calendar(edit self, line: Int) {
  if @calendar_lines.last() != line { @calendar_lines.push(line) }
}

fn Zones.calendar_at(self, line: Int) -> CalendarNumber {
  @calendar_lines.partition_point(first => first <= line)
}

pub fn Zones.define(edit self, take definition: Component) {
  name = definition.required("TZID").value.replace(`\,`, ",").replace(`\;`, ";")
  calendar = @calendar_at(definition.line)
  edit named = @definitions.get_or_insert(name, Definitions {})
  index = named.indexes.get_or_insert(definition.written(), named.distinct.size)
  if index == named.distinct.size { named.distinct.push(definition) }
  named.owners.add((calendar, index))
}

// The zone that a frame means on this line, or none if it has no zone. Call this only once the
// whole export has been read, since a definition may follow its use.
pub fn Zones.of(edit self, frame: Frame, line: Int) -> TimeZone? {
  name = match frame {
    :date | :floating => return none
    :utc => return TimeZone.utc()
    :zoned(named) => named
  }

  @load(name, line)
    else fail Problem { line, message: "unknown time zone \"{name}\"", matters_only_nearby: true }
}

// False if the frame names a zone that's neither defined by this line's calendar nor built in.
pub fn Zones.knows(edit self, frame: Frame, line: Int) -> Bool {
  :zoned(name) = frame else return true
  @load(name, line) is not none
}

// Whether a frame's zone has the same definition on both lines, or none on either.
pub fn Zones.means_the_same(edit self, frame: Frame, line: Int, other_line: Int) -> Bool {
  :zoned(name) = frame else return true
  @calendar_at(line) == @calendar_at(other_line)
    or @defined(name, line)?.index == @defined(name, other_line)?.index
}

fn Zones.load(edit self, name: Str, line: Int) -> TimeZone? {
  if @defined(name, line) is some(own) { return own.zone }
  if @built_in.get(name) is some(known) { return known }
  found = TimeZone(try tzdata.load(name))
  @built_in[name] = found
  found
}

fn Zones.defined(edit self, name: Str, line: Int) -> Defined? {
  calendar = @calendar_at(line)
  edit named = @definitions.get(name) else return none
  if named.loaded is none { named.loaded = named.read(name, @window) }
  copy try (try named.loaded).get(calendar)
}

// Gives each calendar its own definition. Fails if any two differ in the window.
fn Definitions.read(self, name: Str, window: Span) -> Map<CalendarNumber, Defined> {
  last_day = nearest_day(day_of(window.end) + days_past_window)
  var zones = Map<Size, TimeZone>(), previous: TimeZone? = none
  for index, definition in @distinct {
    zone = TimeZone.read(definition, last_day) else continue
    if previous is some(earlier)
        and earlier.definition(name, window) != zone.definition(name, window) {
      fail Problem { line: definition.line, message: "time zone \"{name}\" is defined in two ways" }
    }

    zones[index] = zone
    previous = zone
  }

  var owned = Map<CalendarNumber, Defined>()
  for (calendar, index) in @owners {
    if zones.get(index) is some(zone) { owned[calendar] = Defined { index, zone } }
  }

  owned
}
