// Finds the time zones that an export's events name. An export may join several calendars, and a
// definition serves only the one that it's in.
import tzdata
import ./components { CalendarId, Component }
import ./content { Problem }
import ./event { Mention }
import ./pattern { nearest_day }
import ./time_zone { TimeZone }
import ./times { Span, day_of }

// A zone's rules are followed this far past the window, for meetings that were moved from there.
const days_past_window = 5 * 366

pub type Zones {
  pub readonly window: Span,
  definitions: Map<Text, Definitions> = Map(),
  built_in: Map<Text, TimeZone?> = Map(),  // Also the names that were looked for in vain.
  utc: TimeZone,
}

// The VTIMEZONEs that have one name. Many calendars may have the same one, which is kept once.
type Definitions {
  distinct: List<Component> = [],
  indexes: Map<Text, Size> = Map(),  // By the definition's text.
  owners: Set<(CalendarId, Size)> = Set(),
  loaded: Map<CalendarId, Defined>? = none,
}

data Defined { index: Size, zone: TimeZone }

pub fn Zones.new(window: Span) -> Zones { Zones { window, utc: TimeZone.utc() } }

pub fn Zones.define(edit self, take definition: Component) {
  name = definition.required("TZID").value.replace(`\,`, ",").replace(`\;`, ";")
  calendar = definition.calendar
  edit named = @definitions.get_or_insert(name, Definitions {})
  index = named.indexes.get_or_insert(definition.written(), named.distinct.size)
  if index == named.distinct.size { named.distinct.push(definition) }
  named.owners.add((calendar, index))
}

// The zone that a time is given in, or none if it has no zone. Call this only once the whole export
// has been read, since a definition may follow its use.
pub fn Zones.of(edit self, time: Mention) -> TimeZone? {
  name = match time.stamp.frame {
    :date | :floating => return none
    :utc => return @utc
    :zoned(named) => named
  }

  @load(name, time.calendar) else fail Problem {
    line: time.line,
    message: "unknown time zone \"{name}\"",
    matters_only_nearby: true,
  }
}

// False if a time names a zone that's neither defined by its calendar nor built in.
pub fn Zones.knows(edit self, time: Mention) -> Bool {
  :zoned(name) = time.stamp.frame else return true
  @load(name, time.calendar) is not none
}

// Whether a time's zone has the same definition in another calendar, or has none in either.
pub fn Zones.means_the_same_in(edit self, other: CalendarId, time: Mention) -> Bool {
  :zoned(name) = time.stamp.frame else return true
  other == time.calendar or @defined(name, other)?.index == @defined(name, time.calendar)?.index
}

fn Zones.load(edit self, name: Str, calendar: CalendarId) -> TimeZone? {
  if @defined(name, calendar) is some(own) { return own.zone }
  @built_in.get_or_insert_by(name, () => built_in_zone(name))
}

fn built_in_zone(name: Str) -> TimeZone? { TimeZone(try tzdata.load(name)) }

fn Zones.defined(edit self, name: Str, calendar: CalendarId) -> Defined? {
  edit named = @definitions.get(name) else return none
  if named.loaded is none { named.loaded = named.read(name, @window) }
  copy try (try named.loaded).get(calendar)
}

// Gives each calendar its own definition. Fails if any two differ in the window.
fn Definitions.read(self, name: Str, window: Span) -> Map<CalendarId, Defined> {
  last_day = nearest_day(day_of(window.end) + days_past_window)
  var zones = Map<Size, TimeZone>(), previous: TimeZone? = none
  for index, definition in @distinct {
    zone = TimeZone.read(definition, last_day) else continue
    if previous is some(earlier)
        and earlier.definition(name, window) != zone.definition(name, window) {
      fail Problem { line: definition.line, message: "time zone \"{name}\" is defined in two ways" }
    }

    zones[index] = zone
    previous = zone
  }

  var owned = Map<CalendarId, Defined>()
  for (calendar, index) in @owners {
    if zones.get(index) is some(zone) { owned[calendar] = Defined { index, zone } }
  }

  owned
}
