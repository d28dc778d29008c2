// Finds the time zones that an export's events name.
import tzdata
import ./components { Component }
import ./content { Problem }
import ./pattern { nearest_day }
import ./time_zone { TimeZone }
import ./times { Frame, Span, day_of }

// A zone's rules are followed this far past the window, for meetings that were moved from there.
const days_past_window = 5 * 366

pub type Zones {
  window: Span,
  // By name and then by text, since exports that were joined may each define a zone.
  definitions: Map<Text, Map<Text, Component>> = Map(),
  loaded: Map<Text, TimeZone> = Map(),
}

pub fn Zones.new(window: Span) -> Zones { Zones { window } }

pub fn Zones.define(edit self, take definition: Component) {
  name = definition.required("TZID").value.replace(`\,`, ",").replace(`\;`, ";")
  text = definition.written()
  @definitions.get_or_insert(name, Map())[text] = definition
}

// Returns none for a frame that has no zone. Call this only once the whole export has been read,
// since a definition may follow its use. `line` is blamed if the zone is unknown.
pub fn Zones.of(edit self, frame: Frame, line: Int) -> TimeZone? {
  name = match frame {
    :date | :floating => return none
    :utc => return TimeZone.utc()
    :zoned(named) => named
  }

  @load(name)
    else fail Problem { line, message: "unknown time zone \"{name}\"", matters_only_nearby: true }
}

// False if the frame names a zone that's neither defined nor built in.
pub fn Zones.knows(edit self, frame: Frame) -> Bool {
  :zoned(name) = frame else return true
  @load(name) is not none
}

fn Zones.load(edit self, name: Str) -> TimeZone? {
  if @loaded.get(name) is some(known) { return known }
  found = try (@defined(name) else tzdata.load(name).map(rules => TimeZone(copy rules)))
  @loaded[name] = found
  found
}

fn Zones.defined(self, name: Str) -> TimeZone? {
  last_day = nearest_day(day_of(@window.end) + days_past_window)
  var found: TimeZone? = none
  for _, definition in try @definitions.get(name) {
    zone = TimeZone.read(definition, last_day) else continue
    if found is some(earlier)
        and earlier.definition(name, @window) != zone.definition(name, @window) {
      fail Problem { line: definition.line, message: "time zone \"{name}\" is defined in two ways" }
    }

    found = zone
  }

  found
}
