// Takes an export's lines, and gives the slice.
import time { Date }
import ./calendar { calendar_of }
import ./components { Component, Reader }
import ./entry { Entry, entries_of }
import ./event { Event }
import ./privacy { Client }
import ./series { Series }
import ./time_zone { TimeZone }
import ./times { Span, day_seconds }
import ./zones { Zones }

pub type Slicer {
  window: Span,
  home: TimeZone,
  clients: List<Client>,
  reader: Reader,
  zones: Zones,
  events: Map<Identity, List<Event>> = Map(),
}

// What an event shares with its exceptions. One with no UID has none.
type Identity = uid(Text) | line(Int)

// The window has both dates in it, as whole days in the `home` zone.
pub fn Slicer.new(from: Date, to: Date, take home: TimeZone, take clients: List<Client>) -> Slicer {
  window = Span {
    start: home.instant(from.day_number() * day_seconds),
    end: home.instant((to.day_number() + 1) * day_seconds),
  }

  Slicer { window, home, clients, reader: Reader(), zones: Zones(window) }
}

pub fn Slicer.add_line(edit self, line: [u8]) {
  component = @reader.add_line(line) else return
  match component.name {
    "VTIMEZONE" => @zones.define(component)
    "VEVENT" => @add_event(component)
    else => {}
  }
}

fn Slicer.add_event(edit self, source: Component) {
  identity: Identity = if source.one("UID") is some(uid) and not uid.value.is_blank() {
    :uid(uid.value.trim())
  } else {
    :line(source.line)
  }

  // An event outside the window may still replace one inside it, but its text isn't needed.
  var event = Event.read(source, @clients)
  if not event.could_touch(@window) { event.details = none }
  @events.get_or_insert(identity, []).push(event)
}

pub fn Slicer.finish(take self) -> Text {
  @reader.finish()
  var entries = List<Entry>()
  for _, events in @events {
    if not events.any(event => event.could_touch(@window)) { continue }
    series = Series.of(events, @window, edit @zones, @home)
    entries.append(entries_of(series, @window, @home))
  }

  calendar_of(entries, @window).written()
}
