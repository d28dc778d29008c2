// Takes an export's lines, and gives the slice.
import sha256
import time { Date }
import uuid
import ./components { Component, Reader }
import ./content { Property }
import ./entry { Entry, entries_of }
import ./event { Event }
import ./privacy { Client }
import ./series { Series }
import ./time_zone { TimeZone }
import ./times { Span, Stamp, day_seconds }
import ./zones { Zones }

pub type Slicer {
  window: Span,
  home: TimeZone,
  clients: List<Client>,
  reader: Reader,
  zones: Zones,
  events: Map<Identity, List<Event>> = Map(),
}

// What an event shares with its exceptions. One with no UID has none.
type Identity = uid(Text) | line(Int)

// The window has both dates in it, as whole days in the `home` zone.
pub fn Slicer.new(from: Date, to: Date, take home: TimeZone, take clients: List<Client>) -> Slicer {
  window = Span {
    start: home.instant(from.day_number() * day_seconds),
    end: home.instant((to.day_number() + 1) * day_seconds),
  }

  Slicer { window, home, clients, reader: Reader(), zones: Zones(window) }
}

pub fn Slicer.add_line(edit self, line: [u8]) {
  component = @reader.add_line(line) else return
  match component.name {
    "VTIMEZONE" => @zones.define(component)
    "VEVENT" => @add_event(component)
    else => {}
  }
}

fn Slicer.add_event(edit self, source: Component) {
  identity: Identity = if source.one("UID") is some(uid) and not uid.value.is_blank() {
    :uid(uid.value.trim())
  } else {
    :line(source.line)
  }

  // An event outside the window may still replace one inside it, but its text isn't needed.
  var event = Event.read(source, @clients)
  if not event.could_touch(@window) { event.details = none }
  @events.get_or_insert(identity, []).push(event)
}

pub fn Slicer.finish(take self) -> Text {
  @reader.finish()
  var entries = List<Entry>()
  for _, events in @events {
    if not events.any(event => event.could_touch(@window)) { continue }
    series = Series.of(events, @window, edit @zones, @home)
    entries.append(entries_of(series, @window, @home))
  }

  calendar_of(entries, @window).written()
}

// The order and the UIDs depend only on what's shown. If they came from the export, they could tie
// a busy block to a series that the client knows.
fn calendar_of(take entries: List<Entry>, window: Span) -> Component {
  var order = List.filled_by(
    entries.size,
    index => (entries[index].start, entries[index].fingerprint(), index),
  )
  order.sort()

  stamp = Stamp { wall: window.start, frame: :utc }.property("DTSTAMP")
  var zones = List<Component>(), events = List<Component>(), copies = Map<Text, Int>()
  for (_, fingerprint, index) in order {
    edit entry = entries[index]
    if entry.zone is some(zone) { zones.push_unique(zone) }
    copies.increment(fingerprint)
    uid = uuid.of_version(8, sha256.sha256("{fingerprint} {copies[fingerprint]}"))
    for event in replace(edit entry.events, []) {
      identity: List<Property> = [Property { name: "UID", value: "{uid}" }, stamp]
      events.push(Component { name: event.name, properties: identity + event.properties })
    }
  }

  Component {
    name: "VCALENDAR",
    properties: [
      Property { name: "VERSION", value: "2.0" },
      Property { name: "PRODID", value: "-//calslice//EN" },
    ],
    parts: zones + events,
  }
}
