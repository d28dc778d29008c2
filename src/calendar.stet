// Puts entries together as a VCALENDAR. The order and the UIDs depend only on what's shown. If they
// came from the export, they could tie a busy block to a series that the client knows.
import sha256
import uuid
import ./components { CalendarId, Component }
import ./content { Property }
import ./entry { Entry }
import ./times { Span, Stamp }

// A slice's entries so far, and once each, the VTIMEZONEs that they need.
pub type Draft { pub readonly entries: List<Entry> = [], pub readonly zones: List<Component> = [] }
  claim every zone: Component {
    @zones.has(zone) == any entry in @entries { entry.zone == zone }
  }

pub fn Draft.new() -> Draft { Draft {} }

pub fn Draft.add(edit self, take entries: List<Entry>) {
  claim @entries == old @entries + old entries

  for entry in entries {
    if entry.zone is some(zone) { @zones.push_unique(zone) }
  }

  @entries.append(entries)
}

data Named { entry: Entry, uid: Text }

pub fn calendar_of(take draft: Draft, window: Span) -> Component {
  claim is_calendar_of(result, old draft.entries, window)

  Draft { entries, zones: needed } = take draft
  named = named_in_order(entries)
  zones = in_order_of_use(needed, named)
  spec all = named
  stamp = Stamp { wall: window.start, frame: :utc }.property("DTSTAMP")
  var events = List<Component>()
  for index, each in take named {
    invariant every event: Component {
      events.has(event) == any done in all[..index] { done.has_event(event, stamp) }
    }

    events.append(each.events(stamp))
  }

  calendar = Component {
    name: "VCALENDAR",
    properties: [
      Property { name: "VERSION", value: "2.0" },
      Property { name: "PRODID", value: "-//calslice//EN" },
    ],
    parts: zones + events,
  }

  prove has_parts(calendar, all, stamp)
  calendar
}

fn in_order_of_use(take zones: List<Component>, named: [Named]) -> List<Component> {
  claim every zone: Component { result.has(zone) == (old zones).has(zone) }

  // Most entries have no zone, and copying the others' would take much memory.
  var users = List<Size>()
  for index, each in named {
    if each.entry.zone is not none { users.push(index) }
  }

  zones.sort_by_int(
    zone => users.find_where(index => named[index].entry.zone == zone)
      else panic("an entry needs it")
  )
  zones
}

fn named_in_order(take entries: List<Entry>) -> List<Named> {
  claim are_named(old entries, result)

  var sorted = List<(Entry, Text)>()
  for index, entry in take entries {
    invariant sorted.size == index
    invariant every at, pair in sorted {
      pair.0 == (old entries)[at] and is_fingerprint(pair.1, pair.0)
    }

    fingerprint = entry.fingerprint()
    sorted.push((entry, fingerprint))
  }

  sorted.sort_by(((entry, fingerprint)) => (entry.start, fingerprint[..]))
  spec pairs = sorted
  var named = List<Named>(), copies = Map<Text, Int>()
  for index, (entry, fingerprint) in take sorted {
    invariant named.size == index
    invariant every at, each in named { each.entry == pairs[at].0 and each.has_its_own_uid() }

    copies.increment(fingerprint)
    named.push(Named { entry, uid: uid_for(fingerprint, copies[fingerprint]) })
  }

  named
}

// Entries that look alike are told apart by their number.
fn uid_for(fingerprint: Str, number: Int) -> Text {
  "{uuid.of_version(8, sha256.sha256("{fingerprint} {number}"))}"
}

fn Named.events(self, stamp: Property) -> List<Component> {
  claim every event: Component { result.has(event) == @has_event(event, stamp) }

  identity: List<Property> = [Property { name: "UID", value: @uid }, stamp]
  @entry.events.map(event => Component {
    name: event.name,
    properties: identity + event.properties,
  })
}

// Whether a calendar has these entries' zones and events, and nothing else but a fixed heading.
// Each event has gained its entry's UID, and the window's start as its DTSTAMP.
pub spec fn is_calendar_of(calendar: Component, entries: [Entry], window: Span) -> Bool {
  calendar.name == "VCALENDAR"
    and calendar.properties == [
      Property { name: "VERSION", value: "2.0" },
      Property { name: "PRODID", value: "-//calslice//EN" },
    ]
    and any named: List<Named> {
      any stamp: Property {
        are_named(entries, named)
          and Stamp { wall: window.start, frame: :utc }.is_written_as(stamp, "DTSTAMP")
          and has_parts(calendar, named, stamp)
      }
    }
}

spec fn are_named(entries: [Entry], named: [Named]) -> Bool {
  named.size == entries.size
    and (every entry in entries {
      any each in named { each.entry == entry }
    })
    and every each in named { entries.has(each.entry) and each.has_its_own_uid() }
}

spec fn has_parts(calendar: Component, named: [Named], stamp: Property) -> Bool {
  every part: Component {
    calendar.parts.has(part)
      == any each in named { each.entry.zone == part or each.has_event(part, stamp) }
  }
}

spec fn Named.has_event(self, written: Component, stamp: Property) -> Bool {
  written.line == 0
    and written.calendar == CalendarId {}
    and written.parts.is_empty()
    and any event in @entry.events {
      written.name == event.name
        and written.properties == [Property { name: "UID", value: @uid }, stamp] + event.properties
    }
}

// Whether the UID is made from the entry and a number alone.
spec fn Named.has_its_own_uid(self) -> Bool {
  any fingerprint: Text {
    any number: Int {
      is_fingerprint(fingerprint, @entry)
        and uid_for(fingerprint, number) returns _
        and @uid == uid_for(fingerprint, number)
    }
  }
}

spec fn is_fingerprint(text: Str, entry: Entry) -> Bool {
  entry.fingerprint() returns _ and text == entry.fingerprint()
}
