// Helpers for writing exports in tests. An event is given as its lines, without BEGIN and END.
import tzdata
import ./components { Component, Reader }
import ./event { Event }
import ./privacy { Client, Details }
import ./time_zone { TimeZone }
import ./times { Stamp }

// Wraps lines in BEGIN and END.
pub fn block(name: Str, body: Str) -> Text { "BEGIN:{name}\n{body}\nEND:{name}\n" }

// A calendar of these events. `before` is what else it has, such as its zones.
pub fn export_of(events: [Text], before: Str = "") -> Text {
  block("VCALENDAR", "VERSION:2.0\n{before}" + events.map(body => block("VEVENT", body)).join(""))
}

pub fn components_of(export: [u8]) -> List<Component> {
  var reader = Reader.new(), found = List<Component>()
  for line in export.split('\n') {
    if reader.add_line(line) is some(component) { found.push(component) }
  }

  reader.finish()
  found
}

// Reads one component. The body's first line is line 3.
pub fn component_of(name: Str, body: Str) -> Component {
  components_of(block("VCALENDAR", block(name, body)))[0]
}

pub fn event_of(body: Str) -> Event { Event.read(component_of("VEVENT", body), only_ann()) }

pub fn only_ann() -> List<Client> {
  [Client.read("ann@client.example") else panic("it's an address")]
}

// Lines that invite Ann, and the one that a preview has for either of those with her name.
pub const with_ann = "ATTENDEE:mailto:ann@client.example"
pub const with_ann_lee = "ATTENDEE;CN=Ann Lee:mailto:ann@client.example"
pub const ann_accepts = `ATTENDEE;CN="Ann Lee";PARTSTAT=ACCEPTED:mailto:ann@client.example`
pub const ann_listed = "  ATTENDEE: Ann Lee mailto:ann@client.example"

pub fn titled(title: Str) -> Details? {
  privacy.visible_details(
    component_of("VEVENT", "SUMMARY:{title}\n{with_ann}").properties,
    only_ann(),
  )
}

pub fn stamp(text: Str) -> Stamp { Stamp.parse(text) else panic("not a time") }
pub fn at(text: Str) -> Int { stamp(text).wall }
pub fn zone_named(name: Str) -> TimeZone { TimeZone(tzdata.load(name) else panic("it's built in")) }

// These take an hour of 2027 such as 0315T09, and give what follows a property's name.
pub fn berlin(time: Str) -> Text { ";TZID=Europe/Berlin:2027{time}0000" }
pub fn utc(time: Str) -> Text { ":2027{time}0000Z" }

// An event that takes an hour in Berlin.
pub fn hour(uid: Str, start: Str, rest: Str = "") -> Text {
  "UID:{uid}\nDTSTART{berlin(start)}\nDURATION:PT1H\n{rest}"
}

pub fn moved(uid: Str, from: Str, to: Str, rest: Str = "") -> Text {
  hour(uid, to, "RECURRENCE-ID{berlin(from)}\n{rest}")
}

// Makes an exception apply to "this and all later" occurrences.
pub fn for_good(exception: Str) -> Text {
  exception.replace("RECURRENCE-ID", "RECURRENCE-ID;RANGE=THISANDFUTURE")
}

// An hour with Ann, in the series that `weekly` starts. `start` is what follows the name DTSTART.
pub fn meeting(title: Str, start: Str, rest: Str = "") -> Text {
  "UID:a\nDTSTART{start}\nDURATION:PT1H\nSUMMARY:{title}\n{with_ann}\n{rest}"
}

// The owner meets Ann on Mondays at 9:00.
pub fn weekly(rest: Str = "") -> Text {
  meeting("Weekly", berlin("0201T09"), "RRULE:FREQ=WEEKLY\n{rest}")
}

pub fn canceled(name: Str) -> Text { "UID:a\nRECURRENCE-ID{name}\nSTATUS:CANCELLED" }

pub const at_nine = "DTSTART:20270201T090000Z"
pub const dentist = "UID:b\nDTSTART:20270310T090000Z\nDURATION:PT1H\nSUMMARY:Dentist"

// A weekly meeting with details that the client may see, and others that they may not.
pub fn full_steering(rest: Str = "") -> Text {
  text = "SUMMARY:Steering\nLOCATION:Room 4\nDESCRIPTION:\n{ann_accepts}\nCATEGORIES:Big accounts"
  hour("a", "0201T09", "RRULE:FREQ=WEEKLY\n{text}\n{rest}")
}

// Central European time, as Outlook writes it.
pub const outlook = """
  TZID:Berlin\\, Rome
  BEGIN:STANDARD
  DTSTART:16010101T030000
  TZOFFSETFROM:+0200
  TZOFFSETTO:+0100
  RRULE:FREQ=YEARLY;INTERVAL=1;BYDAY=-1SU;BYMONTH=10
  END:STANDARD
  BEGIN:DAYLIGHT
  DTSTART:16010101T020000
  TZOFFSETFROM:+0100
  TZOFFSETTO:+0200
  RRULE:FREQ=YEARLY;INTERVAL=1;BYDAY=-1SU;BYMONTH=3
  END:DAYLIGHT
  """
