// Helpers for writing exports in tests.
import ./components { Component, Reader }
import ./privacy { Client, Details }

// Wraps lines in BEGIN and END.
pub fn block(name: Str, body: Str) -> Text { "BEGIN:{name}\n{body}\nEND:{name}\n" }

pub fn components_of(export: [u8]) -> List<Component> {
  var reader = Reader.new(), found = List<Component>()
  for line in export.split('\n') {
    if reader.add_line(line) is some(component) { found.push(component) }
  }

  reader.finish()
  found
}

// Reads one component. The body's first line is line 3.
pub fn component_of(name: Str, body: Str) -> Component {
  components_of(block("VCALENDAR", block(name, body)))[0]
}

pub const with_ann = "ATTENDEE:mailto:ann@client.example"

pub fn ann() -> Client {
  Client.read("ann@client.example") else panic("it's an address")
}

pub fn titled(title: Str) -> Details? {
  privacy.visible_details(component_of("VEVENT", "SUMMARY:{title}\n{with_ann}").properties, [ann()])
}
