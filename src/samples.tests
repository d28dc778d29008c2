// Helpers for writing exports in tests.
import ./components { Component, Reader }

// Wraps lines in BEGIN and END.
pub fn block(name: Str, body: Str) -> Text { "BEGIN:{name}\n{body}\nEND:{name}\n" }

pub fn components_of(export: [u8]) -> List<Component> {
  var reader = Reader.new(), found = List<Component>()
  for line in export.split('\n') {
    if reader.add_line(line) is some(component) { found.push(component) }
  }

  reader.finish()
  found
}

// Reads one component. The body's first line is line 3.
pub fn component_of(name: Str, body: Str) -> Component {
  components_of(block("VCALENDAR", block(name, body)))[0]
}
