// Puts an export's lines together into its components, such as events and time zones, and hands
// them over one at a time.
import ./content { Problem, Property }
import ./privacy { has_private_label }

// One of the calendars that an export joins. They're numbered from 1.
pub data CalendarId { number: Int = 0 }

// `parts` are the components directly inside this one, such as an event's alarms. One that wasn't
// read from the export has 0 for its line and its calendar.
pub data Component {
  name: Text,
  line: Int = 0,
  calendar: CalendarId = CalendarId {},
  properties: List<Property> = [],
  parts: List<Component> = [],
}

pub fn Component.all(self, name: Str) -> List<Property> {
  @properties.filter(property => property.name == name)
}

// Finds a property that may only be given once.
pub fn Component.one(self, name: Str) -> Property? {
  claim if succeeds {
    every property: Property {
      (result == property) == (@properties.has(property) and property.name == name)
    }
  }

  var found = @all(name)
  if found.size > 1 { fail found[1].problem("is given twice") }
  found.pop()
}

pub fn Component.required(self, name: Str) -> Property {
  @one(name) else fail Problem { line: @line, message: "this {@name} has no {name}" }
}

pub fn Component.written(self) -> Text {
  properties = @properties.map(property => property.written()).join("")
  parts = @parts.map(part => part.written()).join("")
  "BEGIN:{@name}\r\n{properties}{parts}END:{@name}\r\n"
}

const byte_order_mark = "\u{feff}"

pub type Reader {
  lines_read: Int = 0,
  unfolded: List<u8> = [],  // Bytes, because a fold may come in the middle of a character.
  unfolded_from: Int = 1,   // The number of the line on which `unfolded` began.
  open: List<Component> = [],
  calendar_due_at: Int? = 1,  // A calendar has to follow the input's start, and a byte-order mark.
  calendar: CalendarId = CalendarId {},  // The latest to begin.
  calendar_label: Property? = none,  // A private label on the open calendar.
  calendar_has_events: Bool = false,
}

pub fn Reader.new() -> Reader { Reader {} }

// Takes the next line, and returns a component of the calendar if one is now complete.
pub fn Reader.add_line(edit self, line: [u8]) -> Component? {
  @lines_read += 1
  if line.is_empty() { return none }
  if line[0] is ' ' | '\t' {
    @unfolded.extend(line[1..])
    return none
  }

  completed = @use_unfolded()
  @unfolded = copy line
  @unfolded_from = @lines_read
  completed
}

// Fails unless the input was whole, since what's missing might have been private or busy.
pub fn Reader.finish(edit self) {
  _ = @use_unfolded()  // If this completes an event, its calendar is still open.
  if @open.last() is some(unclosed) {
    fail Problem {
      line: unclosed.line,
      message: "the export ends before this {unclosed.name} does",
    }
  }

  if @calendar_due_at is some(line) { fail not_a_calendar(line) }
}

fn not_a_calendar(line: Int) -> Problem { Problem { line, message: "expected BEGIN:VCALENDAR" } }

fn Reader.use_unfolded(edit self) -> Component? {
  line = @unfolded_from
  if @open.is_empty() and @unfolded.starts_with(byte_order_mark) {
    @unfolded.remove_range(0, byte_order_mark.size)
    @calendar_due_at = line
  }

  if @unfolded.trim().is_empty() { return none }
  if @open.is_empty() and not @unfolded.trim().equals_no_case_ascii("BEGIN:VCALENDAR") {
    fail not_a_calendar(line)
  }

  text = @unfolded.utf8() else fail Problem { line, message: "the text isn't UTF-8" }
  property = Property.parse(text, line) else fail Problem { line, message: "expected NAME:value" }
  match property.name {
    "BEGIN" => @begin(property.value.trim().upper_ascii(), line)
    "END" => return @end(property.value.trim().upper_ascii(), line)
    else => @add_property(property)
  }

  none
}

fn Reader.add_property(edit self, take property: Property) {
  // Apple's servers label the calendar that an event is in, and not the event.
  if @open.size == 1 and has_private_label([property]) {
    if @calendar_has_events {
      fail property.problem("has to come before the calendar's events")
    }

    @calendar_label = property
  }

  @open[@open.size - 1].properties.push(property)
}

fn Reader.begin(edit self, name: Str, line: Int) {
  if name == "VEVENT" and @open.size > 1 {
    fail Problem { line, message: "expected END:{@open[@open.size - 1].name}" }
  }

  if @open.is_empty() {
    @calendar.number += 1
    @calendar_label = none
    @calendar_has_events = false
  }

  var component = Component { name, line, calendar: @calendar }
  if name == "VEVENT" {
    if @calendar_label is some(label) { component.properties.push(label) }
    @calendar_has_events = true
  }

  @open.push(component)
  @calendar_due_at = none
}

fn Reader.end(edit self, name: Str, line: Int) -> Component? {
  closed = @open.pop() else panic("only BEGIN is accepted outside a calendar")
  if closed.name != name { fail Problem { line, message: "expected END:{closed.name}" } }
  if @open.size == 1 { return closed }
  if @open.size == 2 { @open[1].parts.push(closed) }  // Nothing that's nested deeper is needed.
  none
}
