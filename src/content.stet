// Content lines, the `NAME;PARAMETER=x:value` lines that an iCalendar file is made of (RFC 5545,
// section 3.1).

// Why an export can't be sliced, and the line of it that's at fault.
pub data Problem {
  line: Int,
  message: Text,
  matters_only_nearby: Bool = false,  // Its series is skipped if that's far from the window.
}

// The name is in capitals. The value is as it was written, with any quotes.
pub data Parameter { name: Text, value: Text }

// Puts the value in quotes if it needs them.
pub fn Parameter.quoting(name: Str, value: Str) -> Parameter {
  needs_quotes = value.bytes.any(byte => byte is ';' | ':' | ',')
  Parameter { name, value: if needs_quotes { "\"{value}\"" } else { value } }
}

// The name is in capitals. The value is as it was written, with any escapes. `line` is 0 for a
// property that wasn't read from the export.
pub data Property { name: Text, value: Text, parameters: List<Parameter> = [], line: Int = 0 }

const max_line_bytes = 75  // RFC 5545 folds longer lines.
const name_bytes = ascii_set_where(c => c is 'a'..='z' | 'A'..='Z' | '0'..='9' | '-' | '_')

// Reads a line that has been unfolded.
pub fn Property.parse(text: Str, line: Int = 0) -> Property? {
  var at = text.skip(0, name_bytes)
  if at == 0 { return none }
  name = text[..at].upper_ascii()

  var parameters = List<Parameter>()
  while text.get(at) == ';' {
    equals = text.skip(at + 1, name_bytes)
    if text.get(equals) != '=' { return none }
    end = try parameter_end(text, equals + 1)
    parameters.push(Parameter {
      name: text[at + 1..equals].upper_ascii(),
      value: text[equals + 1..end],
    })

    at = end
  }

  if text.get(at) != ':' { return none }
  Property { name, value: text[at + 1..], parameters, line }
}

// Finds the next semicolon or colon that isn't between quotes.
fn parameter_end(text: [u8], from: Size) -> Size? {
  var is_quoted = false
  for at in from..text.size {
    if text[at] == '"' { is_quoted = not is_quoted }
    if not is_quoted and text[at] is ';' | ':' { return at }
  }

  none
}

// Returns a parameter's value, without its quotes.
pub fn Property.parameter(self, name: Str) -> Str? {
  found = try @parameters.first_where(parameter => parameter.name == name)
  found.value.trim_chars("\"")
}

// Whether the value is this keyword, which may be written in any case.
pub fn Property.says(self, keyword: Str) -> Bool { @value.trim().equals_no_case_ascii(keyword) }

pub fn Property.problem(self, complaint: Str) -> Problem {
  Problem { line: @line, message: "{@name} {complaint}" }
}

// Returns the folded line with its ending. A control character becomes a space, since some readers
// would take it for the start of another line.
pub fn Property.written(self) -> Text {
  parameters = @parameters.map(parameter => ";{parameter.name}={parameter.value}").join("")
  unfolded = "{@name}{parameters}:{@value}"
  var folded = "", width = 0
  for char in unfolded.chars {
    if width + char.utf8_size() > max_line_bytes {
      folded.add("\r\n ")
      width = 1
    }

    folded.push_char(if is_control(char) { ' ' } else { char })
    width += char.utf8_size()
  }

  folded + "\r\n"
}

fn is_control(char: Char) -> Bool { (Int(char) < 32 and char != '\t') or Int(char) == 127 }
