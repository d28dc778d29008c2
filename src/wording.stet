// An event's text as a person reads it, with each property on one plain line.
import unicode
import ./content { Property }
import ./privacy { Details }

// `details` are the properties that aren't blank, other than the title.
pub data Wording { title: Text, details: List<Detail> }
pub data Detail { name: Text, text: Text }

pub fn Wording.new(shared: Details) -> Wording {
  title_at = shared.properties.find_where(property => property.name == "SUMMARY")
  var wording = Wording { title: title_of(""), details: [] }
  for index, property in shared.properties {
    if index == title_at {
      wording.title = title_of(property.value)
      continue
    }

    text = text_of(property)
    if not text.is_empty() { wording.details.push(Detail { name: property.name, text }) }
  }

  wording
}

// `summary` is the value of a SUMMARY, as it was written.
pub fn title_of(summary: Str) -> Text {
  title = tidied(unescaped(summary, value_escapes))
  if title.is_empty() { "(no title)" } else { title }
}

pub fn is_blank_title(summary: Str) -> Bool { tidied(unescaped(summary, value_escapes)).is_empty() }

fn text_of(property: Property) -> Text {
  value = unescaped(property.value, value_escapes)
  if property.name is not "ATTENDEE" | "ORGANIZER" { return tidied(value) }
  tidied("{parameter_text(property, "CN")} {parameter_text(property, "EMAIL")} {value}")
}

fn parameter_text(person: Property, name: Str) -> Text {
  person.parameters
    .filter(parameter => parameter.name == name)
    .map(parameter => unescaped(parameter.value.trim_chars("\""), parameter_escapes))
    .join(" ")
}

// Makes each run of white space or control characters one space, and trims the ends.
pub fn tidied(text: Str) -> Text {
  unicode
    .split_where(text, char => char.is_space() or unicode.category(char) is :control)
    .filter(word => not word.is_empty())
    .join(" ")
}

// Reads HTML's commonest entities, once, as their characters.
pub fn without_entities(text: Str) -> Text { tidied(unescaped(text, entities)) }

// Some characters, and the one that they stand for.
type Escape = (Text, Char)

const value_escapes: List<Escape> = [
  (`\n`, '\n'),
  (`\N`, '\n'),
  (`\,`, ','),
  (`\;`, ';'),
  (`\\`, '\\'),
]

// RFC 6868 has the carets. Some programs use a backslash too, but `\n` may be part of a login name.
const parameter_escapes: List<Escape> = [
  ("^n", '\n'),
  ("^'", '"'),
  ("^^", '^'),
  (`\,`, ','),
  (`\;`, ';'),
]

const entities: List<Escape> = [
  ("&amp;", '&'),
  ("&lt;", '<'),
  ("&gt;", '>'),
  ("&quot;", '"'),
  ("&apos;", '\''),
  ("&#39;", '\''),
  ("&nbsp;", '\u{a0}'),
]

const escape_marks = ascii_set(`\^&`)

fn unescaped(text: Str, escapes: [Escape]) -> Text {
  var plain = "", rest = text
  while rest.find_in(escape_marks) is some(at) {
    plain.add(rest[..at])
    if escapes.first_where(escape => rest[at..].starts_with(escape.0)) is some(escape) {
      plain.push_char(escape.1)
      rest = rest[at + escape.0.size..]
    } else {
      plain.add(rest[at..at + 1])
      rest = rest[at + 1..]
    }
  }

  plain + rest
}
