import ./samples { block, component_of, components_of }

test "folded lines are joined, even in the middle of a character" {
  export = concat([
    "BEGIN:VCALENDAR\nBEGIN:VEVENT\nSUM\n\tMARY:caf",
    [0xc3, '\n', ' ', 0xa9],
    "\nEND:VEVENT\nEND:VCALENDAR",
  ])
  expect components_of(export)[0].properties
    == [Property { name: "SUMMARY", value: "café", line: 3 }]
}

test "an alarm's properties aren't the event's" {
  event = component_of("vevent", "UID:1\n" + block("VALARM", "ATTENDEE:mailto:ann@client.example"))
  expect event.name == "VEVENT"
  expect event.all("ATTENDEE").is_empty()
  expect event.parts[0].all("ATTENDEE").size == 1
}

test "calendars may follow one another" {
  expect components_of(block("VCALENDAR", block("VEVENT", "UID:1")).repeat(2)).size == 2
}

test "a property that's missing or repeated is reported" {
  event = component_of("VEVENT", "UID:1\nUID:2")
  expect event.one("UID") fails Problem { line: 4, message: "UID is given twice", .. }
  expect event.required("DTSTART") fails Problem {
    line: 2,
    message: "this VEVENT has no DTSTART",
    ..,
  }
}

fn complaint(export: [u8]) -> Text {
  _ = components_of(export) catch problem { return "{problem.line}: {problem.message}" }
  "none"
}

test "a broken export is refused at the line that's at fault" {
  start = "BEGIN:VCALENDAR\nBEGIN:VEVENT\n"
  expect complaint("") == "1: expected BEGIN:VCALENDAR"
  expect complaint(" indented") == "1: expected BEGIN:VCALENDAR"
  expect complaint("Subject,Start Date") == "1: expected BEGIN:VCALENDAR"
  expect complaint(start) == "2: the export ends before this VEVENT does"
  expect complaint("{start}END:VEVENT") == "1: the export ends before this VCALENDAR does"
  expect complaint("{start}END:VCALENDAR") == "3: expected END:VEVENT"
  expect complaint("{start}BEGIN:VEVENT") == "3: expected END:VEVENT"
  expect complaint("{start}CLASS PRIVATE") == "3: expected NAME:value"
  expect complaint(concat([start, "SUMMARY:", [0xe9]])) == "3: the text isn't UTF-8"
}

test "a byte-order mark is accepted just where a calendar is about to start" {
  lines = ("\n" + block("VCALENDAR", block("VEVENT", "CLASS:PRIVATE"))).repeat(3).split('\n').list()
  at = each(0..lines.size)
  marked = lines[..at].map(line => "{line}\n").join("") + "\u{feff}" + lines[at..].join("\n")
  if lines[at..].first_where(line => not line.is_empty()) == "BEGIN:VCALENDAR" {
    expect components_of(marked) == components_of(lines.join("\n"))
  } else {
    expect complaint(marked).starts_with("{at + 1}: expected")
  }
}
