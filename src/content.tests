test "a quoted parameter may hold colons and semicolons" {
  property = Property.parse(`attendee;cn="Lee; Ann: PhD";ROLE=CHAIR:mailto:ann@x.example`)
    else panic("valid")
  expect property.name == "ATTENDEE"
  expect property.parameter("CN") == "Lee; Ann: PhD"
  expect property.parameter("ROLE") == "CHAIR"
  expect property.parameter("RSVP") is none
  expect property.value == "mailto:ann@x.example"
}

test "what isn't a content line is refused" {
  expect Property.parse(each("", "CLASS", ":x", "CLASS;PRIVATE", `A;B="c:d`, "CLASS :x", "é:x"))
    is none
}

test "a control character can't start a line of its own" {
  expect Property { name: "SUMMARY", value: "a\rURL:b" }.written() == "SUMMARY:a URL:b\r\n"
}

test "long lines are folded between characters, and lose nothing" {
  value = each("a", "é", "😀").repeat(each(0, 17, 67, 68, 200))
  written = Property { name: "SUMMARY", value }.written()
  expect written.lines().all(line => line.size <= 75)
  expect written.replace("\r\n ", "") == "SUMMARY:{value}\r\n"
}

test "any text is read or refused" (text: Text) { _ = Property.parse("A;B={text}") }
