import ./samples { component_of, only_ann, with_ann }

// The title and the details of a meeting with Ann, but for her own line.
fn lines(body: Str) -> List<Text> {
  event = component_of("VEVENT", "{body}\n{with_ann}")
  wording = Wording(privacy.visible_details(event.properties, only_ann()) else panic("Ann attends"))
  details = wording.details.map(detail => "{detail.name}: {detail.text}")
  expect details.last() == "ATTENDEE: mailto:ann@client.example"
  [wording.title] + details[..details.size - 1]
}

test "the title is the first SUMMARY, and the other properties keep their order" {
  expect lines("URL:x\nSUMMARY:Call\nCOMMENT:Mine\nSUMMARY;LANGUAGE=de:Anruf\nLOCATION:Room 4")
    == ["Call", "URL: x", "SUMMARY: Anruf", "LOCATION: Room 4"]
}

test "what's blank is no title, and no detail" {
  blank = each("", " ", `\n`, "\u{a0}\u{7}")
  expect lines("DESCRIPTION:{blank}\nATTENDEE;CN=\"\":{blank}") == ["(no title)"]
  expect lines("SUMMARY:{blank}\nSUMMARY:Second") == ["(no title)", "SUMMARY: Second"]
}

test title_of {
  `a\, b\; c\nd\Ne` => "a, b; c d e"
  `C:\\new\\\n`     => `C:\new\`
  `\é ^n \`         => `\é ^n \`
}

test tidied {
  "  Call\twith \u{7} Ann "          => "Call with Ann"
  "a\u{a0}b\u{2028}c\u{3000}\u{85}d" => "a b c d"
  "\u{1b}[2J\u{9b}a\u{7f}\u{0}b\r\n" => "[2J a b"
}

test "a person is their name, their address and their value" {
  expect lines(`ORGANIZER;EMAIL=bo@x;ROLE=CHAIR;CN="Lee; Bo":urn:7`)[1]
    == "ORGANIZER: Lee; Bo bo@x urn:7"
  expect lines(`ATTENDEE;CN=Lee\, ^'Bo^'^nCORP\nancy ^^n;CN=Bob:`)[1]
    == `ATTENDEE: Lee, "Bo" CORP\nancy ^n Bob`
  expect lines("LOCATION;CN=Bo:Room 4")[1] == "LOCATION: Room 4"
}

test "any title is one tidy line" (summary: Text) {
  title = title_of(summary)
  expect title.split(' ').all(word => not word.is_empty())
  expect title.chars.all(char => Int(char) >= 32 and not 127 <= Int(char) <= 160)
}
