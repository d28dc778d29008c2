import ./runs { outline, shown_line, slice_export }
import ./samples { at_nine, event_of, export_of, meeting, titled, utc, with_ann }

test "the latest revision counts, wherever it stands" {
  (first, second) = (event_of(at_nine), event_of("DTSTART:20270202\nSEQUENCE:1"))
  expect latest_as_written([first, second]) == second
  expect latest_as_written([second, first]) == second
}

test "copies of one revision have to agree on the time, and any of them can hide it" {
  (open, hidden) =
    (event_of("{at_nine}\n{with_ann}"), event_of("{at_nine}\n{with_ann}\nCLASS:PRIVATE"))
  expect latest_as_written([open, hidden, open]) == hidden
  expect latest_as_written([open, event_of("DTSTART:20270202")]) fails Problem { .. }
}

// Lines that give a copy its DTSTAMP, and a number that's larger for a later one.
fn any_dtstamp() -> (Str, Int) {
  each(
    ("", 0),
    ("DTSTAMP:tomorrow", 0),
    ("DTSTAMP:20271301T000000Z", 0),
    ("DTSTAMP:19690101T000000Z", 1),
    ("DTSTAMP:20270101T000000Z", 2),
    ("DTSTAMP:20270101", 2),
    ("DTSTAMP:20260101T000000Z\nDTSTAMP:20270101T000001Z", 3),
  )
}

test "the text is that of the first copy with the latest DTSTAMP, unless any hides it" {
  stamps = [any_dtstamp(), any_dtstamp(), any_dtstamp()]
  copies = List.filled_by(
    3,
    n => event_of("{at_nine}\nSEQUENCE:1\n{stamps[n].0}\nSUMMARY:{n}\n{with_ann}"),
  )
  newest = stamps.find_where(one => stamps.all(other => other.1 <= one.1)) else panic("one is")
  superseded = event_of("{at_nine}\nDTSTAMP:20300101T000000Z\n{with_ann}")
  expect latest_as_written([superseded] + copies)?.details == titled("{newest}")
  expect latest_as_written(copies + [event_of("{at_nine}\nSEQUENCE:1")])?.details is none
  expect latest_as_written(copies + [event_of("DTSTART:20270202\nSEQUENCE:1")]) fails Problem { .. }
}

fn price_talk(description: Str, rest: Str) -> Text {
  meeting("Price talk\nDESCRIPTION:{description}", utc("0310T09"), rest)
}

test "a note that was deleted from the newest copy isn't shown" {
  copies = [
    price_talk("Our floor is 90", "DTSTAMP:20270101T000000Z"),
    price_talk("Agenda to follow", "DTSTAMP:20270201T000000Z"),
    price_talk("Our floor is 80", ""),
  ]
  expect outline(slice_export(copies.map(event => export_of([event])).join("")))
    == [shown_line("Price talk DESCRIPTION:Agenda to follow", "0310T09", "0310T10")]
}
