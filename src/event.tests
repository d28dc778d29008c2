import ./samples { event_of, stamp, titled, with_ann }

const at_nine = "DTSTART:20270201T090000Z"

test "an event with no end takes no time, or its whole day" {
  expect event_of(at_nine).timing.ending == :after(Length {})
  all_day = event_of("DTSTART;VALUE=DATE:20270201" + each("", "\nDTEND;VALUE=DATE:20270201"))
  expect all_day.timing.ending == :after(Length { days: 1 })
}

test "dates may be listed on one line or on several" {
  timing = event_of(
    "{at_nine}\nEXDATE:20270202,20270203\nEXDATE:20270204\nRDATE:20270205T090000Z/PT1M,20270206"
  ).timing
  expect timing.removed == [stamp("20270202"), stamp("20270203"), stamp("20270204")]
  expect timing.added.map(date => date.ending) == [:after(Length { seconds: 60 }), none]
}

test "an event may be canceled, or leave its time free" {
  expect event_of("{at_nine}\nSTATUS:Cancelled").timing.is_canceled
  expect event_of("{at_nine}\nSTATUS:TENTATIVE").timing.is_busy
  expect not event_of("{at_nine}\nTRANSP:TRANSPARENT").timing.is_busy
}

test "timing that can't be read is refused" {
  line = each(
    "DTEND:soon",
    "DURATION:-PT1H",
    "EXDATE:",
    "RDATE:20270205/",
    "EXRULE:FREQ=DAILY",
    "SEQUENCE:x",
    at_nine,
  )
  expect event_of("{at_nine}\n{line}") fails Problem { line: 4, .. }
}

test "the latest revision counts, wherever it stands" {
  (first, second) = (event_of(at_nine), event_of("DTSTART:20270202\nSEQUENCE:1"))
  expect latest([first, second]) == second
  expect latest([second, first]) == second
}

test "copies of one revision have to agree on the time, and any of them can hide it" {
  (open, hidden) =
    (event_of("{at_nine}\n{with_ann}"), event_of("{at_nine}\n{with_ann}\nCLASS:PRIVATE"))
  expect latest([open, hidden, open]) == hidden
  expect latest([open, event_of("DTSTART:20270202")]) fails Problem { .. }
}

// Lines that give a copy its DTSTAMP, and a number that's larger for a later one.
fn any_dtstamp() -> (Str, Int) {
  each(
    ("", 0),
    ("DTSTAMP:tomorrow", 0),
    ("DTSTAMP:20271301T000000Z", 0),
    ("DTSTAMP:19690101T000000Z", 1),
    ("DTSTAMP:20270101T000000Z", 2),
    ("DTSTAMP:20270101", 2),
    ("DTSTAMP:20260101T000000Z\nDTSTAMP:20270101T000001Z", 3),
  )
}

test "the text is that of the first copy with the latest DTSTAMP, unless any hides it" {
  stamps = [any_dtstamp(), any_dtstamp(), any_dtstamp()]
  copies = List.filled_by(
    3,
    n => event_of("{at_nine}\nSEQUENCE:1\n{stamps[n].0}\nSUMMARY:{n}\n{with_ann}"),
  )
  newest = stamps.find_where(one => stamps.all(other => other.1 <= one.1)) else panic("one is")
  superseded = event_of("{at_nine}\nDTSTAMP:20300101T000000Z\n{with_ann}")
  expect latest([superseded] + copies)?.details == titled("{newest}")
  expect latest(copies + [event_of("{at_nine}\nSEQUENCE:1")])?.details is none
  expect latest(copies + [event_of("DTSTART:20270202\nSEQUENCE:1")]) fails Problem { .. }
}
