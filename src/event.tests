import ./content { Problem }
import ./samples { at_nine, event_of, stamp }

test "an event with no end takes no time, or its whole day" {
  expect event_of(at_nine).timing.ending == :after(Length {})
  all_day = event_of("DTSTART;VALUE=DATE:20270201" + each("", "\nDTEND;VALUE=DATE:20270201"))
  expect all_day.timing.ending == :after(Length { days: 1 })
}

test "dates may be listed on one line or on several" {
  timing = event_of(
    "{at_nine}\nEXDATE:20270202,20270203\nEXDATE:20270204\nRDATE:20270205T090000Z/PT1M,20270206"
  ).timing
  expect timing.removed == [stamp("20270202"), stamp("20270203"), stamp("20270204")]
  expect timing.added.map(date => date.ending) == [:after(Length { seconds: 60 }), none]
}

test "an event may be canceled, or leave its time free" {
  expect event_of("{at_nine}\nSTATUS:Cancelled").timing.is_canceled
  expect event_of("{at_nine}\nSTATUS:TENTATIVE").timing.is_busy
  expect not event_of("{at_nine}\nTRANSP:TRANSPARENT").timing.is_busy
}

test "timing that can't be read is refused" {
  line = each(
    "DTEND:soon",
    "DURATION:-PT1H",
    "EXDATE:",
    "RDATE:20270205/",
    "EXRULE:FREQ=DAILY",
    "SEQUENCE:x",
    at_nine,
  )
  expect event_of("{at_nine}\n{line}") fails Problem { line: 4, .. }
}
