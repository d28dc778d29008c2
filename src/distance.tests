// Slices exports with a series whose zone is unknown, or that ends before it starts.
import time { Date }
import ./content { Problem }
import ./runs { busy_line, outline, slice, slice_export }
import ./samples { block, canceled, dentist, export_of, for_good, meeting, utc }

const unknown = "Customized Time Zone"

fn unknown_nine(date: Str) -> Text { ";TZID={unknown}:{date}T090000" }

fn ended_in_2015() -> Text {
  meeting("Old", unknown_nine("20150302"), "RRULE:FREQ=WEEKLY;UNTIL=20150601T000000Z")
}

test "broken series that are years away don't stop the slice" {
  future = "UID:y\nDTSTART{unknown_nine("20290305")}\nDURATION:PT1H\nRRULE:FREQ=WEEKLY"
  backward = "UID:z\nDTSTART:20150302T090000Z\nDTEND:20150302T080000Z\nRRULE:FREQ=WEEKLY;COUNT=3"
  expect outline(slice([ended_in_2015(), future, backward, dentist]))
    == [busy_line("0310T09", "0310T10")]
}

test "a broken series is refused if an occurrence was moved into the window" {
  moved = meeting("Old", unknown_nine("20270316"), "RECURRENCE-ID{unknown_nine("20150309")}")
  expect slice([ended_in_2015(), moved, dentist]) fails Problem {
    message: `unknown time zone "Customized Time Zone"`,
    ..,
  }
}

// A series in the unknown zone that comes nearest to the window on this day, counted from March 1.
fn any_series_reaching(day: Int) -> List<Text> {
  number = Date { year: 2027, month: 3, day: 1 }.day_number() + day
  [weeks_before, date, days_after] = [-70, 0, 5].map(
    days => "{Date.from_day_number(number + days)}".replace("-", "")
  ) else panic("there are three")
  (past, early) = (ended_in_2015(), meeting("Old", unknown_nine(weeks_before)))
  var ways: List<List<Text>> = [
    ["{past}\nRDATE:{date}"],
    ["{past}\nRDATE;VALUE=PERIOD:{date}T090000Z/PT1H\nRDATE:20290101"],
    [past, meeting("Moved", unknown_nine(date), "RECURRENCE-ID:20150309")],
  ]
  if day < 31 {
    ways.append([
      ["{early}RRULE:FREQ=DAILY;COUNT=71"],
      ["{early}RRULE:FREQ=DAILY;UNTIL={date}T210000Z"],
      ["{early}RRULE:FREQ=DAILY;UNTIL={date}"],
      ["{early}RRULE:FREQ=WEEKLY;UNTIL={days_after}T235959Z"],
      ["{early}RRULE:FREQ=DAILY;COUNT=2".replace("PT1H", "P69DT1H")],
      ["{past}\nRDATE;VALUE=PERIOD{unknown_nine("20160101")}/{date}T100000"],
    ])
  }

  if day >= 0 {
    ways.push([meeting("New", unknown_nine(date), "RRULE:FREQ=WEEKLY")])
  }

  each(ways)
}

test "a series in an unknown zone is skipped just if it's over two days away, and loses no time" {
  day = each(-900, -4, -3, -2, -1, 0, 15, 30, 31, 32, 33, 34, 900)
  events = any_series_reaching(day) + [dentist]
  if -2 <= day <= 32 {
    expect slice(events) fails Problem { message: `unknown time zone "Customized Time Zone"`, .. }
  } else {
    zone = each("Pacific/Kiritimati", "Europe/Berlin", "Pacific/Pago_Pago")
    expect slice(events) == slice(events.map(event => event.replace(unknown, zone)))
  }
}

test "a series with an end before its start is skipped just if it's over two days away" {
  (time, is_far) = each(("0226T235959", true), ("0227T000000", false), ("0315T090000", false))
  start = "DTSTART;TZID=Europe/Berlin:2026{time}\nDTEND:{each("20260225", "19700101")}T000000Z"
  rest: Text =
    each("RRULE:FREQ=YEARLY;COUNT=2", "RRULE:FREQ=DAILY;UNTIL=2027{time}", "RDATE:2027{time}")
  if is_far {
    expect slice(["{start}\n{rest}"]) == slice([])
  } else {
    expect slice(["{start}\n{rest}"]) fails Problem {
      message: "this event ends before it starts",
      ..,
    }
  }
}

test "a broken series is refused if some zone would give it one more turn before its UNTIL" {
  series = meeting("Old", unknown_nine("20150302"), "RRULE:FREQ=WEEKLY;UNTIL=20270301T080000Z")
  expect slice([series]) fails Problem { .. }
}

test "only the latest revisions keep a broken series away, however they name their occurrence" {
  name: Text = each(unknown_nine("20150309"), ":20150309", ":20150309T000000")
  (near, far) = each(
    (meeting("Old", unknown_nine("20150302"), "RRULE:FREQ=WEEKLY"), ended_in_2015()),
    (meeting("Moved", utc("0316T09"), "RECURRENCE-ID{unknown_nine("20150309")}"), canceled(name)),
  )
  expect slice([ended_in_2015(), "{near}\nSEQUENCE:1", "{far}\nSEQUENCE:2"]) == slice([])
  expect slice([ended_in_2015(), "{near}\nSEQUENCE:2", "{far}\nSEQUENCE:1"]) fails Problem { .. }
}

test "a time in an unknown zone isn't taken for the same time in UTC" {
  moved = meeting("Moved", utc("0316T09"), "RECURRENCE-ID{unknown_nine("20150309")}")
  expect slice([ended_in_2015(), moved, canceled(":20150309T090000Z\nSEQUENCE:1")]) fails Problem {
    ..,
  }
}

test "a broken exception is skipped without its series too, even if it has a copy of the rule" {
  rest = "RECURRENCE-ID{unknown_nine("20150309")}\nRRULE:FREQ=WEEKLY"
  expect slice([meeting("Moved", unknown_nine("20150310"), rest)]) == slice([])
  expect slice([meeting("Moved", unknown_nine("20270310"), rest)]) fails Problem { .. }
}

test "the other refusals stay, however far away a broken series is" {
  past = ended_in_2015()
  moved = meeting("Moved", unknown_nine("20150310"), "RECURRENCE-ID:20150309")
  events: List<Text> = each(
    [past, for_good(moved)],
    [past, moved, moved.replace("PT1H", "PT2H")],
    [past, past.replace("PT1H", "PT2H")],
    [meeting("Old", unknown_nine("20150302"), "RRULE:FREQ=HOURLY;COUNT=3")],
    [meeting("Old", unknown_nine("20150601"), "RRULE:FREQ=YEARLY")],
  )
  expect slice(events) fails Problem { .. }
  expect slice([past.replace("WEEKLY", "HOURLY"), moved]) == slice([])

  unreadable = block("VTIMEZONE", "TZID:{unknown}\n" + block("STANDARD", "TZOFFSETFROM:east"))
  expect slice_export(block("VCALENDAR", unreadable) + export_of([past])) fails Problem { .. }
}
