// Slices whole exports for March 2027. The owner lives in Berlin, and meets Ann on Mondays at 9:00.
import time { Date }
import ./content { Problem }
import ./runs { outline, slice, slice_export }
import ./samples { berlin, block, export_of, for_good, utc, with_ann }

fn meeting(title: Str, start: Str, rest: Str = "") -> Text {
  "UID:a\nDTSTART{start}\nDURATION:PT1H\nSUMMARY:{title}\n{with_ann}\n{rest}"
}

fn weekly(rest: Str = "") -> Text {
  meeting("Weekly", berlin("0201T09"), "RRULE:FREQ=WEEKLY\n{rest}")
}

fn canceled(name: Str) -> Text { "UID:a\nRECURRENCE-ID{name}\nSTATUS:CANCELLED" }

// These three give lines of an outline.
fn busy(start: Str, end: Str) -> Text { "DTSTART{utc(start)} DTEND{utc(end)} SUMMARY:Busy" }

fn shown(title: Str, start: Str, end: Str) -> Text {
  "DTSTART{utc(start)} DTEND{utc(end)} SUMMARY:{title} {with_ann}"
}

fn mondays(count: Int, except: [Str] = []) -> Text {
  "DTSTART{berlin("0301T09")} DTEND{berlin("0301T10")} RRULE:FREQ=WEEKLY;COUNT={count};BYDAY=MO "
    + except.map(time => "EXDATE{berlin(time)} ").join("")
    + "SUMMARY:Weekly {with_ann}"
}

test "a private occurrence that's named by its midnight is hidden" {
  name = "RECURRENCE-ID{berlin("0315T00")}"
  hidden = meeting("Salary talk", berlin("0315T09"), "{name}\nCLASS:PRIVATE")
  expect outline(slice([weekly(), hidden])) == [mondays(5, ["0315T09"]), busy("0315T08", "0315T09")]
}

test "midnight cancels that day's occurrence, and another time replaces nothing" {
  extra = meeting("Extra", berlin("0308T11"), "RECURRENCE-ID{berlin("0308T11")}")
  expect outline(slice([weekly("EXDATE{berlin("0322T00")}"), canceled(utc("0314T23")), extra]))
    == [mondays(5, ["0315T09", "0322T09"]), shown("Extra", "0308T10", "0308T11")]
}

test "a date names the earliest of that day's added times" {
  added = weekly("RDATE{berlin("0317T16")},20270317T140000")
  hidden =
    meeting("Salary talk", berlin("0317T14"), "RECURRENCE-ID;VALUE=DATE:20270317\nCLASS:PRIVATE")
  expect outline(slice([added, hidden]))
    == [mondays(5), busy("0317T13", "0317T14"), shown("Weekly", "0317T15", "0317T16")]
}

// A series, and the hour of its occurrence on March 15 that the date means.
fn any_series_on_the_15th() -> (Text, Str) {
  period = "RDATE;VALUE=PERIOD{berlin("0315T14")}/PT2H"
  added = "RDATE{berlin("0315T16")}\n{period}"
  each(
    (weekly(), "09"),
    (weekly("RDATE{berlin("0315T07")}\n{added}"), "09"),
    (weekly("EXDATE{berlin("0315T09")}\n{added}"), "09"),
    (weekly(added).replace("WEEKLY", "WEEKLY;COUNT=7"), "09"),
    (weekly(added).replace("WEEKLY", "WEEKLY;COUNT=6"), "14"),
    (weekly(added).replace("WEEKLY", "WEEKLY;UNTIL=20270315T080000Z"), "09"),
    (weekly(added).replace("WEEKLY", "WEEKLY;UNTIL=20270315T075959Z"), "14"),
    (meeting("Early", berlin("0315T15"), "RRULE:FREQ=WEEKLY;BYDAY=TU\n{added}"), "15"),
    (meeting("Later", berlin("0322T09"), "RRULE:FREQ=WEEKLY\n{added}"), "14"),
    (meeting("Night", berlin("0302T00"), "RRULE:FREQ=WEEKLY\n{added}"), "14"),
    ("UID:a\nDTSTART:20270302\nRRULE:FREQ=WEEKLY\n{period}\n{with_ann}", "14"),
  )
}

// The ways to use an occurrence's name, some of them beside its exact start.
fn uses_of(name: Str, exact: Str, series: Text) -> List<List<Text>> {
  moved = meeting("Moved", berlin("0316T11"), "RECURRENCE-ID")
  lasting = "{moved};RANGE=THISANDFUTURE"
  [
    ["{series}\nEXDATE{name}"],
    [series, "{moved}{name}\nCLASS:PRIVATE"],
    [series, "{moved}{exact}", "{moved}{name}\nSEQUENCE:1\nCLASS:PRIVATE"],
    [series, "{lasting}{name}"],
    [series, canceled(name), canceled(exact)],
    ["{series}\nEXDATE{exact}", "{lasting}{exact}\nEXDATE{name}"],
  ]
}

test "a slice is the same whether an occurrence is named by its start, its date or midnight" {
  (series, hour) = any_series_on_the_15th()
  exact = berlin("0315T{hour}")
  name: Text = each(":20270315", ":20270315T000000", berlin("0315T00"), utc("0314T23"))
  expect uses_of(name, exact, series).map(events => slice(events))
    == uses_of(exact, exact, series).map(events => slice(events))
  expect slice([series, canceled(name)]) != slice([series.replace("EXDATE", "X-UNUSED")])
}

test "midnight names an occurrence that starts then, and the date names the usual one" {
  series = weekly("RDATE{berlin("0315T00")}")
  expect slice([series, canceled(berlin("0315T00"))]) == slice([weekly()])
  expect outline(slice([series, canceled(":20270315")]))
    == [mondays(5, ["0315T09"]), shown("Weekly", "0314T23", "0315T00")]
}

test "midnight on another clock, or on a day with no occurrence, replaces nothing" {
  name: Text = each(utc("0315T00"), berlin("0316T00"), ":20270316")
  expect slice([weekly("EXDATE{name}"), canceled(name)]) == slice([weekly()])
}

test "a lasting change that's named by midnight counts from that day's occurrence, if it has one" {
  (day, hour) = each(("0208", "02"), ("0209", "11"))
  name = "RECURRENCE-ID;RANGE=THISANDFUTURE{berlin("{day}T00")}"
  march = ["01", "08", "15", "22", "29"].map(date => "202703{date}").join(",")
  expect slice([weekly(), meeting("Weekly", berlin("{day}T02"), name)])
    == slice([meeting("Weekly", berlin("0301T{hour}"), "RDATE:{march}")])
}

test "an all-day occurrence may be named in an unknown zone, even beside an added period" {
  series = "UID:a\nDTSTART:20270226\nRRULE:FREQ=DAILY\nRDATE:20270403T090000/PT5H"
  expect slice(["{series}\nEXDATE;TZID=Office:20270315T000000"])
    == slice(["{series}\nEXDATE:20270315"])
}

test "a rule that's long over needn't be understood to read a midnight" {
  over = weekly("EXDATE{berlin("0208T00")}").replace("WEEKLY", "HOURLY;UNTIL=20270210")
  expect slice([over, canceled(berlin("0209T00"))]) == slice([])
}

fn revision(number: Int, title: Str, start: Str, rest: Str = "") -> Text {
  meeting(title, berlin(start), "SEQUENCE:{number}\nRECURRENCE-ID{berlin("0315T09")}\n{rest}")
}

test "revising a lasting change's first occurrence leaves the later ones moved and private" {
  change = for_good(revision(1, "Dispute", "0315T14", "CLASS:PRIVATE"))
  expect outline(slice([weekly(), change, revision(2, "Dispute, later", "0315T16")])) == [
    mondays(2),
    busy("0315T15", "0315T16"),
    busy("0322T13", "0322T14"),
    busy("0329T12", "0329T13"),
  ]
}

test "a lasting private label outlives every revision but a lasting one, even without its series" {
  series: List<Text> = each([], [weekly()])
  later = meeting("Later", berlin("0323T09"), "RECURRENCE-ID{berlin("0322T09")}")
  change = for_good(revision(1, "Dispute", "0315T14", "CLASS:PRIVATE"))
  revised = revision(2, "Revised", "0315T16")
  expect slice(series + [later, change, revised])
    == slice(series + [later, change, revised].map(event => event.replace(with_ann, "")))
  expect slice(series + [later, change, for_good(revised)])
    == slice(series + [later, for_good(revised)])
}

test "a lasting change that can't be followed is refused even if its first occurrence was revised" {
  series: List<Text> = each([], [weekly()])
  fault: Text = each("DTEND{berlin("0315T13")}", "RRULE:FREQ=DAILY")
  change = for_good(revision(1, "Dispute", "0315T14")).replace("DURATION:PT1H", fault)
  revised = revision(2, "Revised", "0315T16", each("", "STATUS:CANCELLED"))
  expect slice(series + [change, revised]) fails Problem { .. }
}

fn price_talk(description: Str, rest: Str) -> Text {
  meeting("Price talk\nDESCRIPTION:{description}", utc("0310T09"), rest)
}

test "a note that was deleted from the newest copy isn't shown" {
  copies = [
    price_talk("Our floor is 90", "DTSTAMP:20270101T000000Z"),
    price_talk("Agenda to follow", "DTSTAMP:20270201T000000Z"),
    price_talk("Our floor is 80", ""),
  ]
  expect outline(slice_export(copies.map(event => export_of([event])).join("")))
    == [shown("Price talk DESCRIPTION:Agenda to follow", "0310T09", "0310T10")]
}

const dentist = "UID:b\nDTSTART:20270310T090000Z\nDURATION:PT1H\nSUMMARY:Dentist"
const unknown = "Customized Time Zone"

fn unknown_nine(date: Str) -> Text { ";TZID={unknown}:{date}T090000" }

fn ended_in_2015() -> Text {
  meeting("Old", unknown_nine("20150302"), "RRULE:FREQ=WEEKLY;UNTIL=20150601T000000Z")
}

test "broken series that are years away don't stop the slice" {
  future = "UID:y\nDTSTART{unknown_nine("20290305")}\nDURATION:PT1H\nRRULE:FREQ=WEEKLY"
  backward = "UID:z\nDTSTART:20150302T090000Z\nDTEND:20150302T080000Z\nRRULE:FREQ=WEEKLY;COUNT=3"
  expect outline(slice([ended_in_2015(), future, backward, dentist]))
    == [busy("0310T09", "0310T10")]
}

test "a broken series is refused if an occurrence was moved into the window" {
  moved = meeting("Old", unknown_nine("20270316"), "RECURRENCE-ID{unknown_nine("20150309")}")
  expect slice([ended_in_2015(), moved, dentist]) fails Problem {
    message: `unknown time zone "Customized Time Zone"`,
    ..,
  }
}

// A series in the unknown zone that comes nearest to the window on this day, counted from March 1.
fn any_series_reaching(day: Int) -> List<Text> {
  number = Date { year: 2027, month: 3, day: 1 }.day_number() + day
  [weeks_before, date, days_after] = [-70, 0, 5].map(
    days => "{Date.from_day_number(number + days)}".replace("-", "")
  ) else panic("there are three")
  (past, early) = (ended_in_2015(), meeting("Old", unknown_nine(weeks_before)))
  var ways: List<List<Text>> = [
    ["{past}\nRDATE:{date}"],
    ["{past}\nRDATE;VALUE=PERIOD:{date}T090000Z/PT1H\nRDATE:20290101"],
    [past, meeting("Moved", unknown_nine(date), "RECURRENCE-ID:20150309")],
  ]
  if day < 31 {
    ways.append([
      ["{early}RRULE:FREQ=DAILY;COUNT=71"],
      ["{early}RRULE:FREQ=DAILY;UNTIL={date}T210000Z"],
      ["{early}RRULE:FREQ=DAILY;UNTIL={date}"],
      ["{early}RRULE:FREQ=WEEKLY;UNTIL={days_after}T235959Z"],
      ["{early}RRULE:FREQ=DAILY;COUNT=2".replace("PT1H", "P69DT1H")],
      ["{past}\nRDATE;VALUE=PERIOD{unknown_nine("20160101")}/{date}T100000"],
    ])
  }

  if day >= 0 {
    ways.push([meeting("New", unknown_nine(date), "RRULE:FREQ=WEEKLY")])
  }

  each(ways)
}

test "a series in an unknown zone is skipped just if it's over two days away, and loses no time" {
  day = each(-900, -4, -3, -2, -1, 0, 15, 30, 31, 32, 33, 34, 900)
  events = any_series_reaching(day) + [dentist]
  if -2 <= day <= 32 {
    expect slice(events) fails Problem { message: `unknown time zone "Customized Time Zone"`, .. }
  } else {
    zone = each("Pacific/Kiritimati", "Europe/Berlin", "Pacific/Pago_Pago")
    expect slice(events) == slice(events.map(event => event.replace(unknown, zone)))
  }
}

test "a series with an end before its start is skipped just if it's over two days away" {
  (time, is_far) = each(("0226T235959", true), ("0227T000000", false), ("0315T090000", false))
  start = "DTSTART;TZID=Europe/Berlin:2026{time}\nDTEND:{each("20260225", "19700101")}T000000Z"
  rest: Text =
    each("RRULE:FREQ=YEARLY;COUNT=2", "RRULE:FREQ=DAILY;UNTIL=2027{time}", "RDATE:2027{time}")
  if is_far {
    expect slice(["{start}\n{rest}"]) == slice([])
  } else {
    expect slice(["{start}\n{rest}"]) fails Problem {
      message: "this event ends before it starts",
      ..,
    }
  }
}

test "a broken series is refused if some zone would give it one more turn before its UNTIL" {
  series = meeting("Old", unknown_nine("20150302"), "RRULE:FREQ=WEEKLY;UNTIL=20270301T080000Z")
  expect slice([series]) fails Problem { .. }
}

test "only the latest revisions keep a broken series away, however they name their occurrence" {
  name: Text = each(unknown_nine("20150309"), ":20150309", ":20150309T000000")
  (near, far) = each(
    (meeting("Old", unknown_nine("20150302"), "RRULE:FREQ=WEEKLY"), ended_in_2015()),
    (meeting("Moved", utc("0316T09"), "RECURRENCE-ID{unknown_nine("20150309")}"), canceled(name)),
  )
  expect slice([ended_in_2015(), "{near}\nSEQUENCE:1", "{far}\nSEQUENCE:2"]) == slice([])
  expect slice([ended_in_2015(), "{near}\nSEQUENCE:2", "{far}\nSEQUENCE:1"]) fails Problem { .. }
}

test "a time in an unknown zone isn't taken for the same time in UTC" {
  moved = meeting("Moved", utc("0316T09"), "RECURRENCE-ID{unknown_nine("20150309")}")
  expect slice([ended_in_2015(), moved, canceled(":20150309T090000Z\nSEQUENCE:1")]) fails Problem {
    ..,
  }
}

test "a broken exception is skipped without its series too, even if it has a copy of the rule" {
  rest = "RECURRENCE-ID{unknown_nine("20150309")}\nRRULE:FREQ=WEEKLY"
  expect slice([meeting("Moved", unknown_nine("20150310"), rest)]) == slice([])
  expect slice([meeting("Moved", unknown_nine("20270310"), rest)]) fails Problem { .. }
}

test "the other refusals stay, however far away a broken series is" {
  past = ended_in_2015()
  moved = meeting("Moved", unknown_nine("20150310"), "RECURRENCE-ID:20150309")
  events: List<Text> = each(
    [past, for_good(moved)],
    [past, moved, moved.replace("PT1H", "PT2H")],
    [past, past.replace("PT1H", "PT2H")],
    [meeting("Old", unknown_nine("20150302"), "RRULE:FREQ=HOURLY;COUNT=3")],
    [meeting("Old", unknown_nine("20150601"), "RRULE:FREQ=YEARLY")],
  )
  expect slice(events) fails Problem { .. }
  expect slice([past.replace("WEEKLY", "HOURLY"), moved]) == slice([])

  unreadable = block("VTIMEZONE", "TZID:{unknown}\n" + block("STANDARD", "TZOFFSETFROM:east"))
  expect slice_export(block("VCALENDAR", unreadable) + export_of([past])) fails Problem { .. }
}

test "joined exports may each start with a byte-order mark" {
  // The first mark is dropped as the file is read.
  expect outline(slice_export("{export_of([dentist])}\u{feff}{export_of([weekly()])}"))
    == [mondays(5), busy("0310T09", "0310T10")]
}

test "a private series doesn't show which occurrence has another title, or a label" {
  private = weekly().replace(with_ann, "")
  own = meeting("Other", berlin("0315T09"), "RECURRENCE-ID{berlin("0315T09")}")
  expect slice([private, own.replace(with_ann, each("", "CLASS:PRIVATE"))]) == slice([private])
}
