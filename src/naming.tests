// Slices exports that name an occurrence by a date, by a midnight or on another clock.
import server/scenarios { CommandResult, run_command }
import ./runs { agenda, busy_line, march, mondays_line, outline, run, shown_line, slice, with_tool }
import ./samples { berlin, canceled, export_of, meeting, moved, utc, weekly, with_ann }

test "a private occurrence that's named by its midnight is hidden" {
  name = "RECURRENCE-ID{berlin("0315T00")}"
  hidden = meeting("Salary talk", berlin("0315T09"), "{name}\nCLASS:PRIVATE")
  expect outline(slice([weekly(), hidden]))
    == [mondays_line(5, ["0315T09"]), busy_line("0315T08", "0315T09")]
}

test "midnight cancels that day's occurrence, and another time replaces nothing" {
  extra = meeting("Extra", berlin("0308T11"), "RECURRENCE-ID{berlin("0308T11")}")
  expect outline(slice([weekly("EXDATE{berlin("0322T00")}"), canceled(utc("0314T23")), extra]))
    == [mondays_line(5, ["0315T09", "0322T09"]), shown_line("Extra", "0308T10", "0308T11")]
}

test "a date names the earliest of that day's added times" {
  added = weekly("RDATE{berlin("0317T16")},20270317T140000")
  hidden =
    meeting("Salary talk", berlin("0317T14"), "RECURRENCE-ID;VALUE=DATE:20270317\nCLASS:PRIVATE")
  expect outline(slice([added, hidden])) == [
    mondays_line(5),
    busy_line("0317T13", "0317T14"),
    shown_line("Weekly", "0317T15", "0317T16"),
  ]
}

// A series, and the hour of its occurrence on March 15 that the date means.
fn any_series_on_the_15th() -> (Text, Str) {
  period = "RDATE;VALUE=PERIOD{berlin("0315T14")}/PT2H"
  added = "RDATE{berlin("0315T16")}\n{period}"
  each(
    (weekly(), "09"),
    (weekly("RDATE{berlin("0315T07")}\n{added}"), "09"),
    (weekly("EXDATE{berlin("0315T09")}\n{added}"), "09"),
    (weekly(added).replace("WEEKLY", "WEEKLY;COUNT=7"), "09"),
    (weekly(added).replace("WEEKLY", "WEEKLY;COUNT=6"), "14"),
    (weekly(added).replace("WEEKLY", "WEEKLY;UNTIL=20270315T080000Z"), "09"),
    (weekly(added).replace("WEEKLY", "WEEKLY;UNTIL=20270315T075959Z"), "14"),
    (meeting("Early", berlin("0315T15"), "RRULE:FREQ=WEEKLY;BYDAY=TU\n{added}"), "15"),
    (meeting("Later", berlin("0322T09"), "RRULE:FREQ=WEEKLY\n{added}"), "14"),
    (meeting("Night", berlin("0302T00"), "RRULE:FREQ=WEEKLY\n{added}"), "14"),
    ("UID:a\nDTSTART:20270302\nRRULE:FREQ=WEEKLY\n{period}\n{with_ann}", "14"),
  )
}

// The ways to use an occurrence's name, some of them beside its exact start.
fn uses_of(name: Str, exact: Str, series: Text) -> List<List<Text>> {
  moved = meeting("Moved", berlin("0316T11"), "RECURRENCE-ID")
  lasting = "{moved};RANGE=THISANDFUTURE"
  [
    ["{series}\nEXDATE{name}"],
    [series, "{moved}{name}\nCLASS:PRIVATE"],
    [series, "{moved}{exact}", "{moved}{name}\nSEQUENCE:1\nCLASS:PRIVATE"],
    [series, "{lasting}{name}"],
    [series, canceled(name), canceled(exact)],
    ["{series}\nEXDATE{exact}", "{lasting}{exact}\nEXDATE{name}"],
  ]
}

test "a slice is the same whether an occurrence is named by its start, its date or midnight" {
  (series, hour) = any_series_on_the_15th()
  exact = berlin("0315T{hour}")
  name: Text = each(":20270315", ":20270315T000000", berlin("0315T00"), utc("0314T23"))
  expect uses_of(name, exact, series).map(events => slice(events))
    == uses_of(exact, exact, series).map(events => slice(events))
  expect slice([series, canceled(name)]) != slice([series.replace("EXDATE", "X-UNUSED")])
}

test "midnight names an occurrence that starts then, and the date names the usual one" {
  series = weekly("RDATE{berlin("0315T00")}")
  expect slice([series, canceled(berlin("0315T00"))]) == slice([weekly()])
  expect outline(slice([series, canceled(":20270315")]))
    == [mondays_line(5, ["0315T09"]), shown_line("Weekly", "0314T23", "0315T00")]
}

test "midnight on another clock, or on a day with no occurrence, replaces nothing" {
  name: Text = each(utc("0315T00"), berlin("0316T00"), ":20270316")
  expect slice([weekly("EXDATE{name}"), canceled(name)]) == slice([weekly()])
}

test "a lasting change that's named by midnight counts from that day's occurrence, if it has one" {
  (day, hour) = each(("0208", "02"), ("0209", "11"))
  name = "RECURRENCE-ID;RANGE=THISANDFUTURE{berlin("{day}T00")}"
  dates = ["01", "08", "15", "22", "29"].map(date => "202703{date}").join(",")
  expect slice([weekly(), meeting("Weekly", berlin("{day}T02"), name)])
    == slice([meeting("Weekly", berlin("0301T{hour}"), "RDATE:{dates}")])
}

test "an all-day occurrence may be named in an unknown zone, even beside an added period" {
  series = "UID:a\nDTSTART:20270226\nRRULE:FREQ=DAILY\nRDATE:20270403T090000/PT5H"
  expect slice(["{series}\nEXDATE;TZID=Office:20270315T000000"])
    == slice(["{series}\nEXDATE:20270315"])
}

test "a rule that's long over needn't be understood to read a midnight" {
  over = weekly("EXDATE{berlin("0208T00")}").replace("WEEKLY", "HOURLY;UNTIL=20270210")
  expect slice([over, canceled(berlin("0209T00"))]) == slice([])
}

const private_day: [u8] = embed "golden/private_day.ics"

fn workshop(day: Str, rest: Str) -> Text {
  "UID:a\nDTSTART;VALUE=DATE:2027{day}\nSUMMARY:Workshop\n{with_ann}\n{rest}"
}

test "the owner's midnight names its own day, in whatever zone it's given" with scenarios {
  events = [
    workshop("0301", "RRULE:FREQ=DAILY;COUNT=5\nEXDATE;TZID=Europe/London:20270303T230000"),
    workshop("0302", "RECURRENCE-ID;TZID=UTC:20270301T230000\nCLASS:PRIVATE"),
  ]
  with_tool(() => {
    expect run("", events) == CommandResult { stdout: private_day.utf8_lossy() }
  })
}

test "00:00 names its written date, and any other time the owner's day" with scenarios {
  dates = "EXDATE;TZID=Pacific/Auckland:20270304T000000\nRDATE:20270309T220000Z"
  events = [
    workshop("0301", "RRULE:FREQ=DAILY;COUNT=4\n{dates}"),
    workshop("0306", "RECURRENCE-ID:20270301T220000Z"),
  ]
  expected = """
    2027-03-01 to 2027-03-01 shown: Workshop
      ATTENDEE: mailto:ann@client.example
    2027-03-03 to 2027-03-03 shown: Workshop
      as on 2027-03-01
    2027-03-06 to 2027-03-06 shown: Workshop (moved from 2027-03-02)
      ATTENDEE: mailto:ann@client.example
    2027-03-10 to 2027-03-10 shown: Workshop
      as on 2027-03-01
    4 shown, 0 busy
    """
  with_tool(() => {
    expect run("--mark-moves --preview", events, home: "Australia/Sydney") == agenda(expected)
  })
}

test "00:00 names its date even a whole day from the owner, and beside a period" with scenarios {
  series = workshop("0301", "RRULE:FREQ=DAILY\n" + each("", "RDATE:20270320T090000/PT1H"))
  with_tool(() => {
    expect run("", ["{series}\nEXDATE;TZID=Etc/GMT-14:20270304T000000"], home: "Pacific/Honolulu")
      == run("", ["{series}\nEXDATE:20270304"], home: "Pacific/Honolulu")
  })
}

test "a time names an added period that starts then, and not its whole day" with scenarios {
  series = workshop("0301", "RRULE:FREQ=DAILY")
  start = each("20270304T000000Z", "20270304T233000Z")
  with_tool(() => {
    expect run("", ["{series}\nRDATE:{start}/PT1H\nEXDATE:{start}"]) == run("", [series])
  })
}

test "in an unknown zone, any time names its written date" with scenarios {
  series = workshop("0301", each("RDATE", "RRULE:FREQ=DAILY\nEXDATE"))
  with_tool(() => {
    expect run("", ["{series};TZID=Office:20270304T233000"]) == run("", ["{series}:20270304"])
  })
}

test "a broken all-day series is judged by those written dates too" with scenarios {
  series = workshop("0101", "DTEND;TZID=Office:20270101T000001\nRDATE;TZID=Office:20270403T233000")
  moved = workshop("0310", "RECURRENCE-ID;TZID=Office:20270101T233000")
  canceled = "UID:a\nSEQUENCE:1\nRECURRENCE-ID;TZID=Office:20270102T090000\nSTATUS:CANCELLED"
  with_tool(() => {
    expect run("", [series]).exit_code == 1
    expect run("", [workshop("0101", "RRULE:FREQ=DAILY;COUNT=2"), moved, canceled]).exit_code == 1
  })
}

const private_meeting: [u8] = embed "golden/private_meeting.ics"

fn four_weeks(start: Str, rest: Str) -> Text {
  "UID:a\nDTSTART{start}\nRRULE:FREQ=WEEKLY;COUNT=4\nSUMMARY:Steering\n{with_ann}\n{rest}"
}

test "a time with no zone may name an occurrence on the owner's clock" with scenarios {
  events: List<Text> = [
    four_weeks(":20270301T080000Z", "DURATION:PT1H\nEXDATE:20270315T090000"),
    "UID:a\nRECURRENCE-ID:20270308T090000\nDTSTART:20270308T090000\nDURATION:PT1H\nCLASS:PRIVATE",
  ]
  with_tool(() => {
    expect run("", events) == CommandResult { stdout: private_meeting.utf8_lossy() }
  })
}

test "the series' clock comes first, and is the only one for an added time" with scenarios {
  dates = """
    RDATE:20270303T090000,20270308T090000
    EXDATE:20270308T090000,20270315T090000,20270322T110000
    """
  expected = """
    2027-03-01T09:00 to 09:30 shown: Steering
      ATTENDEE: mailto:ann@client.example
    2027-03-03T10:00 to 10:30 shown: Steering
      as on 2027-03-01T09:00
    2027-03-08T09:00 to 09:30 shown: Steering
      as on 2027-03-01T09:00
    2027-03-22T09:00 to 09:30 shown: Steering
      as on 2027-03-01T09:00
    4 shown, 0 busy
    """
  with_tool(() => {
    expect run("--preview", [four_weeks(":20270301T080000Z", "DURATION:PT30M\n{dates}")])
      == agenda(expected)
  })
}

test "a midnight with no zone is the owner's only if the series' day has no occurrence"
    with scenarios {
  (frequency, meant) = each(("WEEKLY", "20270308T230000Z"), ("DAILY", "20270309T230000Z"))
  series = four_weeks(":20270308T230000Z", "EXDATE").replace("WEEKLY", frequency)
  with_tool(() => {
    expect run("", ["{series}:20270309T000000"]) == run("", ["{series}:{meant}"])
  })
}

test "in an hour that the owner's clocks repeat, a time with no zone names the first start"
    with scenarios {
  (added, meant) = each(("", "013000Z"), ("RDATE:20271031T003000Z\n", "003000Z"))
  series = export_of([four_weeks(":20271024T013000Z", "{added}EXDATE:20271031T#")])
  october = march.replace("-03-", "-10-")
  with_tool(() => {
    expect run_command(october, input: series.replace("#", "023000"))
      == run_command(october, input: series.replace("#", meant))
  })
}

test "a series in an unknown zone isn't skipped on a guess at the owner's clock" with scenarios {
  events: List<Text> = [
    four_weeks(";TZID=Office:20270104T080000", ""),
    "UID:a\nRECURRENCE-ID:20270111T090000\nDTSTART:20270310T090000\nDURATION:PT1H",
    "UID:a\nSEQUENCE:1\nRECURRENCE-ID;TZID=Office:20270111T{each("08", "09")}0000\nSTATUS:CANCELLED",
  ]
  with_tool(() => { expect run("", events).exit_code == 1 })
}

test "a private exception may name an added date by its start" with scenarios {
  added = "RDATE{berlin("0310T09")}\nRDATE;VALUE=PERIOD{berlin("0308T09")}/PT3H"
  events = [
    meeting("Steering", berlin("0301T09"), "RRULE:FREQ=WEEKLY;COUNT=2\n{added}"),
    moved("a", "0310T09", "0310T09", "CLASS:PRIVATE\nSUMMARY:Pay"),
  ]
  expected = """
    2027-03-01T09:00 to 10:00 shown: Steering
      ATTENDEE: mailto:ann@client.example
    2027-03-08T09:00 to 12:00 shown: Steering
      as on 2027-03-01T09:00
    2027-03-10T09:00 to 10:00 busy (private): Pay
    2 shown, 1 busy
    """
  with_tool(() => { expect run("--preview", events) == agenda(expected) })
}
