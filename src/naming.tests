// Runs the command on exports that name an occurrence on another clock than its series'.
import server/scenarios { CommandResult, run_command }
import ./runs { agenda, march, run, with_tool }
import ./samples { export_of, with_ann }

const private_day: [u8] = embed "golden/private_day.ics"

fn workshop(day: Str, rest: Str) -> Text {
  "UID:a\nDTSTART;VALUE=DATE:2027{day}\nSUMMARY:Workshop\n{with_ann}\n{rest}"
}

test "the owner's midnight names its own day, in whatever zone it's given" with scenarios {
  events = [
    workshop("0301", "RRULE:FREQ=DAILY;COUNT=5\nEXDATE;TZID=Europe/London:20270303T230000"),
    workshop("0302", "RECURRENCE-ID;TZID=UTC:20270301T230000\nCLASS:PRIVATE"),
  ]
  with_tool(() => {
    expect run("", events) == CommandResult { stdout: private_day.utf8_lossy() }
  })
}

test "00:00 names its written date, and any other time the owner's day" with scenarios {
  dates = "EXDATE;TZID=Pacific/Auckland:20270304T000000\nRDATE:20270309T220000Z"
  events = [
    workshop("0301", "RRULE:FREQ=DAILY;COUNT=4\n{dates}"),
    workshop("0306", "RECURRENCE-ID:20270301T220000Z"),
  ]
  expected = """
    2027-03-01 to 2027-03-01 shown: Workshop
      ATTENDEE: mailto:ann@client.example
    2027-03-03 to 2027-03-03 shown: Workshop
      as on 2027-03-01
    2027-03-06 to 2027-03-06 shown: Workshop (moved from 2027-03-02)
      ATTENDEE: mailto:ann@client.example
    2027-03-10 to 2027-03-10 shown: Workshop
      as on 2027-03-01
    4 shown, 0 busy
    """
  with_tool(() => {
    expect run("--mark-moves --preview", events, home: "Australia/Sydney") == agenda(expected)
  })
}

test "00:00 names its date even a whole day from the owner, and beside a period" with scenarios {
  series = workshop("0301", "RRULE:FREQ=DAILY\n" + each("", "RDATE:20270320T090000/PT1H"))
  with_tool(() => {
    expect run("", ["{series}\nEXDATE;TZID=Etc/GMT-14:20270304T000000"], home: "Pacific/Honolulu")
      == run("", ["{series}\nEXDATE:20270304"], home: "Pacific/Honolulu")
  })
}

test "a time names an added period that starts then, and not its whole day" with scenarios {
  series = workshop("0301", "RRULE:FREQ=DAILY")
  start = each("20270304T000000Z", "20270304T233000Z")
  with_tool(() => {
    expect run("", ["{series}\nRDATE:{start}/PT1H\nEXDATE:{start}"]) == run("", [series])
  })
}

test "in an unknown zone, any time names its written date" with scenarios {
  series = workshop("0301", each("RDATE", "RRULE:FREQ=DAILY\nEXDATE"))
  with_tool(() => {
    expect run("", ["{series};TZID=Office:20270304T233000"]) == run("", ["{series}:20270304"])
  })
}

test "a broken all-day series is judged by those written dates too" with scenarios {
  series = workshop("0101", "DTEND;TZID=Office:20270101T000001\nRDATE;TZID=Office:20270403T233000")
  moved = workshop("0310", "RECURRENCE-ID;TZID=Office:20270101T233000")
  canceled = "UID:a\nSEQUENCE:1\nRECURRENCE-ID;TZID=Office:20270102T090000\nSTATUS:CANCELLED"
  with_tool(() => {
    expect run("", [series]).exit_code == 1
    expect run("", [workshop("0101", "RRULE:FREQ=DAILY;COUNT=2"), moved, canceled]).exit_code == 1
  })
}

const private_meeting: [u8] = embed "golden/private_meeting.ics"

fn steering(start: Str, rest: Str) -> Text {
  "UID:a\nDTSTART{start}\nRRULE:FREQ=WEEKLY;COUNT=4\nSUMMARY:Steering\n{with_ann}\n{rest}"
}

test "a time with no zone may name an occurrence on the owner's clock" with scenarios {
  events: List<Text> = [
    steering(":20270301T080000Z", "DURATION:PT1H\nEXDATE:20270315T090000"),
    "UID:a\nRECURRENCE-ID:20270308T090000\nDTSTART:20270308T090000\nDURATION:PT1H\nCLASS:PRIVATE",
  ]
  with_tool(() => {
    expect run("", events) == CommandResult { stdout: private_meeting.utf8_lossy() }
  })
}

test "the series' clock comes first, and is the only one for an added time" with scenarios {
  dates = """
    RDATE:20270303T090000,20270308T090000
    EXDATE:20270308T090000,20270315T090000,20270322T110000
    """
  expected = """
    2027-03-01T09:00 to 09:30 shown: Steering
      ATTENDEE: mailto:ann@client.example
    2027-03-03T10:00 to 10:30 shown: Steering
      as on 2027-03-01T09:00
    2027-03-08T09:00 to 09:30 shown: Steering
      as on 2027-03-01T09:00
    2027-03-22T09:00 to 09:30 shown: Steering
      as on 2027-03-01T09:00
    4 shown, 0 busy
    """
  with_tool(() => {
    expect run("--preview", [steering(":20270301T080000Z", "DURATION:PT30M\n{dates}")])
      == agenda(expected)
  })
}

test "a midnight with no zone is the owner's only if the series' day has no occurrence"
    with scenarios {
  (frequency, meant) = each(("WEEKLY", "20270308T230000Z"), ("DAILY", "20270309T230000Z"))
  series = steering(":20270308T230000Z", "EXDATE").replace("WEEKLY", frequency)
  with_tool(() => {
    expect run("", ["{series}:20270309T000000"]) == run("", ["{series}:{meant}"])
  })
}

test "in an hour that the owner's clocks repeat, a time with no zone names the first start"
    with scenarios {
  (added, meant) = each(("", "013000Z"), ("RDATE:20271031T003000Z\n", "003000Z"))
  series = export_of([steering(":20271024T013000Z", "{added}EXDATE:20271031T#")])
  october = march.replace("-03-", "-10-")
  with_tool(() => {
    expect run_command(october, input: series.replace("#", "023000"))
      == run_command(october, input: series.replace("#", meant))
  })
}

test "a series in an unknown zone isn't skipped on a guess at the owner's clock" with scenarios {
  events: List<Text> = [
    steering(";TZID=Office:20270104T080000", ""),
    "UID:a\nRECURRENCE-ID:20270111T090000\nDTSTART:20270310T090000\nDURATION:PT1H",
    "UID:a\nSEQUENCE:1\nRECURRENCE-ID;TZID=Office:20270111T{each("08", "09")}0000\nSTATUS:CANCELLED",
  ]
  with_tool(() => { expect run("", events).exit_code == 1 })
}
