// Runs the command on exports that name an occurrence on another clock than its series'.
import server/scenarios { CommandResult, run_command }
import ./march_command { agenda, march, run, with_tool }
import ./samples { block, with_ann }

const private_day: [u8] = embed "golden/private_day.ics"

fn run_in(home: Str, options: Str, events: [Text]) -> CommandResult {
  export = block("VCALENDAR", events.map(body => block("VEVENT", body)).join(""))
  run_command("{march.replace("Europe/Berlin", home)} {options}", input: export)
}

fn workshop(day: Str, rest: Str) -> Text {
  "UID:a\nDTSTART;VALUE=DATE:2027{day}\nSUMMARY:Workshop\n{with_ann}\n{rest}"
}

test "the owner's midnight names its own day, in whatever zone it's given" with scenarios {
  events = [
    workshop("0301", "RRULE:FREQ=DAILY;COUNT=5\nEXDATE;TZID=Europe/London:20270303T230000"),
    workshop("0302", "RECURRENCE-ID;TZID=UTC:20270301T230000\nCLASS:PRIVATE"),
  ]
  with_tool(() => {
    expect run("", events) == CommandResult { stdout: private_day.utf8_lossy() }
  })
}

test "00:00 names its written date, and any other time the owner's day" with scenarios {
  dates = "EXDATE;TZID=Pacific/Auckland:20270304T000000\nRDATE:20270309T220000Z"
  events = [
    workshop("0301", "RRULE:FREQ=DAILY;COUNT=4\n{dates}"),
    workshop("0306", "RECURRENCE-ID:20270301T220000Z"),
  ]
  expected = """
    2027-03-01 to 2027-03-01 shown: Workshop
      ATTENDEE: mailto:ann@client.example
    2027-03-03 to 2027-03-03 shown: Workshop
      as on 2027-03-01
    2027-03-06 to 2027-03-06 shown: Workshop (moved from 2027-03-02)
      ATTENDEE: mailto:ann@client.example
    2027-03-10 to 2027-03-10 shown: Workshop
      as on 2027-03-01
    4 shown, 0 busy
    """
  with_tool(() => {
    expect run_in("Australia/Sydney", "--mark-moves --preview", events) == agenda(expected)
  })
}
