// Runs the command on joined calendars. The owner lives in Berlin, and the client is Ann.
import time { Date }
import server/scenarios { CommandResult, run_command }
import ./runs { agenda, busy_line, mondays_line, outline, slice_export, slicer_for, with_tool }
import ./samples {
  berlin, block, canceled, dentist, export_of, for_good, hour, meeting, moved, weekly, with_ann,
}

const april = "--from 2027-04-01 --to 2027-04-30"
const early_february = "--from 2027-02-01 --to 2027-02-07"

// Tries the two calendars in both orders.
fn run_joined(options: Str, one: Text, other: Text) -> CommandResult {
  input = each(one + other, other + one)
  run_command("{options} --zone Europe/Berlin --client ann@client.example", input: input)
}

fn observance(name: Str, start: Str, from: Str, to: Str) -> Text {
  block(name, "DTSTART:{start}\nTZOFFSETFROM:{from}\nTZOFFSETTO:{to}")
}

// Berlin as a slice of February defines it.
fn winter_only() -> Text {
  winter = observance("STANDARD", "19700101T000000", "+0100", "+0100")
  block("VTIMEZONE", "TZID:Europe/Berlin\n{winter}")
}

fn february_slice() -> Text {
  sync = hour("s", "0201T14", "RRULE:FREQ=WEEKLY;COUNT=4\nSUMMARY:Project sync\n{with_ann}")
  export_of([sync], winter_only())
}

test "a joined definition doesn't replace the built-in zone" with scenarios {
  mine = export_of([hour("a", "0405T09", "SUMMARY:Kickoff\n{with_ann}")])
  expected = """
    2027-04-05T09:00 to 10:00 shown: Kickoff
      ATTENDEE: mailto:ann@client.example
    1 shown, 0 busy
    """
  with_tool(() => {
    expect run_joined("{april} --preview", mine, february_slice()) == agenda(expected)
  })
}

test "a joined definition doesn't replace a calendar's own" with scenarios {
  summer = observance("DAYLIGHT", "20260329T020000", "+0100", "+0200")
  winter = observance("STANDARD", "20261025T030000", "+0200", "+0100")
  flight = """
    UID:f
    DTSTART;TZID=Europe/Berlin:20260706T090000
    DTEND;TZID=Europe/London:20260706T100000
    RRULE:FREQ=WEEKLY
    SUMMARY:Flight
    """
  mine = export_of([flight], block("VTIMEZONE", "TZID:Europe/Berlin\n{summer}{winter}"))
  expected = """
    2027-02-01T09:00 to 11:00 busy (not invited): Flight
    2027-02-01T14:00 to 15:00 shown: Project sync
      ATTENDEE: mailto:ann@client.example
    1 shown, 1 busy
    """
  with_tool(() => {
    expect run_joined("{early_february} --preview", mine, february_slice()) == agenda(expected)
  })
}

fn in_office(text: Str) -> Text { text.replace("Europe/Berlin", "Office") }

fn is_refusal(outcome: CommandResult, reason: Str) -> Bool {
  outcome.exit_code == 1 and outcome.stdout.is_empty() and outcome.stderr.contains(reason)
}

test "a zone that only a joined calendar defines is unknown" with scenarios {
  (near, far) = (hour("a", "0405T09"), hour("a", "0104T09", "RRULE:FREQ=DAILY;COUNT=2"))
  other = in_office(february_slice())
  with_tool(() => {
    expect is_refusal(run_joined(april, in_office(export_of([near])), other), "unknown time zone")
    expect run_joined("{april} --preview", in_office(export_of([far])), other)
      == agenda("0 shown, 0 busy")
  })
}

test "two definitions that differ in the window are refused" with scenarios {
  mine = export_of([hour("a", "0405T09")], winter_only().replace("+0100", "+0200"))
  with_tool(() => {
    expect is_refusal(run_joined(april, mine, february_slice()), "is defined in two ways")
  })
}

test "a slice keeps apart two zones that have one name" with scenarios {
  weekly = "RRULE:FREQ=WEEKLY\n{with_ann}"
  (mine, other) = (
    export_of([hour("a", "0201T09", weekly)]),
    export_of([hour("s", "0201T14", weekly)], winter_only()),
  )
  window = each(april, "--from 2027-11-01 --to 2027-11-30")  // There they differ just before it.
  with_tool(() => {
    slice = run_joined(window, mine, other).stdout
    expect slice.count("TZID:Europe/Berlin") == 1 and slice.count("TZID:Zone-") == 1
    expect run_joined("{window} --preview", slice, "")
      == run_joined("{window} --preview", mine, other)
  })
}

const twice = "RRULE:FREQ=WEEKLY;COUNT=2\nSUMMARY:Steering\nATTENDEE:mailto:ann@client.example"

test "an exception names its occurrence in its own calendar's zone, or as its series would"
    with scenarios {
  in_utc = "UID:a\nDTSTART:20270405T070000Z\nDURATION:PT1H\n{twice}"
  in_berlin = hour("a", "0405T09", twice)
  (series, name) = each((in_utc, "0412T08"), (in_berlin, "0412T08"), (in_berlin, "0412T09"))
  other = export_of([moved("a", name, "0412T08", "CLASS:PRIVATE\nSUMMARY:Pay")], winter_only())
  expected = """
    2027-04-05T09:00 to 10:00 shown: Steering
      ATTENDEE: mailto:ann@client.example
    2027-04-12T09:00 to 10:00 busy (private): Pay
    1 shown, 1 busy
    """
  with_tool(() => {
    expect run_joined("{april} --preview", export_of([series]), other) == agenda(expected)
  })
}

test "an exception doesn't borrow a zone from its series' calendar" with scenarios {
  exception = "UID:s\nRECURRENCE-ID;TZID=Office:20270201T140000\nDTSTART:20270202T090000Z"
  with_tool(() => {
    outcome = run_joined(early_february, export_of([exception]), in_office(february_slice()))
    expect is_refusal(outcome, "unknown time zone")
  })
}

test "a lasting change in a joined calendar moves later occurrences by the series' clock"
    with scenarios {
  (day, times) = each(("0201", "14:00 to 15:00"), ("0329", "15:00 to 16:00"))
  change = for_good(moved("a", "{day}T09", "{day}T14"))
  mine = export_of([hour("a", "0201T09", "RRULE:FREQ=WEEKLY;UNTIL=20270405")])
  with_tool(() => {
    expect run_joined("{april} --preview", mine, export_of([change], winter_only()))
      == agenda("2027-04-05T{times} busy (not invited): (no title)\n0 shown, 1 busy")
  })
}

test "a missing series' clock is read in the calendar that names it" with scenarios {
  first = in_office(export_of([moved("a", "0405T09", "0406T09")], winter_only()))
  second = export_of(["UID:a\nSEQUENCE:1\nRECURRENCE-ID:20270405T090000\nSTATUS:CANCELLED"])
  with_tool(() => {
    expect run_joined("{april} --preview", first, second) == agenda("0 shown, 0 busy")
  })
}

test "copies are refused just if their calendars' zones give them other times in the window"
    with scenarios {
  (day, is_inside) = each(("0405", true), ("0505", false))
  event: Text = each(
    hour("a", "{day}T09"),
    hour("a", "0105T09", "RRULE:FREQ=YEARLY;BYMONTH={day[..2]}"),
    hour("a", "0105T09", "RDATE:2027{day}"),
    "UID:a\nDTSTART:2027{day}T050000Z\nDTEND;TZID=Europe/Berlin:2027{day}T090000",
    moved("a", "0105T09", "{day}T09"),
    for_good(moved("a", "0105T09", "{day}T09")),
  )
  with_tool(() => {
    outcome = run_joined("{april} --preview", export_of([event]), export_of([event], winter_only()))
    if is_inside {
      expect is_refusal(outcome, "contradicts its copy")
    } else {
      expect outcome == agenda("0 shown, 0 busy")
    }
  })
}

test "a copy doesn't borrow a zone from another's calendar" with scenarios {
  slice = february_slice()
  with_tool(() => {
    outcome =
      run_joined(early_february, in_office(slice), in_office(slice.replace(winter_only(), "")))
    expect is_refusal(outcome, "unknown time zone")
  })
}

test "joined exports may each start with a byte-order mark" {
  // The first mark is dropped as the file is read.
  expect outline(slice_export("{export_of([dentist])}\u{feff}{export_of([weekly()])}"))
    == [mondays_line(5), busy_line("0310T09", "0310T10")]
}

test "a calendar's label covers only its own events, and what's canceled is left out"
    with scenarios {
  lunch = hour("p", "0303T12", "SUMMARY:Lunch\nCLASS:PUBLIC\n{with_ann}")
  design = "SUMMARY:Design\n{with_ann}"
  events = [
    meeting("Steering", berlin("0201T09"), "RRULE:FREQ=WEEKLY"),
    for_good(canceled(berlin("0315T09"))),
    hour("b", "0202T14", "RRULE:FREQ=WEEKLY\nSTATUS:CANCELLED\n{design}"),
    moved("b", "0309T14", "0310T14", design),
  ]
  expected = """
    2027-03-01T09:00 to 10:00 shown: Steering
      ATTENDEE: mailto:ann@client.example
    2027-03-03T12:00 to 13:00 busy (private): Lunch
    2027-03-08T09:00 to 10:00 shown: Steering
      as on 2027-03-01T09:00
    2 shown, 1 busy
    """
  labeled = export_of([lunch], "X-CALENDARSERVER-ACCESS:PRIVATE\n")
  with_tool(() => {
    expect run_joined("--from 2027-03-01 --to 2027-03-31 --preview", labeled, export_of(events))
      == agenda(expected)
  })
}

test "one calendar's exceptions may name their occurrences in both zones" with scenarios {
  series = meeting("Steering", berlin("0405T09"), "RRULE:FREQ=WEEKLY;COUNT=3")
  exceptions = [
    moved("a", "0412T09", "0412T13", "CLASS:PRIVATE\nSUMMARY:Pay"),
    canceled(berlin("0419T08")),
  ]
  expected = """
    2027-04-05T09:00 to 10:00 shown: Steering
      ATTENDEE: mailto:ann@client.example
    2027-04-12T14:00 to 15:00 busy (private): Pay
    1 shown, 1 busy
    """
  with_tool(() => {
    expect run_joined(
      "{april} --preview",
      export_of([series]),
      export_of(exceptions, winter_only()),
    ) == agenda(expected)
  })
}

test "a slice is refused too if two calendars' zones give a meeting two times" with scenarios {
  kickoff = meeting("Kickoff", berlin("0405T09"))
  with_tool(() => {
    outcome = run_joined(april, export_of([kickoff]), export_of([kickoff], winter_only()))
    expect is_refusal(outcome, "contradicts")
  })
}

const two_berlins: [u8] = embed "golden/two_berlins.ics"

test "of two zones with one name, the later series' gets another" {
  design = hour("b", "0406T14", twice.replace("Steering", "Design"))
  export = export_of([hour("a", "0405T09", twice)]) + export_of([design], winter_only())
  first = Date { year: 2027, month: 4, day: 1 }
  expect slicer_for(export, first, first.with_day(30)).slice() == two_berlins.utf8_lossy()
}
