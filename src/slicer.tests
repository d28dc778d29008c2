// Slices October 2027 for Ann. The owner lives in Berlin, where the clocks go back on the 31st.
import ./content
import ./runs { outline, slice_export }
import ./samples { block, export_of, with_ann }

fn october_of(export: Str) -> Text { slice_export(export, month: 10) }

fn october(events: [Text]) -> Text {
  october_of(
    export_of(events, "X-WR-CALNAME:Secret\n" + block("VTODO", "SUMMARY:Secret\n{with_ann}"))
  )
}

fn october_outline(events: [Text]) -> List<Text> { outline(october(events)) }

const utc_mondays = "UID:1\nDTSTART:20270104T090000Z\nDURATION:PT1H\nRRULE:FREQ=WEEKLY"
const shared = "SUMMARY:Sync\nATTENDEE:mailto:ann@client.example"
const sync = "SUMMARY:Sync ATTENDEE:mailto:ann@client.example"

fn moved_monday(from: Str, to: Str, rest: Str) -> Text {
  "UID:1\nRECURRENCE-ID:2027{from}T090000Z\nDTSTART:2027{to}T090000Z\nDURATION:PT1H\n{rest}"
}

test "a rule gets a new start and count, and keeps the exceptions inside the window" {
  expect october_outline([
    "{utc_mondays}\n{shared}\nEXDATE:20270906T090000Z,20271011T090000Z",
    moved_monday("1018", "1019", shared),
    moved_monday("1025", "1102", shared),
    moved_monday("1101", "1029", shared),
  ])
    == [
      "DTSTART:20271004T090000Z DTEND:20271004T100000Z RRULE:FREQ=WEEKLY;COUNT=3;BYDAY=MO "
        + "EXDATE:20271011T090000Z {sync}",
      "DTSTART:20271019T090000Z DTEND:20271019T100000Z RECURRENCE-ID:20271018T090000Z {sync}",
      "DTSTART:20271029T090000Z DTEND:20271029T100000Z {sync}",
    ]
}

test "a private occurrence of a shared series looks like any other busy block" {
  hidden = moved_monday("1011", "1011", "{shared}\nLOCATION:Secret\nCLASS:PRIVATE")
  expect october(["{utc_mondays}\n{shared}", hidden]) == october([
    "DTSTART:20271011T090000Z\nDURATION:PT1H",
    "{utc_mondays}\n{shared}\nEXDATE:20271011",
  ])
}

test "nothing of a private event is left but its times" {
  event = """
    UID:Secret
    DTSTART;TZID=Asia/Tokyo:20271005T090000
    DURATION:PT1H
    SUMMARY:Secret
    LOCATION:Secret
    ATTENDEE:mailto:Secret@rival.example
    """
  written = october([event + each("", "\nRRULE:FREQ=DAILY")])
  expect written.contains("SUMMARY:Busy")
  expect not written.contains("Secret") and not written.contains("Tokyo")
}

test "a private series looks the same in every zone that has its offsets" {
  daily = "20271025T090000\nDURATION:PT1H\nRRULE:FREQ=DAILY\nEXDATE:20271027"
  zone = each("Europe/Paris", "Africa/Ceuta")
  expect october(["DTSTART;TZID={zone}:{daily}"]) == october(["DTSTART:{daily}"])
}

test "a shared series keeps its zone, with a definition" {
  written = october(["DTSTART;TZID=Europe/Paris:20200101T090000\nRRULE:FREQ=DAILY\n{shared}"])
  expect written.contains("DTSTART;TZID=Europe/Paris:20271001T090000\r\n")
  expect written.contains("TZID:Europe/Paris\r\n")
  expect written.contains("DTSTART:20271031T030000\r\nTZOFFSETFROM:+0200\r\nTZOFFSETTO:+0100\r\n")
}

test "events are cut at the owner's midnight" {
  expect october_outline([
    "DTSTART:20271031T220000\nDURATION:PT9H", "DTSTART:20270920\nDTEND:20271003",
  ])
    == [
      "DTSTART;VALUE=DATE:20271001 DTEND;VALUE=DATE:20271003 SUMMARY:Busy",
      "DTSTART:20271031T210000Z DTEND:20271031T230000Z SUMMARY:Busy",
    ]
}

test "lengths stay right when the clocks go back" {
  in_paris = "RRULE:FREQ=WEEKLY\n{shared}\nDTSTART;TZID=Europe/Paris"
  expect october(["{in_paris}:20271031T023000\nDURATION:PT1H"]).contains("DTEND:20271031T013000Z")
  expect october(["{in_paris}:20271023T120000\nDURATION:P1D"]).contains("DURATION:P1DT0H0M0S")
}

// Sydney's clocks skip from 2:00 to 3:00 on October 3.
test "a lasting change from or to a skipped time moves later occurrences by the wall clock" {
  (from, to) = each(("0230", "0900"), ("0900", "0230"))
  sydney = "TZID=Australia/Sydney:20271003T"
  weekly = "UID:1\nDURATION:PT1H\nRRULE:FREQ=WEEKLY;COUNT=2\nDTSTART;{sydney}{from}00"
  change = "UID:1\nDURATION:PT1H\nDTSTART;{sydney}{to}00"
  expect october([weekly, "{change}\nRECURRENCE-ID;RANGE=THISANDFUTURE;{sydney}{from}00"])
    == october(["{change}\nRDATE:20271010"])
}

test "a series that became all-day in winter still takes the owner's whole days in summer" {
  change = "UID:1\nRECURRENCE-ID;RANGE=THISANDFUTURE:20270111T090000Z\nDTSTART:20270111"
  expect october([utc_mondays, change])
    == october(["DTSTART:20271004\nRDATE:20271011,20271018,20271025"])
}

test "a shared date that takes no time isn't written as a day" {
  expect october_outline(["DTSTART:20271005\nDURATION:P0D\n{shared}"])
    == ["DTSTART:20271004T220000Z DTEND:20271004T220000Z {sync}"]
}

test "blocks that look alike have UIDs of their own" {
  written = october(["UID:1\nDTSTART:20271005", "UID:2\nDTSTART:20271005"])
  expect Set.of(written.lines().filter(line => line.starts_with("UID:")).map(line => "{line}")).size
    == 2
}

expect october([])
  == "BEGIN:VCALENDAR\r\nVERSION:2.0\r\nPRODID:-//calslice//EN\r\nEND:VCALENDAR\r\n"

test "an unknown zone is refused only if its event could touch the window" {
  expect october(["DTSTART;TZID=Office:20270927T090000"]) == october([])
  expect october(["DTSTART;TZID=Office:20270930T200000"]) fails content.Problem { .. }
}

test "a rule names no day that's only outside the window" {
  (original, trimmed) = each(
    ("YEARLY;BYMONTH=4,10;BYMONTHDAY=4,20", "YEARLY;COUNT=2;BYMONTH=10;BYMONTHDAY=4,20"),
    ("MONTHLY;BYDAY=1MO,5MO,5FR", "MONTHLY;COUNT=2;BYDAY=1MO,5FR"),
    ("YEARLY;BYDAY=MO;BYSETPOS=1,40,41", "YEARLY;COUNT=2;BYDAY=MO;BYSETPOS=40,41"),
  )
  expect october(["DTSTART:20200101\nRRULE:FREQ={original}"]).contains("RRULE:FREQ={trimmed}\r\n")
}

test "a private anniversary looks like any other busy day" {
  expect october(["DTSTART:19901004\nRRULE:FREQ=YEARLY"]) == october(["DTSTART:20271004"])
}

test "Apple's private label counts where its servers put it, on the calendar" {
  expect october_of(export_of(["{utc_mondays}\n{shared}"], "X-CALENDARSERVER-ACCESS:PRIVATE\n"))
    == october([utc_mondays])
}

test "wherever a label stands, it hides just its own events, or the export is refused" {
  other = export_of(["DTSTART:20271005\n{shared}"])
  calendar = export_of(["{utc_mondays}\n{shared}"])
  lines = calendar.lines()
  at = each(1..lines.size)
  label = each("CLASS", "X-CALENDARSERVER-ACCESS") + ":CONFIDENTIAL"
  export = "{other}{lines[..at].join("\n")}\n{label}\n{lines[at..].join("\n")}\n{other}"
  if lines[..at].has("END:VEVENT") {
    expect october_of(export) fails content.Problem { .. }
  } else {
    expect october_of(export) == october_of(other + calendar.replace(shared, "") + other)
  }

  expect october_of(export.replace("CONFIDENTIAL", "PUBLIC"))
    == october_of(other + calendar + other)
}

test "a rule with positions doesn't tell of a month outside the window" {
  rule = "RRULE:FREQ=MONTHLY;BYMONTH=4,10;BYDAY=MO;BYSETPOS=1,-1"
  expect october(["DTSTART:20200101\n{rule}"])
    .contains("RRULE:FREQ=MONTHLY;COUNT=2;BYMONTH=10;BYDAY=MO;BYSETPOS=1,-1\r\n")
}

test "occurrences stand alone if their positions count dates outside the window" {
  lists = each("BYYEARDAY=1,277,298;BYSETPOS=2,3", "BYMONTH=4,10;BYMONTHDAY=4,25;BYSETPOS=3,4")
  expect october(["DTSTART:20200101\nRRULE:FREQ=YEARLY;{lists}"])
    == october(["DTSTART:20271004", "DTSTART:20271025"])
}

test "a month's last working day is still written as that" {
  lists = "BYDAY=MO,TU,WE,TH,FR;BYSETPOS=-1"
  expect october(["DTSTART:20200101\nRRULE:FREQ=MONTHLY;{lists}\n{shared}"]).contains(lists)
}

test "a private series doesn't tell where it is by its offset" {
  weekly = "DTSTART;TZID=Asia/Kathmandu:20270104T150000\nDURATION:PT1H\nRRULE:FREQ=WEEKLY"
  expect not october([weekly]).contains("+0545")
  expect october([weekly]).contains("RRULE:FREQ=WEEKLY;COUNT=4;BYDAY=MO\r\n")
}

test "a private series is written in UTC, or as single blocks, if the owner's clock doesn't fit" {
  daily = "DURATION:PT1H\nRRULE:FREQ=DAILY;COUNT=2\nDTSTART"
  expect october(["{daily};TZID=Asia/Tokyo:20271030T180000"])
    == october(["{daily}:20271030T090000Z"])
  expect october(["{daily};TZID=Asia/Tokyo:20271005T060000"])
    == october(["DTSTART:20271004T210000Z\nDURATION:PT1H\nRDATE:20271005"])
}

test "a day that's added in UTC has 24 hours, even if its event's clocks go back" {
  event = "DTSTART;TZID=Europe/Paris:20270101T090000\nRDATE;VALUE=PERIOD:20271030T120000Z/P1D"
  expect october_outline([event])
    == ["DTSTART:20271030T120000Z DTEND:20271031T120000Z SUMMARY:Busy"]
}

test "an added period takes the same time as an event of its own would" {
  forms: List<Str> = [":#Z", ";TZID=Europe/Paris:#", ";TZID=Australia/Sydney:#"]
  first = each(forms + [":#"]).replace("#", "20270101T090000")
  start = each(forms).replace("#", each("20271002T120000", "20271003T023000", "20271030T023000"))
  length = each("PT30H", "P1D", "P1DT2H", "P1W", "P2000000000W")
  expect october(["DTSTART{first}\nRDATE;VALUE=PERIOD{start}/{length}"])
    == october(["DTSTART{start}\nDURATION:{length}"])
}

test "a series that became all-day takes the whole day of an added time too" {
  change = "UID:1\nRECURRENCE-ID;RANGE=THISANDFUTURE:20270111T090000Z\nDTSTART:20270111"
  expect october(["{utc_mondays};COUNT=2\nRDATE:20271006T150000Z", change])
    == october(["DTSTART:20271006"])
}
