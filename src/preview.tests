// Runs the command on exports for March 2027. The owner lives in Berlin, and the client is Ann.
import server/scenarios { CommandResult, run_command }
import ./runs { agenda, march, refused, run, with_tool }
import ./samples { ann_accepts, ann_listed, berlin, block, export_of, hour, moved }

fn steering(rest: Str = "") -> Text {
  text = "SUMMARY:Steering\nLOCATION:Room 4\nDESCRIPTION:\n{ann_accepts}\nCATEGORIES:Big accounts"
  hour("a", "0201T09", "RRULE:FREQ=WEEKLY\n{text}\n{rest}")
}

test "the preview lists each occurrence, after moves and clipping" with scenarios {
  notes = `DESCRIPTION:Budget\, dates\n\nand risks`
  events: List<Text> = [
    steering(),
    moved("a", "0315T09", "0315T09", "CLASS:PRIVATE\nSUMMARY:Drop this client?\n{ann_accepts}"),
    moved("a", "0322T09", "0323T11"),
    moved("a", "0405T09", "0325T14", "SUMMARY:Steering\nLOCATION:Room 2\n{notes}\n{ann_accepts}"),
    "UID:b\nDTSTART;VALUE=DATE:20270327\nDTEND;VALUE=DATE:20270405\nSUMMARY:Skiing",
    "UID:c\nDTSTART;VALUE=DATE:20270310\nTRANSP:TRANSPARENT\nSUMMARY:Launch day\n"
      + "STATUS:TENTATIVE\n{ann_accepts}",
    "UID:d\nDTSTART;VALUE=DATE:20270311\nTRANSP:TRANSPARENT\nSUMMARY:Birthday",
  ]
  expected = """
    2027-03-01T09:00 to 10:00 shown: Steering
      LOCATION: Room 4
    {ann_listed}
    2027-03-08T09:00 to 10:00 shown: Steering
      as on 2027-03-01T09:00
    2027-03-10 to 2027-03-10 shown as free: Launch day
      STATUS: TENTATIVE
    {ann_listed}
    2027-03-15T09:00 to 10:00 busy (private): Drop this client?
    2027-03-23T11:00 to 12:00 busy (not invited): (no title)
    2027-03-25T14:00 to 15:00 shown: Steering
      LOCATION: Room 2
      DESCRIPTION: Budget, dates and risks
    {ann_listed}
    2027-03-27 to 2027-03-31 busy (not invited): Skiing
    2027-03-29T09:00 to 10:00 shown: Steering
      as on 2027-03-01T09:00
    5 shown, 3 busy
    """
  with_tool(() => { expect run("--preview", events) == agenda(expected) })
}

test "the preview is on the owner's clock, and in order" with scenarios {
  at_ten = "DTSTART:20270305T090000Z\nDURATION:PT1H"
  new_york = ";TZID=America/New_York:2027"
  events: List<Text> = [
    "UID:a\nDTSTART{berlin("0228T22")}\nDURATION:PT8H\nSUMMARY:Night train",
    "UID:b\nDTSTART:20270331T210000Z\nDURATION:PT4H\nSUMMARY:Release\n"
      + "ORGANIZER;CN=Ann Lee;EMAIL=ann@client.example:urn:uuid:7",
    "UID:c\n{at_ten}\nSUMMARY:  Call\twith \u{7} Ann \nSUMMARY;LANGUAGE=de:Anruf\n"
      + "ATTENDEE:mailto:ann@client.example",
    "UID:d\n{at_ten}\nSUMMARY:Dentist\nCLASS:CONFIDENTIAL",
    "UID:e\n{at_ten}\nSUMMARY:Old title\nDTSTAMP:20270101T000000Z",
    "UID:e\n{at_ten}\nSUMMARY:Pitch\nDTSTAMP:20270102T000000Z",
    "UID:f\nDTSTART:20270305T090000Z\nDURATION:PT30M45S\nSUMMARY: ",
    "UID:g\nDTSTART{new_york}0301T090000\nDURATION:PT1H\nRRULE:FREQ=WEEKLY;INTERVAL=2\n"
      + "SUMMARY:New York\nCLASS:PRIVATE",
    "UID:g\nRECURRENCE-ID{new_york}0329T090000\nDTSTART{new_york}0329T090000\nDURATION:PT1H\n"
      + "SUMMARY:New York\\, with Ann\nCLASS:PUBLIC\n{ann_accepts}",
  ]
  expected = """
    2027-03-01T00:00 to 06:00 busy (not invited): Night train
    2027-03-01T15:00 to 16:00 busy (private): New York
    2027-03-05T10:00 to 10:30 busy (not invited): (no title)
    2027-03-05T10:00 to 11:00 busy (not invited): Pitch
    2027-03-05T10:00 to 11:00 busy (private): Dentist
    2027-03-05T10:00 to 11:00 shown: Call with Ann
      SUMMARY: Anruf
      ATTENDEE: mailto:ann@client.example
    2027-03-15T14:00 to 15:00 busy (private): New York
    2027-03-29T15:00 to 16:00 busy (private): New York, with Ann
    2027-03-31T23:00 to 2027-04-01T00:00 shown: Release
      ORGANIZER: Ann Lee ann@client.example urn:uuid:7
    2 shown, 7 busy
    """
  with_tool(() => { expect run("--preview", events) == agenda(expected) })
}

test "full details break a tie, and `as on` needs the same title too" with scenarios {
  events: List<Text> = [
    hour("a", "0302T09", "SUMMARY:Sync\nURL:b\n{ann_accepts}"),
    hour("b", "0302T09", "SUMMARY:Sync\nURL:a\n{ann_accepts}"),
    hour("c", "0302T09", "SUMMARY:Sync 2\nURL:a\n{ann_accepts}"),
    "UID:d\nDTSTART:20270301\nTRANSP:TRANSPARENT\nURL: b\nSUMMARY:Sync\n"
      + ann_accepts.replace("PARTSTAT=ACCEPTED", "ROLE=CHAIR"),
  ]
  expected = """
    2027-03-01 to 2027-03-01 shown as free: Sync
      URL: b
    {ann_listed}
    2027-03-02T09:00 to 10:00 shown: Sync
      URL: a
    {ann_listed}
    2027-03-02T09:00 to 10:00 shown: Sync
      as on 2027-03-01
    2027-03-02T09:00 to 10:00 shown: Sync 2
      URL: a
    {ann_listed}
    4 shown, 0 busy
    """
  with_tool(() => { expect run("--preview", events) == agenda(expected) })
}

test "an empty slice has an empty preview, and a refused export has none" with scenarios {
  with_tool(() => {
    expect run("--preview", [hour("a", "0401T00")]) == agenda("0 shown, 0 busy")

    broken: List<Text> = [steering(), hour("b", "0302T09", "RRULE:FREQ=HOURLY")]
    expect run("", broken).exit_code == 1 and run("--preview", broken) == run("", broken)
  })
}

const hide_slice: [u8] = embed "golden/hide.ics"

test "--hide gives the slice of an export without the client in what it matches" with scenarios {
  rival = "ATTENDEE:mailto:bob@Rival.example"
  events: List<Text> = [
    steering(rival),
    moved("a", "0315T09", "0315T09", "SUMMARY:Steering\n{ann_accepts}"),
    hour("b", "0302T14", "RRULE:FREQ=WEEKLY;COUNT=3\nSUMMARY:Design\n{ann_accepts}"),
    moved(
      "b",
      "0309T14",
      "0309T15",
      "SUMMARY:Design\nDESCRIPTION:Kim leaves for the rival project\n{ann_accepts}",
    ),
  ]
  edited =
    events.map(event => if event.contains("ival") { event.replace(ann_accepts, "") } else { event })
  with_tool(() => {
    expected = CommandResult { stdout: hide_slice.utf8_lossy() }
    expect run("--hide RIVAL --hide takeover", events) == expected
    expect run("", edited) == expected
  })
}

test "--hide goes by the title and each detail that the client would get" with scenarios {
  alarm = block("VALARM", "DESCRIPTION:Müller")
  events: List<Text> = [
    hour(
      "a",
      "0301T10",
      "SUMMARY:Folded\nDESCRIPTION:Sign with Ri\n val\\,\\nLtd today\n{ann_accepts}",
    ),
    hour(
      "b",
      "0302T10",
      "SUMMARY:By name\nATTENDEE;CN=\"Eva Müller\":mailto:eva@office.example\n{ann_accepts}",
    ),
    hour("c", "0303T10", "SUMMARY:Only in my notes\nCOMMENT:Müller\n{ann_accepts}\n{alarm}"),
    hour("d", "0304T10", "SUMMARY:Ask Müller\n{ann_accepts}"),
    hour("d", "0304T10", "SEQUENCE:1\nSUMMARY:Revised\n{ann_accepts}"),
    hour("e", "0305T10", "SUMMARY:Müller is away\nTRANSP:TRANSPARENT\n{ann_accepts}"),
    hour("f", "0308T10", "SUMMARY:Müller\nCLASS:PRIVATE\n{ann_accepts}"),
    hour("g", "0309T10", "SUMMARY:Rival\\,\nLOCATION:Ltd\n{ann_accepts}"),
    hour("h", "0310T10", "SUMMARY:Lunch with Müller"),
  ]
  expected = """
    2027-03-01T10:00 to 11:00 busy (hidden): Folded
    2027-03-02T10:00 to 11:00 busy (hidden): By name
    2027-03-03T10:00 to 11:00 shown: Only in my notes
    {ann_listed}
    2027-03-04T10:00 to 11:00 shown: Revised
    {ann_listed}
    2027-03-08T10:00 to 11:00 busy (private): Müller
    2027-03-09T10:00 to 11:00 shown: Rival,
      LOCATION: Ltd
    {ann_listed}
    2027-03-10T10:00 to 11:00 busy (not invited): Lunch with Müller
    3 shown, 4 busy
    """
  options = "--preview --hide 'rival,  ltd' --hide MÜLLER --hide location"
  with_tool(() => { expect run(options, events) == agenda(expected) })
}

test "of copies with one SEQUENCE, only the chosen text can hide" with scenarios {
  events: List<Text> = [
    hour("a", "0302T10", "SUMMARY:Rival\nDTSTAMP:20270101T000000Z\n{ann_accepts}"),
    hour("a", "0302T10", "SUMMARY:Clean\nDTSTAMP:20270102T000000Z\n{ann_accepts}"),
  ]
  with_tool(() => {
    expect run("--hide rival", events) == run("", events)
    expect run("--hide clean", events) == run("", [hour("a", "0302T10")])
  })
}

test "a blank TEXT is a wrong argument" with scenarios {
  with_tool(() => {
    result = run("--preview --hide '{each(" ", "", "\u{a0}\t\u{7}")}'", [steering()])
    expect result.exit_code == 2 and result.stdout == "" and result.stderr.contains("blank")
  })
}

const hide_at_slice: [u8] = embed "golden/hide_at.ics"

test "--hide-at gives the slice of an export with private exceptions" with scenarios {
  name = "RECURRENCE-ID;RANGE=THISANDFUTURE{berlin("0322T09")}"
  events: List<Text> = [steering(), hour("a", "0322T14", "{name}\nSUMMARY:Steering\n{ann_accepts}")]
  exceptions: List<Text> = [
    moved("a", "0308T09", "0308T09", "CLASS:PRIVATE"),
    moved("a", "0329T09", "0329T14", "CLASS:PRIVATE"),
  ]
  with_tool(() => {
    expected = CommandResult { stdout: hide_at_slice.utf8_lossy() }
    expect run("--hide-at 2027-03-08T09:00 --hide-at 2027-03-29T14:00", events) == expected
    expect run("", events + exceptions) == expected
  })
}

test "a date hides all that start on it, once they're clipped" with scenarios {
  events: List<Text> = [
    steering(),
    "UID:b\nDTSTART;VALUE=DATE:20270226\nDTEND;VALUE=DATE:20270303\nSUMMARY:Workshop\n{ann_accepts}",
    "UID:c\nDTSTART{berlin("0314T20")}\nDURATION:PT14H\nSUMMARY:Migration\n{ann_accepts}",
    hour("d", "0322T12", "SUMMARY:Lunch"),
  ]
  expected = """
    2027-03-01 to 2027-03-02 busy (hidden): Workshop
    2027-03-01T09:00 to 10:00 busy (hidden): Steering
    2027-03-08T09:00 to 10:00 shown: Steering
      LOCATION: Room 4
    {ann_listed}
    2027-03-14T20:00 to 2027-03-15T10:00 shown: Migration
    {ann_listed}
    2027-03-15T09:00 to 10:00 busy (hidden): Steering
    2027-03-22T09:00 to 10:00 shown: Steering
      as on 2027-03-08T09:00
    2027-03-22T12:00 to 13:00 busy (not invited): Lunch
    2027-03-29T09:00 to 10:00 shown: Steering
      as on 2027-03-08T09:00
    4 shown, 4 busy
    """
  options = "--preview --hide-at 2027-03-01 --hide-at 2027-03-15 --hide-at 2027-03-22T12:00"
  with_tool(() => { expect run(options, events) == agenda(expected) })
}

test "a start that the preview doesn't have is a wrong argument" with scenarios {
  events: List<Text> = [
    steering(),
    moved("a", "0308T09", "0308T11", "SUMMARY:Steering\n{ann_accepts}"),
    "UID:b\nDTSTART:20270310\nDURATION:P2D\n{ann_accepts}",
    hour("c", "0312T09", "TRANSP:TRANSPARENT"),
  ]
  when =
    each("2027-03-08T09:00", "2027-02-22T09:00", "2027-03-10T00:00", "2027-03-11", "2027-03-12")
  with_tool(() => {
    expect run("{each("", "--preview")} --hide-at 2027-03-01T09:00 --hide-at {when}", events)
      == refused(2, "--hide-at: nothing in the preview starts at \"{when}\"")
  })
}

test "so is a WHEN of another form" with scenarios {
  when = each(
    "",
    "-3",
    "20270308",
    "2027-3-8",
    "2027-02-30",
    "2027-03-08T",
    "2027-03-08T09",
    "2027-03-08T9:00",
    "2027-03-08 09:00",
    "2027-03-08t09:00",
    "2027-03-08T09:00:00",
    "2027-03-08T09:00Z",
    "2027-03-07T24:00",
    " 2027-03-08",
  )
  with_tool(() => {
    expect run("--hide-at '{when}'", [steering()])
      == refused(2, "--hide-at \"{when}\" isn't like 2027-03-08 or 2027-03-08T09:00")
  })
}

test "a start counts even if hiding takes it out of the preview" with scenarios {
  free = hour("a", "0302T09", "SUMMARY:Away\nTRANSP:TRANSPARENT\n{ann_accepts}")
  options = "--preview --hide-at 2027-03-02T09:00 --hide-at 2027-03-02 {each("", "--hide away")}"
  with_tool(() => { expect run(options, [free]) == agenda("0 shown, 0 busy") })
}

test "a time names both passes through an hour that the clocks repeat" with scenarios {
  events =
    ["003015", "013000"].map(time => "DTSTART:20271031T{time}Z\nDURATION:PT10M\n{ann_accepts}")
  october = march.replace("-03-", "-10-")
  hidden = "2027-10-31T02:30 to 02:40 busy (hidden): (no title)\n"
  with_tool(() => {
    expect run_command("{october} --preview --hide-at 2027-10-31T02:30", input: export_of(events))
      == agenda("{hidden}{hidden}0 shown, 2 busy")
  })
}

test "hiding doesn't change how an export is refused" with scenarios {
  broken: List<Text> = [
    steering(),
    hour("b", "0302T09", "SUMMARY:Rival\nRRULE:FREQ=HOURLY\n{ann_accepts}"),
  ]
  options = each("--hide rival", "--hide-at 2027-03-02", "--hide-at 2027-03-03")
  with_tool(() => {
    expect run("", broken).exit_code == 1 and run(options, broken) == run("", broken)
  })
}

// The period stands alone, but an exception for it would take its turn's place in the rule.
test "a hidden period that replaces a turn is like a private exception too" with scenarios {
  period = "RDATE;VALUE=PERIOD{berlin("0322T09")}/PT1H"
  series = hour("a", "0201T09", "RRULE:FREQ=WEEKLY\n{period}\n{each("", ann_accepts)}")
  name = "RECURRENCE-ID;RANGE=THISANDFUTURE{berlin("0315T09")}"
  time = each("09", "14")
  change = hour("a", "0315T{time}", "{name}\nSUMMARY:Sync\n{ann_accepts}")
  exception = moved("a", "0322T09", "0322T{time}", "CLASS:PRIVATE")
  with_tool(() => {
    expect run("--hide-at 2027-03-22", [series, change]) == run("", [series, change, exception])
    expect run("--hide-at 2027-03-22 --hide sync", [series, change])
      == run("", [series, change.replace(ann_accepts, "")])
  })
}
