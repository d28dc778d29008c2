// Runs the command with --preview.
import server/scenarios { run_command }
import ./runs { agenda, run, with_tool }
import ./samples {
  ann_accepts, ann_listed, berlin, block, export_of, full_steering, hour, meeting, moved, outlook,
}

test "the preview lists each occurrence, after moves and clipping" with scenarios {
  notes = `DESCRIPTION:Budget\, dates\n\nand risks`
  events: List<Text> = [
    full_steering(),
    moved("a", "0315T09", "0315T09", "CLASS:PRIVATE\nSUMMARY:Drop this client?\n{ann_accepts}"),
    moved("a", "0322T09", "0323T11"),
    moved("a", "0405T09", "0325T14", "SUMMARY:Steering\nLOCATION:Room 2\n{notes}\n{ann_accepts}"),
    "UID:b\nDTSTART;VALUE=DATE:20270327\nDTEND;VALUE=DATE:20270405\nSUMMARY:Skiing",
    "UID:c\nDTSTART;VALUE=DATE:20270310\nTRANSP:TRANSPARENT\nSUMMARY:Launch day\n"
      + "STATUS:TENTATIVE\n{ann_accepts}",
    "UID:d\nDTSTART;VALUE=DATE:20270311\nTRANSP:TRANSPARENT\nSUMMARY:Birthday",
  ]
  expected = """
    2027-03-01T09:00 to 10:00 shown: Steering
      LOCATION: Room 4
    {ann_listed}
    2027-03-08T09:00 to 10:00 shown: Steering
      as on 2027-03-01T09:00
    2027-03-10 to 2027-03-10 shown as free: Launch day
      STATUS: TENTATIVE
    {ann_listed}
    2027-03-15T09:00 to 10:00 busy (private): Drop this client?
    2027-03-23T11:00 to 12:00 busy (not invited): (no title)
    2027-03-25T14:00 to 15:00 shown: Steering
      LOCATION: Room 2
      DESCRIPTION: Budget, dates and risks
    {ann_listed}
    2027-03-27 to 2027-03-31 busy (not invited): Skiing
    2027-03-29T09:00 to 10:00 shown: Steering
      as on 2027-03-01T09:00
    5 shown, 3 busy
    """
  with_tool(() => { expect run("--preview", events) == agenda(expected) })
}

test "the preview is on the owner's clock, and in order" with scenarios {
  at_ten = "DTSTART:20270305T090000Z\nDURATION:PT1H"
  new_york = ";TZID=America/New_York:2027"
  events: List<Text> = [
    "UID:a\nDTSTART{berlin("0228T22")}\nDURATION:PT8H\nSUMMARY:Night train",
    "UID:b\nDTSTART:20270331T210000Z\nDURATION:PT4H\nSUMMARY:Release\n"
      + "ORGANIZER;CN=Ann Lee;EMAIL=ann@client.example:urn:uuid:7",
    "UID:c\n{at_ten}\nSUMMARY:  Call\twith \u{7} Ann \nSUMMARY;LANGUAGE=de:Anruf\n"
      + "ATTENDEE:mailto:ann@client.example",
    "UID:d\n{at_ten}\nSUMMARY:Dentist\nCLASS:CONFIDENTIAL",
    "UID:e\n{at_ten}\nSUMMARY:Old title\nDTSTAMP:20270101T000000Z",
    "UID:e\n{at_ten}\nSUMMARY:Pitch\nDTSTAMP:20270102T000000Z",
    "UID:f\nDTSTART:20270305T090000Z\nDURATION:PT30M45S\nSUMMARY: ",
    "UID:g\nDTSTART{new_york}0301T090000\nDURATION:PT1H\nRRULE:FREQ=WEEKLY;INTERVAL=2\n"
      + "SUMMARY:New York\nCLASS:PRIVATE",
    "UID:g\nRECURRENCE-ID{new_york}0329T090000\nDTSTART{new_york}0329T090000\nDURATION:PT1H\n"
      + "SUMMARY:New York\\, with Ann\nCLASS:PUBLIC\n{ann_accepts}",
  ]
  expected = """
    2027-03-01T00:00 to 06:00 busy (not invited): Night train
    2027-03-01T15:00 to 16:00 busy (private): New York
    2027-03-05T10:00 to 10:30 busy (not invited): (no title)
    2027-03-05T10:00 to 11:00 busy (not invited): Pitch
    2027-03-05T10:00 to 11:00 busy (private): Dentist
    2027-03-05T10:00 to 11:00 shown: Call with Ann
      SUMMARY: Anruf
      ATTENDEE: mailto:ann@client.example
    2027-03-15T14:00 to 15:00 busy (private): New York
    2027-03-29T15:00 to 16:00 busy (private): New York, with Ann
    2027-03-31T23:00 to 2027-04-01T00:00 shown: Release
      ORGANIZER: Ann Lee ann@client.example urn:uuid:7
    2 shown, 7 busy
    """
  with_tool(() => { expect run("--preview", events) == agenda(expected) })
}

test "full details break a tie, and `as on` needs the same title too" with scenarios {
  events: List<Text> = [
    hour("a", "0302T09", "SUMMARY:Sync\nURL:b\n{ann_accepts}"),
    hour("b", "0302T09", "SUMMARY:Sync\nURL:a\n{ann_accepts}"),
    hour("c", "0302T09", "SUMMARY:Sync 2\nURL:a\n{ann_accepts}"),
    "UID:d\nDTSTART:20270301\nTRANSP:TRANSPARENT\nURL: b\nSUMMARY:Sync\n"
      + ann_accepts.replace("PARTSTAT=ACCEPTED", "ROLE=CHAIR"),
  ]
  expected = """
    2027-03-01 to 2027-03-01 shown as free: Sync
      URL: b
    {ann_listed}
    2027-03-02T09:00 to 10:00 shown: Sync
      URL: a
    {ann_listed}
    2027-03-02T09:00 to 10:00 shown: Sync
      as on 2027-03-01
    2027-03-02T09:00 to 10:00 shown: Sync 2
      URL: a
    {ann_listed}
    4 shown, 0 busy
    """
  with_tool(() => { expect run("--preview", events) == agenda(expected) })
}

test "an empty slice has an empty preview, and a refused export has none" with scenarios {
  with_tool(() => {
    expect run("--preview", [hour("a", "0401T00")]) == agenda("0 shown, 0 busy")

    broken: List<Text> = [full_steering(), hour("b", "0302T09", "RRULE:FREQ=HOURLY")]
    expect run("", broken).exit_code == 1 and run("--preview", broken) == run("", broken)
  })
}

test "the preview follows the weeks in which only the owner's clocks have changed" with scenarios {
  name = "W. Europe Standard Time"
  call = meeting("Call", ";TZID={name}:20270104T150000", "RRULE:FREQ=WEEKLY")
  export = export_of([call], block("VTIMEZONE", outlook.replace(`Berlin\, Rome`, name)))
  options = "--from 2027-03-08 --to 2027-03-31 --zone America/New_York --client ann@client.example"
  expected = """
    2027-03-08T09:00 to 10:00 shown: Call
      ATTENDEE: mailto:ann@client.example
    2027-03-15T10:00 to 11:00 shown: Call
      as on 2027-03-08T09:00
    2027-03-22T10:00 to 11:00 shown: Call
      as on 2027-03-08T09:00
    2027-03-29T09:00 to 10:00 shown: Call
      as on 2027-03-08T09:00
    4 shown, 0 busy
    """
  with_tool(() => {
    expect run_command("{options} --preview", input: export) == agenda(expected)
  })
}
