// Runs the command with --mark-moves.
import server/scenarios { CommandResult }
import ./runs { agenda, run, with_tool }
import ./samples { ann_listed, berlin, hour, moved, with_ann_lee }

const steering = "SUMMARY:Steering\n{with_ann_lee}"

fn mondays() -> Text { hour("a", "0201T09", "RRULE:FREQ=WEEKLY\n{steering}") }

const moved_slice: [u8] = embed "golden/moved.ics"

test "another day gets a note, and another time doesn't" with scenarios {
  events: List<Text> = [
    mondays(),
    moved("a", "0308T09", "0309T14", steering),
    moved("a", "0315T09", "0315T11", steering),
  ]
  with_tool(() => {
    expect run("--mark-moves", events) == CommandResult { stdout: moved_slice.utf8_lossy() }
    expect not run(each("", "--preview"), events).stdout.contains("moved")
  })
}

test "the preview has the note in the title, even of what's shown as free" with scenarios {
  events: List<Text> = [
    mondays(),
    moved("a", "0308T09", "0309T09", steering),
    moved("a", "0315T09", "0315T09", "SUMMARY:Steering\nLOCATION:Room 2\n{with_ann_lee}"),
    hour("a", "0326T09", "RECURRENCE-ID;VALUE=DATE:20270329\nTRANSP:TRANSPARENT\n{steering}"),
  ]
  expected = """
    2027-03-01T09:00 to 10:00 shown: Steering
    {ann_listed}
    2027-03-09T09:00 to 10:00 shown: Steering (moved from 2027-03-08)
    {ann_listed}
    2027-03-15T09:00 to 10:00 shown: Steering
      LOCATION: Room 2
    {ann_listed}
    2027-03-22T09:00 to 10:00 shown: Steering
      as on 2027-03-01T09:00
    2027-03-26T09:00 to 10:00 shown as free: Steering (moved from 2027-03-29)
    {ann_listed}
    5 shown, 0 busy
    """
  with_tool(() => {
    expect run("--mark-moves --preview", events) == agenda(expected)
  })
}

test "both days are on the owner's clock" with scenarios {
  new_york = ";TZID=America/New_York:2027"
  call = "UID:n\nDURATION:PT1H\nSUMMARY:Call\n{with_ann_lee}"
  events: List<Text> = [
    "{call}\nDTSTART{new_york}0301T190000\nRRULE:FREQ=WEEKLY;COUNT=4",
    "{call}\nRECURRENCE-ID{new_york}0308T190000\nDTSTART{new_york}0309T080000",
    "{call}\nRECURRENCE-ID:20270315T230000Z\nDTSTART{new_york}0315T100000",
  ]
  expected = """
    2027-03-02T01:00 to 02:00 shown: Call
    {ann_listed}
    2027-03-09T14:00 to 15:00 shown: Call
      as on 2027-03-02T01:00
    2027-03-15T15:00 to 16:00 shown: Call (moved from 2027-03-16)
    {ann_listed}
    2027-03-23T00:00 to 01:00 shown: Call
      as on 2027-03-02T01:00
    4 shown, 0 busy
    """
  with_tool(() => {
    expect run("--mark-moves --preview", events) == agenda(expected)
  })
}

const all_day_slice: [u8] = embed "golden/moved_all_day.ics"

test "all-day occurrences and added dates get notes" with scenarios {
  date = ";VALUE=DATE:2027"
  title = `SUMMARY;LANGUAGE=en:Workshop on prices\, terms and delivery`
  events: List<Text> = [
    "UID:w\nDTSTART{date}0303\nRRULE:FREQ=WEEKLY;COUNT=3\nRDATE{date}0323\nSUMMARY:Workshop\n{with_ann_lee}",
    "UID:w\nRECURRENCE-ID{date}0310\nDTSTART{date}0311\n{title}\n{with_ann_lee}",
    "UID:w\nRECURRENCE-ID{date}0323\nDTSTART{date}0325\nSUMMARY:Workshop\n{with_ann_lee}",
  ]
  with_tool(() => {
    expect run("--mark-moves", events) == CommandResult { stdout: all_day_slice.utf8_lossy() }
  })
}

test "a lasting change gets a note, and what it carries along doesn't" with scenarios {
  events: List<Text> = [
    mondays(),
    hour("a", "0316T09", "RECURRENCE-ID;RANGE=THISANDFUTURE{berlin("0315T09")}\n{steering}"),
    moved("a", "0329T09", "0331T09", steering),
  ]
  expected = """
    2027-03-01T09:00 to 10:00 shown: Steering
    {ann_listed}
    2027-03-08T09:00 to 10:00 shown: Steering
      as on 2027-03-01T09:00
    2027-03-16T09:00 to 10:00 shown: Steering (moved from 2027-03-15)
    {ann_listed}
    2027-03-23T09:00 to 10:00 shown: Steering
      as on 2027-03-01T09:00
    2027-03-31T09:00 to 10:00 shown: Steering (moved from 2027-03-29)
    {ann_listed}
    5 shown, 0 busy
    """
  with_tool(() => {
    expect run("--mark-moves --preview", events) == agenda(expected)
  })
}

test "there's no note without a title, a series or a planned occurrence" with scenarios {
  events: List<Text> = [
    mondays(),
    moved("a", "0308T09", "0309T09", with_ann_lee),
    moved("a", "0317T09", "0318T09", steering),
    moved("lone", "0324T09", "0325T09", "SUMMARY:Review\n{with_ann_lee}"),
  ]
  expected = """
    2027-03-01T09:00 to 10:00 shown: Steering
    {ann_listed}
    2027-03-09T09:00 to 10:00 shown: (no title)
    {ann_listed}
    2027-03-15T09:00 to 10:00 shown: Steering
      as on 2027-03-01T09:00
    2027-03-18T09:00 to 10:00 shown: Steering
      as on 2027-03-01T09:00
    2027-03-22T09:00 to 10:00 shown: Steering
      as on 2027-03-01T09:00
    2027-03-25T09:00 to 10:00 shown: Review
    {ann_listed}
    2027-03-29T09:00 to 10:00 shown: Steering
      as on 2027-03-01T09:00
    7 shown, 0 busy
    """
  with_tool(() => {
    expect run("--mark-moves --preview", events) == agenda(expected)
  })
}

test "--hide doesn't search the note, and a busy line has none" with scenarios {
  events: List<Text> = [
    mondays(),
    moved("a", "0308T09", "0309T09", steering),
    moved("a", "0315T09", "0316T09", steering),
  ]
  expected = """
    2027-03-01T09:00 to 10:00 shown: Steering
    {ann_listed}
    2027-03-09T09:00 to 10:00 shown: Steering (moved from 2027-03-08)
    {ann_listed}
    2027-03-16T09:00 to 10:00 busy (hidden): Steering
    2027-03-22T09:00 to 10:00 shown: Steering
      as on 2027-03-01T09:00
    2027-03-29T09:00 to 10:00 shown: Steering
      as on 2027-03-01T09:00
    4 shown, 1 busy
    """
  options = "--mark-moves --preview --hide moved --hide-at 2027-03-16"
  with_tool(() => { expect run(options, events) == agenda(expected) })
}

// The slice's SUMMARY lines that have a note.
fn noted(events: [Text]) -> Text {
  slice = run("--mark-moves", events).stdout
  slice.lines().filter(line => line.contains("(moved")).join("\n")
}

test "no note names a day outside the window" with scenarios {
  daily = hour("a", "0201T00", "RRULE:FREQ=DAILY\nRDATE{berlin("0228T23")}\n{steering}")
  with_tool(() => {
    outside = each("0201T00", "0228T00", "0228T23", "0401T00", "0601T00")
    events: List<Text> = [daily, moved("a", outside, "0310T09", steering)]
    option = each("", "--preview")
    expect run("--mark-moves {option}", events) == run(option, events)

    day = each("01", "31")
    expect noted([daily, moved("a", "03{day}T00", "0310T09", steering)])
      == "SUMMARY:Steering (moved from 2027-03-{day})"
  })
}

test "no note tells that an occurrence starts before the window" with scenarios {
  overnight = "UID:a\nDTSTART{berlin("0228T22")}\nDURATION:PT8H\n{steering}\nRECURRENCE-ID"
  with_tool(() => {
    expect noted([mondays(), overnight + berlin("0301T09")]) == ""
    expect noted([mondays(), overnight + berlin("0308T09")])
      == "SUMMARY:Steering (moved from 2027-03-08)"
  })
}

fn noted_with(titles: Str) -> Text {
  noted([mondays(), moved("a", "0308T09", "0309T09", "{titles}\n{with_ann_lee}")])
}

test "only the first SUMMARY gets a note, unless it's blank" with scenarios {
  with_tool(() => {
    title = each("Sync", "(no title)", " Sync ", `Sync\`, "Sync (moved from 2027-03-01)")
    expect noted_with("SUMMARY:{title}\nSUMMARY:Second")
      == "SUMMARY:{title} (moved from 2027-03-08)"
    expect noted_with("SUMMARY:{each("", " \t", `\n`, "\u{a0}\u{7}")}\nSUMMARY:Second") == ""
  })
}

test "the note counts for the preview's order, and for `as on`" with scenarios {
  events: List<Text> = [
    hour("a", "0308T09", "SUMMARY:Sync\n{with_ann_lee}"),
    moved("a", "0308T09", "0309T09", "SUMMARY:Sync\n{with_ann_lee}"),
    hour("b", "0309T09", "SUMMARY:Sync (a)\n{with_ann_lee}"),
    hour("c", "0310T09", "SUMMARY:Sync (moved from 2027-03-08)\n{with_ann_lee}"),
  ]
  expected = """
    2027-03-09T09:00 to 10:00 shown: Sync (a)
    {ann_listed}
    2027-03-09T09:00 to 10:00 shown: Sync (moved from 2027-03-08)
    {ann_listed}
    2027-03-10T09:00 to 10:00 shown: Sync (moved from 2027-03-08)
      as on 2027-03-09T09:00
    3 shown, 0 busy
    """
  with_tool(() => {
    expect run("--mark-moves --preview", events) == agenda(expected)
  })
}

test "--help describes the option" with scenarios {
  with_tool(() => {
    expect run("--help", []).stdout.contains("--mark-moves      add \"(moved from")
  })
}
