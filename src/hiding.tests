// Tries --hide and --hide-at.
import server/scenarios { CommandResult, run_command }
import ./runs { agenda, march, refused, run, with_tool }
import ./samples {
  ann_accepts, ann_listed, berlin, block, export_of, full_steering, hour, moved, titled, with_ann,
}

fn is_found(text: Str, title: Str) -> Bool {
  phrase = Phrase.read(text) else panic("it's blank")
  Hiding { phrases: [phrase] }.matches(titled(title) else panic("Ann attends"))
}

test is_found {
  "STRASSE", "Goethestraße"  => true
  "ΟΔΟΣ", "οδοσήμανση"       => true
  "müller", "MU\u{308}LLER"  => true
  "cafe", "Café"             => false
  " a\u{a0}\nb ", `a\n\nb`   => true
  `a\nb`, `a\nb`             => false
  "mailto:ann", "Sync"       => true
  "attendee", "Sync"         => false
  "sync mailto", "Sync"      => false
  "no title", ""             => true
  "a&lt;b", "a&amp;lt;b"     => true
  "a<b", "a&amp;lt;b"        => false
  "R&amp;D", "R&D"           => false
  "rival ltd", "Rival%20Ltd" => false
}

test "--hide finds a name with another apostrophe, or with HTML's entities" with scenarios {
  texts: List<Text> = [
    "Call O’Brien",
    "L'Oréal",
    "Pricing\nDESCRIPTION:<p>As for AT&amp\\;T</p>",
    "Bid\nDESCRIPTION:Beat Rival&nbsp\\; Ltd",
    "Hiring\nDESCRIPTION:Ask o&#39\\;brien",
    "R&amp\\;D",
    "Ann’s Q&amp\\;A",
  ]
  events = List.filled_by(7, n => hour("e{n}", "030{n + 1}T09", "SUMMARY:{texts[n]}\n{with_ann}"))
  options = `--hide "O'Brien" --hide L’Oréal --hide 'AT&T' --hide 'rival ltd' --hide 'R&amp;D'`
  expected = """
    2027-03-01T09:00 to 10:00 busy (hidden): Call O’Brien
    2027-03-02T09:00 to 10:00 busy (hidden): L'Oréal
    2027-03-03T09:00 to 10:00 busy (hidden): Pricing
    2027-03-04T09:00 to 10:00 busy (hidden): Bid
    2027-03-05T09:00 to 10:00 busy (hidden): Hiring
    2027-03-06T09:00 to 10:00 busy (hidden): R&amp;D
    2027-03-07T09:00 to 10:00 shown: Ann’s Q&amp;A
      ATTENDEE: mailto:ann@client.example
    1 shown, 6 busy
    """
  with_tool(() => {
    expect run("--preview {options}", events) == agenda(expected)
  })
}

// A character as the owner may type it, and as a meeting may have it.
fn any_spelling() -> (Str, Str) {
  apostrophes: List<Str> = ["'", "‘", "’"]
  if each(true, false) {
    return (each(apostrophes), each(apostrophes + ["&apos;", "&#39;"]))
  }

  (plain, entity) =
    each(("&", "&amp;"), ("<", "&lt;"), (">", "&gt;"), ("\"", "&quot;"), (" ", "&nbsp; &nbsp;"))
  (plain, each(plain, entity))
}

test "a name is found however each character is spelled, and wherever it stands" {
  (first, second) = (any_spelling(), any_spelling())
  (typed, written) = ("a{first.0}b{second.0}c", "A{first.1}B{second.1}C")
  places: List<Text> = [
    written,
    "Sync\nDESCRIPTION:<p>{written.replace(";", `\;`)}</p>",
    "Sync\nORGANIZER;CN=\"{written.replace("\"", "^'")}\":mailto:bo@office.example",
  ]
  for text in places {
    expect is_found(typed, text) and is_found(written, text)
    expect not is_found("ab{second.0}c", text)
  }
}

const hide_slice: [u8] = embed "golden/hide.ics"

test "--hide gives the slice of an export without the client in what it matches" with scenarios {
  rival = "ATTENDEE:mailto:bob@Rival.example"
  events: List<Text> = [
    full_steering(rival),
    moved("a", "0315T09", "0315T09", "SUMMARY:Steering\n{ann_accepts}"),
    hour("b", "0302T14", "RRULE:FREQ=WEEKLY;COUNT=3\nSUMMARY:Design\n{ann_accepts}"),
    moved(
      "b",
      "0309T14",
      "0309T15",
      "SUMMARY:Design\nDESCRIPTION:Kim leaves for the rival project\n{ann_accepts}",
    ),
  ]
  edited =
    events.map(event => if event.contains("ival") { event.replace(ann_accepts, "") } else { event })
  with_tool(() => {
    expected = CommandResult { stdout: hide_slice.utf8_lossy() }
    expect run("--hide RIVAL --hide takeover", events) == expected
    expect run("", edited) == expected
  })
}

test "--hide goes by the title and each detail that the client would get" with scenarios {
  alarm = block("VALARM", "DESCRIPTION:Müller")
  events: List<Text> = [
    hour(
      "a",
      "0301T10",
      "SUMMARY:Folded\nDESCRIPTION:Sign with Ri\n val\\,\\nLtd today\n{ann_accepts}",
    ),
    hour(
      "b",
      "0302T10",
      "SUMMARY:By name\nATTENDEE;CN=\"Eva Müller\":mailto:eva@office.example\n{ann_accepts}",
    ),
    hour("c", "0303T10", "SUMMARY:Only in my notes\nCOMMENT:Müller\n{ann_accepts}\n{alarm}"),
    hour("d", "0304T10", "SUMMARY:Ask Müller\n{ann_accepts}"),
    hour("d", "0304T10", "SEQUENCE:1\nSUMMARY:Revised\n{ann_accepts}"),
    hour("e", "0305T10", "SUMMARY:Müller is away\nTRANSP:TRANSPARENT\n{ann_accepts}"),
    hour("f", "0308T10", "SUMMARY:Müller\nCLASS:PRIVATE\n{ann_accepts}"),
    hour("g", "0309T10", "SUMMARY:Rival\\,\nLOCATION:Ltd\n{ann_accepts}"),
    hour("h", "0310T10", "SUMMARY:Lunch with Müller"),
  ]
  expected = """
    2027-03-01T10:00 to 11:00 busy (hidden): Folded
    2027-03-02T10:00 to 11:00 busy (hidden): By name
    2027-03-03T10:00 to 11:00 shown: Only in my notes
    {ann_listed}
    2027-03-04T10:00 to 11:00 shown: Revised
    {ann_listed}
    2027-03-08T10:00 to 11:00 busy (private): Müller
    2027-03-09T10:00 to 11:00 shown: Rival,
      LOCATION: Ltd
    {ann_listed}
    2027-03-10T10:00 to 11:00 busy (not invited): Lunch with Müller
    3 shown, 4 busy
    """
  options = "--preview --hide 'rival,  ltd' --hide MÜLLER --hide location"
  with_tool(() => { expect run(options, events) == agenda(expected) })
}

test "of copies with one SEQUENCE, only the chosen text can hide" with scenarios {
  events: List<Text> = [
    hour("a", "0302T10", "SUMMARY:Rival\nDTSTAMP:20270101T000000Z\n{ann_accepts}"),
    hour("a", "0302T10", "SUMMARY:Clean\nDTSTAMP:20270102T000000Z\n{ann_accepts}"),
  ]
  with_tool(() => {
    expect run("--hide rival", events) == run("", events)
    expect run("--hide clean", events) == run("", [hour("a", "0302T10")])
  })
}

test "a blank TEXT is a wrong argument" with scenarios {
  with_tool(() => {
    result = run("--preview --hide '{each(" ", "", "\u{a0}\t\u{7}")}'", [full_steering()])
    expect result.exit_code == 2 and result.stdout == "" and result.stderr.contains("blank")
  })
}

const hide_at_slice: [u8] = embed "golden/hide_at.ics"

test "--hide-at gives the slice of an export with private exceptions" with scenarios {
  name = "RECURRENCE-ID;RANGE=THISANDFUTURE{berlin("0322T09")}"
  events: List<Text> = [
    full_steering(),
    hour("a", "0322T14", "{name}\nSUMMARY:Steering\n{ann_accepts}"),
  ]
  exceptions: List<Text> = [
    moved("a", "0308T09", "0308T09", "CLASS:PRIVATE"),
    moved("a", "0329T09", "0329T14", "CLASS:PRIVATE"),
  ]
  with_tool(() => {
    expected = CommandResult { stdout: hide_at_slice.utf8_lossy() }
    expect run("--hide-at 2027-03-08T09:00 --hide-at 2027-03-29T14:00", events) == expected
    expect run("", events + exceptions) == expected
  })
}

test "a date hides all that start on it, once they're clipped" with scenarios {
  events: List<Text> = [
    full_steering(),
    "UID:b\nDTSTART;VALUE=DATE:20270226\nDTEND;VALUE=DATE:20270303\nSUMMARY:Workshop\n{ann_accepts}",
    "UID:c\nDTSTART{berlin("0314T20")}\nDURATION:PT14H\nSUMMARY:Migration\n{ann_accepts}",
    hour("d", "0322T12", "SUMMARY:Lunch"),
  ]
  expected = """
    2027-03-01 to 2027-03-02 busy (hidden): Workshop
    2027-03-01T09:00 to 10:00 busy (hidden): Steering
    2027-03-08T09:00 to 10:00 shown: Steering
      LOCATION: Room 4
    {ann_listed}
    2027-03-14T20:00 to 2027-03-15T10:00 shown: Migration
    {ann_listed}
    2027-03-15T09:00 to 10:00 busy (hidden): Steering
    2027-03-22T09:00 to 10:00 shown: Steering
      as on 2027-03-08T09:00
    2027-03-22T12:00 to 13:00 busy (not invited): Lunch
    2027-03-29T09:00 to 10:00 shown: Steering
      as on 2027-03-08T09:00
    4 shown, 4 busy
    """
  options = "--preview --hide-at 2027-03-01 --hide-at 2027-03-15 --hide-at 2027-03-22T12:00"
  with_tool(() => { expect run(options, events) == agenda(expected) })
}

test "a start that the preview doesn't have is a wrong argument" with scenarios {
  events: List<Text> = [
    full_steering(),
    moved("a", "0308T09", "0308T11", "SUMMARY:Steering\n{ann_accepts}"),
    "UID:b\nDTSTART:20270310\nDURATION:P2D\n{ann_accepts}",
    hour("c", "0312T09", "TRANSP:TRANSPARENT"),
  ]
  when =
    each("2027-03-08T09:00", "2027-02-22T09:00", "2027-03-10T00:00", "2027-03-11", "2027-03-12")
  with_tool(() => {
    expect run("{each("", "--preview")} --hide-at 2027-03-01T09:00 --hide-at {when}", events)
      == refused(2, "--hide-at: nothing in the preview starts at \"{when}\"")
  })
}

test "a WHEN of another form is a wrong argument" with scenarios {
  when = each(
    "",
    "-3",
    "20270308",
    "2027-3-8",
    "2027-02-30",
    "2027-03-08T",
    "2027-03-08T09",
    "2027-03-08T9:00",
    "2027-03-08 09:00",
    "2027-03-08t09:00",
    "2027-03-08T09:00:00",
    "2027-03-08T09:00Z",
    "2027-03-07T24:00",
    " 2027-03-08",
  )
  with_tool(() => {
    expect run("--hide-at '{when}'", [full_steering()])
      == refused(2, "--hide-at \"{when}\" isn't like 2027-03-08 or 2027-03-08T09:00")
  })
}

test "a start counts even if hiding takes it out of the preview" with scenarios {
  free = hour("a", "0302T09", "SUMMARY:Away\nTRANSP:TRANSPARENT\n{ann_accepts}")
  options = "--preview --hide-at 2027-03-02T09:00 --hide-at 2027-03-02 {each("", "--hide away")}"
  with_tool(() => { expect run(options, [free]) == agenda("0 shown, 0 busy") })
}

test "a time names both passes through an hour that the clocks repeat" with scenarios {
  events =
    ["003015", "013000"].map(time => "DTSTART:20271031T{time}Z\nDURATION:PT10M\n{ann_accepts}")
  october = march.replace("-03-", "-10-")
  hidden = "2027-10-31T02:30 to 02:40 busy (hidden): (no title)\n"
  with_tool(() => {
    expect run_command("{october} --preview --hide-at 2027-10-31T02:30", input: export_of(events))
      == agenda("{hidden}{hidden}0 shown, 2 busy")
  })
}

test "hiding doesn't change how an export is refused" with scenarios {
  broken: List<Text> = [
    full_steering(),
    hour("b", "0302T09", "SUMMARY:Rival\nRRULE:FREQ=HOURLY\n{ann_accepts}"),
  ]
  options = each("--hide rival", "--hide-at 2027-03-02", "--hide-at 2027-03-03")
  with_tool(() => {
    expect run("", broken).exit_code == 1 and run(options, broken) == run("", broken)
  })
}

// The period stands alone, but an exception for it would take its turn's place in the rule.
test "a hidden period that replaces a turn is like a private exception too" with scenarios {
  period = "RDATE;VALUE=PERIOD{berlin("0322T09")}/PT1H"
  series = hour("a", "0201T09", "RRULE:FREQ=WEEKLY\n{period}\n{each("", ann_accepts)}")
  name = "RECURRENCE-ID;RANGE=THISANDFUTURE{berlin("0315T09")}"
  time = each("09", "14")
  change = hour("a", "0315T{time}", "{name}\nSUMMARY:Sync\n{ann_accepts}")
  exception = moved("a", "0322T09", "0322T{time}", "CLASS:PRIVATE")
  with_tool(() => {
    expect run("--hide-at 2027-03-22", [series, change]) == run("", [series, change, exception])
    expect run("--hide-at 2027-03-22 --hide sync", [series, change])
      == run("", [series, change.replace(ann_accepts, "")])
  })
}
