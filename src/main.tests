// These tests run the real main on a simulated machine.
import tasks
import server/scenarios { CommandResult, run_command, start_command }
import ./runs { refused, slicer_for, with_tool }
import ./samples { berlin, export_of, hour, utc, with_ann }

const export: [u8] = embed "../example/work.ics"
const expected: [u8] = embed "../example/february.ics"
const february = "--from 2027-02-01 --to 2027-02-28 --zone Europe/Berlin"

fn with_example(scene: fn()) {
  scenarios.run(main, autostart: false, files: [("work.ics", export.utf8_lossy())], scene)
}

test "the example, from a file or from standard input" with scenarios {
  with_example(() => {
    sliced = CommandResult { stdout: expected.utf8_lossy() }
    expect run_command("work.ics {february} --client ann@client.example") == sliced

    from_windows = "\u{feff}" + export.utf8_lossy().replace("\n", "\r\n")
    expect run_command("{february} --client a@b --client @client.example", input: from_windows)
      == sliced
  })
}

test "with no client, everything is a busy block" with scenarios {
  with_example(() => {
    slice = run_command("work.ics {february}").stdout
    expect slice.count("SUMMARY:") == 4 and slice.count("SUMMARY:Busy\r\n") == 4
  })
}

test "an export that was cut short gives no slice" with scenarios {
  with_example(() => {
    cut_short = export.utf8_lossy().replace("END:VCALENDAR", "")
    expect run_command(february, input: cut_short)
      == refused(1, "line 1: the export ends before this VCALENDAR does")
  })
}

test "mistakes on the command line" with scenarios {
  with_example(() => {
    expect run_command("x {february}") == refused(2, `"x": no such file or folder`)
    expect run_command("{february}er") == refused(2, `unknown time zone "Europe/Berliner"`)
    expect run_command("--from 2027-02-01 --to 9999-12-31 --zone UTC")
      == refused(2, "dates must be in the years 1 to 9998")
    expect run_command("--from 2027-02-02 --to 2027-02-01 --zone UTC").stderr
      .contains("--to is before --from")
    expect run_command("{february} --client ann").stderr.contains("must be an address")
    expect run_command("--help").stdout.contains("usage")
  })
}

test "without --zone there's no slice" with scenarios {
  start = "DTSTART;TZID=America/Vancouver:20270301T000000"
  launch = "UID:a\n{start}\nDURATION:PT1H\nSUMMARY:Launch\n{with_ann}"
  options = "--from 2027-02-01 --to 2027-02-28 --client ann@client.example {each("", "--preview")}"
  with_example(() => {
    outcome = run_command(options, input: export_of([launch]))
    expect outcome.exit_code == 2 and outcome.stdout.is_empty()
    expect outcome.stderr.lines()[0].contains("--zone")
  })
}

// Changes one byte of a valid input, or truncates the input there.
test "damaged input doesn't hang the program" (position: u16, new_byte: u8?) {
  var input = copy export
  index = Int(position) % input.size
  if new_byte is some(byte) { input[index] = byte } else { input.truncate(index) }
  first = Date { year: 2027, month: 2, day: 1 }
  _ = tasks.isolated(
    limits: tasks.Limits { cpu: :total(1s), memory: 1 << 28 },
    () => slicer_for(input, first, first.with_day(28), "UTC").slice().size catch Problem(problem) {
      problem.line
    },
  )
}

test "a reader that goes away ends the tool with 141" with scenarios {
  with_example(() => {
    process = start_command("work.ics {february}")
    process.close_output()
    expect process.wait_for_exit(1m) == 141
  })
}

test "the example's preview, with two meetings hidden" with scenarios {
  with_example(() => {
    options = "--client ann@client.example --hide 'room 2' --hide-at 2027-02-08T10:00 --preview"
    lines = run_command("work.ics {february} {options}").stdout.lines().map(line => "{line}")
    expect lines.filter(line => line.contains("hidden")) == [
      "2027-02-08T10:00 to 11:00 busy (hidden): Project sync",
      "2027-02-25T10:00 to 11:00 busy (hidden): Project sync",
    ]
    expect lines.last() == "2 shown, 6 busy"
  })
}

const monthly_slice: [u8] = embed "golden/monthly.ics"

test "monthly rules are trimmed for everyone at a domain, and not for one like it" with scenarios {
  month_end = """
    UID:a
    DTSTART:20250131T140000Z
    DURATION:PT1H
    RRULE:FREQ=MONTHLY;BYDAY=MO,TU,WE,TH,FR;BYSETPOS=-1;COUNT=27
    SUMMARY:Month end
    ATTENDEE:mailto:joe@client.example
    """
  invoices = """
    UID:b
    DTSTART:20260115T090000Z
    DURATION:PT30M
    RRULE:FREQ=MONTHLY;BYMONTHDAY=15,30
    SUMMARY:Invoices
    ORGANIZER:mailto:Ann@Client.Example
    """
  lookalike = "UID:c\nDTSTART{utc("0210T09")}\nDURATION:PT1H\nSUMMARY:Lookalike\n{with_ann}.org"
  options = "--from 2027-02-01 --to 2027-04-30 --zone Europe/Berlin --client @client.example"
  with_tool(() => {
    expect run_command(options, input: export_of([month_end, invoices, lookalike]))
      == CommandResult { stdout: monthly_slice.utf8_lossy() }
  })
}

const no_client_slice: [u8] = embed "golden/no_client.ics"

test "with no client, a busy series still follows the owner's clocks" with scenarios {
  rule = "RRULE:FREQ=DAILY;INTERVAL=3;COUNT=31\nEXDATE{berlin("0326T09")}"
  physio = hour("a", "0101T09", "{rule}\nSUMMARY:Physio\nLOCATION:Clinic\n{with_ann}")
  scenarios.run(main, autostart: false, files: [("work.ics", export_of([physio]))], () => {
    expect run_command("work.ics --from 2027-03-22 --to 2027-04-11 --zone Europe/Berlin")
      == CommandResult { stdout: no_client_slice.utf8_lossy() }
  })
}
