// Helpers that run the Slicer or the whole command. Unless a test says otherwise, the window is
// March 2027, the owner lives in Berlin, and the client is Ann.
import time { Date }
import server/scenarios { CommandResult, run_command }
import ./main as command
import ./slicer { Slicer }
import ./samples { berlin, export_of, only_ann, utc, with_ann, zone_named }

// A Slicer that has read the export.
pub fn slicer_for(export: [u8], from: Date, to: Date, home: Str = "Europe/Berlin") -> Slicer {
  var slicer = Slicer(from, to, zone_named(home), only_ann())
  for line in export.split('\n') { slicer.add_line(line) }
  slicer
}

// The month has to have 31 days.
pub fn slice_export(export: Str, month: Int = 3) -> Text {
  first = Date.of(2027, month, 1) else panic("not a month")
  slicer_for(export, first, first.with_day(31)).slice()
}

pub fn slice(events: [Text]) -> Text { slice_export(export_of(events)) }

// The times and text of a slice's events, each on one line.
pub fn outline(written: Str) -> List<Text> {
  written.split_text("BEGIN:VEVENT\r\n").list()[1..].map(event => {
    event.lines()
      .filter(line => line.cut(':').0 is not "UID" | "DTSTAMP" | "END" and line != "TRANSP:OPAQUE")
      .join(" ")
  })
}

// These three give lines of an outline.
pub fn busy_line(start: Str, end: Str) -> Text {
  "DTSTART{utc(start)} DTEND{utc(end)} SUMMARY:Busy"
}

pub fn shown_line(title: Str, start: Str, end: Str) -> Text {
  "DTSTART{utc(start)} DTEND{utc(end)} SUMMARY:{title} {with_ann}"
}

pub fn mondays_line(count: Int, except: [Str] = []) -> Text {
  "DTSTART{berlin("0301T09")} DTEND{berlin("0301T10")} RRULE:FREQ=WEEKLY;COUNT={count};BYDAY=MO "
    + except.map(time => "EXDATE{berlin(time)} ").join("")
    + "SUMMARY:Weekly {with_ann}"
}

pub const march =
  "--from 2027-03-01 --to 2027-03-31 --zone Europe/Berlin --client ann@client.example"

pub fn with_tool(scene: fn()) { scenarios.run(command.main, autostart: false, scene) }

// Call this inside `with_tool`.
pub fn run(options: Str, events: [Text], home: Str = "Europe/Berlin") -> CommandResult {
  input = export_of(events).replace("\n", "\r\n")
  run_command("{march.replace("Europe/Berlin", home)} {options}", input: input)
}

pub fn agenda(lines: Str) -> CommandResult {
  CommandResult { stdout: "For you alone. Don't send this.\n{lines}\n" }
}

pub fn refused(exit_code: u8, message: Str) -> CommandResult {
  CommandResult { exit_code, stderr: "calslice: {message}\n" }
}
