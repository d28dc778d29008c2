// Helpers that run the command on an export for March 2027, in Berlin and with Ann as the client.
import server/scenarios { CommandResult, run_command }
import ./main as command
import ./samples { block }

pub const march =
  "--from 2027-03-01 --to 2027-03-31 --zone Europe/Berlin --client ann@client.example"

pub fn run(options: Str, events: [Text]) -> CommandResult {
  export = block("VCALENDAR", "VERSION:2.0\n" + events.map(body => block("VEVENT", body)).join(""))
  run_command("{march} {options}", input: export.replace("\n", "\r\n"))
}

pub fn with_tool(scene: fn()) { scenarios.run(command.main, autostart: false, scene) }

pub fn agenda(lines: Str) -> CommandResult {
  CommandResult { stdout: "For you alone. Don't send this.\n{lines}\n" }
}

pub fn berlin(time: Str) -> Text { ";TZID=Europe/Berlin:2027{time}0000" }

pub fn hour(uid: Str, start: Str, rest: Str = "") -> Text {
  "UID:{uid}\nDTSTART{berlin(start)}\nDURATION:PT1H\n{rest}"
}

pub fn moved(uid: Str, from: Str, to: Str, rest: Str = "") -> Text {
  hour(uid, to, "RECURRENCE-ID{berlin(from)}\n{rest}")
}
