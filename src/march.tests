// Slices whole exports for March 2027. The owner lives in Berlin, and meets Ann on Mondays at 9:00.
import time { Date }
import tzdata
import ./samples { ann, block, with_ann }
import ./slicer { Slicer }
import ./time_zone { TimeZone }

fn slice_export(export: Str) -> Text {
  home = TimeZone(tzdata.load("Europe/Berlin") else panic("it's built in"))
  first = Date { year: 2027, month: 3, day: 1 }
  var slicer = Slicer(first, first.with_day(31), home, [ann()])
  for line in export.lines() { slicer.add_line(line) }
  slicer.finish()
}

fn export_of(events: [Text]) -> Text {
  block("VCALENDAR", "VERSION:2.0\n" + events.map(body => block("VEVENT", body)).join(""))
}

fn slice(events: [Text]) -> Text { slice_export(export_of(events)) }

// The times and text of a slice's events, each on one line.
fn outline(written: Str) -> List<Text> {
  written.split_text("BEGIN:VEVENT\r\n").list()[1..].map(event => {
    event.lines()
      .filter(line => line.cut(':').0 is not "UID" | "DTSTAMP" | "END" and line != "TRANSP:OPAQUE")
      .join(" ")
  })
}

fn berlin(time: Str) -> Text { ";TZID=Europe/Berlin:2027{time}0000" }
fn utc(time: Str) -> Text { ":2027{time}0000Z" }

fn meeting(title: Str, start: Str, rest: Str = "") -> Text {
  "UID:a\nDTSTART{start}\nDURATION:PT1H\nSUMMARY:{title}\n{with_ann}\n{rest}"
}

fn weekly(rest: Str = "") -> Text {
  meeting("Weekly", berlin("0201T09"), "RRULE:FREQ=WEEKLY\n{rest}")
}

fn canceled(name: Str) -> Text { "UID:a\nRECURRENCE-ID{name}\nSTATUS:CANCELLED" }

// These three give lines of an outline.
fn busy(start: Str, end: Str) -> Text { "DTSTART{utc(start)} DTEND{utc(end)} SUMMARY:Busy" }

fn shown(title: Str, start: Str, end: Str) -> Text {
  "DTSTART{utc(start)} DTEND{utc(end)} SUMMARY:{title} {with_ann}"
}

fn mondays(count: Int, except: [Str] = []) -> Text {
  "DTSTART{berlin("0301T09")} DTEND{berlin("0301T10")} RRULE:FREQ=WEEKLY;COUNT={count};BYDAY=MO "
    + except.map(time => "EXDATE{berlin(time)} ").join("")
    + "SUMMARY:Weekly {with_ann}"
}

test "a private occurrence that's named by its midnight is hidden" {
  name = "RECURRENCE-ID{berlin("0315T00")}"
  hidden = meeting("Salary talk", berlin("0315T09"), "{name}\nCLASS:PRIVATE")
  expect outline(slice([weekly(), hidden])) == [mondays(5, ["0315T09"]), busy("0315T08", "0315T09")]
}

test "midnight cancels that day's occurrence, and another time replaces nothing" {
  extra = meeting("Extra", berlin("0308T11"), "RECURRENCE-ID{berlin("0308T11")}")
  expect outline(slice([weekly("EXDATE{berlin("0322T00")}"), canceled(utc("0314T23")), extra]))
    == [mondays(5, ["0315T09", "0322T09"]), shown("Extra", "0308T10", "0308T11")]
}

test "a date names the earliest of that day's added times" {
  added = weekly("RDATE{berlin("0317T16")},20270317T140000")
  hidden =
    meeting("Salary talk", berlin("0317T14"), "RECURRENCE-ID;VALUE=DATE:20270317\nCLASS:PRIVATE")
  expect outline(slice([added, hidden]))
    == [mondays(5), busy("0317T13", "0317T14"), shown("Weekly", "0317T15", "0317T16")]
}
