import zone
import ./occurrence
import ./samples { at, event_of, for_good, utc, with_ann, zone_named }

// Lists the occurrences in the first week of February 2027 in UTC, for someone who lives in Berlin.
// A shared one has a star.
fn week(bodies: [Text]) -> Text { occurrences(bodies).map(described).sorted().join(" ") }

fn occurrences(bodies: [Text]) -> List<occurrence.Occurrence> {
  start = at("20270201")
  window = Span { start, end: start + 7 * 86_400 }
  home = zone_named("Europe/Berlin")
  events = bodies.map(body => event_of(body))
  var zones = Zones(window)
  schedule = Series.of(events, window, edit zones, home).schedule.trimmed(window)
  schedule.singles + schedule.turns.filter_map(turn => turn.actual)
}

fn described(shown: occurrence.Occurrence) -> Text {
  start = zone.format("%a%H", Moment.from_seconds(shown.span.start))
  "{start}+{(shown.span.end - shown.span.start) / 3600}{if shown.is_private() { "" } else { "*" }}"
}

fn utc_hour(start: Str, rest: Str = "") -> Text { "DTSTART{utc(start)}\nDURATION:PT1H\n{rest}" }

fn utc_moved(from: Str, to: Str, rest: Str = "") -> Text {
  utc_hour(to, "RECURRENCE-ID{utc(from)}\n{rest}")
}

fn standup(rest: Str = "") -> Text {
  utc_hour("0104T09", "RRULE:FREQ=WEEKLY;BYDAY=MO,WE,FR\n{rest}")
}

test "occurrences are moved in, moved out and canceled" {
  expect week([
    utc_moved("0601T09", "0202T15"),
    standup(),
    utc_moved("0201T09", "0301T09"),
    utc_moved("0203T09", "0203T09", "STATUS:CANCELLED"),
  ]) == "Fri09+1 Tue15+1"
}

test "an occurrence may be named in any zone, or by its date" {
  name =
    each(":20270203T090000Z", ":20270203T090000", ";TZID=Asia/Tokyo:20270203T180000", ":20270203")
  expect week([standup("EXDATE{name}")]) == "Fri09+1 Mon09+1"
  expect week([standup(with_ann), utc_hour("0203T09", "RECURRENCE-ID{name}")])
    == "Fri09+1* Mon09+1* Wed09+1"
}

test "an all-day occurrence may be named by a time" {
  name = each("20270203", "20270203T000000", "20270202T230000Z", "20270203T225959Z")
  daily = "DTSTART:20270202\nRRULE:FREQ=DAILY;UNTIL={name}"
  expect week([daily]) == "Mon23+24 Tue23+24"
  expect week(["{daily}\nEXDATE:{name}"]) == "Mon23+24"
}

test "a day's last second in UTC is that day in an UNTIL, and Berlin's next day in an EXDATE" {
  daily = "DTSTART:20270202\nRRULE:FREQ=DAILY"
  expect week(["{daily};UNTIL=20270203T235959Z"]) == "Mon23+24 Tue23+24"
  expect week(["{daily};COUNT=4\nEXDATE:20270203T235959Z"]) == "Mon23+24 Thu23+24 Tue23+24"
}

test "a start that the rule doesn't choose is the first occurrence" {
  expect week([utc_hour("0201T09", "RRULE:FREQ=WEEKLY;BYDAY=TU,WE;COUNT=2")]) == "Mon09+1 Tue09+1"
}

test "added dates count once, and can be replaced" {
  added = utc_hour("0201T09", "RDATE:20270201T090000Z,20270202T100000Z/PT3H,20270203T110000Z")
  expect week([added, utc_moved("0203T11", "0203T12")]) == "Mon09+1 Tue10+3 Wed12+1"
}

test "an added period changes the length of the occurrence at its start" {
  longer = each("", "20270203T090000Z,") + "20270203T090000Z/PT3H"
  expect week([standup("RDATE:{longer}")]) == "Fri09+1 Mon09+1 Wed09+3"
}

test "an exception counts without its series, and beside an EXDATE" {
  expect week([utc_moved("0101T09", "0202T09")]) == "Tue09+1"
  expect week([standup("EXDATE:20270201"), utc_moved("0201T09", "0201T10")])
    == "Fri09+1 Mon10+1 Wed09+1"
}

test "a series' private label and its cancellation cover its exceptions" {
  invited = utc_moved("0201T09", "0201T09", "CLASS:PUBLIC\n{with_ann}")
  expect week([standup(), invited]) == "Fri09+1 Mon09+1* Wed09+1"
  expect week([standup("CLASS:PRIVATE"), invited]) == "Fri09+1 Mon09+1 Wed09+1"
  expect week([standup("STATUS:CANCELLED"), invited]) == ""
}

test "what can't be understood is refused only if it could touch the window" {
  expect week([utc_hour("0101T09", "RRULE:FREQ=HOURLY")]) fails Problem { .. }
  expect week([utc_hour("0101T09", "RRULE:FREQ=HOURLY;UNTIL=20270110")]) == ""
  expect week([utc_hour("0301T09", "RRULE:FREQ=HOURLY")]) == ""
  expect week(["DTSTART:20270203\nDTEND:20270102"]) fails Problem { .. }
  expect week(["DTSTART:20270103\nDTEND:20270102"]) == ""
}

test "an event may outlast the calendar" {
  expect week(["DTSTART:00000101\n" + each("DTEND:99991231", "DURATION:P2000000000W")])
    == "Mon00+168"
}

fn moved_for_good(from: Str, to: Str, rest: Str = "") -> Text {
  for_good(utc_moved(from, to, rest))
}

test "a change to this and later occurrences moves them, however far" {
  expect week([standup(), moved_for_good("0203T09", "0203T14")]) == "Fri14+1 Mon09+1 Wed14+1"
  expect week([
    utc_hour("0104T09", "RRULE:FREQ=DAILY;COUNT=2"),
    moved_for_good("0104T09", "0202T10"),
  ]) == "Tue10+1 Wed10+1"
  expect week([utc_hour("0601T09", "RRULE:FREQ=DAILY"), moved_for_good("0602T09", "0206T10")])
    == "Sat10+1 Sun10+1"
}

test "a lasting change gives way to a later one, and to an occurrence's own exception" {
  changes: List<Text> = [
    moved_for_good("0118T09", "0118T11"),
    moved_for_good("0111T09", "0111T10"),
    utc_moved("0205T09", "0205T07"),
  ]
  expect week(changes + [standup("EXDATE:20270203")]) == "Fri07+1 Mon11+1"
}

test "a lasting change can cancel or hide the rest of a series" {
  expect week([standup(), moved_for_good("0203T09", "0203T09", "STATUS:CANCELLED")]) == "Mon09+1"

  hidden = moved_for_good("0111T09", "0111T09", "CLASS:PRIVATE\n{with_ann}")
  expect week([standup(with_ann), utc_moved("0205T09", "0205T07", with_ann), hidden])
    == "Fri07+1 Mon09+1 Wed09+1"
}

test "a lasting private label covers later exceptions even if the series is missing" {
  hidden = moved_for_good("0203T09", "0203T09", "CLASS:PRIVATE")
  (before, after) =
    (utc_moved("0201T09", "0201T07", with_ann), utc_moved("0205T09", "0205T07", with_ann))
  expect week([after, hidden, before]) == "Fri07+1 Mon07+1* Wed09+1"
}

test "a cancellation needs no start of its own" {
  expect week([standup(), "RECURRENCE-ID:20270203T090000Z\nSTATUS:CANCELLED"]) == "Fri09+1 Mon09+1"
  expect week([standup(), "RECURRENCE-ID:20270203T090000Z"]) fails Problem { .. }
}

test "a private revision of an exception replaces the shared one, even if the series is missing" {
  id = "RECURRENCE-ID:20270203T090000Z\n{with_ann}"
  expect week([utc_hour("0203T09", id), "DTSTART:20270203\nSEQUENCE:1\nCLASS:PRIVATE\n{id}"])
    == "Tue23+24"
}

fn any_start_on(date: Str) -> Text {
  form = each(":#", ":#T070000", ":#T110000Z", ";TZID=America/New_York:#T080000")
  "DTSTART{form.replace("#", date)}\nDURATION:P1D"
}

test "without their series, copies are matched by what they replace, wherever they were moved" {
  names = each(
    [":20270203", ":20270203T090000Z"],
    [":20270203", ":20270202T230000Z"],
    [";TZID=Asia/Tokyo:20270203T180000", ":20270203T090000Z"],
    [";TZID=Asia/Tokyo:20270203T180000", ":20270203T180000"],
  )
  earlier = "{any_start_on("20270202")}\nRECURRENCE-ID{names[each(0, 1)]}\n{with_ann}"
  later = "{any_start_on("20270204")}\nRECURRENCE-ID{names[each(0, 1)]}\nSEQUENCE:1"
  expect week([earlier, later]) == week([later])
}

test "without their series, exceptions to different occurrences all count" {
  names: List<Str> = ["20270203T090000Z", "20270203T150000Z", "20270204"]
  start = any_start_on("20270202")
  expect week(names.map(name => "{start}\nRECURRENCE-ID:{name}")).words().count() == 3
}

test "a lasting change that ends before it starts doesn't wipe out the rest of its series" {
  change = "RECURRENCE-ID;RANGE=THISANDFUTURE:20270111T090000Z"
  expect week([
    standup(),
    "{change}\nDTSTART:20270111T220000Z\nDTEND:20270111T020000Z",
  ]) fails Problem { .. }
}

// Events that give February 3 an occurrence from 9:00 until this hour, in each way that there is.
fn ending_at(end_hour: Str) -> List<Text> {
  day = each("0203", "0103", "0303")
  times = "DTSTART:2027{day}T090000Z\nDTEND:2027{day}T{end_hour}0000Z"
  period = "RDATE;VALUE=PERIOD:20270203T090000Z/20270203T{end_hour}0000Z"
  (monthly, name) = ("RRULE:FREQ=MONTHLY", "RECURRENCE-ID;RANGE=THISANDFUTURE:20270103T090000Z")
  var ways: List<List<Text>> = [["{times}\nRDATE:20270203T090000Z"], [utc_hour("{day}T09", period)]]
  if day != "0303" {
    ways.append([["{times}\n{monthly}"], [utc_hour("0103T09", monthly), "{times}\n{name}"]])
  }

  each(ways)
}

test "however an occurrence gets its length, it's refused exactly if that's negative" {
  if each(true, false) {
    expect week(ending_at("11")) == "Wed09+2"
  } else {
    expect week(ending_at("07")) fails Problem { message: "this event ends before it starts", .. }
  }
}

test "a series that became daily isn't sliced by its old rule" {
  expect week([standup(), moved_for_good("0111T09", "0111T09", "RRULE:FREQ=DAILY")]) fails Problem {
    ..,
  }
}

test "a lasting change may copy its series' rule and dates, and is refused if it has others" {
  line = each("RRULE:FREQ=DAILY", "RDATE:20270202T090000Z", "EXDATE:20270203T090000Z")
  (plain, change) =
    (moved_for_good("0104T09", "0104T10"), moved_for_good("0104T09", "0104T10", line))
  expect week([utc_hour("0104T09", line), change]) == week([utc_hour("0104T09", line), plain])
  expect week([standup(), "{change}\nSTATUS:CANCELLED"]) == ""

  series: List<Text> = each([], [utc_hour("0104T09")], [standup()])
  expect week(series + [change]) fails Problem { .. }
}

// Lists each occurrence's title, and why it's private.
fn memos(bodies: [Text]) -> List<Text> {
  occurrences(bodies).sorted_by(each => each.span.start).map(each => {
    "{each.memo.title?.value else "-"} {each.memo.reason?.name else "shared"}"
  })
}

test "an occurrence's memo has its own title, and says why it's private" {
  expect memos([
    standup("SUMMARY:Standup\nSUMMARY:Second\n{with_ann}"),
    utc_moved("0203T09", "0203T09"),
    utc_moved("0205T09", "0205T09", "SUMMARY:Pay\nCLASS:PRIVATE"),
  ]) == ["Standup shared", "- not_invited", "Pay labeled"]
}

test "a label is the reason for all that it covers" {
  own = utc_moved("0205T09", "0205T09", "SUMMARY:Own\n{each("", with_ann)}")
  expect memos([standup("CLASS:PRIVATE"), own]) == ["- labeled", "- labeled", "Own labeled"]

  change = utc_hour("0203T09", "RECURRENCE-ID;RANGE=THISANDFUTURE:20270203T090000Z\nCLASS:PRIVATE")
  revised = utc_moved("0203T09", "0203T09", "SEQUENCE:1\nSUMMARY:Revised")
  expect memos([standup(), change, revised, own])
    == ["- not_invited", "Revised labeled", "Own labeled"]

  newer = utc_hour("0203T09", "DTSTAMP:20270101T000000Z\nSUMMARY:Newer")
  expect memos([utc_hour("0203T09", "SUMMARY:Older\nCLASS:PRIVATE"), newer]) == ["Newer labeled"]
}

// Lists the planned starts that exceptions are known to have replaced.
fn replaced(bodies: [Text]) -> Text {
  occurrences(bodies)
    .filter_map(shown => if shown.origin is some(:replaced(start)) { start } else { none })
    .sorted()
    .map(start => zone.format("%a%H", Moment.from_seconds(start)))
    .join(" ")
}

test "an exception's origin is the start that it replaces, if the series planned one" {
  expect replaced([standup(), utc_moved("0203T09", "0204T10")]) == "Wed09"
  expect replaced([standup("EXDATE:20270203T090000Z"), utc_moved("0203T09", "0204T10")]) == "Wed09"
  expect replaced([standup("RDATE:20270202T110000Z"), utc_moved("0202T11", "0204T10")]) == "Tue11"
  expect replaced([utc_hour("0202T11"), utc_moved("0202T11", "0204T10")]) == "Tue11"

  expect replaced([standup(), utc_moved(each("0202T09", "0203T11"), "0204T10")]) == ""
  expect replaced([utc_moved("0203T09", "0204T10")]) == ""
}

test "an occurrence that a lasting change only carries along replaces nothing" {
  change = utc_hour("0202T09", "RECURRENCE-ID;RANGE=THISANDFUTURE:20270201T090000Z")
  expect replaced([standup("RDATE:20270202T110000Z"), change, utc_moved("0205T09", "0207T09")])
    == "Mon09 Fri09"
}
