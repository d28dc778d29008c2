// Slices exports in which a change to "this and all later" occurrences was revised.
import ./content { Problem }
import ./runs { busy_line, mondays_line, outline, slice }
import ./samples { berlin, for_good, meeting, weekly, with_ann }

fn revision(number: Int, title: Str, start: Str, rest: Str = "") -> Text {
  meeting(title, berlin(start), "SEQUENCE:{number}\nRECURRENCE-ID{berlin("0315T09")}\n{rest}")
}

test "revising a lasting change's first occurrence leaves the later ones moved and private" {
  change = for_good(revision(1, "Dispute", "0315T14", "CLASS:PRIVATE"))
  expect outline(slice([weekly(), change, revision(2, "Dispute, later", "0315T16")])) == [
    mondays_line(2),
    busy_line("0315T15", "0315T16"),
    busy_line("0322T13", "0322T14"),
    busy_line("0329T12", "0329T13"),
  ]
}

test "a lasting private label outlives every revision but a lasting one, even without its series" {
  series: List<Text> = each([], [weekly()])
  later = meeting("Later", berlin("0323T09"), "RECURRENCE-ID{berlin("0322T09")}")
  change = for_good(revision(1, "Dispute", "0315T14", "CLASS:PRIVATE"))
  revised = revision(2, "Revised", "0315T16")
  expect slice(series + [later, change, revised])
    == slice(series + [later, change, revised].map(event => event.replace(with_ann, "")))
  expect slice(series + [later, change, for_good(revised)])
    == slice(series + [later, for_good(revised)])
}

test "a lasting change that can't be followed is refused even if its first occurrence was revised" {
  series: List<Text> = each([], [weekly()])
  fault: Text = each("DTEND{berlin("0315T13")}", "RRULE:FREQ=DAILY")
  change = for_good(revision(1, "Dispute", "0315T14")).replace("DURATION:PT1H", fault)
  revised = revision(2, "Revised", "0315T16", each("", "STATUS:CANCELLED"))
  expect slice(series + [change, revised]) fails Problem { .. }
}
