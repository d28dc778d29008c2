fn day(date: Str) -> DayNumber { (Date.parse(date) else panic("not a date")).day_number() }

fn dates(pattern: Pattern, start: Str, count: Int?, from: Str, to: Str) -> Text {
  days = pattern.spelled_out(day(start)).days(day(start), count, day(from), day(to))
  days.map(number => "{Date.from_day_number(number)}").join(" ")
}

test "a count includes the days before the range" {
  pattern = Pattern { frequency: :daily, interval: 2 }
  expect dates(pattern, "2027-01-28", 4, "2027-02-01", "2027-02-28") == "2027-02-01 2027-02-03"
}

test "an interval keeps the phase of the start" {
  pattern = Pattern { frequency: :weekly, interval: 2 }
  expect dates(pattern, "2026-12-28", none, "2027-02-01", "2027-02-28") == "2027-02-08 2027-02-22"
}

test "a period that lacks the day is skipped and not counted" {
  expect dates(Pattern { frequency: :monthly }, "2027-01-31", 3, "2027-02-01", "2027-12-31")
    == "2027-03-31 2027-05-31"
  expect dates(Pattern { frequency: :yearly }, "2096-02-29", 2, "2097-01-01", "2200-01-01")
    == "2104-02-29"
}

test "positions are found at both ends of the calendar" {
  pattern = Pattern { frequency: :yearly, month_days: [1, -1], positions: [1, -1] }
  expect dates(pattern, "0000-01-01", none, "0000-01-01", "0000-12-31") == "0000-01-01 0000-12-31"
  expect dates(pattern, "0000-01-01", none, "9999-01-01", "9999-12-31") == "9999-01-01 9999-12-31"
}
