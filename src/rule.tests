import time { Date }
import ./samples { at, stamp }

fn read_rule(value: Str, start: Str = "20270201T093000") -> Rule {
  Rule.read(Property { name: "RRULE", value }, stamp(start))
}

// Lists the first days of a rule as MMDD.
fn first_days(start: Str, value: Str, count: Int) -> Text {
  first = DayNumber(day_of(at(start)))
  days = read_rule(value, start).pattern.days(first, count, first, first + 5000)
  days.map(day => "{Date.from_day_number(day)}"[5..].replace("-", "")).join(" ")
}

test "the examples of RFC 5545, section 3.8.5.3" {
  (start, value, expected) = each(
    ("19970902", "FREQ=DAILY;INTERVAL=10", "0902 0912 0922 1002 1012"),
    ("19970901", "FREQ=WEEKLY;INTERVAL=2;WKST=SU;BYDAY=MO,WE,FR", "0901 0903 0905 0915 0917"),
    ("19970805", "FREQ=WEEKLY;INTERVAL=2;BYDAY=TU,SU;WKST=MO", "0805 0810 0819 0824"),
    ("19970805", "FREQ=WEEKLY;INTERVAL=2;BYDAY=TU,SU;WKST=SU", "0805 0817 0819 0831"),
    ("19970907", "FREQ=MONTHLY;INTERVAL=2;BYDAY=1SU,-1SU", "0907 0928 1102 1130 0104 0125"),
    ("19970922", "FREQ=MONTHLY;BYDAY=-2MO", "0922 1020 1117 1222 0119 0216"),
    ("19970928", "FREQ=MONTHLY;BYMONTHDAY=-3", "0928 1029 1128 1229 0129 0226"),
    ("19970902", "FREQ=MONTHLY;BYDAY=FR;BYMONTHDAY=13", "0213 0313 1113 0813 1013"),
    ("19970904", "FREQ=MONTHLY;BYDAY=TU,WE,TH;BYSETPOS=3", "0904 1007 1106"),
    ("19970929", "FREQ=MONTHLY;BYDAY=MO,TU,WE,TH,FR;BYSETPOS=-2", "0929 1030 1127 1230 0129"),
    ("20070115", "FREQ=MONTHLY;BYMONTHDAY=15,30", "0115 0130 0215 0315 0330"),
    ("19970610", "FREQ=YEARLY;BYMONTH=6,7", "0610 0710 0610"),
    ("19970101", "FREQ=YEARLY;INTERVAL=3;BYYEARDAY=1,100,200", "0101 0410 0719 0101 0409 0718"),
    ("19970519", "FREQ=YEARLY;BYDAY=20MO", "0519 0518 0517"),
    ("19970313", "FREQ=YEARLY;BYMONTH=3;BYDAY=TH", "0313 0320 0327 0305"),
  )
  expect first_days(start, value, expected.words().count()) == expected
}

test "a rule's end is read" {
  expect read_rule("freq=daily;count=3;").count == 3
  expect read_rule("UNTIL=20270301;FREQ=DAILY").until == stamp("20270301")
}

expect read_rule("FREQ=DAILY;BYHOUR=9;BYMINUTE=30;BYSECOND=0") == read_rule("FREQ=DAILY")

test "a rule that can't be followed is refused" {
  part = each(
    "BYHOUR=9,15",
    "BYWEEKNO=2",
    "INTERVAL=0",
    "COUNT=0",
    "UNTIL=SOON",
    "BYDAY=1MO",
    "BYDAY=",
    "BYMONTH=13",
    "BYSETPOS=0",
    "FREQ=DAILY",
  )
  expect read_rule("FREQ=WEEKLY;{part}") fails Problem { .. }
  expect read_rule("COUNT=3") fails Problem { message: "RRULE has no FREQ", .. }
  expect read_rule("FREQ=HOURLY") fails Problem {
    message: "can't follow a rule with FREQ=HOURLY",
    ..,
  }
}

test "a rule is written as it was read" {
  value = each(
    "FREQ=DAILY;COUNT=2",
    "FREQ=WEEKLY;COUNT=2;INTERVAL=2;BYDAY=TU,SU;WKST=SU",
    "FREQ=WEEKLY;COUNT=2;BYDAY=TU,SU;BYSETPOS=1;WKST=SU",
    "FREQ=MONTHLY;COUNT=2;BYDAY=1SU,-1SU;BYSETPOS=-1",
    "FREQ=YEARLY;COUNT=2;BYMONTH=1,2;BYMONTHDAY=-1;BYYEARDAY=31",
  )
  expect counted_rule(read_rule(value).pattern, 2).value == value
}

type Month = Int where 1 <= it <= 12
type Place = Int where -31 <= it <= 31 and it != 0

// The parts of any rule that can be read, with numbers that all of its lists allow.
data Choices {
  months: List<Month>,
  month_days: List<Place>,
  year_days: List<Place>,
  weekdays: List<(Weekday, Place?)>,
  positions: List<Place>,
}

test "a written rule is read back with the same count and days" (
  frequency: Frequency,
  interval: Interval,
  week_start: Weekday,
  choices: Choices,
  count: Interval,
) {
  start = DayNumber(day_of(at("20270201")))
  pattern = Pattern {
    frequency,
    interval,
    week_start,
    months: choices.months.map(month => Int(month)),
    month_days: choices.month_days.map(place => Int(place)),
    year_days: choices.year_days.map(place => Int(place)),
    weekdays: choices.weekdays.map(((weekday, nth)) => NthWeekday {
      weekday,
      nth: if frequency is :monthly | :yearly { nth } else { none },
    }),
    positions: choices.positions.map(place => Int(place)),
  }.spelled_out(start)

  read = read_rule(counted_rule(pattern, count).value)
  expect read == Rule { pattern: Pattern { ..pattern, week_start: read.pattern.week_start }, count }

  // The start of the week may be left out, but only where it changes nothing.
  expect read.pattern.days(start, none, start, start + 60)
    == pattern.days(start, none, start, start + 60)
}
