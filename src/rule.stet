// Reads and writes RRULE properties.
import time { DayNumber }
import ./content { Problem, Property }
import ./pattern { Frequency, Interval, NthWeekday, Pattern, Weekday }
import ./times { Stamp, day_of, second_of }

pub data Rule { pattern: Pattern, count: Int? = none, until: Stamp? = none }

// One NAME=value of a rule.
data Part { name: Text, value: Text, line: Int }

pub fn Rule.read(property: Property, start: Stamp) -> Rule {
  parts = parts_of(property)
  named = parts.first_where(part => part.name == "FREQ") else fail property.problem("has no FREQ")
  frequency = Frequency.from_name(named.value.lower_ascii()) else fail named.refusal()
  if Set.of(parts.map(part => part.name)).size < parts.size {
    fail property.problem("repeats a part")
  }

  var rule = Rule { pattern: Pattern { frequency } }
  for part in parts { rule.apply(part, start) }
  rule.pattern = rule.pattern.spelled_out(DayNumber(day_of(start.wall)))
  rule
}

// Whether a rule's UNTIL is before this day in every time zone. Such a rule needn't be understood.
pub fn ends_before(value: Str, day: Int) -> Bool {
  parts_of(Property { name: "RRULE", value }).any(part => {
    part.name == "UNTIL" and Stamp.parse(part.value) is some(until) and day_of(until.wall) + 1 < day
  })
}

fn parts_of(property: Property) -> List<Part> {
  text = property.value.trim().upper_ascii()
  text.split(';').filter(part => not part.is_empty()).map(part => {
    (name, value) = part.cut('=')
    Part { name, value: value else "", line: property.line }
  })
}

fn Rule.apply(edit self, part: Part, start: Stamp) {
  second = second_of(start.wall)
  match part.name {
    "FREQ" => {}
    "INTERVAL" => @pattern.interval = part.positive()
    "COUNT" => @count = part.positive()
    "UNTIL" => @until = Stamp.parse(part.value) else fail part.refusal()
    "WKST" => @pattern.week_start = part.weekday(part.value)
    "BYDAY" => @pattern.weekdays = part.weekdays(@pattern.frequency)
    "BYMONTH" => @pattern.months = part.numbers(1, 12)
    "BYMONTHDAY" => @pattern.month_days = part.numbers(-31, 31)
    "BYYEARDAY" => @pattern.year_days = part.numbers(-366, 366)
    "BYSETPOS" => @pattern.positions = part.numbers(-366, 366)
    // Some programs restate the start's time of day, which changes nothing.
    "BYHOUR" if part.value.to_int() == second / 3600 => {}
    "BYMINUTE" if part.value.to_int() == second / 60 % 60 => {}
    "BYSECOND" if part.value.to_int() == second % 60 => {}
    else => fail part.refusal()
  }
}

fn Part.refusal(self) -> Problem {
  Problem { line: @line, message: "can't follow a rule with {@name}={@value}" }
}

fn Part.positive(self) -> Interval {
  number = @value.to_int() else fail @refusal()
  Interval.of(number) else fail @refusal()
}

fn Part.numbers(self, low: Int, high: Int) -> List<Int> {
  @value.split(',').map(item => @number(item, low, high))
}

fn Part.number(self, text: Str, low: Int, high: Int) -> Int {
  if text.to_int() is some(number) and low <= number <= high and number != 0 { return number }
  fail @refusal()
}

fn Part.weekdays(self, frequency: Frequency) -> List<NthWeekday> {
  @value.split(',').map(item => {
    name = item.last_bytes(2)
    nth = item.trim_suffix(name).trim()
    if nth.is_empty() { return NthWeekday { weekday: @weekday(name) } }
    if frequency is :daily | :weekly { fail @refusal() }
    NthWeekday { weekday: @weekday(name), nth: @number(nth, -53, 53) }
  })
}

fn Part.weekday(self, name: Str) -> Weekday {
  Weekday.from_name(name.lower_ascii()) else fail @refusal()
}

// Makes the RRULE that repeats a pattern `count` times.
pub fn counted_rule(pattern: Pattern, count: Int) -> Property {
  claim result.name == "RRULE" and result.parameters.is_empty()

  var value = "FREQ={pattern.frequency.name};COUNT={count}"
  if pattern.interval > 1 { value.add(";INTERVAL={pattern.interval}") }
  value.add(list_part("BYMONTH", pattern.months))
  value.add(list_part("BYMONTHDAY", pattern.month_days))
  value.add(list_part("BYYEARDAY", pattern.year_days))
  value.add(list_part("BYDAY", pattern.weekdays.map(weekday_text)))
  value.add(list_part("BYSETPOS", pattern.positions))

  // Calendars differ on which day starts a week, so it's stated wherever it matters.
  if pattern.frequency == :weekly and (pattern.interval > 1 or not pattern.positions.is_empty()) {
    value.add(";WKST={pattern.week_start.name}")
  }

  Property { name: "RRULE", value: value.upper_ascii() }
}

pub spec fn is_counted_rule(property: Property, pattern: Pattern, count: Size) -> Bool {
  counted_rule(pattern, count) returns _ and property == counted_rule(pattern, count)
}

fn list_part<T: Shown>(name: Str, items: [T]) -> Text {
  if items.is_empty() { "" } else { ";{name}=" + items.map(item => "{item}").join(",") }
}

fn weekday_text(day: NthWeekday) -> Text {
  if day.nth is some(nth) { "{nth}{day.weekday.name}" } else { day.weekday.name }
}
