// Dates, times and lengths of time, as iCalendar writes them.
import time { Date, DayNumber }
import ./busy_block { is_bare_stamp, is_length_text, is_nameless, is_offset_text }
import ./content { Parameter, Property }

pub const day_seconds = 86_400

// Seconds since the start of 1970 in UTC.
pub type Instant = Int

// From `start` up to `end`, which isn't included.
pub data Span { start: Instant, end: Instant }

// Returns none if the span neither starts in the window nor reaches into it.
pub fn Span.part_in(self, window: Span) -> Span? {
  if @start >= window.end or (@start < window.start and @end <= window.start) { return none }
  Span { start: max(@start, window.start), end: min(@end, window.end) }
}

// What a clock on the wall shows, as seconds from when it showed the start of 1970. It takes a time
// zone to turn this into an Instant.
pub type Wall = Int

pub fn day_of(wall: Wall) -> Int { wall.floor_div(day_seconds) }
pub fn second_of(wall: Wall) -> Int { wall.floor_mod(day_seconds) }

// Whose clock a time is read on. A date and a floating time belong to no zone of their own.
pub type Frame = date | floating | utc | zoned(Text)

pub data Stamp { wall: Wall, frame: Frame }

// Reads 20270201, 20270201T090000 or 20270201T090000Z.
pub fn Stamp.parse(text: [u8], zone_name: Str? = none) -> Stamp? {
  date = try Date.of(try digits(text, 0, 4), try digits(text, 4, 6), try digits(text, 6, 8))
  midnight = date.day_number() * day_seconds
  if text.size == 8 { return Stamp { wall: midnight, frame: :date } }

  if text.get(8) != 'T' { return none }
  wall = midnight + try parse_time_of_day(try text.slice(9, 15))
  if text[15..] == "Z".bytes { return Stamp { wall, frame: :utc } }
  if text.size > 15 { return none }
  Stamp { wall, frame: if zone_name is some(name) { :zoned(name) } else { :floating } }
}

// Reads HHMMSS as seconds.
fn parse_time_of_day(text: [u8]) -> Int? {
  (hour, minute, second) = (try digits(text, 0, 2), try digits(text, 2, 4), try digits(text, 4, 6))
  if text.size != 6 or hour > 23 or minute > 59 or second > 59 { return none }
  hour * 3600 + minute * 60 + second
}

fn digits(text: [u8], from: Int, to: Int) -> Int? { (try text.slice(from, to)).parse_digits(10) }

// Reads one of the times in a property's value.
pub fn read_stamp(property: Property, text: Str) -> Stamp {
  Stamp.parse(text.trim(), property.parameter("TZID"))
    else fail property.problem("isn't a date or a time")
}

// The same time of day on another day.
pub fn Stamp.on(self, day: Int) -> Stamp {
  Stamp { ..self, wall: day * day_seconds + second_of(@wall) }
}

pub fn Stamp.property(self, name: Str) -> Property {
  claim result.name == name
  claim is_bare_stamp(result) or (@frame is :zoned(zone) and not is_nameless(zone))
  claim if @frame is :floating | :utc { result.parameters.is_empty() }

  date = Date.from_day_number(DayNumber(day_of(@wall)))
  day = "{date.year.zero_pad(4)}{date.month.zero_pad(2)}{date.day.zero_pad(2)}"
  value = "{day}T{time_of_day_text(second_of(@wall))}"
  match @frame {
    :date => Property { name, value: day, parameters: [Parameter { name: "VALUE", value: "DATE" }] }
    :floating => Property { name, value }
    :utc => Property { name, value: "{value}Z" }
    :zoned(zone) => Property { name, value, parameters: [Parameter.quoting("TZID", zone)] }
  }
}

pub spec fn Stamp.is_written_as(self, property: Property, name: Str) -> Bool {
  property.name == name
    and @property(property.name) returns _
    and property == @property(property.name)
}

fn time_of_day_text(seconds: Int) -> Text {
  claim if seconds >= 0 {
    every byte in result.bytes { byte is '0'..='9' }
  }

  "{(seconds / 3600).zero_pad(2)}{(seconds / 60 % 60).zero_pad(2)}{(seconds % 60).zero_pad(2)}"
}

// Reads an offset from UTC, such as -0500 or +005328, as seconds.
pub fn parse_offset(text: Str) -> Int? {
  full = if text.size == 5 { "{text}00" } else { "{text}" }
  if full.strip_prefix("-") is some(behind) { return -(try parse_time_of_day(behind)) }
  parse_time_of_day(try full.strip_prefix("+"))
}

pub fn offset_text(seconds: Int) -> Text {
  claim is_offset_text(result)

  sign = if seconds < 0 { "-" } else { "+" }
  "{sign}{time_of_day_text(seconds.abs()).trim_suffix("00")}"
}

// How long an event lasts. Its days follow the wall clock, so that one may have 23 or 25 hours. Its
// seconds are exact.
pub data Length { days: Int = 0, seconds: Int = 0 }

// Reads a duration such as P1W or P1DT2H30M. An event's can't be negative.
pub fn Length.parse(text: Str) -> Length? {
  (date_part, time_part) = (try text.trim_prefix("+").strip_prefix("P")).cut('T')
  if (time_part else date_part).is_empty() { return none }
  Length {
    days: try total_of(date_part, [('W', 7), ('D', 1)]),
    seconds: try total_of(time_part else "", [('H', 3600), ('M', 60), ('S', 1)]),
  }
}

// Adds up numbers that are each followed by the letter of a unit, in the order of `units`.
fn total_of(text: [u8], units: [(u8, Int)]) -> Int? {
  var rest = text, total = 0
  for (letter, unit) in units {
    (number, some(after)) = rest.cut(letter) else continue
    total += unit * try i32.of(try number.parse_digits(10))  // iCalendar's integers have 32 bits.
    rest = after
  }

  if rest.is_empty() { total } else { none }
}

// The length if the clocks don't change.
pub fn Length.rough_seconds(self) -> Int { @days * day_seconds + @seconds }

pub fn Length.written(self) -> Text {
  claim is_length_text(result)

  "P{@days}DT{@seconds / 3600}H{@seconds / 60 % 60}M{@seconds % 60}S"
}
