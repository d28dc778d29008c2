test "each kind of time is written as it was read" {
  line = each(
    "DTSTART;VALUE=DATE:20280229",
    "DTSTART:19691231T235959",
    "DTSTART:20270201T090000Z",
    "DTSTART;TZID=Europe/Berlin:99991231T235959",
    `DTSTART;TZID="(UTC+01:00) Berlin, Rome":00000101T000000`,
  )
  property = Property.parse(line) else panic("it's a content line")
  expect read_stamp(property, property.value).property("DTSTART") == property
}

test "any time is read as it was written" (day: DayNumber, seconds: u32) {
  frame: Frame = each(:date, :floating, :utc, :zoned("a; b"))
  second = if frame is :date { 0 } else { Int(seconds) % day_seconds }
  stamp = Stamp { wall: day * day_seconds + second, frame }
  property = stamp.property("DTSTART")
  expect read_stamp(property, property.value) == stamp
}

expect Stamp.parse("19700102T000130Z", "Asia/Tokyo") == Stamp { wall: 86_490, frame: :utc }

test "times that don't exist are refused" {
  expect Stamp.parse(
    each("", "20270229", "2027-02-01", "20270201T", "20270201T240000", "20270201T090000+01")
  ) is none
}

test "offsets are read and written" {
  (text, seconds) = each(("+0000", 0), ("-0500", -18_000), ("+0545", 20_700), ("+005328", 3208))
  expect parse_offset(text) == seconds
  expect offset_text(seconds) == text
}

expect parse_offset("0100") is none
expect Length.parse("P2W") == Length { days: 14 }
expect Length.parse("+P1DT2H30M") == Length { days: 1, seconds: 9000 }

test "what isn't an event's length is refused" {
  expect Length.parse(each("", "P", "PT", "-PT1H", "P1H", "PT1M1H", "P1", "P99999999999D")) is none
}

test "a length is read as it was written" (days: u16, seconds: u32) {
  length = Length { days, seconds }
  expect Length.parse(length.written()) == length
}
