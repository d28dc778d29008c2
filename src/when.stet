// A day or a minute on the owner's clock, as the preview prints it.
import time { Date, DayNumber }
import ./occurrence { Occurrence }
import ./time_zone { TimeZone }
import ./times { Stamp, Wall, day_of, second_of }

pub data When { day: Int, minute: Int? = none }

// Reads 2027-03-08 or 2027-03-08T09:00, and no other form.
pub fn When.parse(text: Str) -> When? {
  digits = text.replace("-", "").replace(":", "")
  stamp = try Stamp.parse(if text.has('T') { "{digits}00" } else { digits })
  when = if stamp.frame is :date { When { day: day_of(stamp.wall) } } else { When.at(stamp.wall) }
  if when.text() == text { when } else { none }
}

pub fn When.start_of(occurrence: Occurrence, home: TimeZone) -> When {
  wall = home.wall(occurrence.span.start)
  if occurrence.is_all_day { When { day: day_of(wall) } } else { When.at(wall) }
}

fn When.at(wall: Wall) -> When { When { day: day_of(wall), minute: second_of(wall) / 60 } }

pub fn When.text(self) -> Text {
  date = Date.from_day_number(DayNumber(@day))
  if @minute is some(minute) { "{date}T{clock_text(minute)}" } else { "{date}" }
}

// An all-day occurrence ends with its last date. Any other's end has a date only if that's new.
pub fn end_text(occurrence: Occurrence, home: TimeZone) -> Text {
  wall = home.wall(occurrence.span.end)
  if occurrence.is_all_day { return When { day: day_of(wall) - 1 }.text() }
  if day_of(wall) != When.start_of(occurrence, home).day { return When.at(wall).text() }
  clock_text(second_of(wall) / 60)
}

fn clock_text(minute: Int) -> Text { "{(minute / 60).zero_pad(2)}:{(minute % 60).zero_pad(2)}" }
