import tzdata
import ./samples { at, event_of, zone_named }

fn no_zones() -> Zones { Zones(Span { start: at("20270101"), end: at("20280101") }) }

fn daily_from(start: Str, home: TimeZone) -> ZonedEvent {
  var zones = no_zones()
  event = event_of("DTSTART:{start}\nRRULE:FREQ=DAILY")
  ZonedEvent(event, edit zones, home)
}

fn ZonedEvent.wall_named_in_utc(self, instant: Instant) -> Wall {
  var zones = no_zones()
  exception = Event { ..@event, replaces: Stamp { wall: instant, frame: :utc } }
  written_start(exception.replaced() else panic("it has a name"), self, edit zones).wall
}

test "Cairo's day that starts at 1:00 may be named by that instant" {
  all_day = daily_from("20270101", zone_named("Africa/Cairo"))
  expect all_day.wall_named_in_utc(at("20270429T220000Z")) == at("20270430")
}

test "Nuuk's skipped 23:30 was planned for the day before it happens" {
  late = daily_from("20270101T233000", zone_named("America/Nuuk"))
  expect late.planned_wall(at("20270328T013000Z")) == at("20270327T233000")
}

test "in every zone, an instant leads back to its occurrence when the clocks change" {
  zone = zone_named(each(tzdata.names()))
  all_day = daily_from("20270101", zone)
  timed =
    ["0000", "0030", "0230", "2300", "2330"].map(time => daily_from("20270101T{time}00", zone))
  for day in day_of(at("20270101"))..day_of(at("20280101")) {
    (before, after) = (all_day.start_on(day - 1), all_day.start_on(day + 2))
    if after.at - before.at == 3 * day_seconds { continue }

    (first, next) = (all_day.start_on(day), all_day.start_on(day + 1))
    expect all_day.wall_named_in_utc(first.at) == first.wall
    expect all_day.wall_named_in_utc(next.at - 1) == first.wall
    for event in timed {
      start = event.start_on(day)
      expect event.planned_wall(start.at) == start.wall
    }
  }
}
