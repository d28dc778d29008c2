import ./samples { at, block, component_of, components_of, event_of, outlook }

fn year_2027() -> Span { Span { start: at("20270101"), end: at("20280101") } }

fn Zones.named(edit self, name: Str) -> TimeZone {
  event = event_of("DTSTART;TZID=\"{name}\":20270101T000000")
  @of(event.start()) else panic("it has a zone")
}

fn fixed(name: Str, offset: Str) -> Component {
  observance = "DTSTART:19700101T000000\nTZOFFSETFROM:{offset}\nTZOFFSETTO:{offset}"
  component_of("VTIMEZONE", "TZID:{name}\n" + block("STANDARD", observance))
}

fn expect_same_all_year(one: TimeZone, other: TimeZone) {
  for time in year_2027().start..year_2027().end by 1800 {
    expect one.instant(time) == other.instant(time)
    expect one.wall(time) == other.wall(time)
  }
}

test "skipped and repeated times have the offset from before the change" {
  var zones = Zones(year_2027())
  new_york = zones.named("America/New_York")
  expect new_york.instant(at("20070311T023000")) == at("20070311T073000Z")
  expect new_york.instant(at("20071104T013000")) == at("20071104T053000Z")
}

test "a zone that the export defines is followed" {
  var zones = Zones(year_2027())
  zones.define(component_of("VTIMEZONE", outlook))
  expect_same_all_year(zones.named("Berlin, Rome"), zones.named("Europe/Berlin"))
}

test "a zone's rule may have ended, and its changes may be listed" {
  var zones = Zones(year_2027())
  ended = outlook.replace("BYMONTH=3", "BYMONTH=3;UNTIL=20250330T010000Z\nRDATE:20270501T020000")
  zones.define(component_of("VTIMEZONE", ended))
  (date, hours) = each(("20250701", 2), ("20260701", 1), ("20270430", 1), ("20270502", 2))
  expect zones.named("Berlin, Rome").wall(at(date)) == at(date) + hours * 3600
}

test "a zone is read as it was written" {
  var zones = Zones(year_2027())
  zone =
    zones.named(each("America/New_York", "Australia/Lord_Howe", "Asia/Tokyo", "Africa/Casablanca"))
  written = zone.definition("a; b", year_2027()).written().replace("\r", "")
  zones.define(components_of(block("VCALENDAR", written))[0])
  expect_same_all_year(zones.named("a; b"), zone)
}

test "the export's definition comes before the built-in one" {
  var zones = Zones(year_2027())
  zones.define(fixed("Asia/Tokyo", "+0100"))
  expect zones.named("Asia/Tokyo").wall(0) == 3600
}

test "a zone that's unknown or contradictory is refused" {
  var zones = Zones(year_2027())
  expect zones.named("Office") fails Problem {
    line: 2,
    message: `unknown time zone "Office"`,
    matters_only_nearby: true,
  }

  zones.define(fixed("Office", "+0100"))
  zones.define(fixed("Office", "+0200"))
  expect zones.named("Office") fails Problem {
    message: `time zone "Office" is defined in two ways`,
    ..,
  }
}
