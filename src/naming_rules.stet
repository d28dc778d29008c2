// The terms of the claims about which occurrence a name means.
part of naming

// A time that's written like the series' start means just what it says if the series has an
// occurrence then: its start, an added date or a turn. It does even without one, if it's no
// midnight or date and can't be on another clock. The others are left to the tests.
pub spec fn may_mean(name: Mention, at: Instant, main: ZonedEvent?) -> Bool {
  if main is some(series) and is_exact(name, series) { series.zone.reads(name.stamp.wall, at) }
}

spec fn is_exact(name: Mention, series: ZonedEvent) -> Bool {
  opaque
  series.is_own_form(name.stamp)
    and (series.lists(name.stamp)
      or has_turn_on(series, name.stamp.wall.floor_div(86_400))
      or has_one_reading(name, series))
}

spec fn has_one_reading(name: Mention, series: ZonedEvent) -> Bool {
  is_day = name.stamp.frame is :date or name.stamp.wall.floor_mod(86_400) == 0
  not is_day and has_one_clock(name, series)
}

// Only a joined calendar can give the series' zone another meaning.
spec fn has_one_clock(name: Mention, series: ZonedEvent) -> Bool {
  name.stamp.frame is not :zoned(_) or name.calendar == series.event.calendar
}

spec fn Name.is_read_from(self, mention: Mention, series: ZonedEvent) -> Bool {
  @written.wall == mention.stamp.wall
    and series.zone.reads(mention.stamp.wall, @written.at)
    and @has_no_other_day()
    and if has_one_reading(mention, series) { @alternatives.is_empty() }
}

spec fn Name.has_no_other_day(self) -> Bool {
  every alternative in @alternatives {
    if alternative is :day(day) { day == @written.wall.floor_div(86_400) }
  }
}
