// Finds the occurrences that RECURRENCE-IDs and EXDATEs name.
import time { DayNumber }
import ./event { Mention }
import ./recurrence { Recurrence, has_turn_on }
import ./times { Instant, Stamp, day_of, day_seconds, second_of }
import ./zoned_event { Start, ZonedEvent }
import ./zones { Zones }

// Returns the planned start that each mention means. A date stands for its day's occurrence: the
// one at the series' usual time, or else the earliest. So does a midnight at which none starts. A
// time with no zone that names nothing on the series' clock is tried on the owner's.
pub fn planned_starts(series: ZonedEvent, mentions: [Mention], edit zones: Zones) -> List<Instant> {
  claim if succeeds {
    result.size == mentions.size
      and every index, mention in mentions { may_mean(mention.stamp, result[index], series) }
  }

  if mentions.is_empty() { return [] }

  // An added period has a time of day, even in an all-day series.
  added = series.event.timing.added
  period_starts =
    Set.of(series.event.period_starts().map(start => series.resolve(start, edit zones).at))
  names = mentions.map(mention => Name(mention, series, period_starts, edit zones))
  prove every index, mention in mentions {
    if is_exact(mention.stamp, series) {
      series.zone.reads(mention.stamp.wall, names[index].exact) and names[index].is_exact_in(series)
    }
  }

  // Following a rule can be slow, and without added dates the usual time can only mean itself.
  if added.is_empty()
      and not names.any(name => name.fallbacks.any(at => series.is_usual_time(at)))
      and not names.any(name => name.day is some(day) and name.exact != series.start_on(day).at) {
    return names.map(name => name.exact)
  }

  plan = Plan.around(names, series, edit zones)
  names.map(name => plan.start_for(name, series))
}

// A stamp means its `exact` start if that's an occurrence, or else the occurrence of any `day` that
// it stands for, or else the first of its `fallbacks` that's one. Otherwise it replaces nothing,
// and counts as planned for `otherwise`.
data Name { exact: Instant, day: Int?, fallbacks: List<Instant>, otherwise: Start }

fn Name.new(
  mention: Mention,
  series: ZonedEvent,
  period_starts: Set<Instant>,
  edit zones: Zones,
) -> Name {
  claim if succeeds and is_exact(mention.stamp, series) {
    series.zone.reads(mention.stamp.wall, result.exact) and result.is_exact_in(series)
  }

  stamp = mention.stamp
  named = series.named_start(mention, edit zones)
  timed = if not period_starts.is_empty() and stamp.frame is not :date and zones.knows(mention) {
    series.resolve(mention, edit zones)
  } else {
    named
  }

  prove if series.is_own_form(stamp) {
    timed == named and series.event.timing.start.on(day_of(named.wall)).wall == stamp.wall
  }

  // Where the clocks skip midnight, they show another time at that instant.
  is_midnight = second_of(timed.wall) == 0
    or (stamp.frame != series.event.timing.start.frame
      and timed.at == series.start_at(day_of(timed.wall) * day_seconds).at)
  Name {
    exact: if period_starts.has(timed.at) { timed.at } else { named.at },
    day: if stamp.frame is :date or is_midnight { day_of(named.wall) } else { none },
    fallbacks: on_other_clocks(mention, series, edit zones).filter(at => at != named.at),
    otherwise: named,
  }
}

// What else a stamp may mean, if it names no occurrence on the clock that it's read on first.
fn on_other_clocks(mention: Mention, series: ZonedEvent, edit zones: Zones) -> List<Instant> {
  claim if succeeds and series.is_own_form(mention.stamp) {
    result.is_empty() or mention.stamp.frame is :zoned(_)
  }

  (stamp, frame) = (mention.stamp, series.event.timing.start.frame)
  if stamp.frame is :floating and frame is :utc | :zoned(_) {
    return [series.home.instant(stamp.wall), series.home.last_instant(stamp.wall)]
  }

  // In a joined calendar, the name of the series' zone may stand for another zone.
  if frame is :zoned(_) and stamp.frame == frame and zones.of(mention) is some(own) {
    return [own.instant(stamp.wall)]
  }

  []
}

// Some of a series' planned starts, whether or not they were removed, and each day's earliest.
data Plan { starts: Set<Instant>, earliest: Map<Int, Instant> }

// Finds the starts that decide what these names mean.
fn Plan.around(names: [Name], series: ZonedEvent, edit zones: Zones) -> Plan {
  claim if succeeds {
    every name in names {
      if name.is_exact_in(series) {
        (name.day is none and name.fallbacks.is_empty()) or result.starts.has(name.exact)
      }
    }
  }

  unsure = names.filter(name => not name.fallbacks.is_empty())
  days = names.filter_map(name => name.day)
    + unsure.map(name => day_of(name.otherwise.wall))
    + unsure.flat_map(name => name.fallbacks).map(at => day_of(series.zone.wall(at)))
  starts = series.listed_starts(edit zones) + turns_around(days, series)
  prove every name in names {
    if not name.fallbacks.is_empty() { days.has(day_of(name.otherwise.wall)) }
  }

  prove every name in names {
    if name.day is some(day) { days.has(day) }
  }

  prove every day in days {
    every at: Instant {
      if is_turn(at, day, series) {
        any start in starts { start.at == at }
      }
    }
  }

  prove every name in names {
    if name.is_exact_in(series) and not (name.day is none and name.fallbacks.is_empty()) {
      any start in starts { start.at == name.exact }
    }
  }

  var earliest = Map<Int, Instant>()
  for start in starts {
    edit at = earliest.get_or_insert(day_of(start.wall), start.at)
    at = min(at, start.at)
  }

  Plan { starts: Set.of(starts.map(start => start.at)), earliest }
}

// Includes the days before, since a time that the clocks skip may start at the next midnight.
fn turns_around(days: [Int], series: ZonedEvent) -> List<Start> {
  claim every day in days {
    if has_turn_on(series, day) { result.has(series.start_on(day)) }
  }

  if days.is_empty() { return [] }
  recurrence = Recurrence.if_followable(series) else return []
  around = (days + days.map(day => day - 1)).filter_map(day => DayNumber.of(day))
  recurrence.days_among(series, around).map(day => series.start_on(day))
}

fn Plan.start_for(self, name: Name, series: ZonedEvent) -> Instant {
  claim if @starts.has(name.exact) { result == name.exact }
  claim if name.day is none {
    result == name.exact
      or result == name.otherwise.at
      or (name.fallbacks.has(result) and @starts.has(result))
  }

  if @starts.has(name.exact) { return name.exact }
  if name.day is some(day) {
    usual = series.start_on(day).at
    if @starts.has(usual) { return usual }
    if @earliest.get(day) is some(earliest) { return earliest }
  }

  name.fallbacks.first_where(at => @starts.has(at)) else name.otherwise.at
}

// A stamp that's like the series' start means just what it says if the rule has a turn then. So
// does one that's no midnight or date, if it's the start itself or names no zone. The others are
// left to the tests.
pub spec fn may_mean(stamp: Stamp, at: Instant, main: ZonedEvent?) -> Bool {
  if main is some(series) and is_exact(stamp, series) { series.zone.reads(stamp.wall, at) }
}

spec fn is_exact(stamp: Stamp, series: ZonedEvent) -> Bool {
  opaque
  is_day = stamp.frame is :date or stamp.wall.floor_mod(86_400) == 0
  has_one_reading = stamp.frame is not :zoned(_) or stamp == series.event.timing.start
  series.is_own_form(stamp)
    and ((not is_day and has_one_reading) or has_turn_on(series, stamp.wall.floor_div(86_400)))
}

spec fn Name.is_exact_in(self, series: ZonedEvent) -> Bool {
  opaque
  is_first = series.first_start() returns _ and series.first_start().at == @exact
  @otherwise.at == @exact
    and (@fallbacks.is_empty() or is_first or is_turn(@exact, day_of(@otherwise.wall), series))
    and if @day is some(day) { is_turn(@exact, day, series) }
}

spec fn is_turn(at: Instant, day: Int, series: ZonedEvent) -> Bool {
  has_turn_on(series, day) and series.start_on(day) returns _ and series.start_on(day).at == at
}
