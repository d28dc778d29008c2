// Decides which occurrence a RECURRENCE-ID or an EXDATE names. An occurrence is known by the
// instant at which it was planned to start.
part naming_rules

import time { DayNumber }
import ./event { Event, Mention }
import ./guessing { guessed_names }
import ./recurrence { Recurrence, has_turn_on }
import ./time_zone { TimeZone }
import ./times { Frame, Instant, Stamp, day_of, day_seconds, second_of }
import ./zoned_event { Start, ZonedEvent }
import ./zones { Zones }

// A mention means its `written` start if that's an occurrence, or else the first occurrence among
// its alternatives. If there's none, it replaces nothing, and keeps its written start.
data Name { written: Start, alternatives: List<Alternative> }

type Alternative =
  | day(Int)          // The day's occurrence at the series' usual time, or else its earliest.
  | instant(Instant)  // The same time on another clock.

// Returns the planned start that each mention means.
pub fn planned_starts(series: ZonedEvent, mentions: [Mention], edit zones: Zones) -> List<Instant> {
  claim if succeeds {
    result.size == mentions.size
      and every index, mention in mentions { may_mean(mention, result[index], series) }
  }

  if mentions.is_empty() { return [] }
  period_starts =
    Set.of(series.event.period_starts().map(start => series.resolve(start, edit zones).at))
  names = mentions.map(mention => Name(mention, series, period_starts, edit zones))
  listed = Listed(series, edit zones)
  choices = names.map(name => name.choice(listed, series))

  prove every index, mention in mentions {
    if series.is_own_form(mention.stamp) { names[index].is_read_from(mention, series) }
  }

  prove every index, name in names {
    choices[index].written == name.written.at
      and if name.alternatives.is_empty() { choices[index].rivals.is_empty() }
  }

  prove every index, mention in mentions {
    if series.lists(mention.stamp) { listed.starts.has(choices[index].written) }
  }

  // Following a rule can be slow, and where there's nothing to choose it would decide nothing.
  var occurring = take listed.starts
  if choices.any(choice => not choice.rivals.is_empty()) {
    days = names.flat_map(name => name.days(series))
    prove every name in names {
      if name.has_no_other_day() and not name.alternatives.is_empty() {
        days.has(day_of(name.written.wall))
      }
    }

    occurring.extend(turns_around(days, series))
    prove every index, mention in mentions {
      if series.is_own_form(mention.stamp)
          and has_turn_on(series, mention.stamp.wall.floor_div(86_400)) {
        choices[index].rivals.is_empty() or occurring.has(choices[index].written)
      }
    }
  }

  prove every index, mention in mentions {
    if is_exact(mention, series) {
      series.zone.reads(mention.stamp.wall, choices[index].written)
        and (choices[index].rivals.is_empty() or occurring.has(choices[index].written))
    }
  }

  choices.map(choice => choice.among(occurring))
}

fn Name.new(
  mention: Mention,
  series: ZonedEvent,
  period_starts: Set<Instant>,
  edit zones: Zones,
) -> Name {
  claim if succeeds and series.is_own_form(mention.stamp) { result.is_read_from(mention, series) }

  // An added period has a time of day, even in an all-day series.
  stamp = mention.stamp
  written = written_start(mention, series, edit zones)
  timed = if not period_starts.is_empty() and stamp.frame is not :date and zones.knows(mention) {
    series.resolve(mention, edit zones)
  } else {
    written
  }

  // Where the clocks skip midnight, they show another time at that instant.
  is_midnight = second_of(timed.wall) == 0
    or (stamp.frame != series.event.timing.start.frame
      and timed.at == series.start_at(day_of(timed.wall) * day_seconds).at)

  var alternatives = List<Alternative>()
  if stamp.frame is :date or is_midnight { alternatives.push(:day(day_of(written.wall))) }
  for at in on_other_clocks(mention, series, edit zones) {
    if at != written.at { alternatives.push(:instant(at)) }
  }

  Name { written: if period_starts.has(timed.at) { timed } else { written }, alternatives }
}

// Reads a name or an RDATE as a start of the series, whether or not that has one then.
pub fn written_start(mention: Mention, series: ZonedEvent, edit zones: Zones) -> Start {
  claim if succeeds and series.is_own_form(mention.stamp) {
    result.wall == mention.stamp.wall and series.zone.reads(mention.stamp.wall, result.at)
  }

  stamp = mention.stamp
  if not series.goes_by_day(stamp) { return series.resolve(mention, edit zones) }

  // An all-day event's clock is the owner's, but 00:00 is a way to write a date in any zone.
  has_its_date = second_of(stamp.wall) == 0 or not zones.knows(mention)
  wall = if has_its_date { stamp.wall } else { series.resolve(mention, edit zones).wall }
  series.start_on(day_of(wall))
}

// What else a time may mean, if it names no occurrence on the clock that it's read on first.
fn on_other_clocks(mention: Mention, series: ZonedEvent, edit zones: Zones) -> List<Instant> {
  claim if succeeds and series.is_own_form(mention.stamp) and has_one_clock(mention, series) {
    result.is_empty()
  }

  (stamp, frame) = (mention.stamp, series.event.timing.start.frame)
  if stamp.frame is :floating and frame is :utc | :zoned(_) {
    return [series.home.instant(stamp.wall), series.home.last_instant(stamp.wall)]
  }

  // In a joined calendar, the name of the series' zone may stand for another zone.
  if mention.calendar != series.event.calendar
      and frame is :zoned(_)
      and stamp.frame == frame
      and zones.of(mention) is some(own) {
    return [own.instant(stamp.wall)]
  }

  []
}

// The starts that a series has apart from its rule, removed or not, and each day's earliest.
data Listed { starts: Set<Instant>, earliest: Map<Int, Instant> }

fn Listed.new(series: ZonedEvent, edit zones: Zones) -> Listed {
  claim if succeeds {
    every stamp: Stamp {
      if series.lists(stamp) {
        any at in result.starts { series.zone.reads(stamp.wall, at) }
      }
    }
  }

  starts = series.listed_starts(edit zones)
  var earliest = Map<Int, Instant>()
  for start in starts {
    edit at = earliest.get_or_insert(day_of(start.wall), start.at)
    at = min(at, start.at)
  }

  Listed { starts: Set.of(starts.map(start => start.at)), earliest }
}

// False if the series has no occurrence then, whichever days its rule chooses.
fn Listed.allows(self, at: Instant, series: ZonedEvent) -> Bool {
  day = day_of(series.zone.wall(at))  // A skipped time just before midnight is shown a day later.
  @starts.has(at) or series.start_on(day).at == at or series.start_on(day - 1).at == at
}

// A name's written start, and the other starts that it could mean, in order.
data Choice { written: Instant, rivals: List<Instant> }

fn Name.choice(self, listed: Listed, series: ZonedEvent) -> Choice {
  claim result.written == @written.at
  claim if @alternatives.is_empty() { result.rivals.is_empty() }

  var rivals = List<Instant>()
  for alternative in @alternatives {
    match alternative {
      :day(day) => {
        usual = series.event.timing.start.on(day).wall
        if usual != @written.wall { rivals.push(series.zone.instant(usual)) }
        if listed.earliest.get(day) is some(earliest) { rivals.push(earliest) }
      }
      :instant(at) => if listed.allows(at, series) { rivals.push(at) }
    }
  }

  rivals.retain(at => at != @written.at)
  Choice { written: @written.at, rivals }
}

fn Choice.among(self, occurring: Set<Instant>) -> Instant {
  claim if occurring.has(@written) or @rivals.is_empty() { result == @written }
  claim result == @written or (@rivals.has(result) and occurring.has(result))

  if occurring.has(@written) { return @written }
  @rivals.first_where(at => occurring.has(at)) else @written
}

// The days whose turns decide what a name means.
fn Name.days(self, series: ZonedEvent) -> List<Int> {
  claim if @has_no_other_day() and not @alternatives.is_empty() {
    result.has(day_of(@written.wall))
  }

  var days = List<Int>()
  for alternative in @alternatives {
    match alternative {
      :day(day) => days.push(day)
      :instant(at) => days.extend([day_of(@written.wall), day_of(series.zone.wall(at))])
    }
  }

  days
}

// Includes the days before, since a time that the clocks skip may start at the next midnight.
fn turns_around(days: [Int], series: ZonedEvent) -> List<Instant> {
  claim every day in days {
    if has_turn_on(series, day) { result.has(series.start_on(day).at) }
  }

  recurrence = Recurrence.if_followable(series) else return []
  around = (days + days.map(day => day - 1)).filter_map(day => DayNumber.of(day))
  recurrence.days_among(series, around).map(day => series.start_on(day).at)
}

// Like `planned_starts`, for a series that the export doesn't have. Only the names tell which of
// its days go by a date, and what its zone is, since an exception's own start may have been moved.
pub fn starts_without_series(names: [Mention], edit zones: Zones, home: TimeZone) -> List<Instant> {
  claim if succeeds { result.size == names.size }

  dates =
    Set.of(names.filter(name => name.stamp.frame is :date).map(date => day_of(date.stamp.wall)))
  zoned = names.first_where(name => name.stamp.frame is :zoned(_))
  names.map(name => {
    day = home.named_day(name.stamp)
    if dates.has(day) { return home.instant(day * day_seconds) }
    with_zone = if name.stamp.frame is :floating { zoned else name } else { name }
    (zones.of(with_zone) else home).instant(name.stamp.wall)
  })
}

// The clock on which a name's start was worked out. Starts on different ones can't be compared.
type NamingClock =
  | known            // Any known one, since they all give true instants.
  | unknown(Frame)   // This unknown zone's, for which UTC stood in.
  | series_or_owner  // The series' unknown one, or else the owner's.

// Groups the exceptions to a series whose zones may be unknown. Those in a group name the same
// occurrence. `guessed` is the series as `guessed_event` has it, and `start` is as it was written.
pub fn grouped_despite_unknown_zones(
  exceptions: [Event],
  guessed: ZonedEvent,
  start: Mention,
  edit zones: Zones,
) -> List<List<Event>> {
  if exceptions.is_empty() { return [] }
  names = exceptions.map(event => event.replaced() else panic("it's an exception"))

  // Nothing tells when a series on an unknown clock starts on the owner's, so that isn't tried.
  series_clock = clock_of(start, edit zones)
  series = if series_clock is :known {
    guessed
  } else {
    ZonedEvent { ..guessed, home: guessed.zone }
  }

  starts = planned_starts(series, guessed_names(names, series.event, edit zones), edit zones)

  var groups = Map<(NamingClock, Instant), List<Event>>()
  listed = Listed(series, edit zones)
  for index, name in names {
    at = starts[index]
    clock: NamingClock = match name.stamp.frame {
      // A time with no zone that names nothing on the series' clock may name something on the
      // owner's, so it's a copy only of names that are written like it.
      :floating if series_clock is not :known and not listed.allows(at, series) => :series_or_owner
      :date | :floating => series_clock
      :utc | :zoned(_) => clock_of(name, edit zones)
    }

    groups.get_or_insert((clock, at), []).push(exceptions[index])
  }

  groups.values()
}

fn clock_of(time: Mention, edit zones: Zones) -> NamingClock {
  if zones.knows(time) { :known } else { :unknown(time.stamp.frame) }
}

// With neither the series nor its zone, only names that are written alike count as the same.
pub fn grouped_as_written(exceptions: [Event]) -> List<List<Event>> {
  exceptions.group_by(event => event.replaces).values()
}
