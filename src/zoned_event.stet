// Turns the times that an event names into instants.
import ./event { AddedDate, Ending, Event, Mention }
import ./naming { written_start }
import ./occurrence { Occurrence }
import ./time_zone { TimeZone }
import ./times { Instant, Length, Span, Stamp, Wall, day_of, day_seconds, second_of }
import ./zones { Zones }

// When an occurrence starts. Where the clocks change, neither field follows from the other.
pub data Start { wall: Wall, at: Instant }

// `zone` is that of the event's start, and `home` is the owner's.
pub data ZonedEvent { event: Event, zone: TimeZone, home: TimeZone, length: Length }

// Dates and floating times are read in the `home` zone.
pub fn ZonedEvent.new(take event: Event, edit zones: Zones, home: TimeZone) -> ZonedEvent {
  claim if succeeds { result.event == event }

  zone = zones.of(event.start()) else home
  var zoned = ZonedEvent { event, zone, home, length: Length {} }
  zoned.length = zoned.length_of(zoned.event.timing.start, zoned.event.timing.ending, edit zones)
  zoned
}

fn ZonedEvent.length_of(self, start: Stamp, ending: Ending, edit zones: Zones) -> Length {
  proved require @event.has_stamp(start) and if ending is :at(end) { @event.has_stamp(end) }

  match ending {
    :after(length) if length.days == 0 or start.frame == @event.timing.start.frame => length
    // Days are counted on the clock that they start by.
    :after(length) => {
      zone = zones.of(@event.mention(start)) else return length
      end = zone.instant(start.wall + length.days * day_seconds) + length.seconds
      Length { seconds: end - zone.instant(start.wall) }
    }
    :at(end) if start.frame is :date and second_of(end.wall) == 0 => Length {
      days: day_of(end.wall - start.wall),
    }
    :at(end) => Length {
      seconds: @resolve(@event.mention(end), edit zones).at
        - @resolve(@event.mention(start), edit zones).at,
    }
  }
}

// Puts a time on the event's clock. One with no zone of its own is on that clock already.
pub fn ZonedEvent.resolve(self, time: Mention, edit zones: Zones) -> Start {
  claim if succeeds and time.stamp.frame == @event.timing.start.frame {
    result.wall == time.stamp.wall and @zone.reads(time.stamp.wall, result.at)
  }

  stamp = time.stamp
  if stamp.frame != @event.timing.start.frame and zones.of(time) is some(other) {
    at = other.instant(stamp.wall)
    return Start { wall: @zone.wall(at), at }
  }

  @start_at(stamp.wall)
}

pub fn ZonedEvent.start_at(self, wall: Wall) -> Start { Start { wall, at: @zone.instant(wall) } }
pub fn ZonedEvent.start_on(self, day: Int) -> Start { @start_at(@event.timing.start.on(day).wall) }
pub fn ZonedEvent.first_start(self) -> Start { @start_at(@event.timing.start.wall) }

// The time on the wall clock that an occurrence was planned for, even if the clocks skipped it.
pub fn ZonedEvent.planned_wall(self, at: Instant) -> Wall {
  (first, shown) = (@event.timing.start, @zone.wall(at))
  day = day_of(shown)  // A skipped time just before midnight is shown on the next day.
  starts = @event.timing.added.map(date => date.start) + [first.on(day - 1), first.on(day)]
  starts.last_where(start => start.frame == first.frame and @zone.instant(start.wall) == at)?.wall
    else shown
}

// Exports often give a date where the event has a time, or a time where it has a date, and then
// it's the day that counts.
pub fn ZonedEvent.goes_by_day(self, stamp: Stamp) -> Bool {
  stamp.frame is :date or @event.timing.start.frame is :date
}

// Whether a stamp names an occurrence as RFC 5545 asks: like the event's start, on some day.
pub spec fn ZonedEvent.is_own_form(self, stamp: Stamp) -> Bool {
  start = @event.timing.start
  stamp.frame == start.frame
    and stamp.wall.floor_mod(day_seconds) == start.wall.floor_mod(day_seconds)
}

// Whether a stamp in that form is the event's start, or one of its added dates.
pub spec fn ZonedEvent.lists(self, stamp: Stamp) -> Bool {
  @is_own_form(stamp)
    and (stamp == @event.timing.start or any date in @event.timing.added { date.start == stamp })
}

pub spec fn ZonedEvent.takes_whole_days(self) -> Bool {
  start = @event.timing.start
  start.frame is :date
    and start.wall.floor_mod(86_400) == 0
    and @length.days > 0
    and @length.seconds == 0
}

pub fn ZonedEvent.occurrence(self, start: Start) -> Occurrence { @lasting(start, @length) }

// Whether this is the occurrence at the event's own start.
pub spec fn ZonedEvent.starts(self, occurrence: Occurrence) -> Bool {
  wall = @event.timing.start.wall
  @event.gives(occurrence)
    and @zone.reads(wall, occurrence.span.start)
    and @zone.reads(wall + @length.days * day_seconds, occurrence.span.end - @length.seconds)
}

// Returns the start that an RDATE names, and its occurrence.
pub fn ZonedEvent.added(self, date: AddedDate, edit zones: Zones) -> (Start, Occurrence) {
  proved require @event.timing.added.has(date)

  claim if succeeds and not @event.timing.is_canceled {
    @event.gives(result.1) and result.1.span.start == result.0.at
  }

  claim if succeeds and @is_own_form(date.start) { @zone.reads(date.start.wall, result.0.at) }

  if date.ending is some(ending) {
    start = @resolve(@event.mention(date.start), edit zones)
    (start, @lasting(start, @length_of(date.start, ending, edit zones)))
  } else {
    start = written_start(@event.mention(date.start), self, edit zones)
    (start, @occurrence(start))
  }
}

// The starts that an event plans apart from its rule, whether or not they were removed.
pub fn ZonedEvent.listed_starts(self, edit zones: Zones) -> List<Start> {
  claim if succeeds { result.has(@first_start()) }
  claim if succeeds {
    every stamp: Stamp {
      if @lists(stamp) {
        any start in result { @zone.reads(stamp.wall, start.at) }
      }
    }
  }

  dates = @event.timing.added
  starts = dates.map(date => @added(date, edit zones).0)
  prove every index, date in dates {
    if @is_own_form(date.start) { @zone.reads(date.start.wall, starts[index].at) }
  }

  starts + [@first_start()]
}

fn ZonedEvent.lasting(self, start: Start, length: Length) -> Occurrence {
  after_days = if length.days == 0 {
    start.at
  } else {
    @zone.instant(start.wall + length.days * day_seconds)
  }

  Occurrence {
    span: Span { start: start.at, end: after_days + length.seconds },
    is_all_day: @event.timing.start.frame is :date
      and second_of(start.wall) == 0
      and length.days > 0
      and length.seconds == 0,
    is_busy: @event.timing.is_busy,
    details: @event.details,
    memo: @event.memo(),
  }
}
