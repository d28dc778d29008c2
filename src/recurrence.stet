// The days on which an event's own rule gives it a turn.
import time { DayNumber }
import ./content { Property }
import ./pattern { Pattern }
import ./rule { Rule }
import ./times { Instant, Stamp, day_of }
import ./zoned_event { ZonedEvent }

// The pattern is followed from `first`, at most `count` times. No turn starts after `until`.
pub data Recurrence { pattern: Pattern, first: DayNumber, count: Int?, until: Instant? }

// Returns none if the event has no rule.
pub fn Recurrence.of(main: ZonedEvent) -> Recurrence? {
  start = main.event.timing.start
  value = try main.event.timing.rule
  rule = Rule.read(Property { name: "RRULE", value, line: main.event.line }, start)

  // An event's start counts as its first occurrence, even on a day that its rule doesn't choose.
  first = DayNumber(day_of(start.wall))
  count = rule.count.map(all => if rule.pattern.falls_on(first, first) { all } else { all - 1 })
  until = rule.until.map(stamp => latest_start(main, stamp))
  Recurrence { pattern: rule.pattern, first, count, until }
}

// Returns none for a rule that can't be followed, too. Such a rule is refused when its series is
// made, unless it stays out of the window, and nothing else should refuse it sooner.
pub fn Recurrence.if_followable(main: ZonedEvent) -> Recurrence? {
  Recurrence.of(main) catch _ { none }
}

fn latest_start(main: ZonedEvent, until: Stamp) -> Instant {
  if main.goes_by_day(until) { return main.start_on(main.zone.named_day(until)).at }
  if until.frame is :utc { until.wall } else { main.start_at(until.wall).at }
}

// Lists the turns in `from..=to`.
pub fn Recurrence.days(self, main: ZonedEvent, from: DayNumber, to: DayNumber) -> List<DayNumber> {
  claim if result.first() is some(day) { @pattern.has_run(day, result) }
  claim every day in result { @has_turn(main, day) }

  days = @pattern.days(@first, @count, from, to)
  days[..days.find_where(day => @is_too_late(main, day)) else days.size]
}

// Picks the turns from days that may be far apart. Only a count makes the days between them matter.
pub fn Recurrence.days_among(self, main: ZonedEvent, days: [DayNumber]) -> List<DayNumber> {
  claim every day in days {
    if @has_turn(main, day) { result.has(day) }
  }

  chosen = days.filter(day => {
    @first <= day and @pattern.falls_on(@first, day) and not @is_too_late(main, day)
  })

  (some(_), some(from), some(to)) = (@count, chosen.min(), chosen.max()) else return chosen
  counted = Set.of(@pattern.days(@first, @count, from, to))
  chosen.filter(day => counted.has(day))
}

fn Recurrence.is_too_late(self, main: ZonedEvent, day: DayNumber) -> Bool {
  @until is some(last) and main.start_on(day).at > last
}

pub spec fn Recurrence.has_turn(self, main: ZonedEvent, day: DayNumber) -> Bool {
  @pattern.occurs(@first, @count, day)
    and @is_too_late(main, day) returns _
    and not @is_too_late(main, day)
}

pub spec fn has_turn_on(main: ZonedEvent, day: Int) -> Bool {
  Recurrence.of(main) returns some(recurrence)
    and DayNumber.of(day) is some(number)
    and recurrence.has_turn(main, number)
}
