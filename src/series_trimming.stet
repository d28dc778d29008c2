// Trims a series to the window, and takes out of its rule what would tell the client too much.
part of series

// Trimming compares occurrences, so with their memos and origins a slice would show which busy
// blocks differ.
pub fn Series.stripped(take self) -> Series {
  claim result.schedule.is_stripped()
  claim if (old self).follows_its_rule() { result.follows_its_rule() }
  claim every details: Details {
    result.schedule.reveals(details) == (old @schedule).reveals(details)
  }

  claim result.schedule.is_stripped_from(old @schedule)

  @schedule.change_each(occurrence => occurrence.stripped())
  self
}

pub fn Series.trimmed(self, window: Span, home: TimeZone) -> Series {
  proved require @follows_its_rule()

  spec left = @schedule.trimmed(window)
  claim result.schedule == left or result.schedule == left.without_rule()
  claim result.follows_its_rule()
  claim result.schedule.turns.is_empty()
    or (result.repetition is some(restated)
      and restated.is_discreet_about(result.schedule.turns, home))

  // A shared series with no BYSETPOS keeps its rule.
  claim if left.turns.first() is some(turn)
      and turn.planned.details is not none
      and @repetition is some(given)
      and given.pattern.positions.is_empty() {
    result.schedule == left
  }

  schedule = @schedule.trimmed(window)
  if schedule.turns.is_empty() { return Series { schedule } }
  original = @repetition else panic("turns come from a rule")
  proof trimmed_turns_follow_the_rule(@schedule, original, window)
  repetition = original.restated(schedule.turns, home)
    else return Series { schedule: schedule.without_rule() }
  Series { schedule, repetition }
}

// Returns none if no rule could be found that has these turns and is discreet.
fn Repetition.restated(self, turns: [Turn], home: TimeZone) -> Repetition? {
  require not turns.is_empty()

  claim if @plans(turns) and result is some(restated) {
    restated.plans(turns) and restated.is_discreet_about(turns, home)
  }

  narrowed = Repetition { ..self, pattern: try @pattern.narrowed_to(turns.map(turn => turn.day)) }
  first = turns[0].planned
  if not first.is_private() or @start.frame is :utc { return narrowed }

  // Even without its name, a zone's offsets would tell where a private series is.
  choices = [
    Repetition { ..narrowed, zone: home },  // The clocks may skip the first turn's time.
    narrowed.starting(first.span.start, home, :floating),
    narrowed.starting(first.span.start, TimeZone.utc(), :utc),
  ]
  choices.first_where(choice => turns.all(turn => choice.span_on(turn.day) == turn.planned.span))
}

fn Repetition.starting(self, at: Instant, zone: TimeZone, frame: Frame) -> Repetition {
  Repetition { ..self, start: Stamp { wall: zone.wall(at), frame }, zone }
}

fn Repetition.span_on(self, day: DayNumber) -> Span {
  claim @has_span(day, result)

  wall = @start.on(day).wall
  Span {
    start: @zone.instant(wall),
    end: @zone.instant(wall + @length.days * day_seconds) + @length.seconds,
  }
}

spec fn Repetition.is_discreet_about(self, turns: [Turn], home: TimeZone) -> Bool {
  is_shared = turns.first() is some(turn) and turn.planned.details is not none
  @pattern.is_fitted_to(turns.map(turn => turn.day))
    and (is_shared or @start.frame is :utc or identical(@zone, home))
}

proof fn trimmed_turns_follow_the_rule(schedule: Schedule, repetition: Repetition, window: Span) {
  require repetition.plans(schedule.turns)
  claim repetition.plans(schedule.trimmed(window).turns)

  (first, end) = kept_run(schedule.turns, window)
  days = schedule.turns.map(turn => turn.day)
  if first < end {
    part_of_a_run(repetition.pattern, days[0], days, first, end)
    prove schedule.trimmed(window).turns.map(turn => turn.day) == days[first..end]
  }
}
