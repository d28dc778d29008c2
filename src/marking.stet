// Adds a note to the title of each shared occurrence that its own exception moved to another day.
// That's done after hiding, so no note is searched, and none is left on a busy block.
import time { Date, DayNumber }
import ./event { Event }
import ./occurrence { Occurrence }
import ./privacy { Details }
import ./schedule { Schedule, Turn }
import ./series { Series }
import ./time_zone { TimeZone }
import ./times { Instant, Span, day_of }
import ./wording { is_blank_title }

pub fn with_notes(take series: Series, marks_moves: Bool, window: Span, home: TimeZone) -> Series {
  claim if not marks_moves { identical(result, old series) }

  // Each occurrence gets the note that it's due, and what the rule planned stays as it is.
  spec before = old series.schedule
  claim if marks_moves { is_marked_schedule(result.schedule, before, window, home) }
  claim identical(result.repetition, old series.repetition)
  claim if (old series).follows_its_rule() { result.follows_its_rule() }
  claim every at: Instant { result.schedule.is_busy_at(at) == before.is_busy_at(at) }
  claim every events: List<Event> {
    if (old series).has_details_only_from(events) { result.quotes_only(events, marks_moves) }
  }

  if not marks_moves { return series }
  edit schedule = series.schedule
  for index, edit turn in schedule.turns {
    invariant every at in 0..index {
      is_marked_turn(schedule.turns[at], before.turns[at], window, home)
    }

    turn.actual = turn.actual.map(actual => marked(actual, window, home))
  }

  schedule.singles = schedule.singles.map(single => marked(single, window, home))
  proof only_notes_are_added(schedule, before, window, home)
  series
}

fn marked(occurrence: Occurrence, window: Span, home: TimeZone) -> Occurrence {
  claim is_marked(result, occurrence, window, home)

  // Only a shared occurrence changes, and only in its details.
  claim result == Occurrence { ..occurrence, details: result.details }
  claim result.is_private() == occurrence.is_private()

  // Nothing is told of one that was planned outside the window.
  claim result == occurrence
    or (occurrence.origin is some(:replaced(at)) and window.start <= at < window.end)

  details = occurrence.details else return occurrence
  day = day_left(occurrence, window, home) else return occurrence
  summary = details.summary() else return occurrence
  if is_blank_title(summary) { return occurrence }
  Occurrence { ..occurrence, details: details.moved_from(Date.from_day_number(DayNumber(day))) }
}

// The day that an occurrence was moved from, if it was and the client may know.
fn day_left(occurrence: Occurrence, window: Span, home: TimeZone) -> Int? {
  :replaced(planned_at) = try occurrence.origin else return none
  if not (window.start <= planned_at < window.end) { return none }

  // If clipping puts it back on its day, a note would tell that it starts before the window.
  starts = [occurrence.span.start, max(occurrence.span.start, window.start)]
  day = day_of(home.wall(planned_at))
  if starts.any(start => day_of(home.wall(start)) == day) { none } else { day }
}

spec fn is_marked_schedule(noted: Schedule, plain: Schedule, window: Span, home: TimeZone) -> Bool {
  noted.turns.size == plain.turns.size
    and noted.singles.size == plain.singles.size
    and (every at, turn in noted.turns { is_marked_turn(turn, plain.turns[at], window, home) })
    and every at, single in noted.singles { is_marked(single, plain.singles[at], window, home) }
}

spec fn is_marked_turn(noted: Turn, plain: Turn, window: Span, home: TimeZone) -> Bool {
  noted.day == plain.day and noted.planned == plain.planned and match plain.actual {
    some(source) => noted.actual is some(actual) and is_marked(actual, source, window, home)
    none => noted.actual is none
  }
}

// Whether an occurrence is as it was, but for a note if it's due one.
spec fn is_marked(noted: Occurrence, plain: Occurrence, window: Span, home: TimeZone) -> Bool {
  (some(details), some(:replaced(at))) = (plain.details, plain.origin) else return noted == plain
  if not is_told_as_moved(plain, at, window, home) or not has_title(details) {
    return noted == plain
  }

  noted == Occurrence { ..plain, details: noted.details }
    and noted.details is some(with_note)
    and any date: Date {
      is_on(at, date, home) and with_note.adds_note_to(details, date)
    }
}

spec fn has_title(details: Details) -> Bool {
  details.summary() is some(summary)
    and is_blank_title(summary) returns _
    and not is_blank_title(summary)
}

// Whether it was planned inside the window, on a day that it doesn't start on, even once clipped.
spec fn is_told_as_moved(
  plain: Occurrence,
  planned_at: Instant,
  window: Span,
  home: TimeZone,
) -> Bool {
  window.start <= planned_at < window.end
    and are_on_other_days(planned_at, plain.span.start, home)
    and (window.start <= plain.span.start or are_on_other_days(planned_at, window.start, home))
}

spec fn are_on_other_days(one: Instant, other: Instant, home: TimeZone) -> Bool {
  home.wall(one) returns _
    and home.wall(other) returns _
    and home.wall(one).floor_div(86_400) != home.wall(other).floor_div(86_400)
}

spec fn is_on(at: Instant, date: Date, home: TimeZone) -> Bool {
  home.wall(at) returns _ and home.wall(at).floor_div(86_400) == date.day_number()
}

proof fn only_notes_are_added(noted: Schedule, plain: Schedule, window: Span, home: TimeZone) {
  require is_marked_schedule(noted, plain, window, home)
  claim every at: Instant { noted.is_busy_at(at) == plain.is_busy_at(at) }
  claim every details: Details {
    if noted.reveals(details) {
      plain.reveals(details) or any own: Details {
        plain.reveals(own) and any date: Date { details.adds_note_to(own, date) }
      }
    }
  }

  prove every source: Occurrence {
    if plain.has(source) {
      any left: Occurrence { noted.has(left) and is_marked(left, source, window, home) }
    }
  }

  prove every left: Occurrence {
    if noted.has(left) {
      any source: Occurrence { plain.has(source) and is_marked(left, source, window, home) }
    }
  }
}
