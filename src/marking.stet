// Adds a note to the title of each shared occurrence that its own exception moved to another day.
// That's done after hiding, so no note is searched, and none is left on a busy block.
import time { Date, DayNumber }
import ./occurrence { Occurrence }
import ./series { Series }
import ./time_zone { TimeZone }
import ./times { Span, day_of }
import ./wording { is_blank_title }

// What the rule planned stays as it is.
pub fn with_notes(take series: Series, window: Span, home: TimeZone) -> Series {
  for edit turn in series.schedule.turns {
    turn.actual = turn.actual.map(actual => marked(actual, window, home))
  }

  series.schedule.singles = series.schedule.singles.map(single => marked(single, window, home))
  series
}

fn marked(occurrence: Occurrence, window: Span, home: TimeZone) -> Occurrence {
  details = occurrence.details else return occurrence
  day = day_left(occurrence, window, home) else return occurrence
  if is_blank_title(details.summary()) { return occurrence }
  Occurrence { ..occurrence, details: details.moved_from(Date.from_day_number(DayNumber(day))) }
}

// The day that an occurrence was moved from, if it was and the client may know.
fn day_left(occurrence: Occurrence, window: Span, home: TimeZone) -> Int? {
  :replaced(planned_at) = try occurrence.memo.origin else return none
  if not (window.start <= planned_at < window.end) { return none }

  // If clipping puts it back on its day, a note would tell that it starts before the window.
  starts = [occurrence.span.start, max(occurrence.span.start, window.start)]
  day = day_of(home.wall(planned_at))
  if starts.any(start => day_of(home.wall(start)) == day) { none } else { day }
}
