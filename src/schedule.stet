// The occurrences of one event, and how they're trimmed to the window.
import time { DayNumber }
import ./occurrence { Occurrence }
import ./times { Instant, Span }

// A day on which an event's rule falls. `actual` is what the exceptions made of the occurrence that
// the rule planned, and is none if it was canceled.
pub data Turn { day: DayNumber, planned: Occurrence, actual: Occurrence? }

// Consecutive turns of the event's rule, and its other occurrences.
pub data Schedule { turns: List<Turn> = [], singles: List<Occurrence> = [] }

pub spec fn Schedule.has(self, occurrence: Occurrence) -> Bool {
  @singles.has(occurrence) or any turn in @turns { turn.actual == occurrence }
}

pub spec fn Schedule.is_busy_at(self, at: Instant) -> Bool {
  any occurrence: Occurrence { @has(occurrence) and occurrence.is_busy_at(at) }
}

// Keeps a run of turns that lies inside the window. Whatever else shows in the window becomes a
// single, which names neither its series nor the date that it was planned for.
pub fn Schedule.trimmed(self, window: Span) -> Schedule {
  (first, end) = kept_run(@turns, window)
  var turns = List<Turn>(), singles = @singles.filter_map(single => single.clipped(window))
  for index, turn in @turns {
    var shown = turn.shown(window)
    is_kept = first <= index < end
    if not (is_kept and turn.stays_in_series(window)) and shown.take() is some(single) {
      singles.push(single)
    }

    if is_kept { turns.push(Turn { ..turn, actual: shown }) }
  }

  Schedule { turns, singles }
}

// Chooses the turns, `first..end`, that the trimmed rule will have.
fn kept_run(turns: [Turn], window: Span) -> (Size, Size) {
  first =
    turns.find_where(turn => turn.fits(window) and turn.stays_in_series(window)) else return (0, 0)
  var end = first
  for index in first..turns.size {
    if not turns[index].fits(window) { break }
    if turns[index].stays_in_series(window) { end = index + 1 }
  }

  // If every turn was changed, the series' own title and time are only true outside the window.
  if turns[first..end].any(turn => turn.actual == turn.planned) { (first, end) } else { (0, 0) }
}

fn Turn.shown(self, window: Span) -> Occurrence? { (try @actual).clipped(window) }

fn Turn.fits(self, window: Span) -> Bool { @planned.clipped(window) == @planned }

// A private occurrence leaves a shared series, which would lend it a title. A shared one leaves a
// private series, whose blocks it would explain.
fn Turn.stays_in_series(self, window: Span) -> Bool {
  shown = @shown(window) else return false
  shown.is_private() == @planned.is_private() and shown.is_all_day == @planned.is_all_day
}
