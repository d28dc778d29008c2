// The occurrences of one event, and how they're trimmed to the window.
import time { DayNumber }
import ./occurrence { Occurrence }
import ./privacy { Details }
import ./times { Instant, Span }

// A day on which an event's rule falls. `actual` is what the exceptions made of the occurrence that
// the rule planned, and is none if it was canceled.
pub data Turn { day: DayNumber, planned: Occurrence, actual: Occurrence? }

// Consecutive turns of the event's rule, and its other occurrences.
pub data Schedule { turns: List<Turn> = [], singles: List<Occurrence> = [] }

pub spec fn Schedule.has(self, occurrence: Occurrence) -> Bool {
  @singles.has(occurrence) or any turn in @turns { turn.actual == occurrence }
}

pub spec fn Schedule.is_busy_at(self, at: Instant) -> Bool {
  any occurrence: Occurrence { @has(occurrence) and occurrence.is_busy_at(at) }
}

// Whether these details would be written. A rule is written with those that were planned.
pub spec fn Schedule.reveals(self, details: Details) -> Bool {
  (any single in @singles { single.details == details }) or any turn in @turns {
    turn.planned.details == details or turn.actual?.details == details
  }
}

// Changes each occurrence, both as it was planned and as it is.
pub inline fn Schedule.change_each(edit self, change: fn(Occurrence) -> Occurrence) {
  for index, edit turn in @turns {
    invariant @turns.size == (old @turns).size and @turns[index..] == (old @turns)[index..]
    invariant every at in 0..index {
      @turns[at].day == (old @turns)[at].day
        and @turns[at].planned == change((old @turns)[at].planned)
        and match (old @turns)[at].actual {
          some(actual) => @turns[at].actual == change(actual)
          none => @turns[at].actual is none
        }
    }

    turn.planned = change(turn.planned)
    turn.actual = turn.actual.map(actual => change(actual))
  }

  @singles = @singles.map(single => change(single))
}

// An added period stands alone, but an exception for it belongs to any turn whose place it took.
pub fn Schedule.add_as_exception(edit self, occurrence: Occurrence) {
  claim @has_the_plan_of(old self)
  claim every other: Occurrence {
    @has(other) == ((old self).has(other) or other == occurrence)
  }

  vacated = @turns.find_where(
    turn => turn.actual is none and occurrence.origin == :listed(turn.planned.span.start)
  )
  if vacated is some(index) { @turns[index].actual = occurrence } else { @singles.push(occurrence) }
}

pub spec fn Schedule.has_the_plan_of(self, other: Schedule) -> Bool {
  @turns.size == other.turns.size and every index, turn in @turns {
    turn.day == other.turns[index].day and turn.planned == other.turns[index].planned
  }
}

pub spec fn Schedule.is_stripped(self) -> Bool {
  (every single in @singles { single.is_stripped() }) and every turn in @turns {
    turn.planned.is_stripped() and if turn.actual is some(actual) { actual.is_stripped() }
  }
}

pub spec fn Schedule.is_stripped_from(self, other: Schedule) -> Bool {
  (every source: Occurrence {
    if other.has(source) { @has(source.stripped()) }
  })
    and every bare: Occurrence {
      if @has(bare) {
        any source: Occurrence { other.has(source) and source.stripped() == bare }
      }
    }
}

// Keeps a run of turns that lies inside the window. Whatever else shows in the window becomes a
// single, which names neither its series nor the date that it was planned for.
pub fn Schedule.trimmed(self, window: Span) -> Schedule {
  // It has just the parts of the occurrences that show in the window, wherever they were planned.
  claim every source: Occurrence {
    if @has(source) and source.clipped(window) is some(shown) { result.has(shown) }
  }

  claim every shown: Occurrence {
    if result.has(shown) {
      any source: Occurrence { @has(source) and source.clipped(window) == shown }
    }
  }

  // The turns are still consecutive, so that a start and a count describe them.
  spec run = kept_run(@turns, window)
  claim result.turns.size == run.1 - run.0
  claim every index, turn in result.turns {
    turn.day == @turns[run.0 + index].day and turn.planned == @turns[run.0 + index].planned
  }

  // The series' own title and time are those of an occurrence in the window.
  claim result.turns.is_empty() or any turn in result.turns { turn.actual == turn.planned }

  // Even a reader that ignores exceptions finds nothing outside the window.
  claim every turn in result.turns { turn.planned.is_inside(window) }

  // No series has both private and shared occurrences.
  claim every turn in result.turns {
    if turn.actual is some(actual) { (actual.details is none) == (turn.planned.details is none) }
  }

  (first, end) = kept_run(@turns, window)
  var turns = List<Turn>(), singles = @singles.filter_map(single => single.clipped(window))
  for index, turn in @turns {
    invariant turns.size == max(min(index, end) - first, 0)
    invariant every at in first..min(index, end) {
      if @turns[at].actual == @turns[at].planned and @turns[at].fits(window) {
        turns[at - first] == @turns[at]
      }
    }

    var shown = turn.shown(window)
    is_kept = first <= index < end
    if not (is_kept and turn.stays_in_series(window)) and shown.take() is some(single) {
      singles.push(single)
    }

    if is_kept { turns.push(Turn { ..turn, actual: shown }) }
  }

  Schedule { turns, singles }
}

// Lists what shows of each occurrence in the window.
pub fn Schedule.clipped(self, window: Span) -> List<Occurrence> {
  claim every source: Occurrence {
    if @has(source) and source.clipped(window) is some(shown) { result.has(shown) }
  }

  claim every shown in result {
    any source: Occurrence { @has(source) and source.clipped(window) == shown }
  }

  @singles.filter_map(single => single.clipped(window))
    + @turns.filter_map(turn => turn.shown(window))
}

// The same occurrences, with each of them standing alone.
pub fn Schedule.without_rule(self) -> Schedule {
  claim every occurrence: Occurrence { result.has(occurrence) == @has(occurrence) }

  Schedule { singles: @singles + @turns.filter_map(turn => turn.actual) }
}

pub proof fn busy_time_is_kept(schedule: Schedule, window: Span, at: Instant) {
  claim schedule.trimmed(window).is_busy_at(at)
    == (window.start <= at < window.end and schedule.is_busy_at(at))
}

pub proof fn nothing_outside_appears(schedule: Schedule, window: Span, shown: Occurrence) {
  claim if schedule.trimmed(window).has(shown) { shown.is_inside(window) }
}

// Details are only ever shown at a time when an occurrence had those very details.
pub proof fn details_stay_where_they_were(schedule: Schedule, window: Span, shown: Occurrence) {
  claim if schedule.trimmed(window).has(shown) {
    any source: Occurrence {
      schedule.has(source)
        and source.details == shown.details
        and source.span.start <= shown.span.start
        and shown.span.end <= source.span.end
    }
  }
}

// The slice has just the occurrences that the preview lists, with the same times and details.
pub proof fn preview_is_of_the_slice(
  previewed: Schedule,
  sliced: Schedule,
  window: Span,
  shown: Occurrence,
) {
  require sliced.is_stripped_from(previewed)
  claim sliced.trimmed(window).has(shown)
    == any listed in previewed.clipped(window) { listed.stripped() == shown }
}

// Chooses the turns, `first..end`, that the trimmed rule will have.
pub fn kept_run(turns: [Turn], window: Span) -> (Size, Size) {
  claim result.0 <= result.1 <= turns.size
  claim every index in result.0..result.1 { turns[index].planned.is_inside(window) }
  claim result.0 == result.1 or any index in result.0..result.1 {
    turns[index].actual == turns[index].planned and turns[index].fits(window)
  }

  // It has the window's first two turns, if they're busy and unchanged.
  claim if turns.find_where(turn => turn.planned.is_inside(window)) is some(at)
      and at + 1 < turns.size
      and turns[at].is_plain_in(window)
      and turns[at + 1].is_plain_in(window) {
    result.0 == at and at + 1 < result.1
  }

  first =
    turns.find_where(turn => turn.fits(window) and turn.stays_in_series(window)) else return (0, 0)
  var end = first
  for index in first..turns.size {
    invariant every at in end..index { not turns[at].stays_in_series(window) }

    if not turns[index].fits(window) { break }
    if turns[index].stays_in_series(window) { end = index + 1 }
  }

  // A rule for a single block would only tell that it also happens outside the window.
  if end == first + 1 and turns[first].planned.is_private() { return (0, 0) }

  // If every turn was changed, the series' own title and time are only true outside the window.
  prove every at in first..end { turns[first..end][at - first] == turns[at] }
  prove every at, turn in turns[first..end] { turn == turns[first + at] and turn.fits(window) }
  if turns[first..end].any(turn => turn.actual == turn.planned) { (first, end) } else { (0, 0) }
}

spec fn Turn.is_plain_in(self, window: Span) -> Bool {
  @actual == @planned and @planned.is_inside(window) and @planned.is_busy_at(@planned.span.start)
}

fn Turn.shown(self, window: Span) -> Occurrence? { (try @actual).clipped(window) }

fn Turn.fits(self, window: Span) -> Bool { @planned.clipped(window) == @planned }

// A private occurrence leaves a shared series, which would lend it a title. A shared one leaves a
// private series, whose blocks it would explain.
fn Turn.stays_in_series(self, window: Span) -> Bool {
  shown = @shown(window) else return false
  shown.is_private() == @planned.is_private() and shown.is_all_day == @planned.is_all_day
}
