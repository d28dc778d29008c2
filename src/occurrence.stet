// One occurrence of an event, and the part of it that a slice shows.
import ./privacy { Details }
import ./times { Instant, Span }

// A private occurrence has no details. `memo` and `origin` are dropped before a slice is trimmed.
pub data Occurrence {
  span: Span,
  is_all_day: Bool = false,
  is_busy: Bool = true,
  details: Details? = none,
  memo: Memo = Memo {},
  origin: Origin? = none,
}

// What the preview tells the owner of an occurrence. Nothing in a slice depends on it. `title` is
// its first SUMMARY, as it was written.
pub data Memo { title: Frozen<Text>? = none, reason: Reason? = none }

// Why an occurrence is private.
pub type Reason = labeled | not_invited | hidden

// The start that a series planned for an occurrence, before any change. It decides the date in a
// note of a move, and which turn a hidden period is written as an exception to.
pub type Origin =
  | listed(Instant)    // It's the event's own start or an added date, with no exception of its own.
  | replaced(Instant)  // It's the exception for that start.

// What's already private stays as it is.
pub fn Occurrence.hidden(self) -> Occurrence {
  claim result.stripped() == Occurrence { span: @span, is_all_day: @is_all_day, is_busy: @is_busy }

  if @is_private() { return self }
  Occurrence { ..self, details: none, memo: Memo { ..@memo, reason: :hidden } }
}

pub fn Occurrence.with_origin(take self, origin: Origin) -> Occurrence {
  @origin = origin
  self
}

// Leaves just what a slice says of the occurrence.
pub fn Occurrence.stripped(self) -> Occurrence {
  Occurrence { ..self, memo: Memo {}, origin: none }
}

pub spec fn Occurrence.is_stripped(self) -> Bool { @memo == Memo {} and @origin is none }

pub fn Occurrence.is_private(self) -> Bool { @details is none }

pub spec fn Occurrence.is_busy_at(self, at: Instant) -> Bool {
  @is_busy and @span.start <= at < @span.end
}

pub spec fn Occurrence.is_inside(self, window: Span) -> Bool {
  window.start <= @span.start <= @span.end <= window.end and @span.start < window.end
}

// Cuts the occurrence at the window's edges. Returns none if nothing is left to show.
pub fn Occurrence.clipped(self, window: Span) -> Occurrence? {
  claim if result is some(shown) { shown.is_inside(window) and shown.details == @details }
  claim every at: Instant {
    (result is some(shown) and shown.is_busy_at(at))
      == (window.start <= at < window.end and @is_busy_at(at))
  }

  // A private occurrence shows only as busy time. A shared one inside the window is left as it is.
  claim if @details is none and result is some(shown) { shown.is_busy_at(shown.span.start) }
  claim if @details is not none and @is_inside(window) { result == self }
  claim if result is some(shown) { shown.is_all_day == @is_all_day }

  span = Span { start: max(@span.start, window.start), end: min(@span.end, window.end) }
  takes_time = span.start < span.end
  is_shown = if @is_private() {
    takes_time and @is_busy  // A block for anything else would add busy time.
  } else {
    takes_time or (@span.start == @span.end and window.start <= @span.start < window.end)
  }

  if is_shown { Occurrence { ..self, span } } else { none }
}
