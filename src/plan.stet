// What an event plans by itself, before any exception: the dates that it adds and removes, and the
// days for which its rule has to be followed.
import time { DayNumber }
import ./event { AddedDate }
import ./naming { planned_starts }
import ./occurrence { Occurrence }
import ./pattern { nearest_day }
import ./recurrence { Recurrence }
import ./times { Instant, Length, Span, day_of }
import ./zoned_event { Start, ZonedEvent }
import ./zones { Zones }

// Gives some of an event's added dates their starts and their occurrences.
pub fn placed(
  dates: [AddedDate],
  main: ZonedEvent,
  edit zones: Zones,
) -> List<(Start, Occurrence)> {
  proved require every date in dates { main.event.timing.added.has(date) }

  claim if succeeds and not main.event.timing.is_canceled {
    every date in result { main.event.gives(date.1) and date.1.span.start == date.0.at }
  }

  dates.map(date => main.added(date, edit zones))
}

pub fn removed_starts(main: ZonedEvent, edit zones: Zones) -> Set<Instant> {
  Set.of(planned_starts(main, main.event.removed(), edit zones))
}

// The first and the last day for which an occurrence could be planned and still touch the window,
// if it has this length and is moved by `shift` seconds.
pub fn days_that_reach(window: Span, length: Length, shift: Int = 0) -> (DayNumber, DayNumber) {
  (earliest, last) = (window.start - shift - length.rough_seconds(), window.end - shift)
  (nearest_day(day_of(earliest) - 1), nearest_day(day_of(last) + 1))  // No zone is a day from UTC.
}

// The parts of the window that an event plans to take, even if it's private or leaves them free.
pub fn spans_in(window: Span, zoned: ZonedEvent, edit zones: Zones) -> List<Span> {
  var spans: List<Span> = [zoned.occurrence(zoned.first_start()).span]
  if zoned.event.replaces is none {
    spans.append(placed(zoned.event.timing.added, zoned, edit zones).map(date => date.1.span))
    if Recurrence.if_followable(zoned) is some(recurrence) {
      (from, to) = days_that_reach(window, zoned.length)
      days = recurrence.days(zoned, from, to)
      spans.append(days.map(day => zoned.occurrence(zoned.start_on(day)).span))
    }

    removed = removed_starts(zoned, edit zones)
    spans.retain(span => not removed.has(span.start))
  }

  spans.filter_map(span => span.part_in(window))
}
