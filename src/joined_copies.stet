// Copies of an event that are written alike can still differ in time, if they're in joined
// calendars that give a zone's name different meanings.
import ./event { Event }
import ./naming { planned_starts }
import ./pattern { nearest_day }
import ./recurrence { Recurrence }
import ./times { Span, day_of }
import ./zoned_event { Start, ZonedEvent }
import ./zones { Zones }

// Refuses a copy that has the chosen one's revision, but other times in the window.
pub fn check_copies(chosen: ZonedEvent, copies: [Event], edit zones: Zones) {
  calendar = chosen.event.calendar
  for other in copies {
    if other.calendar == calendar
        or other.revision != chosen.event.revision
        or other.timing.is_canceled {
      continue
    }

    if other.times().all(time => zones.means_the_same_in(calendar, time)) { continue }
    zoned = ZonedEvent(other, edit zones, chosen.home)
    if spans_in_window(zoned, edit zones) != spans_in_window(chosen, edit zones) {
      fail other.contradiction_of(chosen.event)
    }
  }
}

// The times that an event takes by itself, with no exceptions.
fn spans_in_window(zoned: ZonedEvent, edit zones: Zones) -> List<Span> {
  window = zones.window
  var spans: List<Span> = [zoned.occurrence(zoned.first_start()).span]
  if zoned.event.replaces is none {
    spans.append(zoned.event.timing.added.map(date => zoned.added(date, edit zones).1.span))
    spans.append(turns_near(window, zoned).map(start => zoned.occurrence(start).span))
    removed = Set.of(planned_starts(zoned, zoned.event.removed(), edit zones))
    spans.retain(span => not removed.has(span.start))
  }

  spans
    .filter(
      span => span.start < window.end and (window.start < span.end or window.start <= span.start)
    )
    .map(span => Span { start: max(span.start, window.start), end: min(span.end, window.end) })
}

fn turns_near(window: Span, series: ZonedEvent) -> List<Start> {
  // A rule that can't be followed is refused later, unless it stays out of the window.
  recurrence = (Recurrence.of(series) catch _ { none }) else return []
  from = nearest_day(day_of(window.start - series.length.rough_seconds()) - 1)
  recurrence.days(series, from, nearest_day(day_of(window.end) + 1))
    .map(day => series.start_on(day))
}
