// Chooses among the copies of one event or one exception. The highest revision counts. Copies that
// share it have to agree on the time, and the event is private if any of them is. Otherwise it has
// the text of the first with the latest DTSTAMP.
import ./content { Problem }
import ./event { Ending, Event, Timing, implied_ending }
import ./plan { spans_in }
import ./time_zone { TimeZone }
import ./zoned_event { ZonedEvent }
import ./zones { Zones }

// Returns none if there are no copies.
pub fn latest(copies: [Event], edit zones: Zones, home: TimeZone) -> ZonedEvent? {
  claim if succeeds { (result is none) == copies.is_empty() }
  claim if succeeds and result is some(chosen) {
    chosen.event.is_latest_of(copies) and any latest_as_written(given) returned newest {
      given == copies and newest == chosen.event
    }
  }

  chosen = ZonedEvent(try latest_as_written(copies), edit zones, home)
  for other in copies {
    if other.revision == chosen.event.revision and zones_set_apart(other, chosen, edit zones) {
      fail contradiction(other, chosen.event)
    }
  }

  chosen
}

// Chooses by what's written, without looking up any zone. That's only enough to tell whether a
// series whose zones may be unknown is far away.
pub fn latest_as_written(copies: [Event]) -> Event? {
  claim if succeeds and result is some(chosen) {
    every other in copies {
      other.revision <= chosen.revision
        and if other.revision == chosen.revision and other.details is none {
          chosen.details is none
        }
    }
  }

  // No text is shown that a later copy has replaced.
  claim if succeeds and result?.details is some(details) {
    any source in copies {
      source.details == details and every other in copies {
        other.revision < source.revision
          or (other.revision == source.revision and other.stamped_at <= source.stamped_at)
      }
    }
  }

  claim if succeeds { (result is none) == copies.is_empty() }
  claim if succeeds and result is some(chosen) { chosen.is_latest_of(copies) }

  var newest = copy try copies.max_by(event => (event.revision, event.stamped_at))
  for other in copies {
    if other.revision < newest.revision { continue }
    if not are_written_alike(newest, other) { fail contradiction(other, newest) }
    if other.details is none { newest.details = none }
    if other.has_private_label { newest.has_private_label = true }
  }

  newest
}

// A canceled exception's start is just its RECURRENCE-ID, which each copy may write in its own way.
fn are_written_alike(one: Event, other: Event) -> Bool {
  (ours, theirs) = (one.timing, other.timing)
  if one.replaces is none or not ours.is_canceled { return ours == theirs }

  // Its lack of a length is read in a way that depends on that, too.
  lengthless: List<Ending> = [
    :at(ours.start),
    :at(theirs.start),
    implied_ending(ours.start),
    implied_ending(theirs.start),
  ]
  Timing { ..ours, start: theirs.start, ending: theirs.ending } == theirs
    and (ours.ending == theirs.ending
      or (lengthless.has(ours.ending) and lengthless.has(theirs.ending)))
}

// Copies that are written alike can still have different times in the window, if they're in joined
// calendars that give a zone's name different meanings.
fn zones_set_apart(other: Event, chosen: ZonedEvent, edit zones: Zones) -> Bool {
  calendar = chosen.event.calendar
  if other.calendar == calendar or other.timing.is_canceled { return false }
  if other.times().all(time => zones.means_the_same_in(calendar, time)) { return false }

  window = zones.window
  zoned = ZonedEvent(other, edit zones, chosen.home)
  spans_in(window, zoned, edit zones) != spans_in(window, chosen, edit zones)
}

fn contradiction(event: Event, chosen: Event) -> Problem {
  Problem { line: event.line, message: "this event contradicts its copy at line {chosen.line}" }
}
