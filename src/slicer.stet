// Takes an export's lines, and gives the slice or its preview.
import time { Date }
import ./agenda { agenda_of }
import ./calendar { Draft, calendar_of }
import ./components { Component, Reader }
import ./distance { is_far_from }
import ./entry { Entry, entries_of }
import ./event { Event }
import ./hiding { Hiding, is_start_in }
import ./marking { with_notes }
import ./occurrence { Occurrence }
import ./privacy { Client }
import ./series { Series }
import ./time_zone { TimeZone }
import ./times { Span, day_seconds }
import ./when { When }
import ./zones { Zones }

pub type Slicer {
  window: Span,
  home: TimeZone,
  clients: List<Client>,
  reader: Reader,
  zones: Zones,
  events: Map<Identity, List<Event>> = Map(),
}

// What the owner asks to have changed in the occurrences.
pub data Edits { hiding: Hiding = Hiding {}, marks_moves: Bool = false }

// What an event shares with its exceptions. One with no UID has none.
type Identity = uid(Text) | line(Int)

// The window has both dates in it, as whole days in the `home` zone.
pub fn Slicer.new(from: Date, to: Date, take home: TimeZone, take clients: List<Client>) -> Slicer {
  claim result.clients == old clients and identical(result.home, old home)
  claim result.home.reads(from.day_number() * 86_400, result.window.start)
  claim result.home.reads(to.day_number() * 86_400 + 86_400, result.window.end)

  window = Span {
    start: home.instant(from.day_number() * day_seconds),
    end: home.instant((to.day_number() + 1) * day_seconds),
  }

  Slicer { window, home, clients, reader: Reader(), zones: Zones(window) }
}

pub fn Slicer.add_line(edit self, line: [u8]) {
  claim @window == old @window and @clients == old @clients and identical(@home, old @home)

  component = @reader.add_line(line) else return
  match component.name {
    "VTIMEZONE" => @zones.define(component)
    "VEVENT" => @add_event(component)
    else => {}
  }
}

fn Slicer.add_event(edit self, source: Component) {
  // The event is kept beside the others. It loses only its text, and only far from the window.
  claim if succeeds {
    any kept: Event {
      is_record_of(kept, Event.read(source, @clients), @window)
        and every event: Event { @holds(event) == ((old self).holds(event) or event == kept) }
    }
  }

  identity: Identity = if source.one("UID") is some(uid) and not uid.value.is_blank() {
    :uid(uid.value.trim())
  } else {
    :line(source.line)
  }

  // An event outside the window may still replace one inside it, but its text isn't needed.
  var event = Event.read(source, @clients)
  if not event.could_touch(@window) {
    event.details = none
    event.title = none
  }

  spec added = event
  @events.get_or_insert(identity, []).push(event)
  prove every other: Event { @holds(other) == ((old self).holds(other) or other == added) }
}

pub fn Slicer.slice(take self, edits: Edits = Edits {}) -> Text {
  // The series are just those that `each_series` hands over.
  claim if succeeds {
    Slicer.each_series.calls.size == 1 and Slicer.each_series returned _
  }

  claim never uses Edits.applied except [Slicer.each_series]
  claim before Slicer.each_series(slicer, asked, _) {
    identical(slicer, old self) and asked == edits
  }

  // Each series is stripped, and trimmed and made into entries just once.
  claim before entries_of(series, window, home, _) {
    last Edits.applied returned left
      and identical(left.stripped(), series)
      and window == @window
      and identical(home, @home)
  }

  claim after Edits.applied(_, _, _, _, _) returned left {
    entries_of(left.stripped(), _, _, _) called
  }

  claim if succeeds { entries_of.calls.size == Edits.applied.calls.size }

  // The slice is the calendar of those entries, all of them and no others.
  claim before calendar_of(draft, window) {
    window == @window and every entry: Entry {
      draft.entries.has(entry) == any entries_of(_, _, _, _) returned made { made.has(entry) }
    }
  }

  claim if succeeds {
    any calendar_of(_, _) returned slice { result == slice.written() }
  }

  // Whatever those steps do, each entry is a bare busy block, or has only details that were kept,
  // and any note that was asked for.
  claim before calendar_of(draft, _) {
    every entry in draft.entries { is_discreet(entry, @events, edits.marks_moves) }
  }

  (window, home) = (@window, @home)
  var draft = Draft()
  spec kept = @events
  @each_series(edits, series => {
    invariant every entry in draft.entries { is_discreet(entry, kept, edits.marks_moves) }

    bare = series.stripped()
    prove any _, group in kept { bare.quotes_only(group, edits.marks_moves) }
    own = entries_of(bare, window, home, draft.zones)
    prove every entry in own { is_discreet(entry, kept, edits.marks_moves) }
    draft.add(own)
  })

  calendar_of(draft, window).written()
}

pub fn Slicer.preview(take self, edits: Edits = Edits {}) -> Text {
  // The series are just those that `each_series` hands over.
  claim if succeeds {
    Slicer.each_series.calls.size == 1 and Slicer.each_series returned _
  }

  claim never uses Edits.applied except [Slicer.each_series]
  claim before Slicer.each_series(slicer, asked, _) {
    identical(slicer, old self) and asked == edits
  }

  // It lists what shows of the same series as the slice.
  claim before agenda_of(occurrences, home) {
    identical(home, @home) and every shown: Occurrence {
      occurrences.has(shown)
        == any Edits.applied(_, _, _, _, _) returned left {
          left.schedule.clipped(@window).has(shown)
        }
    }
  }

  claim if succeeds {
    any agenda_of(_, _) returned agenda { result == agenda }
  }

  (window, home) = (@window, @home)
  var shown = List<Occurrence>()
  @each_series(edits, series => shown.append(series.schedule.clipped(window)))
  agenda_of(shown, home)
}

// Ends the export, and hands over each series near the window, edited. They come one at a time,
// since all of their turns together could take far more memory than the slice.
fn Slicer.each_series(edit self, edits: Edits, use: fn(take Series)) {
  // Each event that could touch the window is made a series, with all of its exceptions. One that
  // can't be is left out only if it was found to be far from the window.
  claim before Series.of(events, window, _, home) {
    (any _, group in old @events { group == events })
      and window == old @window
      and identical(home, old @home)
  }

  claim if succeeds {
    every _, group in old @events {
      if group.any(event => event.could_touch(old @window)) {
        Series.of(group, _, _, _) returned _ or is_far_from(old @window, group, _, _) returned true
      }
    }
  }

  // Each series is edited once, just as it was made.
  claim before Edits.applied(asked, series, _, window, home) {
    last Series.of returned made
      and identical(made, series)
      and asked == edits
      and window == old @window
      and identical(home, old @home)
  }

  claim after Series.of(_, _, _, _) returned made { Edits.applied(_, made, _, _, _) called }
  claim if succeeds {
    Edits.applied.calls.size + is_far_from.calls.size == Series.of.calls.size
  }

  // Each start that's to be hidden is an occurrence's, before any hiding.
  claim if succeeds {
    every start in edits.hiding.starts {
      any Series.of(_, _, _, _) returned made { is_start_in(start, made, old @window, old @home) }
    }
  }

  @reader.finish()
  var found_starts = Set<When>()
  for _, events in @events {
    invariant every start in found_starts {
      any Series.of(_, _, _, _) returned made { is_start_in(start, made, @window, @home) }
    }

    series = series_near(@window, events, edit @zones, @home) else continue
    found_starts.extend(edits.hiding.starts_in(series, @window, @home))
    use(edits.applied(series, events, @window, @home))
  }

  edits.hiding.check_starts(found_starts)
}

// Returns none for events that can't touch the window, and for broken ones that are far from it.
fn series_near(window: Span, events: [Event], edit zones: Zones, home: TimeZone) -> Series? {
  if not events.any(event => event.could_touch(window)) { return none }
  Series.of(events, window, edit zones, home) catch problem {
    if problem.matters_only_nearby and is_far_from(window, events, edit zones, home) { return none }
    fail problem
  }
}

// `events` are those that the series was made from.
fn Edits.applied(
  self,
  take series: Series,
  events: [Event],
  window: Span,
  home: TimeZone,
) -> Series {
  proved require series.follows_its_rule() and series.has_details_only_from(events)

  claim result.follows_its_rule() and result.quotes_only(events, @marks_moves)

  // The series is hidden and then marked, as was asked, and nothing else is done to it.
  claim before Hiding.applied(asked, given, _, span, zone) {
    asked == @hiding and identical(given, old series) and span == window and identical(zone, home)
  }

  claim before with_notes(given, is_asked, span, zone) {
    last Hiding.applied returned left
      and identical(left, given)
      and is_asked == @marks_moves
      and span == window
      and identical(zone, home)
  }

  claim last with_notes returned noted and identical(noted, result)

  with_notes(@hiding.applied(series, events, window, home), @marks_moves, window, home)
}

spec fn Slicer.holds(self, event: Event) -> Bool {
  any _, group in @events { group.has(event) }
}

spec fn is_record_of(kept: Event, read: Event, window: Span) -> Bool {
  kept == read
    or (not read.could_touch(window) and kept == Event { ..read, details: none, title: none })
}

spec fn is_discreet(
  entry: Entry,
  events: Map<Identity, List<Event>>,
  may_have_notes: Bool,
) -> Bool {
  entry.is_only_busy() or any _, group in events { entry.quotes_only(group, may_have_notes) }
}
