// Takes an export's lines, and gives the slice or its preview.
import time { Date }
import ./agenda { agenda_of }
import ./calendar { calendar_of }
import ./components { Component, Reader }
import ./distance { is_far_from }
import ./entry { Entry, entries_of }
import ./event { Event }
import ./hiding { Hiding, is_start_in }
import ./marking { with_notes }
import ./occurrence { Occurrence }
import ./privacy { Client }
import ./series { Series }
import ./time_zone { TimeZone }
import ./times { Span, day_seconds }
import ./when { When }
import ./zones { Zones }

pub type Slicer {
  window: Span,
  home: TimeZone,
  clients: List<Client>,
  reader: Reader,
  zones: Zones,
  events: Map<Identity, List<Event>> = Map(),
}

// What an event shares with its exceptions. One with no UID has none.
type Identity = uid(Text) | line(Int)

// The window has both dates in it, as whole days in the `home` zone.
pub fn Slicer.new(from: Date, to: Date, take home: TimeZone, take clients: List<Client>) -> Slicer {
  claim result.clients == old clients and identical(result.home, old home)
  claim result.home.reads(from.day_number() * 86_400, result.window.start)
  claim result.home.reads(to.day_number() * 86_400 + 86_400, result.window.end)

  window = Span {
    start: home.instant(from.day_number() * day_seconds),
    end: home.instant((to.day_number() + 1) * day_seconds),
  }

  Slicer { window, home, clients, reader: Reader(), zones: Zones(window) }
}

pub fn Slicer.add_line(edit self, line: [u8]) {
  claim @window == old @window and @clients == old @clients and identical(@home, old @home)

  component = @reader.add_line(line) else return
  match component.name {
    "VTIMEZONE" => @zones.define(component)
    "VEVENT" => @add_event(component)
    else => {}
  }
}

fn Slicer.add_event(edit self, source: Component) {
  // The event is kept beside the others. It loses only its text, and only far from the window.
  claim if succeeds {
    any kept: Event {
      is_record_of(kept, Event.read(source, @clients), @window)
        and every event: Event { @holds(event) == ((old self).holds(event) or event == kept) }
    }
  }

  identity: Identity = if source.one("UID") is some(uid) and not uid.value.is_blank() {
    :uid(uid.value.trim())
  } else {
    :line(source.line)
  }

  // An event outside the window may still replace one inside it, but its text isn't needed.
  var event = Event.read(source, @clients)
  if not event.could_touch(@window) {
    event.details = none
    event.title = none
  }

  spec added = event
  @events.get_or_insert(identity, []).push(event)
  prove every other: Event { @holds(other) == ((old self).holds(other) or other == added) }
}

pub fn Slicer.finish(
  take self,
  hiding: Hiding = Hiding {},
  is_preview: Bool = false,
  marks_moves: Bool = false,
) -> Text {
  // Each event that could touch the window is made a series, with all of its exceptions. One that
  // can't be is left out only if it was found to be far from the window.
  claim before Series.of(events, window, _, home) {
    (any _, group in @events { group == events }) and window == @window and identical(home, @home)
  }

  claim if succeeds {
    every _, group in @events {
      if group.any(event => event.could_touch(@window)) {
        Series.of(group, _, _, _) returned _ or is_far_from(@window, group, _, _) returned true
      }
    }
  }

  // Each series is trimmed and made into entries, just as it was returned but for what's hidden,
  // any notes that were asked for, and its memos.
  claim before Hiding.applied(asked, series, _, window, home) {
    last Series.of returned made
      and identical(made, series)
      and asked == hiding
      and window == @window
      and identical(home, @home)
  }

  claim after Series.of(_, _, _, _) returned made { Hiding.applied(_, made, _, _, _) called }
  claim before with_notes(series, is_asked, window, home) {
    last Hiding.applied returned left
      and identical(left, series)
      and is_asked == marks_moves
      and window == @window
      and identical(home, @home)
  }

  claim after Hiding.applied(_, _, _, _, _) returned left { with_notes(left, _, _, _) called }
  claim before entries_of(series, window, home, _) {
    last with_notes returned left
      and identical(left.stripped(), series)
      and window == @window
      and identical(home, @home)
  }

  claim after with_notes(_, _, _, _) returned left {
    is_preview or entries_of(left.stripped(), _, _, _) called
  }

  claim if succeeds and not is_preview {
    entries_of.calls.size + is_far_from.calls.size == Series.of.calls.size
  }

  // The slice is the calendar of those entries, all of them and no others.
  claim before calendar_of(entries, window) {
    window == @window and every entry: Entry {
      entries.has(entry) == any entries_of(_, _, _, _) returned made { made.has(entry) }
    }
  }

  claim if succeeds and not is_preview {
    any calendar_of(_, _) returned slice { result == slice.written() }
  }

  // Whatever those steps do, each entry is a bare busy block, or has only details that were kept,
  // and any note that was asked for.
  claim before calendar_of(entries, _) {
    every entry in entries { is_discreet(entry, @events, marks_moves) }
  }

  // The preview lists what shows of the same series, with the same things hidden and the same
  // notes.
  claim before agenda_of(occurrences, home) {
    identical(home, @home) and every shown: Occurrence {
      occurrences.has(shown)
        == any with_notes(_, _, _, _) returned left { left.schedule.clipped(@window).has(shown) }
    }
  }

  claim if succeeds and is_preview {
    any agenda_of(_, _) returned agenda { result == agenda }
  }

  // Each start that's to be hidden is an occurrence's, before any hiding.
  claim if succeeds {
    every start in hiding.starts {
      any Series.of(_, _, _, _) returned made { is_start_in(start, made, @window, @home) }
    }
  }

  @reader.finish()
  var entries = List<Entry>(), listed = List<Occurrence>(), found_starts = Set<When>()
  var written_zones = List<Component>()
  for _, events in @events {
    invariant every entry in entries { is_discreet(entry, @events, marks_moves) }
    invariant every entry: Entry {
      entries.has(entry) == any entries_of(_, _, _, _) returned made { made.has(entry) }
    }

    invariant every shown: Occurrence {
      if is_preview {
        listed.has(shown)
          == any with_notes(_, _, _, _) returned left { left.schedule.clipped(@window).has(shown) }
      }
    }

    invariant every start in found_starts {
      any Series.of(_, _, _, _) returned made { is_start_in(start, made, @window, @home) }
    }

    invariant is_preview or entries_of.calls.size + is_far_from.calls.size == Series.of.calls.size
    invariant every identity, group in @events {
      if not _rest.has(identity) and group.any(event => event.could_touch(@window)) {
        Series.of(group, _, _, _) returned _ or is_far_from(@window, group, _, _) returned true
      }
    }

    if not events.any(event => event.could_touch(@window)) { continue }
    series = Series.of(events, @window, edit @zones, @home) catch problem {
      if not problem.matters_only_nearby { fail problem }
      if is_far_from(@window, events, edit @zones, @home) { continue }
      fail problem
    }

    found_starts.extend(hiding.starts_in(series, @window, @home))
    left = with_notes(hiding.applied(series, events, @window, @home), marks_moves, @window, @home)
    if is_preview {
      listed.append(left.schedule.clipped(@window))
    } else {
      bare = left.stripped()
      prove bare.quotes_only(events, marks_moves)
      own = entries_of(bare, @window, @home, written_zones)
      prove every entry in own {
        entry.is_only_busy() or entry.quotes_only(events, marks_moves)
      }

      prove every entry in own { is_discreet(entry, @events, marks_moves) }
      for zone in own.filter_map(entry => entry.zone) { written_zones.push_unique(zone) }
      entries.append(own)
    }
  }

  hiding.check_starts(found_starts)
  if is_preview { agenda_of(listed, @home) } else { calendar_of(entries, @window).written() }
}

spec fn Slicer.holds(self, event: Event) -> Bool {
  any _, group in @events { group.has(event) }
}

spec fn is_record_of(kept: Event, read: Event, window: Span) -> Bool {
  kept == read
    or (not read.could_touch(window) and kept == Event { ..read, details: none, title: none })
}

spec fn is_discreet(
  entry: Entry,
  events: Map<Identity, List<Event>>,
  may_have_notes: Bool,
) -> Bool {
  entry.is_only_busy() or any _, group in events { entry.quotes_only(group, may_have_notes) }
}
