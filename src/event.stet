// What's kept of a VEVENT: when it happens, its title, and the details that the client may see.
import time { Date }
import ./components { CalendarId, Component }
import ./content { Property }
import ./occurrence { Memo, Occurrence }
import ./privacy { Client, Details }
import ./times { Instant, Length, Span, Stamp, day_seconds, read_stamp }

pub type Ending = at(Stamp) | after(Length)

// An RDATE. Unless it has an ending of its own, it lasts as long as its event.
pub data AddedDate { start: Stamp, ending: Ending? }

// A time as one event gives it. That event's calendar decides what its zone means, and its line is
// for an error about the zone. Only this module can make one, so they're never another event's.
pub type Mention {
  pub readonly stamp: Stamp,
  pub readonly calendar: CalendarId,
  pub readonly line: Int,
}

// The same digits, read in UTC.
pub fn Mention.as_utc(self) -> Mention {
  Mention { stamp: Stamp { wall: @stamp.wall, frame: :utc }, calendar: @calendar, line: @line }
}

pub data Timing {
  start: Stamp,
  ending: Ending,
  rule: Text?,
  added: List<AddedDate>,
  removed: List<Stamp>,
  is_canceled: Bool,
  is_busy: Bool,
  changes_later_ones: Bool,  // This is an exception for "this and all later occurrences".
}

pub data Event {
  calendar: CalendarId,
  line: Int,
  revision: Int,
  stamped_at: Instant,
  replaces: Stamp?,  // An exception names the start that its occurrence was planned for.
  timing: Timing,
  has_private_label: Bool,  // It may be a copy's label, or one that covers its series.
  details: Details?,
  title: Frozen<Text>?,
} where details is none or not has_private_label

pub fn Event.read(source: Component, clients: [Client]) -> Event {
  claim if succeeds {
    result.has_private_label == privacy.is_labeled_private(source.properties)
      and (result.details is not none) == privacy.is_open_to(source.properties, clients)
      and if result.details is some(details) { details.quotes(source.properties) }
  }

  // An event is busy unless it says that it's transparent, and canceled only if it says so.
  claim if succeeds {
    result.timing.is_busy != states(source, "TRANSP", "TRANSPARENT")
      and result.timing.is_canceled == states(source, "STATUS", "CANCELLED")
  }

  claim if succeeds {
    (result.replaces is not none) == any id in source.properties { id.name == "RECURRENCE-ID" }
  }

  claim if succeeds {
    match source.properties.first_where(property => property.name == "SEQUENCE") {
      some(sequence) => sequence.value.trim().to_int() == result.revision
      none => result.revision == 0
    }
  }

  Event {
    calendar: source.calendar,
    line: source.line,
    revision: read_revision(source),
    stamped_at: read_stamped_at(source),
    replaces: source.one("RECURRENCE-ID").map(id => read_stamp(id, id.value)),
    timing: read_timing(source),
    has_private_label: privacy.has_private_label(source.properties),
    details: privacy.visible_details(source.properties, clients),
    title: source.properties
      .first_where(property => property.name == "SUMMARY")
      .map(summary => Frozen.of(summary.value)),
  }
}

pub fn Event.memo(self) -> Memo {
  if @details is not none { return Memo { title: @title } }
  Memo { title: @title, reason: if @has_private_label { :labeled } else { :not_invited } }
}

// The event as it is under another's private label.
pub fn Event.labeled(take self) -> Event {
  Event { ..self, has_private_label: true, details: none }
}

pub fn Event.mention(self, stamp: Stamp) -> Mention {
  proved require @has_stamp(stamp)

  Mention { stamp, calendar: @calendar, line: @line }
}

pub fn Event.start(self) -> Mention { @mention(@timing.start) }
pub fn Event.removed(self) -> List<Mention> { @timing.removed.map(stamp => @mention(stamp)) }

pub fn Event.replaced(self) -> Mention? {
  claim result?.stamp == @replaces
  claim if result is some(name) { name.calendar == @calendar }

  @mention(try @replaces)
}

// The starts of the added dates that have a length of their own.
pub fn Event.period_starts(self) -> List<Mention> {
  @timing.added.filter_map(date => if date.ending is none { none } else { @mention(date.start) })
}

// Every time in the event's timing.
pub fn Event.times(self) -> List<Mention> {
  endings = [@timing.ending] + @timing.added.filter_map(date => date.ending)
  [@start()]
    + @timing.added.map(date => @mention(date.start))
    + endings.filter_map(ending => if ending is :at(end) { @mention(end) } else { none })
    + @removed()
}

pub fn Event.repeats(self) -> Bool { @timing.rule is not none or not @timing.added.is_empty() }

// False only if the event is surely outside the window, whichever time zones it turns out to have.
pub fn Event.could_touch(self, window: Span) -> Bool {
  claim if not result {
    @timing.rule is none and @timing.added.is_empty() and not @timing.changes_later_ones
  }

  claim if not result { @timing.is_a_day_clear_of(window) }

  if @repeats() or @timing.changes_later_ones { return true }
  start = @timing.start.wall
  end = match @timing.ending {
    :at(stamp) => stamp.wall
    :after(length) => start + length.rough_seconds()
  }

  min(start, end) - day_seconds < window.end and window.start < max(start, end) + day_seconds
}

fn read_revision(source: Component) -> Int {
  sequence = source.one("SEQUENCE") else return 0
  sequence.value.trim().to_int() else fail sequence.problem("isn't a number")
}

// RFC 5545 has a DTSTAMP in UTC. One that's missing or can't be read counts as the oldest.
fn read_stamped_at(source: Component) -> Instant {
  stamps = source.all("DTSTAMP").filter_map(stamp => Stamp.parse(stamp.value.trim())?.wall)
  stamps.max() else Int.min_value()
}

fn read_timing(source: Component) -> Timing {
  if source.one("EXRULE") is some(rule) { fail rule.problem("isn't supported") }
  is_canceled = source.one("STATUS") is some(status) and status.says("CANCELLED")

  // A cancellation only has to say which occurrence it's for.
  canceled = if is_canceled { source.one("RECURRENCE-ID") } else { none }
  first = canceled else source.required("DTSTART")
  start = read_stamp(first, first.value)
  Timing {
    start,
    ending: read_ending(source, start),
    rule: source.one("RRULE")?.value,
    added: source.all("RDATE")
      .flat_map(dates => dates.value.split(',').map(text => read_added(dates, text))),
    removed: source.all("EXDATE")
      .flat_map(dates => dates.value.split(',').map(text => read_stamp(dates, text))),
    is_canceled,
    is_busy: not (source.one("TRANSP") is some(shown_as) and shown_as.says("TRANSPARENT")),
    changes_later_ones: changes_later_ones(source),
  }
}

fn changes_later_ones(source: Component) -> Bool {
  id = source.one("RECURRENCE-ID") else return false
  range = id.parameter("RANGE") else return false
  if not range.equals_no_case_ascii("THISANDFUTURE") { fail id.problem("has an unknown RANGE") }
  true
}

fn read_ending(source: Component, start: Stamp) -> Ending {
  if source.one("DTEND") is some(property) {
    end = read_stamp(property, property.value)
    if end != start { return :at(end) }  // Some programs end a one-day event on its own date.
  } else if source.one("DURATION") is some(property) {
    return :after(read_length(property, property.value))
  }

  implied_ending(start)
}

// The ending of an event that gives none.
pub fn implied_ending(start: Stamp) -> Ending {
  :after(Length { days: if start.frame is :date { 1 } else { 0 } })
}

fn read_length(property: Property, text: Str) -> Length {
  Length.parse(text.trim()) else fail property.problem("isn't a length of time")
}

// Reads START, START/END or START/DURATION.
fn read_added(property: Property, text: Str) -> AddedDate {
  (first, rest) = text.cut('/')
  start = read_stamp(property, first)
  end = rest else return AddedDate { start, ending: none }
  ending: Ending = if end.has('P') {
    :after(read_length(property, end))
  } else {
    :at(read_stamp(property, end))
  }

  AddedDate { start, ending }
}

pub spec fn Event.has_stamp(self, stamp: Stamp) -> Bool {
  @replaces == stamp
    or @timing.start == stamp
    or @timing.ending == :at(stamp)
    or @timing.removed.has(stamp)
    or any date in @timing.added { date.start == stamp or date.ending == :at(stamp) }
}

spec fn states(source: Component, name: Str, keyword: Str) -> Bool {
  any property in source.properties {
    property.name == name and property.value.trim().equals_no_case_ascii(keyword)
  }
}

pub spec fn Event.is_latest_of(self, copies: [Event]) -> Bool {
  @is_one_of(copies) and every other in copies { @overrides(other) }
}

// Whether this is one of these events, perhaps made private.
pub spec fn Event.is_one_of(self, events: [Event]) -> Bool {
  any source in events {
    (@revision, @replaces, @timing) == (source.revision, source.replaces, source.timing)
      and (@details is none or @details == source.details)
  }
}

// Whether these details are one of these events', with at most a note added if that's allowed.
pub spec fn are_quoted(details: Details, sources: [Event], may_have_note: Bool) -> Bool {
  any source in sources {
    source.details is some(own)
      and (details == own or (may_have_note and any date: Date { details.adds_note_to(own, date) }))
  }
}

// Whether this is a later revision than the other, or else is at its time and as private as it.
pub spec fn Event.overrides(self, other: Event) -> Bool {
  if @revision != other.revision { return @revision > other.revision }
  both_cancel = @replaces is not none and @timing.is_canceled and other.timing.is_canceled
  (@timing == other.timing or both_cancel)
    and @timing.changes_later_ones == other.timing.changes_later_ones
    and (@details is none or other.details is not none)
    and (@has_private_label or not other.has_private_label)
}

// Whether an occurrence has its details, and is busy or free, as this event says.
pub spec fn Event.gives(self, occurrence: Occurrence) -> Bool {
  not @timing.is_canceled
    and occurrence.details == @details
    and occurrence.is_busy == @timing.is_busy
}

// Whether both ends are a day or more to the same side of the window. No zone is a day from UTC.
spec fn Timing.is_a_day_clear_of(self, window: Span) -> Bool {
  end = match @ending {
    :at(stamp) => stamp.wall
    :after(length) => @start.wall + length.days * 86_400 + length.seconds
  }

  (@start.wall <= window.start - 86_400 and end <= window.start - 86_400)
    or (@start.wall >= window.end + 86_400 and end >= window.end + 86_400)
}
