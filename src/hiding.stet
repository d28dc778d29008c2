// Makes private the occurrences that the owner asks to hide. That's done before a series is
// trimmed, so they follow every rule for private ones.
import unicode
import ./event { Event }
import ./occurrence { Occurrence }
import ./privacy { Details }
import ./schedule { Schedule }
import ./series { Series }
import ./time_zone { TimeZone }
import ./times { Span }
import ./when { When }
import ./wording { Wording, tidied }

// Text to look for, which isn't blank.
pub type Phrase { key: Text }

pub Phrase is FromText {
  misfit = "can't be blank"

  fn read(text: Str) -> Phrase? {
    key = search_key(tidied(text))
    if key.is_empty() { none } else { Phrase { key } }
  }
}

pub Phrase is Shown {
  fn text(self) -> Text { @key }
}

// Ignores case, and whether an accent is written as a character of its own.
fn search_key(text: Str) -> Text { unicode.nfc(unicode.fold_full(text)) }

pub data Hiding { phrases: List<Phrase> = [], starts: Set<When> = Set() }

// Whether a phrase is in the title or in one detail.
pub fn Hiding.matches(self, shared: Details) -> Bool {
  wording = Wording(shared)
  keys = [search_key(wording.title)] + wording.details.map(detail => search_key(detail.text))
  keys.any(key => @phrases.any(phrase => key.contains(phrase.key)))
}

// `events` are those that the series was made from.
pub fn Hiding.applied(
  self,
  take series: Series,
  events: [Event],
  window: Span,
  home: TimeZone,
) -> Series {
  if not @phrases.is_empty() { @hide_by_text(edit series.schedule, events) }
  if not @starts.is_empty() { @hide_by_start(edit series.schedule, window, home) }
  series
}

fn Hiding.hide_by_text(self, edit schedule: Schedule, events: [Event]) {
  matched = Set.of(events.filter_map(event => event.details).filter(details => @matches(details)))
  schedule.change_each(occurrence => unless_among(matched, occurrence))
}

fn unless_among(matched: Set<Details>, occurrence: Occurrence) -> Occurrence {
  is_matched = occurrence.details is some(details) and matched.has(details)
  if is_matched { occurrence.hidden() } else { occurrence }
}

// Like a private exception, this leaves what the rule planned as it is.
fn Hiding.hide_by_start(self, edit schedule: Schedule, window: Span, home: TimeZone) {
  for edit turn in schedule.turns {
    turn.actual = turn.actual.map(actual => @unless_named(actual, window, home))
  }

  for single in replace(edit schedule.singles, []) {
    if not single.is_private() and @names(single, window, home) {
      schedule.add_as_exception(single.hidden())
    } else {
      schedule.singles.push(single)
    }
  }
}

fn Hiding.unless_named(self, occurrence: Occurrence, window: Span, home: TimeZone) -> Occurrence {
  if @names(occurrence, window, home) { occurrence.hidden() } else { occurrence }
}

fn Hiding.names(self, occurrence: Occurrence, window: Span, home: TimeZone) -> Bool {
  occurrence.clipped(window) is some(shown) and names_of(shown, home).any(name => @starts.has(name))
}

// The start that the preview prints, and its date.
fn names_of(shown: Occurrence, home: TimeZone) -> [When; 2] {
  start = When.start_of(shown, home)
  [start, When { day: start.day }]
}

// Lists the starts that name an occurrence of a series, which has nothing hidden yet.
pub fn Hiding.starts_in(self, series: Series, window: Span, home: TimeZone) -> List<When> {
  if @starts.is_empty() { return [] }
  series.schedule.clipped(window)
    .flat_map(shown => names_of(shown, home).filter(name => @starts.has(name)))
}

pub data UnknownStarts { starts: List<When> }

// A start that names nothing may be a typo, which would let a meeting out.
pub fn Hiding.check_starts(self, found: Set<When>) {
  unknown = @starts.keys().filter(start => not found.has(start))
  if not unknown.is_empty() { fail UnknownStarts { starts: unknown } }
}
