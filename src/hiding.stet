// Makes private the occurrences that the owner asks to hide. That's done before a series is
// trimmed, so they follow every rule for private ones.
import unicode
import ./event { Event }
import ./occurrence { Memo, Occurrence }
import ./privacy { Details }
import ./schedule { Schedule }
import ./series { Series }
import ./time_zone { TimeZone }
import ./times { Instant, Span }
import ./when { When }
import ./wording { Wording, tidied, without_entities }

// Text to look for, which isn't blank.
pub type Phrase { key: Text }

pub Phrase is FromText {
  misfit = "can't be blank"

  fn read(text: Str) -> Phrase? {
    key = search_key(tidied(text))
    if key.is_empty() { none } else { Phrase { key } }
  }
}

pub Phrase is Shown {
  fn text(self) -> Text { @key }
}

// Ignores case, an apostrophe's shape, and whether an accent is written as a character of its own.
fn search_key(text: Str) -> Text {
  unicode.nfc(unicode.fold_full(text)).replace("‘", "'").replace("’", "'")
}

pub data Hiding { phrases: List<Phrase> = [], starts: Set<When> = Set() }

// Whether a phrase is in the title or in one detail, as it's printed or with its entities read.
pub fn Hiding.matches(self, shared: Details) -> Bool {
  wording = Wording(shared)
  texts = [wording.title] + wording.details.map(detail => detail.text)
  texts.any(
    text => @has_phrase_in(text) or (text.has('&') and @has_phrase_in(without_entities(text)))
  )
}

fn Hiding.has_phrase_in(self, text: Str) -> Bool {
  key = search_key(text)
  @phrases.any(phrase => key.contains(phrase.key))
}

// `events` are those that the series was made from.
pub fn Hiding.applied(
  self,
  take series: Series,
  events: [Event],
  window: Span,
  home: TimeZone,
) -> Series {
  proved require series.follows_its_rule() and series.has_details_only_from(events)

  claim result.follows_its_rule() and result.has_details_only_from(events)

  // Just what was asked for is hidden, and nothing else changes.
  spec before = old series.schedule
  claim every source: Occurrence {
    if before.has(source) { result.schedule.has(@outcome(source, window, home)) }
  }

  claim every left: Occurrence {
    if result.schedule.has(left) {
      any source: Occurrence {
        before.has(source) and left == @outcome(source, window, home)
      }
    }
  }

  claim every at: Instant { result.schedule.is_busy_at(at) == before.is_busy_at(at) }

  // Details that match aren't left anywhere, not even as those that a rule planned.
  claim every details: Details {
    if result.schedule.reveals(details) { not @objects_to(details) }
  }

  if not @phrases.is_empty() { series = hidden_by_text(series, @matched_in(events)) }
  if not @starts.is_empty() { series = @hidden_by_start(series, window, home) }
  series
}

fn Hiding.matched_in(self, events: [Event]) -> Set<Details> {
  proved require not @phrases.is_empty()

  claim every details: Details {
    result.has(details) == (events.any(event => event.details == details) and @objects_to(details))
  }

  Set.of(events.filter_map(event => event.details).filter(details => @matches(details)))
}

fn hidden_by_text(take series: Series, matched: Set<Details>) -> Series {
  spec before = old series.schedule
  claim if (old series).follows_its_rule() { result.follows_its_rule() }
  claim every source: Occurrence {
    if before.has(source) { result.schedule.has(unless_among(matched, source)) }
  }

  claim every left: Occurrence {
    if result.schedule.has(left) {
      any source: Occurrence { before.has(source) and left == unless_among(matched, source) }
    }
  }

  claim every details: Details {
    if result.schedule.reveals(details) { before.reveals(details) and not matched.has(details) }
  }

  series.schedule.change_each(occurrence => unless_among(matched, occurrence))
  prove series.schedule.turns.map(turn => turn.day) == before.turns.map(turn => turn.day)
  prove every at, turn in series.schedule.turns {
    turn.planned == unless_among(matched, before.turns[at].planned)
  }

  series
}

fn unless_among(matched: Set<Details>, occurrence: Occurrence) -> Occurrence {
  is_matched = occurrence.details is some(details) and matched.has(details)
  if is_matched { occurrence.hidden() } else { occurrence }
}

// Like a private exception, this leaves what the rule planned as it is.
fn Hiding.hidden_by_start(self, take series: Series, window: Span, home: TimeZone) -> Series {
  spec before = old series.schedule
  claim result.schedule.has_the_plan_of(before)
    and identical(result.repetition, old series.repetition)
  claim every source: Occurrence {
    if before.has(source) { result.schedule.has(@outcome_by_start(source, window, home)) }
  }

  claim every left: Occurrence {
    if result.schedule.has(left) {
      any source: Occurrence {
        before.has(source) and left == @outcome_by_start(source, window, home)
      }
    }
  }

  claim every details: Details {
    if result.schedule.reveals(details) { before.reveals(details) }
  }

  edit schedule = series.schedule
  for index, edit turn in schedule.turns {
    invariant every at in 0..index {
      match before.turns[at].actual {
        some(actual) => schedule.turns[at].actual == @outcome_by_start(actual, window, home)
        none => schedule.turns[at].actual is none
      }
    }

    turn.actual = turn.actual.map(actual => @unless_named(actual, window, home))
  }

  singles = replace(edit schedule.singles, [])
  spec with_turns = schedule
  for index, single in singles {
    invariant every left: Occurrence {
      schedule.has(left)
        == (with_turns.has(left)
          or any done in singles[..index] { left == @outcome_by_start(done, window, home) })
    }

    if not single.is_private() and @names(single, window, home) {
      schedule.add_as_exception(single.hidden())
    } else {
      schedule.singles.push(single)
    }
  }

  series
}

fn Hiding.unless_named(self, occurrence: Occurrence, window: Span, home: TimeZone) -> Occurrence {
  claim result == @outcome_by_start(occurrence, window, home)

  if @names(occurrence, window, home) { occurrence.hidden() } else { occurrence }
}

fn Hiding.names(self, occurrence: Occurrence, window: Span, home: TimeZone) -> Bool {
  claim result == @has_start_of(occurrence, window, home)

  occurrence.clipped(window) is some(shown) and names_of(shown, home).any(name => @starts.has(name))
}

// The start that the preview prints, and its date.
fn names_of(shown: Occurrence, home: TimeZone) -> [When; 2] {
  claim every name: When { result.has(name) == is_start_of(name, shown, home) }

  start = When.start_of(shown, home)
  [start, When { day: start.day }]
}

// Lists the starts that name an occurrence of a series, which has nothing hidden yet.
pub fn Hiding.starts_in(self, series: Series, window: Span, home: TimeZone) -> List<When> {
  claim every start in result { is_start_in(start, series, window, home) }

  if @starts.is_empty() { return [] }
  series.schedule.clipped(window)
    .flat_map(shown => names_of(shown, home).filter(name => @starts.has(name)))
}

pub data UnknownStarts { starts: List<When> }

// A start that names nothing may be a typo, which would let a meeting out.
pub fn Hiding.check_starts(self, found: Set<When>) {
  claim succeeds == every start in @starts { found.has(start) }

  unknown = @starts.keys().filter(start => not found.has(start))
  if not unknown.is_empty() { fail UnknownStarts { starts: unknown } }
}

spec fn Hiding.objects_to(self, details: Details) -> Bool {
  not @phrases.is_empty() and @matches(details) returns _ and @matches(details)
}

spec fn Hiding.outcome(self, source: Occurrence, window: Span, home: TimeZone) -> Occurrence {
  if source.details is some(details) and @objects_to(details) { return source.hidden() }
  @outcome_by_start(source, window, home)
}

spec fn Hiding.outcome_by_start(
  self,
  source: Occurrence,
  window: Span,
  home: TimeZone,
) -> Occurrence {
  if @has_start_of(source, window, home) { source.hidden() } else { source }
}

spec fn Hiding.has_start_of(self, source: Occurrence, window: Span, home: TimeZone) -> Bool {
  opaque
  source.clipped(window) is some(shown) and any start in @starts { is_start_of(start, shown, home) }
}

pub spec fn is_start_in(name: When, series: Series, window: Span, home: TimeZone) -> Bool {
  any source: Occurrence {
    series.schedule.has(source)
      and source.clipped(window) is some(shown)
      and is_start_of(name, shown, home)
  }
}

// A date names all that start on it. A time names those that start in its minute, unless all-day.
spec fn is_start_of(name: When, shown: Occurrence, home: TimeZone) -> Bool {
  home.wall(shown.span.start) returns _
    and name.day == home.wall(shown.span.start).floor_div(86_400)
    and if name.minute is some(minute) {
      not shown.is_all_day and minute == home.wall(shown.span.start).floor_mod(86_400) / 60
    }
}
