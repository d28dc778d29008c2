// Makes private the occurrences that the owner asks to hide. That's done before a series is
// trimmed, so they follow every rule for private ones.
import unicode
import ./event { Event }
import ./occurrence { Occurrence }
import ./privacy { Details }
import ./series { Series }
import ./wording { Wording, tidied }

// Text to look for, which isn't blank.
pub type Phrase { key: Text }

pub Phrase is FromText {
  misfit = "can't be blank"

  fn read(text: Str) -> Phrase? {
    key = search_key(tidied(text))
    if key.is_empty() { none } else { Phrase { key } }
  }
}

pub Phrase is Shown {
  fn text(self) -> Text { @key }
}

// Ignores case, and whether an accent is written as a character of its own.
fn search_key(text: Str) -> Text { unicode.nfc(unicode.fold_full(text)) }

pub data Hiding { phrases: List<Phrase> = [] }

// Whether a phrase is in the title or in one detail.
pub fn Hiding.matches(self, shared: Details) -> Bool {
  wording = Wording(shared)
  keys = [search_key(wording.title)] + wording.details.map(detail => search_key(detail.text))
  keys.any(key => @phrases.any(phrase => key.contains(phrase.key)))
}

// `events` are those that the series was made from.
pub fn Hiding.applied(self, take series: Series, events: [Event]) -> Series {
  if @phrases.is_empty() { return series }
  matched = Set.of(events.filter_map(event => event.details).filter(details => @matches(details)))
  series.schedule = series.schedule.map(occurrence => unless_among(matched, occurrence))
  series
}

fn unless_among(matched: Set<Details>, occurrence: Occurrence) -> Occurrence {
  is_matched = occurrence.details is some(details) and matched.has(details)
  if is_matched { occurrence.hidden() } else { occurrence }
}
