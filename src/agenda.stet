// Writes the preview, which lists a slice's occurrences for its owner.
import ./occurrence { Occurrence }
import ./privacy { Details }
import ./time_zone { TimeZone }
import ./times { Span }
import ./when { When, end_text }
import ./wording { Wording, title_of }

// An occurrence's lines. `details` are in full, and are none if it's busy.
data Item { span: Span, start: When, title: Text, heading: Text, details: Frozen<Text>? }

pub fn agenda_of(occurrences: [Occurrence], home: TimeZone) -> Text {
  var listings = Map<Details, Frozen<Text>>()  // A series' occurrences share theirs.
  var items = occurrences.map(occurrence => Item(occurrence, home, edit listings))
  items.sort_by(item => (item.span.start, item.span.end, item.heading[..], item.details_text()))

  var agenda = "For you alone. Don't send this.\n"
  var first_starts = Map<(Text, Frozen<Text>), When>()
  for item in items {
    agenda.add(item.heading)
    details = item.details else continue
    if first_starts.get((item.title, details)) is some(first) {
      agenda.add("  as on {first.text()}\n")
    } else {
      agenda.add(details.value)
      first_starts[(item.title, details)] = item.start
    }
  }

  busy = occurrences.count(occurrence => occurrence.is_private())
  agenda + "{occurrences.size - busy} shown, {busy} busy\n"
}

fn Item.new(
  occurrence: Occurrence,
  home: TimeZone,
  edit listings: Map<Details, Frozen<Text>>,
) -> Item {
  start = When.start_of(occurrence, home)
  title = title_of(summary_of(occurrence))
  Item {
    span: occurrence.span,
    start,
    title,
    heading: "{start.text()} to {end_text(occurrence, home)} {verdict(occurrence)}: {title}\n",
    details: occurrence.details.map(
      details => listings.get_or_insert_by(details, () => Frozen.of(listing(details)))
    ),
  }
}

fn Item.details_text(self) -> Str {
  if @details is some(text) { text.value } else { "" }
}

// A shown title is the slice's own, with any note.
fn summary_of(occurrence: Occurrence) -> Str {
  if occurrence.details is some(details) { return details.summary() else "" }
  occurrence.memo.title?.value else ""
}

fn listing(details: Details) -> Text {
  Wording(details).details.map(detail => "  {detail.name}: {detail.text}\n").join("")
}

fn verdict(occurrence: Occurrence) -> Str {
  if not occurrence.is_private() {
    return if occurrence.is_busy { "shown" } else { "shown as free" }
  }

  match occurrence.memo.reason else panic("what's private has a reason") {
    :labeled => "busy (private)"
    :not_invited => "busy (not invited)"
    :hidden => "busy (hidden)"
  }
}
