#!/usr/bin/env python3
"""Checks --preview, hiding and --mark-moves in the built program, $PROGRAM, on reference.py's calendars.

The preview is worked out from the occurrences that each calendar was made up with. A slice with
hiding has to be, byte for byte, the slice of an export that was edited instead.
"""
from collections import Counter

from plain import DAY
from reference import Export, clipped, expand, try_seeds

ANN = "ATTENDEE:mailto:ann@client.example"


def listed(export, occurrences):
    """Clips the occurrences, and leaves out those that a slice doesn't have."""
    return [each._replace(start=start, end=end) for each in occurrences
            for start, end, _, _ in clipped([each], export.low, export.high)]


def times(export, occurrence):
    """The start and the end that the preview prints."""
    start, end = export.home.wall(occurrence.start), export.home.wall(occurrence.end)
    if occurrence.series.kind == "date":
        return f"{start:%F}", f"{end - DAY:%F}"
    return f"{start:%FT%R}", f"{end:%R}" if end.date() == start.date() else f"{end:%FT%R}"


def verdict(look):
    if look.title != "Busy":
        return "shown" if look.is_busy else "shown as free"
    if look.is_labeled:
        return "busy (private)"
    return "busy (not invited)" if look.own_title.startswith("secret") else "busy (hidden)"


def agenda(export, occurrences):
    items = []
    for each in listed(export, occurrences):
        (start, end), title = times(export, each), each.look.own_title
        heading = title if each.look.title == "Busy" else each.look.title
        details = [f"  LOCATION: {title}", f"  ATTENDEE: mailto:{title}@office.example",
                   "  ATTENDEE: mailto:ann@client.example"] * (each.look.title != "Busy")
        items.append((each.start, each.end, f"{start} to {end} {verdict(each.look)}: {heading}", details, start))

    lines, first_starts = ["For you alone. Don't send this."], {}
    for _, _, heading, details, start in sorted(items):
        text = (heading.split(": ", 1)[1], *details)
        first = first_starts.get(text)
        lines += [heading, *([f"  as on {first}"] if details and first else details)]
        first_starts.setdefault(text, start)
    shown = sum(1 for _, _, _, details, _ in items if details)
    return "\n".join([*lines, f"{shown} shown, {len(items) - shown} busy\n"])


def marked(export, occurrence):
    """The occurrence with any note in its title."""
    look = occurrence.look
    planned = export.home.wall(occurrence.series.zone.instant(occurrence.planned)).date()
    first, last = export.first.date(), export.last.date()
    shown_on = max(export.home.wall(occurrence.start).date(), first)
    if occurrence.is_exception and look.title != "Busy" and planned != shown_on and first <= planned <= last:
        return occurrence._replace(look=look._replace(title=f"{look.title} (moved from {planned})"))
    return occurrence


def private_exception(occurrence):
    _, _, look, series, planned, wall, _ = occurrence
    return "\n".join([
        "BEGIN:VEVENT", f"UID:{series.uid}", "SEQUENCE:99", "CLASS:PRIVATE", "SUMMARY:secret",
        series.stamp("RECURRENCE-ID", planned), series.stamp("DTSTART", wall),
        f"DURATION:P{look.days}DT{look.seconds}S", *["TRANSP:TRANSPARENT"] * (not look.is_busy), "END:VEVENT"])


def check(rng):
    export = Export(rng)
    occurrences = [each for series in export.series for each in series.occurrences]
    assert export.run(export.components, "--preview") == agenda(export, occurrences)

    share = rng.choice([0, 0.1, 0.4])
    titles = [title for title in sorted({each.look.own_title for each in occurrences}) if rng.random() < share]
    starts = [times(export, each)[0] for each in listed(export, occurrences)]
    share = rng.choice([0, 0.1, 0.4])
    whens = [rng.choice([start, start[:10]]) for start in starts if rng.random() < share]
    options = [f"--hide={title.upper()}" for title in titles] + [f"--hide-at={when}" for when in whens]

    edited = [text.replace(ANN, "") if any(f"SUMMARY:{title}\n" in text for title in titles) else text
              for text in export.components]
    left = []
    for each in occurrences:
        is_named = any(times(export, shown)[0].startswith(when)
                       for shown in listed(export, [each]) for when in whens)
        is_matched = each.look.own_title in titles
        if is_named and not is_matched and each.look.title != "Busy":
            edited.append(private_exception(each))
        left.append(each._replace(look=each.look._replace(title="Busy")) if is_named or is_matched else each)

    for marking, expected in [([], left), (["--mark-moves"], [marked(export, each) for each in left])]:
        assert export.run(export.components, "--preview", *options, *marking) == agenda(export, expected)
        text = export.run(export.components, *options, *marking)
        found = Counter(expand(text, export.home, export.low, export.high))
        assert found == Counter(clipped(expected, export.low, export.high))
        assert text == export.run(edited, *marking), "hidden can be told from private"


try_seeds(check)
