import server/scenarios
import ./runs { agenda, run, with_tool }
import ./samples { hour, titled, with_ann }

fn is_found(text: Str, title: Str) -> Bool {
  phrase = Phrase.read(text) else panic("it's blank")
  Hiding { phrases: [phrase] }.matches(titled(title) else panic("Ann attends"))
}

test is_found {
  "STRASSE", "Goethestraße"  => true
  "ΟΔΟΣ", "οδοσήμανση"       => true
  "müller", "MU\u{308}LLER"  => true
  "cafe", "Café"             => false
  " a\u{a0}\nb ", `a\n\nb`   => true
  `a\nb`, `a\nb`             => false
  "mailto:ann", "Sync"       => true
  "attendee", "Sync"         => false
  "sync mailto", "Sync"      => false
  "no title", ""             => true
  "a&lt;b", "a&amp;lt;b"     => true
  "a<b", "a&amp;lt;b"        => false
  "R&amp;D", "R&D"           => false
  "rival ltd", "Rival%20Ltd" => false
}

test "--hide finds a name with another apostrophe, or with HTML's entities" with scenarios {
  texts: List<Text> = [
    "Call O’Brien",
    "L'Oréal",
    "Pricing\nDESCRIPTION:<p>As for AT&amp\\;T</p>",
    "Bid\nDESCRIPTION:Beat Rival&nbsp\\; Ltd",
    "Hiring\nDESCRIPTION:Ask o&#39\\;brien",
    "R&amp\\;D",
    "Ann’s Q&amp\\;A",
  ]
  events = List.filled_by(7, n => hour("e{n}", "030{n + 1}T09", "SUMMARY:{texts[n]}\n{with_ann}"))
  options = `--hide "O'Brien" --hide L’Oréal --hide 'AT&T' --hide 'rival ltd' --hide 'R&amp;D'`
  expected = """
    2027-03-01T09:00 to 10:00 busy (hidden): Call O’Brien
    2027-03-02T09:00 to 10:00 busy (hidden): L'Oréal
    2027-03-03T09:00 to 10:00 busy (hidden): Pricing
    2027-03-04T09:00 to 10:00 busy (hidden): Bid
    2027-03-05T09:00 to 10:00 busy (hidden): Hiring
    2027-03-06T09:00 to 10:00 busy (hidden): R&amp;D
    2027-03-07T09:00 to 10:00 shown: Ann’s Q&amp;A
      ATTENDEE: mailto:ann@client.example
    1 shown, 6 busy
    """
  with_tool(() => {
    expect run("--preview {options}", events) == agenda(expected)
  })
}

// A character as the owner may type it, and as a meeting may have it.
fn any_spelling() -> (Str, Str) {
  apostrophes: List<Str> = ["'", "‘", "’"]
  if each(true, false) {
    return (each(apostrophes), each(apostrophes + ["&apos;", "&#39;"]))
  }

  (plain, entity) =
    each(("&", "&amp;"), ("<", "&lt;"), (">", "&gt;"), ("\"", "&quot;"), (" ", "&nbsp; &nbsp;"))
  (plain, each(plain, entity))
}

test "a name is found however each character is spelled, and wherever it stands" {
  (first, second) = (any_spelling(), any_spelling())
  (typed, written) = ("a{first.0}b{second.0}c", "A{first.1}B{second.1}C")
  places: List<Text> = [
    written,
    "Sync\nDESCRIPTION:<p>{written.replace(";", `\;`)}</p>",
    "Sync\nORGANIZER;CN=\"{written.replace("\"", "^'")}\":mailto:bo@office.example",
  ]
  for text in places {
    expect is_found(typed, text) and is_found(written, text)
    expect not is_found("ab{second.0}c", text)
  }
}
