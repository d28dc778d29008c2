import ./samples { titled }

fn is_found(text: Str, title: Str) -> Bool {
  phrase = Phrase.read(text) else panic("it's blank")
  Hiding { phrases: [phrase] }.matches(titled(title) else panic("Ann attends"))
}

test is_found {
  "STRASSE", "Goethestraße" => true
  "ΟΔΟΣ", "οδοσήμανση"      => true
  "müller", "MU\u{308}LLER" => true
  "cafe", "Café"            => false
  " a\u{a0}\nb ", `a\n\nb`  => true
  `a\nb`, `a\nb`            => false
  "mailto:ann", "Sync"      => true
  "attendee", "Sync"        => false
  "sync mailto", "Sync"     => false
  "no title", ""            => true
}
