// Checks that a slice, with its UIDs and its order, depends only on what the client may know. An
// export is made up from two streams of random choices, one for what may be seen and one for what's
// hidden, and changing the second mustn't change a byte of the slice.
import random { Rng }
import time { Date }
import ./slicer { Edits }
import ./runs { slice, slicer_for }
import ./samples { at, berlin, block, meeting, weekly, with_ann }

const first = Date { year: 2027, month: 9, day: 1 }
const window_days = 61  // The clocks go back on the last of them.

test "a slice depends neither on private text nor on what's outside the window" (seed: u32) {
  marks_moves = each(false, true)
  expected = autumn_slice(made_up(seen: seed, hidden: seed), marks_moves)
  for other in 1..=3 {
    expect autumn_slice(made_up(seen: seed, hidden: u64(seed) + u64(other)), marks_moves)
      == expected
  }
}

test "made-up exports have something to show and something to hide" {
  exports = List.filled_by(10, seed => made_up(seen: u64(seed), hidden: u64(seed)))
  slices = exports.map(export => autumn_slice(export)).join("")
  expect slices.contains(
    each("SUMMARY:Busy", "SUMMARY:Sync", "RRULE", "EXDATE", "RECURRENCE-ID", "Zone-")
  )
  expect exports[0].contains("secret") and not slices.contains("secret")
  expect exports.any(export => autumn_slice(export, marks_moves: true).contains("(moved from"))
  expect made_up(seen: 0, hidden: 1) != exports[0]
}

test "a private series doesn't show which occurrence has another title, or a label" {
  private = weekly().replace(with_ann, "")
  own = meeting("Other", berlin("0315T09"), "RECURRENCE-ID{berlin("0315T09")}")
  expect slice([private, own.replace(with_ann, each("", "CLASS:PRIVATE"))]) == slice([private])
}

fn autumn_slice(export: Str, marks_moves: Bool = false) -> Text {
  slicer_for(export, first, date_of(window_days - 1)).slice(Edits { marks_moves })
}

// No hidden choice may decide whether a seen one is made.
type Maker { seen: Rng, hidden: Rng, events: List<Text> = [] }

fn made_up(seen: u64, hidden: u64) -> Text {
  var maker = Maker { seen: random.new(seen), hidden: random.new(~hidden) }
  for _ in 0..4 { maker.add_series() }
  maker.add_lone_events()
  maker.add_moves_over_edges()
  maker.hidden.shuffle(edit maker.events)
  block("VCALENDAR", "X-WR-CALNAME:{maker.secret()}\n" + maker.events.join(""))
}

// Days are counted from the window's first.
fn date_of(day: Int) -> Date { Date.from_day_number(first.day_number() + day) }

// How an event writes its times. An all-day one has no hour.
data Form { parameters: Text = "", hour: Int? = none, suffix: Text = "" }

fn Form.at(self, day: Int) -> Text {
  date = "{date_of(day)}".replace("-", "")
  hour = @hour else return ";VALUE=DATE:{date}"
  "{@parameters}:{date}T{hour.zero_pad(2)}0000{@suffix}"
}

fn Form.timing(self, day: Int) -> Text {
  "DTSTART{@at(day)}\nDURATION:{if @hour is none { "P1D" } else { "PT1H" }}"
}

fn Maker.form(edit self, is_shared: Bool) -> Form {
  hour = 9 + @seen.below(2)  // With so few, events often start together.
  zones = ["", ";TZID=Europe/Paris", ";TZID=Europe/Rome"]
  zone = zones[if is_shared { @seen.below(3) } else { @hidden.below(3) }]
  match @seen.below(4) {
    0 => Form {}
    1 => Form { hour, suffix: "Z" }
    else => Form { parameters: zone, hour }
  }
}

fn Maker.secret(edit self) -> Text { "secret-{@hidden.below(1 << 50)}" }

// The lines of an event that say what it is, and who takes part.
fn Maker.text(edit self, is_shared: Bool, may_be_labeled: Bool = true) -> Text {
  if is_shared { return "SUMMARY:Sync {@seen.below(2)}\n{with_ann}" }
  reason = if may_be_labeled and @hidden.below(2) == 0 { "{with_ann}\nCLASS:PRIVATE" } else { "" }
  names = ["SUMMARY", "LOCATION", "DESCRIPTION", "URL", "ATTENDEE", "ORGANIZER", "STATUS"]
  @some_of(names) + reason
}

fn Maker.some_of(edit self, names: [Str]) -> Text {
  var lines = ""
  for name in names {
    if @hidden.below(2) == 0 { lines.add("{name}:{@secret()}\n") }
  }

  lines
}

fn Maker.add(edit self, uid: Str, timing: Str, text: Str) {
  notes = @some_of(["COMMENT", "ATTACH", "LAST-MODIFIED", "CATEGORIES", "DTSTAMP", "X-NOTE"])
  alarm = block("VALARM", @some_of(["DESCRIPTION", "ATTENDEE"]))
  noted_timing = timing.replace("DTSTART", "DTSTART;X-NOTE={@secret()}")
  revision = @hidden.below(9)
  @events.push(
    block("VEVENT", "UID:{uid}\nSEQUENCE:{revision}\n{noted_timing}\n{notes}{text}\n{alarm}")
  )
}

// Adds an event that Ann could see, if it were inside the window.
fn Maker.add_outside(edit self, uid: Str, form: Form, replacing: Str = "") {
  away = @hidden.below(3) * @hidden.below(40)
  day = if @hidden.below(2) == 0 { -1 - away } else { window_days + away }
  title = @secret()
  @add(uid, "{form.timing(day)}\n{replacing}", "SUMMARY:{title}\n{with_ann}")
}

fn Maker.add_lone_events(edit self) {
  for _ in 0..@hidden.below(4) { @add_outside(@secret(), Form { hour: 9 }) }

  // The first two reach past the window's edges, by a hidden number of days.
  inside = @seen.below(3)
  spans: List<(Int, Int)> = [
    (-@hidden.below(9), 1),
    (window_days - 2, window_days + @hidden.below(9)),
    (inside, inside + 1),
    (inside, inside + 1),
  ]
  for (start, end) in spans {
    (uid, text) = (@secret(), @text(@seen.below(2) == 0))
    @add(uid, "DTSTART{Form {}.at(start)}\nDTEND{Form {}.at(end)}", text)
  }
}

// Adds a shared meeting that was moved in from just outside the window, and one that was moved from
// its first day to start a hidden number of days earlier, perhaps none.
fn Maker.add_moves_over_edges(edit self) {
  outside = if @hidden.below(2) == 0 { -1 } else { window_days }
  moves: List<(Int, Int, Int)> = [(outside, 5, 6), (0, -@hidden.below(3), 2)]
  date = Form {}
  for (planned, start, end) in moves {
    (uid, text) = (@secret(), @text(is_shared: true))
    @add(uid, date.timing(planned), text)
    @add(uid, "DTSTART{date.at(start)}\nDTEND{date.at(end)}\nRECURRENCE-ID{date.at(planned)}", text)
  }
}

// Returns a rule, and the days that it chooses. How far they reach past the window is hidden.
fn Maker.rule(edit self) -> (Text, List<Int>) {
  anchor = @seen.below(28)
  (frequency, step) = [
    ("DAILY;INTERVAL=3", 3),
    ("WEEKLY", 7),
    ("WEEKLY;INTERVAL=2", 14),
    ("MONTHLY", 0),
  ][@seen.below(4)]
  var days = List<Int>()
  for day in -@hidden.below(3) * 100..window_days + @hidden.below(3) * 100 {
    is_chosen = if step == 0 { date_of(day).day == anchor + 1 } else { (day - anchor) % step == 0 }
    if is_chosen { days.push(day) }
  }

  endings: List<Text> = ["", ";COUNT={days.size}", ";UNTIL={date_of(days[days.size - 1])}"]
  ("RRULE:FREQ={frequency}" + endings[@hidden.below(3)].replace("-", ""), days)
}

fn Maker.add_series(edit self) {
  // If every occurrence in the window was changed, even the series' own text is hidden.
  is_all_changed = @seen.below(5) == 0
  (is_shared, has_shared_exceptions) = (@seen.below(2) == 0, @seen.below(3) > 0)
  (uid, form) = (@secret(), @form(is_shared and not is_all_changed))
  (rule, days) = @rule()

  var timing = "{form.timing(days[0])}\n{rule}"
  for day in days {
    replacing = "RECURRENCE-ID{form.at(day)}"
    is_inside = 0 <= day < window_days
    is_changed = if is_inside {
      is_all_changed or @seen.below(4) == 0
    } else {
      @hidden.below(9) == 0
    }

    if not is_changed { continue }
    if is_inside and @seen.below(2) == 0 {
      moved_by = if is_all_changed { 1 } else { @seen.below(2) }
      text = @text(has_shared_exceptions and @seen.below(2) == 0)
      @add(uid, "{form.timing((day + moved_by) % window_days)}\n{replacing}", text)
      continue
    }

    // Why an occurrence is missing is hidden.
    match @hidden.below(4) {
      0 => timing.add("\nEXDATE{form.at(day)}")
      1 => @add(uid, replacing, "STATUS:CANCELLED\n{with_ann}")
      2 => @add(uid, "{form.timing(day)}\n{replacing}", "TRANSP:TRANSPARENT")
      else => @add_outside(uid, form, replacing)
    }
  }

  if @hidden.below(2) == 0 {
    timing.add("\nRDATE{form.at(-1)}\nRDATE{form.at(window_days)}")
  }

  text = if is_all_changed {
    "SUMMARY:{@secret()}\n{with_ann}"
  } else {
    @text(is_shared, may_be_labeled: not has_shared_exceptions)
  }

  @add(uid, timing, text)
  @add_arrival(uid, form, has_shared_exceptions and @seen.below(2) == 0)
}

// Adds an event to the window. Whether it was moved in from the series, and from when, is hidden.
fn Maker.add_arrival(edit self, uid: Str, form: Form, is_shared: Bool) {
  (timing, text) = (form.timing(@seen.below(window_days)), @text(is_shared))
  if @hidden.below(2) == 0 { return @add(@secret(), timing, text) }
  @add(uid, "{timing}\nRECURRENCE-ID{form.at(300 + @hidden.below(99))}", text)
}
