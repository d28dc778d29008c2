import ./samples { titled }

// In these tests a day lasts 100, so the window has days 2 to 5.
const window = Span { start: 200, end: 600 }

fn busy_span(start: Int, end: Int) -> Occurrence { Occurrence { span: Span { start, end } } }

fn shared_span(start: Int, end: Int) -> Occurrence {
  Occurrence { ..busy_span(start, end), details: titled("Sync") }
}

// A shared meeting on each of days 0 to 7.
fn daily(start: Int = 10, end: Int = 20) -> Schedule {
  turns = List.filled_by(8, day => {
    planned = shared_span(day * 100 + start, day * 100 + end)
    Turn { day, planned, actual: planned }
  })

  Schedule { turns }
}

fn Schedule.days(self) -> Text { @turns.map(turn => "{turn.day}").join(" ") }

test "the turns inside the window are kept" {
  expect daily().trimmed(window) == Schedule { turns: daily().turns[2..6] }
}

test "turns that cross an edge are cut, and stand alone" {
  trimmed = daily(90, 110).trimmed(window)
  expect trimmed.days() == "2 3 4"
  expect trimmed.singles == [shared_span(200, 210), shared_span(590, 600)]
}

test "turns may be moved into, within and out of the window" {
  var schedule = daily()
  schedule.turns[0].actual = shared_span(250, 260)
  schedule.turns[2].actual = shared_span(350, 360)
  schedule.turns[3].actual = shared_span(600, 610)
  schedule.turns[5].actual = none
  trimmed = schedule.trimmed(window)
  expect trimmed.days() == "2 3 4"
  expect trimmed.turns.map(turn => turn.actual)
    == [shared_span(350, 360), none, shared_span(410, 420)]
  expect trimmed.singles == [shared_span(250, 260)]
}

test "a private turn leaves a shared series" {
  var schedule = daily()
  schedule.turns[3].actual = busy_span(310, 320)
  trimmed = schedule.trimmed(window)
  expect trimmed.turns[1].actual is none
  expect trimmed.singles == [busy_span(310, 320)]
}

test "a series whose every turn was changed isn't shown" {
  var schedule = daily()
  for edit turn in schedule.turns {
    turn.actual = Occurrence { ..turn.planned, details: titled("New") }
  }

  trimmed = schedule.trimmed(window)
  expect trimmed.turns.is_empty() and trimmed.singles.size == 4
}

test "what takes no busy time is shown only if it's shared" {
  free = Occurrence { ..shared_span(300, 310), is_busy: false }
  singles: List<Occurrence> = [
    free,
    Occurrence { ..free, details: none },
    busy_span(200, 200),
    shared_span(200, 200),
    shared_span(100, 200),
    shared_span(600, 600),
  ]
  expect Schedule { singles }.trimmed(window).singles == [free, shared_span(200, 200)]
}
