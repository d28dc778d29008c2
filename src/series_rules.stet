// The terms of the claims about a series' exceptions, and the lemmas that their proofs use.
part of series

// Whether each occurrence has the details of the exception that governs it, or else of the series.
// Only an exception's own occurrence says that it replaced a planned start, and it names the right
// one.
spec fn Series.obeys(self, main: ZonedEvent?, exceptions: Exceptions) -> Bool {
  (every turn in @schedule.turns {
    main is some(series) and turn_obeys(turn, series, exceptions)
  }) and every single in @schedule.singles { single_obeys(single, main, exceptions) }
}

spec fn turn_obeys(turn: Turn, main: ZonedEvent, exceptions: Exceptions) -> Bool {
  at = turn.planned.span.start
  if not main.event.gives(turn.planned) { return false }
  if exceptions.by_start.get(at) is some(own) and not own.event.timing.is_canceled {
    return turn.actual is some(actual) and own.starts(actual) and actual.origin == :replaced(at)
  }

  actual = turn.actual else return true
  if actual.origin is not none { return false }
  if exceptions.governing(at) is some(change) {
    change.gives(actual)
  } else {
    actual == turn.planned
  }
}

spec fn single_obeys(single: Occurrence, main: ZonedEvent?, exceptions: Exceptions) -> Bool {
  if single.origin is some(:replaced(at)) {
    return main is not none and exceptions.by_start.get(at) is some(own) and own.starts(single)
  }

  is_as_planned = main is some(series)
    and series.event.gives(single)
    and exceptions.governing(single.span.start) is none
  is_an_exception = any _, own in exceptions.by_start { own.starts(single) }
  is_changed = main is not none
    and any change in exceptions.lasting { change.exception.event.gives(single) }
  is_as_planned or is_an_exception or is_changed
}

// Whether every exception that isn't canceled is there, wherever it was moved from.
spec fn Series.carries(self, exceptions: Exceptions) -> Bool {
  every _, own in exceptions.by_start {
    own.event.timing.is_canceled
      or any moved: Occurrence { @schedule.has(moved) and own.starts(moved) }
  }
}

spec fn is_labeled_private(events: [Event]) -> Bool {
  any main in events {
    main.replaces is none and main.has_private_label and every other in events {
      other.replaces is not none or other.revision <= main.revision
    }
  }
}

spec fn is_canceled(events: [Event]) -> Bool {
  any main in events {
    main.replaces is none and main.timing.is_canceled and every other in events {
      other.replaces is not none or other.revision <= main.revision
    }
  }
}

spec fn Repetition.is_start_of(self, turn: Turn, stamp: Stamp) -> Bool {
  stamp.frame == @start.frame
    and stamp.wall == turn.day * day_seconds + @start.wall.floor_mod(day_seconds)
}

spec fn is_planned(main: ZonedEvent, day: DayNumber, planned: Occurrence) -> Bool {
  start = main.event.timing.start
  second = start.wall.floor_mod(day_seconds)
  main.zone.reads(day * day_seconds + second, planned.span.start)
    and main.zone.reads(
      day * day_seconds + second + main.length.days * day_seconds,
      planned.span.end - main.length.seconds,
    )
    and planned.is_all_day
      == (start.frame is :date
        and second == 0
        and main.length.days > 0
        and main.length.seconds == 0)
    and planned.is_busy == main.event.timing.is_busy
    and planned.details == main.event.details
    and planned.memo == main.event.memo()
    and planned.origin is none
}

spec fn Series.repeats_from(self, main: ZonedEvent?) -> Bool {
  repetition = @repetition else return true
  main is some(found)
    and repetition.start == found.event.timing.start
    and identical(repetition.zone, found.zone)
    and every turn in @schedule.turns { has_turn_on(found, turn.day) }
}

pub spec fn Series.has_details_only_from(self, events: [Event]) -> Bool {
  every details: Details {
    if @schedule.reveals(details) {
      any event in events { event.details == details }
    }
  }
}

pub spec fn Series.quotes_only(self, events: [Event], may_have_notes: Bool) -> Bool {
  every details: Details {
    if @schedule.reveals(details) { are_quoted(details, events, may_have_notes) }
  }
}

// Whether the turn that a private exception names is private, unless a later revision shares it.
spec fn Series.keeps_private(self, hidden: Event, events: [Event]) -> Bool {
  (some(repetition), some(stamp), none) =
    (@repetition, hidden.replaces, hidden.details) else return true
  every turn in @schedule.turns {
    if repetition.is_start_of(turn, stamp) and turn.actual?.details is some(details) {
      any later in events {
        later.replaces is not none and later.revision > hidden.revision and later.details == details
      }
    }
  }
}

proof fn details_have_a_source(series: Series, main: ZonedEvent?, exceptions: Exceptions) {
  require series.obeys(main, exceptions)
  claim every details: Details {
    if series.schedule.reveals(details) {
      (main is some(found) and found.event.details == details)
        or (any _, own in exceptions.by_start { own.event.details == details })
        or any change in exceptions.lasting { change.exception.event.details == details }
    }
  }
}
