// Reads the times that are in unknown zones as UTC, which is enough to place a series roughly.
import ./event { AddedDate, Ending, Event, Mention, Timing }
import ./zones { Zones }

pub fn guessed_event(event: Event, edit zones: Zones) -> Event {
  start = guessed_time(event.start(), edit zones).stamp
  ending = guessed_ending(event.timing.ending, event, edit zones)
  added = event.timing.added.map(date => AddedDate {
    start: guessed_start(
      event.mention(date.start),
      date.ending is not none,
      event,
      edit zones,
    ).stamp,
    ending: date.ending.map(own => guessed_ending(own, event, edit zones)),
  })

  Event { ..event, timing: Timing { ..event.timing, start, ending, added } }
}

// `series` is what `guessed_event` returned.
pub fn guessed_names(names: [Mention], series: Event, edit zones: Zones) -> List<Mention> {
  period_starts = Set.of(series.period_starts().map(start => start.stamp))
  names.map(name => {
    is_period = period_starts.has(guessed_time(name, edit zones).stamp)
    guessed_start(name, is_period, series, edit zones)
  })
}

// In an all-day series, only a period starts at a time. Any other start stands for a day, which
// needs no guess, since an unknown zone leaves it its written date.
fn guessed_start(start: Mention, is_period: Bool, series: Event, edit zones: Zones) -> Mention {
  is_a_day = series.timing.start.frame is :date and not is_period
  if is_a_day { start } else { guessed_time(start, edit zones) }
}

fn guessed_ending(ending: Ending, event: Event, edit zones: Zones) -> Ending {
  proved require if ending is :at(end) { event.has_stamp(end) }

  :at(end) = ending else return ending
  :at(guessed_time(event.mention(end), edit zones).stamp)
}

fn guessed_time(time: Mention, edit zones: Zones) -> Mention {
  if zones.knows(time) { time } else { time.as_utc() }
}
