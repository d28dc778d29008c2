// Trims a series to the window, and takes out of its rule what would tell the client too much.
part of series

pub fn Series.trimmed(self, window: Span) -> Series {
  proved require @follows_its_rule()

  spec left = @schedule.trimmed(window)
  claim result.schedule == left or result.schedule == left.without_rule()
  claim result.follows_its_rule()
  claim result.schedule.turns.is_empty()
    or (result.repetition is some(restated) and restated.is_discreet_about(result.schedule.turns))

  schedule = @schedule.trimmed(window)
  if schedule.turns.is_empty() { return Series { schedule } }
  original = @repetition else panic("turns come from a rule")
  proof trimmed_turns_follow_the_rule(@schedule, original, window)
  repetition = original.restated(schedule.turns)
    else return Series { schedule: schedule.without_rule() }
  Series { schedule, repetition }
}

// Returns none if no rule could be found that has these turns and is discreet.
fn Repetition.restated(self, turns: [Turn]) -> Repetition? {
  require not turns.is_empty()

  claim if @plans(turns) and result is some(restated) {
    restated.plans(turns) and restated.is_discreet_about(turns)
  }

  Repetition { ..self, pattern: try @pattern.narrowed_to(turns.map(turn => turn.day)) }
}

spec fn Repetition.is_discreet_about(self, turns: [Turn]) -> Bool {
  @pattern.is_fitted_to(turns.map(turn => turn.day))
}

proof fn trimmed_turns_follow_the_rule(schedule: Schedule, repetition: Repetition, window: Span) {
  require repetition.plans(schedule.turns)
  claim repetition.plans(schedule.trimmed(window).turns)

  (first, end) = kept_run(schedule.turns, window)
  days = schedule.turns.map(turn => turn.day)
  if first < end {
    part_of_a_run(repetition.pattern, days[0], days, first, end)
    prove schedule.trimmed(window).turns.map(turn => turn.day) == days[first..end]
  }
}
