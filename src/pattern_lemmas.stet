// Steps in the proofs that a trimmed rule has the right days.
part of pattern

proof fn times_never_fall(pattern: Pattern, start: DayNumber, day: Int, later: Int) {
  require day <= later
  decreases later - day
  claim pattern.times_before(start, day) <= pattern.times_before(start, later)

  if day < later { times_never_fall(pattern, start, day, later - 1) }
}

proof fn restarting_keeps_the_count(
  pattern: Pattern,
  start: DayNumber,
  first: DayNumber,
  day: Int,
) {
  require start <= first <= day, pattern.falls_on(start, first)
  decreases day - first
  claim pattern.times_before(first, day)
    == pattern.times_before(start, day) - pattern.times_before(start, first)

  if first < day { restarting_keeps_the_count(pattern, start, first, day - 1) }
}

proof fn counting_gives_the_run(pattern: Pattern, days: [DayNumber], day: DayNumber) {
  require not days.is_empty(), pattern.has_run(days[0], days)
  claim pattern.occurs(days[0], days.size, day) == days.has(day)

  prove every index in 0..days.size {
    days[0] <= days[index] and pattern.times_before(days[0], days[index]) == index
  } by {
    run_is_counted(pattern, days, index)
  }

  last = days[days.size - 1]
  run_is_counted(pattern, days, days.size - 1)
  if day > last { times_never_fall(pattern, days[0], last + 1, day) }
}

proof fn run_is_counted(pattern: Pattern, days: [DayNumber], index: Int) {
  require 0 <= index < days.size, pattern.has_run(days[0], days)
  decreases index
  claim days[0] <= days[index] and pattern.times_before(days[0], days[index]) == index
  claim every day: DayNumber {
    if days[0] <= day <= days[index] and pattern.falls_on(days[0], day) { days.has(day) }
  }

  if index > 0 { run_is_counted(pattern, days, index - 1) }
}

proof fn listed_days_are_a_run(
  pattern: Pattern,
  start: DayNumber,
  count: Int?,
  from: DayNumber,
  to: DayNumber,
  days: [DayNumber],
) {
  require every day: DayNumber {
    days.has(day) == (from <= day <= to and pattern.occurs(start, count, day))
  }

  require every index in 1..days.size { days[index - 1] < days[index] }
  claim pattern.has_run(start, days)

  prove every index in 1..days.size {
    every day: DayNumber {
      if days[index - 1] < day < days[index] { not pattern.falls_on(start, day) }
    }
  } by {
    prove days.has(days[index - 1]) and days.has(days[index])
    prove not days.has(day)
  }
}
