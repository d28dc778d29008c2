// The days on which a repetition rule falls (RFC 5545, section 3.3.10).
part pattern_lemmas

import time { Date, DayNumber }

pub type Frequency = daily | weekly | monthly | yearly
pub type Weekday = mo | tu | we | th | fr | sa | su
pub type Interval = Int where it >= 1

// Every such weekday, or with `nth`, just one of those in the month or the year.
pub data NthWeekday { weekday: Weekday, nth: Int? = none }

// A period is a day, a week, a month or a year, by the frequency. The lists choose days within a
// period, and an empty one rules nothing out. A negative number counts from the end.
pub data Pattern {
  frequency: Frequency,
  interval: Interval = 1,
  week_start: Weekday = :mo,
  months: List<Int> = [],
  month_days: List<Int> = [],
  year_days: List<Int> = [],
  weekdays: List<NthWeekday> = [],
  positions: List<Int> = [],  // Chooses among the days of a period that the other lists allow.
}

const first_day: DayNumber = -719_528  // January 1 of the year 0
const last_day: DayNumber = 2_932_896  // December 31, 9999

// A search for days may reach past the years that iCalendar can write, where there are none.
pub fn nearest_day(day: Int) -> DayNumber { day.clamp(first_day, last_day) }

fn weekday_of(day: DayNumber) -> Weekday { Weekday.all[(day + 3).floor_mod(7)] }

// Spells out what a rule leaves to its start, such as a weekly meeting's weekday. After this, the
// start only decides which periods the interval skips.
pub fn Pattern.spelled_out(take self, start: DayNumber) -> Pattern {
  if not (@weekdays.is_empty() and @month_days.is_empty() and @year_days.is_empty()) { return self }
  date = Date.from_day_number(start)
  match @frequency {
    :daily => {}
    :weekly => @weekdays.push(NthWeekday { weekday: weekday_of(start) })
    :monthly | :yearly => @month_days.push(date.day)
  }

  if @frequency == :yearly and @months.is_empty() { @months.push(date.month) }
  self
}

// Lists the days in `from..=to` of a series that repeats from `start`, at most `count` times.
pub fn Pattern.days(
  self,
  start: DayNumber,
  count: Int?,
  from: DayNumber,
  to: DayNumber,
) -> List<DayNumber> {
  claim every day: DayNumber {
    result.has(day) == (from <= day <= to and @occurs(start, count, day))
  }

  claim every index in 1..result.size { result[index - 1] < result[index] }
  claim @has_run(start, result) by { listed_days_are_a_run(self, start, count, from, to, result) }

  // Only a count makes the days before `from` matter.
  first = if count is none { max(start, from) } else { start }
  var days = List<DayNumber>(), seen = 0
  for day in first..to + 1 {
    invariant if count is not none { seen == @times_before(start, day) }
    invariant every other: DayNumber {
      days.has(other) == (from <= other < day and @occurs(start, count, other))
    }

    if count is some(limit) and seen >= limit { break }

    if not @falls_on(start, day) { continue }
    seen += 1
    if day >= from { days.push(day) }
  }

  days
}

pub fn Pattern.falls_on(self, start: DayNumber, day: DayNumber) -> Bool {
  @period(day).floor_mod(@interval) == @period(start).floor_mod(@interval) and @chooses(day)
}

// Drops the choices that none of these days of the pattern needs. In a window that ends on a
// Wednesday, a rule for Mondays, Wednesdays and Fridays would otherwise tell of the Fridays.
// Returns none if its positions would then choose other days.
pub fn Pattern.narrowed_to(self, days: [DayNumber]) -> Pattern? {
  require not days.is_empty()

  claim if @has_run(days[0], days) and result is some(narrowed) {
    narrowed.is_fitted_to(days) and narrowed.has_the_form_of(self)
  }

  claim if @positions.is_empty() { result is not none }

  if @positions.is_empty() { return @with_items_for(days) }
  positions = @positions.filter(n => Pattern { ..copy self, positions: [n] }.chooses_any(days))
  lists = Pattern { ..copy self, positions: [] }
  prove if @has_run(days[0], days) { @chooses(days[0]) and not positions.is_empty() }
  prove if @has_run(days[0], days) {
    every day in days { lists.chooses(day) }
  }

  narrowed = Pattern { ..lists.with_items_for(days), weekdays: @weekdays, positions }
  prove if @has_run(days[0], days) { narrowed.needs_every_item_for(days) }
  if narrowed.days(days[0], none, days[0], days[days.size - 1]) == days { narrowed } else { none }
}

fn Pattern.with_items_for(self, days: [DayNumber]) -> Pattern {
  proved require @positions.is_empty()

  spec are_chosen = not days.is_empty() and every day in days { @chooses(day) }

  // No list is emptied, since a reader would fill it in from the rule's start.
  claim if are_chosen { result.has_the_form_of(self) }

  // It loses none of these days, and gains no other.
  claim if are_chosen {
    every day in days { result.chooses(day) }
  }

  claim every day: DayNumber {
    if are_chosen and result.chooses(day) { @chooses(day) }
  }

  // Nothing that's left tells only of other days.
  claim if are_chosen { result.needs_every_item_for(days) }

  prove if are_chosen { @chooses(days[0]) and @lists_name(days[0]) }

  Pattern {
    ..self,
    months: @months.filter(n => Pattern { ..copy self, months: [n] }.chooses_any(days)),
    month_days: @month_days.filter(n => Pattern { ..copy self, month_days: [n] }.chooses_any(days)),
    year_days: @year_days.filter(n => Pattern { ..copy self, year_days: [n] }.chooses_any(days)),
    weekdays: @weekdays.filter(day => Pattern { ..copy self, weekdays: [day] }.chooses_any(days)),
  }
}

fn Pattern.chooses_any(self, days: [DayNumber]) -> Bool { days.any(day => @chooses(day)) }

// Numbers the periods in order.
fn Pattern.period(self, day: DayNumber) -> Int {
  match @frequency {
    :daily => day
    :weekly => (day + 3 - Int(@week_start)).floor_div(7)
    :monthly => {
      date = Date.from_day_number(day)
      date.year * 12 + date.month
    }
    :yearly => Date.from_day_number(day).year
  }
}

fn Pattern.chooses(self, day: DayNumber) -> Bool {
  if not @allows(day) { return false }
  @positions.is_empty()
    or names_place(@positions, @allowed_beside(day, -1), @allowed_beside(day, 1))
}

// Counts the allowed days of the same period that come before `day`, or with a step of 1, after it.
fn Pattern.allowed_beside(self, day: DayNumber, step: Int) -> Size {
  require step == 1 or step == -1

  spec lists = Pattern { ..self, positions: [] }
  claim result == lists.allowed_from(day, step)

  period = @period(day)
  var allowed = 0, at = day
  while DayNumber.of(at + step) is some(next) and @period(next) == period {
    invariant 0 <= allowed <= (at - day) * step
    invariant @period(at) == period
    invariant allowed + lists.allowed_from(at, step) == lists.allowed_from(day, step)
    decreases if step == 1 { last_day - at } else { at - first_day }

    if @allows(next) { allowed += 1 }
    at = next
  }

  allowed
}

fn Pattern.allows(self, day: DayNumber) -> Bool {
  claim result == @lists_name(day)

  date = Date.from_day_number(day)
  if not (@months.is_empty() or @months.has(date.month)) { return false }

  year_size = 337 + time.days_in_month(date.year, 2)
  in_month: (Int, Int) = (date.day - 1, time.days_in_month(date.year, date.month) - date.day)
  in_year: (Int, Int) = (date.day_of_year() - 1, year_size - date.day_of_year())
  if not (@month_days.is_empty() or names_place(@month_days, in_month.0, in_month.1)) {
    return false
  }

  if not (@year_days.is_empty() or names_place(@year_days, in_year.0, in_year.1)) { return false }

  (before, after) = if @frequency == :yearly and @months.is_empty() { in_year } else { in_month }
  @weekdays.is_empty() or @weekdays.any(wanted => wanted.matches(day, before, after))
}

fn NthWeekday.matches(self, day: DayNumber, days_before: Int, days_after: Int) -> Bool {
  if @weekday != weekday_of(day) { return false }
  nth = @nth else return true
  names_place([nth], days_before / 7, days_after / 7)
}

// Whether one of the numbers names the place that has this many others before and after it.
fn names_place(numbers: [Int], before: Int, after: Int) -> Bool {
  numbers.has(before + 1) or numbers.has(-after - 1)
}

// Whether a series that repeats from `start`, at most `count` times, has this day.
pub spec fn Pattern.occurs(self, start: DayNumber, count: Int?, day: DayNumber) -> Bool {
  start <= day
    and @falls_on(start, day)
    and if count is some(limit) { @times_before(start, day) < limit }
}

pub spec fn Pattern.times_before(self, start: DayNumber, day: Int) -> Int {
  decreases day - start
  claim 0 <= result <= max(day - start, 0)

  if day <= start { return 0 }
  @times_before(start, day - 1)
    + if day - 1 <= last_day and @falls_on(start, day - 1) { 1 } else { 0 }
}

// Whether the patterns have the same periods, and use the same lists.
spec fn Pattern.has_the_form_of(self, other: Pattern) -> Bool {
  (@frequency, @interval, @week_start) == (other.frequency, other.interval, other.week_start)
    and @months.is_empty() == other.months.is_empty()
    and @month_days.is_empty() == other.month_days.is_empty()
    and @year_days.is_empty() == other.year_days.is_empty()
    and @weekdays.is_empty() == other.weekdays.is_empty()
    and @positions.is_empty() == other.positions.is_empty()
}

// Whether each list that isn't empty, apart from the positions, has an item that names this day.
spec fn Pattern.lists_name(self, day: DayNumber) -> Bool {
  by_year = @frequency == :yearly and @months.is_empty()
  (@months.is_empty() or any month in @months { is_month(month, day) })
    and (@month_days.is_empty() or any number in @month_days { is_month_day(number, day) })
    and (@year_days.is_empty() or any number in @year_days { is_year_day(number, day) })
    and (@weekdays.is_empty() or any weekday in @weekdays { is_weekday(weekday, by_year, day) })
}

// Whether the pattern, started on the first of these days, runs through them and names no others.
pub spec fn Pattern.is_fitted_to(self, days: [DayNumber]) -> Bool {
  days.first() is some(first) and @has_run(first, days) and @needs_every_item_for(days)
}

// Whether every month, date and weekday that's listed is that of one of these days. Weekdays that
// positions count among are let off, since "the last working day" names no other date.
pub spec fn Pattern.needs_every_item_for(self, days: [DayNumber]) -> Bool {
  by_year = @frequency == :yearly and @months.is_empty()
  @months.all(month => days.any(day => is_month(month, day)))
    and @month_days.all(number => days.any(day => is_month_day(number, day)))
    and @year_days.all(number => days.any(day => is_year_day(number, day)))
    and (not @positions.is_empty()
      or @weekdays.all(weekday => days.any(day => is_weekday(weekday, by_year, day))))
}

spec fn is_month(month: Int, day: DayNumber) -> Bool {
  opaque
  month == Date.from_day_number(day).month
}

spec fn is_month_day(number: Int, day: DayNumber) -> Bool {
  opaque
  (place, size) = place_of(day, false)
  number == place or number == place - size - 1
}

spec fn is_year_day(number: Int, day: DayNumber) -> Bool {
  opaque
  (place, size) = place_of(day, true)
  number == place or number == place - size - 1
}

spec fn is_weekday(wanted: NthWeekday, by_year: Bool, day: DayNumber) -> Bool {
  opaque
  (place, size) = place_of(day, by_year)
  wanted.weekday == weekday_of(day)
    and if wanted.nth is some(nth) {
      nth == (place - 1) / 7 + 1 or nth == -((size - place) / 7) - 1
    }
}

// The day's number in its year or its month, and how many days that has.
spec fn place_of(day: DayNumber, by_year: Bool) -> (Int, Int) {
  date = Date.from_day_number(day)
  if not by_year { return (date.day, time.days_in_month(date.year, date.month)) }
  (date.day_of_year(), if time.days_in_month(date.year, 2) == 29 { 366 } else { 365 })
}

// How many allowed days the period has beyond `day`, in the direction of `step`.
spec fn Pattern.allowed_from(self, day: DayNumber, step: Int) -> Int {
  decreases if step == 1 { last_day - day } else { day - first_day }

  next = DayNumber.of(if step == 1 { day + 1 } else { day - 1 }) else return 0
  if @period(next) != @period(day) { return 0 }
  @allowed_from(next, step) + if @allows(next) { 1 } else { 0 }
}

// Whether these days of a series that repeats from `start` follow one another, with none left out.
pub spec fn Pattern.has_run(self, start: DayNumber, days: [DayNumber]) -> Bool {
  (every day in days { @falls_on(start, day) }) and every index in 1..days.size {
    days[index - 1] < days[index] and every day: DayNumber {
      if days[index - 1] < day < days[index] { not @falls_on(start, day) }
    }
  }
}

// A rule that's started again on one of its days, `first`, with a count of its days up to `last`,
// has the same days as before from the one to the other, and no others.
pub proof fn restarting_keeps_the_days(
  pattern: Pattern,
  start: DayNumber,
  first: DayNumber,
  last: DayNumber,
  day: DayNumber,
) {
  require start <= first <= last, pattern.falls_on(start, first)

  spec count = pattern.times_before(start, last + 1) - pattern.times_before(start, first)
  claim pattern.occurs(first, count, day) == (first <= day <= last and pattern.falls_on(start, day))

  restarting_keeps_the_count(pattern, start, first, max(day, first))

  // The count hasn't run out by `last`, and it has on every day after.
  if day <= last {
    times_never_fall(pattern, start, day + 1, last + 1)
  } else {
    times_never_fall(pattern, start, last + 1, day)
  }
}

// The rule that's written for a run of days, which starts on the first of them and counts them,
// falls on those days and on no others.
pub proof fn trimmed_rule_has_the_days(
  pattern: Pattern,
  start: DayNumber,
  days: [DayNumber],
  day: DayNumber,
) {
  require not days.is_empty(), pattern.has_run(start, days)
  claim pattern.occurs(days[0], days.size, day) == days.has(day)

  // Its count is the one that `restarting_keeps_the_days` is about.
  spec last = days[days.size - 1]
  claim if start <= days[0] {
    days.size == pattern.times_before(start, last + 1) - pattern.times_before(start, days[0])
  }

  counting_gives_the_run(pattern, days, day)
  run_is_counted(pattern, days, days.size - 1)
  if start <= days[0] {
    restarting_keeps_the_count(pattern, start, days[0], last + 1)
  }
}

pub proof fn part_of_a_run(
  pattern: Pattern,
  start: DayNumber,
  days: [DayNumber],
  from: Int,
  to: Int,
) {
  require 0 <= from <= to <= days.size, pattern.has_run(start, days)
  claim if from < to { pattern.has_run(days[from], days[from..to]) }
}
