// Measures a record of days at one site, whether it was generated or observed.

import ./calendar { Date, Month }
import ./day { Day, is_temperature }

// The averages for a month or a year. `rain` and `wet_days` are its totals. A spell is a run of wet
// days, or of dry ones, and its mean length is none if no such spell ends. `sunshine` is the mean
// for a day, over those that have any reading of it.
pub data Summary {
  rain: F64,
  wet_days: F64,
  wet_spell: F64?,
  dry_spell: F64?,
  low: F64,
  high: F64,
  sunshine: F64? = none,
}

// Seven consecutive dates, and their total sunshine.
pub data Week { start: Date, sunshine: F64 }

pub data RepeatedDate { date: Date }

RepeatedDate is Shown {
  fn text(self) -> Text { "the record has {@date} more than once" }
}

// Says that two of the days have this date.
pub spec fn repeats(days: [Day], date: Date) -> Bool { days.count(day => day.date == date) >= 2 }

pub spec fn has_repeat(days: [Day]) -> Bool {
  any day in days { repeats(days, day.date) }
}

// Says that one of the days is in the month at `index`, which is 0 for January.
pub spec fn has_month(days: [Day], index: Int) -> Bool {
  any day in days { day.date.month == index + 1 }
}

// Counts the days that are in the month at `index`, over all years.
pub spec fn count_in_month(days: [Day], index: Int) -> Int {
  days.count(day => day.date.month == index + 1)
}

// Counts those of them that have a reading of sunshine.
pub spec fn readings_in_month(days: [Day], index: Int) -> Int {
  days.count(day => day.date.month == index + 1 and day.sunshine is not none)
}

// Says that one of the days is the day before this date, or the day after it.
pub spec fn has_day_beside(days: [Day], date: Date) -> Bool {
  any day in days { day.date.is_day_after(date) or date.is_day_after(day.date) }
}

// Counts the wet days in the month at `index` that have a known day beside them, in any month.
pub spec fn adjoined_wet_days(days: [Day], index: Int) -> Int {
  days.count(day => day.date.month == index + 1 and day.is_wet and has_day_beside(days, day.date))
}

// The order of the days makes no difference to that.
pub proof fn adjoined_in_any_order(days: [Day], sorted: [Day]) {
  require is_permutation(sorted, days)
  claim every index in 0..12 {
    adjoined_wet_days(sorted, index) == adjoined_wet_days(days, index)
  }

  prove every date: Date { has_day_beside(sorted, date) == has_day_beside(days, date) }
}

// Says that every low and high is one that `Day.new` accepts. A generated day's needn't be.
pub spec fn has_temperatures_in_range(days: [Day]) -> Bool {
  every day in days { -273.15 <= day.low <= day.high <= 1e6 }
}

// The days are in order of date, and there may be gaps.
pub type Record { pub readonly days: List<Day> }
  claim every i in 1..@days.size { @days[i - 1].date < @days[i].date }

// A repeated date is refused, since it usually means that two sites' records have been mixed.
pub fn Record.new(days: [Day]) -> Record fails RepeatedDate {
  claim fails == has_repeat(days)
  claim if fails RepeatedDate { date } { repeats(days, date) }
  claim if succeeds { is_permutation(result.days, days) }

  sorted = days.sorted_by(day => day.date)
  for i in 1..sorted.size {
    if sorted[i - 1].date == sorted[i].date { fail RepeatedDate { date: sorted[i].date } }
  }

  Record { days: sorted }
}

// Returns how many days the record has in each month, from January to December.
pub fn Record.day_counts(self) -> [Int; 12] {
  claim every index in 0..12 { result[index] == count_in_month(@days, index) }

  var counts = [0; 12]
  for day in @days { counts[day.date.month - 1] += 1 }
  counts
}

// The same, for the days that have a reading of sunshine.
pub fn Record.reading_counts(self) -> [Int; 12] {
  claim every index in 0..12 { result[index] == readings_in_month(@days, index) }

  var counts = [0; 12]
  for day in @days {
    if day.sunshine is not none { counts[day.date.month - 1] += 1 }
  }

  counts
}

// Says whether the record has the day before the one at `index`.
pub fn Record.has_eve_of(self, index: Int) -> Bool {
  index > 0 and @days[index - 1].date.next() == @days[index].date
}

// Says whether it has that, or the day after.
fn Record.has_day_beside(self, index: Int) -> Bool {
  proved require 0 <= index < @days.size
  claim if result { has_day_beside(@days, @days[index].date) }

  @has_eve_of(index) or (index + 1 < @days.size and @has_eve_of(index + 1))
}

// Returns how many wet days have a known day beside them in each month.
pub fn Record.adjoined_wet_counts(self) -> [Int; 12] {
  claim every index in 0..12 { result[index] <= adjoined_wet_days(@days, index) }

  var counts = [0; 12]
  for i, day in @days {
    invariant every index in 0..12 {
      counts[index] <= @days[..i].count(
        done => done.date.month == index + 1 and done.is_wet and has_day_beside(@days, done.date)
      )
    }

    if day.is_wet and @has_day_beside(i) { counts[day.date.month - 1] += 1 }
  }

  counts
}

// Says whether a month has a wet day, or a dry one, with a known day beside it. If it has none, it
// says nothing about how long such spells are. `index` is 0 for January.
pub fn Record.shows_spells(self, index: Int, is_wet: Bool) -> Bool {
  for i in 1..@days.size {
    if not @has_eve_of(i) { continue }
    if @days[i - 1..i + 1].any(day => day.date.month - 1 == index and day.is_wet == is_wet) {
      return true
    }
  }

  false
}

// A day has two sides, which face yesterday and tomorrow, and two of a spell's sides are its ends.
// So the mean length is the sides over the ends. Counting that way needs no whole spells, shares a
// spell between the months that it spans, and takes a gap for neither wet nor dry.
type Spells { sides: Int = 0, ends: Int = 0 }

fn Spells.mean_length(self) -> F64? {
  if @ends > 0 { F64(@sides) / F64(@ends) } else { none }
}

// The mean of the numbers that have been added.
type Mean {
  count: Int = 0,
  total: F64 = 0.0,
  least: F64 = F64.infinity(),
  greatest: F64 = -F64.infinity(),
}

fn Mean.add(edit self, number: F64) {
  @count += 1
  @total += number
  @least = min(@least, number)
  @greatest = max(@greatest, number)
}

// Rounding in the total can take the quotient past all of the numbers, and so out of their range.
fn Mean.value(self) -> F64 {
  claim if @count > 0 and @is_of_temperatures(@count) { is_temperature(result) }

  (@total / F64(@count)).clamp(@least, @greatest)
}

// Says that `count` numbers have been added, and that each was a temperature in range.
spec fn Mean.is_of_temperatures(self, count: Int) -> Bool {
  @count == count
    and not @total.is_nan()
    and -273.15 <= @least
    and @greatest <= 1e6
    and (count == 0 or @least <= @greatest)
}

type Totals {
  days: Int = 0,
  wet_days: Int = 0,
  rain: F64 = 0.0,
  low: Mean = Mean {},
  high: Mean = Mean {},
  sunshine: Mean = Mean {},
  wet: Spells = Spells {},
  dry: Spells = Spells {},
}

fn Totals.add_day(edit self, day: Day) {
  @days += 1
  if day.is_wet { @wet_days += 1 }
  @rain += day.rain
  @low.add(day.low)
  @high.add(day.high)
  if day.sunshine is some(reading) { @sunshine.add(reading) }
}

fn Totals.add_side(edit self, day: Day, neighbor: Day) {
  edit spells = if day.is_wet { @wet } else { @dry }
  spells.sides += 1
  if neighbor.is_wet != day.is_wet { spells.ends += 1 }
}

// The totals are scaled to one whole month, however many of its days the record has.
fn Totals.summary(self, month: Month) -> Summary? {
  if @days == 0 { return none }
  days = F64(@days)
  Summary {
    rain: @rain / days * month.mean_days,
    wet_days: F64(@wet_days) / days * month.mean_days,
    wet_spell: @wet.mean_length(),
    dry_spell: @dry.mean_length(),
    low: @low.value(),
    high: @high.value(),
    sunshine: if @sunshine.count > 0 { @sunshine.value() } else { none },
  }
}

// Returns the summaries for January to December, with none for a month that has no days.
pub fn Record.summaries(self) -> List<Summary?> {
  claim result.size == 12
  claim every index, summary in result { (summary is not none) == has_month(@days, index) }
  claim if has_temperatures_in_range(@days) {
    every summary in result {
      if summary is some(month) { is_temperature(month.low) and is_temperature(month.high) }
    }
  }

  var totals = [Totals {}; 12]
  for i, day in @days {
    invariant every index in 0..12 {
      totals[index].days == @days[..i].count(done => done.date.month == index + 1)
    }

    invariant if has_temperatures_in_range(@days) {
      every month in totals {
        month.low.is_of_temperatures(month.days) and month.high.is_of_temperatures(month.days)
      }
    }

    totals[day.date.month - 1].add_day(day)
    if @has_eve_of(i) {
      eve = @days[i - 1]
      totals[day.date.month - 1].add_side(day, eve)
      totals[eve.date.month - 1].add_side(eve, day)
    }
  }

  List.filled_by(12, index => totals[index].summary(Month.all[index]))
}

// Returns the most wet days in a row, or the most dry ones.
pub fn Record.longest_spell(self, is_wet: Bool) -> Int {
  var longest = 0, length = 0
  for i, day in @days {
    length = if day.is_wet != is_wet { 0 } else if @has_eve_of(i) { length + 1 } else { 1 }
    longest = max(longest, length)
  }

  longest
}

// Returns the week with the least sunshine, among those that have a reading on every day. On a tie,
// it's the earliest.
pub fn Record.darkest_week(self) -> Week? {
  var weeks = List<Week>(), in_a_row = 0
  for i, day in @days {
    in_a_row = if day.sunshine is none { 0 } else if @has_eve_of(i) { in_a_row + 1 } else { 1 }
    if in_a_row >= 7 {
      days = @days[i - 6..i + 1]
      weeks.push(Week {
        start: days[0].date,
        sunshine: days.sum(each => each.sunshine else panic("each has a reading")),
      })
    }
  }

  // Rounding mustn't break a tie, as between 0.1 + 0.2 and 0.3.
  least = try weeks.map(week => week.sunshine).min()
  weeks.first_where(week => week.sunshine <= least * (1.0 + 1e-12))
}
