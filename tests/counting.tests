// Checks fitting and comparing against a plain count, on records that are unsorted and have gaps.
import random
import time
import weather { Climate, Date, Day, Figures, RepeatedDate }
import ./helpers/climates { mild, seasonal }
import ./helpers/measures { mean }
import ./helpers/runs { years_of }

type Tenths = Int where 0 <= it <= 6

const mean_lengths = [31.0, 28.2425, 31.0, 30.0, 31.0, 30.0, 31.0, 31.0, 30.0, 31.0, 30.0, 31.0]

// Four years in any order, with about this many tenths of their days missing.
fn ragged(missing: Tenths, seed: Int, months: [Figures; 12] = seasonal) -> List<Day> {
  var rng = random.new(seed), days = years_of(months, 4, seed)
  rng.shuffle(edit days)
  days.truncate(days.size * (10 - missing) / 10)
  days
}

// Numbers the days of 2001 to 2004 one after another.
fn number(date: Date) -> Int {
  var days = (date.year - 2001) * 365 + date.day
  for month in 1..date.month { days += time.days_in_month(date.year, month) }
  days
}

fn wetness(days: [Day]) -> Map<Int, Bool> { Map.of(days, day => (number(day.date), day.is_wet)) }

// A spell's mean length is one over the chance that the day beside one of its days is different.
fn mean_spell(days: [Day], is_wet: Bool, known: Map<Int, Bool>) -> F64? {
  var beside = List<Bool>()
  for day in days.filter(day => day.is_wet == is_wet) {
    for step in [-1, 1] {
      if known.get(number(day.date) + step) is some(other) { beside.push(other) }
    }
  }

  changes = beside.count(other => other != is_wet)
  if changes == 0 { none } else { F64(beside.size) / F64(changes) }
}

fn longest_spell(is_wet: Bool, known: Map<Int, Bool>) -> Int {
  var longest = 0
  for start, _ in known {
    var length = 0
    while known.get(start + length) == is_wet { length += 1 }
    longest = max(longest, length)
  }

  longest
}

test "each month of a comparison agrees with a plain count" (missing: Tenths, seed: Int) {
  record = ragged(missing, seed)
  (comparison, known) = (weather.compare(Climate(seasonal), record), wetness(record))
  for i, row in comparison.months {
    days = record.filter(day => day.date.month == i + 1)
    actual = row.actual else panic("the record has every month")
    months = F64(days.size) / mean_lengths[i]
    expect actual.rain.is_near(days.sum(day => day.rain) / months, 1e-9)
    expect actual.wet_days.is_near(F64(days.count(day => day.is_wet)) / months, 1e-9)
    expect actual.low.is_near(mean(days.map(day => day.low)), 1e-9)
    expect actual.high.is_near(mean(days.map(day => day.high)), 1e-9)
    expect actual.wet_spell == mean_spell(days, true, known)
    expect actual.dry_spell == mean_spell(days, false, known)
  }

  expect comparison.longest_wet_spell == longest_spell(true, known)
  expect comparison.longest_dry_spell == longest_spell(false, known)
}

test "a fitted climate asks for its record's own averages" (missing: Tenths, seed: Int) {
  record = ragged(missing, seed)
  climate = weather.fit(record)
  expect climate.months == weather.fit(record.sorted_by(day => day.date)).months
  for row in weather.compare(climate, record).months {
    expect row.actual?.rain == row.requested.rain and row.actual?.wet_days == row.requested.wet_days
    expect row.actual?.low == row.requested.low and row.actual?.high == row.requested.high
  }
}

test "a month's wet spell is fitted exactly when one ends, and five wet days have a day beside them" (
  missing: Tenths,
  seed: Int,
) {
  record = ragged(missing, seed)
  known = wetness(record)
  for i, fitted in weather.fit(record).months {
    wet = record.filter(day => day.date.month == i + 1 and day.is_wet)
    adjoined = wet.count(day => [-1, 1].any(step => known.has(number(day.date) + step)))
    expect (fitted.wet_spell is none) == (adjoined < 5 or mean_spell(wet, true, known) is none)
  }
}

test "a date is repeated even if its two days differ, and that's named before a missing month" {
  record = ragged(5, 1).filter(day => day.date.month != 9)
  date = record[7].date
  mixed = record + [Day(date, 99.0, 0.0, 1.0)]
  expect weather.fit(mixed) fails RepeatedDate { date: named } and named == date
  expect weather.compare(Climate(seasonal), mixed) fails RepeatedDate { date: named }
    and named == date
}

// Says whether any of these days is of that kind, and has a known day beside it.
fn shows_spells(days: [Day], is_wet: Bool, known: Map<Int, Bool>) -> Bool {
  days.any(day => day.is_wet == is_wet and [-1, 1].any(step => known.has(number(day.date) + step)))
}

test "the year's spells end no more or less often than those of the months that show any" (
  is_thinned: [Bool; 12],
  missing: Tenths,
  seed: Int,
) {
  record = ragged(missing, seed, each(seasonal, [mild; 12]))
    .filter(day => not is_thinned[day.date.month - 1] or number(day.date) % 2 == 0)
  (comparison, known) = (weather.compare(Climate(seasonal), record), wetness(record))
  for is_wet in [true, false] {
    var chances = List<F64>()
    for month in 1..=12 {
      days = record.filter(day => day.date.month == month)
      if shows_spells(days, is_wet, known) {
        chances.push(chance_of_ending(mean_spell(days, is_wet, known)))
      }
    }

    year = comparison.year.actual else panic("the record has every month")
    chance = chance_of_ending(if is_wet { year.wet_spell } else { year.dry_spell })
    expect (chances.min_by(x => x) else 0.0) - 1e-9
      <= chance
      <= (chances.max_by(x => x) else 0.0) + 1e-9
  }
}

fn chance_of_ending(spell: F64?) -> F64 { spell.map(length => 1.0 / length) else 0.0 }
