// Records that have few days in some month.
import random
import weather { Climate, Date, Day, MissingMonth, Month, TooFewDays }
import ./helpers/climates { mild }

// The days from 1 January 2027 to `last`, `step` apart. Each has 6 mm if it's the 1st, 4th, 7th and
// so on of its month.
fn days_until(last: Date, step: Int = 1) -> List<Day> {
  var days = List<Day>(), date = Date { year: 2027, month: 1, day: 1 }
  while date <= last {
    days.push(Day(date, if date.day % 3 == 1 { 6.0 } else { 0.0 }, 5.0, 15.0))
    for _ in 0..step { date = date.next() }
  }

  days
}

fn december(day: Int, year: Int = 2027) -> Date { Date { year, month: 12, day } }

fn fit_refusal(days: [Day]) -> Text? {
  _ = weather.fit(days) catch e { return "{e}" }
  none
}

test "a record that stops before 10 December is refused" {
  expect fit_refusal(days_until(december(each(1, 9))))
    == "December: the record has fewer than 10 days in this month"
}

test "ten days of December are enough" {
  fitted = weather.fit(days_until(december(10))).months[11]
  expect fitted.rain.is_near(74.4, 1e-9) and fitted.wet_days.is_near(12.4, 1e-9)
}

test "a month's days count over all years, and needn't be in a row" {
  expect weather.fit(days_until(december(31), step: 7)) fails TooFewDays { month: :january }
  expect fit_refusal(days_until(december(31, 2029), step: 7)) is none
}

test "a missing month is named before an earlier one with too few days" {
  days = days_until(december(31))
    .filter(day => day.date.month != 8 and (day.date.month != 3 or day.date.day <= 3))
  expect fit_refusal(days) == "August: the record has no days in this month"
}

test "a repeated date is named before a month with too few days" {
  again = Day(Date { year: 2027, month: 6, day: 5 }, 0.0, 5.0, 15.0)
  expect fit_refusal(days_until(december(1)) + [again])
    == "the record has 2027-06-05 more than once"
}

test "too few days are named before an earlier month's figures" {
  days = days_until(december(9)).map(day => Day(day.date, 1e-9, day.low, day.high))
  expect weather.fit(days) fails TooFewDays { month: :december }
}

test "a comparison takes a month of one day" {
  row = weather.compare(Climate([mild; 12]), days_until(december(1))).months[11]
  expect row.actual?.rain == 186.0 and row.actual?.wet_days == 31.0
}

type DayCount = Int where 0 <= it <= 11

test "an unsorted record is refused for its first missing month, or else its first short one" (
  cuts: List<(Month, DayCount)>,
  seed: Int,
) {
  var counts = [10; 12], rng = random.new(seed), all = days_until(december(31, 2029))
  for (month, count) in cuts.first_items(3) { counts[Int(month)] = count }
  rng.shuffle(edit all)

  var days = List<Day>()
  for i, count in counts {
    days.extend(all.filter(day => day.date.month == i + 1)[..count])
  }

  rng.shuffle(edit days)

  if counts.find(0) is some(i) {
    expect weather.fit(days) fails MissingMonth { month } and Int(month) == i
  } else if counts.find_where(count => count < 10) is some(i) {
    expect weather.fit(days) fails TooFewDays { month } and Int(month) == i
  } else {
    expect fit_refusal(days) is none
  }
}

test "a wet spell is fitted only from five wet days with a known day beside them" {
  weekly = days_until(december(31, 2029), step: 7)
    .map(day => Day(day.date, if day.date.day % 2 == 1 { 6.0 } else { 0.0 }, 5.0, 15.0))
  beside = [
    december(4),
    december(18),
    december(2, 2028),
    december(16, 2028),
    december(30, 2028),
  ].map(date => Day(date, 0.0, 5.0, 15.0))
  expect weather.fit(weekly + beside[..each(1, 4)]).months[11].wet_spell is none
  expect weather.fit(weekly + beside).months[11].wet_spell == 1.0

  // A comparison still reports what little it sees.
  expect weather.compare(Climate([mild; 12]), weekly + beside[..1]).months[11].actual?.wet_spell
    == 1.0
}

test "the day beside a wet one may be in the next month, and the next year" {
  (last_year, wet_spell) = each((2030, none), (2031, some(1.0)))
  var days = days_until(december(31))
    .filter(day => day.date.day is 3..=21 and day.date.day % 2 == 1)
    .map(day => Day(day.date, 0.0, 5.0, 15.0))
  for year in 2027..=last_year {
    eve = december(31, year)
    days.extend([Day(eve, 6.0, 5.0, 15.0), Day(eve.next(), 0.0, 5.0, 15.0)])
  }

  expect weather.fit(days).months[11].wet_spell == wet_spell
}
