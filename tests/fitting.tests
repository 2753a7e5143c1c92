// Rain and temperatures in a fit.
import weather { Date, Day, Figures, MissingMonth, RepeatedDate }
import ./helpers/climates { mild, seasonal }
import ./helpers/draws { DayNumber }
import ./helpers/runs { one_site, years_of }

// None of these is a default.
const coastal = Figures {
  rain: 110.0,
  wet_days: 14.0,
  low: 3.0,
  high: 9.0,
  wet_spell: 4.0,
  rain_variation: 0.8,
  drift: 2.0,
  persistence: 0.5,
  wet_warming: 1.5,
  wet_range_ratio: 1.3,
}

test "fitting a long record recovers the figures that made it, even with gaps" {
  record = years_of([coastal; 12], 300, 6)
  has_gaps = each(false, true)
  sample = record.filter(day => not has_gaps or (day.date.day + day.date.year) % 7 != 0)
  for fitted in weather.fit(sample).months {
    expect fitted.rain.is_near(110.0, 11.0) and fitted.wet_days.is_near(14.0, 1.2)
    expect fitted.low.is_near(3.0, 0.2) and fitted.high.is_near(9.0, 0.2)
    expect fitted.wet_spell is some(spell) and spell.is_near(4.0, 0.45)
    expect fitted.rain_variation.is_near(0.8, 0.05)
    expect fitted.drift.is_near(2.0, 0.08) and fitted.persistence.is_near(0.5, 0.045)
    expect fitted.wet_warming.is_near(1.5, 0.25) and fitted.wet_range_ratio.is_near(1.3, 0.04)
  }
}

test "the seasons aren't mistaken for drift" {
  for i, fitted in weather.fit(years_of(seasonal, 100, 7)).months {
    expect fitted.drift.is_near(seasonal[i].drift, 0.1 * seasonal[i].drift + 0.1)
  }
}

test "one year is enough, and a month with few wet days keeps the default variety" (seed: Int) {
  months = weather.fit(years_of(seasonal, 1, seed)).months
  expect months[2].wet_days == 0.0 and months[6].wet_days == 31.0
  expect months.all(month => month.wet_days > 4.5 or month.rain_variation == mild.rain_variation)
}

type MonthNumber = Int where 1 <= it <= 2

test "a ragged record is never found to contradict itself" (
  readings: List<(MonthNumber, DayNumber, Bool, u16, i8, u8)>,
  is_wet_otherwise: Bool,
  seed: Int,
) {
  var days = Map<Date, Day>()
  for month in 1..=12 {
    for year in 1991..=2000 {
      date = Date { year, month, day: 28 }
      days[date] = Day(date, if is_wet_otherwise { 1.0 } else { 0.0 }, 0.0, 0.0)
    }
  }

  for (month, day, is_wet, rain, low, range) in readings {
    date = Date { year: 2000, month, day }
    amount = if is_wet { F64(rain) / 10.0 } else { 0.0 }
    days[date] = Day(date, amount, F64(low), F64(low) + F64(range))
  }

  var generator = one_site(weather.fit(days.values()).months, seed)
  expect generator.run(60)[0].all(day => day.low <= day.high)
}

test "a record in which nothing changes can be fitted" {
  rain = each(0.0, 2.0)
  steady = years_of([mild; 12], 1, 1).map(day => Day(day.date, rain, 10.0, 10.0))
  var generator = one_site(weather.fit(steady).months, 1)
  for day in generator.run(365)[0] {
    expect day.rain.is_near(rain, 1e-6) and day.low == 10.0 and day.high == 10.0
  }
}

test "a gap can hide the long wet spells" {
  // All that can be seen of the spells in May is six of their ends, but nearly every day is wet.
  sample = years_of([mild; 12], 3, 1)
    .filter(day => day.date.month != 5 or day.date.day % 2 == 0 or day.date.day == 3)
    .map(day => Day(day.date, if day.date.day == 3 { 0.0 } else { 1.0 }, 5.0, 15.0))
  expect weather.fit(sample).months[4].wet_spell is some(spell) and spell > 9.0
}

test "a record that lacks a month, or repeats a date, is refused" {
  record = years_of(seasonal, 1, 1)
  expect weather.fit(record.filter(day => day.date.month != 9)) fails MissingMonth {
    month: :september,
  }

  expect weather.fit([]) fails MissingMonth { month: :january }
  expect weather.fit(record + [record[40]]) fails RepeatedDate { .. }
}

// Fits a mild year whose May has just these days, each given as its rain, middle and range. The
// first `in_a_row` follow one another, and the rest are each in a year of their own.
fn fit_may(readings: [(F64, F64, F64)], in_a_row: Int = 31) -> Figures {
  var days = years_of([mild; 12], 1, 1).filter(day => day.date.month != 5)
  for i, (rain, middle, range) in readings {
    date = Date { year: if i < in_a_row { 2010 } else { 2010 + i }, month: 5, day: i + 1 }
    days.push(Day(date, rain, middle - range / 2.0, middle + range / 2.0))
  }

  weather.fit(days).months[4]
}

test "an optional figure is fitted exactly when it has five days to go on" {
  (wet, in_a_row) = (each(0, 1, 4, 5, 6), each(4, 5, 6, 10))
  dry = 10 - wet
  readings = List.filled_by(10, i => (if i < wet { F64(i + 1) } else { 0.0 }, F64(i), F64(i + 1)))
  may = fit_may(readings, in_a_row)

  expect (may.rain_variation != mild.rain_variation) == (wet >= 5)
  expect (may.wet_warming != mild.wet_warming) == (wet >= 5 and dry >= 5)
  expect (may.wet_range_ratio != mild.wet_range_ratio) == (wet >= 5 and dry >= 5)
  expect may.drift != mild.drift

  // The first day has no eve to be compared with.
  expect (may.persistence != mild.persistence) == (in_a_row - 1 >= 5)
}

test "a fitted figure that's outside its range is brought into it" {
  one_flood = List.filled_by(31, i => (if i == 0 { 900.0 } else { 0.1 }, 10.0, 10.0))
  expect fit_may(one_flood).rain_variation == 5.0

  (wet, dry) = ([(1.0, 10.0, 10.0); 5], [(0.0, 10.0, 10.0); 5])
  expect fit_may(wet[..] + [(0.0, 10.0, 0.0); 5]).wet_range_ratio == 10.0
  expect fit_may(dry[..] + [(1.0, 10.0, 0.0); 5]).wet_range_ratio == 0.1

  expect fit_may(List.filled_by(31, i => (0.0, F64(i), 10.0))).persistence == 0.99
  expect fit_may(List.filled_by(31, i => (0.0, F64(i % 2 * 20), 10.0))).persistence == 0.0
}

test "a month whose only rain is too slight to generate is refused by name" {
  expect fit_may([(1e-9, 10.0, 10.0); 10]) fails weather.InvalidMonth {
    month: :may,
    fault: :out_of_range(:rain_per_wet_day),
  }
}
