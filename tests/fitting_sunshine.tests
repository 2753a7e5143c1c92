// Sunshine in a fit.
import weather { Date, Day, Figures, InvalidLatitude, InvalidMonth, TooFewDays, TooFewReadings }
import /model/daylight { ceiling }
import ./helpers/climates { arctic, farm, london }
import ./helpers/draws { Level }
import ./helpers/measures { correlation_with_eve, deviation, london_share, without_sunshine }
import ./helpers/readings { two_dull_weeks, year_of_readings }
import ./helpers/runs { years_in }

fn may_readings(count: Int) -> List<Day> {
  year_of_readings(date => if date.month == 5 and date.day > count {
    none
  } else {
    two_dull_weeks(date)
  })
}

test "a month's sunshine is the mean of its readings" {
  climate = weather.fit(may_readings(each(10, 31)), 51.5)
  expect climate.latitude == 51.5
  expect [0, 4, 10].map(i => climate.months[i].sunshine) == [some(1.0), some(1.0), some(0.825)]
}

test "a reading above its day's ceiling counts in full" {
  days = year_of_readings(date => if date.month == 1 and date.day == 1 { 15.0 } else { 1.0 })
  expect weather.fit(days, 51.5).months[0].sunshine == 45.0 / 31.0
}

test "a month whose readings average above its ceiling is refused" {
  expect weather.fit(year_of_readings(two_dull_weeks), 78.0) fails InvalidMonth {
    month: :january,
    fault: :sunshine_out_of_range(_),
  }
}

test "rounding doesn't refuse a year in which every day is at its ceiling" {
  latitude = F64(each(-9..=9)) * 10.0
  days = year_of_readings(date => ceiling(latitude, date))
  days_twice =
    days + days.map(day => Day(Date { ..day.date, year: 2029 }, 0.0, 5.0, 15.0, day.sunshine))
  expect weather.fit(days_twice, latitude) succeeds
  expect weather.fit(
    year_of_readings(date => 1.000_001 * ceiling(latitude, date)),
    latitude,
  ) fails InvalidMonth { .. }
}

test "a month needs ten readings, but only with a latitude" {
  days = may_readings(each(0, 9))
  expect weather.fit(days, each(51.5, 78.0)) fails TooFewReadings { month: :may }
  expect "{TooFewReadings { month: :may }}"
    == "May: the record has fewer than 10 readings of sunshine in this month"

  climate = weather.fit(days)
  expect climate.latitude is none and climate.months.all(month => month.sunshine is none)
  expect climate.months == weather.fit(days.map(without_sunshine)).months
}

test "too few days are named before too few readings, and those before a bad latitude" {
  days = may_readings(9).filter(day => day.date.month < 12 or day.date.day < 10)
  expect weather.fit(days, each(51.5, 91.0)) fails TooFewDays { month: :december }
  expect weather.fit(may_readings(9), 91.0) fails TooFewReadings { month: :may }
  expect weather.fit(may_readings(10), each(91.0, F64.nan())) fails InvalidLatitude { .. }
}

test "a fit names the earliest month with a fault, in its sunshine or its rain" {
  (bright, faint) = each((2, 8), (8, 2))
  days = year_of_readings(date => if date.month == bright { 15.0 } else { 1.0 }).map(day => {
    Day(day.date, if day.date.month == faint { 1e-9 } else { 0.0 }, 5.0, 15.0, day.sunshine)
  })

  expect weather.fit(days, 51.5) fails InvalidMonth { month: :february, .. }
}

test "weather made from a fit is like the weather that was fitted" {
  set_time_limit(120s)
  first = years_in(london(Figures { ..farm, wet_sunshine_ratio: 0.4 }), 300, 1)
  fitted = weather.fit(first, 51.5)
  expect fitted.months.all(month => 0.35 <= month.wet_sunshine_ratio <= 0.45)

  (before, after) = (first.map(london_share), years_in(fitted, 300, 2).map(london_share))
  expect deviation(after).is_near(deviation(before), 0.03)
  expect correlation_with_eve(after).is_near(correlation_with_eve(before), 0.03)
}

test "a fit recovers how much sunshine varies and persists, even with gaps" {
  set_time_limit(120s)
  (variation, persistence) = each((0.05, 0.7), (0.25, 0.1), (0.36, 0.5))
  figures = Figures {
    ..farm,
    wet_sunshine_ratio: 0.8,
    sunshine_variation: variation,
    sunshine_persistence: persistence,
  }

  record = years_in(london(figures), 800, 3)
    .map(day => if (day.date.day + day.date.year) % 7 == 0 { without_sunshine(day) } else { day })
  for fitted in weather.fit(record, 51.5).months {
    expect fitted.wet_sunshine_ratio.is_near(0.8, 0.06)
    expect fitted.sunshine_variation.is_near(variation, 0.06 * variation)
    expect fitted.sunshine_persistence.is_near(persistence, 0.05)
  }
}

test "polar night keeps the defaults, and the months at its edges are fitted" {
  months = weather.fit(years_in(arctic(), 200, 4), 78.0).months
  for i in [0, 10, 11] {
    expect months[i].sunshine == 0.0 and months[i].wet_sunshine_ratio == 0.6
    expect months[i].sunshine_variation == 0.17 and months[i].sunshine_persistence == 0.4
  }

  for i in [1, 9] { expect months[i].sunshine_variation.is_near(0.17, 0.02) }
}

// Fits a year whose May has readings on just these days, each given as whether it's wet and its
// sunshine. The first `in_a_row` follow one another, and the rest are each in a year of their own.
fn fit_sunny_may(may: [(Bool, F64)], in_a_row: Int = 31) -> Figures {
  var days = may_readings(0)
  for i, (is_wet, sunshine) in may {
    date = Date { year: if i < in_a_row { 2030 } else { 2030 + i }, month: 5, day: i + 1 }
    days.push(Day(date, if is_wet { 3.0 } else { 0.0 }, 5.0, 15.0, sunshine))
  }

  weather.fit(days, 51.5).months[4]
}

test "a figure for sunshine is fitted exactly when it has five readings to go on" {
  (wet, in_a_row) = (each(0, 4, 5, 6, 10), each(5, 6))
  may = fit_sunny_may(List.filled_by(10, i => (i < wet, 2.0 + F64(i) / 2.0)), in_a_row)
  expect (may.wet_sunshine_ratio != 0.6) == (wet == 5)
  expect (may.sunshine_persistence != 0.4) == (in_a_row - 1 >= 5)
  expect may.sunshine_variation != 0.17
}

test "a fitted figure for sunshine that's outside its range is brought into it" {
  expect fit_sunny_may(
    List.filled_by(10, i => (i < 5, if i < 5 { 0.0 } else { 5.0 }))
  ).wet_sunshine_ratio == 0.1
  expect fit_sunny_may(
    List.filled_by(10, i => (i < 5, if i < 5 { 5.0 } else { 0.0 }))
  ).wet_sunshine_ratio == 1.0

  flickering = fit_sunny_may(List.filled_by(30, i => (false, F64(i % 2 * 15))))
  expect flickering.sunshine_variation.is_near(0.4, 1e-9) and flickering.sunshine_persistence == 0.0
}

test "a fit is never refused for the optional figures of sunshine" (
  pattern: [(Bool, Level); 13],
  place: Level,
) {
  latitude = [0.0, 51.5, 66.6, -90.0][place]
  days = year_of_readings(_ => none).map(day => {
    (is_wet, level) = pattern[day.date.day_of_year() % 13]
    sunshine = [0.0, 1e-320, 0.3, 1.0][level] * ceiling(latitude, day.date)
    Day(day.date, if is_wet { 3.0 } else { 0.0 }, 5.0, 15.0, sunshine)
  })

  expect weather.fit(days, latitude) succeeds
}
