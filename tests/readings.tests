// Sunshine in a fit.
import weather { Date, Day, Figures, InvalidLatitude, InvalidMonth, TooFewDays, TooFewReadings }
import /model/daylight { ceiling }
import ./samples { readings, two_dull_weeks, without_sunshine }

fn may_readings(count: Int) -> List<Day> {
  readings(date => if date.month == 5 and date.day > count { none } else { two_dull_weeks(date) })
}

test "a month's sunshine is the mean of its readings" {
  climate = weather.fit(may_readings(each(10, 31)), 51.5)
  expect climate.latitude == 51.5
  expect [0, 4, 10].map(i => climate.months[i].sunshine) == [some(1.0), some(1.0), some(0.825)]
}

test "a reading above its day's ceiling counts in full" {
  days = readings(date => if date.month == 1 and date.day == 1 { 15.0 } else { 1.0 })
  expect weather.fit(days, 51.5).months[0].sunshine == 45.0 / 31.0
}

test "a month whose readings average above its ceiling is refused" {
  expect weather.fit(readings(two_dull_weeks), 78.0) fails InvalidMonth {
    month: :january,
    fault: :sunshine_out_of_range(_),
  }
}

test "rounding doesn't refuse a year in which every day is at its ceiling" {
  latitude = F64(each(-9..=9)) * 10.0
  days = readings(date => ceiling(latitude, date))
  days_twice =
    days + days.map(day => Day(Date { ..day.date, year: 2029 }, 0.0, 5.0, 15.0, day.sunshine))
  expect weather.fit(days_twice, latitude) succeeds
  expect weather.fit(
    readings(date => 1.000_001 * ceiling(latitude, date)),
    latitude,
  ) fails InvalidMonth { .. }
}

test "a month needs ten readings, but only with a latitude" {
  days = may_readings(each(0, 9))
  expect weather.fit(days, each(51.5, 78.0)) fails TooFewReadings { month: :may }
  expect "{TooFewReadings { month: :may }}"
    == "May: the record has fewer than 10 readings of sunshine in this month"

  climate = weather.fit(days)
  expect climate.latitude is none and climate.months.all(month => month.sunshine is none)
  expect climate.months == weather.fit(days.map(without_sunshine)).months
}

test "too few days are named before too few readings, and those before a bad latitude" {
  days = may_readings(9).filter(day => day.date.month < 12 or day.date.day < 10)
  expect weather.fit(days, each(51.5, 91.0)) fails TooFewDays { month: :december }
  expect weather.fit(may_readings(9), 91.0) fails TooFewReadings { month: :may }
  expect weather.fit(may_readings(10), each(91.0, F64.nan())) fails InvalidLatitude { .. }
}

test "a fit names the earliest month with a fault, in its sunshine or its rain" {
  (bright, faint) = each((2, 8), (8, 2))
  days = readings(date => if date.month == bright { 15.0 } else { 1.0 }).map(day => {
    Day(day.date, if day.date.month == faint { 1e-9 } else { 0.0 }, 5.0, 15.0, day.sunshine)
  })

  expect weather.fit(days, 51.5) fails InvalidMonth { month: :february, .. }
}
