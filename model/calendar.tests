import time

test "400 years of dates agree with the standard library's" {
  var date = Date { year: 1900, month: 1, day: 1 }, days = [0; 12]
  first = time.Date { year: 1900, month: 1, day: 1 }
  for expected in first.through(time.Date { year: 2299, month: 12, day: 31 }) {
    expect Date.of(expected.year, expected.month, expected.day) == date
    days[date.month - 1] += 1
    date = date.next()
  }

  for i, month in Month.all {
    expect month.mean_days == F64(days[i]) / 400.0
    expect month.most_days == F64(time.days_in_month(2000, i + 1))
    expect month.title.lower_ascii() == month.name
  }
}

test "a year's dates are numbered from 1, with or without a leap day" {
  (year, length) = each((2027, 365), (2028, 366), (2100, 365))
  dates = Month.all.flat_map(month => month.dates_in(year))
  expect dates.map(date => date.day_of_year()) == List.filled_by(length, i => i + 1)
}

test "the calendar goes on after the year 9999" {
  expect "{Date { year: 9999, month: 12, day: 31 }.next()}" == "10000-01-01"
}

expect Date.of(2027, 2, 29) is none
expect Date.of(2027, 13, 1) is none
expect Date.of(2027, 0, 1) is none
expect Date.of(2027, 1, 0) is none
