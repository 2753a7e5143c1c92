// Records whose days are at the end of a range, where rounding could take an average past it.
import weather { Climate, Date, Day, Figures, InvalidMonth }
import ./samples { mild, years_of }

// Returns `count` dates in a row, from 1 January 2027.
fn dates(count: Size) -> List<Date> {
  var dates = List<Date>(), date = Date { year: 2027, month: 1, day: 1 }
  for _ in 0..count {
    dates.push(date)
    date = date.next()
  }

  dates
}

test "three years at absolute zero are fitted" {
  for month in weather.fit(dates(1096).map(date => Day(date, 0.0, -273.15, -273.15))).months {
    expect month.low.is_near(-273.15, 1e-6) and month.high.is_near(-273.15, 1e-6)
  }
}

type DayCount = Int where 365 <= it <= 4000
type Hundredths = Int where -27_315 <= it <= 100_000_000

test "a low and a high that never change are their own averages" (
  count: DayCount,
  a: Hundredths,
  b: Hundredths,
) {
  (low, high) = (F64(min(a, b)) / 100.0, F64(max(a, b)) / 100.0)
  days = dates(count).map(date => Day(date, 0.0, low, high))
  expect weather.fit(days).months.all(month => month.low == low and month.high == high)
  for row in weather.compare(Climate([mild; 12]), days).months {
    expect row.actual?.low == low and row.actual?.high == high
  }
}

test "generated days that are below absolute zero are still refused" {
  frozen = Figures { ..mild, low: -273.15, high: -273.15 }
  days = years_of([frozen; 12], 10, 1).filter(day => day.low < -273.15)
  expect weather.fit(days) fails InvalidMonth { month: :january, fault: :out_of_range(:low) }
}

test "two years of a millionth of a mm a day are fitted" {
  for month in weather.fit(dates(731).map(date => Day(date, 1e-6, 5.0, 15.0))).months {
    expect (month.rain / month.wet_days).is_near(1e-6, 1e-15)
  }
}

test "a record whose one wet day has a million mm is fitted" {
  (years, month) = each((7, 1), (1, 4))
  flood = Date { year: 2027, month, day: 1 }
  days = dates(years * 365).map(date => Day(date, if date == flood { 1e6 } else { 0.0 }, 5.0, 15.0))
  expect weather.fit(days).months[month - 1].rain.is_near(1e6 / F64(years), 1e-6)
}
