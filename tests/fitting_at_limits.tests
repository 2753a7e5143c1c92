// Records whose days are at the end of a range, where rounding could take an average past it.
import weather { Climate, Date, Day, Figures, InvalidMonth, Month, MonthNumber }
import ./helpers/climates { mild }
import ./helpers/runs { years_of }

// Returns `count` dates in a row, from 1 January 2027.
fn dates(count: Size) -> List<Date> {
  var dates = List<Date>(), date = Date { year: 2027, month: 1, day: 1 }
  for _ in 0..count {
    dates.push(date)
    date = date.next()
  }

  dates
}

test "three years at absolute zero are fitted" {
  for month in weather.fit(dates(1096).map(date => Day(date, 0.0, -273.15, -273.15))).months {
    expect month.low.is_near(-273.15, 1e-6) and month.high.is_near(-273.15, 1e-6)
  }
}

type DayCount = Int where 365 <= it <= 4000
type Hundredths = Int where -27_315 <= it <= 100_000_000

test "a low and a high that never change are their own averages" (
  count: DayCount,
  a: Hundredths,
  b: Hundredths,
) {
  (low, high) = (F64(min(a, b)) / 100.0, F64(max(a, b)) / 100.0)
  days = dates(count).map(date => Day(date, 0.0, low, high))
  expect weather.fit(days).months.all(month => month.low == low and month.high == high)
  for row in weather.compare(Climate([mild; 12]), days).months {
    expect row.actual?.low == low and row.actual?.high == high
  }
}

test "generated days that are below absolute zero are still refused" {
  frozen = Figures { ..mild, low: -273.15, high: -273.15 }
  days = years_of([frozen; 12], 10, 1).filter(day => day.low < -273.15)
  expect weather.fit(days) fails InvalidMonth { month: :january, fault: :out_of_range(:low) }
}

test "two years of a millionth of a mm a day are fitted" {
  for month in weather.fit(dates(731).map(date => Day(date, 1e-6, 5.0, 15.0))).months {
    expect (month.rain / month.wet_days).is_near(1e-6, 1e-15)
  }
}

test "a record whose one wet day has a million mm is fitted" {
  (years, month) = each((7, 1), (1, 4))
  flood = Date { year: 2027, month, day: 1 }
  days = dates(years * 365).map(date => Day(date, if date == flood { 1e6 } else { 0.0 }, 5.0, 15.0))
  expect weather.fit(days).months[month - 1].rain.is_near(1e6 / F64(years), 1e-6)
}

// A record of some years that's dry but for the first few days of one month.
type Shower { years: Int, month: MonthNumber, wet_years: Int, wet_days: Int }
  where 1 <= wet_years <= years <= 12 and 1 <= wet_days <= 28

fn Shower.days(self, rain: F64) -> List<Day> {
  dates(@years * 365).map(date => {
    is_wet = date.year < 2027 + @wet_years and date.month == @month and date.day <= @wet_days
    Day(date, if is_wet { rain } else { 0.0 }, 5.0, 15.0)
  })
}

test "the lightest rain is always fitted, and any lighter is refused" (shower: Shower) {
  fitted = weather.fit(shower.days(1e-6)).months[shower.month - 1]
  expect (fitted.rain / fitted.wet_days).is_near(1e-6, 1e-15)
  expect weather.fit(shower.days(0.999_999e-6)) fails InvalidMonth {
    fault: :out_of_range(:rain_per_wet_day),
    ..,
  }
}

test "the heaviest rain is fitted exactly when a month averages at most one such day" (
  shower: Shower,
) {
  days = shower.days(1e6)
  known = days.count(day => day.date.month == shower.month)
  if F64(days.count(day => day.is_wet)) * Month.of(shower.month).mean_days <= F64(known) {
    fitted = weather.fit(days).months[shower.month - 1]
    expect (fitted.rain / fitted.wet_days).is_near(1e6, 1e-3)
  } else {
    expect weather.fit(days) fails InvalidMonth { fault: :out_of_range(:rain), .. }
  }
}
