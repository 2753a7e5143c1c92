// Records whose days are at the end of a range, where rounding could take an average past it.
import weather { Date, Day }

// Returns `count` dates in a row, from 1 January 2027.
fn dates(count: Size) -> List<Date> {
  var dates = List<Date>(), date = Date { year: 2027, month: 1, day: 1 }
  for _ in 0..count {
    dates.push(date)
    date = date.next()
  }

  dates
}

test "three years at absolute zero are fitted" {
  for month in weather.fit(dates(1096).map(date => Day(date, 0.0, -273.15, -273.15))).months {
    expect month.low.is_near(-273.15, 1e-6) and month.high.is_near(-273.15, 1e-6)
  }
}
