// Records that have few days in some month.
import weather { Date, Day }

// The days from 1 January 2027 to `last`, `step` apart. Each has 6 mm if it's the 1st, 4th, 7th and
// so on of its month.
fn days_until(last: Date, step: Int = 1) -> List<Day> {
  var days = List<Day>(), date = Date { year: 2027, month: 1, day: 1 }
  while date <= last {
    days.push(Day(date, if date.day % 3 == 1 { 6.0 } else { 0.0 }, 5.0, 15.0))
    for _ in 0..step { date = date.next() }
  }

  days
}

fn december(day: Int, year: Int = 2027) -> Date { Date { year, month: 12, day } }

fn refusal(days: [Day]) -> Text? {
  _ = weather.fit(days) catch e { return "{e}" }
  none
}

test "a record that stops before 10 December is refused" {
  expect refusal(days_until(december(each(1, 9))))
    == "December: the record has fewer than 10 days in this month"
}
