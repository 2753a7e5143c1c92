// Measures of days, and plain statistics.
import math { pi }
import time
import weather { Date, Day }

pub fn in_month(days: [Day], index: Int) -> List<Day> {
  days.filter(day => day.date.month == index + 1)
}

pub fn sunshine_of(day: Day) -> F64 { day.sunshine else panic("{day} has no sunshine") }

pub fn without_sunshine(day: Day) -> Day { Day(day.date, day.rain, day.low, day.high) }

pub fn mean_middle(days: [Day]) -> F64 { mean(days.map(day => day.middle())) }

pub fn mean_sunshine(days: [Day]) -> F64 { mean(days.map(sunshine_of)) }

// The owner's formula, written apart from the package's own.
pub fn ceiling_at(latitude: F64, date: Date) -> F64 {
  var number = date.day
  for month in 1..date.month { number += time.days_in_month(date.year, month) }
  (p, a) = (latitude * pi / 180.0, 2.0 * pi * F64(number) / 365.0)
  d = 0.409 * (a - 1.39).sin()
  w = max(-1.0, min(1.0, -p.tan() * d.tan())).acos()
  8.88 * (1.0 + 0.033 * a.cos()) * (w * p.sin() * d.sin() + p.cos() * d.cos() * w.sin())
}

pub fn london_share(day: Day) -> F64 { sunshine_of(day) / ceiling_at(51.5, day.date) }

pub fn mean(values: [F64]) -> F64 { values.sum(x => x) / F64(values.size) }

pub fn deviation(values: [F64]) -> F64 {
  usual = mean(values)
  mean(values.map(x => (x - usual).powi(2))).sqrt()
}

pub fn correlation(xs: [F64], ys: [F64]) -> F64 {
  (mean_x, mean_y) = (mean(xs), mean(ys))
  var xx = 0.0, yy = 0.0, xy = 0.0
  for i, x in xs {
    xx += (x - mean_x) * (x - mean_x)
    yy += (ys[i] - mean_y) * (ys[i] - mean_y)
    xy += (x - mean_x) * (ys[i] - mean_y)
  }

  xy / (xx * yy).sqrt()
}

pub fn correlation_with_eve(values: [F64]) -> F64 {
  correlation(values[1..], values[..values.size - 1])
}
