import math { tau }

fn days_of(arc: Arc, year: Int, month: Int) -> List<F64> {
  first = Date { year, month, day: 1 }
  List.filled_by(first.days_in_month(), i => arc.on(Date { ..first, day: i + 1 }))
}

test "every month has exactly its mean, in leap years too" (figures: [u8; 12], is_leap: Bool) {
  means = figures.map(figure => F64(figure))
  for index in 0..12 {
    for curve in [arc(means, index), nonnegative_arc(means, index)] {
      days = days_of(curve, if is_leap { 2028 } else { 2027 }, index + 1)
      expect (days.sum(x => x) / F64(days.size)).is_near(means[index], 1e-9)
    }
  }
}

test "each month starts where the one before ended" (figures: [u8; 12]) {
  means = figures.map(figure => F64(figure))
  for index in 0..12 {
    expect arc(means, index).end == arc(means, (index + 1) % 12).start
    expect nonnegative_arc(means, index).end == nonnegative_arc(means, (index + 1) % 12).start
  }
}

test "a month of zero between large ones stays at zero" {
  var means = [20.0; 12]
  means[5] = 0.0
  expect days_of(nonnegative_arc(means, 5), 2027, 6).all(x => x == 0.0)
  expect days_of(arc(means, 5), 2027, 6).any(x => x < 0.0)
}

test "a sine wave is recovered from its monthly means" {
  var means = [0.0; 12]
  for i in 0..12 {
    means[i] = 10.0 * ((tau * F64(i) / 12.0).cos() - (tau * F64(i + 1) / 12.0).cos()) * 12.0 / tau
  }

  for index in 0..12 {
    days = days_of(arc(means, index), 2027, index + 1)
    for i, value in days {
      angle = tau * (F64(index) + (F64(i) + 0.5) / F64(days.size)) / 12.0
      expect value.is_near(10.0 * angle.sin(), 0.05)
    }
  }
}
