// A seasonal course: a curve through the year that has no jumps, and whose mean over each month is
// exactly that month's figure. Joining the figures by straight lines would flatten the seasons.

import ./calendar { Date }

// The course through one month, as the control points of a quadratic Bézier curve. Its mean is the
// mean of the three, and it stays between the least and the greatest of them.
pub data Arc { start: F64, bend: F64, end: F64 }

pub type MonthIndex = Int where 0 <= it < 12

// Returns the arc for the month at `index`, given the means for January to December.
pub fn arc(means: [F64], index: MonthIndex) -> Arc {
  require means.size == 12
  claim if are_bounded(means) { result.is_bounded() }

  (start, end) = (at_start_of(means, index), at_start_of(means, index + 1))
  Arc { start, bend: 3.0 * means[index] - start - end, end }
}

// The same, for a quantity that can't go below zero, however sharply the months differ.
pub fn nonnegative_arc(means: [F64], index: MonthIndex) -> Arc {
  require means.size == 12
  require means.all(mean => mean >= 0.0)
  claim result.never_dips()
  claim if are_bounded(means) { result.is_bounded() }

  // If neither end is above this, the bend doesn't have to go below zero to keep the mean.
  highest_end = 1.5 * means[index]
  start = min(at_start_of(means, index).clamp(0.0, 1.5 * in_month(means, index - 1)), highest_end)
  end = min(at_start_of(means, index + 1).clamp(0.0, 1.5 * in_month(means, index + 1)), highest_end)
  Arc { start, bend: (highest_end - start) + (highest_end - end), end }
}

pub spec fn Arc.never_dips(self) -> Bool { not (@start < 0.0 or @bend < 0.0 or @end < 0.0) }

// These limits are loose. They only have to show that temperatures stay finite.
pub spec fn are_bounded(means: [F64]) -> Bool {
  every mean in means { -2e6 <= mean <= 2e6 }
}

pub spec fn Arc.is_bounded(self) -> Bool {
  -2e7 <= @start <= 2e7 and -2e7 <= @bend <= 2e7 and -2e7 <= @end <= 2e7
}

fn in_month(means: [F64], index: Int) -> F64 { means[index.floor_mod(12)] }

// Estimates the course where a month begins, from the cubic that fits the four nearest months.
fn at_start_of(means: [F64], index: Int) -> F64 {
  claim if are_bounded(means) { -3e6 <= result <= 3e6 }

  inner = in_month(means, index - 1) + in_month(means, index)
  outer = in_month(means, index - 2) + in_month(means, index + 1)
  (7.0 * inner - outer) / 12.0
}

// Returns the curve's mean over a day of its month.
pub fn Arc.on(self, date: Date) -> F64 {
  claim if @never_dips() { not (result < 0.0) }
  claim if @is_bounded() { -1e9 <= result <= 1e9 }

  days = date.days_in_month()
  (before, after) = (date.day - 1, days - date.day)
  start_weight = F64(3 * after * (after + 1) + 1)
  bend_weight = F64(6 * before * after + 3 * (before + after) + 1)
  end_weight = F64(3 * before * (before + 1) + 1)
  (start_weight * @start + bend_weight * @bend + end_weight * @end) / F64(3 * days * days)
}
