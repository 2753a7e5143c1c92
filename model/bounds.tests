import /tests/helpers/draws { Level, Levels, extreme_year, with_extreme_records }

// From outside, a NaN that's been tamed looks like an ordinary day, so this looks before that.
test "shifts needn't be tamed, however extreme the figures are" (
  levels: [Levels; 4],
  low: Level,
  high: Level,
  wetness: Level,
) {
  var months = extreme_year(levels)
  for edit month in months { month = with_extreme_records(month, low, high) }
  for index in 0..4 {
    bounds = Bounds(Climate(months), index, [0.0, 1e-300, 0.5, 1.0][wetness])
    expect bounds.low_shift.abs() < 1e8 and bounds.high_shift.abs() < 1e8
  }
}
