const date = Date { year: 2027, month: 5, day: 3 }

test "a day is wet exactly when it has rain" {
  expect "{Day(date, 0.0, 4.0, 12.5)}" == "2027-05-03: 4.0 to 12.5 °C, dry"
  expect "{Day(date, 2.5, -1.0, -1.0)}" == "2027-05-03: -1.0 to -1.0 °C, 2.5 mm"
  expect Day(date, 1e-300, 0.0, 0.0).is_wet
}

test "an impossible day is refused with its date" {
  expect Day(date, each(-0.1, F64.nan(), F64.infinity()), 4.0, 12.0) fails InvalidDay {
    fault: :rain_out_of_range,
    ..,
  }

  expect Day(date, 0.0, each(-9999.0, F64.nan()), 12.0) fails InvalidDay {
    fault: :temperature_out_of_range,
    ..,
  }

  expect Day(date, 0.0, 12.1, 12.0) fails InvalidDay { fault: :low_above_high, .. }
  expect "{InvalidDay { date, fault: :low_above_high }}" == "2027-05-03: the low is above the high"
}
