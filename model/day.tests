const date = Date { year: 2027, month: 5, day: 3 }

test "a day is wet exactly when it has rain" {
  expect "{Day(date, 0.0, 4.0, 12.5)}" == "2027-05-03: 4.0 to 12.5 °C, dry"
  expect "{Day(date, 2.5, -1.0, -1.0)}" == "2027-05-03: -1.0 to -1.0 °C, 2.5 mm"
  expect Day(date, 1e-300, 0.0, 0.0).is_wet
}

test "an impossible day is refused with its date" {
  expect Day(date, each(-0.1, F64.nan(), F64.infinity()), 4.0, 12.0) fails InvalidDay {
    fault: :rain_out_of_range,
    ..,
  }

  expect Day(date, 0.0, each(-9999.0, F64.nan()), 12.0) fails InvalidDay {
    fault: :temperature_out_of_range,
    ..,
  }

  expect Day(date, 0.0, 12.1, 12.0) fails InvalidDay { fault: :low_above_high, .. }
  expect "{InvalidDay { date, fault: :low_above_high }}" == "2027-05-03: the low is above the high"
}

test "a day may have sunshine, and none isn't zero" {
  expect Day(date, 0.0, 4.0, 12.5).sunshine is none
  expect Day(date, 0.0, 4.0, 12.5) != Day(date, 0.0, 4.0, 12.5, 0.0)
  (sunshine, printed) = each((0.0, "0.00"), (-0.0, "0.00"), (5.126, "5.13"), (15.0, "15.00"))
  expect "{Day(date, 0.0, 4.0, 12.5, sunshine)}"
    == "2027-05-03: 4.0 to 12.5 °C, dry, {printed} kWh/m²"
}

test "sunshine that's out of range is refused with its date" {
  expect Day(date, 0.0, 4.0, 12.0, each(-9999.0, -0.01, 15.1, F64.nan())) fails InvalidDay {
    date: named,
    fault: :sunshine_out_of_range,
  } and named == date

  expect "{InvalidDay { date, fault: :sunshine_out_of_range }}"
    == "2027-05-03: the sunshine must be from 0 to 15 kWh/m²"
}
