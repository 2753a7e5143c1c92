fn in_2027(latitude: F64, month: Int, day: Int) -> F64 {
  ceiling(latitude, Date { year: 2027, month, day })
}

test "London's ceilings at the solstices" {
  expect in_2027(51.5, 6, 21).is_near(9.856_198_595, 1e-8)
  expect in_2027(51.5, 12, 21).is_near(1.553_238_534, 1e-8)
}

test "a month's mean ceiling" {
  expect mean_ceiling(51.5, :december).is_near(1.6030, 1e-4)
  expect mean_ceiling(-51.5, :april).is_near(3.7388, 1e-4)
  expect mean_ceiling(78.0, :february).is_near(0.0423, 1e-4)
  expect mean_ceiling(78.0, :january) == 0.0
}

test "polar night at latitude 78 lasts from 22 October to 18 February" {
  for month in Month.all {
    for date in month.dates_in(2027) {
      is_night = (date.month, date.day) <= (2, 18) or (date.month, date.day) >= (10, 22)
      expect (ceiling(78.0, date) == 0.0) == is_night
    }
  }
}

test "no ceiling is beyond what a day can be given, from pole to pole" {
  for degrees in -90..=90 {
    for month in Month.all {
      expect month.dates_in(2028).all(date => ceiling(F64(degrees), date) < 12.0)
    }
  }

  expect in_2027(90.0, 6, 21).is_near(10.7, 0.1) and in_2027(-90.0, 6, 21) == 0.0
}
