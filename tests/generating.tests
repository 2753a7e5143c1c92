// Rain and temperatures at one site, with no scripts.
import random
import weather { Climate, Date, Day, Generator, Site }
import ./helpers/climates { mild, seasonal }
import ./helpers/measures { correlation, mean }
import ./helpers/runs { new_year, one_site, years_of }

test "over 400 years, each month averages what was asked for" {
  record = years_of(seasonal, 400, 1)
  for index, asked in seasonal {
    days = record.filter(day => day.date.month == index + 1)

    // Each tolerance is about four standard errors.
    expect (F64(days.count(day => day.is_wet)) / 400.0).is_near(
      asked.wet_days,
      0.25 * asked.wet_days.sqrt(),
    )
    expect (days.sum(day => day.rain) / 400.0).is_near(
      asked.rain,
      0.35 * asked.rain / max(asked.wet_days, 1.0).sqrt(),
    )
    expect mean(days.map(day => day.low)).is_near(asked.low, 0.27)
    expect mean(days.map(day => day.high)).is_near(asked.high, 0.27)
  }

  expect record.all(day => day.date.month != 3 or day.rain == 0.0)
  expect record.all(day => day.date.month != 7 or day.rain > 0.0)
}

test "a day's temperatures are linked to each other, and to yesterday's" {
  record = years_of([mild; 12], 50, 2)
  (lows, highs) = (record.map(day => day.low), record.map(day => day.high))
  expect 0.6 < correlation(lows, highs) < 0.8
  expect 0.55 < correlation(highs[1..], highs[..highs.size - 1]) < 0.7
}

test "the same random numbers give the same weather, however it's asked for" (seed: Int) {
  var whole = one_site(seasonal, seed), piecemeal = one_site(seasonal, seed)
  var record = copy piecemeal.run(10)[0]
  for _ in 0..30 { record.append(piecemeal.next()) }
  expect record == whole.run(40)[0]
}

test "other random numbers give other weather" {
  expect years_of(seasonal, 1, 1) != years_of(seasonal, 1, 2)
}

test "a copy of a generator is a forecast" {
  var generator = one_site(seasonal, 3)
  var forecast = copy generator
  expect forecast.run(7) == generator.run(7)
}

test "the first day is as varied as any other" {
  var days = List<Day>()
  for seed in 0..1000 {
    var generator = one_site([mild; 12], seed)
    days.append(generator.next())
  }

  expect days.count(day => day.is_wet) is 270..=375
  expect mean(days.map(day => (day.middle() - 10.0).powi(2))).sqrt().is_near(3.04, 0.25)
}

test "the weather goes on after the year 9999" {
  start = Date { year: 9999, month: 12, day: 31 }
  var generator = Generator([Site { climate: Climate(seasonal) }], start, random.new(1))
  expect generator.run(2)[0].map(day => "{day.date}") == ["9999-12-31", "10000-01-01"]
}

test "a generator may have no sites" {
  var generator = Generator([], new_year, random.new(1))
  expect generator.run(3).is_empty() and generator.date.day == 4
}
