type WetPercent = Int where 0 <= it <= 100

fn april(rain: F64, wet_days: F64, wet_spell: F64? = none, rain_variation: F64 = 1.2) -> Rain {
  Rain(Figures { rain, wet_days, low: 5.0, high: 15.0, wet_spell, rain_variation }, :april)
}

test "the chance of rain after rain comes from the length of a wet spell" {
  rain = april(60.0, 10.0, 4.0)
  expect rain.chance(rain.wet_share, true).is_near(0.75, 1e-12)
  expect rain.chance(rain.wet_share, false).is_near(0.125, 1e-12)
}

test "with no spell given, rain follows rain more often than it follows a dry day" {
  rain = april(60.0, 12.0)
  expect rain.chance(0.4, true).is_near(0.55, 1e-12)
  expect rain.chance(0.4, false).is_near(0.3, 1e-12)
}

test "a month's first day has its own share of rain, whatever the month before had" (
  before: WetPercent,
  share: WetPercent,
  spell: u8,
) {
  rain = april(F64(share), 30.0 * F64(share) / 100.0, 1.0 + F64(spell) / 4.0)
  yesterday = F64(before) / 100.0
  (after_wet, after_dry) = (rain.chance(yesterday, true), rain.chance(yesterday, false))
  expect [after_wet, after_dry].all(chance => -1e-12 <= chance <= 1.0 + 1e-12)
  expect (yesterday * after_wet + (1.0 - yesterday) * after_dry).is_near(F64(share) / 100.0, 1e-12)
}

test "wet days have the mean and the variation that were asked for" {
  mean = each(0.05, 6.0)
  variation = each(0.0, 0.6, 1.2)
  rain = april(10.0 * mean, 10.0, rain_variation: variation)
  draws = List.filled_by(50_000, i => (F64(i) + 0.5) / 50_000.0)
  amounts = draws.filter_map(draw => rain.amount(0.4, draw))
  expect amounts.size == 20_000
  expect (amounts.sum(x => x) / 20_000.0 / mean).is_near(1.0, 0.002)

  deviation = (amounts.sum(x => (x - mean) * (x - mean)) / 20_000.0).sqrt()
  expect (deviation / mean).is_near(variation, 0.02)
}

test "the lightest wet day still has rain" {
  expect april(60.0, 10.0).amount(0.4, 0.4) == 0.1
  expect april(0.5, 10.0).amount(0.4, 0.4) == 0.025
  expect april(60.0, 10.0).amount(0.4, 0.41) is none
}

test "an amount leads back to its draw" {
  rain = april(60.0, 10.0)
  draw = each(0.001, 0.2, 0.4)
  expect rain.amount(0.4, draw) is some(amount) and rain.draw_for(0.4, amount).is_near(draw, 1e-9)
}

test "knowing tomorrow's weather changes today's chance" {
  rain = april(60.0, 10.0, 4.0)  // Rain follows 3 in 4 wet days, and 1 in 8 dry ones.
  expect rain.chance_given(0.5, 1, true).is_near(0.75 / (0.75 + 0.125), 1e-12)
  expect rain.chance_given(0.5, 1, false).is_near(0.25 / (0.25 + 0.875), 1e-12)
  expect april(0.0, 0.0).chance_given(0.0, 1, true) == 0.0
}

test "a month with no wet days is dry even on a draw of exactly zero" {
  expect april(0.0, 0.0).amount(0.0, 0.0) is none
}

test "no amount has to be tamed" {
  rain = april(each(1e-6, 6.0, 1e6), 1.0, rain_variation: each(0.0, 1.2, 5.0))
  chance = each(1e-300, 0.3, 1.0)
  draw = each(1e-305, chance / 2.0, chance)
  expect 0.0 <= rain.above_least(chance, draw) <= wildest
}

test "a February of 29 wet days has its rain over an average February" {
  figures = Figures { rain: 100.0, wet_days: 29.0, low: 5.0, high: 15.0, rain_variation: 0.0 }
  expect Rain(figures, :february).amount(1.0, 0.5) is some(daily)
    and (daily * 28.2425).is_near(100.0, 1e-4)
}
