const cool_when_wet = Figures {
  rain: 60.0,
  wet_days: 10.0,
  low: 5.0,
  high: 15.0,
  wet_warming: -2.0,
}

const date = Date { year: 2027, month: 4, day: 9 }

test "wet days are cooler and flatter, and dry days make up for them" {
  april = Temperature(Climate([cool_when_wet; 12]), 3, 0.25)
  expect april.middle(date, true, 0.0) == 8.5
  expect april.middle(date, false, 0.0) == 10.5

  (wet, dry) = (april.range(date, true, 0.0), april.range(date, false, 0.0))
  expect (wet / dry).is_near(0.7, 1e-12)

  // Stretching by a standard deviation each way gives the mean over all stretches.
  mean = [-0.12, 0.12].sum(stretch => {
    0.25 * april.range(date, true, stretch) + 0.75 * april.range(date, false, stretch)
  })

  expect (mean / 2.0).is_near(10.0, 1e-12)
}

// A script's effect on its own site and date, where it leaves nothing to chance.
fn full_effect(aim: TemperatureAim) -> TemperatureEffect {
  TemperatureAim { warmth, widening, widening_share } = aim
  TemperatureEffect { warmth, widening, widening_share, range_freedom: 0.0 }
}

test "a day's aim leads back to that day, whatever stretch chance gives" {
  april = Temperature(Climate([cool_when_wet; 12]), 3, 0.25)
  given = Day(date, each(0.0, 8.0), 3.0, each(3.0, 7.0, 21.0))
  effect = full_effect(april.aim_of(given))
  expect april.middle(date, given.is_wet, effect.warmth).is_near(given.middle(), 1e-12)
  expect april.range(date, given.is_wet, 0.2, effect).is_near(given.range(), 1e-12)
}

test "a huge range counts as three times the usual" {
  april = Temperature(Climate([cool_when_wet; 12]), 3, 0.0)
  effect = full_effect(april.aim_of(Day(date, 0.0, 0.0, 900.0)))
  expect april.range(date, false, 0.0, effect).is_near(30.0, 1e-12)
}
