import /tests/helpers/climates { farm, london, model_of, with_sunshine }
import /tests/helpers/draws { Level }
import ./daylight { mean_ceiling }
import ./figures { Figures }

// Averages over every brightness, by integrating and not by sampling.
fn expected(model: Sunshine, date: Date, is_wet: Bool, measure: fn(F64) -> F64) -> F64 {
  size = model.wander(date).size
  var total = 0.0
  for step in -16..=16 {
    score = F64(step) * 0.35
    share = model.share(date, is_wet, Departure { value: size * score, size })
    expect 0.0 <= share <= 1.0
    total += measure(share) * 0.35 * (-score * score / 2.0).exp() / tau.sqrt()
  }

  total
}

// A climate whose months have these shares of the most that they can.
fn with_shares(shares: [F64; 12], latitude: F64, figures: Figures = farm) -> Climate {
  var sunshine = shares
  for i, month in Month.all { sunshine[i] *= mean_ceiling(latitude, month) }
  Climate(with_sunshine(sunshine, figures), latitude)
}

test "a month averages its figure, or its ceiling if leap years make that less" (
  levels: [Level; 12],
  place: Level,
  wetness: Level,
  ratio: Level,
  variety: Level,
  month: Month,
) {
  (latitude, wet_days) = ([0.0, 51.5, -66.0, 90.0][place], [0.0, 1e-12, 10.0, 29.0][wetness])
  figures = Figures {
    ..farm,
    rain: wet_days,
    wet_days,
    wet_sunshine_ratio: [0.1, 0.3, 0.6, 1.0][ratio],
    sunshine_variation: [0.0, 0.05, 0.17, 0.4][variety],
  }

  var shares = [0.0; 12]
  for i, level in levels { shares[i] = [0.5, 0.0, 1.0, [1e-9, 0.03, 0.9][i % 3]][level] }
  climate = with_shares(shares, latitude, figures)
  model = model_of(climate)
  wet_share = min(wet_days / month.mean_days, 1.0)

  var total = 0.0, most = 0.0, days = 0.0
  for (year, times) in [(2027, 303.0), (2028, 97.0)] {
    for date in month.dates_in(year) {
      (wet, dry) = (expected(model, date, true, x => x), expected(model, date, false, x => x))
      expect wet <= dry + 1e-6
      total += times * ceiling(latitude, date) * (wet_share * wet + (1.0 - wet_share) * dry)
      most += times * ceiling(latitude, date)
      days += times
    }
  }

  wanted = min(climate.months[Int(month)].sunshine else panic("it has sunshine"), most / days)
  expect (total / days).is_near(wanted, 2e-4 * wanted)
}

const midsummer = Date { year: 2027, month: 6, day: 21 }

test "the variation is the standard deviation of shares that average a half" {
  variation = each(0.0, 0.17, 0.4)
  figures = Figures { ..farm, wet_sunshine_ratio: 1.0, sunshine_variation: variation }
  model = model_of(with_shares([0.5; 12], 0.0, figures))
  expect expected(model, midsummer, false, x => (x - 0.5).powi(2)).sqrt().is_near(variation, 1e-3)
}

test "wet days have their ratio, until dry ones come near the ceiling" {
  (share, ratio) = each((0.005, 0.6), (0.5, 0.6), (0.85, 0.6), (0.95, 0.864), (1.0, 1.0))
  model = model_of(with_shares([share; 12], 51.5))
  expect (model.usual_share(midsummer, true) / model.usual_share(midsummer, false)).is_near(
    ratio,
    0.002,
  )
}

test "a clearing sky clears through each month, with no jump between them" {
  model =
    model_of(with_shares([0.3, 0.35, 0.45, 0.55, 0.65, 0.7, 0.7, 0.65, 0.55, 0.45, 0.35, 0.3], 0.0))
  for date in [Month.february, :march, :april, :may].flat_map(month => month.dates_in(2027)) {
    rise = model.usual_share(date.next(), false) - model.usual_share(date, false)
    expect -0.005 < rise < 0.015
  }
}

test "a climate with no latitude has no model" {
  expect Sunshine.of(Climate([farm; 12])) is none
  expect Sunshine.of(london())?.latitude == 51.5
}

test "the variance that a fit goes by is the model's" {
  (share, variation) = (each(0.001, 0.1, 0.5, 0.8), each(0.05, 0.17, 0.4))
  figures = Figures { ..farm, wet_sunshine_ratio: 1.0, sunshine_variation: variation }
  model = model_of(with_shares([share; 12], 0.0, figures))
  actual = expected(model, midsummer, false, x => (x - share).powi(2))
  expect variance(share, variation).is_near(actual, 0.05 * actual)
}
