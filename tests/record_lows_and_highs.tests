// A month's record low and record high.
import random
import weather { Climate, Day, Figures, Generator, Month, Place, Site }
import ./helpers/climates { climate_refusal, desert, farm, seasonal, with_sunshine }
import ./helpers/measures { in_month, mean }
import ./helpers/runs { july, july_runs, new_year, years_in, years_of }

const bounded_farm = with_records([farm; 12], :may, -1.0, 24.0)

fn with_records(months: [Figures; 12], month: Month, low: F64?, high: F64?) -> [Figures; 12] {
  var bounded = months
  bounded[Int(month)].record_low = low
  bounded[Int(month)].record_high = high
  bounded
}

fn refusal_in_march(low: F64?, high: F64?) -> Text {
  climate_refusal(with_records([farm; 12], :march, low, high))
}

test refusal_in_march {
  7.1, none            => "March: the record low is above the average low"
  none, 14.9           => "March: the record high is below the average high"
  -9999.0, none        => "March: record_low must be from -273.15 to a million °C"
  F64.nan(), none      => "March: record_low must be from -273.15 to a million °C"
  none, F64.infinity() => "March: record_high must be from -273.15 to a million °C"
  7.0, 15.0            => "accepted"
  -273.15, 1e6         => "accepted"
}

test "the earliest month with any fault is named, whether or not that's a record" {
  var months = with_records([farm; 12], :march, 7.1, each(none, some(14.9)))
  months[3].wet_days = 0.0
  expect climate_refusal(months) == "March: the record low is above the average low"

  months[1].wet_days = 0.0
  expect climate_refusal(months) == "February: there is rainfall but no wet days"
}

test "a desert's record high limits July, and not the months beside it" {
  days = years_of(with_records([desert; 12], :july, none, 55.0), 1000, 1)
  expect in_month(days, 6).all(day => day.high <= 55.0)
  expect in_month(days, 6).any(day => day.high > 54.0)
  for index in [5, 7] { expect in_month(days, index).any(day => day.high > 55.0) }
}

test "a farm's May stays within both records, and comes near them" {
  may = in_month(years_of(bounded_farm, 1000, 1), 4)
  expect may.all(day => -1.0 <= day.low and day.high <= 24.0)
  expect may.any(day => day.low < 0.0) and may.any(day => day.high > 23.0)
}

fn beside_plain_farm(months: [Figures; 12]) -> List<Site> {
  [
    Site { climate: Climate(months) },
    Site { climate: Climate([farm; 12]), place: Place { east: 2.0 } },
  ]
}

test "a record doesn't limit a neighbor" {
  var generator = Generator(beside_plain_farm(bounded_farm), new_year, random.new(1))
  frosts = generator.run(365_242).map(days => in_month(days, 4).any(day => day.low < -1.0))
  expect frosts == [false, true]
}

test "records change no rain or sunshine" {
  sunny = with_sunshine([0.6; 12])
  bounded = years_in(Climate(with_records(sunny, :may, -1.0, 24.0), 51.5), 100, 1)
  plain = years_in(Climate(sunny, 51.5), 100, 1)
  expect bounded.map(day => (day.rain, day.sunshine)) == plain.map(day => (day.rain, day.sunshine))
  expect bounded != plain
}

test "a script that breaks a record appears, and the days that it pulls stop at the record" {
  scripted = each(Day(july(15), 0.0, 35.0, 45.0), Day(july(15), 9.0, -30.0, -20.0))
  sites = beside_plain_farm(with_records([farm; 12], :july, -1.0, 24.0))
  for run in july_runs(sites, [(0, scripted)], 20) {
    expect run[0].filter(day => day.low < -1.0 or day.high > 24.0) == [scripted]
    expect run[0][13].low == -1.0 or run[0][13].high == 24.0
    expect run[1][13].low < -1.0 or run[1][13].high > 24.0
  }
}

test "a fit gives no records" {
  fitted = weather.fit(years_of(bounded_farm, 30, 1))
  expect fitted.months.all(month => month.record_low is none and month.record_high is none)
}

test "a comparison takes days beyond the records like any others" {
  days = Month.all.flat_map(month => month.dates_in(2027)).map(date => Day(date, 0.0, -5.0, 30.0))
  expect "{weather.compare(Climate(bounded_farm), days)}"
    == "{weather.compare(Climate([farm; 12]), days)}"
}

// Gives every month records that are these many degrees beyond its averages.
fn with_margins(months: [Figures; 12], below: F64?, above: F64?) -> [Figures; 12] {
  var bounded = months
  for edit month in bounded {
    month.record_low = below.map(margin => month.low - margin)
    month.record_high = above.map(margin => month.high + margin)
  }

  bounded
}

fn expect_averages(months: [Figures; 12], tolerance: F64) {
  record = years_of(months, 400, 1)
  for index, asked in months {
    days = in_month(record, index)
    expect mean(days.map(day => day.low)).is_near(asked.low, tolerance)
    expect mean(days.map(day => day.high)).is_near(asked.high, tolerance)
  }
}

// The tolerance is the one for this climate without records.
test "each month keeps its averages, however near its records are" {
  (below, above) = (each(none, some(0.5), some(3.0)), each(some(0.1), some(2.0)))
  expect_averages(with_margins(seasonal, below, above), 0.27)
}

// With no persistence, chance moves these averages by only about 0.02 degrees.
test "averages are kept whatever takes days to a record" {
  steady = Figures { ..farm, drift: 0.0, persistence: 0.0, wet_warming: 0.0 }
  var months = [steady; 12]
  months[1] = each(
    Figures { ..steady, drift: 2.0 },
    Figures { ..steady, drift: 2.0, low: 11.0, high: 11.0 },
    Figures { ..steady, wet_warming: -5.0 },
    Figures { ..steady, wet_range_ratio: 0.1 },
    Figures { ..steady, low: 32.0, high: 47.0 },
  )

  (below, above) = each((some(1.0), some(1.0)), (some(0.5), none), (none, some(0.5)))
  expect_averages(with_margins(months, below, above), 0.08)
}

test "averages are kept in a month that still has the drift of the one before" {
  var months = [Figures { ..farm, drift: 6.0 }; 12]
  months[0] = Figures { ..farm, drift: 0.0, persistence: 0.9, record_high: 16.0 }
  expect mean(in_month(years_of(months, 1000, 1), 0).map(day => day.high)).is_near(15.0, 0.15)
}

test "a record that's right at its average is reached every day" {
  for day in years_of(with_margins(seasonal, 0.0, none), 20, 1) {
    expect day.low == seasonal[day.date.month - 1].low
  }

  for day in years_of(with_margins(seasonal, none, 0.0), 20, 1) {
    expect day.high == seasonal[day.date.month - 1].high
  }
}

test "records that no day comes near change nothing but rounding" {
  plain = years_of(seasonal, 20, 1)
  for i, day in years_of(with_margins(seasonal, 50.0, 50.0), 20, 1) {
    expect day.low.is_near(plain[i].low, 1e-9) and day.high.is_near(plain[i].high, 1e-9)
  }
}
