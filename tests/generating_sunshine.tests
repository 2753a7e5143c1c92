// Sunshine with no scripts.
import random
import weather { Climate, Date, Day, Figures, Generator, Place, Reach, Site }
import ./helpers/climates { arctic, farm, london, london_sunshine, rainless_farm, with_sunshine }
import ./helpers/measures {
  ceiling_at, correlation, correlation_with_eve, deviation, in_month, london_share, mean,
  mean_sunshine, sunshine_of, without_sunshine,
}
import ./helpers/runs { new_year, years_in, years_of }

test "a thousand years of London have the sunshine that was asked for" {
  set_time_limit(120s)
  record = years_in(london(), 1000, 1)
  for i, figure in london_sunshine {
    days = in_month(record, i)
    expect mean_sunshine(days).is_near(figure, 0.02 * figure)
    (wet, dry) = (days.filter(day => day.is_wet), days.filter(day => not day.is_wet))
    expect 0.55 <= mean_sunshine(wet) / mean_sunshine(dry) <= 0.65
  }

  shares = record.map(london_share)
  expect shares.all(share => 0.0 < share <= 1.0)
  expect 0.15 <= deviation(shares) <= 0.25
  expect 0.25 <= correlation_with_eve(shares) <= 0.45

  march = in_month(record, 2)
  (first, last) = (march.filter(day => day.date.day <= 7), march.filter(day => day.date.day >= 25))
  expect mean_sunshine(last) >= 1.3 * mean_sunshine(first)

  expect record.map(without_sunshine) == years_of([farm; 12], 1000, 1)
}

test "London's solstices stay under their ceilings" (seed: Int) {
  (month, most) = each((6, 9.857), (12, 1.554))
  climate = london(Figures { ..farm, sunshine_variation: each(0.17, 0.4) })
  var generator =
    Generator([Site { climate }], Date { year: 2027, month, day: 19 }, random.new(seed))
  expect 0.0 <= sunshine_of(generator.run(3)[0][2]) <= most
}

test "a December that's almost at its ceiling still has its average" {
  set_time_limit(120s)
  var sunshine = london_sunshine
  sunshine[11] = 1.6
  december = in_month(years_in(Climate(with_sunshine(sunshine), 51.5), 1000, 2), 11)
  expect mean_sunshine(december).is_near(1.6, 0.02 * 1.6)
  expect december.all(day => london_share(day) <= 1.0)
}

test "polar night has exactly zero, and the months at its edges have their averages" {
  set_time_limit(120s)
  record = years_in(arctic(), 1000, 3)
  for day in record.filter(day => day.date.year == 2027) {
    date = (day.date.month, day.date.day)
    expect (day.sunshine == 0.0) == (date <= (2, 18) or date >= (10, 22))
  }

  expect mean_sunshine(in_month(record, 1)).is_near(0.02, 0.05 * 0.02)
  expect mean_sunshine(in_month(record, 9)).is_near(0.1, 0.05 * 0.1)
  expect record.all(day => sunshine_of(day) <= ceiling_at(78.0, day.date) + 1e-12)
}

// London's winters are duller than its summers, which alone would make any two records alike.
fn beyond_season(record: [Day]) -> List<F64> {
  usual = List.filled_by(12, i => mean(in_month(record, i).map(london_share)))
  record.map(day => london_share(day) - usual[day.date.month - 1])
}

test "dull days come in runs even where it never rains" {
  persistence = each(0.0, 0.4, 0.8)
  figures = Figures { ..rainless_farm, sunshine_persistence: persistence }
  shares = beyond_season(years_in(london(figures), 40, 4))
  expect correlation_with_eve(shares).is_near(persistence, 0.03)
}

test "among dry days, brighter ones have a wider range" {
  dry = years_in(london(), 40, 5).filter(day => not day.is_wet)
  expect 0.45 < correlation(dry.map(london_share), dry.map(day => day.range())) < 0.65
}

test "sites share cloud as far as they share rain" {
  // Wet days are as bright as dry ones here, so that sharing rain explains nothing.
  climate = london(Figures { ..farm, wet_sunshine_ratio: 1.0 })
  reach = each(150.0, 10.0)
  distances = [0.0, 0.0, 10.0, 150.0, 9000.0]
  sites = distances.map(east => Site { climate, place: Place { east } })
  var generator = Generator(sites, new_year, random.new(6), Reach { rain: reach })
  shares = generator.run(10_000).map(record => beyond_season(record))
  expect shares[0] == shares[1]
  for site, distance in distances {
    expect correlation(shares[0], shares[site]).is_near((-distance / reach).exp(), 0.04)
  }
}

test "a site with no sunshine has none, even beside one that has" {
  sites = [Site { climate: Climate([farm; 12]) }, Site { climate: london() }]
  var generator = Generator(sites, new_year, random.new(7))
  records = generator.run(400)
  expect records[0].all(day => day.sunshine is none)
    and records[1].all(day => day.sunshine is not none)
  expect records[0] == records[1].map(without_sunshine)
}

test "the first day's sunshine is as varied as any" {
  sites = [Site { climate: london(Figures { ..farm, sunshine_persistence: 0.95 }) }]
  shares = List.filled_by(400, seed => {
    var generator = Generator(sites, new_year, random.new(seed))
    london_share(generator.next()[0])
  })

  expect deviation(shares).is_near(0.2, 0.025)
}

test "a copy of a generator makes the same sunshine" {
  var generator = Generator([Site { climate: london() }], new_year, random.new(8))
  _ = generator.run(10)
  var forecast = copy generator
  expect forecast.run(30) == generator.run(30)
}
