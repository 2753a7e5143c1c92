// How much of a scripted day's rain reaches the sites around it.
import random
import weather { Day, Figures, Generator, Site }
import ./helpers/climates { mild, rainless_summer, site_at, sites_along, summer }
import ./helpers/draws { Level }
import ./helpers/measures { mean }
import ./helpers/runs { july, july_runs, new_year, years_of }

fn rainfall(day: Int, rain: F64) -> Day { Day(july(day), rain, 14.0, 20.0) }

// Returns each site's mean rain on 16 July.
fn mean_rain(sites: [Site], scripts: [(Int, Day)]) -> List<F64> {
  all = july_runs(sites, scripts, 200)
  List.filled_by(sites.size, site => mean(all.map(records => records[site][15].rain)))
}

test "a site 2 km off gets nearly all of a storm, however unlike the month it is" {
  figures = each(
    summer,
    mild,
    rainless_summer,
    Figures { ..summer, rain: 0.1, wet_days: 0.1 },
    Figures { ..summer, rain_variation: 0.0 },
  )
  rain = each(10.0, 80.0, 1000.0)
  got = mean_rain(sites_along([0.0, 2.0], figures), [(0, rainfall(16, rain))])
  expect 0.9 * rain < got[1] < 1.02 * rain
}

test "a storm thins out with distance" {
  sites = sites_along([0.0, 20.0, 60.0, 150.0, 600.0], each(summer, rainless_summer))
  got = mean_rain(sites, [(0, rainfall(16, 80.0))])
  expect 55.0 < got[1] < 70.0 and 28.0 < got[2] < 42.0 and 7.0 < got[3] < 15.0 and got[4] < 1.0
}

test "a storm leaves a rainless month dry on other days, and far away" {
  for records in july_runs(
    sites_along([0.0, 2.0, 1500.0], rainless_summer),
    [(0, rainfall(16, 80.0))],
    200,
  ) {
    expect records[1].all(day => day.date == july(16) or not day.is_wet)
    expect records[2].all(day => not day.is_wet)
  }
}

test "a storm crosses into another climate at about its own size" {
  sites = [
    site_at(each(mild, summer, rainless_summer)),
    site_at(each(mild, summer, rainless_summer), 2.0),
  ]
  expect 72.0 < mean_rain(sites, [(0, rainfall(16, 80.0))])[1] < 82.0
}

test "a shower in a rainless month isn't a downpour in the wetter climate next door" {
  sites = [site_at(rainless_summer), site_at(mild, 2.0)]
  expect 1.0 < mean_rain(sites, [(0, rainfall(16, 2.0))])[1] < 3.0
}

test "a storm's second day is felt where rain never follows rain" {
  sites = sites_along([0.0, 2.0], Figures { ..summer, wet_spell: 1.0 })
  expect 27.0 < mean_rain(sites, [(0, rainfall(15, 30.0)), (0, rainfall(16, 30.0))])[1] < 31.0
}

test "a storm that's scripted on both sides of a site doesn't count double" {
  sites = sites_along([0.0, 2.0, 4.0], each(summer, rainless_summer))
  expect 76.0 < mean_rain(sites, [(0, rainfall(16, 80.0)), (2, rainfall(16, 80.0))])[1] < 82.0
}

test "a scripted dry day shelters the site next to it from a storm" {
  sites = sites_along([0.0, 1.0, 30.0, 31.0], each(summer, rainless_summer))
  got = mean_rain(sites, [(0, rainfall(16, 80.0)), (2, rainfall(16, 0.0))])
  expect got[1] > 65.0 and got[3] < 1.0
}

test "a trace of scripted rain doesn't make a wet day next door" {
  sites = sites_along([0.0, 2.0], rainless_summer)
  expect mean_rain(sites, [(0, rainfall(16, 0.05))])[1] == 0.0
}

const arid_summer = Figures { ..summer, rain: 0.5, wet_days: 1.0 }

test "a shower in a desert isn't a flood in the wetter climate next door" {
  sites = [site_at(arid_summer), site_at(mild, 2.0)]
  expect 5.0 < mean_rain(sites, [(0, rainfall(16, 6.0))])[1] < 7.0
}

test "scripting a site's own kind of weather leaves its neighbor's averages as they were" {
  lasting = Figures { ..mild, wet_spell: 6.0 }
  (own, other) = each((mild, summer), (summer, mild), (lasting, lasting))
  sites = [site_at(own), site_at(other, 20.0)]
  var generator = Generator(sites, new_year, random.new(2))
  record = years_of([own; 12], 100, 1)
  for day in record { generator.script(0, day) }

  days = generator.run(record.size)[1]
  expect (days.sum(day => day.rain) / 1200.0).is_near(other.rain, 0.1 * other.rain)
  expect (F64(days.count(day => day.is_wet)) / 1200.0).is_near(other.wet_days, 0.4)
}

type WetDays = Int where 0 <= it <= 28

const wet_day_means = [0.5, 3.0, 6.0, 20.0]

fn rainy(wet_days: WetDays, heaviness: Level, variation: Level) -> Figures {
  Figures {
    ..summer,
    rain: F64(wet_days) * wet_day_means[heaviness],
    wet_days: F64(wet_days),
    rain_variation: [0.3, 0.6, 1.2, 2.0][variation],
  }
}

test "whatever the two climates, a freak rain reaches the site next door at about its own size" (
  months: [(WetDays, Level, Level); 2],
  size: Level,
) {
  sites = List.filled_by(2, i => {
    (wet_days, heaviness, variation) = months[i]
    site_at(rainy(wet_days, heaviness, variation), 0.1 * F64(i))
  })

  rain = [35.0, 40.0, 60.0, 100.0][size] * wet_day_means[months[0].1]
  got = july_runs(sites, [(0, rainfall(16, rain))], 9).map(records => records[1][15].rain)
  median = got.sorted_by(amount => amount)[4]
  expect median.is_near(rain, 0.1 * rain + 1.0)
}

test "rain that's nearly a freak is only a little heavier at a site of heavier days" {
  sites = [site_at(rainy(20, 0, 3)), site_at(rainy(1, 3, 1), 0.1)]
  expect 15.5 < mean_rain(sites, [(0, rainfall(16, 15.0))])[1] < 18.0
}
