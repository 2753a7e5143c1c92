// How scripted rain, and a scripted dry day, reach other days and sites.
import random
import weather { Day, Figures, Generator, Site }
import /model/rain { Rain }
import ./helpers/climates {
  desert, farm, mild, monsoon, rainless_farm, rainless_summer, site_at, sites_along, summer,
}
import ./helpers/draws { Level }
import ./helpers/measures { mean }
import ./helpers/runs { july, july_days, july_runs, new_year, on, replayed, years_of }

// ---- The days around a script ----

const storm = Day(july(20), 40.0, 6.0, 12.0)

fn wet_share(days: [Day]) -> F64 { F64(days.count(day => day.is_wet)) / F64(days.size) }

test "a scripted storm tends to be part of a wet spell, and a dry day of a dry one" {
  stormy = july_runs([site_at(mild)], [(0, storm)], 400)
  fair = july_runs([site_at(mild)], [(0, Day(storm.date, 0.0, 20.0, 30.0))], 400)
  for day in [19, 21] {
    expect wet_share(on(stormy, 0, day)).is_near(0.49, 0.08)
    expect wet_share(on(fair, 0, day)).is_near(0.24, 0.07)
  }
}

test "a dry day 200 km off doesn't take away the wet spell that leads to a storm" {
  scripts = [(0, Day(july(16), 20.0, 14.0, 20.0)), (1, Day(july(15), 0.0, 14.0, 25.0))]
  eves = july_days(sites_along([0.0, 200.0], summer), scripts, 0, 15)

  // Rain comes before 37% of wet days, and 16% of all days.
  expect eves.count(day => day.is_wet) is 280..=400
}

// ---- Neighbors with the same climate ----

test "a storm or a dry day reaches the neighbors, but not distant sites" {
  sites = sites_along([5.0, 0.0, 9000.0], mild)
  stormy = july_runs(sites, [(1, storm)], 400)
  expect wet_share(on(stormy, 0, 20)) > 0.99
  expect 25.0 < mean(on(stormy, 0, 20).map(day => day.rain)) < 50.0
  expect wet_share(on(stormy, 2, 20)).is_near(0.32, 0.08)
  expect wet_share(july_days(sites, [(1, Day(storm.date, 0.0, 20.0, 30.0))], 0, 20, 400)) < 0.1
}

fn rainfall(day: Int, rain: F64) -> Day { Day(july(day), rain, 14.0, 20.0) }

// Returns each site's mean rain on 16 July.
fn mean_rain(sites: [Site], scripts: [(Int, Day)]) -> List<F64> {
  all = july_runs(sites, scripts, 200)
  List.filled_by(sites.size, site => mean(all.map(records => records[site][15].rain)))
}

test "a site 2 km off gets nearly all of a storm, however unlike the month it is" {
  figures = each(
    summer,
    mild,
    rainless_summer,
    Figures { ..summer, rain: 0.1, wet_days: 0.1 },
    Figures { ..summer, rain_variation: 0.0 },
  )
  rain = each(10.0, 80.0, 1000.0)
  got = mean_rain(sites_along([0.0, 2.0], figures), [(0, rainfall(16, rain))])
  expect 0.9 * rain < got[1] < 1.02 * rain
}

test "a storm thins out with distance" {
  sites = sites_along([0.0, 20.0, 60.0, 150.0, 600.0], each(summer, rainless_summer))
  got = mean_rain(sites, [(0, rainfall(16, 80.0))])
  expect 55.0 < got[1] < 70.0 and 28.0 < got[2] < 42.0 and 7.0 < got[3] < 15.0 and got[4] < 1.0
}

test "a storm leaves a rainless month dry on other days, and far away" {
  for records in july_runs(
    sites_along([0.0, 2.0, 1500.0], rainless_summer),
    [(0, rainfall(16, 80.0))],
    200,
  ) {
    expect records[1].all(day => day.date == july(16) or not day.is_wet)
    expect records[2].all(day => not day.is_wet)
  }
}

test "a storm's second day is felt where rain never follows rain" {
  sites = sites_along([0.0, 2.0], Figures { ..summer, wet_spell: 1.0 })
  expect 27.0 < mean_rain(sites, [(0, rainfall(15, 30.0)), (0, rainfall(16, 30.0))])[1] < 31.0
}

test "a storm that's scripted on both sides of a site doesn't count double" {
  sites = sites_along([0.0, 2.0, 4.0], each(summer, rainless_summer))
  expect 76.0 < mean_rain(sites, [(0, rainfall(16, 80.0)), (2, rainfall(16, 80.0))])[1] < 82.0
}

test "a scripted dry day shelters the site next to it from a storm" {
  sites = sites_along([0.0, 1.0, 30.0, 31.0], each(summer, rainless_summer))
  got = mean_rain(sites, [(0, rainfall(16, 80.0)), (2, rainfall(16, 0.0))])
  expect got[1] > 65.0 and got[3] < 1.0
}

test "a trace of scripted rain doesn't make a wet day next door" {
  sites = sites_along([0.0, 2.0], rainless_summer)
  expect mean_rain(sites, [(0, rainfall(16, 0.05))])[1] == 0.0
}

// ---- Freak rain in another climate ----

// Returns the mean rain 2 km from a script.
fn rain_next_door(own: Figures, rain: F64, neighbor: Figures) -> F64 {
  sites = [site_at(own), site_at(neighbor, 2.0)]
  days = july_days(sites, [(0, Day(july(16), rain, own.low, own.high))], 1, 16)
  mean(days.map(day => day.rain))
}

test "freak rain crosses in millimetres, and so does any rain to a month with no wet days" {
  expect 70.0 <= rain_next_door(desert, 80.0, farm) <= 90.0
  expect 70.0 <= rain_next_door(farm, 80.0, farm) <= 90.0
  expect 4.5 <= rain_next_door(farm, 5.0, rainless_farm) <= 5.5
}

test "a monsoon's rain becomes a freak between 300 and 350 mm" {
  expect 35.0 <= rain_next_door(monsoon, 300.0, farm) <= 42.0
  expect 295.0 <= rain_next_door(monsoon, 350.0, farm) <= 320.0
}

test "a storm that's a freak where it's scripted crosses into another climate at about its own size" {
  sites = [
    site_at(each(mild, summer, rainless_summer)),
    site_at(each(mild, summer, rainless_summer), 2.0),
  ]
  expect 72.0 < mean_rain(sites, [(0, rainfall(16, 80.0))])[1] < 82.0
}

test "a shower in a rainless month isn't a downpour in the wetter climate next door" {
  sites = [site_at(rainless_summer), site_at(mild, 2.0)]
  expect 1.0 < mean_rain(sites, [(0, rainfall(16, 2.0))])[1] < 3.0
}

const arid_summer = Figures { ..summer, rain: 0.5, wet_days: 1.0 }

test "a shower in a desert isn't a flood in the wetter climate next door" {
  sites = [site_at(arid_summer), site_at(mild, 2.0)]
  expect 5.0 < mean_rain(sites, [(0, rainfall(16, 6.0))])[1] < 7.0
}

type WetDays = Int where 0 <= it <= 28

const wet_day_means = [0.5, 3.0, 6.0, 20.0]

fn summer_with(wet_days: WetDays, heaviness: Level, variation: Level) -> Figures {
  Figures {
    ..summer,
    rain: F64(wet_days) * wet_day_means[heaviness],
    wet_days: F64(wet_days),
    rain_variation: [0.3, 0.6, 1.2, 2.0][variation],
  }
}

test "whatever the two climates, a freak rain reaches the site next door at about its own size" (
  months: [(WetDays, Level, Level); 2],
  size: Level,
) {
  sites = List.filled_by(2, i => {
    (wet_days, heaviness, variation) = months[i]
    site_at(summer_with(wet_days, heaviness, variation), 0.1 * F64(i))
  })

  rain = [35.0, 40.0, 60.0, 100.0][size] * wet_day_means[months[0].1]
  got = july_runs(sites, [(0, rainfall(16, rain))], 9).map(records => records[1][15].rain)
  median = got.sorted_by(amount => amount)[4]
  expect median.is_near(rain, 0.1 * rain + 1.0)
}

test "rain that's nearly a freak is only a little heavier at a site of heavier days" {
  sites = [site_at(summer_with(20, 0, 3)), site_at(summer_with(1, 3, 1), 0.1)]
  expect 15.5 < mean_rain(sites, [(0, rainfall(16, 15.0))])[1] < 18.0
}

// ---- Ordinary rain in another climate ----

test "scripting a site's own kind of weather leaves its neighbor's averages as they were" {
  lasting = Figures { ..mild, wet_spell: 6.0 }
  (own, other) = each((mild, summer), (summer, mild), (lasting, lasting))
  sites = [site_at(own), site_at(other, 20.0)]
  var generator = Generator(sites, new_year, random.new(2))
  record = years_of([own; 12], 100, 1)
  for day in record { generator.script(0, day) }

  days = generator.run(record.size)[1]
  expect (days.sum(day => day.rain) / 1200.0).is_near(other.rain, 0.1 * other.rain)
  expect (F64(days.count(day => day.is_wet)) / 1200.0).is_near(other.wet_days, 0.4)
}

// Returns a month's mean rain, 2 km from a site that's scripted with a century of its own weather.
fn monthly_rain(own: Figures, neighbor: Figures) -> F64 {
  replayed([site_at(own), site_at(neighbor, 2.0)]).sum(day => day.rain) / 1200.0
}

test "a monsoon's own weather leaves a farm with its average, and a farm's does a monsoon" {
  expect 38.0 <= monthly_rain(monsoon, farm) <= 62.0
  expect 720.0 <= monthly_rain(farm, monsoon) <= 880.0
}

test "a downpour that's ordinary in a monsoon is no flood at a farm" {
  expect 10.0 <= rain_next_door(monsoon, 150.0, farm) <= 25.0
}

type SomeWetDays = Int where 1 <= it <= 28
type Rainy { wet_days: SomeWetDays, heaviness: Level, variation: Level }
type PerThousand = Int where 1 <= it <= 999

fn Rainy.figures(self) -> Figures {
  Figures {
    ..farm,
    rain: F64(@wet_days) * [0.5, 3.0, 6.0, 32.0][@heaviness],
    wet_days: F64(@wet_days),
    rain_variation: [1.2, 0.01, 0.3, 5.0][@variation],
  }
}

fn Rainy.model(self) -> Rain { Rain(site_at(@figures()).climate.months[6], :july) }

fn chance_after_dry(rain: Rain) -> F64 { rain.chance(rain.wet_share, false) }

// Returns the rain that this share of July's days reach after a dry one, with no scripts.
fn Rainy.reached_by(self, share: F64) -> F64 {
  rain = @model()
  rain.amount(chance_after_dry(rain), share) else 0.0
}

test "whatever the two climates, ordinary rain gives the site next door a day that's as rare" (
  own: Rainy,
  neighbor: Rainy,
  commonness: PerThousand,
  has_distant_freak: Bool,
) {
  // It's from the lightest wet day up to one day in 1,000.
  share = 0.001 * (chance_after_dry(own.model()) / 0.001).pow(F64(commonness) / 1000.0)
  sites = [site_at(own.figures()), site_at(neighbor.figures(), 0.01), site_at(desert, -600.0)]
  eve = Day(july(1), 0.0, 7.0, 15.0)
  scripts = [
    (0, eve),
    (1, eve),
    (0, Day(july(2), own.reached_by(share), 7.0, 15.0)),
    (2, Day(july(2), if has_distant_freak { 80.0 } else { 0.0 }, 32.0, 47.0)),
  ]
  for day in july_days(sites, scripts, 1, 2, 3) {
    expect neighbor.reached_by(1.05 * share) <= day.rain <= neighbor.reached_by(0.95 * share)
  }
}

// With no variation, no wet day is rarer than another.
test "where wet days are all alike, one gives the site next door a middling wet day" (
  wet_days: SomeWetDays,
  total: PerThousand,
) {
  own = Figures { ..farm, rain: F64(total), wet_days: F64(wet_days), rain_variation: 0.0 }
  scripts = [(0, Day(july(1), own.rain / own.wet_days, 7.0, 15.0))]
  neighbor = Figures { ..farm, rain: 5.0 * own.wet_days, wet_days: own.wet_days }
  expect 1.0 < july_days([site_at(own), site_at(neighbor)], scripts, 1, 1, 1)[0].rain < 10.0
}
