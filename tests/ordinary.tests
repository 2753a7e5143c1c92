// How rain that's ordinary where it's scripted reaches another climate.
import weather { Day, Figures }
import /model/rain { Rain }
import ./helpers/climates { desert, farm, monsoon, rainless_farm, site_at }
import ./helpers/draws { Level }
import ./helpers/measures { mean }
import ./helpers/runs { july, july_days, replayed }

// Returns a month's mean rain, 2 km from a site that's scripted with a century of its own weather.
fn monthly_rain(own: Figures, neighbor: Figures) -> F64 {
  replayed([site_at(own), site_at(neighbor, 2.0)]).sum(day => day.rain) / 1200.0
}

test "a monsoon's own weather leaves a farm with its average, and a farm's does a monsoon" {
  expect 38.0 <= monthly_rain(monsoon, farm) <= 62.0
  expect 720.0 <= monthly_rain(farm, monsoon) <= 880.0
}

// Returns the mean rain 2 km from a script.
fn rain_next_door(own: Figures, rain: F64, neighbor: Figures) -> F64 {
  sites = [site_at(own), site_at(neighbor, 2.0)]
  days = july_days(sites, [(0, Day(july(16), rain, own.low, own.high))], 1, 16)
  mean(days.map(day => day.rain))
}

test "a downpour that's ordinary in a monsoon is no flood at a farm" {
  expect 10.0 <= rain_next_door(monsoon, 150.0, farm) <= 25.0
}

test "a monsoon's rain becomes a freak between 300 and 350 mm" {
  expect 35.0 <= rain_next_door(monsoon, 300.0, farm) <= 42.0
  expect 295.0 <= rain_next_door(monsoon, 350.0, farm) <= 320.0
}

test "freak rain crosses in millimetres, and so does any rain to a month with no wet days" {
  expect 70.0 <= rain_next_door(desert, 80.0, farm) <= 90.0
  expect 70.0 <= rain_next_door(farm, 80.0, farm) <= 90.0
  expect 4.5 <= rain_next_door(farm, 5.0, rainless_farm) <= 5.5
}

type WetDays = Int where 1 <= it <= 28
type Rainy { wet_days: WetDays, heaviness: Level, variation: Level }
type PerThousand = Int where 1 <= it <= 999

fn Rainy.figures(self) -> Figures {
  Figures {
    ..farm,
    rain: F64(@wet_days) * [0.5, 3.0, 6.0, 32.0][@heaviness],
    wet_days: F64(@wet_days),
    rain_variation: [1.2, 0.01, 0.3, 5.0][@variation],
  }
}

fn Rainy.model(self) -> Rain { Rain(site_at(@figures()).climate.months[6], :july) }

fn chance_after_dry(rain: Rain) -> F64 { rain.chance(rain.wet_share, false) }

// Returns the rain that this share of July's days reach after a dry one, with no scripts.
fn Rainy.reached_by(self, share: F64) -> F64 {
  rain = @model()
  rain.amount(chance_after_dry(rain), share) else 0.0
}

test "whatever the two climates, ordinary rain gives the site next door a day that's as rare" (
  own: Rainy,
  neighbor: Rainy,
  commonness: PerThousand,
  has_distant_freak: Bool,
) {
  // It's from the lightest wet day up to one day in 1,000.
  share = 0.001 * (chance_after_dry(own.model()) / 0.001).pow(F64(commonness) / 1000.0)
  sites = [site_at(own.figures()), site_at(neighbor.figures(), 0.01), site_at(desert, -600.0)]
  eve = Day(july(1), 0.0, 7.0, 15.0)
  scripts = [
    (0, eve),
    (1, eve),
    (0, Day(july(2), own.reached_by(share), 7.0, 15.0)),
    (2, Day(july(2), if has_distant_freak { 80.0 } else { 0.0 }, 32.0, 47.0)),
  ]
  for day in july_days(sites, scripts, 1, 2, 3) {
    expect neighbor.reached_by(1.05 * share) <= day.rain <= neighbor.reached_by(0.95 * share)
  }
}

// With no variation, no wet day is rarer than another.
test "where wet days are all alike, one gives the site next door a middling wet day" (
  wet_days: WetDays,
  total: PerThousand,
) {
  own = Figures { ..farm, rain: F64(total), wet_days: F64(wet_days), rain_variation: 0.0 }
  scripts = [(0, Day(july(1), own.rain / own.wet_days, 7.0, 15.0))]
  neighbor = Figures { ..farm, rain: 5.0 * own.wet_days, wet_days: own.wet_days }
  expect 1.0 < july_days([site_at(own), site_at(neighbor)], scripts, 1, 1, 1)[0].rain < 10.0
}
