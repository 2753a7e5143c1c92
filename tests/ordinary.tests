// How rain that's ordinary where it's scripted reaches another climate.
import weather { Day, Figures }
import ./samples { july, july_days, mean, replayed, site_at, temperate }

const farm = temperate
const monsoon = Figures { ..farm, rain: 800.0, wet_days: 25.0 }
const desert = Figures { rain: 2.0, wet_days: 0.5, low: 32.0, high: 47.0 }
const rainless = Figures { ..farm, rain: 0.0, wet_days: 0.0 }

// Returns a month's mean rain, 2 km from a site that's scripted with a century of its own weather.
fn monthly_rain(own: Figures, neighbor: Figures) -> F64 {
  replayed([site_at(own), site_at(neighbor, 2.0)]).sum(day => day.rain) / 1200.0
}

test "a monsoon's own weather leaves a farm with its average, and a farm's does a monsoon" {
  expect 38.0 <= monthly_rain(monsoon, farm) <= 62.0
  expect 720.0 <= monthly_rain(farm, monsoon) <= 880.0
}

// Returns the mean rain 2 km from a script.
fn rain_next_door(own: Figures, rain: F64, neighbor: Figures) -> F64 {
  sites = [site_at(own), site_at(neighbor, 2.0)]
  days = july_days(sites, [(0, Day(july(16), rain, own.low, own.high))], 1, 16)
  mean(days.map(day => day.rain))
}

test "a downpour that's ordinary in a monsoon is no flood at a farm" {
  expect 10.0 <= rain_next_door(monsoon, 150.0, farm) <= 25.0
}

test "freak rain crosses in millimetres, and so does any rain to a month with no wet days" {
  expect 70.0 <= rain_next_door(desert, 80.0, farm) <= 90.0
  expect 70.0 <= rain_next_door(farm, 80.0, farm) <= 90.0
  expect 4.5 <= rain_next_door(farm, 5.0, rainless) <= 5.5
}
