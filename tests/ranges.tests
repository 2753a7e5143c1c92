// How a script's range from low to high reaches other days and sites.
import weather { Day, Figures }
import ./samples { july, july_days, mean, site_at }

const coast = Figures { rain: 0.0, wet_days: 0.0, low: 15.0, high: 19.0 }
const inland = Figures { ..coast, low: 12.0, high: 30.0 }

test "a wide day on the coast widens a neighbor's by as many degrees" {
  (neighbor, scripted, expected) = each(
    (inland, (15.0, 27.0), (12.0, 38.0)),
    (inland, (7.0, 19.0), (4.0, 30.0)),
    (coast, (15.0, 27.0), (15.0, 27.0)),
  )
  sites = [site_at(coast), site_at(neighbor, 10.0)]
  days = july_days(sites, [(0, Day(july(16), 0.0, scripted.0, scripted.1))], 1, 16)
  expect mean(days.map(day => day.low)).is_near(expected.0, 1.5)
  expect mean(days.map(day => day.high)).is_near(expected.1, 1.5)
}
