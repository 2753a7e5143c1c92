// How a script's range from low to high reaches other days and sites.
import weather { Day, Figures, Site }
import /model/temperature { Temperature }
import ./helpers/climates { changing_site, farm, site_at }
import ./helpers/draws { Grade }
import ./helpers/measures { deviation, mean }
import ./helpers/runs { july, july_days, replayed, runs_from }

const coast = Figures { rain: 0.0, wet_days: 0.0, low: 15.0, high: 19.0 }
const inland = Figures { ..coast, low: 12.0, high: 30.0 }

test "a wide day on the coast widens a neighbor's by as many degrees" {
  (neighbor, scripted, expected) = each(
    (inland, (15.0, 27.0), (12.0, 38.0)),
    (inland, (7.0, 19.0), (4.0, 30.0)),
    (coast, (15.0, 27.0), (15.0, 27.0)),
  )
  sites = [site_at(coast), site_at(neighbor, 10.0)]
  days = july_days(sites, [(0, Day(july(16), 0.0, scripted.0, scripted.1))], 1, 16)
  expect mean(days.map(day => day.low)).is_near(expected.0, 1.5)
  expect mean(days.map(day => day.high)).is_near(expected.1, 1.5)
}

test "a wide day inland widens the coast's in proportion" {
  sites = [site_at(inland), site_at(coast, 10.0)]
  days = july_days(sites, [(0, Day(july(16), 0.0, 12.0, 38.0))], 1, 16)
  expect mean(days.map(day => day.low)).is_near(18.1, 0.2)
  expect mean(days.map(day => day.high)).is_near(23.7, 0.2)
}

const ranges = [4.0, 18.0, 0.0, 0.5, 60.0]

fn with_range(range: Grade, ratio: Grade) -> Figures {
  Figures {
    ..farm,
    low: 0.0,
    high: ranges[range],
    wet_range_ratio: [0.7, 1.0, 0.1, 2.0, 10.0][ratio],
  }
}

// Returns how many degrees wider a day of July or August is than a usual one that's as wet or dry.
fn widening(site: Site, day: Day) -> F64 {
  month = Temperature(site.climate, day.date.month - 1, 10.0 / 31.0)
  day.range() - month.usual_range(day.date, day.is_wet)
}

test "whatever their ranges, no day or site is widened or narrowed by more than the script is" (
  levels: [(Grade, Grade, Grade); 2],
  distance: Grade,
  range: Grade,
  is_wet: Bool,
) {
  set_time_limit(120s)
  sites = List.filled_by(2, i => {
    (early, late, ratio) = levels[i]
    east = F64(i) * [0.0, 2.0, 10.0, 50.0, 300.0][distance]
    changing_site(with_range(early, ratio), with_range(late, ratio), east)
  })

  scripted = Day(july(31), if is_wet { 5.0 } else { 0.0 }, 0.0, ranges[range])
  own = widening(sites[0], scripted)
  runs = runs_from(july(29), sites, [(0, scripted)], 64, 5)
  for i, site in sites {
    for day in 0..5 {
      widenings = runs.map(records => widening(site, records[i][day]))

      // The mean of 64 runs is allowed four standard errors.
      margin = deviation(widenings) / 2.0 + 1e-6
      expect min(own, 0.0) - margin <= mean(widenings) <= max(own, 0.0) + margin
    }
  }
}

test "scripting a site's own weather leaves a neighbor with its average range" {
  (own, other) = each((coast, inland), (inland, coast))
  days = replayed([site_at(own), site_at(other, each(2.0, 100.0))], 3652)
  expect (mean(days.map(day => day.range())) / (other.high - other.low)).is_near(1.0, 0.02)
}
