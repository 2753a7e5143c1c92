// Several scripts together take no day further from the usual than the most unusual of them is.
import weather { Date, Day, Figures, Site }
import ./helpers/climates { site_at, steppe }
import ./helpers/measures { mean }
import ./helpers/runs { july, july_days }
import ./helpers/waves { Spot, Wave, departures_under, is_within_scripts, ring, wave }

fn persistent_ring() -> List<Site> {
  ring(Figures { ..steppe, persistence: 0.8 }, Figures { ..steppe, persistence: 0.6 }, 400.0)
}

fn mean_high(days: [Day]) -> F64 { mean(days.map(day => day.high)) }

test "a heat wave at four sites doesn't pile up at a more persistent one between them" {
  expect 32.0 <= mean_high(july_days(persistent_ring(), wave(25.0, 35.0), 0, 24)) <= 36.0
}

test "nor does a cold spell" {
  days = july_days(persistent_ring(), wave(5.0, 15.0), 0, 24)
  expect 4.0 <= mean(days.map(day => day.low)) <= 8.0
}

test "a site gets all of a heat wave from four like it" {
  sites = ring(steppe, steppe, 400.0)
  expect 34.0 <= mean_high(july_days(sites, wave(25.0, 35.0), 0, 24)) <= 36.0
}

test "a sudden warming next door isn't added to a site that was warm already" {
  sites = [site_at(steppe), site_at(steppe, 1.0)]
  scripts = [
    (0, Day(july(15), 0.0, 7.0, 17.0)),
    (0, Day(july(16), 0.0, 23.0, 33.0)),
    (1, Day(july(15), 0.0, 23.0, 33.0)),
  ]
  expect 30.0 <= mean_high(july_days(sites, scripts, 1, 16)) <= 34.0
}

test "whatever is scripted, no day is warmer or colder than every script" (
  spots: [Spot; 5],
  waves: List<Wave>,
  is_last_minute: Bool,
) {
  warmths = waves.map(run => F64(run.warmth))
  for (warmth, _) in departures_under(spots, waves, is_last_minute) {
    expect is_within_scripts(warmth, warmths)
  }
}

test "a hotter script that's far off, long past or well ahead doesn't let a heat wave pile up" {
  (site, day) = each((5, july(24)), (0, july(1)), (0, Date { year: 2027, month: 8, day: 6 }))
  sites = persistent_ring() + [site_at(steppe, 2000.0)]
  scripts = wave(25.0, 35.0) + [(site, Day(day, 0.0, 45.0, 55.0))]
  expect 32.0 <= mean_high(july_days(sites, scripts, 0, 24, 100)) <= 36.0
}
