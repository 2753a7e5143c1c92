// Several scripts together take no day further from the usual than the most unusual of them is.
import weather { Day, Figures, Site }
import ./samples { july, july_days, mean, mean_sunshine, site_at }

// With no rain, the usual middle temperature is exactly 20.
const rainless = Figures { rain: 0.0, wet_days: 0.0, low: 15.0, high: 25.0 }

// One site, with four more to its east, west, north and south.
fn ring(middle: Figures, outer: Figures, radius: F64) -> List<Site> {
  [site_at(middle)] + [(radius, 0.0), (-radius, 0.0), (0.0, radius), (0.0, -radius)].map(
    ((east, north)) => site_at(outer, east, north)
  )
}

// The same script at a ring's four outer sites, from 11 to 24 July.
fn wave(low: F64, high: F64, sunshine: F64? = none) -> List<(Int, Day)> {
  List.filled_by(4 * 14, i => (1 + i % 4, Day(july(11 + i / 4), 0.0, low, high, sunshine)))
}

fn persistent_ring() -> List<Site> {
  ring(Figures { ..rainless, persistence: 0.8 }, Figures { ..rainless, persistence: 0.6 }, 400.0)
}

fn mean_high(days: [Day]) -> F64 { mean(days.map(day => day.high)) }

test "a heat wave at four sites doesn't pile up at a more persistent one between them" {
  expect 32.0 <= mean_high(july_days(persistent_ring(), wave(25.0, 35.0), 0, 24)) <= 36.0
}

test "nor does a cold spell" {
  days = july_days(persistent_ring(), wave(5.0, 15.0), 0, 24)
  expect 4.0 <= mean(days.map(day => day.low)) <= 8.0
}

test "nor does a dull spell" {
  set_time_limit(120s)
  sunny = Figures { ..rainless, sunshine: 4.5 }
  sites = ring(Figures { ..sunny, sunshine_persistence: 0.7 }, sunny, 100.0)
  expect 2.2 <= mean_sunshine(july_days(sites, wave(15.0, 25.0, 2.5), 0, 24)) <= 3.2
}

test "a site gets all of a heat wave from four like it" {
  sites = ring(rainless, rainless, 400.0)
  expect 34.0 <= mean_high(july_days(sites, wave(25.0, 35.0), 0, 24)) <= 36.0
}

test "a sudden warming next door isn't added to a site that was warm already" {
  sites = [site_at(rainless), site_at(rainless, 1.0)]
  scripts = [
    (0, Day(july(15), 0.0, 7.0, 17.0)),
    (0, Day(july(16), 0.0, 23.0, 33.0)),
    (1, Day(july(15), 0.0, 23.0, 33.0)),
  ]
  expect 30.0 <= mean_high(july_days(sites, scripts, 1, 16)) <= 34.0
}
