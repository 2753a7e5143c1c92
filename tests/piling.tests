// Several scripts together take no day further from the usual than the most unusual of them is.
import random
import weather { Date, Day, Figures, Generator, Site }
import ./helpers/climates { site_at, steppe }
import ./helpers/draws { Degrees, Percent }
import ./helpers/measures { mean, mean_sunshine, sunshine_of }
import ./helpers/runs { july, july_days }

// One site, with four more to its east, west, north and south.
fn ring(middle: Figures, outer: Figures, radius: F64) -> List<Site> {
  [site_at(middle)] + [(radius, 0.0), (-radius, 0.0), (0.0, radius), (0.0, -radius)].map(
    ((east, north)) => site_at(outer, east, north)
  )
}

// The same script at a ring's four outer sites, from 11 to 24 July.
fn wave(low: F64, high: F64, sunshine: F64? = none) -> List<(Int, Day)> {
  List.filled_by(4 * 14, i => (1 + i % 4, Day(july(11 + i / 4), 0.0, low, high, sunshine)))
}

fn persistent_ring() -> List<Site> {
  ring(Figures { ..steppe, persistence: 0.8 }, Figures { ..steppe, persistence: 0.6 }, 400.0)
}

fn mean_high(days: [Day]) -> F64 { mean(days.map(day => day.high)) }

test "a heat wave at four sites doesn't pile up at a more persistent one between them" {
  expect 32.0 <= mean_high(july_days(persistent_ring(), wave(25.0, 35.0), 0, 24)) <= 36.0
}

test "nor does a cold spell" {
  days = july_days(persistent_ring(), wave(5.0, 15.0), 0, 24)
  expect 4.0 <= mean(days.map(day => day.low)) <= 8.0
}

test "nor does a dull spell" {
  set_time_limit(120s)
  outer = Figures { ..steppe, sunshine: 4.5 }
  sites = ring(Figures { ..outer, sunshine_persistence: 0.7 }, outer, 100.0)
  expect 2.2 <= mean_sunshine(july_days(sites, wave(15.0, 25.0, 2.5), 0, 24)) <= 3.2
}

test "a site gets all of a heat wave from four like it" {
  sites = ring(steppe, steppe, 400.0)
  expect 34.0 <= mean_high(july_days(sites, wave(25.0, 35.0), 0, 24)) <= 36.0
}

test "a sudden warming next door isn't added to a site that was warm already" {
  sites = [site_at(steppe), site_at(steppe, 1.0)]
  scripts = [
    (0, Day(july(15), 0.0, 7.0, 17.0)),
    (0, Day(july(16), 0.0, 23.0, 33.0)),
    (1, Day(july(15), 0.0, 23.0, 33.0)),
  ]
  expect 30.0 <= mean_high(july_days(sites, scripts, 1, 16)) <= 34.0
}

type SiteNumber = Int where 0 <= it <= 4
type Offset = Int where 0 <= it <= 6
type Days = Int where 0 <= it <= 14

type Spot { east: Offset, north: Offset, persistence: Percent, sunshine_persistence: Percent }

// A run of scripts, each so many degrees above the usual, and with so many steps more sunshine.
type Wave { site: SiteNumber, wait: Days, more_days: Days, warmth: Degrees, brightness: Degrees }

const kilometres = [0.0, 1.0, -50.0, 100.0, -400.0, 400.0, 1500.0]

// This is a share of the usual sunshine, which rises a little through July.
const sunshine_step = 0.07

// With no drift or variation, a day is its own average.
fn steady_site(spot: Spot) -> Site {
  figures = Figures {
    ..steppe,
    drift: 0.0,
    persistence: F64(spot.persistence) / 100.0,
    sunshine: 4.5,
    sunshine_variation: 0.0,
    sunshine_persistence: F64(spot.sunshine_persistence) / 100.0,
  }

  site_at(figures, kilometres[spot.east], kilometres[spot.north])
}

// Says whether a departure from the usual is within a tenth of some script's, or is less and in
// the same direction.
fn is_within(departure: F64, scripted: [F64]) -> Bool {
  departure.abs() < 1e-6 or scripted.any(other => 1.1 * other / departure >= 1.0)
}

test "whatever is scripted, no day is warmer, colder, brighter or duller than every script" (
  spots: [Spot; 5],
  waves: List<Wave>,
  is_last_minute: Bool,
) {
  var generator = Generator(spots.map(steady_site), july(1), random.new(1))
  var unscripted = copy generator
  usual = unscripted.run(31)[0].map(sunshine_of)

  var scripts = Map<(Int, Date), Day>()
  for run in waves {
    (warmth, extra) = (F64(run.warmth), sunshine_step * F64(run.brightness))
    for i in run.wait..=run.wait + run.more_days {
      date = july(i + 1)
      scripts[(run.site, date)] =
        Day(date, 0.0, 15.0 + warmth, 25.0 + warmth, usual[i] * (1.0 + extra))
    }
  }

  warmths = waves.map(run => F64(run.warmth))
  extras = waves.map(run => sunshine_step * F64(run.brightness))
  for sunshine in usual {
    for (site, date), day in scripts {
      added_on = if is_last_minute { date } else { july(1) }
      if generator.date == added_on { generator.script(site, day) }
    }

    for day in generator.next() {
      expect is_within(day.middle() - 20.0, warmths)
      expect is_within(sunshine_of(day) / sunshine - 1.0, extras)
    }
  }
}

test "a hotter script that's far off, long past or well ahead doesn't let a heat wave pile up" {
  (site, day) = each((5, july(24)), (0, july(1)), (0, Date { year: 2027, month: 8, day: 6 }))
  sites = persistent_ring() + [site_at(steppe, 2000.0)]
  scripts = wave(25.0, 35.0) + [(site, Day(day, 0.0, 45.0, 55.0))]
  expect 32.0 <= mean_high(july_days(sites, scripts, 0, 24, 100)) <= 36.0
}
