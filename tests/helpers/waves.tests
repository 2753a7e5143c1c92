// Runs of scripts at several sites, for the tests that warmth and sunshine don't pile up.
import random
import weather { Date, Day, Figures, Generator, Site }
import ./climates { site_at, steppe }
import ./draws { Degrees, Percent }
import ./measures { sunshine_of }
import ./runs { july }

// One site, with four more to its east, west, north and south.
pub fn ring(middle: Figures, outer: Figures, radius: F64) -> List<Site> {
  [site_at(middle)] + [(radius, 0.0), (-radius, 0.0), (0.0, radius), (0.0, -radius)].map(
    ((east, north)) => site_at(outer, east, north)
  )
}

// The same script at a ring's four outer sites, from 11 to 24 July.
pub fn wave(low: F64, high: F64, sunshine: F64? = none) -> List<(Int, Day)> {
  List.filled_by(4 * 14, i => (1 + i % 4, Day(july(11 + i / 4), 0.0, low, high, sunshine)))
}

type SiteNumber = Int where 0 <= it <= 4
type Offset = Int where 0 <= it <= 6
type Days = Int where 0 <= it <= 14

pub data Spot { east: Offset, north: Offset, persistence: Percent, sunshine_persistence: Percent }

// A run of scripts, each so many degrees above the usual, and with so many steps more sunshine.
pub data Wave {
  site: SiteNumber,
  wait: Days,
  more_days: Days,
  warmth: Degrees,
  brightness: Degrees,
}

const kilometres = [0.0, 1.0, -50.0, 100.0, -400.0, 400.0, 1500.0]

// This is a share of the usual sunshine, which rises a little through July.
pub const sunshine_step = 0.07

// With no drift or variation, a day is its own average.
fn steady_site(spot: Spot) -> Site {
  figures = Figures {
    ..steppe,
    drift: 0.0,
    persistence: F64(spot.persistence) / 100.0,
    sunshine: 4.5,
    sunshine_variation: 0.0,
    sunshine_persistence: F64(spot.sunshine_persistence) / 100.0,
  }

  site_at(figures, kilometres[spot.east], kilometres[spot.north])
}

// Scripts the waves, and returns how every day of July at every site departs from the usual: its
// warmth in degrees, and its extra sunshine as a share.
pub fn departures_under(spots: [Spot; 5], waves: [Wave], is_last_minute: Bool) -> List<(F64, F64)> {
  var generator = Generator(spots.map(steady_site), july(1), random.new(1))
  var unscripted = copy generator
  usual = unscripted.run(31)[0].map(sunshine_of)

  var scripts = Map<(Int, Date), Day>()
  for run in waves {
    (warmth, extra) = (F64(run.warmth), sunshine_step * F64(run.brightness))
    for i in run.wait..=run.wait + run.more_days {
      date = july(i + 1)
      scripts[(run.site, date)] =
        Day(date, 0.0, 15.0 + warmth, 25.0 + warmth, usual[i] * (1.0 + extra))
    }
  }

  var departures = List<(F64, F64)>()
  for sunshine in usual {
    for (site, date), day in scripts {
      added_on = if is_last_minute { date } else { july(1) }
      if generator.date == added_on { generator.script(site, day) }
    }

    for day in generator.next() {
      departures.push((day.middle() - 20.0, sunshine_of(day) / sunshine - 1.0))
    }
  }

  departures
}

// Says whether a departure from the usual is within a tenth of some script's, or is less and in
// the same direction.
pub fn is_within_scripts(departure: F64, scripted: [F64]) -> Bool {
  departure.abs() < 1e-6 or scripted.any(other => 1.1 * other / departure >= 1.0)
}
