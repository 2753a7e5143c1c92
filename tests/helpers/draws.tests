// Types for generated inputs, and the figures at the ends of each range that they stand for.
import weather { Climate, Date, Day, Figures, Month, Place, Site }
import /model/daylight { ceiling, mean_ceiling }

// A Level picks one of four values, and a Grade one of five.
pub type Level = Int where 0 <= it <= 3
pub type Grade = Int where 0 <= it <= 4

pub type DayNumber = Int where 1 <= it <= 28
pub type Percent = Int where 0 <= it <= 99
pub type Degrees = Int where -10 <= it <= 10

fn temperatures(a: Level, b: Level) -> (F64, F64) {
  degrees = [10.0, 10.000_000_000_000_002, -273.15, 1e6]
  (min(degrees[a], degrees[b]), max(degrees[a], degrees[b]))
}

// A Level for each of a month's figures.
pub type Levels = [Level; 10]

pub fn extreme_figures(levels: Levels) -> Figures {
  wet_days = [0.0, 1e-300, 14.0, 29.0][levels[0]]
  (low, high) = temperatures(levels[1], levels[2])
  Figures {
    rain: wet_days * [2e-6, 0.1, 5.0, 30_000.0][levels[3]],
    wet_days,
    low,
    high,
    wet_spell: if wet_days == 0.0 or levels[4] == 0 {
      none
    } else {
      max([1.0, 3.0, 1e6][levels[4] - 1], if wet_days == 29.0 { 29.0 } else { 1.0 })
    },
    rain_variation: [0.0, 1e-9, 1.0, 5.0][levels[5]],
    drift: [0.0, 1e-300, 3.0, 1e6][levels[6]],
    persistence: [0.0, 1e-300, 0.5, 0.99][levels[7]],
    wet_warming: [0.0, 1.0, -1e6, 1e6][levels[8]],
    wet_range_ratio: [1.0, 0.5, 0.1, 10.0][levels[9]],
  }
}

// A year that goes round four such months. January has the one at `first`.
pub fn extreme_year(levels: [Levels; 4], first: Int = 0) -> [Figures; 12] {
  var months = [extreme_figures(levels[0]); 12]
  for i in 0..12 { months[i] = extreme_figures(levels[(i + first) % 4]) }
  months
}

// It's at the origin, barely apart from that, near it or as far off as can be.
pub fn extreme_place(distance: Level) -> Place {
  Place { east: [0.0, 1e-9, 50.0, 1e308][distance] }
}

// Each record is absent, right at the average, a degree beyond it, or at the end of its range.
pub fn with_extreme_records(plain: Figures, low: Level, high: Level) -> Figures {
  lows = [none, some(plain.low), some(max(plain.low - 1.0, -273.15)), some(-273.15)]
  highs = [none, some(plain.high), some(min(plain.high + 1.0, 1e6)), some(1e6)]
  Figures { ..plain, record_low: lows[low], record_high: highs[high] }
}

// Adds sunshine at one of three latitudes, or leaves the climate with none.
pub fn sunlit(months: [Figures; 12], place: Level, levels: [Levels; 4]) -> Climate {
  if place == 0 { return Climate(months) }
  latitude = [51.5, 72.0, -90.0][place - 1]
  var lit = months
  for i, month in Month.all {
    chosen = levels[(i + place) % 4]
    lit[i].sunshine = [0.5, 0.0, 1e-300, 1.0][chosen[9]] * mean_ceiling(latitude, month)
    lit[i].wet_sunshine_ratio = [0.6, 0.1, 0.99, 1.0][chosen[8]]
    lit[i].sunshine_variation = [0.17, 0.0, 1e-150, 0.4][chosen[7]]
    lit[i].sunshine_persistence = [0.4, 0.0, 1e-300, 0.99][chosen[6]]
  }

  Climate(lit, latitude)
}

// Returns sunshine that can be scripted in this climate.
fn sunshine_for(climate: Climate, date: Date, level: Level) -> F64? {
  if level == 0 { return none }
  [0.0, 0.3, 1.0][level - 1] * ceiling(try climate.latitude, date)
}

// A script for a day of February 2028.
pub data ExtremeScript {
  site: Level,
  day: DayNumber,
  rain: Level,
  degrees: (Level, Level),
  sunshine: Level,
}

// Returns scripts that these sites accept. Of two for the same site and date, the first is kept.
pub fn scripts_for(sites: [Site], drawn: [ExtremeScript]) -> List<(Int, Day)> {
  var scripts = List<(Int, Day)>()
  for script in drawn {
    (site, date) = (script.site % sites.size, Date { year: 2028, month: 2, day: script.day })
    if scripts.any(((other, day)) => other == site and day.date == date) { continue }

    (low, high) = temperatures(script.degrees.0, script.degrees.1)
    sunshine = sunshine_for(sites[site].climate, date, script.sunshine)
    scripts.push((site, Day(date, [0.0, 5e-324, 5.0, 1e6][script.rain], low, high, sunshine)))
  }

  scripts
}
