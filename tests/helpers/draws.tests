// Types for generated inputs, and the figures at the ends of each range that they stand for.
import weather { Climate, Date, Figures, Month }
import /model/daylight { ceiling, mean_ceiling }

// A Level picks one of four values, and a Grade one of five.
pub type Level = Int where 0 <= it <= 3
pub type Grade = Int where 0 <= it <= 4

pub type DayNumber = Int where 1 <= it <= 28
pub type Percent = Int where 0 <= it <= 99
pub type Degrees = Int where -10 <= it <= 10

pub fn temperatures(a: Level, b: Level) -> (F64, F64) {
  degrees = [10.0, 10.000_000_000_000_002, -273.15, 1e6]
  (min(degrees[a], degrees[b]), max(degrees[a], degrees[b]))
}

// A Level for each of a month's figures.
pub type Levels = [Level; 10]

pub fn extreme_figures(levels: Levels) -> Figures {
  wet_days = [0.0, 1e-300, 14.0, 29.0][levels[0]]
  (low, high) = temperatures(levels[1], levels[2])
  Figures {
    rain: wet_days * [2e-6, 0.1, 5.0, 30_000.0][levels[3]],
    wet_days,
    low,
    high,
    wet_spell: if wet_days == 0.0 or levels[4] == 0 {
      none
    } else {
      max([1.0, 3.0, 1e6][levels[4] - 1], if wet_days == 29.0 { 29.0 } else { 1.0 })
    },
    rain_variation: [0.0, 1e-9, 1.0, 5.0][levels[5]],
    drift: [0.0, 1e-300, 3.0, 1e6][levels[6]],
    persistence: [0.0, 1e-300, 0.5, 0.99][levels[7]],
    wet_warming: [0.0, 1.0, -1e6, 1e6][levels[8]],
    wet_range_ratio: [1.0, 0.5, 0.1, 10.0][levels[9]],
  }
}

// Each record is absent, right at the average, a degree beyond it, or at the end of its range.
pub fn with_extreme_records(plain: Figures, low: Level, high: Level) -> Figures {
  lows = [none, some(plain.low), some(max(plain.low - 1.0, -273.15)), some(-273.15)]
  highs = [none, some(plain.high), some(min(plain.high + 1.0, 1e6)), some(1e6)]
  Figures { ..plain, record_low: lows[low], record_high: highs[high] }
}

// Adds sunshine at one of three latitudes, or leaves the climate with none.
pub fn sunlit(months: [Figures; 12], place: Level, levels: [Levels; 4]) -> Climate {
  if place == 0 { return Climate(months) }
  latitude = [51.5, 72.0, -90.0][place - 1]
  var lit = months
  for i, month in Month.all {
    chosen = levels[(i + place) % 4]
    lit[i].sunshine = [0.5, 0.0, 1e-300, 1.0][chosen[9]] * mean_ceiling(latitude, month)
    lit[i].wet_sunshine_ratio = [0.6, 0.1, 0.99, 1.0][chosen[8]]
    lit[i].sunshine_variation = [0.17, 0.0, 1e-150, 0.4][chosen[7]]
    lit[i].sunshine_persistence = [0.4, 0.0, 1e-300, 0.99][chosen[6]]
  }

  Climate(lit, latitude)
}

// Returns sunshine that can be scripted in this climate.
pub fn sunshine_for(climate: Climate, date: Date, level: Level) -> F64? {
  if level == 0 { return none }
  [0.0, 0.3, 1.0][level - 1] * ceiling(try climate.latitude, date)
}
