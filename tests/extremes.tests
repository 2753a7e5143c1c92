// Tries the ends of every range together, where a division by zero or an overflow would be.
import random
import weather { Climate, Date, Day, Figures, Generator, Place, Site }

pub type Level = Int where 0 <= it <= 3
pub type Levels = [Level; 10]
pub type DayNumber = Int where 1 <= it <= 28

pub fn temperatures(a: Level, b: Level) -> (F64, F64) {
  degrees = [10.0, 10.000_000_000_000_002, -273.15, 1e6]
  (min(degrees[a], degrees[b]), max(degrees[a], degrees[b]))
}

pub fn figures(levels: Levels) -> Figures {
  wet_days = [0.0, 1e-300, 14.0, 29.0][levels[0]]
  (low, high) = temperatures(levels[1], levels[2])
  Figures {
    rain: wet_days * [2e-6, 0.1, 5.0, 30_000.0][levels[3]],
    wet_days,
    low,
    high,
    wet_spell: if wet_days == 0.0 or levels[4] == 0 {
      none
    } else {
      max([1.0, 3.0, 1e6][levels[4] - 1], if wet_days == 29.0 { 29.0 } else { 1.0 })
    },
    rain_variation: [0.0, 1e-9, 1.0, 5.0][levels[5]],
    drift: [0.0, 1e-300, 3.0, 1e6][levels[6]],
    persistence: [0.0, 1e-300, 0.5, 0.99][levels[7]],
    wet_warming: [0.0, 1.0, -1e6, 1e6][levels[8]],
    wet_range_ratio: [1.0, 0.5, 0.1, 10.0][levels[9]],
  }
}

test "any figures and scripts that are accepted give sound days" (
  levels: [Levels; 4],
  scripts: List<(Bool, DayNumber, Level, Level, Level)>,
  seed: Int,
) {
  // The two sites have the same months, one month apart.
  var months = [figures(levels[0]); 12], shifted = [figures(levels[0]); 12]
  for i in 0..12 {
    months[i] = figures(levels[i % 4])
    shifted[i] = figures(levels[(i + 1) % 4])
  }

  sites = [
    Site { climate: Climate(months) },
    Site { climate: Climate(shifted), place: Place { north: 1.0 } },
  ]
  var generator = Generator(sites, Date { year: 2028, month: 1, day: 1 }, random.new(seed))
  for (is_first, day, rain, a, b) in scripts {
    (site, date) = (if is_first { 0 } else { 1 }, Date { year: 2028, month: 2, day })
    (low, high) = temperatures(a, b)
    if generator.scripted(site, date) is none {
      generator.script(site, Day(date, [0.0, 5e-324, 5.0, 1e6][rain], low, high))
    }
  }

  for site, record in generator.run(121) {
    for day in record {
      expect day.low.is_finite() and day.high.is_finite() and day.low <= day.high
      expect day.rain.is_finite() and day.is_wet == (day.rain > 0.0)
      if day.date.month != 2 and sites[site].climate.months[day.date.month - 1].wet_days == 0.0 {
        expect day.rain == 0.0
      }
    }

    expect not "{weather.compare(sites[site].climate, record)}".contains("NaN")
  }
}
