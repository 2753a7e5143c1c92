// Tries the ends of every range together, where a division by zero or an overflow would be.
import random
import weather { Climate, Date, Day, Figures, Generator, Month, Place, Site }
import /model/daylight { ceiling, mean_ceiling }
import ./samples { ceiling_at }

pub type Level = Int where 0 <= it <= 3
pub type Levels = [Level; 10]
pub type DayNumber = Int where 1 <= it <= 28

pub fn temperatures(a: Level, b: Level) -> (F64, F64) {
  degrees = [10.0, 10.000_000_000_000_002, -273.15, 1e6]
  (min(degrees[a], degrees[b]), max(degrees[a], degrees[b]))
}

pub fn figures(levels: Levels) -> Figures {
  wet_days = [0.0, 1e-300, 14.0, 29.0][levels[0]]
  (low, high) = temperatures(levels[1], levels[2])
  Figures {
    rain: wet_days * [2e-6, 0.1, 5.0, 30_000.0][levels[3]],
    wet_days,
    low,
    high,
    wet_spell: if wet_days == 0.0 or levels[4] == 0 {
      none
    } else {
      max([1.0, 3.0, 1e6][levels[4] - 1], if wet_days == 29.0 { 29.0 } else { 1.0 })
    },
    rain_variation: [0.0, 1e-9, 1.0, 5.0][levels[5]],
    drift: [0.0, 1e-300, 3.0, 1e6][levels[6]],
    persistence: [0.0, 1e-300, 0.5, 0.99][levels[7]],
    wet_warming: [0.0, 1.0, -1e6, 1e6][levels[8]],
    wet_range_ratio: [1.0, 0.5, 0.1, 10.0][levels[9]],
  }
}

// Adds sunshine at one of three latitudes, or leaves the climate with none.
pub fn sunlit(months: [Figures; 12], place: Level, levels: [Levels; 4]) -> Climate {
  if place == 0 { return Climate(months) }
  latitude = [51.5, 72.0, -90.0][place - 1]
  var lit = months
  for i, month in Month.all {
    chosen = levels[(i + place) % 4]
    lit[i].sunshine = [0.5, 0.0, 1e-300, 1.0][chosen[9]] * mean_ceiling(latitude, month)
    lit[i].wet_sunshine_ratio = [0.6, 0.1, 0.99, 1.0][chosen[8]]
    lit[i].sunshine_variation = [0.17, 0.0, 1e-150, 0.4][chosen[7]]
    lit[i].sunshine_persistence = [0.4, 0.0, 1e-300, 0.99][chosen[6]]
  }

  Climate(lit, latitude)
}

// Returns sunshine that can be scripted in this climate.
pub fn sunshine_for(climate: Climate, date: Date, level: Level) -> F64? {
  if level == 0 { return none }
  [0.0, 0.3, 1.0][level - 1] * ceiling(try climate.latitude, date)
}

test "any sunshine that's accepted stays under its ceiling, and changes no rain or temperature" (
  levels: [Levels; 4],
  places: [Level; 3],
  scripts: List<(Bool, DayNumber, Level, Level)>,
  seed: Int,
) {
  var months = [figures(levels[0]); 12]
  for i in 0..12 { months[i] = figures(levels[i % 4]) }
  sites = List.filled_by(3, i => Site {
    climate: sunlit(months, places[i], levels),
    place: Place { east: F64(i * i) },
  })

  start = Date { year: 2028, month: 1, day: 1 }
  var lit = Generator(sites, start, random.new(seed))
  var plain =
    Generator(sites.map(site => Site { ..site, climate: Climate(months) }), start, random.new(seed))
  var given = List<(Int, Day)>()
  for (is_first, day, rain, sunshine) in scripts {
    (site, date) = (if is_first { 0 } else { 1 }, Date { year: 2028, month: 2, day })
    if lit.scripted(site, date) is not none { continue }
    amount = [0.0, 5e-324, 5.0, 1e6][rain]
    scripted = Day(date, amount, 1.0, 9.0, sunshine_for(sites[site].climate, date, sunshine))
    lit.script(site, scripted)
    plain.script(site, Day(date, amount, 1.0, 9.0))
    if scripted.sunshine is not none { given.push((site, scripted)) }
  }

  (records, expected) = (lit.run(121), plain.run(121))
  for (site, scripted) in given { expect records[site].has(scripted) }
  for site, record in records {
    expect record.map(day => (day.rain, day.low, day.high))
      == expected[site].map(day => (day.rain, day.low, day.high))

    for day in record {
      if sites[site].climate.latitude is some(latitude) {
        most = ceiling_at(latitude, day.date)
        expect day.sunshine is some(sunshine) and 0.0 <= sunshine <= most * (1.0 + 1e-9)
      } else {
        expect day.sunshine is none
      }
    }
  }
}

test "any figures and scripts that are accepted give sound days" (
  levels: [Levels; 4],
  scripts: List<(Bool, DayNumber, Level, Level, Level)>,
  seed: Int,
) {
  // The two sites have the same months, one month apart.
  var months = [figures(levels[0]); 12], shifted = [figures(levels[0]); 12]
  for i in 0..12 {
    months[i] = figures(levels[i % 4])
    shifted[i] = figures(levels[(i + 1) % 4])
  }

  sites = [
    Site { climate: Climate(months) },
    Site { climate: Climate(shifted), place: Place { north: 1.0 } },
  ]
  var generator = Generator(sites, Date { year: 2028, month: 1, day: 1 }, random.new(seed))
  for (is_first, day, rain, a, b) in scripts {
    (site, date) = (if is_first { 0 } else { 1 }, Date { year: 2028, month: 2, day })
    (low, high) = temperatures(a, b)
    if generator.scripted(site, date) is none {
      generator.script(site, Day(date, [0.0, 5e-324, 5.0, 1e6][rain], low, high))
    }
  }

  for site, record in generator.run(121) {
    for day in record {
      expect day.low.is_finite() and day.high.is_finite() and day.low <= day.high
      expect day.rain.is_finite() and day.is_wet == (day.rain > 0.0)
      if day.date.month != 2 and sites[site].climate.months[day.date.month - 1].wet_days == 0.0 {
        expect day.rain == 0.0
      }
    }

    expect not "{weather.compare(sites[site].climate, record)}".contains("NaN")
  }
}

// Each record is absent, right at the average, a degree beyond it, or at the end of its range.
pub fn bounded(plain: Figures, low: Level, high: Level) -> Figures {
  lows = [none, some(plain.low), some(max(plain.low - 1.0, -273.15)), some(-273.15)]
  highs = [none, some(plain.high), some(min(plain.high + 1.0, 1e6)), some(1e6)]
  Figures { ..plain, record_low: lows[low], record_high: highs[high] }
}

test "any records hold, and change only the unscripted temperatures of their own month and site" (
  levels: [Levels; 4],
  records: [(Level, Level); 4],
  place: Level,
  scripts: List<(Bool, DayNumber, Level, Level, Level)>,
  seed: Int,
) {
  var months = [figures(levels[0]); 12]
  for i in 0..12 { months[i] = figures(levels[i % 4]) }
  var limited = months
  for i, (low, high) in records { limited[i] = bounded(months[i], low, high) }

  neighbor = Site { climate: sunlit(months, place, levels), place: Place { north: 1.0 } }
  runs = [limited, months].map(own => {
    sites = [Site { climate: sunlit(own, place, levels) }, neighbor]
    var generator = Generator(sites, Date { year: 2028, month: 1, day: 1 }, random.new(seed))
    for (is_first, day, rain, a, b) in scripts {
      (site, date) = (if is_first { 0 } else { 1 }, Date { year: 2028, month: 2, day })
      (low, high) = temperatures(a, b)
      if generator.scripted(site, date) is none {
        generator.script(site, Day(date, [0.0, 5e-324, 5.0, 1e6][rain], low, high))
      }
    }

    generator.run(152)
  })

  expect runs[0][1] == runs[1][1]
  for i, day in runs[0][0] {
    (plain, month) = (runs[1][0][i], limited[day.date.month - 1])
    is_scripted =
      day.date.month == 2 and scripts.any(script => script.0 and script.1 == day.date.day)
    if is_scripted or (month.record_low is none and month.record_high is none) {
      expect day == plain
    } else {
      expect (day.rain, day.sunshine) == (plain.rain, plain.sunshine)
      expect (month.record_low else day.low)
        <= day.low
        <= day.high
        <= (month.record_high else day.high)
    }
  }
}
