// Tries the ends of every range together, where a division by zero or an overflow would be.
import random
import weather { Climate, Date, Day, Generator, Place, Site }
import ./helpers/draws {
  DayNumber, Level, Levels, extreme_figures, sunlit, sunshine_for, temperatures,
  with_extreme_records,
}
import ./helpers/measures { ceiling_at }

test "any sunshine that's accepted stays under its ceiling, and changes no rain or temperature" (
  levels: [Levels; 4],
  places: [Level; 3],
  scripts: List<(Bool, DayNumber, Level, Level)>,
  seed: Int,
) {
  var months = [extreme_figures(levels[0]); 12]
  for i in 0..12 { months[i] = extreme_figures(levels[i % 4]) }
  sites = List.filled_by(3, i => Site {
    climate: sunlit(months, places[i], levels),
    place: Place { east: F64(i * i) },
  })

  start = Date { year: 2028, month: 1, day: 1 }
  var lit = Generator(sites, start, random.new(seed))
  var plain =
    Generator(sites.map(site => Site { ..site, climate: Climate(months) }), start, random.new(seed))
  var given = List<(Int, Day)>()
  for (is_first, day, rain, sunshine) in scripts {
    (site, date) = (if is_first { 0 } else { 1 }, Date { year: 2028, month: 2, day })
    if lit.scripted(site, date) is not none { continue }
    amount = [0.0, 5e-324, 5.0, 1e6][rain]
    scripted = Day(date, amount, 1.0, 9.0, sunshine_for(sites[site].climate, date, sunshine))
    lit.script(site, scripted)
    plain.script(site, Day(date, amount, 1.0, 9.0))
    if scripted.sunshine is not none { given.push((site, scripted)) }
  }

  (records, expected) = (lit.run(121), plain.run(121))
  for (site, scripted) in given { expect records[site].has(scripted) }
  for site, record in records {
    expect record.map(day => (day.rain, day.low, day.high))
      == expected[site].map(day => (day.rain, day.low, day.high))

    for day in record {
      if sites[site].climate.latitude is some(latitude) {
        most = ceiling_at(latitude, day.date)
        expect day.sunshine is some(sunshine) and 0.0 <= sunshine <= most * (1.0 + 1e-9)
      } else {
        expect day.sunshine is none
      }
    }
  }
}

test "any figures and scripts that are accepted give sound days" (
  levels: [Levels; 4],
  scripts: List<(Bool, DayNumber, Level, Level, Level)>,
  seed: Int,
) {
  // The two sites have the same months, one month apart.
  var months = [extreme_figures(levels[0]); 12], shifted = [extreme_figures(levels[0]); 12]
  for i in 0..12 {
    months[i] = extreme_figures(levels[i % 4])
    shifted[i] = extreme_figures(levels[(i + 1) % 4])
  }

  sites = [
    Site { climate: Climate(months) },
    Site { climate: Climate(shifted), place: Place { north: 1.0 } },
  ]
  var generator = Generator(sites, Date { year: 2028, month: 1, day: 1 }, random.new(seed))
  for (is_first, day, rain, a, b) in scripts {
    (site, date) = (if is_first { 0 } else { 1 }, Date { year: 2028, month: 2, day })
    (low, high) = temperatures(a, b)
    if generator.scripted(site, date) is none {
      generator.script(site, Day(date, [0.0, 5e-324, 5.0, 1e6][rain], low, high))
    }
  }

  for site, record in generator.run(121) {
    for day in record {
      expect day.low.is_finite() and day.high.is_finite() and day.low <= day.high
      expect day.rain.is_finite() and day.is_wet == (day.rain > 0.0)
      if day.date.month != 2 and sites[site].climate.months[day.date.month - 1].wet_days == 0.0 {
        expect day.rain == 0.0
      }
    }

    expect not "{weather.compare(sites[site].climate, record)}".contains("NaN")
  }
}

test "any records hold, and change only the unscripted temperatures of their own month and site" (
  levels: [Levels; 4],
  records: [(Level, Level); 4],
  place: Level,
  scripts: List<(Bool, DayNumber, Level, Level, Level)>,
  seed: Int,
) {
  var months = [extreme_figures(levels[0]); 12]
  for i in 0..12 { months[i] = extreme_figures(levels[i % 4]) }
  var limited = months
  for i, (low, high) in records { limited[i] = with_extreme_records(months[i], low, high) }

  neighbor = Site { climate: sunlit(months, place, levels), place: Place { north: 1.0 } }
  runs = [limited, months].map(own => {
    sites = [Site { climate: sunlit(own, place, levels) }, neighbor]
    var generator = Generator(sites, Date { year: 2028, month: 1, day: 1 }, random.new(seed))
    for (is_first, day, rain, a, b) in scripts {
      (site, date) = (if is_first { 0 } else { 1 }, Date { year: 2028, month: 2, day })
      (low, high) = temperatures(a, b)
      if generator.scripted(site, date) is none {
        generator.script(site, Day(date, [0.0, 5e-324, 5.0, 1e6][rain], low, high))
      }
    }

    generator.run(152)
  })

  expect runs[0][1] == runs[1][1]
  for i, day in runs[0][0] {
    (plain, month) = (runs[1][0][i], limited[day.date.month - 1])
    is_scripted =
      day.date.month == 2 and scripts.any(script => script.0 and script.1 == day.date.day)
    if is_scripted or (month.record_low is none and month.record_high is none) {
      expect day == plain
    } else {
      expect (day.rain, day.sunshine) == (plain.rain, plain.sunshine)
      expect (month.record_low else day.low)
        <= day.low
        <= day.high
        <= (month.record_high else day.high)
    }
  }
}
