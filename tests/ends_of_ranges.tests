// Tries the ends of every range together, where a division by zero or an overflow would be.
import weather { Climate, Date, Place, Site }
import ./helpers/draws {
  ExtremeScript, Level, Levels, extreme_year, scripts_for, sunlit, with_extreme_records,
}
import ./helpers/measures { ceiling_at, without_sunshine }
import ./helpers/runs { with_scripts }

const start = Date { year: 2028, month: 1, day: 1 }

test "any sunshine that's accepted stays under its ceiling, and changes no rain or temperature" (
  levels: [Levels; 4],
  places: [Level; 3],
  drawn: List<ExtremeScript>,
  seed: Int,
) {
  months = extreme_year(levels)
  sites = List.filled_by(3, i => Site {
    climate: sunlit(months, places[i], levels),
    place: Place { east: F64(i * i) },
  })

  scripts = scripts_for(sites, drawn)
  var lit = with_scripts(sites, scripts, start, seed)
  var plain = with_scripts(
    sites.map(site => Site { ..site, climate: Climate(months) }),
    scripts.map(((site, day)) => (site, without_sunshine(day))),
    start,
    seed,
  )

  (records, expected) = (lit.run(121), plain.run(121))
  for (site, scripted) in scripts {
    if scripted.sunshine is not none { expect records[site].has(scripted) }
  }

  for site, record in records {
    expect record.map(day => (day.rain, day.low, day.high))
      == expected[site].map(day => (day.rain, day.low, day.high))

    for day in record {
      if sites[site].climate.latitude is some(latitude) {
        most = ceiling_at(latitude, day.date)
        expect day.sunshine is some(sunshine) and 0.0 <= sunshine <= most * (1.0 + 1e-9)
      } else {
        expect day.sunshine is none
      }
    }
  }
}

test "any figures and scripts that are accepted give sound days" (
  levels: [Levels; 4],
  drawn: List<ExtremeScript>,
  seed: Int,
) {
  // The two sites have the same months, one month apart.
  sites = [
    Site { climate: Climate(extreme_year(levels)) },
    Site { climate: Climate(extreme_year(levels, first: 1)), place: Place { north: 1.0 } },
  ]
  var generator = with_scripts(sites, scripts_for(sites, drawn), start, seed)
  for site, record in generator.run(121) {
    for day in record {
      expect day.low.is_finite() and day.high.is_finite() and day.low <= day.high
      expect day.rain.is_finite() and day.is_wet == (day.rain > 0.0)
      if day.date.month != 2 and sites[site].climate.months[day.date.month - 1].wet_days == 0.0 {
        expect day.rain == 0.0
      }
    }

    expect not "{weather.compare(sites[site].climate, record)}".contains("NaN")
  }
}

test "any records hold, and change only the unscripted temperatures of their own month and site" (
  levels: [Levels; 4],
  records: [(Level, Level); 4],
  place: Level,
  drawn: List<ExtremeScript>,
  seed: Int,
) {
  months = extreme_year(levels)
  var limited = months
  for i, (low, high) in records { limited[i] = with_extreme_records(months[i], low, high) }

  neighbor = Site { climate: sunlit(months, place, levels), place: Place { north: 1.0 } }
  scripts = scripts_for([neighbor, neighbor], drawn)
  runs = [limited, months].map(own => {
    sites = [Site { climate: sunlit(own, place, levels) }, neighbor]
    var generator = with_scripts(sites, scripts, start, seed)
    generator.run(152)
  })

  expect runs[0][1] == runs[1][1]
  for i, day in runs[0][0] {
    (plain, month) = (runs[1][0][i], limited[day.date.month - 1])
    is_scripted = scripts.any(((site, scripted)) => site == 0 and scripted.date == day.date)
    if is_scripted or (month.record_low is none and month.record_high is none) {
      expect day == plain
    } else {
      expect (day.rain, day.sunshine) == (plain.rain, plain.sunshine)
      expect (month.record_low else day.low)
        <= day.low
        <= day.high
        <= (month.record_high else day.high)
    }
  }
}
