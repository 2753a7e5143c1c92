import /tests/helpers/draws {
  DayNumber, Level, Levels, extreme_figures, sunlit, sunshine_for, temperatures,
}
import ./climate { Climate }
import ./neighbors { Place }

// From outside, a NaN that's been tamed looks like an ordinary day, so this looks before that.
test "nothing has to be tamed, however extreme the figures and the scripts are" (
  levels: [Levels; 4],
  distances: [Level; 4],
  scripts: List<(Level, DayNumber, Level, Level, Level)>,
  seed: Int,
) {
  sites = List.filled_by(4, site => {
    var months = [extreme_figures(levels[0]); 12]
    for i in 0..12 { months[i] = extreme_figures(levels[(i + site) % 4]) }
    Site {
      climate: Climate(months),
      place: Place { east: [0.0, 1e-9, 50.0, 1e308][distances[site]] },
    }
  })

  var generator = Generator(sites, Date { year: 2028, month: 1, day: 15 }, random.new(seed))
  for (site, day, rain, a, b) in scripts {
    date = Date { year: 2028, month: 2, day }
    (low, high) = temperatures(a, b)
    if generator.scripted(site, date) is none {
      generator.script(site, Day(date, [0.0, 5e-324, 5.0, 1e6][rain], low, high))
    }
  }

  for _ in 0..60 {
    var rng = copy generator.rng
    scores = generator.fields.draw(edit rng)
    leads = generator.leads((_, _) => true)
    for anomaly in station.anomalies(
      generator.stations, generator.date, generator.fields, scores, leads,
    ) {
      // A dryness below -37 would be a draw of zero, and endless rain.
      expect anomaly.dryness.abs() < 37.0
      expect anomaly.warmth.by_chance().abs() < 1e8 and anomaly.stretch.abs() < 10.0
    }

    for storm in generator.storms(scores, leads) {
      expect [storm.all, storm.freak].all(part => part.rain.abs() < 2e6 and part.share.abs() < 2.0)
    }

    _ = generator.next()
    for site in 0..4 {
      effect = generator.leans.effect_at(site) else continue
      expect effect.warmth.abs() < 1e7 and effect.widening.abs() < 1e8
      expect -1.0 <= effect.widening_share <= 2.0 and 0.0 <= effect.range_freedom <= 1.0
    }
  }
}

// A NaN would come out as a day of no sunshine, which looks ordinary too.
test "brightness stays finite, however extreme the figures and the scripts are" (
  levels: [Levels; 4],
  places: [Level; 4],
  distances: [Level; 4],
  scripts: List<(Level, DayNumber, Bool, Level)>,
  seed: Int,
) {
  sites = List.filled_by(4, site => Site {
    climate: sunlit([extreme_figures(levels[site]); 12], places[site], levels),
    place: Place { east: [0.0, 1e-9, 50.0, 1e308][distances[site]] },
  })

  var generator = Generator(sites, Date { year: 2028, month: 1, day: 15 }, random.new(seed))
  for (site, day, is_wet, level) in scripts {
    date = Date { year: 2028, month: 2, day }
    sunshine = sunshine_for(sites[site].climate, date, level)
    if generator.scripted(site, date) is none {
      generator.script(site, Day(date, if is_wet { 5.0 } else { 0.0 }, 1.0, 9.0, sunshine))
    }
  }

  for _ in 0..60 {
    _ = generator.next()
    for site, brightness in generator.skies.brightness {
      expect brightness.value.abs() < 100.0
      if generator.skies.leans.effect_at(site) is some(effect) {
        expect -1.0 <= effect.of_light <= 100.0 and -100.0 <= effect.of_cloud <= 1.0
        expect effect.freak.abs() < 100.0 and 0.0 <= effect.freedom <= 1.0
      }
    }
  }
}
