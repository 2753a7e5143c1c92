import /tests/helpers/draws {
  ExtremeScript, Level, Levels, extreme_figures, extreme_place, extreme_year, scripts_for, sunlit,
}
import /tests/helpers/runs { with_scripts }
import ./climate { Climate }

const start = Date { year: 2028, month: 1, day: 15 }

// From outside, a NaN that's been tamed looks like an ordinary day, so this looks before that.
test "nothing has to be tamed, however extreme the figures and the scripts are" (
  levels: [Levels; 4],
  distances: [Level; 4],
  drawn: List<ExtremeScript>,
  seed: Int,
) {
  sites = List.filled_by(4, site => Site {
    climate: Climate(extreme_year(levels, first: site)),
    place: extreme_place(distances[site]),
  })

  var generator = with_scripts(sites, scripts_for(sites, drawn), start, seed)
  for _ in 0..60 {
    var rng = copy generator.rng
    scores = generator.fields.draw(edit rng)
    leads = generator.leads((_, _) => true)
    for anomaly in station.anomalies(
      generator.stations, generator.date, generator.fields, scores, leads,
    ) {
      // A dryness below -37 would be a draw of zero, and endless rain.
      expect anomaly.dryness.abs() < 37.0
      expect anomaly.warmth.by_chance().abs() < 1e8 and anomaly.stretch.abs() < 10.0
    }

    for storm in generator.storms(scores, leads) {
      expect [storm.all, storm.freak].all(part => part.rain.abs() < 2e6 and part.share.abs() < 2.0)
    }

    _ = generator.next()
    for site in 0..4 {
      effect = generator.leans.effect_at(site) else continue
      expect effect.warmth.abs() < 1e7 and effect.widening.abs() < 1e8
      expect -1.0 <= effect.widening_share <= 2.0 and 0.0 <= effect.range_freedom <= 1.0
    }
  }
}

// A NaN would come out as a day of no sunshine, which looks ordinary too.
test "brightness stays finite, however extreme the figures and the scripts are" (
  levels: [Levels; 4],
  places: [Level; 4],
  distances: [Level; 4],
  drawn: List<ExtremeScript>,
  seed: Int,
) {
  sites = List.filled_by(4, site => Site {
    climate: sunlit([extreme_figures(levels[site]); 12], places[site], levels),
    place: extreme_place(distances[site]),
  })

  var generator = with_scripts(sites, scripts_for(sites, drawn), start, seed)
  for _ in 0..60 {
    _ = generator.next()
    for site, brightness in generator.skies.brightness {
      expect brightness.value.abs() < 100.0
      if generator.skies.leans.effect_at(site) is some(effect) {
        expect -1.0 <= effect.of_light <= 100.0 and -100.0 <= effect.of_cloud <= 1.0
        expect effect.freak.abs() < 100.0 and 0.0 <= effect.freedom <= 1.0
      }
    }
  }
}
