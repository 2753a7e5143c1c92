// Makes the weather for a group of sites, one day after another.

import random
import ./calendar { Date }
import ./climate { Climate }
import ./day { Day }
import ./station { Scores, Station }

pub data Site { climate: Climate }

// A copy of a Generator goes on to make the same weather as the original, so it can serve as a
// forecast.
pub type Generator {
  // The date of the next day that will be made.
  pub readonly date: Date,
  stations: List<Station>,
  rng: random.Rng,
}

// The generator keeps its own `rng`, so the caller's other draws don't disturb the weather.
pub fn Generator.new(sites: [Site], start: Date, take rng: random.Rng) -> Generator {
  claim result.date == start and result.site_count() == sites.size

  var own_rng = rng
  scores = draw_scores(sites.size, edit own_rng)
  stations = List.filled_by(sites.size, i => Station(sites[i].climate, start, scores[i]))
  Generator { date: start, stations, rng: own_rng }
}

pub fn Generator.site_count(self) -> Size { @stations.size }

fn draw_scores(count: Size, edit rng: random.Rng) -> List<Scores> {
  List.filled_by(count, _ => {
    Scores { dryness: rng.normal(), warmth: rng.normal(), stretch: rng.normal() }
  })
}

// Returns the next day's weather at each site, in the order that the sites were given.
pub fn Generator.next(edit self) -> List<Day> {
  claim result.size == @site_count() and @site_count() == (old self).site_count()
  claim every today in result { today.date == old @date }
  claim @date == (old @date).next()

  scores = draw_scores(@stations.size, edit @rng)
  var days = List<Day>()
  for site in 0..@stations.size {
    anomaly = @stations[site].drift(@date, scores[site])
    today = @stations[site].weather(@date, anomaly)
    @stations[site].remember(today, anomaly)
    days.push(today)
  }

  @date = @date.next()
  days
}

// Returns a record of the next `days` days for each site.
pub fn Generator.run(edit self, days: Size) -> List<List<Day>> {
  var records = List.filled(@stations.size, List<Day>())
  for _ in 0..days {
    for site, today in @next() { records[site].push(today) }
  }

  records
}
