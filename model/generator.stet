// Makes the weather for a group of sites, one day after another.

import random
import ./calendar { Date }
import ./climate { Climate }
import ./day { Day }
import ./neighbors { Field, Place, Reach }
import ./station { Scores, Station }

// Sites at the same place share all of their randomness.
pub data Site { climate: Climate, place: Place = Place {} }

pub type InvalidLayout = place_not_finite(Int) | reach_out_of_range

InvalidLayout is Shown {
  fn text(self) -> Text {
    match self {
      :place_not_finite(site) => "the place of site {site} isn't finite"
      :reach_out_of_range => "a reach must be finite and more than 0 km"
    }
  }
}

type Fields { rain: Field, temperature: Field }

fn Fields.draw(self, edit rng: random.Rng) -> List<Scores> {
  dryness = @rain.draw(edit rng)
  warmth = @temperature.draw(edit rng)

  // The range from low to high depends on cloud, which is as local as rain.
  stretch = @rain.draw(edit rng)
  List.filled_by(dryness.size, i => {
    Scores { dryness: dryness[i], warmth: warmth[i], stretch: stretch[i] }
  })
}

// A copy of a Generator goes on to make the same weather as the original, so it can serve as a
// forecast.
pub type Generator {
  // The date of the next day that will be made.
  pub readonly date: Date,
  stations: List<Station>,
  fields: Fields,
  rng: random.Rng,
}

// The generator keeps its own `rng`, so the caller's other draws don't disturb the weather.
pub fn Generator.new(
  sites: [Site],
  start: Date,
  take rng: random.Rng,
  reach: Reach = Reach {},
) -> Generator fails InvalidLayout {
  claim if succeeds { result.date == start and result.site_count() == sites.size }

  places = sites.map(site => site.place)
  for site, place in places {
    if not (place.east.is_finite() and place.north.is_finite()) { fail :place_not_finite(site) }
  }

  for distance in [reach.rain, reach.temperature] {
    if not (distance.is_finite() and distance > 0.0) { fail :reach_out_of_range }
  }

  fields = Fields { rain: Field(places, reach.rain), temperature: Field(places, reach.temperature) }
  var own_rng = rng
  scores = fields.draw(edit own_rng)
  stations = List.filled_by(sites.size, i => Station(sites[i].climate, start, scores[i]))
  Generator { date: start, stations, fields, rng: own_rng }
}

pub fn Generator.site_count(self) -> Size { @stations.size }

// Returns the next day's weather at each site, in the order that the sites were given.
pub fn Generator.next(edit self) -> List<Day> {
  claim result.size == @site_count() and @site_count() == (old self).site_count()
  claim every today in result { today.date == old @date }
  claim @date == (old @date).next()

  scores = @fields.draw(edit @rng)
  var days = List<Day>()
  for site in 0..@stations.size {
    anomaly = @stations[site].drift(@date, scores[site])
    today = @stations[site].weather(@date, anomaly)
    @stations[site].remember(today, anomaly)
    days.push(today)
  }

  @date = @date.next()
  days
}

// Returns a record of the next `days` days for each site.
pub fn Generator.run(edit self, days: Size) -> List<List<Day>> {
  var records = List.filled(@stations.size, List<Day>())
  for _ in 0..days {
    for site, today in @next() { records[site].push(today) }
  }

  records
}
