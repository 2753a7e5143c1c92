// Makes the weather for a group of sites, one day after another. blending/README.md says how its
// scripts reach other days and sites.

import random
import ./blending/lead { Lead, Scripts }
import ./blending/lingering
import ./blending/storm { Storm }
import ./blending/temperature_leans { TemperatureLeans }
import ./bounds { Extremes }
import ./calendar { Date, MonthNumber, last_date, out_of_years }
import ./day { Day }
import ./daylight { ceiling }
import ./fields { Fields, Scores }
import ./neighbors { Reach }
import ./numerics { rounded_down }
import ./site { Site }
import ./skies { Skies, Sky }
import ./station { Station }

pub type InvalidLayout = place_not_finite(Int) | reach_out_of_range

InvalidLayout is Shown {
  fn text(self) -> Text {
    match self {
      :place_not_finite(site) => "the place of site {site} isn't finite"
      :reach_out_of_range => "a reach must be finite and more than 0 km"
    }
  }
}

pub type ScriptFault =
  | no_such_site
  | already_made
  | already_scripted
  | site_without_sunshine
  | sunshine_above_ceiling(F64)  // It holds the ceiling.

pub data InvalidScript { site: Int, date: Date, fault: ScriptFault }

InvalidScript is Shown {
  fn text(self) -> Text {
    reason: Text = match @fault {
      :no_such_site => "there is no such site"
      :already_made => "the generator is past that date"
      :already_scripted => "that day is already scripted"
      :site_without_sunshine => "the site has no sunshine"
      :sunshine_above_ceiling(most) =>
        "the sunshine is above that day's ceiling of {rounded_down(most)} kWh/m²"
    }

    "can't script {@date} at site {@site}: {reason}"
  }
}

// A copy of a Generator goes on to make the same weather as the original, so it can serve as a
// forecast.
pub type Generator {
  // The date of the next day that will be made.
  pub readonly date: Date,
  stations: List<Station>,
  leans: TemperatureLeans,
  skies: Skies,
  fields: Fields,
  rng: random.Rng,
  scripts: Scripts,
}
  claim @fields.rain.site_count() == @stations.size and @skies.sites.size == @stations.size
  claim @leans.site_count() == @stations.size
  claim every key, scripted in @scripts { scripted.date == key.1 }
  claim every key, scripted in @scripts {
    scripted.sunshine is none or scripted.is_lit_for(@skies.latitude(key.0))
  }

// The generator keeps its own `rng`, so the caller's other draws don't disturb the weather.
pub fn Generator.new(
  sites: [Site],
  start: Date,
  take rng: random.Rng,
  reach: Reach = Reach {},
) -> Generator fails InvalidLayout {
  claim never panics
  claim succeeds == (reach.is_valid() and every site in sites { site.place.is_valid() })
  claim if fails :place_not_finite(site) {
    0 <= site < sites.size and not sites[site].place.is_valid()
  }

  claim if fails :reach_out_of_range { not reach.is_valid() }
  claim if succeeds { result.date == start and result.site_count() == sites.size }
  claim if succeeds {
    every site: Int, date: Date { result.scripted(site, date) is none }
  }

  claim if succeeds {
    every i, site in sites { identical(result.skies.latitude(i), site.climate.latitude) }
  }

  claim if succeeds {
    every i, site in sites {
      every month in 1..=12 {
        identical(result.extremes(i, month).low, site.climate.months[month - 1].record_low)
          and identical(result.extremes(i, month).high, site.climate.months[month - 1].record_high)
      }
    }
  }

  places = sites.map(site => site.place)
  for site, place in places {
    if not (place.east.is_finite() and place.north.is_finite()) { fail :place_not_finite(site) }
  }

  for distance in [reach.rain, reach.temperature] {
    if not (distance.is_finite() and distance > 0.0) { fail :reach_out_of_range }
  }

  fields = Fields(places, reach)
  var own_rng = rng
  scores = fields.draw(edit own_rng)
  stations = List.filled_by(sites.size, i => {
    Station(sites[i].climate, lingering.of_warmth(sites, i, fields.temperature), start, scores[i])
  })

  // The seed comes from a copy, since a draw from `own_rng` would change the rain that follows.
  var spare_rng = copy own_rng
  each_sky = List.filled_by(sites.size, i => Sky.of(sites, i, fields.rain))
  skies = Skies(each_sky, start, spare_rng.next(), fields.rain, scores)
  leans = TemperatureLeans(sites.size)
  Generator { date: start, stations, leans, skies, fields, rng: own_rng, scripts: Map() }
}

pub fn Generator.site_count(self) -> Size { @stations.size }

spec fn Generator.extremes(self, site: Int, month: MonthNumber) -> Extremes {
  if 0 <= site < @stations.size {
    @stations[site].extremes(month)
  } else {
    Extremes { low: none, high: none }
  }
}

spec fn Generator.keeps_extremes_of(self, earlier: Generator) -> Bool {
  every site: Int, month: MonthNumber {
    identical(@extremes(site, month), earlier.extremes(site, month))
  }
}

// Returns the day that's scripted for a site and a date, until that day has been made.
pub fn Generator.scripted(self, site: Int, date: Date) -> Day? { @scripts.get((site, date)) }

// Fixes the weather for one day at one site, which is a position in the list of sites. A second
// script for that day is refused, since they couldn't both appear. A script may break its month's
// record low or high.
pub fn Generator.script(edit self, site: Int, day: Day) fails InvalidScript {
  claim never panics
  claim succeeds
    == (0 <= site < @site_count()
      and day.date >= @date
      and (old self).scripted(site, day.date) is none
      and (day.sunshine is none or day.is_lit_for(@skies.latitude(site))))
  claim if succeeds { identical(@scripted(site, day.date), some(day)) }
  claim if fails { identical(self, old self) }
  claim if fails InvalidScript { site: named, date, fault } {
    named == site and date == day.date and match fault {
      :no_such_site => not (0 <= site < @site_count())
      :already_made => date < @date
      :already_scripted => @scripted(site, date) is not none
      :site_without_sunshine => day.sunshine is not none and @skies.latitude(site) is none
      :sunshine_above_ceiling(most) => @skies.latitude(site) is some(latitude)
        and most == ceiling(latitude, date)
        and (day.sunshine else 0.0) > most
    }
  }

  claim if fails InvalidScript { fault: :site_without_sunshine | :sunshine_above_ceiling(_), .. } {
    0 <= site < @site_count() and day.date >= @date and @scripted(site, day.date) is none
  }

  claim identical(@skies.sites, old @skies.sites)
  claim @keeps_extremes_of(old self)
  claim @date == old @date and @site_count() == (old self).site_count()
  claim every other: Int, date: Date {
    (other == site and date == day.date)
      or identical(@scripted(other, date), (old self).scripted(other, date))
  }

  date = day.date
  if not (0 <= site < @stations.size) { fail InvalidScript { site, date, fault: :no_such_site } }
  if date < @date { fail InvalidScript { site, date, fault: :already_made } }
  if @scripts.has((site, date)) { fail InvalidScript { site, date, fault: :already_scripted } }
  if day.sunshine is some(sunshine) {
    latitude = @skies.latitude(site)
      else fail InvalidScript { site, date, fault: :site_without_sunshine }
    most = ceiling(latitude, date)
    if sunshine > most {
      fail InvalidScript { site, date, fault: :sunshine_above_ceiling(most) }
    }
  }

  @scripts[(site, date)] = day
}

// Returns the scripts that today leans toward, among those that count.
fn Generator.leads(self, counts: fn(Int, Day) -> Bool) -> List<Lead> {
  claim never panics
  claim every lead in result { 0 <= lead.site < @site_count() }

  if @scripts.is_empty() { return [] }
  lead.find(@scripts, @date, @stations.size, counts)
}

// Returns what reaches each site of today's scripted rain, or an empty list if there's none.
fn Generator.storms(self, scores: [Scores], leads: [Lead]) -> List<Storm> {
  proved require every lead in leads { 0 <= lead.site < @site_count() }
  proved require scores.size == @site_count()
  claim never panics
  claim result.is_empty() or result.size == @site_count()

  storm.spread(leads, @fields.rain, scores, site => @stations[site].outlook(@date))
}

// Says that `day` has all that was scripted, if this site has a script for its date, and otherwise
// that it's within its month's record low and high.
spec fn Generator.is_honored_by(self, site: Int, day: Day) -> Bool {
  if @scripted(site, day.date) is some(scripted) {
    day.keeps(scripted)
  } else {
    @extremes(site, day.date.month).allow(day)
  }
}

// Says that the days still to come are scripted as they were in `earlier`.
spec fn Generator.keeps_scripts_of(self, earlier: Generator) -> Bool {
  every site: Int, date: Date {
    date < @date or identical(@scripted(site, date), earlier.scripted(site, date))
  }
}

// Returns the next day's weather at each site, in the order that the sites were given.
pub fn Generator.next(edit self) -> List<Day> {
  claim never panics except [out_of_years]
  claim before out_of_years { old @date == last_date }
  claim result.size == @site_count() and @site_count() == (old self).site_count()
  claim every site, today in result {
    today.date == old @date and (old self).is_honored_by(site, today)
  }

  claim every site, today in result { today.is_lit_for(@skies.latitude(site)) }
  claim identical(@skies.sites, old @skies.sites)
  claim @date.is_day_after(old @date)
  claim @keeps_scripts_of(old self) and @keeps_extremes_of(old self)

  scores = @fields.draw(edit @rng)
  leads = @leads((_, _) => true)
  anomalies = station.anomalies(@stations, @date, @fields, scores, leads)
  @leans.advance(@date, @stations, leads, @fields.temperature, @fields.rain)
  storms = @storms(scores, leads)
  if @skies.have_sunshine() {
    @skies.advance(@date, @fields.rain, scores, @leads((site, day) => @skies.is_led_by(site, day)))
  }

  var days = List<Day>()
  for site in 0..@stations.size {
    // Each site so far has today's day, which is its script if it had one.
    invariant days.size == site and @keeps_extremes_of(old self)
    invariant every i, made in days { made.date == @date and (old self).is_honored_by(i, made) }
    invariant every i, made in days { made.is_lit_for(@skies.latitude(i)) }
    invariant every key: (Int, Date) {
      (key.0 < site and key.1 == @date) or identical(@scripts.get(key), (old @scripts).get(key))
    }

    anomaly = anomalies[site]
    storm = if storms.is_empty() { none } else { some(storms[site]) }
    today = @scripts.swap_remove((site, @date))
      else @stations[site].weather(@date, anomaly, @leans.effect_at(site), storm)
    @stations[site].remember(today, anomaly)
    days.push(@skies.light(site, today, @stations[site].is_overcast(today, storm)))
  }

  @date = @date.next()
  days
}

// Says that a site's record has each day from this generator's date up to `end`, in order, and has
// the scripted ones as they were given, the others within their record lows and highs, and sunshine
// within the ceiling if the site has any.
spec fn Generator.leads_to(self, site: Int, record: [Day], end: Date) -> Bool {
  (record.first()?.date else end) == @date
    and (every i, day in record { (record.get(i + 1)?.date else end).is_day_after(day.date) })
    and every day in record {
      @is_honored_by(site, day) and day.is_lit_for(@skies.latitude(site))
    }
}

// Returns a record of the next `days` days for each site.
pub fn Generator.run(edit self, days: Size) -> List<List<Day>> {
  claim never panics except [out_of_years]
  claim result.size == @site_count() and @site_count() == (old self).site_count()
  claim every site, record in result {
    record.size == days and (old self).leads_to(site, record, @date)
  }

  claim identical(@skies.sites, old @skies.sites)
  claim @date >= old @date and @keeps_scripts_of(old self) and @keeps_extremes_of(old self)

  var records = List.filled(@stations.size, List<Day>())
  for count in 0..days {
    invariant records.size == @site_count() and @site_count() == (old self).site_count()
    invariant identical(@skies.sites, old @skies.sites)
    invariant @date >= old @date and @keeps_scripts_of(old self) and @keeps_extremes_of(old self)
    invariant every site, record in records {
      record.size == count and (old self).leads_to(site, record, @date)
    }

    made = @next()
    for site, today in made {
      invariant records.size == made.size
      invariant every i, record in records {
        if i < site {
          record.size == count + 1 and (old self).leads_to(i, record, @date)
        } else {
          record.size == count and (old self).leads_to(i, record, made[i].date)
        }
      }

      records[site].push(today)
    }
  }

  records
}
