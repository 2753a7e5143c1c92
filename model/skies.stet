// The sunshine at all of the sites, as it goes from day to day. It's added to days whose rain and
// temperatures are settled, and has its own random numbers, so that it can't change those.

import random
import ./calendar { Date }
import ./day { Day }
import ./departure { Departure }
import ./neighbors { Field }
import ./station { Scores }
import ./sunshine { Sunshine }

// The correlation between a day's random numbers for brightness and for its range from low to high.
const range_link = 0.6

pub type Skies {
  // Each site's sunshine, or none if it has none.
  pub readonly sites: List<Sunshine?>,
  brightness: List<Departure>,
  rng: random.Rng,
}
  claim @brightness.size == @sites.size

// `field` is the rain's, and the scores make up a typical day before `start`.
pub fn Skies.new(
  take sites: List<Sunshine?>,
  start: Date,
  seed: u64,
  field: Field,
  scores: [Scores],
) -> Skies {
  proved require sites.size == scores.size and sites.size == field.site_count()
  claim never panics
  claim identical(result.sites, sites)

  var rng = random.new(seed)
  clearness = draw(field, scores, edit rng)
  brightness = List.filled_by(sites.size, site => {
    size = sites[site].map(sunshine => sunshine.wander(start).size) else 0.0
    Departure { free: size * clearness[site], size }
  })

  Skies { sites, brightness, rng }
}

// Returns a standard normal score for each site. It doesn't depend on whether the day is wet.
fn draw(field: Field, scores: [Scores], edit rng: random.Rng) -> List<F64> {
  proved require scores.size == field.site_count()
  claim result.size == scores.size

  own = field.draw(edit rng)
  List.filled_by(scores.size, site => {
    range_link * scores[site].stretch + (1.0 - range_link * range_link).sqrt() * own[site]
  })
}

// Returns none if the site has no sunshine, or there's no such site.
pub fn Skies.latitude(self, site: Int) -> F64? {
  if 0 <= site < @sites.size { @sites[site]?.latitude } else { none }
}

pub fn Skies.have_sunshine(self) -> Bool { @sites.any(site => site is not none) }

// Moves each site's brightness on to `today`, whose random numbers are `scores`.
pub fn Skies.advance(edit self, today: Date, field: Field, scores: [Scores]) {
  proved require @sites.size == scores.size and @sites.size == field.site_count()
  claim never panics
  claim identical(@sites, old @sites)

  clearness = draw(field, scores, edit @rng)
  @brightness = List.filled_by(@sites.size, site => {
    sunshine = @sites[site] else return @brightness[site]
    wander = sunshine.wander(today)
    @brightness[site].step(wander, wander.persistence, clearness[site])
  })
}

// Adds sunshine to today's day at a site, unless the site has none or the day has its own.
pub fn Skies.light(self, site: Int, day: Day) -> Day {
  proved require 0 <= site < @sites.size
  claim never panics
  claim result.keeps(day)
  claim if day.sunshine is none or day.is_lit_for(@latitude(site)) {
    result.is_lit_for(@latitude(site))
  }

  if day.sunshine is not none { return day }
  sunshine = @sites[site] else return day
  day.with_sunshine(sunshine.on(day.date, day.is_wet, @brightness[site]))
}
