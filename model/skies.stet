// The sunshine at all of the sites, as it goes from day to day. It's added to days whose rain and
// temperatures are settled, and has its own random numbers, so that it can't change those.

import random
import ./blending/lead { Lead }
import ./blending/lingering
import ./blending/sunshine_leans { SunshineLeans }
import ./calendar { Date }
import ./day { Day }
import ./daylight { ceiling }
import ./fields { Scores }
import ./neighbors { Field }
import ./site { Site }
import ./sunshine { Sunshine }
import ./wander { Departure }

// The correlation between a day's random numbers for brightness and for its range from low to high.
const range_link = 0.6

// `lingering` has the share of a script's brightness that's still there the next day, for each
// month.
pub data Sky { sunshine: Sunshine, lingering: [F64; 12] }

// Returns none for a site that has no sunshine.
pub fn Sky.of(sites: [Site], site: Int, field: Field) -> Sky? {
  proved require 0 <= site < sites.size and sites.size == field.site_count()
  claim never panics
  claim identical(result?.sunshine.latitude, sites[site].climate.latitude)

  sunshine = try Sunshine.of(sites[site].climate)
  Sky { sunshine, lingering: lingering.of_brightness(sites, site, field) }
}

pub type Skies {
  // A site with no sunshine has none here.
  pub readonly sites: List<Sky?>,
  pub readonly brightness: List<Departure>,
  pub readonly leans: SunshineLeans,
  rng: random.Rng,
}
  claim @brightness.size == @sites.size and @leans.site_count() == @sites.size

// `field` is the rain's, and the scores make up a typical day before `start`.
pub fn Skies.new(
  take sites: List<Sky?>,
  start: Date,
  seed: u64,
  field: Field,
  scores: [Scores],
) -> Skies {
  proved require sites.size == scores.size and sites.size == field.site_count()
  claim never panics
  claim identical(result.sites, sites)

  var rng = random.new(seed)
  clearness = draw(field, scores, edit rng)
  brightness = List.filled_by(sites.size, site => {
    size = sites[site].map(sky => sky.sunshine.wander(start).size) else 0.0
    Departure.settled(size, clearness[site])
  })

  leans = SunshineLeans(sites.size)
  Skies { sites, brightness, leans, rng }
}

// Returns a standard normal score for each site. It doesn't depend on whether the day is wet.
fn draw(field: Field, scores: [Scores], edit rng: random.Rng) -> List<F64> {
  proved require scores.size == field.site_count()
  claim result.size == scores.size

  own = field.draw(edit rng)
  List.filled_by(scores.size, site => {
    range_link * scores[site].stretch + (1.0 - range_link * range_link).sqrt() * own[site]
  })
}

// Returns none if the site has no sunshine, or there's no such site.
pub fn Skies.latitude(self, site: Int) -> F64? {
  if 0 <= site < @sites.size { @sites[site]?.sunshine.latitude } else { none }
}

pub fn Skies.have_sunshine(self) -> Bool { @sites.any(site => site is not none) }

// Says whether a script tells how bright its day is. In polar night, zero tells nothing.
pub fn Skies.is_led_by(self, site: Int, scripted: Day) -> Bool {
  scripted.sunshine is not none
    and @latitude(site) is some(latitude)
    and ceiling(latitude, scripted.date) > 0.0
}

// Moves each site's brightness on to `today`, whose random numbers are `scores`, leaning toward
// the leads there and nearby.
pub fn Skies.advance(edit self, today: Date, field: Field, scores: [Scores], leads: [Lead]) {
  proved require @sites.size == scores.size and @sites.size == field.site_count()
  proved require every lead in leads { 0 <= lead.site < @sites.size }
  claim never panics
  claim identical(@sites, old @sites)

  clearness = draw(field, scores, edit @rng)
  @brightness = List.filled_by(@sites.size, site => {
    sky = @sites[site] else return @brightness[site]
    @brightness[site].step(sky.sunshine.wander(today), clearness[site])
  })

  if @leans.are_idle(leads) { return }

  aims = leads.filter_map(lead => {
    sky = try @sites[lead.site]
    some((lead, try sky.sunshine.aim_of(lead.scripted, @brightness[lead.site].size)))
  })

  // A site with no sunshine keeps nothing of a script's.
  kept = @sites.map(site => site.map(sky => sky.lingering[today.month - 1]) else 0.0)
  @leans.advance(aims, field, kept)
}

// Adds sunshine to today's day at a site, unless the site has none or the day has its own.
pub fn Skies.light(self, site: Int, day: Day, is_overcast: Bool) -> Day {
  proved require 0 <= site < @sites.size
  claim never panics
  claim result.keeps(day)
  claim if day.sunshine is none or day.is_lit_for(@latitude(site)) {
    result.is_lit_for(@latitude(site))
  }

  if day.sunshine is not none { return day }
  sky = @sites[site] else return day
  effect = @leans.effect_at(site)
  day.with_sunshine(sky.sunshine.on(day.date, is_overcast, @brightness[site], effect))
}
