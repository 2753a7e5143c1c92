// What scripts add to the sunshine at all of the sites, as it goes from day to day.

import ../neighbors { Field }
import ../sunshine { SunshineAim, SunshineEffect }
import ./lead { Lead }
import ./lean { Lean }

// Each list has a Lean for each site, by the measure of a SunshineAim that has its name. All four
// share a field and a pace, so they're always as near to a script as each other, and `freak` is
// asked for them all.
pub type SunshineLeans {
  of_light: List<Lean>,
  of_cloud: List<Lean>,
  of_all_days: List<Lean>,
  freak: List<Lean>,
}
  claim @of_light.size == @freak.size and @of_cloud.size == @freak.size
  claim @of_all_days.size == @freak.size

pub fn SunshineLeans.new(site_count: Size) -> SunshineLeans {
  leans = List.filled(site_count, Lean())
  SunshineLeans { of_light: leans, of_cloud: leans, of_all_days: leans, freak: leans }
}

pub fn SunshineLeans.site_count(self) -> Size { @freak.size }

// Says that `advance` would have nothing to do.
pub fn SunshineLeans.are_idle(self, leads: [Lead]) -> Bool { lean.are_idle(@freak, leads) }

// Moves on to today, leaning toward the leads at each site and nearby. `lingering` has the share of
// yesterday's leans that each site keeps.
pub fn SunshineLeans.advance(
  edit self,
  aims: [(Lead, SunshineAim)],
  field: Field,
  lingering: [F64],
) {
  proved require field.site_count() == @site_count() and lingering.size == @site_count()
  proved require every aim in aims { 0 <= aim.0.site < @site_count() }
  claim never panics
  claim @site_count() == (old self).site_count()

  lean.advance(edit @of_light, aims, aim => aim.of_light, field, site => lingering[site])
  lean.advance(edit @of_cloud, aims, aim => aim.of_cloud, field, site => lingering[site])
  lean.advance(edit @freak, aims, aim => aim.freak, field, site => lingering[site])

  // This one only limits what the others come to together, so its envelope is all that's needed.
  lean.watch(edit @of_all_days, aims, aim => aim.of_all_days, field, site => lingering[site])
}

// Returns none if no script is felt at the site.
pub fn SunshineLeans.effect_at(self, site: Int) -> SunshineEffect? {
  proved require 0 <= site < @site_count()

  if not @freak[site].is_felt() { return none }
  SunshineEffect {
    of_light: @of_light[site].shift,
    of_cloud: @of_cloud[site].shift,
    freak: @freak[site].shift,
    envelope: @of_all_days[site].envelope,
    freedom: @freak[site].freedom(),
  }
}
