// What scripts add to the temperatures at all of the sites, as it goes from day to day.

import ../calendar { Date }
import ../neighbors { Field }
import ../station { Station }
import ../temperature { TemperatureEffect, stretch_wander }
import ./lead { Lead }
import ./lean { Lean, are_idle }

// Each list has a Lean for each site, by the measure of a TemperatureAim that has its name. The two
// for the range share a field and a pace, so they're always as near to a script as each other, and
// `widening` is asked for both.
pub type TemperatureLeans { warmth: List<Lean>, widening: List<Lean>, widening_share: List<Lean> }
  claim @widening.size == @warmth.size and @widening_share.size == @warmth.size

pub fn TemperatureLeans.new(site_count: Size) -> TemperatureLeans {
  leans = List.filled(site_count, Lean())
  TemperatureLeans { warmth: leans, widening: leans, widening_share: leans }
}

pub fn TemperatureLeans.site_count(self) -> Size { @warmth.size }

// Moves on to `today`, leaning toward the leads at each site and nearby.
pub fn TemperatureLeans.advance(
  edit self,
  today: Date,
  stations: [Station],
  leads: [Lead],
  warmth_field: Field,
  range_field: Field,
) {
  proved require stations.size == @site_count()
  proved require warmth_field.site_count() == @site_count()
  proved require range_field.site_count() == @site_count()
  proved require every lead in leads { 0 <= lead.site < @site_count() }
  claim never panics
  claim @site_count() == (old self).site_count()

  if are_idle(@warmth, leads) and are_idle(@widening, leads) { return }

  aims = leads.map(lead => (lead, stations[lead.site].aim_of(lead.scripted)))
  lean.advance(
    edit @warmth,
    aims,
    aim => aim.warmth,
    warmth_field,
    site => stations[site].lingering(today),
  )

  kept = stretch_wander.persistence
  lean.advance(edit @widening, aims, aim => aim.widening, range_field, _ => kept)
  lean.advance(edit @widening_share, aims, aim => aim.widening_share, range_field, _ => kept)
}

// Returns none if no script is felt at the site.
pub fn TemperatureLeans.effect_at(self, site: Int) -> TemperatureEffect? {
  proved require 0 <= site < @site_count()

  if not (@warmth[site].is_felt() or @widening[site].is_felt()) { return none }
  TemperatureEffect {
    warmth: @warmth[site].shift,
    widening: @widening[site].shift,
    widening_share: @widening_share[site].shift,
    range_freedom: @widening[site].freedom(),
  }
}
