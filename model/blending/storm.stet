// How scripted rain, or a scripted dry day, reaches other days and sites. It goes in the order of
// this file:
// 1. `dryness_pull` steers the draws at the script's site, and pull.spread shares that with its
//    neighbors. That makes the lead-in, and gives a neighbor a day that's as rare as the script's.
// 2. `spread` carries the day's own rain to each site in millimetres, as a Storm.
// 3. `Storm.amount` makes a site's rain from its draw and from the Storm.
// 4. `rain_dulls` says what that does to its sunshine.
//
// Ordinary rain crosses by the pull, which keeps each site's averages. A freak crosses in the
// Storm, and is judged by each site's own month, or a shower in a desert would be a flood next
// door.

import ../day { Amount, Day }
import ../fields { Scores }
import ../neighbors { Field }
import ../numerics { normal_score, normal_share_below, rarest_score, tamed }
import ../rain { Outlook, Rain, lightest_rain }
import ./lead { Lead }
import ./pull { Pull }

// Scripted rain is wholly a freak at this dryness or less, which is one day in 4,300. It begins to
// be one at `freak_onset` more, which is one day in 2,000.
const freak_dryness = -3.5
const freak_onset = 0.2

// A script never pulls a draw below this. Going further wouldn't carry a large storm, since some
// months have no draw for it.
const rarest_draw = normal_share_below(-rarest_score)

// Returns how much of today's scripted rain is a freak at its own site, from 0 to 1.
fn freak_part_of_rain(outlook: Outlook, scripted: Day) -> F64 {
  if not scripted.is_wet { return 0.0 }
  dryness = outlook.dryness_of(scripted.rain)
  1.0 - ((dryness - freak_dryness) / freak_onset).clamp(0.0, 1.0).powi(2)
}

// Returns how the `dryness` that chance gave today should change, to lead to a script at its site.
pub fn dryness_pull(outlook: Outlook, dryness: F64, lead: Lead) -> Pull {
  Outlook { month, chance } = outlook
  Lead { scripted, days_ahead, .. } = lead
  draw = normal_share_below(dryness)
  steered = if days_ahead > 0 {
    normal_score(rescale(draw, month.chance_given(chance, days_ahead, scripted.is_wet), chance))
  } else if scripted.is_wet {
    // `Storm.amount` adds the freak part.
    (1.0 - freak_part_of_rain(outlook, scripted)) * outlook.dryness_of(scripted.rain)
  } else {
    normal_score(rescale(draw, 0.0, chance))
  }

  Pull { shift: steered - dryness, strength: month.stickiness.powi(days_ahead).powi(2) }
}

// Moves a draw so that those below `from` are spread evenly below `to`, and the rest above it.
fn rescale(draw: F64, from: F64, to: F64) -> F64 {
  if draw <= from { draw / from * to } else { to + (draw - from) / (1.0 - from) * (1.0 - to) }
}

// What reaches a site of the rain that's scripted for today, and of the part of it that's a freak
// where it's scripted.
pub data Storm { all: Downpour, freak: Downpour }

pub data Downpour {
  share: F64,
  rain: F64,          // The millimetres that the share comes to.
  is_overhead: Bool,  // Only then can it give more than the site's own draws do.
}

// Returns the Storm at each site, or an empty list if no rain is scripted for today.
pub fn spread(
  leads: [Lead],
  field: Field,
  scores: [Scores],
  outlook_at: fn(Int) -> Outlook,
) -> List<Storm> {
  proved require every lead in leads { 0 <= lead.site < field.site_count() }
  proved require scores.size == field.site_count()
  claim result.is_empty() or result.size == field.site_count()

  if not leads.any(lead => lead.days_ahead == 0 and lead.scripted.is_wet) { return [] }

  todays = leads.filter(lead => lead.days_ahead == 0)
  all = downpours(todays, field, scores, lead => if lead.scripted.is_wet { 1.0 } else { 0.0 })
  freaks = downpours(
    todays,
    field,
    scores,
    lead => freak_part_of_rain(outlook_at(lead.site), lead.scripted),
  )
  List.filled_by(all.size, site => Storm { all: all[site], freak: freaks[site] })
}

// Spreads a `part` of each of today's scripts, from 0 to 1. A site's share is also its chance of
// being under the rain, or a distant one would always drizzle.
fn downpours(
  todays: [Lead],
  field: Field,
  scores: [Scores],
  part: fn(Lead) -> F64,
) -> List<Downpour> {
  proved require scores.size == field.site_count()
  proved require every lead in todays { 0 <= lead.site < field.site_count() }
  claim result.size == field.site_count()

  var parts = List<(Int, Pull)>(), rain = List<(Int, Pull)>()
  for lead in todays {
    share = part(lead)
    parts.push((lead.site, Pull { shift: share, strength: 1.0 }))
    rain.push((lead.site, Pull { shift: share * lead.scripted.rain, strength: 1.0 }))
  }

  (shares, amounts) = (pull.spread(parts, field), pull.spread(rain, field))
  List.filled_by(scores.size, site => Downpour {
    share: shares[site],
    rain: amounts[site],
    is_overhead: normal_share_below(scores[site].dryness) < shares[site],
  })
}

// Returns a site's rain, or none if it stays dry. Its `dryness` has the pulls in it already.
pub fn Storm.amount(self, outlook: Outlook, dryness: F64) -> Amount? {
  claim never panics
  claim if result is some(rain) { rain > 0.0 and rain.is_finite() }

  // A freak first moves the draw toward the one that gives as much rain in this site's month.
  drawn = outlook.amount(
    if @freak.share > 0.0 {
      dryness + @freak.share * outlook.dryness_of(@freak.rain / @freak.share)
    } else {
      dryness
    }
  )

  // What's beyond any draw is added in millimetres. A month with no wet days has no day that's as
  // rare as ordinary rain, so it takes that too.
  Outlook { month, chance } = outlook
  downpour = if month.wet_share == 0.0 { @all } else { @freak }
  if not downpour.is_overhead { return drawn }
  beyond = tamed(downpour.rain - downpour.share * (month.amount(chance, rarest_draw) else 0.0))
  if beyond >= lightest_rain { (drawn else 0.0) + beyond } else { drawn }
}

// Says whether rain dulls the day that it falls on. A month with no wet days has no brighter dry
// ones to make up for that, so ordinary rain from next door doesn't dull it. Its own is always a
// freak.
pub fn rain_dulls(month: Rain, near: Storm?) -> Bool {
  month.wet_share > 0.0 or near?.freak.is_overhead == true
}
