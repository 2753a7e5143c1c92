// One month's rain. Whether a day is wet depends on whether the day before was (a Markov chain),
// and the amounts follow a Weibull distribution, which has many light days and a few downpours.

import ./calendar { Month }
import ./day { Amount }
import ./figures { Figures }
import ./numerics { normal_score, normal_share_below, tamed, wildest }

// The usual estimate when only the number of wet days is known (Geng and others, 1986).
const default_stickiness = 0.25

// The least that a gauge records, in millimetres.
pub const lightest_rain = 0.1

pub type Rain {
  // The share of the month's days that are wet.
  pub readonly wet_share: F64,

  // How much likelier rain is after a wet day than after a dry one.
  pub readonly stickiness: F64,

  // A wet day has `least + scale * x.pow(exponent)`, where x is exponentially distributed.
  least: F64,
  scale: F64,
  exponent: F64,
}
  claim 0.0 <= @wet_share <= 1.0
  claim @wet_share == 0.0 or 0.0 < @least <= lightest_rain

pub fn Rain.new(figures: Figures, month: Month) -> Rain {
  proved require figures.fault(month) is none

  if figures.wet_days == 0.0 {
    return Rain { wet_share: 0.0, stickiness: 0.0, least: 0.0, scale: 0.0, exponent: 0.0 }
  }

  // A February of 29 wet days means that every day is wet, in common years too.
  wet_days = min(figures.wet_days, month.mean_days)
  wet_share = wet_days / month.mean_days
  mean = figures.rain / wet_days
  prove 0.0 < figures.wet_days <= 31.0 and 0.0 < figures.rain <= 1e6
  prove figures.rain / figures.wet_days >= 1e-6
  prove mean >= 1e-7
  least = min(lightest_rain, mean / 2.0)
  variation = figures.rain_variation * mean / (mean - least)
  exponent = numerics.solve(1.0 + variation * variation, 0.0, 5.0, power => {
    (1.0 + 2.0 * power).gamma() / (1.0 + power).gamma().powi(2)
  })

  Rain {
    wet_share,
    stickiness: stickiness_for(wet_share, figures.wet_spell),
    least,
    scale: (mean - least) / (1.0 + exponent).gamma(),
    exponent,
  }
}

fn stickiness_for(wet_share: F64, wet_spell: F64?) -> F64 {
  if wet_share == 1.0 { return 0.0 }
  spell = wet_spell else return default_stickiness
  nearest_possible(1.0 - 1.0 / (spell * (1.0 - wet_share)), wet_share, wet_share)
}

// Returns the nearest stickiness that keeps the chance of rain from 0 to 1 after either kind of
// day. A division by zero gives infinity, which rightly sets no limit.
fn nearest_possible(stickiness: F64, share_yesterday: F64, share_today: F64) -> F64 {
  (wet, dry) = (share_today, 1.0 - share_today)
  (was_wet, was_dry) = (share_yesterday, 1.0 - share_yesterday)
  stickiness.clamp(-min(dry / was_wet, wet / was_dry), min(wet / was_wet, dry / was_dry))
}

// Returns the mean length of a wet spell, or of a dry one, or none if every day is alike.
pub fn Rain.mean_spell(self, is_wet: Bool) -> F64? {
  if @wet_share == 0.0 or @wet_share == 1.0 { return none }
  other_share = if is_wet { 1.0 - @wet_share } else { @wet_share }
  1.0 / ((1.0 - @stickiness) * other_share)
}

// Returns the chance of rain today. `share_yesterday` is the wet share of yesterday's month, and
// allowing for it keeps a rainy month from spilling into a dry one.
pub fn Rain.chance(self, share_yesterday: F64, was_wet: Bool) -> F64 {
  if @wet_share == 0.0 or @wet_share == 1.0 { return @wet_share }
  surprise = if was_wet { 1.0 - share_yesterday } else { -share_yesterday }
  @wet_share + nearest_possible(@stickiness, share_yesterday, @wet_share) * surprise
}

// Returns the day's rain, or none if it's dry, for a `draw` that's uniform between 0 and 1. The
// lower the draw, the heavier the rain. So sites with similar draws get similar amounts, and one
// at the edge of the rain gets only a little.
pub fn Rain.amount(self, chance: F64, draw: F64) -> Amount? {
  claim never panics
  claim if result is some(rain) { 0.0 < rain <= 2.0 * wildest }

  if draw > chance or @wet_share == 0.0 { return none }
  @least + max(tamed(@above_least(chance, draw)), 0.0)
}

fn Rain.above_least(self, chance: F64, draw: F64) -> F64 {
  @scale * (chance / draw).ln().pow(@exponent)
}

// Returns the draw for which `amount` gives this much rain, or comes nearest.
fn Rain.draw_for(self, chance: F64, amount: F64) -> F64 {
  excess = max(amount - @least, 0.0) / @scale
  chance * (-excess.pow(1.0 / @exponent)).exp()
}

// Returns the chance of rain today, given that a day which is `days_ahead` will be wet, or dry.
// This is Bayes' rule, taking the days between to be like this month's.
pub fn Rain.chance_given(self, chance: F64, days_ahead: Int, will_be_wet: Bool) -> F64 {
  memory = @stickiness.powi(days_ahead)
  usual = if will_be_wet { @wet_share } else { 1.0 - @wet_share }
  tilt = if will_be_wet { memory } else { -memory }
  via_wet = chance * (usual + tilt * (1.0 - @wet_share))
  via_dry = (1.0 - chance) * (usual - tilt * @wet_share)

  // If neither kind of day could lead there, then there's nothing to choose between them.
  if via_wet + via_dry > 0.0 { via_wet / (via_wet + via_dry) } else { chance }
}

// One day's chance of rain at a site, and the month that gives the amounts.
pub data Outlook { month: Rain, chance: F64 }

// Returns the day's rain, or none if it's dry. `dryness` is a standard normal score.
pub fn Outlook.amount(self, dryness: F64) -> Amount? {
  @month.amount(@chance, normal_share_below(dryness))
}

// Returns the dryness that gives this much rain, or comes nearest.
pub fn Outlook.dryness_of(self, amount: F64) -> F64 {
  normal_score(if @month.wet_share == 0.0 { 0.0 } else { @month.draw_for(@chance, amount) })
}
