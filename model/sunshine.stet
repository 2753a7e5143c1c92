// A climate's sunshine. A day gets a share of its ceiling, and has a usual share for its date and
// for being wet or dry. Its brightness moves that along the normal distribution's S-shaped curve,
// which never leaves 0 to 1, and whose mean over all brightnesses is known exactly. Scripts move
// that mean.

import math { tau }
import ./blending/envelope { Envelope }
import ./calendar { Date, Month }
import ./climate { Climate }
import ./day { Day }
import ./daylight { ceiling }
import ./numerics { milder, normal_share_below, quick_normal_score }
import ./rain { Rain }
import ./season { Arc }
import ./wander { Departure, Wander }

// However dull wet days are asked to be, dry ones keep this much of the usual cloud. Otherwise
// they could all be pinned at the ceiling, with no variety.
const least_dry_cloud = 0.1

// The curve never reaches 0 or 1, so a share beyond these is placed on it as if it were one of
// them.
const dullest = 0.01
const brightest = 0.9999

// Scripted sunshine begins to be a freak at the first of these many standard deviations from its
// site's median, which is one day in 160, and is wholly one at the second, or one day in 740.
const freak_from = 2.5
const freak_by = 3.0

// How much brighter one script is than an average one that's as wet or dry, by several measures.
pub data SunshineAim {
  // As a share of that average day's sunshine, and of what its cloud keeps from the ceiling.
  of_light: F64,
  of_cloud: F64,

  // As a share of the mean sunshine of wet days and dry ones together.
  of_all_days: F64,

  // As a distance along the curve, so far as the day is a freak.
  freak: F64,
}

// What the scripts around a day do to its sunshine. The first three are as in an aim, and
// the envelope is of `of_all_days`. `freedom` is the share of its brightness that's left to chance.
pub data SunshineEffect {
  of_light: F64,
  of_cloud: F64,
  freak: F64,
  envelope: Envelope,
  freedom: F64,
}

// The share of its ceiling that a month's days average is `base + scale * course`.
type MonthModel {
  course: Arc,
  base: F64,
  scale: F64,
  wet_share: F64,
  wet_ratio: F64,
  wander: Wander,
}

pub type Sunshine { pub readonly latitude: F64, months: List<MonthModel> } where months.size == 12

// Returns none for a climate that has no sunshine.
pub fn Sunshine.of(climate: Climate) -> Sunshine? {
  claim never panics
  claim identical(result?.latitude, climate.latitude)

  latitude = try climate.latitude
  ceilings = List.filled_by(12, i => over_years(Month.all[i], date => ceiling(latitude, date)))

  // A month of polar night has no share. While the days shorten, leap years lower the mean ceiling
  // a little, so a figure that was accepted can be just out of reach.
  shares = List.filled_by(12, i => {
    if ceilings[i] > 0.0 {
      climate.months[i].sunshine.map(mean => min(mean / ceilings[i], 1.0))
    } else {
      none
    }
  })

  months = List.filled_by(12, i => {
    (figures, month, share) = (climate.months[i], Month.all[i], shares[i] else 0.0)
    course = season.arc(shares.map(other => other else share), i)
    reached = over_years(month, date => ceiling(latitude, date) * share_on(course, date))
    (base, scale) = correction(if ceilings[i] > 0.0 { reached / ceilings[i] } else { 0.0 }, share)
    MonthModel {
      course,
      base,
      scale,
      wet_share: Rain(figures, month).wet_share,
      wet_ratio: figures.wet_sunshine_ratio,
      wander: Wander {
        size: size_for(figures.sunshine_variation),
        persistence: figures.sunshine_persistence,
      },
    }
  })

  Sunshine { latitude, months }
}

// Returns the mean over a month's days in 400 years, of which 97 are leap years.
fn over_years(month: Month, measure: fn(Date) -> F64) -> F64 {
  (common, leap) = (month.dates_in(2001).sum(measure), month.dates_in(2004).sum(measure))
  (303.0 * common + 97.0 * leap) / (400.0 * month.mean_days)
}

fn share_on(course: Arc, date: Date) -> F64 { course.on(date).clamp(0.0, 1.0) }

// A course misses its month's mean a little, since long days count for more than short ones. This
// returns the base and the scale that shrink it toward 0 or toward 1, until it has the `wanted`
// one.
fn correction(reached: F64, wanted: F64) -> (F64, F64) {
  if reached == wanted { return (0.0, 1.0) }
  if reached > wanted { return (0.0, wanted / reached) }
  scale = (1.0 - wanted) / (1.0 - reached)
  (1.0 - scale, scale)
}

// Returns the standard deviation of brightness that gives this one to shares that average a half.
fn size_for(variation: F64) -> F64 {
  weight = weight_of(variation)
  (weight / (1.0 - weight)).sqrt()
}

// Returns brightness's part of the variance, when it's added to a standard normal score.
pub fn weight_of(variation: F64) -> F64 { (tau * variation * variation).sin() }

// Returns the variance of shares that average `usual`. That's Sheppard's integral for two normal
// scores whose correlation is `weight_of(variation)`, taken at its midpoint.
pub fn variance(usual: F64, variation: F64) -> F64 {
  narrowing = (-score_of(usual).powi(2) / (1.0 + (tau * variation * variation / 2.0).sin())).exp()
  (min(usual / dullest, 1.0) * variation).powi(2) * narrowing
}

fn Sunshine.month(self, date: Date) -> read MonthModel { @months[date.month - 1] }

// How brightness goes from day to day.
pub fn Sunshine.wander(self, date: Date) -> Wander { @month(date).wander }

// Returns the mean share on this date, over wet days and dry ones.
fn Sunshine.mean_share(self, date: Date) -> F64 {
  month = @month(date)
  month.base + month.scale * share_on(month.course, date)
}

// Returns the mean share for wet days on this date, or for dry ones.
pub fn Sunshine.usual_share(self, date: Date, is_wet: Bool) -> F64 {
  month = @month(date)
  all = @mean_share(date)
  dry_share = 1.0 - month.wet_share
  dry = all / (dry_share + month.wet_share * month.wet_ratio)
  clearest = 1.0 - least_dry_cloud * (1.0 - all)
  if dry <= clearest {
    return if is_wet { dry * month.wet_ratio } else { dry }
  }

  // Wet days make up for what dry ones can't have.
  if is_wet { clearest - (clearest - all) / month.wet_share } else { clearest }
}

// The same, near a script. Ordinary sunshine crosses in proportion, so that a site's own weather
// moves no average, and by whichever measure is sure to stay from 0 to 1. That's little between
// unlike sites, so a freak, which is too rare to move an average, can cross along the curve
// instead.
fn Sunshine.share_near_scripts(self, date: Date, is_wet: Bool, effect: SunshineEffect) -> F64 {
  usual = @usual_share(date, is_wet)
  ordinary = milder(effect.of_light * usual, effect.of_cloud * cloud(usual))
  freak = on_curve(usual, 0.0, effect.freak) - usual

  // If the two go the same way, this is the stronger.
  both = ordinary + freak - milder(ordinary, freak)
  usual + effect.envelope.hold(both, @mean_share(date))
}

// Even a sky that's always clear is taken to have a little, so that it can be dulled.
fn cloud(share: F64) -> F64 { max(1.0 - share, dullest) }

// Returns a day's share of its ceiling.
fn Sunshine.share(
  self,
  date: Date,
  is_wet: Bool,
  brightness: Departure,
  scripts: SunshineEffect? = none,
) -> F64 {
  (mean, freedom) = if scripts is some(effect) {
    (@share_near_scripts(date, is_wet, effect), effect.freedom)
  } else {
    (@usual_share(date, is_wet), 1.0)
  }

  on_curve(mean, freedom * brightness.size, freedom * brightness.value)
}

// Returns the share for a brightness. If `size` is its standard deviation, those average `mean`.
fn on_curve(mean: F64, size: F64, brightness: F64) -> F64 {
  min(mean / dullest, 1.0) * normal_share_below(median_score(mean, size) + brightness)
}

// Returns the score around which a brightness of this size gives shares that average `usual`.
fn median_score(usual: F64, size: F64) -> F64 { score_of(usual) * (1.0 + size * size).sqrt() }

fn score_of(share: F64) -> F64 { quick_normal_score(share.clamp(dullest, brightest)) }

// Returns a day's sunshine.
pub fn Sunshine.on(
  self,
  date: Date,
  is_wet: Bool,
  brightness: Departure,
  scripts: SunshineEffect?,
) -> F64 {
  claim never panics
  claim 0.0 <= result <= ceiling(@latitude, date)

  // The prover can't bound the curve. Tests check that a share never needs these limits.
  most = ceiling(@latitude, date)
  (most * @share(date, is_wet, brightness, scripts)).max_ignoring_nan(0.0).min_ignoring_nan(most)
}

// Measures a scripted day's sunshine, if it has any, where `size` is the standard deviation of the
// brightness that comes by chance. The day mustn't be in polar night.
pub fn Sunshine.aim_of(self, day: Day, size: F64) -> SunshineAim? {
  share = (try day.sunshine) / ceiling(@latitude, day.date)
  usual = @usual_share(day.date, day.is_wet)
  extra = share - usual
  SunshineAim {
    of_light: extra / max(usual, dullest),
    of_cloud: extra / cloud(usual),
    of_all_days: extra / max(@mean_share(day.date), dullest),
    freak: freak_part_of_brightness(score_of(share) - median_score(usual, size), size)
      * (score_of(share) - score_of(usual)),
  }
}

// Returns how much of a brightness is a freak, from 0 to 1. If `size` is 0, any at all is one.
fn freak_part_of_brightness(brightness: F64, size: F64) -> F64 {
  if brightness.abs() <= freak_from * size { return 0.0 }
  min((brightness.abs() / size - freak_from) / (freak_by - freak_from), 1.0)
}
