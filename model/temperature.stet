// One month's temperatures. A day has a middle temperature and a range from low to high. Each has
// a usual value for the date and for being wet or dry, and wanders around that from day to day.

import ./calendar { Date, Month }
import ./climate { Climate }
import ./day { Day }
import ./figures { Figures }
import ./numerics { milder, tamed }
import ./season { Arc, MonthIndex }
import ./wander { Wander }

fn warmth_wander(figures: Figures) -> Wander {
  Wander { size: figures.drift, persistence: figures.persistence }
}

// A day's range is its usual one times the square of `unstretched + stretch`. A square is never
// negative, and this one averages 1. The range varies by about a quarter.
pub const stretch_wander = Wander { size: 0.12, persistence: 0.35 }
const unstretched = (1.0 - stretch_wander.size * stretch_wander.size).sqrt()

// The standard deviation of that square.
const range_variation = stretch_wander.size * (2.0 + 2.0 * unstretched * unstretched).sqrt()

// How far one script's temperatures are from the usual at its own site.
pub data TemperatureAim {
  warmth: F64,

  // How much wider its range from low to high is, in degrees and as a share of the usual range.
  widening: F64,
  widening_share: F64,
}

// What the scripts around a day do to its temperatures. The first three are as in an aim.
// `range_freedom` is the share of the range's usual scatter that's left to chance.
pub data TemperatureEffect { warmth: F64, widening: F64, widening_share: F64, range_freedom: F64 }

pub type Temperature {
  pub readonly warmth_wander: Wander,
  middle_course: Arc,
  range_course: Arc,
  wet: Adjustment,
  dry: Adjustment,
}
  claim @middle_course.is_bounded() and @range_course.is_bounded() and @range_course.never_dips()

// What being wet, or dry, does to a day. Over the month, the two cancel out.
type Adjustment { warming: F64, range_factor: F64 }
  claim -2e6 <= @warming <= 2e6 and 0.0 <= @range_factor <= 1000.0

// Takes the month's position in the year, and its share of wet days.
pub fn Temperature.new(climate: Climate, index: MonthIndex, wet_share: F64) -> Temperature {
  proved require 0.0 <= wet_share <= 1.0
  claim never panics

  months = climate.months
  prove every i in 0..12 { -273.15 <= months[i].low <= months[i].high <= 1e6 }
  prove every i in 0..12 { months[i].high - months[i].low >= 0.0 }
  figures = months[index]
  prove -1e6 <= figures.wet_warming <= 1e6 and 0.1 <= figures.wet_range_ratio <= 10.0
  dry_share = 1.0 - wet_share
  dry_factor = 1.0 / (wet_share * figures.wet_range_ratio + dry_share)
  Temperature {
    warmth_wander: warmth_wander(figures),
    middle_course: season.arc(months.map(month => (month.low + month.high) / 2.0), index),
    range_course: season.nonnegative_arc(months.map(month => month.high - month.low), index),
    wet: Adjustment {
      warming: figures.wet_warming * dry_share,
      range_factor: figures.wet_range_ratio * dry_factor,
    },
    dry: Adjustment { warming: -figures.wet_warming * wet_share, range_factor: dry_factor },
  }
}

fn Temperature.adjustment(self, is_wet: Bool) -> Adjustment {
  if is_wet { @wet } else { @dry }
}

// Returns the middle temperature of a day that's `warmth` degrees warmer than usual.
pub fn Temperature.middle(self, date: Date, is_wet: Bool, warmth: F64) -> F64 {
  claim -1e21 <= result <= 1e21

  @middle_course.on(date) + @adjustment(is_wet).warming + tamed(warmth)
}

pub fn Temperature.usual_range(self, date: Date, is_wet: Bool) -> F64 {
  @range_course.on(date) * @adjustment(is_wet).range_factor
}

// A script crosses in degrees to a day whose usual range is wider than its own, so that it isn't
// magnified. To a narrower one it crosses as a share, or there might be too few degrees to take.
pub fn Temperature.range(
  self,
  date: Date,
  is_wet: Bool,
  stretch: F64,
  scripts: TemperatureEffect? = none,
) -> F64 {
  claim 0.0 <= result <= 1e53

  usual = @usual_range(date, is_wet)
  root = unstretched + tamed(stretch)
  effect = scripts else return usual * (root * root)

  mean = usual + milder(effect.widening, effect.widening_share * usual)
  by_chance = 1.0 + effect.range_freedom * (root * root - 1.0)

  // Neither is negative, as a share is at least -1, but the prover can't bound that.
  max(tamed(mean * by_chance), 0.0)
}

// Returns how many degrees warmer than usual a day is.
pub fn Temperature.warmth_of(self, day: Day) -> F64 {
  day.middle() - @middle(day.date, day.is_wet, 0.0)
}

// Measures a scripted day's temperatures. A range of more than three times the usual counts as
// three times, so that a script in a month with almost no range has a bounded share.
pub fn Temperature.aim_of(self, day: Day) -> TemperatureAim {
  usual = @usual_range(day.date, day.is_wet)
  TemperatureAim {
    warmth: @warmth_of(day),
    widening: day.range() - usual,
    widening_share: if usual == 0.0 { 0.0 } else { min(day.range() / usual, 3.0) - 1.0 },
  }
}

// The mean low and high of one date's wet days, or of its dry ones, and the standard deviation that
// both have. `share` is the part of the month's days that are of this kind.
pub data Scatter { share: F64, low: F64, high: F64, deviation: F64 }

// Returns how a month's lows and highs are scattered, with no scripts or records.
pub fn scatters(climate: Climate, index: MonthIndex, wet_share: F64) -> List<Scatter> {
  proved require 0.0 <= wet_share <= 1.0
  claim never panics

  temperature = Temperature(climate, index, wet_share)
  var drift = drift_before(climate, index), all = List<Scatter>()
  for date in Month.all[index].dates_in(2001) {
    drift = temperature.warmth_wander.size_after(drift)
    for (is_wet, share) in [(true, wet_share), (false, 1.0 - wet_share)] {
      (middle, half) =
        (temperature.middle(date, is_wet, 0.0), temperature.usual_range(date, is_wet) / 2.0)
      all.push(Scatter {
        share: share / F64(date.days_in_month()),
        low: middle - half,
        high: middle + half,
        deviation: drift.hypot(half * range_variation),
      })
    }
  }

  all
}

// Returns the drift that has taken hold by the eve of a month. Two years leave next to nothing of
// what came before, even at the most persistence.
fn drift_before(climate: Climate, index: MonthIndex) -> F64 {
  var drift = 0.0
  for i in index..index + 24 {
    wander = warmth_wander(climate.months[i % 12])
    for _ in 0..Month.all[i % 12].common_days { drift = wander.size_after(drift) }
  }

  drift
}
