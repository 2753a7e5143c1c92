// One month's temperatures. A day has a middle temperature and a range from low to high. Each has
// a usual value for the date and the sky, and wanders around that from day to day.

import arrays
import ./calendar { Date }
import ./figures { Figures }
import ./season { Arc }

// A quantity that keeps a share of yesterday's value and adds some noise, so that it stays near
// zero, with a standard deviation of `size`.
pub data Wander { size: F64, persistence: F64 }

// Returns today's value, for a `score` from the standard normal distribution.
pub fn Wander.step(self, yesterday: F64, score: F64) -> F64 {
  @persistence * yesterday + @size * (1.0 - @persistence * @persistence).sqrt() * score
}

// A day's range is its usual one times the square of `unstretched + stretch`. A square is never
// negative, and this one averages 1. The range varies by about a quarter.
pub const stretch_wander = Wander { size: 0.12, persistence: 0.35 }
const unstretched = (1.0 - stretch_wander.size * stretch_wander.size).sqrt()

pub type Temperature {
  pub readonly warmth_wander: Wander,
  middle_course: Arc,
  range_course: Arc,
  wet: Sky,
  dry: Sky,
}
  claim @range_course.never_dips()

// What being wet, or dry, does to a day. Over the month, the two cancel out.
type Sky { warming: F64, range_factor: F64 } where range_factor >= 0.0

// Takes a year of figures that have no fault, and the month's position and share of wet days.
pub fn Temperature.new(months: [Figures; 12], index: Int, wet_share: F64) -> Temperature {
  figures = months[index]
  dry_share = 1.0 - wet_share
  dry_factor = 1.0 / (wet_share * figures.wet_range_ratio + dry_share)
  Temperature {
    warmth_wander: Wander { size: figures.drift, persistence: figures.persistence },
    middle_course: season.arc(arrays.map(months, month => (month.low + month.high) / 2.0), index),
    range_course: season.nonnegative_arc(
      arrays.map(months, month => month.high - month.low),
      index,
    ),
    wet: Sky {
      warming: figures.wet_warming * dry_share,
      range_factor: figures.wet_range_ratio * dry_factor,
    },
    dry: Sky { warming: -figures.wet_warming * wet_share, range_factor: dry_factor },
  }
}

fn Temperature.sky(self, is_wet: Bool) -> Sky {
  if is_wet { @wet } else { @dry }
}

// Returns the middle temperature of a day that's `warmth` degrees warmer than usual.
pub fn Temperature.middle(self, date: Date, is_wet: Bool, warmth: F64) -> F64 {
  @middle_course.on(date) + @sky(is_wet).warming + warmth
}

pub fn Temperature.range(self, date: Date, is_wet: Bool, stretch: F64) -> F64 {
  claim not (result < 0.0)

  root = unstretched + stretch
  @range_course.on(date) * @sky(is_wet).range_factor * (root * root)
}
