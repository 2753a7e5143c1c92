// Keeps one month's generated days within its record low and its record high. Just stopping days at
// a record would take the month's average away from it. So every low, and every high, is first
// shifted by as much as makes up for that.

import ./climate { Climate }
import ./day { Day, is_temperature }
import ./numerics { clamped_mean, farthest_score, tamed }
import ./season { MonthIndex }
import ./temperature { Scatter }

// A month's record low and record high.
pub data Extremes { low: F64?, high: F64? }

// Says that a day breaks neither record.
pub spec fn Extremes.allow(self, day: Day) -> Bool {
  (if @low is some(lowest) { day.low >= lowest } else { true })
    and (if @high is some(highest) { day.high <= highest } else { true })
}

fn Extremes.lowest(self) -> F64 { @low else -F64.infinity() }
fn Extremes.highest(self) -> F64 { @high else F64.infinity() }
fn Extremes.are_absent(self) -> Bool { @low is none and @high is none }

// Returns the shift that gives the lows, or the highs, this `average` once they're stopped at the
// records. It takes each scatter to be normal, which leaves out the slight skew of a day's range.
fn Extremes.shift_for(self, average: F64, scatters: [Scatter], usual: fn(Scatter) -> F64) -> F64 {
  // This takes every day past the average, as a record that's right at the average needs.
  var most = 0.0
  for scatter in scatters {
    most = max(most, (usual(scatter) - average).abs() + farthest_score * scatter.deviation)
  }

  numerics.solve(average, -most, most, shift => scatters.sum(scatter => {
    scatter.share * clamped_mean(usual(scatter) + shift, scatter.deviation, @lowest(), @highest())
  }))
}

pub type Bounds { pub readonly extremes: Extremes, low_shift: F64 = 0.0, high_shift: F64 = 0.0 }
  claim is_temperature(@extremes.low else 0.0) and is_temperature(@extremes.high else 0.0)
  claim @extremes.lowest() <= @extremes.highest()

// Takes the month's position in the year, and its share of wet days.
pub fn Bounds.new(climate: Climate, index: MonthIndex, wet_share: F64) -> Bounds {
  proved require 0.0 <= wet_share <= 1.0
  claim never panics
  claim identical(result.extremes.low, climate.months[index].record_low)
  claim identical(result.extremes.high, climate.months[index].record_high)

  figures = climate.months[index]
  extremes = Extremes { low: figures.record_low, high: figures.record_high }
  if extremes.are_absent() { return Bounds { extremes } }

  scatters = temperature.scatters(climate, index, wet_share)
  Bounds {
    extremes,
    low_shift: extremes.shift_for(figures.low, scatters, scatter => scatter.low),
    high_shift: extremes.shift_for(figures.high, scatters, scatter => scatter.high),
  }
}

// Returns the day with its temperatures within the records.
pub fn Bounds.hold(self, day: Day) -> Day {
  proved require -1e59 <= day.low <= 1e59 and -1e59 <= day.high <= 1e59
  claim never panics
  claim @extremes.allow(result)
  claim identical(
    (result.date, result.is_wet, result.rain, result.sunshine),
    (day.date, day.is_wet, day.rain, day.sunshine),
  )
  claim if @extremes.low is none and @extremes.high is none { identical(result, day) }

  if @extremes.are_absent() { return day }
  low = (day.low + tamed(@low_shift)).clamp(@extremes.lowest(), @extremes.highest())

  // Stopping days narrows their range, so the shifts widen it, and only rounding could cross them.
  high = (day.high + tamed(@high_shift)).clamp(low, @extremes.highest())
  day.with_temperatures(low, high)
}
