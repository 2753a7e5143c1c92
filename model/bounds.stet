// Keeps one month's generated days within its record low and its record high.

import ./calendar { Month }
import ./day { Day, is_temperature }
import ./figures { Figures }

pub data Records { low: F64?, high: F64? }

// Says that a day breaks neither record.
pub spec fn Records.allow(self, day: Day) -> Bool {
  (if @low is some(lowest) { day.low >= lowest } else { true })
    and (if @high is some(highest) { day.high <= highest } else { true })
}

fn Records.lowest(self) -> F64 { @low else -F64.infinity() }
fn Records.highest(self) -> F64 { @high else F64.infinity() }
fn Records.are_absent(self) -> Bool { @low is none and @high is none }

pub type Bounds { pub readonly records: Records }
  claim is_temperature(@records.low else 0.0) and is_temperature(@records.high else 0.0)
  claim @records.lowest() <= @records.highest()

pub fn Bounds.new(figures: Figures, month: Month) -> Bounds {
  proved require figures.fault(month) is none

  Bounds { records: Records { low: figures.record_low, high: figures.record_high } }
}

// Returns the day with its temperatures within the records.
pub fn Bounds.hold(self, day: Day) -> Day {
  claim never panics
  claim @records.allow(result)
  claim identical(
    (result.date, result.is_wet, result.rain, result.sunshine),
    (day.date, day.is_wet, day.rain, day.sunshine),
  )
  claim if @records.low is none and @records.high is none { identical(result, day) }

  if @records.are_absent() { return day }
  low = day.low.clamp(@records.lowest(), @records.highest())
  day.with_temperatures(low, day.high.clamp(low, @records.highest()))
}
