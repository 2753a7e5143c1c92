// One day's weather at one site. Every Day is made here, so every Day keeps the claims below.

import ./calendar { Date }
import ./daylight { ceiling }
import ./numerics { one_place, two_places }

const absolute_zero = -273.15

// No figure may be larger than this. It's far beyond any weather, and keeps all sums finite.
pub const largest_figure = 1e6

const most_sunshine = 15.0

// Rain is in millimetres, and temperatures are in degrees Celsius.
pub type Day {
  pub readonly date: Date,
  pub readonly is_wet: Bool,
  pub readonly rain: F64,
  pub readonly low: F64,
  pub readonly high: F64,

  // The energy that reaches level ground, in kWh/m². None means that it isn't known.
  pub readonly sunshine: F64?,
}
  claim @low <= @high
  claim if @is_wet { @rain > 0.0 } else { @rain == 0.0 }
  claim @rain.is_finite() and @low.is_finite() and @high.is_finite()
  claim (@sunshine else 0.0) >= 0.0

pub Day is Equal

Day is Shown {
  fn text(self) -> Text {
    sky = if @is_wet { "{one_place(@rain)} mm" } else { "dry" }
    sun = @sunshine.map(energy => ", {two_places(energy)} kWh/m²") else ""
    "{@date}: {one_place(@low)} to {one_place(@high)} °C, {sky}{sun}"
  }
}

pub type DayFault =
  | rain_out_of_range
  | temperature_out_of_range
  | low_above_high
  | sunshine_out_of_range

pub data InvalidDay { date: Date, fault: DayFault }

InvalidDay is Shown {
  fn text(self) -> Text {
    match @fault {
      :rain_out_of_range => "{@date}: the rain must be from 0 to {largest_figure} mm"
      :temperature_out_of_range =>
        "{@date}: temperatures must be from {absolute_zero} to {largest_figure} °C"
      :low_above_high => "{@date}: the low is above the high"
      :sunshine_out_of_range => "{@date}: the sunshine must be from 0 to {most_sunshine} kWh/m²"
    }
  }
}

// These two refuse NaN, and the -9999 that station records use for a missing reading.
pub fn is_rainfall(rain: F64) -> Bool { 0.0 <= rain <= largest_figure }
pub fn is_temperature(degrees: F64) -> Bool { absolute_zero <= degrees <= largest_figure }

// Makes a day to script, or one of a sample record. It's wet if it has any rain at all.
pub fn Day.new(date: Date, rain: F64, low: F64, high: F64, sunshine: F64? = none) -> Day
    fails InvalidDay {
  claim succeeds
    == (0.0 <= rain <= 1e6 and -273.15 <= low <= high <= 1e6 and 0.0 <= (sunshine else 0.0) <= 15.0)
  claim if succeeds {
    result.date == date and result.rain == rain and result.low == low and result.high == high
  }

  claim if succeeds { identical(result.sunshine, sunshine) }

  if not is_rainfall(rain) { fail InvalidDay { date, fault: :rain_out_of_range } }
  if not is_temperature(low) or not is_temperature(high) {
    fail InvalidDay { date, fault: :temperature_out_of_range }
  }

  if low > high { fail InvalidDay { date, fault: :low_above_high } }
  if sunshine is some(energy) and not (0.0 <= energy <= most_sunshine) {
    fail InvalidDay { date, fault: :sunshine_out_of_range }
  }

  Day { date, is_wet: rain > 0.0, rain, low, high, sunshine }
}

// A wet day's rain.
pub type Amount = F64 where it > 0.0

// Makes a generated day. Working out from the middle keeps the low and the high in order, where
// drawing each and swapping them if they cross would shift their averages.
internal fn around(date: Date, rain: Amount?, middle: F64, range: F64) -> Day {
  proved require (rain else 0.0).is_finite()
  proved require -1e58 <= middle <= 1e58 and 0.0 <= range <= 1e58
  claim result.date == date and result.sunshine is none
  claim -1e59 <= result.low and result.high <= 1e59

  half = range / 2.0
  Day {
    date,
    is_wet: rain is not none,
    rain: rain else 0.0,
    low: middle - half,
    high: middle + half,
    sunshine: none,
  }
}

internal fn Day.with_temperatures(self, low: F64, high: F64) -> Day {
  proved require low.is_finite() and high.is_finite() and low <= high

  Day { ..self, low, high }
}

internal fn Day.with_sunshine(self, sunshine: F64) -> Day {
  proved require sunshine >= 0.0

  Day { ..self, sunshine }
}

// Says that this day has all that `given` has, exactly. Only sunshine can have been added.
pub spec fn Day.keeps(self, given: Day) -> Bool {
  identical(
    (@date, @is_wet, @rain, @low, @high),
    (given.date, given.is_wet, given.rain, given.low, given.high),
  ) and (given.sunshine is none or identical(@sunshine, given.sunshine))
}

// Says that a day at a site with this latitude has from zero to its ceiling, and that one at a site
// with no latitude has no sunshine.
pub spec fn Day.is_lit_for(self, latitude: F64?) -> Bool {
  degrees = latitude else return @sunshine is none
  @sunshine is some(sunshine) and 0.0 <= sunshine <= ceiling(degrees, @date)
}

// The temperature halfway between the low and the high.
pub fn Day.middle(self) -> F64 { (@low + @high) / 2.0 }

// How far the high is above the low.
pub fn Day.range(self) -> F64 { @high - @low }
