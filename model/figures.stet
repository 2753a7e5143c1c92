// What a user says about one month, and the reasons that it can be refused.

import ./calendar { Month }
import ./day { is_rainfall, is_temperature, largest_figure }
import ./daylight { mean_ceiling }
import ./numerics { rounded_down }

// One month's weather, averaged over many years. The first four are in any climate table, and the
// defaults for the rest suit a temperate place.
pub data Figures {
  rain: F64,  // The month's total.
  wet_days: F64,
  low: F64,
  high: F64,

  // The mean number of wet days in a row. With none, it's estimated from `wet_days`.
  wet_spell: F64? = none,

  // The standard deviation of a wet day's rain, as a multiple of its mean. From 0 to 5.
  rain_variation: F64 = 1.2,

  // The standard deviation of a day's middle temperature around its seasonal course.
  drift: F64 = 3.0,

  // The share of today's drift that's still there tomorrow. From 0 to 0.99.
  persistence: F64 = 0.7,

  // How many degrees warmer a wet day's middle temperature is than a dry day's.
  wet_warming: F64 = -1.0,

  // A wet day's range from low to high, as a multiple of a dry day's. From 0.1 to 10.
  wet_range_ratio: F64 = 0.7,

  // The mean energy that reaches level ground in a day, in kWh/m². Every month needs it if the
  // climate has a latitude, and none may have it otherwise.
  sunshine: F64? = none,

  // A wet day's sunshine, as a multiple of a dry day's. From 0.1 to 1.
  wet_sunshine_ratio: F64 = 0.6,

  // The standard deviation of a day's sunshine as a share of its ceiling, among dry days or among
  // wet ones, if they average half of it. Days that average nearer to zero or to the ceiling vary
  // less. From 0 to 0.4.
  sunshine_variation: F64 = 0.17,

  // The share of today's dullness or brightness that's still there tomorrow, apart from what rain
  // explains. From 0 to 0.99.
  sunshine_persistence: F64 = 0.4,

  // No generated day of this month has a lower low, or a higher high. They can't be on the wrong
  // side of `low` and `high`.
  record_low: F64? = none,
  record_high: F64? = none,
}

pub const min_rain_per_wet_day = 1e-6
pub const max_rain_variation = 5.0
pub const max_persistence = 0.99
pub const min_range_ratio = 0.1
pub const max_range_ratio = 10.0
pub const min_sunshine_ratio = 0.1
pub const max_sunshine_variation = 0.4

pub table Figure       | allowed: Str {
  rain                 | "from 0 to a million mm"
  wet_days             | "0 or more"
  low                  | "from -273.15 to a million °C"
  high                 | "from -273.15 to a million °C"
  wet_spell            | "from 1 to a million days"
  rain_variation       | "from 0 to 5"
  drift                | "from 0 to a million degrees"
  persistence          | "from 0 to 0.99"
  wet_warming          | "within a million degrees of 0"
  wet_range_ratio      | "from 0.1 to 10"
  rain_per_wet_day     | "from a millionth of a mm to a million"
  wet_sunshine_ratio   | "from 0.1 to 1"
  sunshine_variation   | "from 0 to 0.4"
  sunshine_persistence | "from 0 to 0.99"
  record_low           | "from -273.15 to a million °C"
  record_high          | "from -273.15 to a million °C"
}

pub type MonthFault =
  | out_of_range(Figure)
  | rain_without_wet_days
  | wet_days_without_rain
  | too_many_wet_days
  | low_above_high
  | wet_spell_without_wet_days
  | wet_spell_too_short
  | sunshine_without_latitude
  // These two hold the most that the month can have.
  | sunshine_missing(F64)
  | sunshine_out_of_range(F64)
  | record_low_above_average
  | record_high_below_average

pub data InvalidMonth { month: Month, fault: MonthFault }

InvalidMonth is Shown {
  fn text(self) -> Text {
    reason: Text = match @fault {
      :out_of_range(figure) => "{figure.name} must be {figure.allowed}"
      :rain_without_wet_days => "there is rainfall but no wet days"
      :wet_days_without_rain => "there are wet days but no rainfall"
      :too_many_wet_days => "there are more wet days than the month has days"
      :low_above_high => "the low is above the high"
      :wet_spell_without_wet_days => "there is a wet spell but no wet days"
      :wet_spell_too_short => "there are too few dry days to separate wet spells that short"
      :sunshine_without_latitude => "there is sunshine but no latitude"
      :sunshine_missing(most) => "sunshine is missing, and must be {sunshine_allowed(most)}"
      :sunshine_out_of_range(most) => "sunshine must be {sunshine_allowed(most)}"
      :record_low_above_average => "the record low is above the average low"
      :record_high_below_average => "the record high is below the average high"
    }

    "{@month.title}: {reason}"
  }
}

// The nearest hundredth may itself be too much, so a figure that's sure to pass follows it.
fn sunshine_allowed(most: F64) -> Text {
  if most == 0.0 { return "0, as the sun doesn't rise" }
  "from 0 to about {most.to_fixed(2)} kWh/m² ({rounded_down(most)} at this latitude)"
}

// Returns why these can't be the figures for `month` at `latitude`, or none if they can.
pub fn Figures.fault_at(self, month: Month, latitude: F64?) -> MonthFault? {
  if @fault(month) is some(fault) { return fault }
  degrees = latitude else return @sunshine.map(_ => MonthFault.sunshine_without_latitude)

  most = mean_ceiling(degrees, month)
  sunshine = @sunshine else return :sunshine_missing(most)
  if 0.0 <= sunshine <= most { none } else { :sunshine_out_of_range(most) }
}

// The same, for the faults that don't depend on the latitude.
pub fn Figures.fault(self, month: Month) -> MonthFault? {
  if @out_of_range() is some(figure) { return :out_of_range(figure) }
  if @low > @high { return :low_above_high }
  if @record_low is some(lowest) and lowest > @low { return :record_low_above_average }
  if @record_high is some(highest) and highest < @high { return :record_high_below_average }
  if @wet_days > month.most_days { return :too_many_wet_days }

  if @wet_days == 0.0 {
    if @rain > 0.0 { return :rain_without_wet_days }
    if @wet_spell is not none { return :wet_spell_without_wet_days }
    return none
  }

  if @rain == 0.0 { return :wet_days_without_rain }
  if not (min_rain_per_wet_day <= @rain / @wet_days <= largest_figure) {
    return :out_of_range(:rain_per_wet_day)
  }

  if @wet_spell is some(spell) and spell < shortest_wet_spell(@wet_days, month) {
    return :wet_spell_too_short
  }

  none
}

fn Figures.out_of_range(self) -> Figure? {
  if not is_rainfall(@rain) { return :rain }
  if not (@wet_days >= 0.0) { return :wet_days }
  if not is_temperature(@low) { return :low }
  if not is_temperature(@high) { return :high }
  if @wet_spell is some(spell) and not (1.0 <= spell <= largest_figure) { return :wet_spell }
  if not (0.0 <= @rain_variation <= max_rain_variation) { return :rain_variation }
  if not (0.0 <= @drift <= largest_figure) { return :drift }
  if not (0.0 <= @persistence <= max_persistence) { return :persistence }
  if not (@wet_warming.abs() <= largest_figure) { return :wet_warming }
  if not (min_range_ratio <= @wet_range_ratio <= max_range_ratio) { return :wet_range_ratio }
  if not (min_sunshine_ratio <= @wet_sunshine_ratio <= 1.0) { return :wet_sunshine_ratio }
  if not (0.0 <= @sunshine_variation <= max_sunshine_variation) { return :sunshine_variation }
  if not (0.0 <= @sunshine_persistence <= max_persistence) { return :sunshine_persistence }
  if @record_low is some(lowest) and not is_temperature(lowest) { return :record_low }
  if @record_high is some(highest) and not is_temperature(highest) { return :record_high }
  none
}

pub spec fn have_no_extremes(months: [Figures; 12]) -> Bool {
  every i in 0..12 {
    months[i].record_low is none and months[i].record_high is none
  }
}

// It takes a dry day to separate two wet spells, so a month has at most one more spell than it has
// dry days.
pub fn shortest_wet_spell(wet_days: F64, month: Month) -> F64 {
  wet_days / (month.most_days - wet_days + 1.0)
}
