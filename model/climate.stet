// A year of monthly figures that have been checked.

import ./calendar { Month }
import ./daylight { is_latitude, mean_ceiling }
import ./figures { Figure, Figures, InvalidMonth, MonthFault }

// It has sunshine exactly when it has a latitude.
pub type Climate { pub readonly months: [Figures; 12], pub readonly latitude: F64? }
  claim every i in 0..12 { @months[i].fault(Month.all[i]) is none }
  claim every i in 0..12 { (@months[i].sunshine is none) == (@latitude is none) }

pub data InvalidLatitude { latitude: F64 }

InvalidLatitude is Shown {
  fn text(self) -> Text { "the latitude must be from -90 to 90, and not {@latitude}" }
}

// Takes the figures for January to December, and for sunshine a latitude in degrees north. It
// refuses a latitude that's out of range, and then the first month that has a fault.
pub fn Climate.new(months: [Figures; 12], latitude: F64? = none) -> Climate
    fails InvalidLatitude | InvalidMonth {
  claim (fails InvalidLatitude) == not (-90.0 <= (latitude else 0.0) <= 90.0)
  claim succeeds
    == (not (fails InvalidLatitude)
      and every i in 0..12 { months[i].fault_at(Month.all[i], latitude) is none })
  claim if fails InvalidMonth { month, fault } {
    identical(months[Int(month)].fault_at(month, latitude), some(fault))
      and every i in 0..Int(month) { months[i].fault_at(Month.all[i], latitude) is none }
  }

  claim if fails InvalidMonth { month, fault } {
    is_true_of(fault, months[Int(month)], month, latitude)
      and every i in 0..Int(month) { is_possible(months[i], Month.all[i], latitude) }
  }

  claim if succeeds {
    identical(result.months, months) and identical(result.latitude, latitude)
  }

  claim if succeeds {
    every i in 0..12 { is_possible(months[i], Month.all[i], latitude) }
  }

  if latitude is some(degrees) and not is_latitude(degrees) {
    fail InvalidLatitude { latitude: degrees }
  }

  for i, month in Month.all {
    if months[i].fault_at(month, latitude) is some(fault) { fail InvalidMonth { month, fault } }
  }

  Climate { months, latitude }
}

// What's true of the averages of any real weather. It's written without `Figures.fault`, so that
// a slip there can't hide.
spec fn is_possible(figures: Figures, month: Month, latitude: F64?) -> Bool {
  figures.low <= figures.high
    and (figures.record_low else figures.low) <= figures.low
    and figures.high <= (figures.record_high else figures.high)
    and figures.rain >= 0.0
    and 0.0 <= figures.wet_days <= month.most_days
    and (figures.rain > 0.0) == (figures.wet_days > 0.0)
    and spells_fit(figures, month)
    and sunshine_fits(figures, month, latitude)
}

spec fn sunshine_fits(figures: Figures, month: Month, latitude: F64?) -> Bool {
  degrees = latitude else return figures.sunshine is none
  figures.sunshine is some(sunshine) and 0.0 <= sunshine <= mean_ceiling(degrees, month)
}

// A spell lasts at least a day, and there's a dry day between each and the next. So there can be
// only one more spell than there are dry days, and those must hold all of the wet days.
spec fn spells_fit(figures: Figures, month: Month) -> Bool {
  spell = figures.wet_spell else return true
  dry_days = month.most_days - figures.wet_days
  figures.wet_days > 0.0 and spell >= 1.0 and spell >= figures.wet_days / (dry_days + 1.0)
}

// Says that what a refusal's message tells the user is so.
spec fn is_true_of(fault: MonthFault, figures: Figures, month: Month, latitude: F64?) -> Bool {
  match fault {
    :out_of_range(figure) => not is_in_range(figure, figures)
    :rain_without_wet_days => figures.rain > 0.0 and figures.wet_days == 0.0
    :wet_days_without_rain => figures.wet_days > 0.0 and figures.rain == 0.0
    :too_many_wet_days => figures.wet_days > month.most_days
    :low_above_high => figures.low > figures.high
    :wet_spell_without_wet_days => figures.wet_spell is not none and figures.wet_days == 0.0
    :wet_spell_too_short => figures.wet_days > 0.0 and not spells_fit(figures, month)
    :sunshine_without_latitude => figures.sunshine is not none and latitude is none
    :sunshine_missing(most) => figures.sunshine is none and is_most(most, month, latitude)
    :sunshine_out_of_range(most) => figures.sunshine is some(sunshine)
      and not (0.0 <= sunshine <= most)
      and is_most(most, month, latitude)
    :record_low_above_average => figures.record_low is some(lowest) and lowest > figures.low
    :record_high_below_average => figures.record_high is some(highest) and highest < figures.high
  }
}

spec fn is_most(most: F64, month: Month, latitude: F64?) -> Bool {
  latitude is some(degrees) and identical(most, mean_ceiling(degrees, month))
}

// The ranges that the messages give.
spec fn is_in_range(figure: Figure, figures: Figures) -> Bool {
  match figure {
    :rain => 0.0 <= figures.rain <= 1e6
    :wet_days => figures.wet_days >= 0.0
    :low => -273.15 <= figures.low <= 1e6
    :high => -273.15 <= figures.high <= 1e6
    :wet_spell => 1.0 <= (figures.wet_spell else 1.0) <= 1e6
    :rain_variation => 0.0 <= figures.rain_variation <= 5.0
    :drift => 0.0 <= figures.drift <= 1e6
    :persistence => 0.0 <= figures.persistence <= 0.99
    :wet_warming => -1e6 <= figures.wet_warming <= 1e6
    :wet_range_ratio => 0.1 <= figures.wet_range_ratio <= 10.0
    :rain_per_wet_day => figures.wet_days == 0.0 or 1e-6 <= figures.rain / figures.wet_days <= 1e6
    :wet_sunshine_ratio => 0.1 <= figures.wet_sunshine_ratio <= 1.0
    :sunshine_variation => 0.0 <= figures.sunshine_variation <= 0.4
    :sunshine_persistence => 0.0 <= figures.sunshine_persistence <= 0.99
    :record_low => -273.15 <= (figures.record_low else 0.0) <= 1e6
    :record_high => -273.15 <= (figures.record_high else 0.0) <= 1e6
  }
}

// Nothing else is refused, and nothing else gets through.
pub proof fn accepted_exactly_when_possible_and_in_range(
  figures: Figures,
  month: Month,
  latitude: F64?,
) {
  claim (figures.fault_at(month, latitude) is none)
    == (is_possible(figures, month, latitude)
      and every figure in Figure.all { is_in_range(figure, figures) })
}
