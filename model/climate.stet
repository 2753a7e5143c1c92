// A year of monthly figures that have been checked.

import ./calendar { Month }
import ./figures { Figures, InvalidMonth }

pub type Climate { pub readonly months: [Figures; 12] }

// Takes the figures for January to December, and refuses the first month that has a fault.
pub fn Climate.new(months: [Figures; 12]) -> Climate fails InvalidMonth {
  claim succeeds == every i in 0..12 { months[i].fault(Month.all[i]) is none }
  claim if fails InvalidMonth { month, fault } { months[Int(month)].fault(month) == fault }
  claim if succeeds { identical(result.months, months) }
  claim if succeeds {
    every i in 0..12 { is_possible(months[i], Month.all[i]) }
  }

  for i, month in Month.all {
    if months[i].fault(month) is some(fault) { fail InvalidMonth { month, fault } }
  }

  Climate { months }
}

// What's true of the averages of any real weather. It's written without `Figures.fault`, so that
// a slip there can't hide.
spec fn is_possible(figures: Figures, month: Month) -> Bool {
  figures.low <= figures.high
    and figures.rain >= 0.0
    and 0.0 <= figures.wet_days <= month.most_days
    and (figures.rain > 0.0) == (figures.wet_days > 0.0)
}

// Any month whose four main figures are possible, and of an earthly size, is accepted.
pub proof fn ordinary_figures_are_accepted(
  rain: F64,
  wet_days: F64,
  low: F64,
  high: F64,
  month: Month,
) {
  require is_possible(Figures { rain, wet_days, low, high }, month)
  require -100.0 <= low, high <= 100.0
  require rain == 0.0 or (0.01 <= rain <= 10_000.0 and wet_days >= 0.1)
  claim Figures { rain, wet_days, low, high }.fault(month) is none
}
