// A year of monthly figures that have been checked.

import ./calendar { Month }
import ./figures { Figure, Figures, InvalidMonth, MonthFault }

pub type Climate { pub readonly months: [Figures; 12] }
  claim every i in 0..12 { @months[i].fault(Month.all[i]) is none }

// Takes the figures for January to December, and refuses the first month that has a fault.
pub fn Climate.new(months: [Figures; 12]) -> Climate fails InvalidMonth {
  claim succeeds == every i in 0..12 { months[i].fault(Month.all[i]) is none }
  claim if fails InvalidMonth { month, fault } { months[Int(month)].fault(month) == fault }
  claim if fails InvalidMonth { month, fault } {
    is_true_of(fault, months[Int(month)], month)
      and every i in 0..Int(month) { is_possible(months[i], Month.all[i]) }
  }

  claim if succeeds { identical(result.months, months) }
  claim if succeeds {
    every i in 0..12 { is_possible(months[i], Month.all[i]) }
  }

  for i, month in Month.all {
    if months[i].fault(month) is some(fault) { fail InvalidMonth { month, fault } }
  }

  Climate { months }
}

// What's true of the averages of any real weather. It's written without `Figures.fault`, so that
// a slip there can't hide.
spec fn is_possible(figures: Figures, month: Month) -> Bool {
  figures.low <= figures.high
    and figures.rain >= 0.0
    and 0.0 <= figures.wet_days <= month.most_days
    and (figures.rain > 0.0) == (figures.wet_days > 0.0)
    and spells_fit(figures, month)
}

// A spell lasts at least a day, and there's a dry day between each and the next. So there can be
// only one more spell than there are dry days, and those must hold all of the wet days.
spec fn spells_fit(figures: Figures, month: Month) -> Bool {
  spell = figures.wet_spell else return true
  dry_days = month.most_days - figures.wet_days
  figures.wet_days > 0.0 and spell >= 1.0 and spell >= figures.wet_days / (dry_days + 1.0)
}

// Says that what a refusal's message tells the user is so.
spec fn is_true_of(fault: MonthFault, figures: Figures, month: Month) -> Bool {
  match fault {
    :out_of_range(figure) => not is_in_range(figure, figures)
    :rain_without_wet_days => figures.rain > 0.0 and figures.wet_days == 0.0
    :wet_days_without_rain => figures.wet_days > 0.0 and figures.rain == 0.0
    :too_many_wet_days => figures.wet_days > month.most_days
    :low_above_high => figures.low > figures.high
    :wet_spell_without_wet_days => figures.wet_spell is not none and figures.wet_days == 0.0
    :wet_spell_too_short => figures.wet_days > 0.0 and not spells_fit(figures, month)
  }
}

// The ranges that the messages give.
spec fn is_in_range(figure: Figure, figures: Figures) -> Bool {
  match figure {
    :rain => 0.0 <= figures.rain <= 1e6
    :wet_days => figures.wet_days >= 0.0
    :low => -273.15 <= figures.low <= 1e6
    :high => -273.15 <= figures.high <= 1e6
    :wet_spell => 1.0 <= (figures.wet_spell else 1.0) <= 1e6
    :rain_variation => 0.0 <= figures.rain_variation <= 5.0
    :drift => 0.0 <= figures.drift <= 1e6
    :persistence => 0.0 <= figures.persistence <= 0.99
    :wet_warming => -1e6 <= figures.wet_warming <= 1e6
    :wet_range_ratio => 0.1 <= figures.wet_range_ratio <= 10.0
    :rain_per_wet_day => figures.wet_days == 0.0 or 1e-6 <= figures.rain / figures.wet_days <= 1e6
  }
}

// Nothing else is refused, and nothing else gets through.
pub proof fn accepted_exactly_when_possible_and_in_range(figures: Figures, month: Month) {
  claim (figures.fault(month) is none)
    == (is_possible(figures, month) and every figure in Figure.all { is_in_range(figure, figures) })
}
