// Generates endless daily weather from monthly summaries. Rain is in millimetres, temperatures are
// in degrees Celsius, and sunshine is in kWh/m².

pub module

import ./model/calendar
import ./model/climate
import ./model/comparison
import ./model/day
import ./model/evidence
import ./model/figures
import ./model/fitting
import ./model/generator
import ./model/neighbors
import ./model/record {
  adjoined_wet_days, count_in_month, has_month, has_repeat, has_temperatures_in_range,
  readings_in_month, repeats,
}
import ./model/site

pub type MonthNumber = calendar.MonthNumber

pub type Month = calendar.Month
pub type Date = calendar.Date
pub type Day = day.Day
pub type InvalidDay = day.InvalidDay
pub type DayFault = day.DayFault

pub type Figures = figures.Figures
pub type Climate = climate.Climate
pub type InvalidLatitude = climate.InvalidLatitude
pub type InvalidMonth = figures.InvalidMonth
pub type MonthFault = figures.MonthFault
pub type Figure = figures.Figure

pub type Site = site.Site
pub type Generator = generator.Generator
pub type Place = neighbors.Place
pub type Reach = neighbors.Reach
pub type InvalidLayout = generator.InvalidLayout
pub type InvalidScript = generator.InvalidScript
pub type ScriptFault = generator.ScriptFault

pub type Comparison = comparison.Comparison
pub type Row = comparison.Row
pub type Summary = record.Summary
pub type Week = record.Week
pub type RepeatedDate = record.RepeatedDate
pub type MissingMonth = evidence.MissingMonth
pub type TooFewDays = evidence.TooFewDays
pub type TooFewReadings = evidence.TooFewReadings

// Works out a climate from days that were observed at one site. They may be in any order, and have
// gaps, but must have at least 10 days in each of the twelve months, over all years together.
// Given a latitude, it finds the sunshine too, and needs as many readings of that. It gives no
// record low or high, since a sample's extremes would be too narrow. It gives a month a wet spell
// only if five of its wet days have a known day beside them.
pub fn fit(days: [Day], latitude: F64? = none) -> Climate
    fails RepeatedDate | MissingMonth | TooFewDays | TooFewReadings | InvalidLatitude | InvalidMonth {
  claim (fails RepeatedDate) == has_repeat(days)
  claim if fails RepeatedDate { date } { repeats(days, date) }
  claim (fails MissingMonth) == (not has_repeat(days) and any i in 0..12 { not has_month(days, i) })
  claim if fails MissingMonth { month } {
    not has_month(days, Int(month)) and every i in 0..Int(month) { has_month(days, i) }
  }

  claim (fails TooFewDays)
    == (not has_repeat(days)
      and every i in 0..12 { has_month(days, i) }
      and any i in 0..12 { count_in_month(days, i) < 10 })
  claim if fails TooFewDays { month } {
    count_in_month(days, Int(month)) < 10
      and every i in 0..Int(month) { count_in_month(days, i) >= 10 }
  }

  claim (fails TooFewReadings)
    == (not has_repeat(days)
      and every i in 0..12 { count_in_month(days, i) >= 10 }
      and latitude is not none
      and any i in 0..12 { readings_in_month(days, i) < 10 })
  claim if fails TooFewReadings { month } {
    readings_in_month(days, Int(month)) < 10
      and every i in 0..Int(month) { readings_in_month(days, i) >= 10 }
  }

  claim if fails InvalidLatitude(_) { not (-90.0 <= (latitude else 0.0) <= 90.0) }
  claim if succeeds { identical(result.latitude, latitude) }
  claim if succeeds { figures.have_no_extremes(result.months) }

  // No wet spell is decided by just a few days.
  claim if succeeds {
    every i in 0..12 {
      result.months[i].wet_spell is none or adjoined_wet_days(days, i) >= 5
    }
  }

  // A low or a high is never refused unless some day's is out of range.
  claim if fails InvalidMonth { fault: :out_of_range(:low | :high), .. } {
    not has_temperatures_in_range(days)
  }

  sample = record.Record(days)
  proof record.adjoined_in_any_order(days, sample.days)
  fitting.fit(sample, latitude)
}

// Compares the spells and averages of one site's days with those that its climate asks for, and
// finds their darkest week. The days may be in any order, and have gaps.
pub fn compare(requested: Climate, days: [Day]) -> Comparison fails RepeatedDate {
  claim fails == has_repeat(days)
  claim if fails RepeatedDate { date } { repeats(days, date) }
  claim if succeeds {
    every i, row in result.months {
      row.asks_for(requested.months[i]) and (row.actual is not none) == has_month(days, i)
    }
  }

  claim if succeeds {
    (result.year.actual is not none) == every i in 0..12 { has_month(days, i) }
  }

  comparison.of(requested, record.Record(days))
}
