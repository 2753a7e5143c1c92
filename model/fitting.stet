// Works out a climate from a sample record.

import ./calendar { Month }
import ./climate { Climate, InvalidLatitude }
import ./day { Day, largest_figure }
import ./daylight { mean_ceiling }
import ./evidence { MissingMonth, TooFewDays, TooFewReadings, correlation_of, enough_days }
import ./figures {
  Figures, InvalidMonth, have_no_extremes, max_persistence, max_rain_variation, max_range_ratio,
  min_rain_per_wet_day, min_range_ratio, shortest_wet_spell,
}
import ./rain { Rain }
import ./record {
  Record, Summary, adjoined_wet_days, count_in_month, has_month, has_temperatures_in_range,
  readings_in_month,
}
import ./sunshine_fitting
import ./temperature { Temperature }

// Each pass needs the one before: the averages give the seasonal course, the effect of rain is
// measured from that course, and the drift is what's left after both.
pub fn fit(record: Record, latitude: F64?) -> Climate
    fails MissingMonth | TooFewDays | TooFewReadings | InvalidLatitude | InvalidMonth {
  claim (fails MissingMonth) == any i in 0..12 { not has_month(record.days, i) }
  claim if fails MissingMonth { month } {
    not has_month(record.days, Int(month))
      and every i in 0..Int(month) { has_month(record.days, i) }
  }

  claim (fails TooFewDays)
    == (not (fails MissingMonth) and any i in 0..12 { count_in_month(record.days, i) < 10 })
  claim if fails TooFewDays { month } {
    count_in_month(record.days, Int(month)) < 10
      and every i in 0..Int(month) { count_in_month(record.days, i) >= 10 }
  }

  claim (fails TooFewReadings)
    == (not (fails MissingMonth)
      and not (fails TooFewDays)
      and latitude is not none
      and any i in 0..12 { readings_in_month(record.days, i) < 10 })
  claim if fails TooFewReadings { month } {
    readings_in_month(record.days, Int(month)) < 10
      and every i in 0..Int(month) { readings_in_month(record.days, i) >= 10 }
  }

  claim if fails InvalidLatitude(_) { not (-90.0 <= (latitude else 0.0) <= 90.0) }
  claim if succeeds { identical(result.latitude, latitude) }
  claim if succeeds { have_no_extremes(result.months) }
  claim if succeeds {
    every i in 0..12 {
      result.months[i].wet_spell is none or adjoined_wet_days(record.days, i) >= 5
    }
  }

  claim if fails InvalidMonth { fault: :out_of_range(:low | :high), .. } {
    not has_temperatures_in_range(record.days)
  }

  summaries = evidence.summaries(record, latitude is not none)
  var months = averages(summaries, record.adjoined_wet_counts(), latitude)
  fit_wet_days(edit months, record, latitude)
  fit_drifts(edit months, record, latitude)
  sunshine_fitting.fit(edit months, record, latitude)
  Climate(months, latitude)
}

// Returns the figures that the summaries give. `adjoined` has how many of each month's wet days
// have a known day beside them.
fn averages(summaries: [Summary], adjoined: [Int; 12], latitude: F64?) -> [Figures; 12] {
  proved require summaries.size == 12
  claim have_no_extremes(result)
  claim every i in 0..12 {
    identical((result[i].low, result[i].high), (summaries[i].low, summaries[i].high))
      and (result[i].wet_spell is none or adjoined[i] >= 5)
  }

  var months = [Figures { rain: 0.0, wet_days: 0.0, low: 0.0, high: 0.0 }; 12]
  for i, summary in summaries {
    months[i] = Figures {
      rain: rain_of(summary),
      wet_days: summary.wet_days,
      low: summary.low,
      high: summary.high,
      wet_spell: wet_spell_of(summary, Month.all[i], adjoined[i]),
      sunshine: sunshine_of(summary, Month.all[i], latitude),
    }
  }

  months
}

fn wet_spell_of(summary: Summary, month: Month, adjoined: Int) -> F64? {
  if adjoined < enough_days { return none }

  // In a record with gaps, the spells that can be seen may be too short to hold all the wet days.
  max(try summary.wet_spell, shortest_wet_spell(summary.wet_days, month))
}

// Rounding can take the mean of days that are all at their ceilings just past the month's most.
fn sunshine_of(summary: Summary, month: Month, latitude: F64?) -> F64? {
  most = mean_ceiling(try latitude, month)
  sunshine = try summary.sunshine
  if sunshine <= most * (1.0 + 1e-9) { min(sunshine, most) } else { sunshine }
}

// Rounding can take a month's rain just past a limit that its days only reach, so rain that's
// within a billionth of one is brought back. Any further out, it's left to be refused.
fn rain_of(summary: Summary) -> F64 {
  // The check divides by the wet days, which rounds again.
  margin = 1.0 + 4.0 * F64.epsilon()
  least = min_rain_per_wet_day * summary.wet_days * margin
  most = largest_figure * min(summary.wet_days / margin, 1.0)
  nearest = summary.rain.clamp(least, most)
  if nearest.is_near(summary.rain, 1e-9 * nearest) { nearest } else { summary.rain }
}

fn temperature_of(climate: Climate, index: Int) -> Temperature {
  Temperature(climate, index, Rain(climate.months[index], Month.all[index]).wet_share)
}

fn mean(days: [Day], measure: fn(Day) -> F64) -> F64 { days.sum(measure) / F64(days.size) }

// Fits how much each month's wet days vary, and how their temperatures differ from dry ones'.
fn fit_wet_days(edit months: [Figures; 12], record: Record, latitude: F64?) {
  for i in 0..12 {
    days = record.days.filter(day => day.date.month == i + 1)
    (wet, dry) = (days.filter(day => day.is_wet), days.filter(day => not day.is_wet))
    if wet.size >= enough_days { months[i].rain_variation = rain_variation(wet) }
    if min(wet.size, dry.size) >= enough_days {
      fit_rain_effect(edit months[i], wet, dry, temperature_of(Climate(months, latitude), i))
    }
  }
}

fn rain_variation(wet: [Day]) -> F64 {
  usual = mean(wet, day => day.rain)
  squares = wet.sum(day => (day.rain / usual - 1.0).powi(2))
  min((squares / F64(wet.size - 1)).sqrt(), max_rain_variation)
}

// `temperature` has the old `wet_warming`, so the difference that's left is a correction to it.
fn fit_rain_effect(edit figures: Figures, wet: [Day], dry: [Day], temperature: Temperature) {
  wet_warmth = mean(wet, day => temperature.warmth_of(day))
  dry_warmth = mean(dry, day => temperature.warmth_of(day))
  figures.wet_warming += wet_warmth - dry_warmth

  (wet_range, dry_range) = (mean(wet, day => day.range()), mean(dry, day => day.range()))
  if wet_range + dry_range > 0.0 {
    figures.wet_range_ratio = (wet_range / dry_range).clamp(min_range_ratio, max_range_ratio)
  }
}

// Fits how far each month's temperatures drift from the usual, and for how long.
fn fit_drifts(edit months: [Figures; 12], record: Record, latitude: F64?) {
  climate = Climate(months, latitude)
  temperatures = List.filled_by(12, i => temperature_of(climate, i))
  warmths = record.days.map(day => temperatures[day.date.month - 1].warmth_of(day))
  for i in 0..12 { fit_drift(edit months[i], i + 1, record, warmths) }
}

// `warmths` has how much warmer than usual each of the record's days is.
fn fit_drift(edit figures: Figures, month: Int, record: Record, warmths: [F64]) {
  var all = List<F64>(), pairs = List<(F64, F64)>()
  for i, day in record.days {
    if day.date.month != month { continue }
    all.push(warmths[i])
    if record.has_eve_of(i) { pairs.push((warmths[i - 1], warmths[i])) }
  }

  figures.drift = (all.sum(x => x * x) / F64(all.size - 1)).sqrt()

  if correlation_of(pairs) is some(correlation) {
    figures.persistence = correlation.clamp(0.0, max_persistence)
  }
}
