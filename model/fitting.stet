// Works out a climate from a sample record.

import ./calendar { Month }
import ./climate { Climate, InvalidLatitude }
import ./day { Day, is_temperature, largest_figure }
import ./daylight { mean_ceiling }
import ./figures {
  Figures, InvalidMonth, have_no_records, max_persistence, max_rain_variation, max_range_ratio,
  min_rain_per_wet_day, min_range_ratio, shortest_wet_spell,
}
import ./rain { Rain }
import ./record {
  Record, Summary, adjoined_wet_days, count_in_month, has_month, has_temperatures_in_range,
  readings_in_month,
}
import ./sunshine { Sunshine }
import ./sunshine_fitting { fit_dullness, fit_wet_ratio }
import ./temperature { Temperature }

// A month needs this many days, over all of the record's years. With fewer, they're too often all
// wet or all dry by chance, and the month would then be so for ever. Sunshine needs as many
// readings.
const fewest_days_in_month = 10

// A figure for variety keeps its default unless it has this many days to go on. Otherwise a month
// with one wet day in the sample would have that very amount on every wet day for ever.
pub const enough_days = 5

pub data MissingMonth { month: Month }

MissingMonth is Shown {
  fn text(self) -> Text { "{@month.title}: the record has no days in this month" }
}

pub data TooFewDays { month: Month }

TooFewDays is Shown {
  fn text(self) -> Text {
    "{@month.title}: the record has fewer than {fewest_days_in_month} days in this month"
  }
}

pub data TooFewReadings { month: Month }

TooFewReadings is Shown {
  fn text(self) -> Text {
    "{@month.title}: the record has fewer than {fewest_days_in_month} readings of sunshine in this month"
  }
}

// Each pass needs the one before: the averages give the seasonal course, the effect of rain is
// measured from that course, and the drift is what's left after both.
pub fn fit(record: Record, latitude: F64?) -> Climate
    fails MissingMonth | TooFewDays | TooFewReadings | InvalidLatitude | InvalidMonth {
  claim (fails MissingMonth) == any i in 0..12 { not has_month(record.days, i) }
  claim if fails MissingMonth { month } {
    not has_month(record.days, Int(month))
      and every i in 0..Int(month) { has_month(record.days, i) }
  }

  claim (fails TooFewDays)
    == (not (fails MissingMonth) and any i in 0..12 { count_in_month(record.days, i) < 10 })
  claim if fails TooFewDays { month } {
    count_in_month(record.days, Int(month)) < 10
      and every i in 0..Int(month) { count_in_month(record.days, i) >= 10 }
  }

  claim (fails TooFewReadings)
    == (not (fails MissingMonth)
      and not (fails TooFewDays)
      and latitude is not none
      and any i in 0..12 { readings_in_month(record.days, i) < 10 })
  claim if fails TooFewReadings { month } {
    readings_in_month(record.days, Int(month)) < 10
      and every i in 0..Int(month) { readings_in_month(record.days, i) >= 10 }
  }

  claim if fails InvalidLatitude(_) { not (-90.0 <= (latitude else 0.0) <= 90.0) }
  claim if succeeds { identical(result.latitude, latitude) }
  claim if succeeds { have_no_records(result.months) }
  claim if succeeds {
    every i in 0..12 {
      result.months[i].wet_spell is none or adjoined_wet_days(record.days, i) >= 5
    }
  }

  claim if fails InvalidMonth { fault: :out_of_range(:low | :high), .. } {
    not has_temperatures_in_range(record.days)
  }

  var months = [Figures { rain: 0.0, wet_days: 0.0, low: 0.0, high: 0.0 }; 12]
  for i, summary in record.summaries() {
    invariant if has_temperatures_in_range(record.days) { are_in_range(months) }

    month = Month.all[i]
    months[i] = averages(summary else fail MissingMonth { month }, month, latitude)
  }

  for i, count in record.day_counts() {
    if count < fewest_days_in_month { fail TooFewDays { month: Month.all[i] } }
  }

  if latitude is not none {
    for i, count in record.reading_counts() {
      if count < fewest_days_in_month { fail TooFewReadings { month: Month.all[i] } }
    }
  }

  adjoined = record.adjoined_wet_counts()
  for i, count in adjoined {
    invariant every j in 0..i { months[j].wet_spell is none or adjoined[j] >= 5 }

    if count < enough_days { months[i].wet_spell = none }
  }

  for i in 0..12 {
    days = record.days.filter(day => day.date.month == i + 1)
    (wet, dry) = (days.filter(day => day.is_wet), days.filter(day => not day.is_wet))
    if wet.size >= enough_days { months[i].rain_variation = rain_variation(wet) }
    if min(wet.size, dry.size) >= enough_days {
      fit_rain_effect(edit months[i], wet, dry, temperature_of(months, latitude, i))
    }
  }

  temperatures = List.filled_by(12, i => temperature_of(months, latitude, i))
  warmths = record.days.map(day => temperatures[day.date.month - 1].warmth_of(day))
  for i in 0..12 { fit_drift(edit months[i], i + 1, record, warmths) }

  // Sunshine goes the same way: first the effect of rain, and then what's left.
  if Sunshine.of(Climate(months, latitude)) is some(rough) {
    for i in 0..12 { fit_wet_ratio(edit months[i], i + 1, record, rough) }
  }

  if Sunshine.of(Climate(months, latitude)) is some(model) {
    for i in 0..12 { fit_dullness(edit months[i], i + 1, record, model) }
  }

  prove every j in 0..12 { months[j].wet_spell is none or adjoined[j] >= 5 }
  Climate(months, latitude)
}

// Says that no month's low or high would be refused.
spec fn are_in_range(months: [Figures; 12]) -> Bool {
  every i in 0..12 {
    is_temperature(months[i].low) and is_temperature(months[i].high)
  }
}

fn averages(summary: Summary, month: Month, latitude: F64?) -> Figures {
  // In a record with gaps, the spells that can be seen may be too short to hold all the wet days.
  shortest = shortest_wet_spell(summary.wet_days, month)
  Figures {
    rain: rain_of(summary),
    wet_days: summary.wet_days,
    low: summary.low,
    high: summary.high,
    wet_spell: summary.wet_spell.map(spell => max(spell, shortest)),
    sunshine: sunshine_of(summary, month, latitude),
  }
}

// Rounding can take the mean of days that are all at their ceilings just past the month's most.
fn sunshine_of(summary: Summary, month: Month, latitude: F64?) -> F64? {
  most = mean_ceiling(try latitude, month)
  sunshine = try summary.sunshine
  if sunshine <= most * (1.0 + 1e-9) { min(sunshine, most) } else { sunshine }
}

// Rounding can take a month's rain just past a limit that its days only reach, so rain that's
// within a billionth of one is brought back. Any further out, it's left to be refused.
fn rain_of(summary: Summary) -> F64 {
  // The check divides by the wet days, which rounds again.
  margin = 1.0 + 4.0 * F64.epsilon()
  least = min_rain_per_wet_day * summary.wet_days * margin
  most = largest_figure * min(summary.wet_days / margin, 1.0)
  nearest = summary.rain.clamp(least, most)
  if nearest.is_near(summary.rain, 1e-9 * nearest) { nearest } else { summary.rain }
}

fn temperature_of(months: [Figures; 12], latitude: F64?, index: Int) -> Temperature {
  claim if fails InvalidLatitude(_) { not (-90.0 <= (latitude else 0.0) <= 90.0) }
  claim if fails InvalidMonth { fault: :out_of_range(:low | :high), .. } {
    not are_in_range(months)
  }

  climate = Climate(months, latitude)
  Temperature(climate, index, Rain(climate.months[index], Month.all[index]).wet_share)
}

fn mean(days: [Day], measure: fn(Day) -> F64) -> F64 { days.sum(measure) / F64(days.size) }

fn rain_variation(wet: [Day]) -> F64 {
  usual = mean(wet, day => day.rain)
  squares = wet.sum(day => (day.rain / usual - 1.0).powi(2))
  min((squares / F64(wet.size - 1)).sqrt(), max_rain_variation)
}

// `temperature` has the old `wet_warming`, so the difference that's left is a correction to it.
fn fit_rain_effect(edit figures: Figures, wet: [Day], dry: [Day], temperature: Temperature) {
  wet_warmth = mean(wet, day => temperature.warmth_of(day))
  dry_warmth = mean(dry, day => temperature.warmth_of(day))
  figures.wet_warming += wet_warmth - dry_warmth

  (wet_range, dry_range) = (mean(wet, day => day.range()), mean(dry, day => day.range()))
  if wet_range + dry_range > 0.0 {
    figures.wet_range_ratio = (wet_range / dry_range).clamp(min_range_ratio, max_range_ratio)
  }
}

// `warmths` has how much warmer than usual each of the record's days is.
fn fit_drift(edit figures: Figures, month: Int, record: Record, warmths: [F64]) {
  var all = List<F64>(), pairs = List<(F64, F64)>()
  for i, day in record.days {
    if day.date.month != month { continue }
    all.push(warmths[i])
    if record.has_eve_of(i) { pairs.push((warmths[i - 1], warmths[i])) }
  }

  figures.drift = (all.sum(x => x * x) / F64(all.size - 1)).sqrt()

  if correlation_of(pairs) is some(correlation) {
    figures.persistence = correlation.clamp(0.0, max_persistence)
  }
}

// Each pair has a day's departure from the usual, after its eve's. Returns none if they're too few,
// or don't vary.
pub fn correlation_of(pairs: [(F64, F64)]) -> F64? {
  spread = (pairs.sum(((eve, _)) => eve * eve) * pairs.sum(((_, today)) => today * today)).sqrt()
  if not (pairs.size >= enough_days and spread > 0.0) { return none }
  pairs.sum(((eve, today)) => eve * today) / spread
}
