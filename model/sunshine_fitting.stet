// Works out a month's optional figures for sunshine. They're measured in kWh/m² and not in shares
// of the ceiling, so that twilight at the edge of polar night doesn't count as a dazzling day.

import ./climate { Climate }
import ./day { Day }
import ./daylight { ceiling }
import ./evidence { correlation_of, enough_days }
import ./figures { Figures, max_persistence, max_sunshine_variation, min_sunshine_ratio }
import ./numerics
import ./record { Record }
import ./sunshine { Sunshine, variance, weight_of }

// This goes as temperatures do: first the effect of rain, and then what's left. It changes nothing
// without a latitude.
pub fn fit(edit months: [Figures; 12], record: Record, latitude: F64?) {
  if Sunshine.of(Climate(months, latitude)) is some(rough) {
    for i in 0..12 { fit_wet_ratio(edit months[i], i + 1, record, rough) }
  }

  if Sunshine.of(Climate(months, latitude)) is some(model) {
    for i in 0..12 { fit_dullness(edit months[i], i + 1, record, model) }
  }
}

type Reading { is_wet: Bool, sunshine: F64, ceiling: F64, usual_share: F64 }

// Returns none if the day has no reading, or if the model gives it no sunshine to vary.
fn Reading.of(day: Day, model: Sunshine) -> Reading? {
  sunshine = try day.sunshine
  most = ceiling(model.latitude, day.date)
  usual_share = model.usual_share(day.date, day.is_wet)
  if most * usual_share == 0.0 { return none }
  Reading { is_wet: day.is_wet, sunshine, ceiling: most, usual_share }
}

fn Reading.departure(self) -> F64 { @sunshine - @ceiling * @usual_share }

fn readings_in(month: Int, record: Record, model: Sunshine) -> (List<Reading>, List<Reading>) {
  all = record.days.filter_map(day => if day.date.month == month {
    Reading.of(day, model)
  } else {
    none
  })

  (all.filter(reading => reading.is_wet), all.filter(reading => not reading.is_wet))
}

fn fit_wet_ratio(edit figures: Figures, month: Int, record: Record, model: Sunshine) {
  (wet, dry) = readings_in(month, record, model)
  if min(wet.size, dry.size) < enough_days { return }

  (wet_share, dry_share) = (mean_share(wet), mean_share(dry))
  if wet_share + dry_share > 0.0 {
    figures.wet_sunshine_ratio = (wet_share / dry_share).clamp(min_sunshine_ratio, 1.0)
  }
}

fn mean_share(readings: [Reading]) -> F64 {
  readings.sum(reading => reading.sunshine) / readings.sum(reading => reading.ceiling)
}

// `model` has the month's fitted `wet_sunshine_ratio`.
fn fit_dullness(edit figures: Figures, month: Int, record: Record, model: Sunshine) {
  (wet, dry) = readings_in(month, record, model)
  all = wet + dry
  if all.size < enough_days { return }

  // Wet days and dry ones are at different places on the curve, so they vary by different amounts.
  groups = [Group.of(wet), Group.of(dry)].filter_map(group => group)
  squares = all.sum(reading => reading.departure().powi(2)) * F64(all.size) / F64(all.size - 1)
  variation = variation_for(squares, groups)
  figures.sunshine_variation = variation

  var pairs = List<(F64, F64)>()
  for i, day in record.days {
    if day.date.month != month or not record.has_eve_of(i) { continue }
    if Reading.of(record.days[i - 1], model) is some(eve)
        and Reading.of(day, model) is some(today) {
      pairs.push((eve.departure(), today.departure()))
    }
  }

  // The curve weakens a correlation. Two days have as much in common as the whole variance would
  // be if brightness had only the weight that persists.
  if correlation_of(pairs) is some(correlation) and weight_of(variation) > 0.0 {
    persisting = variation_for(correlation * squares_for(variation, groups), groups)
    figures.sunshine_persistence =
      min(weight_of(persisting) / weight_of(variation), max_persistence)
  }
}

// Some readings' mean usual share, and the sum of the squares of their ceilings.
type Group { usual_share: F64, ceiling_squares: F64 }

fn Group.of(readings: [Reading]) -> Group? {
  if readings.is_empty() { return none }
  Group {
    usual_share: readings.sum(reading => reading.usual_share) / F64(readings.size),
    ceiling_squares: readings.sum(reading => reading.ceiling.powi(2)),
  }
}

// Returns what the squares of the readings' departures should add up to.
fn squares_for(variation: F64, groups: [Group]) -> F64 {
  groups.sum(group => group.ceiling_squares * variance(group.usual_share, variation))
}

// Undoes `squares_for`, within the allowed range.
fn variation_for(squares: F64, groups: [Group]) -> F64 {
  numerics.solve(squares, 0.0, max_sunshine_variation, variation => squares_for(variation, groups))
}
