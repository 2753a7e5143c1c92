import /tests/helpers/climates { climate_refusal, mild }
import ./figures {
  max_persistence, max_rain_variation, max_range_ratio, max_sunshine_variation, min_range_ratio,
  min_sunshine_ratio,
}

fn refusal_in(month: Month, figures: Figures) -> Text {
  var months = [mild; 12]
  months[Int(month)] = figures
  climate_refusal(months)
}

test "a contradiction is refused in whichever month it's in" {
  month = each(Month.all)
  (figures, reason) = each(
    (Figures { ..mild, wet_days: 0.0 }, "there is rainfall but no wet days"),
    (Figures { ..mild, rain: 0.0 }, "there are wet days but no rainfall"),
    (Figures { ..mild, wet_days: 31.5 }, "there are more wet days than the month has days"),
    (Figures { ..mild, low: 15.1 }, "the low is above the high"),
    (Figures { ..mild, record_low: 5.1 }, "the record low is above the average low"),
    (Figures { ..mild, record_high: 14.9 }, "the record high is below the average high"),
    (
      Figures { ..mild, rain: 0.0, wet_days: 0.0, wet_spell: 2.0 },
      "there is a wet spell but no wet days",
    ),
    (
      Figures { ..mild, wet_days: 25.0, wet_spell: 2.0 },
      "there are too few dry days to separate wet spells that short",
    ),
  )

  expect refusal_in(month, figures) == "{month.title}: {reason}"
}

test "a figure that's out of range is named" {
  bad = each(-2e6, 2e6, F64.nan(), F64.infinity())
  (figures, name) = each(
    (Figures { ..mild, rain: bad }, "rain"),
    (Figures { ..mild, wet_days: -bad.abs() }, "wet_days"),
    (Figures { ..mild, low: bad }, "low"),
    (Figures { ..mild, high: bad }, "high"),
    (Figures { ..mild, wet_spell: bad }, "wet_spell"),
    (Figures { ..mild, rain_variation: bad }, "rain_variation"),
    (Figures { ..mild, drift: bad }, "drift"),
    (Figures { ..mild, persistence: bad }, "persistence"),
    (Figures { ..mild, wet_warming: bad }, "wet_warming"),
    (Figures { ..mild, wet_range_ratio: bad }, "wet_range_ratio"),
    (Figures { ..mild, wet_days: 1e-320 }, "rain_per_wet_day"),
    (Figures { ..mild, rain: 5e-324 }, "rain_per_wet_day"),
    (Figures { ..mild, wet_sunshine_ratio: bad }, "wet_sunshine_ratio"),
    (Figures { ..mild, sunshine_variation: bad }, "sunshine_variation"),
    (Figures { ..mild, sunshine_persistence: bad }, "sunshine_persistence"),
    (Figures { ..mild, record_low: bad }, "record_low"),
    (Figures { ..mild, record_high: bad }, "record_high"),
  )

  expect refusal_in(:may, figures).starts_with("May: {name} must be ")
}

test "the first month with a fault is the one that's named" {
  expect Climate([Figures { ..mild, wet_days: 30.5 }; 12]) fails InvalidMonth {
    month: :february,
    fault: :too_many_wet_days,
  }
}

test refusal_in {
  :june, Figures { rain: 0.0, wet_days: 0.0, low: 20.0, high: 20.0 } => "accepted"
  :july, Figures { ..mild, wet_days: 31.0, wet_spell: 31.0 }         => "accepted"
  :july, Figures { ..mild, wet_days: 16.0, wet_spell: 1.0 }          => "accepted"
  :july, Figures { ..mild, wet_days: 0.2, wet_spell: 2.0 }           => "accepted"
  :february, Figures { ..mild, wet_days: 29.0 }                      => "accepted"
  :july, Figures { ..mild, wet_spell: 0.9 }                          => "July: wet_spell must be from 1 to a million days"
}

// The claims share their formula with the code, so this lays the days out instead.
test "whole wet spells are accepted exactly when they fit in the month" {
  for month in Month.all {
    length = month.days_in(2000)
    for wet_days in 1..=length {
      for spells in 1..=wet_days {
        tightest = "#.".repeat(spells - 1) + "#".repeat(wet_days - (spells - 1))
        figures = Figures {
          ..mild,
          wet_days: F64(wet_days),
          wet_spell: F64(wet_days) / F64(spells),
        }

        expected: Text = if tightest.size <= length {
          "accepted"
        } else {
          "{month.title}: there are too few dry days to separate wet spells that short"
        }

        expect refusal_in(month, figures) == expected
      }
    }
  }
}

test "a refusal gives the range that's enforced" {
  expect Figure.all.map(figure => "{figure.name}: {figure.allowed}") == [
    "rain: from 0 to a million mm",
    "wet_days: 0 or more",
    "low: from -273.15 to a million °C",
    "high: from -273.15 to a million °C",
    "wet_spell: from 1 to a million days",
    "rain_variation: from 0 to {max_rain_variation}",
    "drift: from 0 to a million degrees",
    "persistence: from 0 to {max_persistence}",
    "wet_warming: within a million degrees of 0",
    "wet_range_ratio: from {min_range_ratio} to {max_range_ratio}",
    "rain_per_wet_day: from a millionth of a mm to a million",
    "wet_sunshine_ratio: from {min_sunshine_ratio} to 1",
    "sunshine_variation: from 0 to {max_sunshine_variation}",
    "sunshine_persistence: from 0 to {max_persistence}",
    "record_low: from -273.15 to a million °C",
    "record_high: from -273.15 to a million °C",
  ]
}
