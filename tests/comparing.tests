// Rain and temperatures in a comparison, and how it prints.
import weather { Climate, Comparison, Day, Figures, Row, Summary }
import ./helpers/climates { mild, seasonal }
import ./helpers/draws { Level }
import ./helpers/runs { new_year, years_of }

fn is_within(actual: F64?, requested: F64?, share: F64) -> Bool {
  actual is some(a) and requested is some(r) and a.is_near(r, share * r)
}

// Cuts a record into spells the obvious way, and returns their lengths.
fn spells(record: [Day], is_wet: Bool) -> List<Int> {
  var lengths = List<Int>()
  for i, day in record {
    if day.is_wet != is_wet { continue }
    if i == 0 or record[i - 1].is_wet != is_wet { lengths.push(0) }
    lengths[lengths.size - 1] += 1
  }

  lengths
}

test "spells come out as long as was asked" {
  months = [Figures { ..mild, wet_spell: each(none, 1.0, 1.2, 5.0) }; 12]
  comparison = weather.compare(Climate(months), years_of(months, 200, 3))
  for row in comparison.months {
    expect is_within(row.actual?.wet_spell, row.requested.wet_spell, 0.15)
    expect is_within(row.actual?.dry_spell, row.requested.dry_spell, 0.15)
  }

  expect is_within(comparison.year.actual?.wet_spell, comparison.year.requested.wet_spell, 0.04)
  expect is_within(comparison.year.actual?.dry_spell, comparison.year.requested.dry_spell, 0.04)
}

test "the year's figures agree with a plain count" {
  record = years_of(seasonal, 400, 4)
  comparison = weather.compare(Climate(seasonal), record)
  year = comparison.year.actual else panic("the record has every month")
  expect year.rain.is_near(record.sum(day => day.rain) / 400.0, 1e-6)
  expect year.wet_days.is_near(F64(record.count(day => day.is_wet)) / 400.0, 1e-6)
  expect year.low.is_near(record.sum(day => day.low) / F64(record.size), 1e-6)
  expect year.high.is_near(record.sum(day => day.high) / F64(record.size), 1e-6)

  (wet, dry) = (spells(record, true), spells(record, false))
  expect is_within(year.wet_spell, F64(wet.sum()) / F64(wet.size), 1e-3)
  expect is_within(year.dry_spell, F64(dry.sum()) / F64(dry.size), 1e-3)
  expect comparison.longest_wet_spell == wet.max() and comparison.longest_dry_spell == dry.max()
}

test "a comparison prints as a table, with a dash for what isn't known" {
  text = "{weather.compare(Climate(seasonal), [Day(new_year, 0.0, 7.0, 20.5)])}"
  lines = text.lines()
  expect lines[..4] == [
    "got (asked)     rain mm   wet days  wet spell  dry spell     low °C      high °C",
    "January       0.0 (4.0)  0.0 (1.0)    - (1.4)   - (41.3)  7.0 (8.0)  20.5 (22.0)",
    "February       - (12.0)    - (3.0)    - (1.5)   - (12.6)   - (10.0)     - (25.0)",
    "March           - (0.0)    - (0.0)      - (-)      - (-)   - (15.0)     - (31.0)",
  ]
  expect lines[13..] == [
    "Year         - (1595.0)  - (103.5)    - (5.1)   - (13.0)   - (18.5)     - (30.9)",
    "Longest spells, in days: 0 wet, 1 dry",
  ]
}

test "an empty record has no actual figures" {
  comparison = weather.compare(Climate(seasonal), [])
  expect comparison.months.all(row => row.actual is none) and comparison.year.actual is none
  expect comparison.year.requested.rain == 1595.0 and comparison.longest_dry_spell == 0
}

test "each figure is printed in its own column" {
  row = Row {
    requested: Summary {
      rain: 1.0,
      wet_days: 2.0,
      wet_spell: 3.0,
      dry_spell: 4.0,
      low: 5.0,
      high: 6.0,
    },
    actual: Summary {
      rain: 1.5,
      wet_days: 2.5,
      wet_spell: 3.5,
      dry_spell: 4.5,
      low: 5.5,
      high: 6.5,
    },
  }

  comparison = Comparison {
    months: List.filled(12, row),
    year: row,
    longest_wet_spell: 7,
    longest_dry_spell: 8,
  }

  text = "{comparison}"
  expect text.lines()[1].words().list().join(" ")
    == "January 1.5 (1.0) 2.5 (2.0) 3.5 (3.0) 4.5 (4.0) 5.5 (5.0) 6.5 (6.0)"
}

test "months of weekly readings don't lengthen the year's spells" {
  record = years_of([mild; 12], 50, 1).filter(day => day.date.month > 6 or day.date.day % 7 == 4)
  year = weather.compare(Climate([mild; 12]), record).year
  expect is_within(year.actual?.wet_spell, year.requested.wet_spell, 0.05)
  expect is_within(year.actual?.dry_spell, year.requested.dry_spell, 0.05)
}

// A year in which it rains every day, apart from this many in July.
fn sodden(dry_days: F64) -> [Figures; 12] {
  var months = [mild; 12]
  for i, month in weather.Month.all { months[i].wet_days = month.most_days }
  months[6].wet_days -= dry_days
  months
}

test "a February of 29 wet days takes no dry days from the rest of the year" {
  comparison = weather.compare(Climate(sodden(0.5)), [])
  expect is_within(
    comparison.year.requested.dry_spell,
    comparison.months[6].requested.dry_spell,
    1e-9,
  )
}

test "the year asks for no shorter spells than any of its months" (levels: [Level; 12]) {
  var months = [mild; 12]
  for i, month in weather.Month.all {
    wet_days = month.most_days * [1.0, 0.99, 0.5, 0.0][levels[i]]
    months[i] = Figures { ..mild, rain: wet_days, wet_days }
  }

  comparison = weather.compare(Climate(months), [])
  for is_wet in [true, false] {
    spells = (comparison.months + [comparison.year]).map(row => if is_wet {
      row.requested.wet_spell
    } else {
      row.requested.dry_spell
    })

    shortest = spells[..12].filter_map(spell => spell).min_by(spell => spell) else continue
    expect spells[12] is some(yearly) and yearly >= shortest - 1e-9
  }
}
