// Sets a record's spells and averages beside those that were requested.

import unicode
import ./calendar { Month }
import ./climate { Climate }
import ./figures { Figures }
import ./numerics { one_place, two_places }
import ./rain { Rain }
import ./record { Record, Summary, Week, has_month }

// `actual` is none for a month that has no days in the record, and then for the year too.
pub data Row { requested: Summary, actual: Summary? }

// Says that the requested figures are the ones that were given.
pub spec fn Row.asks_for(self, figures: Figures) -> Bool {
  identical(
    (@requested.rain, @requested.wet_days, @requested.low, @requested.high),
    (figures.rain, figures.wet_days, figures.low, figures.high),
  )
    and identical(@requested.sunshine, figures.sunshine)
    and (figures.wet_spell is none or identical(@requested.wet_spell, figures.wet_spell))
}

// As text, it's a table.
pub data Comparison {
  months: List<Row>,  // January to December.
  year: Row,
  longest_wet_spell: Int,
  longest_dry_spell: Int,

  // None unless the record has sunshine on seven dates in a row.
  darkest_week: Week? = none,
} where months.size == 12

pub fn of(climate: Climate, record: Record) -> Comparison {
  claim every i, row in result.months {
    row.asks_for(climate.months[i]) and (row.actual is not none) == has_month(record.days, i)
  }

  claim (result.year.actual is not none) == every i in 0..12 { has_month(record.days, i) }

  requested = List.filled_by(12, i => asked_for(climate.months[i], Month.all[i]))
  actual = record.summaries()
  present = actual.filter_map(month => month)
  Comparison {
    months: List.filled_by(12, i => Row { requested: requested[i], actual: actual[i] }),
    year: Row {
      requested: whole_year(requested, (_, _) => true),
      actual: if present.size == 12 {
        whole_year(present, (i, is_wet) => record.shows_spells(i, is_wet))
      } else {
        none
      },
    },
    longest_wet_spell: record.longest_spell(true),
    longest_dry_spell: record.longest_spell(false),
    darkest_week: record.darkest_week(),
  }
}

// A spell that the figures don't give is the one that they imply.
fn asked_for(figures: Figures, month: Month) -> Summary {
  proved require figures.fault(month) is none

  rain = Rain(figures, month)
  Summary {
    rain: figures.rain,
    wet_days: figures.wet_days,
    wet_spell: figures.wet_spell else rain.mean_spell(true),
    dry_spell: rain.mean_spell(false),
    low: figures.low,
    high: figures.high,
    sunshine: figures.sunshine,
  }
}

// `shows_spells` says whether the length of a month's wet spells, or of its dry ones, is known.
fn whole_year(months: [Summary], shows_spells: fn(Int, Bool) -> Bool) -> Summary {
  var days = 0.0, lows = 0.0, highs = 0.0, sunshine: F64? = 0.0
  for i, month in months {
    length = Month.all[i].mean_days
    days += length
    lows += month.low * length
    highs += month.high * length
    sunshine = if sunshine is some(total) and month.sunshine is some(mean) {
      total + mean * length
    } else {
      none
    }
  }

  Summary {
    rain: months.sum(month => month.rain),
    wet_days: months.sum(month => month.wet_days),
    wet_spell: mean_spell(months, true, shows_spells),
    dry_spell: mean_spell(months, false, shows_spells),
    low: lows / days,
    high: highs / days,
    sunshine: sunshine.map(total => total / days),
  }
}

// A month in which no spell ends still counts, since its days lengthen the spells around it.
fn mean_spell(months: [Summary], is_wet: Bool, shows_spells: fn(Int, Bool) -> Bool) -> F64? {
  var days = 0.0, spells = 0.0
  for i, month in months {
    if not shows_spells(i, is_wet) { continue }

    // A February may ask for 29 wet days, which is more than it has on average.
    all_days = Month.all[i].mean_days
    wet_days = min(month.wet_days, all_days)
    own_days = if is_wet { wet_days } else { all_days - wet_days }
    spell = if is_wet { month.wet_spell } else { month.dry_spell }
    days += own_days
    if spell is some(length) { spells += own_days / length }
  }

  if spells > 0.0 { days / spells } else { none }
}

Comparison is Shown {
  fn text(self) -> Text {
    var rows: List<List<Text>> = [
      ["got (asked)", "rain mm", "wet days", "wet spell", "dry spell", "low °C", "high °C"],
    ]
    for i, row in @months { rows.push(row.cells(Month.all[i].title)) }
    rows.push(@year.cells("Year"))

    var footer = "Longest spells, in days: {@longest_wet_spell} wet, {@longest_dry_spell} dry"
    if @months.any(row => row.requested.sunshine is not none or row.actual?.sunshine is not none) {
      rows[0].push("sunshine kWh/m²")
      for i, row in @months + [@year] { rows[i + 1].push(row.sunshine_cell()) }
      week = @darkest_week.map(week => "{two_places(week.sunshine)} kWh/m², from {week.start}")
      footer.add("\nDarkest week: {week else "-"}")
    }

    unicode.format_table(rows, [:left, :right, :right, :right, :right, :right, :right, :right])
      + footer
  }
}

fn Row.sunshine_cell(self) -> Text {
  "{(@actual?.sunshine).map(two_places) else "-"} ({@requested.sunshine.map(two_places) else "-"})"
}

fn Row.cells(self, title: Str) -> List<Text> {
  [
    title,
    cell(@actual?.rain, @requested.rain),
    cell(@actual?.wet_days, @requested.wet_days),
    cell(@actual?.wet_spell, @requested.wet_spell),
    cell(@actual?.dry_spell, @requested.dry_spell),
    cell(@actual?.low, @requested.low),
    cell(@actual?.high, @requested.high),
  ]
}

fn cell(actual: F64?, requested: F64?) -> Text { "{number(actual)} ({number(requested)})" }

fn number(value: F64?) -> Text { value.map(one_place) else "-" }
