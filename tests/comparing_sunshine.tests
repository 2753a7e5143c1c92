// Sunshine in a comparison.
import random
import weather { Climate, Date, Day, Week }
import ./helpers/climates { farm, london, london_sunshine }
import ./helpers/measures { mean, mean_sunshine }
import ./helpers/readings { two_dull_weeks, year_of_readings }
import ./helpers/runs { years_in }

fn date(month: Int, day: Int) -> Date { Date { year: 2027, month, day } }

test "a comparison has each month's sunshine, and the earlier of two darkest weeks" {
  comparison = weather.compare(london(), year_of_readings(two_dull_weeks))
  expect comparison.months.map(row => row.requested.sunshine) == london_sunshine.map(x => some(x))
  expect comparison.months[2].actual?.sunshine == 25.75 / 31.0
  expect comparison.darkest_week == Week { start: date(3, 10), sunshine: 1.75 }

  lines = "{comparison}".lines().map(line => "{line}")
  expect lines[0].ends_with("high °C  sunshine kWh/m²")
  expect lines[3].starts_with("March") and lines[3].ends_with(" 0.83 (2.40)")
  expect lines[13].starts_with("Year") and lines[13].ends_with(" 0.97 (2.79)")
  expect lines[14..]
    == ["Longest spells, in days: 0 wet, 365 dry", "Darkest week: 1.75 kWh/m², from 2027-03-10"]
}

test "a day with no reading, or a missing day, is left out and breaks its week" {
  unread = year_of_readings(day => if day == date(3, 13) { none } else { two_dull_weeks(day) })
  comparison =
    weather.compare(london(), each(unread, unread.filter(day => day.sunshine is not none)))
  expect comparison.months[2].actual?.sunshine == 0.85
  expect comparison.darkest_week == Week { start: date(11, 1), sunshine: 1.75 }
}

test "the year's sunshine weights each month by its length" {
  record = years_in(london(), 400, 1)
  year = weather.compare(london(), record).year
  expect year.actual?.sunshine is some(actual) and actual.is_near(mean_sunshine(record), 1e-9)

  asked = mean(record.map(day => london_sunshine[day.date.month - 1]))
  expect year.requested.sunshine is some(requested) and requested.is_near(asked, 1e-9)
}

test "the year has no sunshine if a month has no reading" {
  comparison =
    weather.compare(london(), year_of_readings(day => if day.month == 5 { none } else { 1.0 }))
  expect comparison.months[4].actual is some(may) and may.sunshine is none
  expect comparison.year.actual is some(year) and year.sunshine is none
}

test "sunshine on either side alone is printed" {
  asked = "{weather.compare(london(), year_of_readings(_ => none))}"
  expect asked.lines()[1].ends_with(" - (0.75)") and asked.ends_with("\nDarkest week: -")

  got = "{weather.compare(Climate([farm; 12]), year_of_readings(_ => 0.0))}"
  expect got.lines()[1].ends_with(" 0.00 (-)") and got.lines()[13].ends_with(" 0.00 (-)")
  expect got.ends_with("\nDarkest week: 0.00 kWh/m², from 2027-01-01")
}

test "rounding doesn't break a tie between weeks" {
  pattern = [0.1, 0.7, 0.2, 1.1, 0.3, 0.6, 2.3]
  shift = each(0..7)
  record = year_of_readings(day => pattern[(day.day_of_year() + shift) % 7])
  expect weather.compare(london(), record).darkest_week?.start == date(1, 1)
}

test "the darkest week agrees with a plain count in tenths, in any order" (seed: Int, length: u8) {
  // Each day from 20 December is missing, or has no reading, or has up to 0.3.
  var rng = random.new(seed), day = date(12, 20), days = List<Day>(), known = List<(Date, Int?)>()
  for _ in 0..Int(length) {
    (kind, tenths) = (rng.below(16), rng.below(4))
    if kind > 0 {
      days.push(Day(day, 0.0, 5.0, 15.0, if kind > 1 { F64(tenths) / 10.0 } else { none }))
    }

    known.push((day, if kind > 1 { tenths } else { none }))
    day = day.next()
  }

  var darkest: (Int, Date)? = none
  for start in 0..known.size - 6 {
    week = known[start..start + 7].filter_map(((_, tenths)) => tenths)
    if week.size == 7 and week.sum() < (darkest?.0 else 99) {
      darkest = (week.sum(), known[start].0)
    }
  }

  rng.shuffle(edit days)
  found = weather.compare(london(), days).darkest_week
  expect found.map(week => ((week.sunshine * 10.0).round(), week.start))
    == darkest.map(((tenths, start)) => (F64(tenths), start))
}
