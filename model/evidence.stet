// How much of a record a fit needs. With too little for a month's averages it's refused, and with
// too little for an optional figure it leaves the default.

import ./calendar { Month }
import ./day { is_temperature }
import ./record { Record, Summary, has_temperatures_in_range }

// A month needs this many days, over all of the record's years. With fewer, they're too often all
// wet or all dry by chance, and the month would then be so for ever. Sunshine needs as many
// readings.
const fewest_days_in_month = 10

// An optional figure keeps its default unless it has this many days to go on. Otherwise a month
// with one wet day in the sample would have that very amount on every wet day for ever, and one
// whose only known spell was a day long would never have two wet days in a row.
pub const enough_days = 5

pub data MissingMonth { month: Month }

MissingMonth is Shown {
  fn text(self) -> Text { "{@month.title}: the record has no days in this month" }
}

pub data TooFewDays { month: Month }

TooFewDays is Shown {
  fn text(self) -> Text {
    "{@month.title}: the record has fewer than {fewest_days_in_month} days in this month"
  }
}

pub data TooFewReadings { month: Month }

TooFewReadings is Shown {
  fn text(self) -> Text {
    "{@month.title}: the record has fewer than {fewest_days_in_month} readings of sunshine in this month"
  }
}

// Returns the summaries for January to December, if each has enough days to go on. Every month is
// tried for one refusal before any is for the next.
pub fn summaries(record: Record, needs_sunshine: Bool) -> List<Summary>
    fails MissingMonth | TooFewDays | TooFewReadings {
  claim if succeeds { result.size == 12 }
  claim if succeeds and has_temperatures_in_range(record.days) {
    every month in result { is_temperature(month.low) and is_temperature(month.high) }
  }

  var found = List<Summary>()
  for i, summary in record.summaries() {
    found.push(summary else fail MissingMonth { month: Month.all[i] })
  }

  if first_short(record.day_counts()) is some(month) { fail TooFewDays { month } }
  if needs_sunshine and first_short(record.reading_counts()) is some(month) {
    fail TooFewReadings { month }
  }

  found
}

fn first_short(counts: [Int; 12]) -> Month? {
  Month.all[try counts.find_where(count => count < fewest_days_in_month)]
}

// Each pair has a day's departure from the usual, after its eve's. Returns none if they're too few,
// or don't vary.
pub fn correlation_of(pairs: [(F64, F64)]) -> F64? {
  spread = (pairs.sum(((eve, _)) => eve * eve) * pairs.sum(((_, today)) => today * today)).sqrt()
  if not (pairs.size >= enough_days and spread > 0.0) { return none }
  pairs.sum(((eve, today)) => eve * today) / spread
}
