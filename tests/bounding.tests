// A month's record low and record high.
import weather { Climate, Figures, Month }
import ./samples { temperate }

const farm = [temperate; 12]

fn with_records(months: [Figures; 12], month: Month, low: F64?, high: F64?) -> [Figures; 12] {
  var bounded = months
  bounded[Int(month)].record_low = low
  bounded[Int(month)].record_high = high
  bounded
}

fn refusal(months: [Figures; 12]) -> Text {
  _ = Climate(months) catch e { return "{e}" }
  "accepted"
}

fn refusal_in_march(low: F64?, high: F64?) -> Text {
  refusal(with_records(farm, :march, low, high))
}

test refusal_in_march {
  7.1, none            => "March: the record low is above the average low"
  none, 14.9           => "March: the record high is below the average high"
  -9999.0, none        => "March: record_low must be from -273.15 to a million °C"
  F64.nan(), none      => "March: record_low must be from -273.15 to a million °C"
  none, F64.infinity() => "March: record_high must be from -273.15 to a million °C"
  7.0, 15.0            => "accepted"
  -273.15, 1e6         => "accepted"
}

test "the earliest month with any fault is named, whether or not that's a record" {
  var months = with_records(farm, :march, 7.1, each(none, some(14.9)))
  months[3].wet_days = 0.0
  expect refusal(months) == "March: the record low is above the average low"

  months[1].wet_days = 0.0
  expect refusal(months) == "February: there is rainfall but no wet days"
}
