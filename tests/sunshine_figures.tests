// Which figures for sunshine a climate accepts.
import weather { Climate, Figures, InvalidLatitude, InvalidMonth, Month }
import ./helpers/climates {
  arctic, arctic_sunshine, climate_refusal, farm, london, london_sunshine, with_sunshine,
}

fn london_with(month: Month, sunshine: F64?) -> [Figures; 12] {
  var months = with_sunshine(london_sunshine)
  months[Int(month)].sunshine = sunshine
  months
}

test "a climate keeps its latitude, if it has one" {
  expect london().latitude == 51.5 and arctic().latitude == 78.0
  expect Climate([farm; 12]).latitude is none
}

test "a month's sunshine is from zero to its mean ceiling" {
  expect climate_refusal(london_with(:december, each(0.0, 1.6, 1.6030)), 51.5) == "accepted"
  expect climate_refusal(
    london_with(:december, each(1.7, 1.6031, -0.1, F64.nan(), F64.infinity())),
    51.5,
  ) == "December: sunshine must be from 0 to about 1.60 kWh/m² (1.6030 at this latitude)"
}

test "London's sunshine doesn't fit the south" {
  expect climate_refusal(london().months, -51.5)
    == "April: sunshine must be from 0 to about 3.74 kWh/m² (3.7387 at this latitude)"
}

test "a month of polar night can only have zero" {
  var months = with_sunshine(arctic_sunshine)
  months[10].sunshine = 0.01
  expect climate_refusal(months, 78.0) == "November: sunshine must be 0, as the sun doesn't rise"
}

test "with a latitude, every month needs sunshine" {
  expect climate_refusal(london_with(:june, none), 51.5)
    == "June: sunshine is missing, and must be from 0 to about 9.79 kWh/m² (9.7943 at this latitude)"
}

test "sunshine needs a latitude, which is from -90 to 90" {
  expect climate_refusal(london().months, none) == "January: there is sunshine but no latitude"
  expect climate_refusal(london().months, 91.0) == "the latitude must be from -90 to 90, and not 91"
  expect Climate(london().months, each(-90.1, F64.nan())) fails InvalidLatitude { .. }
  expect climate_refusal(with_sunshine([0.0; 12]), each(-90.0, 0.0, 90.0)) == "accepted"
}

test "the earliest month is named, whichever kind of fault it has" {
  var months = london_with(:may, 20.0)
  months[7].low = 16.0
  expect Climate(months, 51.5) fails InvalidMonth { month: :may, fault: :sunshine_out_of_range(_) }

  months[1].low = 16.0
  expect Climate(months, 51.5) fails InvalidMonth { month: :february, fault: :low_above_high }
}
