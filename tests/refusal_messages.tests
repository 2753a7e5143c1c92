import weather { InvalidDay, InvalidLayout, InvalidScript, MissingMonth, RepeatedDate }
import ./helpers/runs { new_year }

test "a refusal says what's wrong, and where" {
  date = new_year
  expect "{MissingMonth { month: :may }}" == "May: the record has no days in this month"
  expect "{RepeatedDate { date }}" == "the record has 2001-01-01 more than once"
  expect "{InvalidLayout.place_not_finite(2)}" == "the place of site 2 isn't finite"
  expect "{InvalidLayout.reach_out_of_range}" == "a reach must be finite and more than 0 km"
  expect "{InvalidDay { date, fault: :rain_out_of_range }}"
    == "2001-01-01: the rain must be from 0 to 1000000 mm"
  expect "{InvalidDay { date, fault: :temperature_out_of_range }}"
    == "2001-01-01: temperatures must be from -273.15 to 1000000 °C"
  expect "{InvalidScript { site: 1, date, fault: :already_made }}"
    == "can't script 2001-01-01 at site 1: the generator is past that date"
  expect "{InvalidScript { site: 1, date, fault: :already_scripted }}"
    == "can't script 2001-01-01 at site 1: that day is already scripted"
}
