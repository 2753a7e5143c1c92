// A made-up year of sunshine readings, to fit or to compare.
import weather { Date, Day, Month }

// Every day of 2027, dry and from 5 to 15 °C, with the sunshine that's given for its date.
pub fn year_of_readings(sunshine: fn(Date) -> F64?) -> List<Day> {
  Month.all
    .flat_map(month => month.dates_in(2027))
    .map(date => Day(date, 0.0, 5.0, 15.0, sunshine(date)))
}

// It's 1, except in a week of March and a week of November.
pub fn two_dull_weeks(date: Date) -> F64? {
  is_dull = (date.month == 3 and date.day is 10..=16) or (date.month == 11 and date.day <= 7)
  if is_dull { 0.25 } else { 1.0 }
}
