// The Gregorian calendar. A `time.Date` stops at the year 9999, and the weather has to go on.

// `mean_days` is the month's length averaged over leap years and common ones.
pub table Month | title: Str  | common_days: Int | mean_days: F64 | most_days: F64 {
  january       | "January"   | 31               | 31.0           | 31.0
  february      | "February"  | 28               | 28.2425        | 29.0
  march         | "March"     | 31               | 31.0           | 31.0
  april         | "April"     | 30               | 30.0           | 30.0
  may           | "May"       | 31               | 31.0           | 31.0
  june          | "June"      | 30               | 30.0           | 30.0
  july          | "July"      | 31               | 31.0           | 31.0
  august        | "August"    | 31               | 31.0           | 31.0
  september     | "September" | 30               | 30.0           | 30.0
  october       | "October"   | 31               | 31.0           | 31.0
  november      | "November"  | 30               | 30.0           | 30.0
  december      | "December"  | 31               | 31.0           | 31.0
}

pub type MonthNumber = Int where 1 <= it <= 12

pub fn Month.of(number: MonthNumber) -> Month { Month.all[number - 1] }

pub fn Month.days_in(self, year: Int) -> Int {
  is_leap = year % 4 == 0 and (year % 100 != 0 or year % 400 == 0)
  if self == :february and is_leap { 29 } else { @common_days }
}

pub data Date { year: Int, month: MonthNumber, day: Int }
  where 1 <= day <= Month.of(month).days_in(year)

pub Date is Ordered

Date is Shown {
  fn text(self) -> Text {
    "{@year.zero_pad(4)}-{@month.zero_pad(2)}-{@day.zero_pad(2)}"
  }
}

// Returns none if there's no such date.
pub fn Date.of(year: Int, month: Int, day: Int) -> Date? {
  if not (1 <= month <= 12 and 1 <= day <= Month.of(month).days_in(year)) { return none }
  Date { year, month, day }
}

pub fn Date.days_in_month(self) -> Int { Month.of(@month).days_in(@year) }

// Counts from 1, on 1 January.
pub fn Date.day_of_year(self) -> Int {
  var days = @day
  for month in 1..@month { days += Month.of(month).days_in(@year) }
  days
}

pub fn Month.dates_in(self, year: Int) -> List<Date> {
  List.filled_by(@days_in(year), i => Date { year, month: Int(self) + 1, day: i + 1 })
}

// Says that this date is later than `eve`, with no date between them.
pub spec fn Date.is_day_after(self, eve: Date) -> Bool {
  eve < self and every other: Date { other <= eve or self <= other }
}

// The one date that has no day after it.
pub const last_date = Date { year: Int.max_value(), month: 12, day: 31 }

// Returns the day after this one.
pub fn Date.next(self) -> Date {
  claim result.is_day_after(self)
  claim before out_of_years { self == last_date }

  if @day < @days_in_month() { return Date { ..self, day: @day + 1 } }
  if @month < 12 { return Date { year: @year, month: @month + 1, day: 1 } }
  Date { year: @year.checked_add(1) else out_of_years(), month: 1, day: 1 }
}

pub fn out_of_years() -> never {
  panic("the calendar has reached the last year that an Int holds")
}
