// Climates and helpers that the tests share.
import math { pi }
import random
import time
import weather { Climate, Date, Day, Figures, Generator, Month, Place, Site }

pub const new_year = Date { year: 2001, month: 1, day: 1 }

pub const mild = Figures { rain: 60.0, wet_days: 10.0, low: 5.0, high: 15.0 }
pub const summer = Figures { rain: 15.0, wet_days: 5.0, low: 14.0, high: 25.0 }

// A dry winter and a sudden monsoon, with a month of no rain and a month of nothing else.
pub const monsoon = [
  Figures { rain: 4.0, wet_days: 1.0, low: 8.0, high: 22.0 },
  Figures { rain: 12.0, wet_days: 3.0, low: 10.0, high: 25.0 },
  Figures { rain: 0.0, wet_days: 0.0, low: 15.0, high: 31.0 },
  Figures { rain: 15.0, wet_days: 2.0, low: 21.0, high: 37.0, wet_spell: 1.0 },
  Figures { rain: 30.0, wet_days: 3.0, low: 26.0, high: 41.0, drift: 2.0 },
  Figures { rain: 300.0, wet_days: 20.0, low: 27.0, high: 36.0, wet_spell: 6.0, drift: 2.0 },
  Figures { rain: 600.0, wet_days: 31.0, low: 26.0, high: 31.0, drift: 1.0 },
  Figures { rain: 450.0, wet_days: 25.0, low: 25.0, high: 31.0, wet_spell: 10.0, drift: 1.0 },
  Figures { rain: 150.0, wet_days: 12.0, low: 24.0, high: 33.0, wet_spell: 4.0, drift: 2.0 },
  Figures { rain: 20.0, wet_days: 3.0, low: 19.0, high: 33.0 },
  Figures { rain: 6.0, wet_days: 1.5, low: 13.0, high: 28.0 },
  Figures { rain: 8.0, wet_days: 2.0, low: 8.0, high: 23.0 },
]

// The rain and temperatures of every month in `london` and `arctic`.
pub const temperate = Figures { rain: 50.0, wet_days: 10.0, low: 7.0, high: 15.0 }

pub fn with_sunshine(sunshine: [F64; 12], figures: Figures = temperate) -> [Figures; 12] {
  var months = [figures; 12]
  for i, figure in sunshine { months[i].sunshine = figure }
  months
}

pub const london_sunshine = [0.75, 1.35, 2.4, 3.8, 4.7, 5.1, 4.9, 4.1, 3.0, 1.8, 0.95, 0.6]
pub const arctic_sunshine = [0.0, 0.02, 0.7, 2.6, 4.8, 5.3, 4.3, 2.6, 1.0, 0.1, 0.0, 0.0]

pub fn london(figures: Figures = temperate) -> Climate {
  Climate(with_sunshine(london_sunshine, figures), 51.5)
}

pub fn arctic() -> Climate { Climate(with_sunshine(arctic_sunshine), 78.0) }

pub fn one_site(months: [Figures; 12], seed: Int) -> Generator {
  Generator([Site { climate: Climate(months) }], new_year, random.new(seed))
}

// Sites along a line, at these distances from its start, with the same figures all year.
pub fn sites_along(kilometres: [F64], figures: Figures) -> List<Site> {
  climate = Climate([figures; 12])
  kilometres.map(east => Site { climate, place: Place { east } })
}

pub fn mild_sites(kilometres: [F64]) -> List<Site> { sites_along(kilometres, mild) }

// A site with the same figures all year. If they have sunshine, it's on the equator.
pub fn site_at(figures: Figures, east: F64 = 0.0, north: F64 = 0.0) -> Site {
  Site {
    climate: Climate([figures; 12], figures.sunshine.map(_ => 0.0)),
    place: Place { east, north },
  }
}

pub fn july(day: Int) -> Date { Date { year: 2027, month: 7, day } }

// Returns the first days of July at each site, for each of `count` seeds.
pub fn july_runs(
  sites: [Site],
  scripts: [(Int, Day)],
  count: Size,
  days: Size = 21,
) -> List<List<List<Day>>> {
  List.filled_by(count, seed => {
    var generator = Generator(sites, july(1), random.new(seed))
    for (site, day) in scripts { generator.script(site, day) }
    generator.run(days)
  })
}

// Returns one day of July at one site, for each of `count` seeds.
pub fn july_days(
  sites: [Site],
  scripts: [(Int, Day)],
  site: Int,
  day: Size,
  count: Size = 1000,
) -> List<Day> {
  july_runs(sites, scripts, count, day).map(records => records[site][day - 1])
}

// Scripts the first site with weather that it made alone, and returns what the second then has.
pub fn replayed(sites: [Site; 2], days: Size = 36_525) -> List<Day> {
  var alone = Generator(sites[..1], july(1), random.new(1))
  var both = Generator(sites, july(1), random.new(7))
  for day in alone.run(days)[0] { both.script(0, day) }
  both.run(days)[1]
}

pub fn years_of(months: [Figures; 12], years: Size, seed: Int) -> List<Day> {
  years_in(Climate(months), years, seed)
}

pub fn years_in(climate: Climate, years: Size, seed: Int) -> List<Day> {
  var generator = Generator([Site { climate }], new_year, random.new(seed))
  generator.run(years * 146_097 / 400)[0]
}

pub fn sunshine_of(day: Day) -> F64 { day.sunshine else panic("{day} has no sunshine") }

// The owner's formula, written apart from the package's own.
pub fn ceiling_at(latitude: F64, date: Date) -> F64 {
  var number = date.day
  for month in 1..date.month { number += time.days_in_month(date.year, month) }
  (p, a) = (latitude * pi / 180.0, 2.0 * pi * F64(number) / 365.0)
  d = 0.409 * (a - 1.39).sin()
  w = max(-1.0, min(1.0, -p.tan() * d.tan())).acos()
  8.88 * (1.0 + 0.033 * a.cos()) * (w * p.sin() * d.sin() + p.cos() * d.cos() * w.sin())
}

pub fn london_share(day: Day) -> F64 { sunshine_of(day) / ceiling_at(51.5, day.date) }

pub fn mean_sunshine(days: [Day]) -> F64 { mean(days.map(sunshine_of)) }

pub fn in_month(days: [Day], index: Int) -> List<Day> {
  days.filter(day => day.date.month == index + 1)
}

pub fn deviation(values: [F64]) -> F64 {
  usual = mean(values)
  mean(values.map(x => (x - usual).powi(2))).sqrt()
}

pub fn correlation_with_eve(values: [F64]) -> F64 {
  correlation(values[1..], values[..values.size - 1])
}

pub fn without_sunshine(day: Day) -> Day { Day(day.date, day.rain, day.low, day.high) }

pub fn mean(values: [F64]) -> F64 { values.sum(x => x) / F64(values.size) }

pub fn correlation(xs: [F64], ys: [F64]) -> F64 {
  (mean_x, mean_y) = (mean(xs), mean(ys))
  var xx = 0.0, yy = 0.0, xy = 0.0
  for i, x in xs {
    xx += (x - mean_x) * (x - mean_x)
    yy += (ys[i] - mean_y) * (ys[i] - mean_y)
    xy += (x - mean_x) * (ys[i] - mean_y)
  }

  xy / (xx * yy).sqrt()
}

// Every day of 2027, dry and from 5 to 15 °C, with the sunshine that's given for its date.
pub fn readings(sunshine: fn(Date) -> F64?) -> List<Day> {
  Month.all
    .flat_map(month => month.dates_in(2027))
    .map(date => Day(date, 0.0, 5.0, 15.0, sunshine(date)))
}

// It's 1, except in a week of March and a week of November.
pub fn two_dull_weeks(date: Date) -> F64? {
  is_dull = (date.month == 3 and date.day is 10..=16) or (date.month == 11 and date.day <= 7)
  if is_dull { 0.25 } else { 1.0 }
}
