// Runs a generator, and returns its days.
import random
import weather { Climate, Date, Day, Figures, Generator, Site }

pub const new_year = Date { year: 2001, month: 1, day: 1 }

pub fn july(day: Int) -> Date { Date { year: 2027, month: 7, day } }

pub fn one_site(months: [Figures; 12], seed: Int) -> Generator {
  Generator([Site { climate: Climate(months) }], new_year, random.new(seed))
}

pub fn years_of(months: [Figures; 12], years: Size, seed: Int) -> List<Day> {
  years_in(Climate(months), years, seed)
}

pub fn years_in(climate: Climate, years: Size, seed: Int) -> List<Day> {
  var generator = Generator([Site { climate }], new_year, random.new(seed))
  generator.run(years * 146_097 / 400)[0]
}

pub fn with_scripts(sites: [Site], scripts: [(Int, Day)], start: Date, seed: Int) -> Generator {
  var generator = Generator(sites, start, random.new(seed))
  for (site, day) in scripts { generator.script(site, day) }
  generator
}

// For each of several seeds, a record for each site.
pub type Runs = List<List<List<Day>>>

// Runs the sites with each of `count` seeds.
pub fn runs_from(
  start: Date,
  sites: [Site],
  scripts: [(Int, Day)],
  count: Size,
  days: Size,
) -> Runs {
  List.filled_by(count, seed => {
    var generator = with_scripts(sites, scripts, start, seed)
    generator.run(days)
  })
}

pub fn july_runs(sites: [Site], scripts: [(Int, Day)], count: Size, days: Size = 21) -> Runs {
  runs_from(july(1), sites, scripts, count, days)
}

// Returns what one site has in each run, on a day of the month that they start in.
pub fn on(all: Runs, site: Int, day: Int) -> List<Day> {
  all.map(records => records[site][day - records[site][0].date.day])
}

// Returns one day of July at one site, for each of `count` seeds.
pub fn july_days(
  sites: [Site],
  scripts: [(Int, Day)],
  site: Int,
  day: Size,
  count: Size = 1000,
) -> List<Day> {
  on(july_runs(sites, scripts, count, day), site, day)
}

// Scripts the first site with weather that it made alone, and returns what the second then has.
pub fn replayed(sites: [Site; 2], days: Size = 36_525) -> List<Day> {
  var alone = Generator(sites[..1], july(1), random.new(1))
  var both = Generator(sites, july(1), random.new(7))
  for day in alone.run(days)[0] { both.script(0, day) }
  both.run(days)[1]
}
