// How a script's temperatures reach other days and sites.
import random
import weather { Date, Day, Figures, Generator, Site }
import /model/temperature { Temperature }
import ./helpers/climates {
  changing_site, farm, mild, seasonal, site_at, sites_along, steppe, summer,
}
import ./helpers/draws { Degrees, Grade, Percent }
import ./helpers/measures { deviation, mean, mean_middle }
import ./helpers/runs {
  Runs, july, july_days, july_runs, new_year, on, one_site, replayed, runs_from,
}
import ./helpers/waves { Spot, Wave, departures_under, is_within_scripts, ring, wave }

// ---- The days and sites around one script ----

// The usual middle temperature of a mild day is 10.
const hot_day = Day(july(20), 0.0, 20.0, 30.0)

fn mild_warmth(days: [Day]) -> F64 { mean_middle(days) - 10.0 }

test "heat builds before a scripted hot day, and fades after it" {
  all = july_runs([site_at(mild)], [(0, hot_day)], 400, 31)
  for gap in 1..10 {
    expected = 14.7 * 0.7.powi(gap)
    expect mild_warmth(on(all, 0, 20 - gap)).is_near(expected, 0.55)
    expect mild_warmth(on(all, 0, 20 + gap)).is_near(expected, 0.55)
  }

  // The day before is still random, with a variance of 1 - 0.7² of the usual.
  expect deviation(on(all, 0, 19).map(day => day.middle())).is_near(2.18, 0.3)
}

test "a hot day reaches the neighbors, but not distant sites" {
  all = july_runs(sites_along([5.0, 0.0, 9000.0], mild), [(1, hot_day)], 400)
  expect mild_warmth(on(all, 0, 20)).is_near(14.9, 0.3)
  expect mild_warmth(on(all, 2, 20)).is_near(0.0, 0.55)
}

test "a script in the next month is judged by that month's usual weather" {
  // An ordinary 1 June, as the rains begin, which is far hotter than 1 May.
  ordinary = Day(Date { ..new_year, month: 6 }, 0.0, 27.5, 39.5)
  shifts = List.filled_by(100, seed => {
    var plain = one_site(seasonal, seed), scripted = one_site(seasonal, seed)
    scripted.script(0, ordinary)
    scripted.run(151)[0][150].middle() - plain.run(151)[0][150].middle()
  })

  expect mean(shifts).abs() < 0.7
}

// ---- Scripts at several sites ----

test "a day that's scripted at two sites doesn't count double at a third" {
  days = july_days(sites_along([0.0, 5.0, 10.0], mild), [(0, hot_day), (2, hot_day)], 1, 20, 50)
  expect mild_warmth(days).is_near(14.9, 0.5)
}

test "a site's own later script doesn't hide its neighbor's" {
  later = Day(july(28), 0.0, 5.0, 15.0)
  days = july_days(sites_along([0.0, 5.0], mild), [(0, hot_day), (1, later)], 1, 20, 50)
  expect mild_warmth(days).is_near(14.9, 0.5)
}

test "sites at one place with opposite scripts each carry on from their own" {
  cold_day = Day(hot_day.date, 0.0, -10.0, 0.0)
  all = july_runs(sites_along([0.0, 0.0], mild), [(0, hot_day), (1, cold_day)], 50)
  expect mild_warmth(on(all, 0, 21)) > 9.0 and mild_warmth(on(all, 1, 21)) < -9.0
}

// A dry summer day's middle temperature is usually 19.5 + 5/31.
const summer_middle = 19.66
const heat = Day(july(16), 0.0, 25.0, 41.0)

fn ordinary_day(day: Int) -> Day { Day(july(day), 0.0, 14.0, 25.0) }

fn summer_runs(kilometres: [F64], scripts: [(Int, Day)], count: Size = 300) -> Runs {
  july_runs(sites_along(kilometres, summer), scripts, count)
}

fn summer_warmth(all: Runs, site: Int, day: Int) -> F64 {
  mean_middle(on(all, site, day)) - summer_middle
}

// How alike two days' temperatures are in unscripted weather, at the default reach and persistence.
fn likeness(kilometres: F64, days: Int) -> F64 {
  (-kilometres / 600.0).exp() * 0.7.powi(days.abs())
}

// The mean warmth at the hot site on `day`, among unscripted Julys that happen to have both `heat`
// there and `other` at a distance. It's the textbook regression on two variables.
fn warmth_by_chance(day: Int, kilometres: F64, other: Day) -> F64 {
  (to_heat, to_other) = (likeness(0.0, 16 - day), likeness(kilometres, other.date.day - day))
  between = likeness(kilometres, other.date.day - 16)
  from_heat = (to_heat - between * to_other) * (heat.middle() - summer_middle)
  from_other = (to_other - between * to_heat) * (other.middle() - summer_middle)
  (from_heat + from_other) / (1.0 - between * between)
}

test "an ordinary day 200 km off doesn't take away a hot day's lead-in" {
  alone = summer_runs([0.0, 200.0], [(0, heat)], 1000)
  expect mean(alone.map(records => records[0][14].high)).is_near(35.3, 0.4)

  // The other site's ordinary weather on the eve is some sign that the heat hasn't come yet.
  both = summer_runs([0.0, 200.0], [(0, heat), (1, ordinary_day(15))], 1000)
  expect mean(both.map(records => records[0][14].high)).is_near(31.9, 0.4)
}

test "with two scripts, each day averages what it would if both had come by chance" {
  kilometres = each(5.0, 200.0, 1500.0)
  other = each(ordinary_day(13), ordinary_day(15), ordinary_day(16), Day(july(18), 0.0, 4.0, 15.0))
  all = summer_runs([0.0, kilometres], [(0, heat), (1, other)])
  for day in 8..=21 {
    expect summer_warmth(all, 0, day).is_near(warmth_by_chance(day, kilometres, other), 0.7)
  }
}

test "a day that's scripted all over one town counts as one script" {
  town = List.filled_by(8, i => 200.0 + F64(i) / 10.0)
  scripts = List.filled_by(9, site => (site, if site == 0 { heat } else { ordinary_day(15) }))
  all = summer_runs([0.0] + town, scripts)
  expect summer_warmth(all, 0, 15).is_near(warmth_by_chance(15, 200.0, ordinary_day(15)), 0.5)
}

test "a lead-in isn't doubled by the same script next door" {
  all = summer_runs([0.0, 1.0, 2.0], [(0, heat), (2, heat)])
  for site in 0..3 {
    expect summer_warmth(all, site, 15).is_near(0.7 * (33.0 - summer_middle), 0.5)
  }
}

test "opposite scripts side by side each have a lead-in, and push no site beyond them" {
  gap = each(0.0, 1e-9, 0.001, 1.0)
  all = summer_runs(
    [0.0, gap, gap / 2.0, -50.0],
    [(0, heat), (1, Day(july(16), 0.0, 1.0, 11.6))],
    100,
  )
  expect summer_warmth(all, 0, 15).is_near(9.3, 0.9)
    and summer_warmth(all, 1, 15).is_near(-9.3, 0.9)
  expect summer_warmth(all, 2, 16).is_near(0.0, 0.1) and summer_warmth(all, 3, 16).abs() < 13.4
}

// ---- Sites whose persistence or drift is unlike the script's own ----

// With no drift, all of a day's warmth comes from the scripts.
fn steady(persistence: Percent) -> Figures {
  Figures { ..steppe, drift: 0.0, persistence: F64(persistence) / 100.0 }
}

test "whatever their persistence, sites follow a script as closely as they're near, and never pass it" (
  persistences: [(Percent, Percent); 5],
  warmths: [Degrees?; 30],
  is_last_minute: Bool,
) {
  kilometres = [0.0, 2.0, 50.0, 400.0, 2000.0]
  sites = List.filled_by(5, i => {
    changing_site(steady(persistences[i].0), steady(persistences[i].1), kilometres[i])
  })

  var generator = Generator(sites, july(15), random.new(1)), made = List<List<Day>>()
  var date = july(15)
  for warmth in warmths {
    if warmth is some(degrees) {
      generator.script(0, Day(date, 0.0, 15.0 + F64(degrees), 25.0 + F64(degrees)))
    }

    if is_last_minute { made.push(generator.next()) }
    date = date.next()
  }

  while made.size < 40 { made.push(generator.next()) }
  for days in made {
    for site, day in days {
      share = (-kilometres[site] / 600.0).exp()
      followed = 20.0 + share * (days[0].middle() - 20.0)
      expect day.middle().is_near(followed, 10.0 * (1.0 - share) + 0.001)
      expect day.middle().is_near(20.0, 10.001)
    }
  }
}

test "a script that a hotter one overshadowed still counts once that has faded" {
  sites = [site_at(steady(11)), site_at(steady(12), 2.0)]
  scripts = [(8, 9.0), (9, 4.0), (12, 5.0)].map(
    ((day, warmth)) => (0, Day(july(day), 0.0, 15.0 + warmth, 25.0 + warmth))
  )
  for record in july_runs(sites, scripts, 1)[0] { expect record[9].middle().is_near(20.5, 0.02) }
}

// Returns how far a site's middle temperature typically is from the usual 20, on a day of July.
fn scatter(all: Runs, site: Int, day: Int) -> F64 {
  mean(all.map(records => (records[site][day - 1].middle() - 20.0).powi(2))).sqrt()
}

test "an ordinary scripted day doesn't unsettle a calmer site next door" {
  sites = [
    site_at(Figures { ..steppe, drift: 5.0 }),
    site_at(Figures { ..steppe, drift: 1.5 }, 2.0),
  ]
  expect scatter(july_runs(sites, [(0, Day(july(16), 0.0, 15.0, 25.0))], 100), 1, 16) < 0.3
}

const drifts = [0.001, 1.0, 3.0, 6.0, 1000.0]

test "whatever their drift, ordinary scripted days calm each site by the same share" (
  levels: [Grade; 4],
  persistence: Percent,
  is_scripted: [(Bool, Bool); 21],
) {
  kilometres = [0.0, 300.0, 2.0, 100.0]
  figures = Figures { ..steady(persistence), drift: 1.0 }
  sites = List.filled_by(4, i => {
    site_at(Figures { ..figures, drift: drifts[levels[i]] }, kilometres[i])
  })

  var scripts = List<(Int, Day)>()
  for i, (at_first, at_second) in is_scripted {
    ordinary = Day(july(i + 1), 0.0, 15.0, 25.0)
    if at_first { scripts.push((0, ordinary)) }
    if at_second { scripts.push((1, ordinary)) }
  }

  alike = july_runs(sites_along(kilometres, figures), scripts, 1)[0]
  for site, record in july_runs(sites, scripts, 1)[0] {
    for i, day in record {
      in_drifts = (day.middle() - 20.0) / drifts[levels[site]]
      expect in_drifts.is_near(alike[site][i].middle() - 20.0, 1e-6)
    }
  }
}

test "ordinary scripted days give no site a freak day, even as the figures change with the month" (
  months: [(Grade, Percent); 2],
  persistence: Percent,
  is_scripted: [Bool; 20],
) {
  [early, late] = months.map(((level, kept)) => Figures { ..steady(kept), drift: drifts[level] })
    else panic("there are two")
  neighbor = Figures { ..steady(persistence), drift: 1.0 }
  sites = [changing_site(early, late, 0.0), site_at(neighbor, 2.0)]
  var generator = Generator(sites, july(22), random.new(1))
  for has_script in is_scripted {
    if has_script { generator.script(0, Day(generator.date, 0.0, 15.0, 25.0)) }
    expect generator.next()[1].middle().is_near(20.0, 4.0)
  }
}

test "a scripted hot day reaches the site next door in degrees, whatever their drift" {
  sites = [
    site_at(Figures { ..steppe, drift: each(0.0, 1.0, 6.0) }),
    site_at(Figures { ..steppe, drift: each(0.0, 1.0, 3.0) }, 2.0),
  ]
  all = july_runs(sites, [(0, Day(july(16), 0.0, 25.0, 35.0))], 200)
  expect mean(all.map(records => records[1][15].middle())).is_near(30.0, 0.7)
}

// ---- Scripts don't pile up ----

test "a heat wave doesn't pile up at a more persistent site next door" {
  sites = [
    site_at(Figures { ..steppe, persistence: 0.5 }),
    site_at(Figures { ..steppe, persistence: 0.8 }, 2.0),
  ]
  wave = List.filled_by(10, i => (0, Day(july(12 + i), 0.0, 25.0, 35.0)))
  expect mean(july_runs(sites, wave, 100).map(records => records[1][20].high)).is_near(35.0, 0.5)
}

fn persistent_ring() -> List<Site> {
  ring(Figures { ..steppe, persistence: 0.8 }, Figures { ..steppe, persistence: 0.6 }, 400.0)
}

fn mean_high(days: [Day]) -> F64 { mean(days.map(day => day.high)) }

test "a heat wave at four sites doesn't pile up at a more persistent one between them" {
  expect 32.0 <= mean_high(july_days(persistent_ring(), wave(25.0, 35.0), 0, 24)) <= 36.0
}

test "nor does a cold spell" {
  days = july_days(persistent_ring(), wave(5.0, 15.0), 0, 24)
  expect 4.0 <= mean(days.map(day => day.low)) <= 8.0
}

test "a site gets all of a heat wave from four like it" {
  sites = ring(steppe, steppe, 400.0)
  expect 34.0 <= mean_high(july_days(sites, wave(25.0, 35.0), 0, 24)) <= 36.0
}

test "a sudden warming next door isn't added to a site that was warm already" {
  sites = [site_at(steppe), site_at(steppe, 1.0)]
  scripts = [
    (0, Day(july(15), 0.0, 7.0, 17.0)),
    (0, Day(july(16), 0.0, 23.0, 33.0)),
    (1, Day(july(15), 0.0, 23.0, 33.0)),
  ]
  expect 30.0 <= mean_high(july_days(sites, scripts, 1, 16)) <= 34.0
}

test "whatever is scripted, no day is warmer or colder than every script" (
  spots: [Spot; 5],
  waves: List<Wave>,
  is_last_minute: Bool,
) {
  warmths = waves.map(run => F64(run.warmth))
  for (warmth, _) in departures_under(spots, waves, is_last_minute) {
    expect is_within_scripts(warmth, warmths)
  }
}

test "a hotter script that's far off, long past or well ahead doesn't let a heat wave pile up" {
  (site, day) = each((5, july(24)), (0, july(1)), (0, Date { year: 2027, month: 8, day: 6 }))
  sites = persistent_ring() + [site_at(steppe, 2000.0)]
  scripts = wave(25.0, 35.0) + [(site, Day(day, 0.0, 45.0, 55.0))]
  expect 32.0 <= mean_high(july_days(sites, scripts, 0, 24, 100)) <= 36.0
}

// ---- The range from low to high ----

const coast = Figures { rain: 0.0, wet_days: 0.0, low: 15.0, high: 19.0 }
const inland = Figures { ..coast, low: 12.0, high: 30.0 }

test "a wide day on the coast widens a neighbor's by as many degrees" {
  (neighbor, scripted, expected) = each(
    (inland, (15.0, 27.0), (12.0, 38.0)),
    (inland, (7.0, 19.0), (4.0, 30.0)),
    (coast, (15.0, 27.0), (15.0, 27.0)),
  )
  sites = [site_at(coast), site_at(neighbor, 10.0)]
  days = july_days(sites, [(0, Day(july(16), 0.0, scripted.0, scripted.1))], 1, 16)
  expect mean(days.map(day => day.low)).is_near(expected.0, 1.5)
  expect mean(days.map(day => day.high)).is_near(expected.1, 1.5)
}

test "a wide day inland widens the coast's in proportion" {
  sites = [site_at(inland), site_at(coast, 10.0)]
  days = july_days(sites, [(0, Day(july(16), 0.0, 12.0, 38.0))], 1, 16)
  expect mean(days.map(day => day.low)).is_near(18.1, 0.2)
  expect mean(days.map(day => day.high)).is_near(23.7, 0.2)
}

const ranges = [4.0, 18.0, 0.0, 0.5, 60.0]

fn with_range(range: Grade, ratio: Grade) -> Figures {
  Figures {
    ..farm,
    low: 0.0,
    high: ranges[range],
    wet_range_ratio: [0.7, 1.0, 0.1, 2.0, 10.0][ratio],
  }
}

// Returns how many degrees wider a day of July or August is than a usual one that's as wet or dry.
fn widening(site: Site, day: Day) -> F64 {
  month = Temperature(site.climate, day.date.month - 1, 10.0 / 31.0)
  day.range() - month.usual_range(day.date, day.is_wet)
}

test "whatever their ranges, no day or site is widened or narrowed by more than the script is" (
  levels: [(Grade, Grade, Grade); 2],
  distance: Grade,
  range: Grade,
  is_wet: Bool,
) {
  set_time_limit(120s)
  sites = List.filled_by(2, i => {
    (early, late, ratio) = levels[i]
    east = F64(i) * [0.0, 2.0, 10.0, 50.0, 300.0][distance]
    changing_site(with_range(early, ratio), with_range(late, ratio), east)
  })

  scripted = Day(july(31), if is_wet { 5.0 } else { 0.0 }, 0.0, ranges[range])
  own = widening(sites[0], scripted)
  runs = runs_from(july(29), sites, [(0, scripted)], 64, 5)
  for i, site in sites {
    for day in 0..5 {
      widenings = runs.map(records => widening(site, records[i][day]))

      // The mean of 64 runs is allowed four standard errors.
      margin = deviation(widenings) / 2.0 + 1e-6
      expect min(own, 0.0) - margin <= mean(widenings) <= max(own, 0.0) + margin
    }
  }
}

test "scripting a site's own weather leaves a neighbor with its average range" {
  (own, other) = each((coast, inland), (inland, coast))
  days = replayed([site_at(own), site_at(other, each(2.0, 100.0))], 3652)
  expect (mean(days.map(day => day.range())) / (other.high - other.low)).is_near(1.0, 0.02)
}
