// Scripts at sites that have sunshine, and how their sunshine reaches other days and sites.
import random
import weather { Climate, Date, Day, Figures, Generator, InvalidScript, Place, Site }
import /model/sunshine { Sunshine }
import ./helpers/climates {
  arctic, farm, london, london_sunshine, model_of, rainless_farm, site_at, steppe,
}
import ./helpers/draws { Level }
import ./helpers/measures {
  ceiling_at, deviation, in_month, mean, mean_sunshine, sunshine_of, without_sunshine,
}
import ./helpers/runs { Runs, july, july_days, new_year, on, replayed, runs_from, years_in }
import ./helpers/waves {
  Spot, Wave, departures_under, is_within_scripts, ring, sunshine_step, wave,
}

fn june(day: Int) -> Date { Date { year: 2027, month: 6, day } }

fn dry(day: Int, sunshine: F64? = none) -> Day { Day(june(day), 0.0, 12.0, 20.0, sunshine) }

fn londons(kilometres: [F64], figures: Figures = farm) -> List<Site> {
  kilometres.map(east => Site { climate: london(figures), place: Place { east } })
}

// Returns 11 to 30 June at each site, for each of 200 seeds.
fn june_runs(sites: [Site], scripts: [(Int, Day)]) -> Runs {
  runs_from(june(11), sites, scripts, 200, 20)
}

// ---- The scripted day itself ----

fn script_refusal(climate: Climate, day: Day) -> Text? {
  var generator = Generator([Site { climate }], june(1), random.new(1))
  generator.script(0, day) catch e { return "{e}" }
  none
}

test "scripted sunshine appears exactly" {
  scripted = dry(21, each(0.0, 0.5, 9.85))
  expect on(june_runs(londons([0.0]), [(0, scripted)]), 0, 21).all(day => day == scripted)
}

test "sunshine is refused above the ceiling, and at a site that has none" {
  expect script_refusal(london(), dry(21, 9.86))
    == "can't script 2027-06-21 at site 0: the sunshine is above that day's ceiling of 9.8561 kWh/m²"
  expect script_refusal(london(), dry(21, 9.8561)) is none
  expect script_refusal(Climate([farm; 12]), dry(21, each(0.0, 0.5)))
    == "can't script 2027-06-21 at site 0: the site has no sunshine"
}

test "a script in polar night can have only zero" {
  midwinter = Date { year: 2027, month: 12, day: 21 }
  expect script_refusal(arctic(), Day(midwinter, 0.0, -20.0, -10.0, each(none, 0.0))) is none
  expect script_refusal(arctic(), Day(midwinter, 0.0, -20.0, -10.0, 1e-300)) is not none
}

test "sunshine is checked last, and a refused script leaves its day free" {
  var generator = Generator(londons([0.0]), june(11), random.new(1))
  expect generator.script(1, dry(21, 15.0)) fails InvalidScript { fault: :no_such_site, .. }
  expect generator.script(0, dry(10, 15.0)) fails InvalidScript { fault: :already_made, .. }
  expect generator.script(0, dry(21, 15.0)) fails InvalidScript {
    fault: :sunshine_above_ceiling(_),
    ..,
  }

  generator.script(0, dry(21))
  expect generator.script(0, dry(21, 15.0)) fails InvalidScript { fault: :already_scripted, .. }
}

test "a script without sunshine gets some that suits its being wet or dry" {
  storm = Day(june(21), 20.0, 12.0, 16.0)
  wet = on(june_runs(londons([0.0]), [(0, storm)]), 0, 21)
  expect wet.all(day => without_sunshine(day) == storm and 0.0 <= sunshine_of(day) <= 9.857)

  // A third of June's days are wet, so its 5.1 is 3.55 on those and 5.9 on the rest.
  fine = on(june_runs(londons([0.0]), [(0, Day(june(21), 0.0, 12.0, 16.0))]), 0, 21)
  expect mean_sunshine(wet).is_near(3.55, 0.35) and mean_sunshine(fine).is_near(5.9, 0.35)
}

// ---- The days and sites around it ----

test "the days around a dull script are duller, and those around a bright one are brighter" {
  sites = londons([0.0])
  (plain, dull, bright) = (
    june_runs(sites, [(0, dry(21))]),
    june_runs(sites, [(0, dry(21, 0.5))]),
    june_runs(sites, [(0, dry(21, 9.5))]),
  )
  for day in [20, 22] {
    usual = mean_sunshine(on(plain, 0, day))
    expect mean_sunshine(on(dull, 0, day)) < usual - 1.5
    expect mean_sunshine(on(bright, 0, day)) > usual + 1.5
  }

  for day in [11, 30] {
    expect mean_sunshine(on(dull, 0, day)).is_near(mean_sunshine(on(plain, 0, day)), 0.02)
  }
}

test "scripted cloud reaches nearby sites, and thins out with distance" {
  all = june_runs(londons([0.0, 2.0, 150.0, 9000.0]), [(0, dry(21, 0.5))])
  expect mean_sunshine(on(all, 1, 21)) < 0.7 and on(all, 1, 21).all(day => sunshine_of(day) < 2.0)
  expect 2.5 < mean_sunshine(on(all, 2, 21)) < 3.7
  expect mean_sunshine(on(all, 3, 21)).is_near(5.1, 0.4)
}

test "scripted cloud reaches a neighbor whose sunshine doesn't vary" {
  steady = Figures { ..farm, sunshine_variation: 0.0 }
  all = june_runs(londons([0.0, 2.0], steady), [(0, dry(21, 0.5))])
  expect mean_sunshine(on(all, 1, 21)) < 0.7 and mean_sunshine(on(all, 0, 20)) < 3.5
}

test "a script without sunshine doesn't hide the next one that has it" {
  sites = londons([0.0])
  (plain, dull) = (
    june_runs(sites, [(0, dry(20)), (0, dry(21))]),
    june_runs(sites, [(0, dry(20)), (0, dry(21, 0.5))]),
  )
  expect mean_sunshine(on(dull, 0, 20)) < mean_sunshine(on(plain, 0, 20)) - 1.5
}

test "a script in polar night doesn't darken a site that has daylight" {
  sites = [Site { climate: arctic() }, Site { climate: london() }]
  midwinter = Date { year: 2027, month: 12, day: 21 }
  records = [none, some(0.0)].map(sunshine => {
    var generator = Generator(sites, Date { ..midwinter, day: 10 }, random.new(1))
    generator.script(0, Day(midwinter, 0.0, -20.0, -10.0, sunshine))
    generator.run(20)
  })

  expect records[0] == records[1]
}

test "scripting a site's own kind of sunshine leaves a neighbor with its average" {
  var generator = Generator(londons([0.0, 50.0]), new_year, random.new(1))
  for day in years_in(london(), 100, 2) { generator.script(0, day) }
  record = generator.run(36_524)[1]
  for i, figure in london_sunshine {
    expect mean_sunshine(in_month(record, i)).is_near(figure, 0.05 * figure)
  }
}

// ---- Sites whose sunshine is unlike the script's own ----

const sunny = Figures { ..rainless_farm, sunshine: 7.0 }

fn varied(figures: Figures) -> Figures { Figures { ..figures, sunshine_variation: 0.4 } }

fn varied_and_plain(figures: Figures) -> [Site; 2] {
  [site_at(varied(figures)), site_at(figures, 2.0)]
}

test "a bright script where sunshine varies a lot dulls neither the neighbor nor the next day" {
  (sites, scripts) = (varied_and_plain(sunny), [(0, Day(july(16), 0.0, 7.0, 15.0, 7.3))])
  expect 6.9 <= mean_sunshine(july_days(sites, scripts, 1, 16)) <= 7.6
  expect 6.8 <= mean_sunshine(july_days(sites, scripts, 0, 17)) <= 7.6
}

test "a dark script there doesn't brighten the neighbor" {
  sites = varied_and_plain(Figures { ..farm, sunshine: 1.5 })
  expect mean_sunshine(july_days(sites, [(0, Day(july(16), 5.0, 7.0, 15.0, 0.3))], 1, 16)) < 1.0
}

test "a site's own weather doesn't brighten a neighbor whose sunshine varies more" {
  expect 6.7 <= mean_sunshine(replayed([site_at(sunny), site_at(varied(sunny), 2.0)])) <= 7.3
}

type Eighths = Int where -8 <= it <= 8
type Sunlight { sunshine: Level, variation: Level, persistence: Level, has_rain: Bool }

fn pair(skies: [Sunlight; 2], distance: Level) -> [Site; 2] {
  [site_with(skies[0], 0.0), site_with(skies[1], [0.0, 2.0, 30.0, 150.0][distance])]
}

const usual_sunshine = [4.5, 1.5, 3.0, 7.0]

fn site_with(sky: Sunlight, east: F64) -> Site {
  figures = Figures {
    ..if sky.has_rain { farm } else { sunny },
    sunshine: usual_sunshine[sky.sunshine],
    sunshine_variation: [0.0, 0.17, 0.3, 0.4][sky.variation],
    sunshine_persistence: [0.4, 0.0, 0.6, 0.7][sky.persistence],
  }

  site_at(figures, east)
}

// Returns how much more sunshine a day has than an average wet or dry one.
fn extra(model: Sunshine, day: Day, is_wet: Bool) -> F64 {
  sunshine_of(day) - ceiling_at(0.0, day.date) * model.usual_share(day.date, is_wet)
}

// Such scripts are repeated every 8 days, in place of many runs.
test "whatever their sunshine, days and sites go a script's way, and no further if they're as sunny" (
  skies: [Sunlight; 2],
  distance: Level,
  toward_ceiling: Eighths,
  is_wet: Bool,
) {
  set_time_limit(120s)
  sites = pair(skies, distance)
  models = sites.map(site => model_of(site.climate))
  var generator = Generator(sites, july(1), random.new(1)), date = july(1), scripted = List<F64>()
  for _ in 0..256 {
    usual = models[0].usual_share(date, is_wet)
    room = if toward_ceiling > 0 { 1.0 - usual } else { usual }
    share = usual + 0.999 * room * F64(toward_ceiling) / 8.0
    day = Day(date, if is_wet { 5.0 } else { 0.0 }, 7.0, 15.0, share * ceiling_at(0.0, date))
    generator.script(0, day)
    scripted.push(extra(models[0], day, is_wet))
    for _ in 0..8 { date = date.next() }
  }

  for site, record in generator.run(256 * 8) {
    // 5 mm is ordinary where there's rain, and then doesn't dull a site that has none.
    rain_dulls = skies[site].has_rain or not skies[0].has_rain
    for days_after in [0, 1, 2, 7] {
      days = List.filled_by(256, i => record[8 * i + days_after])
      extras = days.map(day => extra(models[site], day, day.is_wet and rain_dulls))

      // The mean of 256 days is allowed four standard errors.
      margin = deviation(extras) / 4.0 + 1e-6
      if toward_ceiling >= 0 { expect mean(extras) >= -margin }
      if toward_ceiling <= 0 { expect mean(extras) <= margin }
      if skies[site].sunshine == skies[0].sunshine {
        expect mean(extras).abs() <= 1.1 * mean(scripted).abs() + margin
      }
    }
  }
}

test "whatever their sunshine, scripting a site's own weather leaves a neighbor with its average" (
  skies: [Sunlight; 2],
  distance: Level,
) {
  set_time_limit(120s)
  days = replayed(pair(skies, distance), 60 * 61)
  stretches = days.chunks(61).map(mean_sunshine)
  usual = usual_sunshine[skies[1].sunshine]
  expect mean(stretches).is_near(usual, 0.02 * usual + deviation(stretches) / 2.0)
}

test "ordinary sunshine at a dull site reaches one that's as dull, and barely moves a sunny one" {
  (usual, expected) = each((3.0, 4.0), (7.0, 7.2))
  sites = [
    site_at(Figures { ..sunny, sunshine: 3.0 }),
    site_at(Figures { ..sunny, sunshine: usual }, 2.0),
  ]
  days = july_days(sites, [(0, Day(july(16), 0.0, 7.0, 15.0, 4.0))], 1, 16)
  expect mean_sunshine(days).is_near(expected, 0.1)
}

test "a fog that's a freak at a dull site reaches a sunny one next door" {
  sites = [site_at(Figures { ..sunny, sunshine: 3.0 }), site_at(sunny, 2.0)]
  days = july_days(sites, [(0, Day(july(16), 0.0, 7.0, 15.0, 0.1))], 1, 16, 50)
  expect mean_sunshine(days).is_near(2.0, 0.5)
}

test "a month with no wet days is dulled by its own scripted rain, and by a freak next door" {
  (site, rain, expected) = each((1, 5.0, 4.1), (0, 80.0, 4.1), (0, 5.0, 7.0))
  sites = [site_at(farm), site_at(sunny, 2.0)]
  days = july_days(sites, [(site, Day(july(16), rain, 7.0, 15.0))], 1, 16, 200)
  expect mean_sunshine(days).is_near(expected, 0.4)
}

// ---- Scripts don't pile up ----

test "a dull week doesn't pile up at a neighbor where dullness persists" {
  sites = londons([0.0], Figures { ..farm, sunshine_persistence: 0.0 })
    + londons([2.0], Figures { ..farm, sunshine_persistence: 0.99 })
  all = june_runs(sites, List.filled_by(7, i => (0, dry(15 + i, 3.0))))
  expect mean_sunshine(on(all, 1, 21)).is_near(3.0, 0.7)
}

test "a dull spell at four sites doesn't pile up at a more persistent one between them" {
  set_time_limit(120s)
  outer = Figures { ..steppe, sunshine: 4.5 }
  sites = ring(Figures { ..outer, sunshine_persistence: 0.7 }, outer, 100.0)
  expect 2.2 <= mean_sunshine(july_days(sites, wave(15.0, 25.0, 2.5), 0, 24)) <= 3.2
}

test "whatever is scripted, no day is brighter or duller than every script" (
  spots: [Spot; 5],
  waves: List<Wave>,
  is_last_minute: Bool,
) {
  extras = waves.map(run => sunshine_step * F64(run.brightness))
  for (_, extra) in departures_under(spots, waves, is_last_minute) {
    expect is_within_scripts(extra, extras)
  }
}
