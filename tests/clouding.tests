// Scripts at sites that have sunshine.
import random
import weather { Climate, Date, Day, Figures, Generator, InvalidScript, Place, Site }
import ./helpers/climates { arctic, farm, london, london_sunshine }
import ./helpers/measures { in_month, mean_sunshine, sunshine_of, without_sunshine }
import ./helpers/runs { Runs, new_year, on, runs_from, years_in }

fn june(day: Int) -> Date { Date { year: 2027, month: 6, day } }

fn dry(day: Int, sunshine: F64? = none) -> Day { Day(june(day), 0.0, 12.0, 20.0, sunshine) }

fn londons(kilometres: [F64], figures: Figures = farm) -> List<Site> {
  kilometres.map(east => Site { climate: london(figures), place: Place { east } })
}

// Returns 11 to 30 June at each site, for each of 200 seeds.
fn june_runs(sites: [Site], scripts: [(Int, Day)]) -> Runs {
  runs_from(june(11), sites, scripts, 200, 20)
}

fn script_refusal(climate: Climate, day: Day) -> Text? {
  var generator = Generator([Site { climate }], june(1), random.new(1))
  generator.script(0, day) catch e { return "{e}" }
  none
}

test "scripted sunshine appears exactly" {
  scripted = dry(21, each(0.0, 0.5, 9.85))
  expect on(june_runs(londons([0.0]), [(0, scripted)]), 0, 21).all(day => day == scripted)
}

test "sunshine is refused above the ceiling, and at a site that has none" {
  expect script_refusal(london(), dry(21, 9.86))
    == "can't script 2027-06-21 at site 0: the sunshine is above that day's ceiling of 9.8561 kWh/m²"
  expect script_refusal(london(), dry(21, 9.8561)) is none
  expect script_refusal(Climate([farm; 12]), dry(21, each(0.0, 0.5)))
    == "can't script 2027-06-21 at site 0: the site has no sunshine"
}

test "a script in polar night can have only zero" {
  midwinter = Date { year: 2027, month: 12, day: 21 }
  expect script_refusal(arctic(), Day(midwinter, 0.0, -20.0, -10.0, each(none, 0.0))) is none
  expect script_refusal(arctic(), Day(midwinter, 0.0, -20.0, -10.0, 1e-300)) is not none
}

test "sunshine is checked last, and a refused script leaves its day free" {
  var generator = Generator(londons([0.0]), june(11), random.new(1))
  expect generator.script(1, dry(21, 15.0)) fails InvalidScript { fault: :no_such_site, .. }
  expect generator.script(0, dry(10, 15.0)) fails InvalidScript { fault: :already_made, .. }
  expect generator.script(0, dry(21, 15.0)) fails InvalidScript {
    fault: :sunshine_above_ceiling(_),
    ..,
  }

  generator.script(0, dry(21))
  expect generator.script(0, dry(21, 15.0)) fails InvalidScript { fault: :already_scripted, .. }
}

test "a script without sunshine gets some that suits its being wet or dry" {
  storm = Day(june(21), 20.0, 12.0, 16.0)
  wet = on(june_runs(londons([0.0]), [(0, storm)]), 0, 21)
  expect wet.all(day => without_sunshine(day) == storm and 0.0 <= sunshine_of(day) <= 9.857)

  // A third of June's days are wet, so its 5.1 is 3.55 on those and 5.9 on the rest.
  fine = on(june_runs(londons([0.0]), [(0, Day(june(21), 0.0, 12.0, 16.0))]), 0, 21)
  expect mean_sunshine(wet).is_near(3.55, 0.35) and mean_sunshine(fine).is_near(5.9, 0.35)
}

test "the days around a dull script are duller, and those around a bright one are brighter" {
  sites = londons([0.0])
  (plain, dull, bright) = (
    june_runs(sites, [(0, dry(21))]),
    june_runs(sites, [(0, dry(21, 0.5))]),
    june_runs(sites, [(0, dry(21, 9.5))]),
  )
  for day in [20, 22] {
    usual = mean_sunshine(on(plain, 0, day))
    expect mean_sunshine(on(dull, 0, day)) < usual - 1.5
    expect mean_sunshine(on(bright, 0, day)) > usual + 1.5
  }

  for day in [11, 30] {
    expect mean_sunshine(on(dull, 0, day)).is_near(mean_sunshine(on(plain, 0, day)), 0.02)
  }
}

test "scripted cloud reaches nearby sites, and thins out with distance" {
  all = june_runs(londons([0.0, 2.0, 150.0, 9000.0]), [(0, dry(21, 0.5))])
  expect mean_sunshine(on(all, 1, 21)) < 0.7 and on(all, 1, 21).all(day => sunshine_of(day) < 2.0)
  expect 2.5 < mean_sunshine(on(all, 2, 21)) < 3.7
  expect mean_sunshine(on(all, 3, 21)).is_near(5.1, 0.4)
}

test "scripted cloud reaches a neighbor whose sunshine doesn't vary" {
  steady = Figures { ..farm, sunshine_variation: 0.0 }
  all = june_runs(londons([0.0, 2.0], steady), [(0, dry(21, 0.5))])
  expect mean_sunshine(on(all, 1, 21)) < 0.7 and mean_sunshine(on(all, 0, 20)) < 3.5
}

test "a script without sunshine doesn't hide the next one that has it" {
  sites = londons([0.0])
  (plain, dull) = (
    june_runs(sites, [(0, dry(20)), (0, dry(21))]),
    june_runs(sites, [(0, dry(20)), (0, dry(21, 0.5))]),
  )
  expect mean_sunshine(on(dull, 0, 20)) < mean_sunshine(on(plain, 0, 20)) - 1.5
}

test "a dull week doesn't pile up at a neighbor where dullness persists" {
  sites = londons([0.0], Figures { ..farm, sunshine_persistence: 0.0 })
    + londons([2.0], Figures { ..farm, sunshine_persistence: 0.99 })
  all = june_runs(sites, List.filled_by(7, i => (0, dry(15 + i, 3.0))))
  expect mean_sunshine(on(all, 1, 21)).is_near(3.0, 0.7)
}

test "a script in polar night doesn't darken a site that has daylight" {
  sites = [Site { climate: arctic() }, Site { climate: london() }]
  midwinter = Date { year: 2027, month: 12, day: 21 }
  records = [none, some(0.0)].map(sunshine => {
    var generator = Generator(sites, Date { ..midwinter, day: 10 }, random.new(1))
    generator.script(0, Day(midwinter, 0.0, -20.0, -10.0, sunshine))
    generator.run(20)
  })

  expect records[0] == records[1]
}

test "scripting a site's own kind of sunshine leaves a neighbor with its average" {
  var generator = Generator(londons([0.0, 50.0]), new_year, random.new(1))
  for day in years_in(london(), 100, 2) { generator.script(0, day) }
  record = generator.run(36_524)[1]
  for i, figure in london_sunshine {
    expect mean_sunshine(in_month(record, i)).is_near(figure, 0.05 * figure)
  }
}
