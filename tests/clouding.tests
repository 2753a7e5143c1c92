// Scripts at sites that have sunshine.
import random
import weather { Climate, Date, Day, Figures, Generator, InvalidScript, Place, Site }
import ./samples { arctic, london, mean_sunshine, sunshine_of, temperate, without_sunshine }

fn june(day: Int) -> Date { Date { year: 2027, month: 6, day } }

fn dry(day: Int, sunshine: F64? = none) -> Day { Day(june(day), 0.0, 12.0, 20.0, sunshine) }

fn londons(kilometres: [F64], figures: Figures = temperate) -> List<Site> {
  kilometres.map(east => Site { climate: london(figures), place: Place { east } })
}

// Returns 11 to 30 June at each site, for each of 200 seeds.
fn runs(sites: [Site], scripts: [(Int, Day)]) -> List<List<List<Day>>> {
  List.filled_by(200, seed => {
    var generator = Generator(sites, june(11), random.new(seed))
    for (site, day) in scripts { generator.script(site, day) }
    generator.run(20)
  })
}

fn on(all: [List<List<Day>>], site: Int, day: Int) -> List<Day> {
  all.map(records => records[site][day - 11])
}

fn refusal(climate: Climate, day: Day) -> Text? {
  var generator = Generator([Site { climate }], june(1), random.new(1))
  generator.script(0, day) catch e { return "{e}" }
  none
}

test "scripted sunshine appears exactly" {
  scripted = dry(21, each(0.0, 0.5, 9.85))
  expect on(runs(londons([0.0]), [(0, scripted)]), 0, 21).all(day => day == scripted)
}

test "sunshine is refused above the ceiling, and at a site that has none" {
  expect refusal(london(), dry(21, 9.86))
    == "can't script 2027-06-21 at site 0: the sunshine is above that day's ceiling of 9.8561 kWh/m²"
  expect refusal(london(), dry(21, 9.8561)) is none
  expect refusal(Climate([temperate; 12]), dry(21, each(0.0, 0.5)))
    == "can't script 2027-06-21 at site 0: the site has no sunshine"
}

test "a script in polar night can have only zero" {
  midwinter = Date { year: 2027, month: 12, day: 21 }
  expect refusal(arctic(), Day(midwinter, 0.0, -20.0, -10.0, each(none, 0.0))) is none
  expect refusal(arctic(), Day(midwinter, 0.0, -20.0, -10.0, 1e-300)) is not none
}

test "sunshine is checked last, and a refused script leaves its day free" {
  var generator = Generator(londons([0.0]), june(11), random.new(1))
  expect generator.script(1, dry(21, 15.0)) fails InvalidScript { fault: :no_such_site, .. }
  expect generator.script(0, dry(10, 15.0)) fails InvalidScript { fault: :already_made, .. }
  expect generator.script(0, dry(21, 15.0)) fails InvalidScript {
    fault: :sunshine_above_ceiling(_),
    ..,
  }

  generator.script(0, dry(21))
  expect generator.script(0, dry(21, 15.0)) fails InvalidScript { fault: :already_scripted, .. }
}

test "a script without sunshine gets some that suits its being wet or dry" {
  storm = Day(june(21), 20.0, 12.0, 16.0)
  wet = on(runs(londons([0.0]), [(0, storm)]), 0, 21)
  expect wet.all(day => without_sunshine(day) == storm and 0.0 <= sunshine_of(day) <= 9.857)

  // A third of June's days are wet, so its 5.1 is 3.55 on those and 5.9 on the rest.
  fine = on(runs(londons([0.0]), [(0, Day(june(21), 0.0, 12.0, 16.0))]), 0, 21)
  expect mean_sunshine(wet).is_near(3.55, 0.35) and mean_sunshine(fine).is_near(5.9, 0.35)
}
