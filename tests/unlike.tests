// How a script's temperatures reach a site whose figures differ from those of the script's own.
import random
import weather { Day, Figures, Generator }
import ./helpers/climates { changing_site, site_at, sites_along, steppe }
import ./helpers/draws { Degrees, Grade, Percent }
import ./helpers/measures { mean }
import ./helpers/runs { Runs, july, july_runs }
import ./helpers/waves { wave }

test "a heat wave doesn't pile up at a more persistent site next door" {
  sites = [
    site_at(Figures { ..steppe, persistence: 0.5 }),
    site_at(Figures { ..steppe, persistence: 0.8 }, 2.0),
  ]
  wave = List.filled_by(10, i => (0, Day(july(12 + i), 0.0, 25.0, 35.0)))
  expect mean(july_runs(sites, wave, 100).map(records => records[1][20].high)).is_near(35.0, 0.5)
}

// With no drift, all of a day's warmth comes from the scripts.
fn steady(persistence: Percent) -> Figures {
  Figures { ..steppe, drift: 0.0, persistence: F64(persistence) / 100.0 }
}

test "whatever their persistence, sites follow a script as closely as they're near, and never pass it" (
  persistences: [(Percent, Percent); 5],
  warmths: [Degrees?; 30],
  is_last_minute: Bool,
) {
  kilometres = [0.0, 2.0, 50.0, 400.0, 2000.0]
  sites = List.filled_by(5, i => {
    changing_site(steady(persistences[i].0), steady(persistences[i].1), kilometres[i])
  })

  var generator = Generator(sites, july(15), random.new(1)), made = List<List<Day>>()
  var date = july(15)
  for warmth in warmths {
    if warmth is some(degrees) {
      generator.script(0, Day(date, 0.0, 15.0 + F64(degrees), 25.0 + F64(degrees)))
    }

    if is_last_minute { made.push(generator.next()) }
    date = date.next()
  }

  while made.size < 40 { made.push(generator.next()) }
  for days in made {
    for site, day in days {
      share = (-kilometres[site] / 600.0).exp()
      followed = 20.0 + share * (days[0].middle() - 20.0)
      expect day.middle().is_near(followed, 10.0 * (1.0 - share) + 0.001)
      expect day.middle().is_near(20.0, 10.001)
    }
  }
}

test "a script that a hotter one overshadowed still counts once that has faded" {
  sites = [site_at(steady(11)), site_at(steady(12), 2.0)]
  scripts = [(8, 9.0), (9, 4.0), (12, 5.0)].map(
    ((day, warmth)) => (0, Day(july(day), 0.0, 15.0 + warmth, 25.0 + warmth))
  )
  for record in july_runs(sites, scripts, 1)[0] { expect record[9].middle().is_near(20.5, 0.02) }
}

// Returns how far a site's middle temperature typically is from the usual 20, on a day of July.
fn scatter(all: Runs, site: Int, day: Int) -> F64 {
  mean(all.map(records => (records[site][day - 1].middle() - 20.0).powi(2))).sqrt()
}

test "an ordinary scripted day doesn't unsettle a calmer site next door" {
  sites = [
    site_at(Figures { ..steppe, drift: 5.0 }),
    site_at(Figures { ..steppe, drift: 1.5 }, 2.0),
  ]
  expect scatter(july_runs(sites, [(0, Day(july(16), 0.0, 15.0, 25.0))], 100), 1, 16) < 0.3
}

const drifts = [0.001, 1.0, 3.0, 6.0, 1000.0]

test "whatever their drift, ordinary scripted days calm each site by the same share" (
  levels: [Grade; 4],
  persistence: Percent,
  is_scripted: [(Bool, Bool); 21],
) {
  kilometres = [0.0, 300.0, 2.0, 100.0]
  figures = Figures { ..steady(persistence), drift: 1.0 }
  sites = List.filled_by(4, i => {
    site_at(Figures { ..figures, drift: drifts[levels[i]] }, kilometres[i])
  })

  var scripts = List<(Int, Day)>()
  for i, (at_first, at_second) in is_scripted {
    ordinary = Day(july(i + 1), 0.0, 15.0, 25.0)
    if at_first { scripts.push((0, ordinary)) }
    if at_second { scripts.push((1, ordinary)) }
  }

  alike = july_runs(sites_along(kilometres, figures), scripts, 1)[0]
  for site, record in july_runs(sites, scripts, 1)[0] {
    for i, day in record {
      in_drifts = (day.middle() - 20.0) / drifts[levels[site]]
      expect in_drifts.is_near(alike[site][i].middle() - 20.0, 1e-6)
    }
  }
}

test "ordinary scripted days give no site a freak day, even as the figures change with the month" (
  months: [(Grade, Percent); 2],
  persistence: Percent,
  is_scripted: [Bool; 20],
) {
  [early, late] = months.map(((level, kept)) => Figures { ..steady(kept), drift: drifts[level] })
    else panic("there are two")
  neighbor = Figures { ..steady(persistence), drift: 1.0 }
  sites = [changing_site(early, late, 0.0), site_at(neighbor, 2.0)]
  var generator = Generator(sites, july(22), random.new(1))
  for has_script in is_scripted {
    if has_script { generator.script(0, Day(generator.date, 0.0, 15.0, 25.0)) }
    expect generator.next()[1].middle().is_near(20.0, 4.0)
  }
}

test "a scripted hot day reaches the site next door in degrees, whatever their drift" {
  sites = [
    site_at(Figures { ..steppe, drift: each(0.0, 1.0, 6.0) }),
    site_at(Figures { ..steppe, drift: each(0.0, 1.0, 3.0) }, 2.0),
  ]
  all = july_runs(sites, [(0, Day(july(16), 0.0, 25.0, 35.0))], 200)
  expect mean(all.map(records => records[1][15].middle())).is_near(30.0, 0.7)
}
