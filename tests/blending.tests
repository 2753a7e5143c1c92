import random
import weather { Date, Day, Generator }
import ./helpers/climates { mild, seasonal, sites_along }
import ./helpers/measures { mean }
import ./helpers/runs { new_year, one_site }

// The usual middle temperature is 10.
const hot_day = Day(Date { ..new_year, day: 20 }, 0.0, 20.0, 30.0)
const storm = Day(Date { ..new_year, day: 20 }, 40.0, 6.0, 12.0)
const at = 19

// Returns 60 days at each site, for each of many seeds.
fn runs(kilometres: [F64], scripts: [(Int, Day)], count: Size = 400) -> List<List<List<Day>>> {
  sites = sites_along(kilometres, mild)
  var all = List<List<List<Day>>>()
  for seed in 0..count {
    var generator = Generator(sites, new_year, random.new(seed))
    for (site, day) in scripts { generator.script(site, day) }
    all.push(generator.run(60))
  }

  all
}

fn warmth(all: [List<List<Day>>], site: Int, index: Int) -> F64 {
  mean(all.map(records => records[site][index].middle())) - 10.0
}

fn wet_share(all: [List<List<Day>>], site: Int, index: Int) -> F64 {
  F64(all.count(records => records[site][index].is_wet)) / F64(all.size)
}

test "heat builds before a scripted hot day, and fades after it" {
  all = runs([0.0], [(0, hot_day)])
  for gap in 1..10 {
    expected = 14.7 * 0.7.powi(gap)
    expect warmth(all, 0, at - gap).is_near(expected, 0.55)
    expect warmth(all, 0, at + gap).is_near(expected, 0.55)
  }

  // The day before is still random, with a variance of 1 - 0.7² of the usual.
  eve = all.map(records => records[0][at - 1].middle())
  center = mean(eve)
  expect mean(eve.map(x => (x - center).powi(2))).sqrt().is_near(2.18, 0.3)
}

test "a scripted storm tends to be part of a wet spell, and a dry day of a dry one" {
  (stormy, fair) = (runs([0.0], [(0, storm)]), runs([0.0], [(0, hot_day)]))
  for index in [at - 1, at + 1] {
    expect wet_share(stormy, 0, index).is_near(0.49, 0.08)
    expect wet_share(fair, 0, index).is_near(0.24, 0.07)
  }
}

test "a script reaches the neighbors, but not distant sites" {
  stormy = runs([5.0, 0.0, 9000.0], [(1, storm)])
  expect wet_share(stormy, 0, at) > 0.99
  expect 25.0 < mean(stormy.map(records => records[0][at].rain)) < 50.0
  expect wet_share(stormy, 2, at).is_near(0.32, 0.08)

  hot = runs([5.0, 0.0, 9000.0], [(1, hot_day)])
  expect wet_share(hot, 0, at) < 0.1
  expect warmth(hot, 0, at).is_near(14.9, 0.3)
  expect warmth(hot, 2, at).is_near(0.0, 0.55)
}

test "a day that's scripted at two sites doesn't count double at a third" {
  expect warmth(runs([0.0, 5.0, 10.0], [(0, hot_day), (2, hot_day)], 50), 1, at).is_near(14.9, 0.5)
}

test "a site's own later script doesn't hide its neighbor's" {
  later = Day(Date { ..new_year, day: 28 }, 0.0, 5.0, 15.0)
  expect warmth(runs([0.0, 5.0], [(0, hot_day), (1, later)], 50), 1, at).is_near(14.9, 0.5)
}

test "sites at one place with opposite scripts each carry on from their own" {
  cold_day = Day(hot_day.date, 0.0, -10.0, 0.0)
  all = runs([0.0, 0.0], [(0, hot_day), (1, cold_day)], 50)
  expect warmth(all, 0, at + 1) > 9.0 and warmth(all, 1, at + 1) < -9.0
}

test "a script changes nothing before its lead-in, and wears off" {
  (plain, scripted) = (runs([0.0, 30.0], [], 20), runs([0.0, 30.0], [(0, hot_day)], 20))
  for seed, records in plain {
    for site, record in records {
      expect scripted[seed][site][..at - 14] == record[..at - 14]
      expect scripted[seed][site][at - 14] != record[at - 14]
      expect scripted[seed][site][59].rain == record[59].rain
      expect scripted[seed][site][59].high.is_near(record[59].high, 1e-4)
    }
  }
}

test "a script in the next month is judged by that month's usual weather" {
  // An ordinary 1 June, as the rains begin, which is far hotter than 1 May.
  ordinary = Day(Date { ..new_year, month: 6 }, 0.0, 27.5, 39.5)
  shifts = List.filled_by(100, seed => {
    var plain = one_site(seasonal, seed), scripted = one_site(seasonal, seed)
    scripted.script(0, ordinary)
    scripted.run(151)[0][150].middle() - plain.run(151)[0][150].middle()
  })

  expect mean(shifts).abs() < 0.7
}
