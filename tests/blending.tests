import weather { Date, Day }
import ./helpers/climates { mild, seasonal, site_at, sites_along }
import ./helpers/measures { deviation, mean, mean_middle }
import ./helpers/runs { july, july_days, july_runs, new_year, on, one_site }

// The usual middle temperature of a mild day is 10.
const hot_day = Day(july(20), 0.0, 20.0, 30.0)

fn mild_warmth(days: [Day]) -> F64 { mean_middle(days) - 10.0 }

test "heat builds before a scripted hot day, and fades after it" {
  all = july_runs([site_at(mild)], [(0, hot_day)], 400, 31)
  for gap in 1..10 {
    expected = 14.7 * 0.7.powi(gap)
    expect mild_warmth(on(all, 0, 20 - gap)).is_near(expected, 0.55)
    expect mild_warmth(on(all, 0, 20 + gap)).is_near(expected, 0.55)
  }

  // The day before is still random, with a variance of 1 - 0.7² of the usual.
  expect deviation(on(all, 0, 19).map(day => day.middle())).is_near(2.18, 0.3)
}

test "a hot day reaches the neighbors, but not distant sites" {
  all = july_runs(sites_along([5.0, 0.0, 9000.0], mild), [(1, hot_day)], 400)
  expect mild_warmth(on(all, 0, 20)).is_near(14.9, 0.3)
  expect mild_warmth(on(all, 2, 20)).is_near(0.0, 0.55)
}

test "a day that's scripted at two sites doesn't count double at a third" {
  days = july_days(sites_along([0.0, 5.0, 10.0], mild), [(0, hot_day), (2, hot_day)], 1, 20, 50)
  expect mild_warmth(days).is_near(14.9, 0.5)
}

test "a site's own later script doesn't hide its neighbor's" {
  later = Day(july(28), 0.0, 5.0, 15.0)
  days = july_days(sites_along([0.0, 5.0], mild), [(0, hot_day), (1, later)], 1, 20, 50)
  expect mild_warmth(days).is_near(14.9, 0.5)
}

test "sites at one place with opposite scripts each carry on from their own" {
  cold_day = Day(hot_day.date, 0.0, -10.0, 0.0)
  all = july_runs(sites_along([0.0, 0.0], mild), [(0, hot_day), (1, cold_day)], 50)
  expect mild_warmth(on(all, 0, 21)) > 9.0 and mild_warmth(on(all, 1, 21)) < -9.0
}

test "a script changes nothing before its lead-in, and wears off" {
  sites = sites_along([0.0, 30.0], mild)
  plain = july_runs(sites, [], 20, 60)
  scripted = july_runs(sites, [(0, Day(july(20), 0.0, 20.0, 30.0))], 20, 60)
  for seed, records in plain {
    for site, record in records {
      // The lead-in begins on 6 July.
      expect scripted[seed][site][..5] == record[..5]
      expect scripted[seed][site][5] != record[5]
      expect scripted[seed][site][59].rain == record[59].rain
      expect scripted[seed][site][59].high.is_near(record[59].high, 1e-4)
    }
  }
}

test "a script in the next month is judged by that month's usual weather" {
  // An ordinary 1 June, as the rains begin, which is far hotter than 1 May.
  ordinary = Day(Date { ..new_year, month: 6 }, 0.0, 27.5, 39.5)
  shifts = List.filled_by(100, seed => {
    var plain = one_site(seasonal, seed), scripted = one_site(seasonal, seed)
    scripted.script(0, ordinary)
    scripted.run(151)[0][150].middle() - plain.run(151)[0][150].middle()
  })

  expect mean(shifts).abs() < 0.7
}
