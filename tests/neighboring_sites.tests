// How sites share their rain and temperatures, with no scripts.
import random
import weather { Day, Generator, Reach }
import ./helpers/climates { mild, sites_along }
import ./helpers/measures { correlation, mean }
import ./helpers/runs { new_year }

fn records(kilometres: [F64], reach: Reach = Reach {}) -> List<List<Day>> {
  var generator = Generator(sites_along(kilometres, mild), new_year, random.new(5), reach)
  generator.run(20_000)
}

fn likeness(a: [Day], b: [Day], measure: fn(Day) -> F64) -> F64 {
  correlation(a.map(day => measure(day)), b.map(day => measure(day)))
}

test "the nearer two sites are, the more alike their weather is" {
  [home, near, far, abroad] = records([0.0, 10.0, 150.0, 9000.0]) else panic("there are four")
  expect likeness(home, near, day => day.rain) > 0.8
  expect 0.15 < likeness(home, far, day => day.rain) < 0.35
  expect likeness(home, abroad, day => day.rain).abs() < 0.03

  expect likeness(home, near, day => day.high) > 0.9
  expect 0.6 < likeness(home, far, day => day.high) < 0.8
  expect likeness(home, abroad, day => day.high).abs() < 0.05
}

test "sharing doesn't change a site's own averages" {
  for record in records([0.0, 5.0, 5.0, 60.0]) {
    expect mean(record.map(day => day.rain)).is_near(720.0 / 365.2425, 0.17)
    expect mean(record.map(day => (day.middle() - 10.0).powi(2))).sqrt().is_near(3.04, 0.11)
  }
}

test "like sites at the same place have the same weather" {
  twins = records([7.0, 7.0])
  expect twins[0] == twins[1]
}

test "rain and temperature each have their own reach" {
  pair = records([0.0, 10.0], Reach { rain: 0.5, temperature: 1000.0 })
  expect likeness(pair[0], pair[1], day => day.rain).abs() < 0.03
  expect likeness(pair[0], pair[1], day => day.middle()) > 0.95
}

test "a place or a reach that makes no sense is refused" {
  expect records([0.0, each(F64.nan(), F64.infinity())]) fails :place_not_finite(1)
  bad = each(0.0, -1.0, F64.nan(), F64.infinity())
  expect records(
    [0.0],
    each(Reach { rain: bad }, Reach { temperature: bad }),
  ) fails :reach_out_of_range
}
