// How the days before a script lean toward it when other sites have scripts too.
import weather { Day }
import ./helpers/climates { sites_along, summer }
import ./helpers/measures { mean, mean_middle }
import ./helpers/runs { Runs, july, july_runs, on }

// A dry summer day's middle temperature is usually 19.5 + 5/31.
const summer_middle = 19.66
const heat = Day(july(16), 0.0, 25.0, 41.0)

fn ordinary(day: Int) -> Day { Day(july(day), 0.0, 14.0, 25.0) }

fn summer_runs(kilometres: [F64], scripts: [(Int, Day)], count: Size = 300) -> Runs {
  july_runs(sites_along(kilometres, summer), scripts, count)
}

fn summer_warmth(all: Runs, site: Int, day: Int) -> F64 {
  mean_middle(on(all, site, day)) - summer_middle
}

// How alike two days' temperatures are in unscripted weather, at the default reach and persistence.
fn likeness(kilometres: F64, days: Int) -> F64 {
  (-kilometres / 600.0).exp() * 0.7.powi(days.abs())
}

// The mean warmth at the hot site on `day`, among unscripted Julys that happen to have both `heat`
// there and `other` at a distance. It's the textbook regression on two variables.
fn warmth_by_chance(day: Int, kilometres: F64, other: Day) -> F64 {
  (to_heat, to_other) = (likeness(0.0, 16 - day), likeness(kilometres, other.date.day - day))
  between = likeness(kilometres, other.date.day - 16)
  from_heat = (to_heat - between * to_other) * (heat.middle() - summer_middle)
  from_other = (to_other - between * to_heat) * (other.middle() - summer_middle)
  (from_heat + from_other) / (1.0 - between * between)
}

test "an ordinary day 200 km off doesn't take away a hot day's lead-in" {
  alone = summer_runs([0.0, 200.0], [(0, heat)], 1000)
  expect mean(alone.map(records => records[0][14].high)).is_near(35.3, 0.4)

  // The other site's ordinary weather on the eve is some sign that the heat hasn't come yet.
  both = summer_runs([0.0, 200.0], [(0, heat), (1, ordinary(15))], 1000)
  expect mean(both.map(records => records[0][14].high)).is_near(31.9, 0.4)
}

test "with two scripts, each day averages what it would if both had come by chance" {
  kilometres = each(5.0, 200.0, 1500.0)
  other = each(ordinary(13), ordinary(15), ordinary(16), Day(july(18), 0.0, 4.0, 15.0))
  all = summer_runs([0.0, kilometres], [(0, heat), (1, other)])
  for day in 8..=21 {
    expect summer_warmth(all, 0, day).is_near(warmth_by_chance(day, kilometres, other), 0.7)
  }
}

test "a day that's scripted all over one town counts as one script" {
  town = List.filled_by(8, i => 200.0 + F64(i) / 10.0)
  scripts = List.filled_by(9, site => (site, if site == 0 { heat } else { ordinary(15) }))
  all = summer_runs([0.0] + town, scripts)
  expect summer_warmth(all, 0, 15).is_near(warmth_by_chance(15, 200.0, ordinary(15)), 0.5)
}

test "a lead-in isn't doubled by the same script next door" {
  all = summer_runs([0.0, 1.0, 2.0], [(0, heat), (2, heat)])
  for site in 0..3 {
    expect summer_warmth(all, site, 15).is_near(0.7 * (33.0 - summer_middle), 0.5)
  }
}

test "opposite scripts side by side each have a lead-in, and push no site beyond them" {
  gap = each(0.0, 1e-9, 0.001, 1.0)
  all = summer_runs(
    [0.0, gap, gap / 2.0, -50.0],
    [(0, heat), (1, Day(july(16), 0.0, 1.0, 11.6))],
    100,
  )
  expect summer_warmth(all, 0, 15).is_near(9.3, 0.9)
    and summer_warmth(all, 1, 15).is_near(-9.3, 0.9)
  expect summer_warmth(all, 2, 16).is_near(0.0, 0.1) and summer_warmth(all, 3, 16).abs() < 13.4
}
