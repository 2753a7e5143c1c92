// A game restores its weather by replaying a seed, so a change to these numbers would change the
// weather in games that have been saved.
import random
import weather { Day, Figures, Generator }
import ./helpers/climates { farm, london, mild, monsoon, seasonal, site_at, sites_along }
import ./helpers/measures { sunshine_of }
import ./helpers/runs { july, new_year, with_scripts, years_in, years_of }

// Adds up the rain, the lows and the highs.
fn totals(record: [Day]) -> Text {
  (rain, low, high) = (record.sum(d => d.rain), record.sum(d => d.low), record.sum(d => d.high))
  "{rain.to_fixed(6)} {low.to_fixed(6)} {high.to_fixed(6)}"
}

test "a seed gives the weather that it always has" {
  expect "{years_of(seasonal, 1, 1)[190]}" == "2001-07-10: 25.7 to 33.0 °C, 8.3 mm"

  var generator = Generator(sites_along([0.0, 30.0, 400.0], mild), new_year, random.new(1))
  expect generator.run(365).map(record => totals(record)) == [
    "731.055127 1700.765371 5440.676016",
    "679.066945 1832.945030 5576.225970",
    "783.717738 1774.507086 5383.222304",
  ]
}

test "a seed gives the sunshine that it always has" {
  record = years_in(london(), 1, 1)
  expect ("{record[190]}", record.sum(sunshine_of).to_fixed(6))
    == ("2001-07-10: 6.8 to 19.3 °C, dry, 8.00 kWh/m²", "979.068742")
}

// Three unlike sites, with a freak storm at one, a hot day at the next and a shower at the last.
fn scripted_july(is_reversed: Bool = false) -> Generator {
  sites = [
    site_at(Figures { ..farm, sunshine: 4.5 }),
    site_at(Figures { ..monsoon, sunshine: 3.0, persistence: 0.5 }, 2.0),
    site_at(Figures { ..farm, record_high: 18.0 }, 100.0),
  ]
  var scripts = [
    (0, Day(july(10), 80.0, 6.0, 10.0, 0.3)),
    (1, Day(july(12), 0.0, 14.0, 30.0, 6.5)),
    (2, Day(july(16), 5.0, 9.0, 13.0)),
  ]
  if is_reversed { scripts.reverse() }

  with_scripts(sites, scripts, july(1), 7)
}

test "a seed and some scripts give the weather that they did" {
  var generator = scripted_july()
  records = generator.run(31)
  expect records.map(record => totals(record)) == [
    "184.360218 310.083759 556.427253",
    "1390.275065 291.332139 526.542929",
    "104.275629 305.879429 511.310850",
  ]
  expect records[..2].map(record => record.sum(sunshine_of).to_fixed(6))
    == ["128.683923", "79.557528"]
  expect records[2].all(day => day.sunshine is none)
}

test "it makes no difference what order scripts are added in, or if their run is split in two" {
  var whole = scripted_july(), reordered = scripted_july(is_reversed: true), split = scripted_july()
  records = whole.run(31)
  expect reordered.run(31) == records

  first = split.run(11)
  for site, rest in split.run(20) { expect first[site] + rest == records[site] }
}
