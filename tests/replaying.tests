// A game restores its weather by replaying a seed, so a change to these numbers would change the
// weather in games that have been saved.
import random
import weather { Generator }
import ./samples { london, mild_sites, monsoon, new_year, sunshine_of, years_in, years_of }

test "a seed gives the weather that it always has" {
  expect "{years_of(monsoon, 1, 1)[190]}" == "2001-07-10: 25.7 to 33.0 °C, 8.3 mm"

  var generator = Generator(mild_sites([0.0, 30.0, 400.0]), new_year, random.new(1))
  totals = generator.run(365).map(record => {
    (rain, low, high) = (record.sum(d => d.rain), record.sum(d => d.low), record.sum(d => d.high))
    "{rain.to_fixed(6)} {low.to_fixed(6)} {high.to_fixed(6)}"
  })

  expect totals == [
    "731.055127 1700.765371 5440.676016",
    "679.066945 1832.945030 5576.225970",
    "783.717738 1774.507086 5383.222304",
  ]
}

test "a seed gives the sunshine that it always has" {
  record = years_in(london(), 1, 1)
  expect ("{record[190]}", record.sum(sunshine_of).to_fixed(6))
    == ("2001-07-10: 6.8 to 19.3 °C, dry, 8.00 kWh/m²", "979.068742")
}
