// Plans the weather for a farm game: a farm, the village down the road and a distant coast, with a
// storm that the story needs on 18 June. Then it checks a century of that weather against what was
// asked for, and fits a new climate to it as if it were a station's record.

import random
import unicode
import weather { Climate, Date, Day, Figures, Generator, Place, Site }

const valley = [
  Figures { rain: 78.0, wet_days: 15.0, low: -1.0, high: 5.0, wet_spell: 3.5 },
  Figures { rain: 61.0, wet_days: 12.0, low: -0.5, high: 7.0, wet_spell: 3.0 },
  Figures { rain: 58.0, wet_days: 12.0, low: 2.0, high: 11.0 },
  Figures { rain: 52.0, wet_days: 11.0, low: 5.0, high: 15.5 },
  Figures { rain: 60.0, wet_days: 10.0, low: 9.0, high: 19.5 },
  Figures { rain: 55.0, wet_days: 8.0, low: 12.0, high: 23.0 },
  Figures { rain: 42.0, wet_days: 6.0, low: 14.0, high: 26.0 },
  Figures { rain: 47.0, wet_days: 6.0, low: 13.5, high: 25.5 },
  Figures { rain: 59.0, wet_days: 9.0, low: 10.5, high: 21.0 },
  Figures { rain: 76.0, wet_days: 12.0, low: 7.0, high: 15.5 },
  Figures { rain: 84.0, wet_days: 14.0, low: 3.0, high: 9.5, wet_spell: 3.5 },
  Figures { rain: 88.0, wet_days: 16.0, low: 0.0, high: 6.0, wet_spell: 4.0 },
]

fn cell(day: Day) -> Text {
  rain: Text = if day.is_wet { "{day.rain.to_fixed(1).pad_start(5)} mm" } else { "" }
  "{day.low.to_fixed(0).pad_start(2)} to {day.high.to_fixed(0).pad_start(2)} °C{rain}"
}

fn main() {
  climate = Climate(valley)
  sites = [
    Site { climate },
    Site { climate, place: Place { east: 12.0 } },
    Site { climate, place: Place { east: -300.0, north: 250.0 } },
  ]
  var generator = Generator(sites, Date { year: 2027, month: 6, day: 10 }, random.new(7))
  generator.script(0, Day(Date { year: 2027, month: 6, day: 18 }, 35.0, 7.0, 12.0))

  var rows: List<List<Text>> = [["", "Farm", "Village (12 km)", "Coast (390 km)"]]
  for _ in 0..16 {
    days = generator.next()
    rows.push(["{days[0].date}", cell(days[0]), cell(days[1]), cell(days[2])])
  }

  Console.print(unicode.format_table(rows, []))

  century = generator.run(36_525)[0]
  Console.print("The farm's next hundred years:\n{weather.compare(climate, century)}")

  july = weather.fit(century).months[6]
  Console.print("\nFitted to those, July has {july.rain.to_fixed(0)} mm of rain.")
}
