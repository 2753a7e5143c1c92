# weather

A Stet package that generates endless daily weather from monthly summaries, with wet and dry
spells, linked temperatures, neighboring sites and scripted days blended in. Rain is in
millimetres, temperatures are in °C and distances are in kilometres.

Add it to your program with `stet add PATH/TO/THIS/FOLDER local/weather`.

```stet
import random
import local/weather { Climate, Date, Day, Figures, Generator, Place, Site }

fn main() {
  // The figures for January to December. `rain` is the month's total.
  cold = Figures { rain: 80.0, wet_days: 14.0, low: 0.0, high: 6.0, wet_spell: 3.5 }
  mild = Figures { rain: 60.0, wet_days: 11.0, low: 6.0, high: 15.0 }
  warm = Figures { rain: 45.0, wet_days: 6.0, low: 13.0, high: 24.0 }
  climate = Climate([cold, cold, mild, mild, mild, warm, warm, warm, mild, mild, mild, cold])

  sites = [Site { climate }, Site { climate, place: Place { east: 12.0 } }]
  var generator = Generator(sites, Date { year: 2027, month: 6, day: 1 }, random.new(7))

  // A storm at site 0, with 35 mm of rain, a low of 7 and a high of 12.
  generator.script(0, Day(Date { year: 2027, month: 6, day: 4 }, 35.0, 7.0, 12.0))

  for _ in 0..7 {
    days = generator.next()
    Console.print("{days[0]}    next door: {days[1].rain.to_fixed(1)} mm")
  }

  records = generator.run(36_525)
  Console.print("{weather.compare(climate, records[0])}")
}
```

[demo/main.stet](demo/main.stet) is a longer program to start from.

| Call | What it does |
|-|-|
| `Climate(months)` | Checks twelve `Figures`. It fails with a message such as "March: there is rainfall but no wet days". |
| `weather.fit(days)` | Works out a Climate from a sample record, which may be in any order and have gaps. |
| `Day(date, rain, low, high)` | Makes a day for a script or a sample record. |
| `Generator(sites, start, rng, reach)` | Starts the weather. `reach` is optional, and says how far rain and temperature are shared. |
| `generator.next()` | Returns the next day at each site. It keeps no history, so it can go on for ever. |
| `generator.run(days)` | Returns a record of that many days for each site. |
| `generator.script(site, day)` | Fixes a day that's still to come. The two weeks before it lean toward it, it fades afterward, and nearby sites feel it too. |
| `weather.compare(climate, days)` | Returns the requested and actual spells and averages, by month and for the year. It prints as a table. |

A month needs only `rain`, `wet_days`, `low` and `high`. [model/figures.stet](model/figures.stet)
describes the optional figures, such as the length of a wet spell and how far temperatures drift.
A copy of a generator makes the same weather as the original, so it can serve as a forecast.

## How it works
The chance of rain depends on whether yesterday was wet, and amounts follow a Weibull distribution.
A day's middle temperature and its range each drift around a smooth seasonal course, and shift on
wet days. Sites share more of their random numbers the nearer they are.

Ten thousand years at one site, or a century at 100 sites, takes about half a second. A day's work
grows with the square of the number of sites, and is about ten times as much near a scripted day.

## What's proved
- No day has its low above its high, and a dry day has exactly zero rain.
- A script is accepted exactly when its site exists and its day is neither past nor already
  scripted. It then appears exactly as given when its date comes, whatever else is scripted.
- Each site's days follow one another with no date skipped or repeated. The lengths of the months
  are only tested.
- A climate is never accepted with rainfall but no wet days, wet days but no rainfall, more wet days
  than the month can have, or a low above its high. A refusal names a month that failed the check.
  That's never a month of just the four main figures, free of those faults and of an earthly size.
  That it gives the right reason is only tested.

The proofs cover the calls that return. That generated temperatures are finite, that a month's
usual range isn't negative and that a wet day's rain is above zero are checked at run time, and a
failure would be a panic.

## What's only tested
- Over centuries, averages and spells come out as requested.
- Temperatures are linked from day to day, neighbors are alike, and scripts blend in.
- Fitting recovers the figures that made a record, and the comparison agrees with a plain count.
- Wet spells that contradict the wet days are refused, and so are figures that are out of range.
- The same random numbers give the same weather, and extreme figures and scripts cause no panic.
