# weather

A Stet package that generates endless daily weather from monthly summaries, with wet and dry
spells, linked temperatures, neighboring sites and scripted days blended in. Rain is in
millimetres, temperatures are in °C and distances are in kilometres.

Add it to your program with `stet add PATH/TO/THIS/FOLDER local/weather`.

```stet
import random
import local/weather { Climate, Date, Day, Figures, Generator, Place, Site }

fn main() {
  // The figures for January to December. `rain` is the month's total.
  cold = Figures { rain: 80.0, wet_days: 14.0, low: 0.0, high: 6.0, wet_spell: 3.5 }
  mild = Figures { rain: 60.0, wet_days: 11.0, low: 6.0, high: 15.0 }
  warm = Figures { rain: 45.0, wet_days: 6.0, low: 13.0, high: 24.0 }
  climate = Climate([cold, cold, mild, mild, mild, warm, warm, warm, mild, mild, mild, cold])

  sites = [Site { climate }, Site { climate, place: Place { east: 12.0 } }]
  var generator = Generator(sites, Date { year: 2027, month: 6, day: 1 }, random.new(7))

  // A storm at site 0, with 35 mm of rain, a low of 7 and a high of 12.
  generator.script(0, Day(Date { year: 2027, month: 6, day: 4 }, 35.0, 7.0, 12.0))

  for _ in 0..7 {
    days = generator.next()
    Console.print("{days[0]}    next door: {days[1].rain.to_fixed(1)} mm")
  }

  records = generator.run(36_525)
  Console.print("{weather.compare(climate, records[0])}")
}
```

[demo/main.stet](demo/main.stet) is a longer program to start from.

| Call | What it does |
|-|-|
| `Climate(months)` | Checks twelve `Figures`. It fails with a message such as "March: there is rainfall but no wet days". |
| `weather.fit(days)` | Works out a Climate from a sample record, which may be in any order and have gaps. It needs at least 10 days in each month. |
| `Day(date, rain, low, high)` | Makes a day for a script or a sample record. |
| `Generator(sites, start, rng, reach)` | Starts the weather. `reach` is optional, and says how far rain and temperature are shared. |
| `generator.next()` | Returns the next day at each site. It keeps no history, so it can go on for ever. |
| `generator.run(days)` | Returns a record of that many days for each site. |
| `generator.script(site, day)` | Fixes a day that's still to come. The two weeks before it lean toward it, it fades afterward, and nearby sites feel it too. |
| `weather.compare(climate, days)` | Returns the requested and actual spells and averages, by month and for the year. It prints as a table. |

A month needs only `rain`, `wet_days`, `low` and `high`. [model/figures.stet](model/figures.stet)
describes the optional figures, such as the length of a wet spell and how far temperatures drift.
A copy of a generator makes the same weather as the original, so it can serve as a forecast.

A fit counts a month's days over all of the record's years, and they needn't be in a row. It refuses
a `RepeatedDate` first, then a `MissingMonth`, then a month with `TooFewDays` ("December: the record
has fewer than 10 days in this month"), and last an `InvalidMonth` among the figures that it finds.
A short record still gives rough figures: ten days can all be wet by chance, and that month is then
always wet. A comparison takes a month with any number of days.

## How it works
The chance of rain depends on whether yesterday was wet, and amounts follow a Weibull distribution.
A day's middle temperature and its range each drift around a smooth seasonal course, and shift on
wet days. Sites share more of their random numbers the nearer they are.

Scripts at different sites are weighed together, each for what it says that the others don't. So a
storm that's scripted twice doesn't count double, and an ordinary day 200 km off doesn't hide a heat
wave. A site 2 km from a scripted storm gets nearly all of it if their climates are alike, if it has
no wet days that month, or if the storm is a freak where it's scripted. Otherwise it gets a day
that's about as rare in its own climate, which may be much more rain or much less.

Ten thousand years at one site takes about a second. A day's work grows with the square of the
number of sites, and with the cube of the number that have a script in the next two weeks. At 1,000
sites a day takes about 3 ms, or 9 ms with 100 of them scripted, or 330 ms with all of them. Making
the generator grows with the cube too: 0.6 s for 1,000 sites, and 17 s for 3,000.

## Limits
- Scripted rain reaches a nearby site even in a month that has no wet days there.
- Only freak rain crosses to another climate in millimetres, so that neighbors keep their averages.
  80 mm in a monsoon gives a temperate site 2 km off 21 mm, and 1 mm in a desert gives it 20.
- A wet spell is checked against its own month alone, so one that only just fits can come out longer
  than requested: up to about double, and more in February. One dry day a month with spells of 15
  days is accepted all year round, and gives spells of about 30.
- With two scripts close together, the chance of rain in a lead-in is an approximation. Where spells
  are long, a dry script next door weighs too much.
- The calendar is Gregorian, so a game with four short seasons has to map its days onto that.
- There's no sunshine figure, only rain and temperature.

## What's proved
Generating:
- No day has its low above its high. A dry day has exactly zero rain, and a wet day has more. Rain
  and temperatures are always finite.
- Making a generator, scripting it and running it never panic, except when the calendar runs out.
  In `next`, which `run` calls for each day, that happens only on 31 December of the last year that
  an Int holds. A generator is refused exactly when a place isn't finite, or a reach isn't finite
  and positive.
- A script is accepted exactly when its site exists and its day is neither past nor already
  scripted. It then appears exactly as given when its date comes, whatever else is scripted. A
  refusal names its site and date, and gives a true reason.
- Each site's days follow one another with no date skipped or repeated. The lengths of the months
  are only tested.

The prover can't bound logarithms and powers. So the first two rest on a fallback: a random
departure from the usual that's NaN or beyond 10²⁰ counts as zero. That the fallback is never needed
is only tested. A slip there would give dull weather, and not a panic.

Monthly figures:
- A climate is refused exactly when a month has rainfall but no wet days, wet days but no rainfall,
  more wet days than it can have, a low above its high, a wet spell but no wet days, wet spells too
  short for its dry days to separate, or a figure out of range.
- The refusal names a month, and gives a reason that's true of it. No earlier month contradicts
  itself.

Fitting and comparing:
- A record is refused for a repeated date exactly when it has one, and the date that's named is one
  that's repeated. A comparison refuses nothing else.
- Otherwise, a fit is refused for a missing month exactly when it lacks one, and names the first.
- Otherwise, it's refused for too few days exactly when a month has fewer than 10, and names the
  first. So no fitted month rests on fewer.
- A fit can also be refused for the figures that it finds, but never for a low or a high out of
  range when every day's is in range. That ordinary records pass the other checks is only tested.
- Each month of a comparison has the rain, wet days, low, high and wet spell that were requested. It
  has actual figures exactly when the record has a day in that month, and the year has them exactly
  when all twelve do. What those figures come to is only tested.

The proofs don't cover running out of memory, and those about making a climate, fitting and
comparing cover just the calls that return.

## What's only tested
- Over centuries, averages and spells come out as requested.
- Temperatures are linked from day to day, and neighbors are alike.
- Scripts blend in. With two, the temperatures around them average what they would if both days had
  come by chance. A storm reaches its neighbors, and thins out with distance.
- Between unlike climates, a heat wave doesn't pile up, an ordinary scripted day brings no freak
  one, and freak rain keeps its size. Scripting a site's own kind of weather leaves a neighbor's
  rain close to its averages.
- Fitting recovers the figures that made a record, and the comparison agrees with a plain count, even
  on records that are unsorted and have gaps. The records are generated, and not from real stations.
- Rounding doesn't make a fit refuse rain that only reaches a limit.
- The same random numbers give the same weather, and a seed's unscripted weather hasn't changed.
- The wording of refusals, and the printed table.
