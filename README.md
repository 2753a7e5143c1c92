# weather

This is a Stet package for programs that need years of believable daily weather, such as a farm game
or a solar planner. You give it a place's monthly averages, or a record of its real days, and it
makes as many days as you like. Rain comes in wet and dry spells, temperatures drift around their
seasonal course, and nearby sites have similar weather. You can also *script* a day, such as a storm
that a story needs, and the days around it blend in.

Rain is in millimetres, temperatures are in °C, sunshine is in kWh/m² and distances are in
kilometres.

The basic rules are [proved](#whats-proved) for every input. A day's low is never above its high, a
dry day has no rain, a scripted day appears exactly as given, and figures that contradict each other
are refused. That the weather is believable, and averages what you asked for, is
[only tested](#whats-only-tested).

## Making your first weather
Start a program, and add this package to it:

```sh
stet new farm tool empty
cd farm
stet add PATH/TO/THIS/FOLDER local/weather
```

Put this in src/main.stet. It makes a week at two sites that are 12 km apart, with a storm on the
fourth day. Then it makes a hundred years, and compares them with what was asked for.

```stet
import random
import local/weather { Climate, Date, Day, Figures, Generator, Place, Site }

fn main() {
  // The figures for January to December. `rain` is the month's total.
  cold = Figures { rain: 80.0, wet_days: 14.0, low: 0.0, high: 6.0, wet_spell: 3.5 }
  mild = Figures { rain: 60.0, wet_days: 11.0, low: 6.0, high: 15.0 }
  warm = Figures { rain: 45.0, wet_days: 6.0, low: 13.0, high: 24.0 }
  climate = Climate([cold, cold, mild, mild, mild, warm, warm, warm, mild, mild, mild, cold])

  sites = [Site { climate }, Site { climate, place: Place { east: 12.0 } }]
  var generator = Generator(sites, Date { year: 2027, month: 6, day: 1 }, random.new(7))

  // A storm at site 0, with 35 mm of rain, a low of 7 and a high of 12.
  generator.script(0, Day(Date { year: 2027, month: 6, day: 4 }, 35.0, 7.0, 12.0))

  for _ in 0..7 {
    days = generator.next()
    Console.print("{days[0]}    next door: {days[1].rain.to_fixed(1)} mm")
  }

  records = generator.run(36_525)
  Console.print("{weather.compare(climate, records[0])}")
}
```

Run it with `stet run`. What it prints starts like this:

```text
2027-06-01: 9.2 to 18.3 °C, 7.8 mm    next door: 10.3 mm
2027-06-02: 8.5 to 18.4 °C, dry    next door: 0.0 mm
2027-06-03: 5.6 to 13.2 °C, 10.3 mm    next door: 14.6 mm
2027-06-04: 7.0 to 12.0 °C, 35.0 mm    next door: 45.1 mm
2027-06-05: 9.7 to 17.0 °C, 2.5 mm    next door: 4.4 mm
2027-06-06: 13.0 to 23.5 °C, 3.1 mm    next door: 0.8 mm
2027-06-07: 12.1 to 26.6 °C, dry    next door: 0.0 mm
got (asked)        rain mm       wet days  wet spell  dry spell       low °C      high °C
January        79.9 (80.0)    14.7 (14.0)  3.6 (3.5)  3.9 (4.3)   -0.2 (0.0)    5.8 (6.0)
February       79.1 (80.0)    14.1 (14.0)  3.5 (3.5)  3.6 (3.6)   -0.1 (0.0)    5.9 (6.0)
```

[demo/main.stet](demo/main.stet) is a longer program to start from. These are the main calls:

| Call | What it does |
|-|-|
| `Climate(months, latitude)` | It checks twelve `Figures`, and fails with a message such as "March: there is rainfall but no wet days". `latitude` is only for sunshine. |
| `Generator(sites, start, rng, reach)` | It starts the weather. `reach` is optional, and says how far rain and temperature are shared. |
| `generator.next()` | It returns the next day at each site. It keeps no history, so it can go on for ever. |
| `generator.run(days)` | It returns a record of that many days for each site. |
| `Day(date, rain, low, high, sunshine)` | It makes a day for a script or a sample record. `sunshine` is optional, and from 0 to 15. |
| `generator.script(site, day)` | It fixes a day that's still to come. |
| `weather.fit(days, latitude)` | It works out a Climate from a sample record. `latitude` is optional, and without it sunshine is ignored. |
| `weather.compare(climate, days)` | It returns the requested and actual spells and averages, by month and for the year, and the darkest week. That prints as a table. |

A month needs only `rain`, `wet_days`, `low` and `high`. [model/figures.stet](model/figures.stet)
describes the optional figures, such as the length of a wet spell and how far temperatures drift.

The nearer two sites are, the more of their randomness they share. Sites with no place are all at
the same one, and share all of their randomness. A copy of a generator makes the same weather as the
original, so it can serve as a forecast.

## Scripting a day
A script is for weather that has to happen, such as a story's storm, or the heat wave that a plan
must survive. The day appears exactly as you gave it. The two weeks before it lean toward it, it
fades afterward, and nearby sites feel it too.

Scripts at different sites are weighed together, each for what it says that the others don't. So a
storm that's scripted twice doesn't count double, and an ordinary day 200 km off doesn't hide a heat
wave. No day averages further from its usual warmth than the most unusual script around it, and a
script's range from low to high gains no degrees on its way to another day or site.

A site 2 km from a scripted storm gets nearly all of it if their climates are alike, if it has no wet
days that month, or if the storm is a freak where it's scripted. Otherwise it gets a day that's about
as rare in its own climate, which may be much more rain or much less. Scripted sunshine moves the
average of the days around it, by how it compares with an average wet or dry day at its own site.

## Fitting a climate to real days
If you have a station's daily record, `weather.fit` works out the monthly figures for you, including
most of the optional ones. A generator then makes more weather of the same kind. The days may be in
any order and have gaps, but each month needs at least 10, counted over all of the record's years.
They needn't be in a row. A comparison takes a month with any number of days.

A month gets a fitted `wet_spell` only if at least five of its wet days have the day before or the
day after in the record. They count over all years, and that day may be in another month. With fewer,
as in a weekly record, the wet spell is left out and the default applies.

A fit gives the first of these refusals that applies:
1. `RepeatedDate` means that the record has a date twice.
2. `MissingMonth` means that it has no days in some month.
3. `TooFewDays` means that a month has under 10, as in "December: the record has fewer than 10 days
   in this month".
4. `TooFewReadings` means that you gave a latitude, and a month has under 10 readings of sunshine.
5. `InvalidLatitude` means that the latitude isn't from -90 to 90.
6. `InvalidMonth` means that `Climate` refuses the figures that the fit found.

## Record lows and highs
A month may have a `record_low`, a `record_high`, both or neither. Its generated days then stay
within them, and may reach them exactly. A record doesn't limit the next month, or a neighbor.

```stet
import random
import local/weather { Climate, Date, Figures, Generator, Site }

fn main() {
  mild = Figures { rain: 50.0, wet_days: 10.0, low: 7.0, high: 15.0 }
  var months = [mild; 12]

  // May has never been colder than -1 °C, or warmer than 24.
  months[4] = Figures { ..mild, record_low: -1.0, record_high: 24.0 }

  start = Date { year: 2027, month: 5, day: 1 }
  var generator = Generator([Site { climate: Climate(months) }], start, random.new(7))
  for day in generator.run(31)[0] { Console.print("{day}") }
}
```

What it prints starts like this:

```text
2027-05-01: 9.4 to 22.1 °C, dry
2027-05-02: 8.8 to 15.1 °C, 7.6 mm
2027-05-03: 8.3 to 15.1 °C, 7.2 mm
```

`Climate` refuses a record that isn't from -273.15 to a million °C, a record low above the month's
`low`, and a record high below its `high`: "March: the record low is above the average low".

The month keeps its averages, and its rain and sunshine don't change. A scripted day appears as
given, even if it breaks a record. A fit gives no records, since a sample's extremes would be too
narrow, and a comparison takes days beyond them like any others.

## Sunshine, for a solar planner
Give a climate a latitude (north is positive) and each month's mean daily sunshine, which is the
energy that reaches level ground. Its days then all have `sunshine`. Any other climate's have none,
which isn't zero.

```stet
import random
import local/weather { Climate, Date, Day, Figures, Generator, Site }

fn main() {
  means = [0.75, 1.35, 2.4, 3.8, 4.7, 5.1, 4.9, 4.1, 3.0, 1.8, 0.95, 0.6]
  var months = [Figures { rain: 50.0, wet_days: 10.0, low: 7.0, high: 15.0 }; 12]
  for i, mean in means { months[i].sunshine = mean }
  london = Climate(months, latitude: 51.5)

  start = Date { year: 2027, month: 1, day: 1 }
  var generator = Generator([Site { climate: london }], start, random.new(7))

  // A day of fog: dry, from 1 to 3 °C, with 0.05 kWh/m². The days around it are dull too.
  generator.script(0, Day(Date { year: 2027, month: 12, day: 21 }, 0.0, 1.0, 3.0, sunshine: 0.05))

  comparison = weather.compare(london, generator.run(25 * 365)[0])
  Console.print("{comparison}")

  // 20 m² of level panels, at 20% efficiency, have to meet a load of 3 kWh a day.
  if comparison.darkest_week is some(week) {
    shortfall = 7.0 * 3.0 - 20.0 * 0.2 * week.sunshine
    Console.print("The week from {week.start} needs {shortfall.to_fixed(1)} kWh from the battery.")
  }
}
```

It prints a table with a column for sunshine, and ends like this:

```text
Darkest week: 1.23 kWh/m², from 2028-12-06
The week from 2028-12-06 needs 16.1 kWh from the battery.
```

A day's *ceiling* is 85% of what reaches the top of the atmosphere at its latitude and date, and its
*share* is its sunshine over that. A script can't go above the ceiling, and a month's figure can't
go above its mean ceiling in a 365-day year. Either refusal says what the most is. A script without
sunshine gets some that suits its being wet or dry, whatever its temperatures.

| Optional figure | Default | Range | What it says |
|-|-|-|-|
| `wet_sunshine_ratio` | 0.6 | 0.1 to 1 | A wet day's sunshine, as a multiple of a dry day's. |
| `sunshine_variation` | 0.17 | 0 to 0.4 | The standard deviation of the share, among dry days or among wet ones, if they average a half. It's less where they average nearer to 0 or 1. |
| `sunshine_persistence` | 0.4 | 0 to 0.99 | How much of today's dullness or brightness is still there tomorrow, apart from what rain explains. |

Near the ceiling, the first two give way so that the month keeps its average.

## Limits
The ones that most users will meet come first.

### Saving, seeds and dates
- A generator can't be saved, only replayed from the same sites, random numbers and scripts, with each
  script added on the same day as before. Generators made from copies of the same random numbers give
  the same weather, so give each its own seed if they should differ.
- The calendar is Gregorian, so a game with four short seasons has to map its days onto that.

### Scripts and their neighbors
- Scripted rain reaches a nearby site even in a month that has no wet days there.
- Only freak rain crosses to another climate in millimetres, so that neighbors keep their averages.
  80 mm in a monsoon gives a temperate site 2 km off 6.5 mm, and 1 mm in a desert gives it 16.
- Freak rain begins abruptly, at about one day in 2,000: 300 mm in a monsoon gives that site 39, and
  350 gives it 307. Scripting a monsoon's own weather, freaks included, adds about 2 mm a month next
  door, which doubles a desert's rain.
- Unless it's a freak, scripted sunshine has little effect between a dull site and a sunny one.
- Between unlike climates, a storm's eve can be wetter next door than the storm. 40 mm in a desert
  gives a monsoon 2 km off 40 mm that day, but an average of 64 the day before, where 26 is usual.
- An unscripted site can change how far a script carries. A two-week heat wave of 35 °C, where 25 is
  usual, gives a site 600 km off highs of about 29. Add a site 2 km from the script, with a
  `persistence` of 0.3, and the far one gets 33.5.
- With two scripts close together, the chance of rain in a lead-in is an approximation. Where spells
  are long, a dry script next door weighs too much.

### Fitting
- A short record gives rough figures. Ten days can all be wet by chance, and that month is then
  always wet.
- Readings from only one part of each month bias fitted sunshine, more so toward the poles.
- A fit refuses any month whose sunshine averages above its mean ceiling. That includes a month of
  polar night whose readings aren't all zero.

### Sunshine
- Sunshine is a day's total on level ground. There are no hours, tilted panels, shade or snow, and
  the ceiling doesn't rise with altitude, so a clear mountain day can be too bright to script.
- The darkest week is that of one record. Another seed or a longer run may have a darker one, and
  cloud has no memory of dull years.
- There's no twilight, so polar night has exactly zero.
- While the days are shortening, leap years have slightly lower ceilings. A figure right at its
  month's most then falls short: by up to 0.4% in London, 3% in October at latitude 78, and 24% in a
  month whose only sun is on its first day.

### Record lows and highs
- A record low or high is tied more often than a real one is. With an average high of 47 °C, a record
  of 55 is reached on 1.3% of days, one of 50 on a quarter of them, and one of 47 on all.
- The shift that keeps a month's averages is approximate. With a record within a few degrees of its
  average, that can be off by about 0.2% of the range from low to high, or 0.03 degrees in 15. Such a
  record shifts the days around a script too, so they follow the script less closely, and a hot day
  whose high stops at its record has a narrower range.

### Months that are nearly all wet
- A wet spell is checked against its own month alone, so one that only just fits can come out longer
  than requested. With one dry day a month, spells of 15 days are accepted all year round, and come
  out at about 30. With under one dry day a month, accepted wet spells can come out many times too
  long, or never end.

## What's proved
The compiler has checked each of these for every possible input, except where a part is said to be
only tested.

### Generating
- No day has its low above its high. A dry day has exactly zero rain, and a wet day has more. Rain
  and temperatures are always finite.
- Making a generator, scripting it and running it never panic, except on 31 December of the last
  year that an Int holds.
- A generator is refused exactly when a place isn't finite, or a reach isn't finite and positive.
- A script is accepted exactly when its site exists, its day is neither past nor already scripted,
  and any sunshine that it gives is at a site that has some, and within the ceiling. All that it
  gives then appears exactly when its date comes, whatever else is scripted. A refusal names its
  site and date, and gives a true reason.
- Every day at a site with a latitude, scripted or not, has sunshine from zero up to its ceiling. No
  day at another site has any. That the ceiling follows its formula, and is zero in polar night, is
  only tested.
- No day, unless it's scripted, has a low below the record low or a high above the record high that
  was given for its month and site.
- Each site's days follow one another with no date skipped or repeated. The lengths of the months
  are only tested.

The prover can't bound logarithms and powers. So three safety nets keep weather finite and in range:
a random departure from the usual that's NaN or beyond 10²⁰ counts as zero, a range from low to high
near a script is cut off at zero, and generated sunshine is cut off at zero and at the ceiling. That
none is ever needed is only tested.

### Monthly figures
- A climate is refused exactly when its latitude is out of range, or a month has one of these:
  - A figure out of range.
  - Rainfall but no wet days, wet days but no rainfall, or more wet days than days.
  - A wet spell but no wet days, or spells so short that they outnumber its dry days by more than
    one. Spells that pass can still come out much longer than requested.
  - A low above its high, a record low above its low, or a record high below its high.
  - Sunshine but no latitude or, given a latitude, sunshine that's missing or isn't from zero to its
    mean ceiling. What the mean ceiling comes to is only tested.
- Unless it's for the latitude, the refusal names a month, and gives a reason that's true of it. No
  earlier month has any fault.

### Fitting and comparing
- A sample is refused for a repeated date exactly when it has one, and the date that's named is one
  that's repeated. A comparison refuses nothing else.
- Otherwise, a fit is refused for a missing month exactly when it lacks one, and names the first.
- Otherwise, it's refused for too few days exactly when a month has fewer than 10, and names the
  first. So no fitted month rests on fewer.
- Otherwise, it's refused for too few readings exactly when it's given a latitude and a month has
  fewer than 10 of sunshine, and names the first. A fitted climate has the latitude that was given.
- A fit can also be refused for a latitude out of range, or for the figures that it finds, but never
  for a low or a high out of range when every day's is in range. That ordinary samples pass the
  other checks is only tested. Near the poles, one can fail with no day above its ceiling.
- No fitted wet spell rests on fewer than five wet days with a known day beside them. That a month
  with five gets one, if a spell is seen to end, is only tested.
- No month of a fitted climate has a record low or high.
- A comparison repeats each month's requested rain, wet days, low, high, wet spell and sunshine as
  they were given. A month has actual figures exactly when the sample has a day in it, and the year
  has them exactly when all twelve do. What those figures come to, and whether they include
  sunshine, is only tested.

That making a climate, fitting and comparing never panic is only tested. No proof covers running out
of memory.

## What's only tested
Tests try each of these on many inputs, but nothing proves that it holds for all of them.

- Over centuries, averages and spells come out as requested.
- Temperatures are linked from day to day, and neighbors are alike.
- Scripts blend in. With two, the temperatures around them average what they would if both days had
  come by chance. A storm reaches its neighbors, and thins out with distance.
- Whatever the sites' persistence, scripts don't pile up in warmth, or in sunshine where the usual is
  the same. No script widens or narrows another day's average range by more than its own.
- Between unlike climates, ordinary rain is as rare next door, and freak rain keeps its size.
  Scripting a site's own weather leaves a neighbor's range and sunshine close to their averages, and
  its rain too, apart from freaks.
- Fitting recovers the figures that made a record, and the comparison agrees with a plain count, even
  on records that are unsorted and have gaps. The records are generated, and not from real stations.
- Each month's sunshine averages its figure, both over 1,000 generated years and when it's worked
  out over every brightness, at the ends of each range. It follows the season, is duller on wet
  days, comes in runs, goes with the range of temperature, is shared nearby and leans toward
  scripts, whatever either site's `sunshine_variation`.
- Sunshine, in figures or in scripts, changes no rain or temperature.
- A month keeps its average low and high, however near to them its record low and high are. Those
  change no rain or sunshine, no other month or site, and no comparison.
- A fit recovers the figures for sunshine, and the darkest week agrees with a plain count.
- Rounding doesn't make a fit refuse rain or sunshine that only reaches a limit.
- The same random numbers give the same weather, and a seed's unscripted weather hasn't changed.
  It makes no difference what order scripts are added in before a run, or if it's split in two.
- Refusals have the right words, and a comparison prints as the right table.

## Speed
Ten thousand years at one site takes about a second. A day's work grows with the square of the
number of sites, and with the cube of the number that have a script in the next two weeks. At 1,000
sites a day takes about 3 ms, or 9 ms with 100 of them scripted, or 400 ms with all of them. Making
the generator grows with the cube too: 0.6 s for 1,000 sites, and 17 s for 3,000. With sunshine,
one site takes about three times as long, and 1,000 sites nearly twice. Record lows and highs in
every month add about 9 ms for each site to making the generator, and next to nothing to a day.

## How it works
The chance of rain depends on whether yesterday was wet, and amounts follow a Weibull distribution.
A day's middle temperature and its range each drift around a smooth seasonal course, and shift on
wet days. Sites share more of their random numbers the nearer they are.

A day that would pass a record low or high stops at it. To keep the averages, all of that month's
lows, or highs, are first shifted toward the record. For one that's seldom reached, the shift is a
few hundredths of a degree or less.

A day's share of its ceiling drifts around a seasonal course too, along an S-shaped curve that keeps
it from 0 to 1. It's lower on wet days, goes with the range from low to high, and is shared as far
as rain is. It has random numbers of its own, so adding sunshine changes no rain or temperature.

## Working on this package
weather.stet has all that a caller can use, and model/ has the code behind it.
[model/blending/README.md](model/blending/README.md) says how a script reaches other days and sites,
and [NOTES.md](NOTES.md) has the rules that a change must keep. The tests in tests/ are filed by
subject, and share tests/helpers/. Before you commit, run `stet prove --thorough` and
`stet test --thorough --scripts`.
