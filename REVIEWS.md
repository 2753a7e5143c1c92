# Reviews
Bugs 1, 3, 4 and 5 have since been mended. Bug 2 is among the limits in README.md.

## 2027-01-08, at 5e02c1a
Two bugs, and neither is in record lows and highs. Below, every month of *the farm* has 50 mm on 10
wet days, from 7 to 15 °C, and every month of *the desert* has 2 mm on 0.5, from 32 to 47 °C.

### Tried
I read the model and its claims, and called the package from programs that aren't committed. These
showed nothing wrong:
- 60 random climates for 4,000 years each, with sharply unlike months, figures at the ends of their
  ranges, polar latitudes, and records from 0 to 10 degrees beyond the averages. Every month's low
  and high averaged within 0.16 degrees. 2,400 fits of single years of those never panicked.
- Records at and past each limit, and NaN. July's record high changed no rain and no other month.
- Scripts beside records, storms between unlike climates, and 100 clashing scripts among 300 sites
  at one place, or a micrometre apart.
- No sites, an empty sample, negative years, and the first and last years that an Int holds.
- 1,000 sites with records and sunshine (7 s to make), and fitting and comparing 10,000 years (4 s).

### Bug 1: scripted sunshine can push a neighbor, and the next day, the wrong way
**Input.** Two sites 2 km apart, at latitude 0. Every month has no rain, 7 to 15 °C and `sunshine:
7.0`. Site 0 has `sunshine_variation: 0.4`, and site 1 has the default. Start on 2027-06-01, and
script site 0 for 2027-06-16: dry, 7 to 15 °C, with sunshine of 7.3. A usual day there has 7.0.

**Right answer.** Site 1 gets about 7 or a little more. NOTES.md says that scripted sunshine makes
the days and sites around it "duller or brighter than their own usual, by how it compares with a
usual wet or dry day at its site", and README.md says that sunshine leans toward scripts.

**What it did.** With `random.new(7)`, site 1 got 3.13, against 7.47 when the script has no sunshine.
Over seeds 0 to 999 it never got more than 3.74. These are the means over those seeds, first with no
sunshine in the script, and then with it:

| Both sites | Site 0's variation | Script (usual) | Site 1 that day | Site 0 the next day |
|-|-|-|-|-|
| As above | 0.17, the default | dry, 7.3 (7.0) | 7.02 to 7.29, rightly | 6.99 to 7.06, rightly |
| As above | 0.3 | dry, 7.3 (7.0) | 7.02 to 6.63 | 6.98 to 6.89 |
| As above | 0.4 | dry, 7.3 (7.0) | 7.02 to 3.08 | 6.97 to 6.61 |
| The farm, with `sunshine: 1.5` | 0.4 | 5 mm, 0.3 (1.07) | 1.05 to 3.35 | 1.32 to 1.55 |

So a bright script halves a neighbor's sunshine, and a dark one triples it. The last column is the
same when both sites have 0.4. It happens the other way round too: with the default at site 0 and 0.4
at site 1, scripting 30 years of site 0's own generated weather takes site 1's mean from 7.0 to 8.3.
With 0.25 at site 0 and the default at site 1 it falls to 6.7, and the darkest week from 32 to 18.

### Bug 2 (minor): accepted wet spells come out ten times as long, or never end
**Input.** The farm, with every month's `wet_days` 0.1 less than its length (30.9 in July, 28.1425 in
February) and `wet_spell: 29.0`. Run 365,250 days from 2027-06-01 with `random.new(7)`, and compare.

**Right answer.** A refusal that names January, since so few dry days can't separate such spells
(SPEC.md, and rule 4 in NOTES.md). Failing that, spells of "up to about double" the 29, which is the
limit that README.md gives.

**What it did.** It accepted the climate, and spells averaged 306 days, or 289 in July. With half a dry
day a month, 21 gave 60. With no dry day all year, 31 was accepted, and no spell ever ended.

### For the owner to decide
Each of these is documented or was asked for, but could hurt a user.
- **A script can break a record.** 61 °C is accepted, with no warning, in a desert July whose record
  is 55. The ticket says that no day does that. This is the open question in NOTES.md.
- **Records are tied often.** That July reaches exactly 55 in 283 years of 1,000, and a record of 50 in
  983. With a record of 47, every July high is 47, even 2 km from a day that's scripted at 35.
- **Gaps in a sample bias fitted sunshine, with no warning.** Take the 1st to the 10th of each month
  for 30 years, with every day at half its ceiling. At latitude 51.5 the fit is 18% too sunny in
  October and 16% too dull in February. At 64 it's 49% too sunny in November. At 69.6 it's refused.
- **A fit can refuse a whole year that the package made.** At latitude 78.2, with sunshine at 85% of
  each month's most, 16 single years of 100 were refused, such as 2092 for its February. At 80, with
  55%, two were. No day in them is above its ceiling.
- **A scripted shower can flood a neighbor.** 1 mm in the desert gives a mean of 141 mm to a site 2 km
  off whose months have 800 mm on 25 wet days.
- **A rainless neighbor gets more of a script than a nearly rainless one.** 5 mm at the farm gives a
  mean of 4.9 mm to a site 2 km off that has no wet days, and 0.0 mm to the desert there.

## 2027-01-08, again, at 818dbdc
Three more bugs, worst first, all in how a script reaches a site whose climate is unlike its own.
They're numbered on from those above, which are still open. *The farm* and *the desert* are as above,
and *the monsoon* is the farm with 800 mm on 25 wet days. A site's months are all alike. Runs start
on 2027-07-01, with sites in the order named, and a day's mean is over seeds 0 to 999.

### Tried
I added the package to a program that isn't committed, and looked where the last review didn't: at a
script's range, at runs of scripts, at the optional figures that a fit finds, and at reaches. These
showed nothing wrong:
- `stet add`, and the three programs in README.md.
- Fitting 300 years each of 30 climates, with every optional figure but the records drawn at random.
  July's came back close, except for sunshine's near the ceiling, where they're meant to give way.
- Scripts added in another order, a run split in two, a copy made among scripts, a refused script
  and a script in the year 9999. None changed the weather.
- Storms between sites with wet spells of 1 to 10 days, and comparing a climate that has all-wet
  months and rainless ones.
- 1,000 sites over 4,000 km, with reaches from a metre to 10¹⁶ km (about 2 s for 1,000 days).

### Bug 3: a warm afternoon on the coast gives an inland neighbor a frost and 51 °C
**Input.** A coast with no rain, from 15 to 19 °C, and a site 10 km inland with no rain, from 12 to
30 °C. All other figures are the defaults. Script the coast for 2027-07-16: dry, from 15 to 27 °C.

**Right answer.** Something like 12 to 38 °C inland. The script's low is the usual one, and its high
is 8 degrees up. NOTES.md says that a script's warmth reaches a neighbor "in degrees above or below
the usual". It has no rule for the range, but SPEC.md asks for believable weather, and README.md says
that between unlike climates an ordinary scripted day "brings no freak temperature".

**What it did.** With `random.new(7)`, the inland day was from -2.5 to 51.4 °C, against 9.5 to 30.3
with no script. It froze for 662 seeds of 1,000. With no script, that day never froze or reached 42.

| The coast's script | Inland mean |
|-|-|
| 15 to 19, the usual | 12.0 to 30.0, rightly |
| 15 to 23 | 5.6 to 40.3 |
| 15 to 27 | -0.6 to 50.5, or 3.7 to 45.6 from 50 km |
| 7 to 19, a cold night | -8.5 to 42.6 |

So a script that's only colder than usual makes the neighbor's afternoon 13 degrees hotter. With a
second coast in place of the inland site, 15 to 27 rightly gives 15.2 to 26.6.

### Bug 4: a heat wave that's scripted at several sites piles up at a site between them
**Input.** Every site has no rain, and is from 15 to 25 °C. Site 0 is at the origin, with
`persistence: 0.8`. Four more are 400 km east, west, north and south, with 0.6. Script those four for
each day from 2027-07-11 to 07-24: dry, from 25 to 35 °C.

**Right answer.** Site 0's high averages no more than about 35. NOTES.md says that "a heat wave never
piles up at a neighbor", and README.md that what's scripted twice doesn't count double.

**What it did.** On 07-24, with `random.new(7)`, site 0 was from 35.8 to 43.0 °C, so its low was above
every scripted high. Its mean high was 44.1, or 41.8 at the end of a five-day wave. These are its
mean highs on 07-24, with only the first one or two of those sites, and with all four:

| Persistence at site 0, and at the others | Distance | One | Two | Four |
|-|-|-|-|-|
| 0.7 and 0.7, the default | 400 km | 30.2 | 33.1 | 35.0, rightly |
| 0.8 and 0.7 | 400 km | 32.7 | 37.0 | 39.8 |
| 0.8 and 0.6 | 400 km | 34.9 | 40.5 | 44.1 |
| 0.9 and 0.7 | 600 km | 34.0 | 40.6 | 46.8 |

A user needn't set `persistence` to see it. I fitted each of the five sites to its own three years of
one climate, and put the four 300 km out. In 23 tries of 100, site 0's high averaged over 38.

Sunshine piles up too. Take those sites at 100 km and latitude 0, with `sunshine: 4.5`, and script
the four with their usual temperatures and 2.5. Site 0 rightly averages 2.56 on 07-24 with the default
`sunshine_persistence`, but 1.74 if its own is 0.6, and 1.17 if it's 0.7.

### Bug 5: ordinary scripted rain crosses in millimetres, and multiplies a drier neighbor's rain
**Input.** The monsoon, and the farm 2 km off. Make 36,525 days of the monsoon alone with
`random.new(1)`. Script them all at the monsoon, and run both sites with `random.new(7)`.

**Right answer.** The farm keeps about 50 mm a month. The owner settled this in the ticket at deaa081:
"Only freak rain crosses to another climate in millimetres. Neighbors keeping their averages matters
more." README.md says so too, and that scripting a site's own kind of weather "leaves a neighbor's
rain close to its averages".

**What it did.** The farm averaged 192 mm a month, against 49 with no scripts.

| Scripted site | Neighbor | At 2 km | At 20 km | At 100 km |
|-|-|-|-|-|
| The farm | The farm, 50 mm | 49, rightly | 49 | 50 |
| The monsoon | The farm, 50 mm | 192 | 160 | 87 |
| 300 mm on 18 days | The farm, 50 mm | 64 | 61 | 53 |
| 300 mm on 18 days | 20 mm on 6 days | 59 | 50 | 30 |

One script shows it. The monsoon has 150 mm or more on one day in 63, which NOTES.md counts as
ordinary. When 150 comes by chance, the farm averages 16 mm. When it's scripted, the farm averages 99,
and by chance it reached 100 on only four days in 10,000 years.

Two lines describe what happens now, and are at odds with the owner's rule. NOTES.md says that the
part of a storm that's too large for a neighbor's month reaches it in millimetres, without limiting
that to freaks. README.md says that 80 mm in a monsoon gives 21, where by chance it gives 6.5.

### For the owner to decide
- **A generator can't be saved.** A caller's record that holds one can't be `Json` or `Bytes`. To load
  a game with the same weather to come, it has to replay every day from the first seed, and add each
  script on the day that it was first added. README.md doesn't say so.
- **An unscripted site changes how far a script carries.** Script bug 4's heat wave at one site, with
  the default persistence there and 600 km off. The far site's high averages 28.8. Add a third site
  2 km from the first, with a persistence of 0.3, and it averages 33.5.
- **A storm's eve can be wetter next door than the storm.** 40 mm in the desert gives the monsoon 2 km
  off 40 mm that day, but a mean of 64 the day before, where 26 is usual.
- **Generators that are made from one `rng` variable give the same weather,** since each gets a copy.
  A planner who loops that way gets one run many times over, with no warning.
