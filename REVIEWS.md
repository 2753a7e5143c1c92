# Reviews

## 2027-01-08, at 5e02c1a
Two bugs, and neither is in record lows and highs. Below, every month of *the farm* has 50 mm on 10
wet days, from 7 to 15 °C, and every month of *the desert* has 2 mm on 0.5, from 32 to 47 °C.

### Tried
I read the model and its claims, and called the package from programs that aren't committed. These
showed nothing wrong:
- 60 random climates for 4,000 years each, with sharply unlike months, figures at the ends of their
  ranges, polar latitudes, and records from 0 to 10 degrees beyond the averages. Every month's low
  and high averaged within 0.16 degrees. 2,400 fits of single years of those never panicked.
- Records at and past each limit, and NaN. July's record high changed no rain and no other month.
- Scripts beside records, storms between unlike climates, and 100 clashing scripts among 300 sites
  at one place, or a micrometre apart.
- No sites, an empty sample, negative years, and the first and last years that an Int holds.
- 1,000 sites with records and sunshine (7 s to make), and fitting and comparing 10,000 years (4 s).

### Bug 1: scripted sunshine can push a neighbor, and the next day, the wrong way
**Input.** Two sites 2 km apart, at latitude 0. Every month has no rain, 7 to 15 °C and `sunshine:
7.0`. Site 0 has `sunshine_variation: 0.4`, and site 1 has the default. Start on 2027-06-01, and
script site 0 for 2027-06-16: dry, 7 to 15 °C, with sunshine of 7.3. A usual day there has 7.0.

**Right answer.** Site 1 gets about 7 or a little more. NOTES.md says that scripted sunshine makes
the days and sites around it "duller or brighter than their own usual, by how it compares with a
usual wet or dry day at its site", and README.md says that sunshine leans toward scripts.

**What it did.** With `random.new(7)`, site 1 got 3.13, against 7.47 when the script has no sunshine.
Over seeds 0 to 999 it never got more than 3.74. These are the means over those seeds, first with no
sunshine in the script, and then with it:

| Both sites | Site 0's variation | Script (usual) | Site 1 that day | Site 0 the next day |
|-|-|-|-|-|
| As above | 0.17, the default | dry, 7.3 (7.0) | 7.02 to 7.29, rightly | 6.99 to 7.06, rightly |
| As above | 0.3 | dry, 7.3 (7.0) | 7.02 to 6.63 | 6.98 to 6.89 |
| As above | 0.4 | dry, 7.3 (7.0) | 7.02 to 3.08 | 6.97 to 6.61 |
| The farm, with `sunshine: 1.5` | 0.4 | 5 mm, 0.3 (1.07) | 1.05 to 3.35 | 1.32 to 1.55 |

So a bright script halves a neighbor's sunshine, and a dark one triples it. The last column is the
same when both sites have 0.4. It happens the other way round too: with the default at site 0 and 0.4
at site 1, scripting 30 years of site 0's own generated weather takes site 1's mean from 7.0 to 8.3.
With 0.25 at site 0 and the default at site 1 it falls to 6.7, and the darkest week from 32 to 18.

### Bug 2 (minor): accepted wet spells come out ten times as long, or never end
**Input.** The farm, with every month's `wet_days` 0.1 less than its length (30.9 in July, 28.1425 in
February) and `wet_spell: 29.0`. Run 365,250 days from 2027-06-01 with `random.new(7)`, and compare.

**Right answer.** A refusal that names January, since so few dry days can't separate such spells
(SPEC.md, and rule 4 in NOTES.md). Failing that, spells of "up to about double" the 29, which is the
limit that README.md gives.

**What it did.** It accepted the climate, and spells averaged 306 days, or 289 in July. With half a dry
day a month, 21 gave 60. With no dry day all year, 31 was accepted, and no spell ever ended.

### For the owner to decide
Each of these is documented or was asked for, but could hurt a user.
- **A script can break a record.** 61 °C is accepted, with no warning, in a desert July whose record
  is 55. The ticket says that no day does that. This is the open question in NOTES.md.
- **Records are tied often.** That July reaches exactly 55 in 283 years of 1,000, and a record of 50 in
  983. With a record of 47, every July high is 47, even 2 km from a day that's scripted at 35.
- **Gaps in a sample bias fitted sunshine, with no warning.** Take the 1st to the 10th of each month
  for 30 years, with every day at half its ceiling. At latitude 51.5 the fit is 18% too sunny in
  October and 16% too dull in February. At 64 it's 49% too sunny in November. At 69.6 it's refused.
- **A fit can refuse a whole year that the package made.** At latitude 78.2, with sunshine at 85% of
  each month's most, 16 single years of 100 were refused, such as 2092 for its February. At 80, with
  55%, two were. No day in them is above its ceiling.
- **A scripted shower can flood a neighbor.** 1 mm in the desert gives a mean of 141 mm to a site 2 km
  off whose months have 800 mm on 25 wet days.
- **A rainless neighbor gets more of a script than a nearly rainless one.** 5 mm at the farm gives a
  mean of 4.9 mm to a site 2 km off that has no wet days, and 0.0 mm to the desert there.
