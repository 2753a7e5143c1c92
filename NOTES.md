# Notes

## Open questions
None.

## Rules that must always hold
### Making weather
1. A day's low is never above its high. A dry day has exactly zero rain, and a wet day has some.
   Rain and temperatures are finite.
2. Making weather never panics in the middle of my game, whatever figures and scripts were accepted.
3. The same sites, scripts and random numbers give the same weather, with no date skipped or
   repeated.
4. Weather with no scripts stays exactly the same from one version to the next, for the same figures
   and random numbers. Saved games depend on that.
5. Over many years, each month's weather, sunshine included, averages out to what I asked for, with
   or without a record low or high. Only the ceiling of rule 6 outranks this: a month's most
   sunshine is its mean ceiling in a 365-day year, so a figure right at it can fall short.
6. Every day at a site with sunshine, scripted or not, has from zero up to that day's ceiling. In
   polar night that's exactly zero. A day at any other site has none, which isn't zero. Sunshine, in
   figures or in scripts, never changes the rain or temperatures that the same random numbers give.
7. No day has a low below its month's record low, or a high above its record high, unless I scripted
   it. That outranks rules 9 and 10. A record doesn't limit another month or another site, and never
   changes the rain or sunshine that the same random numbers give. A fit gives none, and a
   comparison ignores them.

### Scripts
In rules 9 to 11, a day's usual is that of one that's as wet or dry. So a script that brings a
neighbor rain also brings it a wet day's warmth, range and sunshine.

8. A day that I scripted appears exactly as I gave it, at its site and on its date. If I gave it no
   sunshine and its site has some, that alone is added. A script is refused if its sunshine is above
   that day's ceiling, or if it has any at a site that has none.
9. However many sites are scripted, a day doesn't average further from its usual warmth than the
   most unusual script around it is from its own, give or take a tenth. A cold script allows no
   warmth, and a warm one no cold. The same goes for sunshine, among sites with the same usual
   sunshine. A script is around a day that would get a quarter of it, if it were the only one. For
   warmth, that's 830 km or three days by default. Further off, it counts for less in proportion.
10. A script's temperatures aren't magnified on the way to another day or site. On average, it doesn't
    widen or narrow another day's range from low to high by more degrees than it does its own.
11. On average, a script that's brighter than its site's average wet or dry day doesn't dull the days
    and sites around it, and a duller one doesn't brighten them. Scripting a site's own weather
    leaves a neighbor's sunshine close to its average.
12. Scripted rain that's ordinary for its site gives a neighbor a day that's about as rare in its own
    climate, and no more. Only freak rain crosses in millimetres, and any to a month with no wet days.

### Figures and fits
13. Monthly figures that contradict each other are refused, and those that make sense are accepted.
    A record low or high is refused exactly when it's outside the range for other temperatures, or
    is on the wrong side of its average. The latitude is checked first. Any other refusal says which
    figure and why, and names the earliest month with any fault.
14. A fit is refused for the first of these that applies, and names the date or the first such month:
    a repeated date, a missing month, a month with fewer than 10 days, a month with fewer than 10
    readings of sunshine if it's given a latitude, a latitude out of range, and a fault in the
    figures that it finds. It never refuses a low or a high as out of range when every day's is in
    range. A comparison refuses a repeated date too.
15. No fitted wet spell rests on fewer than five of its month's wet days with a known day beside
    them. They count over all years, and the day before or after may be in another month.

## Other rules
These are the ones that neither SPEC.md nor README.md gives.

### Making weather
- Any rain above zero makes a day wet, so a trace in a sample record counts. A generated wet day has
  at least 0.1 mm, or half the month's mean for a wet day if that's less.
- A month with no wet days never has rain, and one that's all wet days has it daily, unless a script
  says otherwise. Rain that's scripted at a site nearby counts, on that day alone.
- February is averaged over leap years, so it has 28.2425 days. From that up to 29 wet days means
  that every day is wet.
- Rain and temperatures above a million, and temperatures below absolute zero, are refused as input.
  Generated days aren't held to those limits.
- A new month's `drift` takes hold at the pace of its `persistence`, and not on its first day. Its
  `sunshine_variation` does the same, by `sunshine_persistence`.
- A day's range from low to high varies by about a quarter, even with a `drift` of 0.
- Near the ceiling, wet days brighten so that dry ones keep at least a tenth of the usual cloud.
- A refusal gives a month's most sunshine to the nearest hundredth, which may be just too much, and
  then rounded down to four places.

### Scripts
- Scripted days aren't made up for elsewhere, so they move the averages in a comparison.
- A script that's added less than 14 days ahead has a shorter lead-in, and so does one that follows
  another script at its site.
- An ordinary day that's scripted on the eve of a hot one weakens the lead-in by about a third from
  200 km off, and all but replaces it from next door. A site midway between opposite scripts follows
  neither.
- Scripted rain is wholly a freak from one day in 4,300. Its rarity is among days that follow a wet
  one, or a dry one, as it does.
- What crosses in millimetres is the part of a freak that's too large for a neighbor's month, or all
  of the rain if that month has no wet days. Both its size and its chance fall with distance, to
  about a third at the rain's reach.
- A script's warmth builds and fades by its site's `persistence`, and its sunshine by
  `sunshine_persistence`. Nearby sites keep in step, at about the pace of the least persistent.
- A script's warmth reaches a neighbor in degrees above or below the usual, even one with no `drift`.
- A script's range crosses in degrees to a day whose usual range is wider, and in proportion to one
  whose usual range is narrower. It takes no day's average past three times its usual range.
- A script pulls on the days and sites around it as it would with no record lows or highs, even if
  it breaks one. Each of those days is then moved and stopped by its own month's, like any other.
- Ordinary scripted sunshine crosses in proportion to a day's usual sunshine or to its usual cloud,
  whichever comes to less. A freak crosses more strongly. The one gives way to the other between one
  day in 160 and one in 740.
- A month whose sunshine is 0 stays at 0 near a script, and a script in polar night has no effect on
  the sunshine around it.
- In a month with no wet days, rain from a script next door dulls the day only if it's a freak, so
  that the month keeps its sunshine.

### Fitting and comparing
- A fit refuses a month whose wet days average under a millionth of a mm. Fitted rain or sunshine
  that's within a billionth of a limit is taken as rounding, and accepted.
- In a fit, an optional figure keeps its default if it has fewer than five days to go on. For
  sunshine, those are readings outside polar night, in a month whose mean isn't 0.
  `rain_variation`, `persistence` and `wet_range_ratio` are brought into their allowed ranges.
  The seasonal course is taken from the record, but how much sites share is not.
- A record's rain and wet days are scaled to a whole month, however few of its days there are.
- A record's mean spell is its days for each spell that's seen to end. Where few end, as in a short
  record or a month that's all wet, it can be longer than the longest spell.
- In a comparison, a spell that spans two months counts for both. So next to a very different month,
  a month's spells differ from those requested. The year's spells leave out a month that has no two
  days in a row to show them.
- In a comparison, the year has actual sunshine only if every month has a reading. Weeks whose
  totals differ only by rounding, which is a trillionth, tie for the darkest.
