# Notes

## Open questions
None.

## Rules that must always hold
1. A day's low is never above its high.
2. A dry day has exactly zero rain, and a wet day has some. Rain and temperatures are finite.
3. A day that I scripted appears exactly as I gave it, at its site and on its date. If I gave it no
   sunshine and its site has some, that alone is added.
4. Monthly figures that contradict each other are refused, and the refusal names the month. Figures
   that make sense are accepted.
5. Over many years, each month's weather, sunshine included, averages out to what I asked for, with
   or without a record low or high. Only the ceiling of rule 11 outranks this: a month's most
   sunshine is its mean ceiling in a 365-day year, so a figure right at it can fall short.
6. The same sites, scripts and random numbers give the same weather, with no date skipped or
   repeated.
7. Making weather never panics in the middle of my game, whatever figures and scripts were accepted.
8. A fit or a comparison refuses a repeated date, and a fit refuses a record that lacks a month. The
   refusal names that date, or the first such month.
9. A fit is refused for too few days exactly when no date is repeated, no month is missing, and some
   month has fewer than 10 days. It names the first such month.
10. A fit never refuses a low or a high as out of range when every day's is in range.
11. Every day at a site with sunshine, scripted or not, has from zero up to that day's ceiling. In
    polar night that's exactly zero. A day at any other site has none, which isn't zero.
12. Sunshine, in figures or in scripts, never changes the rain or temperatures that the same random
    numbers give.
13. A script is refused if its sunshine is above that day's ceiling, or its site has no sunshine.
14. Given a latitude, a fit needs 10 readings of sunshine in each month, and names the first month
    with fewer. That refusal follows the one for too few days.
15. No day has a low below its month's record low, or a high above its record high, unless I
    scripted it. A record doesn't limit another month, or another site.
16. Record lows and highs never change the rain or sunshine that the same random numbers give. Where
    no site has any, they change no weather at all.
17. A record low or high is refused exactly when it's outside the range for other temperatures, or
    is a record low above the average low, or a record high below the average high. The refusal says
    which and why, and names the earliest month with any fault.
18. A fit gives no record low or high, and a comparison ignores them.
19. Weather with no scripts stays exactly the same from one version to the next, for the same figures
    and random numbers.
20. However many sites are scripted, a day doesn't average further from its usual warmth than the
    most unusual script around it is from its own, give or take a tenth. The same goes for sunshine,
    among sites with the same usual sunshine.
21. A script's temperatures aren't magnified on the way to another day or site. On average, it doesn't
    widen or narrow another day's range from low to high by more degrees than it does its own.
22. On average, a script that's brighter than its site's average wet or dry day doesn't dull the days
    and sites around it, and a duller one doesn't brighten them. Scripting a site's own weather
    leaves a neighbor's sunshine close to its average.
23. Scripted rain that's ordinary for its site gives a neighbor a day that's about as rare in its own
    climate, and no more. Only freak rain crosses in millimetres, and any to a month with no wet days.
24. No fitted wet spell rests on fewer than five of its month's wet days with a known day beside
    them. They count over all years, and the day before or after may be in another month.

## Other rules
- Any rain above zero makes a day wet, so a trace in a sample record counts. A generated wet day has
  at least 0.1 mm, or half the month's mean for a wet day if that's less.
- A month with no wet days never has rain, and one that's all wet days has it daily, unless a script
  says otherwise. Rain that's scripted at a site nearby counts, on that day alone.
- The part of a freak storm that's too large for a neighbor's month reaches it in millimetres, and so
  does any scripted rain in a month with no wet days. Both its size and its chance fall with
  distance, to about a third at the rain's reach.
- Freak rain begins at one day in 2,000 where it's scripted, and is wholly a freak from one in 4,300.
  That's among days that follow a wet one, or a dry one, as it does.
- February is averaged over leap years, so it has 28.2425 days. From that up to 29 wet days means
  that every day is wet.
- A wet spell is refused if the month has too few dry days to separate its spells.
- Rain and temperatures above a million, and temperatures below absolute zero, are refused as input.
  Generated days aren't held to those limits.
- A new month's `drift` takes hold at the pace of its `persistence`, and not on its first day.
- A day's range from low to high varies by about a quarter, even with a `drift` of 0.
- Scripted days aren't made up for elsewhere, so they move the averages in a comparison.
- A script that's added less than 14 days ahead has a shorter lead-in, and so does one that follows
  another script at its site.
- A site leans toward the next script of every site at once, each for what it says that the others
  don't. So an ordinary day scripted on the eve of a hot one weakens the lead-in by about a third
  from 200 km off, and all but replaces it from next door. A site midway between opposite scripts
  follows neither.
- A script's warmth builds and fades by its site's `persistence`, but nearby sites keep in step: they
  all go at about the pace of the least persistent.
- In rule 20, a script is around a day that would get a quarter of it, if it were the only one. For
  warmth, that's 830 km or three days by default. Further off, it counts for less in proportion. A
  cold script allows no warmth, and a warm one no cold.
- In rules 20 to 22, a day's usual is that of one that's as wet or dry. So a script that brings a
  neighbor rain also brings it a wet day's warmth, range and sunshine.
- A script's warmth reaches a neighbor in degrees above or below the usual, even one with no `drift`.
- A script's range crosses in degrees to a day whose usual range is wider, and in proportion to one
  whose usual range is narrower. It takes no day's average past three times its usual range.
- Sites with no place are all at the same one, and share all of their randomness.
- A fit refuses a month whose figures come out of range, such as one whose wet days average under a
  millionth of a mm. Rain that's within a billionth of a limit is taken as rounding, and accepted.
- In a fit, an optional figure keeps its default if it has fewer than five days to go on. For
  sunshine, those are readings outside polar night, in a month whose mean isn't 0.
  `rain_variation`, `persistence` and `wet_range_ratio` are brought into their allowed ranges.
  The seasonal course is taken from the record, but how much sites share is not.
- In a comparison, a spell that spans two months counts for both. So next to a very different month,
  a month's spells differ from those requested.
- A record's mean spell is its days for each spell that's seen to end. Where few end, as in a short
  record or a month that's all wet, it can be longer than the longest spell.
- A record's rain and wet days are scaled to a whole month, however few of its days there are.
- In a comparison, the year's spells leave out a month that has no two days in a row to show them.
- A climate's latitude is checked before its months. A fit checks it after counting days and
  readings, so that rule 9 holds. Sunshine without a latitude is refused by naming its first month.
- A month's most sunshine is given to the nearest hundredth, which may be just too much, and then
  rounded down to four places. Fitted sunshine within a billionth of it is taken as rounding.
- Near the ceiling, sunshine varies less, and wet days brighten so that dry ones keep at least a
  tenth of the usual cloud.
- A new month's `sunshine_variation` takes hold at the pace of its `sunshine_persistence`.
- Scripted sunshine makes the days and sites around it duller or brighter than their own usual, by
  how it compares with a usual wet or dry day at its site. It builds and fades as warmth does, but
  by `sunshine_persistence`. A month whose figure is 0 stays at 0, and a script in polar night has
  no effect.
- Ordinary scripted sunshine crosses in proportion to a day's usual sunshine or to its usual cloud,
  whichever comes to less, so little crosses between a dull site and a sunny one. A freak crosses
  more strongly. The one gives way to the other between one day in 160 and one in 740.
- In a month with no wet days, rain from a script next door dulls the day only if it's a freak, so
  that the month keeps its sunshine.
- The sunshine that's added to a script goes by its being wet or dry, and not by its temperatures.
- A day that would pass a record low or high stops exactly at it. To keep rule 5, all of that month's
  lows, or highs, are first moved toward the record by as much as makes up for those days.
- A script pulls on the days and sites around it as it would with no record lows or highs, even if
  it breaks one. Each of those days is then moved and stopped by its own month's, like any other. So
  rule 15 outranks rules 20 and 21.
- In a comparison, the year has actual sunshine only if every month has a reading. Weeks whose
  totals differ only by rounding, which is a trillionth, tie for the darkest.
