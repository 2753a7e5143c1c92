# Notes

## Open questions
None.

## Rules that must always hold
1. A day's low is never above its high.
2. A dry day has exactly zero rain, and a wet day has some. Rain and temperatures are finite.
3. A day that I scripted appears exactly as I gave it, at its site and on its date.
4. Monthly figures that contradict each other are refused, and the refusal names the month. Figures
   that make sense are accepted.
5. Over many years, each month's weather averages out to what I asked for.
6. The same sites, scripts and random numbers give the same weather, with no date skipped or
   repeated.
7. Making weather never panics in the middle of my game, whatever figures and scripts were accepted.
8. A fit or a comparison refuses a repeated date, and a fit refuses a record that lacks a month. The
   refusal names that date, or the first such month.
9. A fit is refused for too few days exactly when no date is repeated, no month is missing, and some
   month has fewer than 10 days. It names the first such month.
10. A fit never refuses a low or a high as out of range when every day's is in range.

## Other rules
- Any rain above zero makes a day wet, so a trace in a sample record counts. A generated wet day has
  at least 0.1 mm, or half the month's mean for a wet day if that's less.
- A month with no wet days never has rain, and one that's all wet days has it daily, unless a script
  says otherwise. Rain that's scripted at a site nearby counts, on that day alone.
- The part of a scripted storm that's too large for a neighbor's month reaches it in millimetres.
  Both its size and its chance fall with distance, to about a third at the rain's reach.
- Scripted rain that's ordinary for its site gives a neighbor a day that's as rare in its own
  climate, so a drier one gets less. Freak rain reaches it in millimetres. The one rule gives way to
  the other between one day in 160 and one in 4,300.
- February is averaged over leap years, so it has 28.2425 days. From that up to 29 wet days means
  that every day is wet.
- A wet spell is refused if the month has too few dry days to separate its spells.
- Rain and temperatures above a million, and temperatures below absolute zero, are refused as input.
  Generated days aren't held to those limits.
- A new month's `drift` takes hold at the pace of its `persistence`, and not on its first day.
- A day's range from low to high varies by about a quarter, even with a `drift` of 0.
- Scripted days aren't made up for elsewhere, so they move the averages in a comparison.
- A script that's added less than 14 days ahead has a shorter lead-in, and so does one that follows
  another script at its site.
- A site leans toward the next script of every site at once, each for what it says that the others
  don't. So an ordinary day scripted on the eve of a hot one weakens the lead-in by about a third
  from 200 km off, and all but replaces it from next door. A site midway between opposite scripts
  follows neither.
- A script's warmth builds and fades by its site's `persistence`, but nearby sites keep in step: they
  all go at about the pace of the least persistent. So a heat wave never piles up at a neighbor.
- A script's warmth reaches a neighbor in degrees above or below the usual, even one with no `drift`.
- Sites with no place are all at the same one, and share all of their randomness.
- A fit refuses a month whose figures come out of range, such as one whose wet days average under a
  millionth of a mm. Rain that's within a billionth of a limit is taken as rounding, and accepted.
- In a fit, an optional figure other than `wet_spell` keeps its default if it has fewer than five
  days to go on. `rain_variation`, `persistence` and `wet_range_ratio` are brought into their allowed
  ranges. The seasonal course is taken from the record, but how much sites share is not.
- In a comparison, a spell that spans two months counts for both. So next to a very different month,
  a month's spells differ from those requested.
- A record's mean spell is its days for each spell that's seen to end. Where few end, as in a short
  record or a month that's all wet, it can be longer than the longest spell.
- A record's rain and wet days are scaled to a whole month, however few of its days there are.
- In a comparison, the year's spells leave out a month that has no two days in a row to show them.
