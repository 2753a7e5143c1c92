# Notes

## Open questions
- The spec mentions solar planners, but its only quantities are rain and temperature. So there's no
  sunshine figure. Should there be one?
- The spec gives no calendar. This uses the Gregorian one with no last year, so a game with four
  short seasons has to map its days onto that.

## Rules that must always hold
1. A day's low is never above its high.
2. A dry day has exactly zero rain, and a wet day has some.
3. A day that I scripted appears exactly as I gave it, at its site and on its date.
4. Monthly figures that contradict each other are refused, and the refusal names the month. Figures
   that make sense are accepted.
5. Over many years, each month's weather averages out to what I asked for.
6. The same sites, scripts and random numbers give the same weather, with no date skipped or
   repeated.
