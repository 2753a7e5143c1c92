# How a script reaches other days and sites
Each day, `Generator.next` finds every site's **Lead** (lead.stet), which is its next script if
that's within two weeks. A lead says how one of today's quantities should change at its own site,
and that's a **Pull** (pull.stet). `pull.spread` weighs all of the sites' pulls together, and
returns the change at every site. Everything here crosses between sites that way.

## Rain
A pull steers the draw that decides today's rain, and a **Storm** carries a freak in millimetres.
Nothing needs keeping for tomorrow, whose chance of rain already depends on whether today was wet.
storm.stet has all of the steps, in order.

## Temperatures and sunshine
These take the same three steps.

| Step | Temperatures | Sunshine |
|-|-|-|
| An **aim** is how far one script is from its own site's usual, by several measures. | `TemperatureAim` | `SunshineAim` |
| The **leans** carry each measure to other days and sites. | `TemperatureLeans` | `SunshineLeans` |
| An **effect** is what the leans come to at one site today. | `TemperatureEffect` | `SunshineEffect` |

Aims and effects are in ../temperature.stet and ../sunshine.stet, which know what's usual. The leans
have one **Lean** (lean.stet) for each site and measure. It builds toward an aim, fades after it,
and has no randomness, so it's how far the day averages from the usual.

## Making room for a script
Chance gives each day a **Departure** (../wander.stet) from the usual, with scripts or without. A
script takes its place, so less of it has to be left the nearer a day is to one. There are two ways.

- **Warmth is calmed** (calm.stet). Chance just adds degrees to a day, so pulls can take away the
  very part that the day shares with the script's, and its average doesn't move. The days around a
  script are then scattered as they would be if it had come by chance.
- **Range and sunshine are scaled** by `Lean.freedom`. Their chance goes through a curve, which is a
  square for the range and S-shaped for sunshine, so their averages depend on how much scatter is
  left. Calming would change that by an unknown amount, and once took 1.4% off the average range.
  Scaling leaves a known share, so the average can be kept exactly.

## Why scripts don't pile up
Two things see to that, and each does what the other can't.

- **Lingering** (lingering.stet) sets the pace. It has nearby sites lose a script's warmth or
  brightness about as fast as each other, so a neighbor follows the script from day to day. With an
  envelope alone, a persistent neighbor would rise to the limit and stay there too long.
- An **Envelope** (envelope.stet) sets the limit, at the most unusual script around a site. Lingering
  looks at two sites at a time, so scripts at several sites can still add up between them. Nor does
  it help when a sudden warming next door is added to a site that was warm already.
