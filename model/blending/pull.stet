// Spreads the effect of scripted days to the sites around them.

import ../equations
import ../neighbors { Field }

// How a scripted day changes one of today's quantities at its own site. `strength` is the share of
// today's variance that the script settles: 1 on the day itself, and less the further off it is.
pub data Pull { shift: F64, strength: F64 }

// A weaker pull than this is mostly rounding.
const faintest = 1e-15

// The share of a pull that stays at its own site. It lets two sites at one place each follow their
// own script, where the equations would otherwise have no answer.
const unshared = 1e-6

// Returns the shift at each site, given the pulls and the sites that they come from. Each script
// counts for what it says that the others don't (this is kriging). Adding them all up would count a
// storm twice if it were scripted at two sites, and following just the strongest would let an
// ordinary day far off hide a heat wave.
pub fn spread(pulls: [(Int, Pull)], field: Field) -> List<F64> {
  proved require every pull in pulls { 0 <= pull.0 < field.site_count() }
  claim never panics
  claim result.size == field.site_count()

  felt = pulls.filter(((_, pull)) => pull.strength >= faintest)
  weights = equations.solve(felt.map(((_, pull)) => pull.shift), (i, j) => {
    likeness(field, felt[i].0, felt[j].0) * min(felt[i].1.strength, felt[j].1.strength)
  })

  List.filled_by(field.site_count(), site => {
    var shift = 0.0
    for i, (source, pull) in felt {
      shift += likeness(field, site, source) * pull.strength * weights[i]
    }

    shift
  })
}

fn likeness(field: Field, site: Int, other: Int) -> F64 {
  if site == other { 1.0 } else { (1.0 - unshared) * field.correlation(site, other) }
}
