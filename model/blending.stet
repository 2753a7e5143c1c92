// Spreads the effect of scripted days to the sites around them.

import ./neighbors { Field }

// How a scripted day changes one of today's quantities at its own site. `strength` is how much
// the script says about today: 1 on the day itself, and less the further off it is.
pub data Pull { shift: F64, strength: F64 }

// Returns the shift at `site`, given the pulls and the sites that they come from. A site follows
// only the script that says most about it, and its own in a tie. Adding them all up would count a
// storm twice if it were scripted at two sites.
pub fn shift_at(site: Int, pulls: [(Int, Pull)], field: Field) -> F64 {
  var shift = 0.0, strongest = 0.0
  for (source, pull) in pulls {
    correlation = field.correlation(site, source)
    strength = correlation * pull.strength
    if strength > strongest or (strength == strongest and source == site) {
      strongest = strength
      shift = correlation * pull.shift
    }
  }

  shift
}
