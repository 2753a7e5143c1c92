// Draws each day's random numbers for rain and temperatures, at all of the sites.

import random
import ./neighbors { Field, Place, Reach }

// A day's random numbers for one site, each from the standard normal distribution.
pub data Scores { dryness: F64, warmth: F64, stretch: F64 }

pub type Fields { pub readonly rain: Field, pub readonly temperature: Field }
  claim @rain.site_count() == @temperature.site_count()

// The places and the reach must be valid.
pub fn Fields.new(places: [Place], reach: Reach) -> Fields {
  claim result.rain.site_count() == places.size

  Fields { rain: Field(places, reach.rain), temperature: Field(places, reach.temperature) }
}

pub fn Fields.draw(self, edit rng: random.Rng) -> List<Scores> {
  claim never panics
  claim result.size == @rain.site_count()

  dryness = @rain.draw(edit rng)
  warmth = @temperature.draw(edit rng)

  // The range from low to high depends on cloud, which is as local as rain.
  stretch = @rain.draw(edit rng)
  List.filled_by(dryness.size, i => {
    Scores { dryness: dryness[i], warmth: warmth[i], stretch: stretch[i] }
  })
}
