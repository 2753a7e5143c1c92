// How many degrees warmer than usual a site's day is. What scripts add is kept apart from what
// chance gives, since it's shared with neighbors whose own figures may be quite different.

import ./temperature { Wander }

pub data Warmth {
  // What the day would have had with no scripts.
  free: F64,

  // What scripts add to that.
  lean: F64 = 0.0,
}

pub fn Warmth.degrees(self) -> F64 { @free + @lean }

// Returns the next day's warmth, in which a share of `lingering` is left of what scripts added.
pub fn Warmth.step(self, wander: Wander, lingering: F64, score: F64) -> Warmth {
  Warmth { free: wander.step(@free, score), lean: lingering * @lean }
}
