// How many degrees warmer than usual a site's day is. A script takes away what chance would have
// given, and puts its own warmth in its place. Those are kept apart, since a neighbor shares the
// first in proportion to its own drift, and the second in degrees.

import ./temperature { Wander }

pub data Warmth {
  // What the day would have had with no scripts, and the standard deviation of that. The second
  // takes some days to reach a new month's drift.
  free: F64,
  size: F64,

  // What scripts add in order to cancel `free`.
  calm: F64 = 0.0,

  // What they add of their own.
  lean: F64 = 0.0,
}

// What's left of the warmth that chance gave.
pub fn Warmth.by_chance(self) -> F64 { @free + @calm }

pub fn Warmth.degrees(self) -> F64 { @by_chance() + @lean }

// Returns the next day's warmth, in which a share of `lingering` is left of what scripts added.
pub fn Warmth.step(self, wander: Wander, lingering: F64, score: F64) -> Warmth {
  Warmth {
    free: wander.step(@free, score),
    size: wander.size_after(@size),
    calm: lingering * @calm,
    lean: lingering * @lean,
  }
}

// Measures a shift of the chance warmth in standard deviations. With no drift, there's none to
// shift.
pub fn Warmth.in_sizes(self, shift: F64) -> F64 {
  if @size == 0.0 { 0.0 } else { shift / @size }
}

// `calm` is in standard deviations, and `lean` is in degrees.
pub fn Warmth.shifted(self, calm: F64, lean: F64) -> Warmth {
  Warmth { ..self, calm: @calm + calm * @size, lean: @lean + lean }
}
