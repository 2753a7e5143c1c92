// How far a site's day is from the usual, such as how many degrees warmer. A script takes away what
// chance would have given, and puts its own departure in its place. Those are kept apart, since a
// neighbor shares the first in proportion to its own drift, and the second as it is.

import ./blending { Pull }
import ./temperature { Wander }

pub data Departure {
  // What the day would have had with no scripts, and the standard deviation of that. The second
  // takes some days to reach a new month's drift.
  free: F64,
  size: F64,

  // What scripts add in order to cancel `free`.
  calm: F64 = 0.0,

  // What they add of their own.
  lean: F64 = 0.0,
}

// What's left of the departure that chance gave.
fn Departure.by_chance(self) -> F64 { @free + @calm }

pub fn Departure.total(self) -> F64 { @by_chance() + @lean }

// Returns the next day's departure, in which a share of `lingering` is left of what scripts added.
pub fn Departure.step(self, wander: Wander, lingering: F64, score: F64) -> Departure {
  Departure {
    free: wander.step(@free, score),
    size: wander.size_after(@size),
    calm: lingering * @calm,
    lean: lingering * @lean,
  }
}

// Returns the pulls on today's `calm` and `lean` that lead to `target` in `days_ahead`.
pub fn Departure.pulls(
  self,
  yesterday: Departure,
  wander: Wander,
  target: F64,
  days_ahead: Int,
) -> (Pull, Pull) {
  calm = pull(wander, yesterday.by_chance(), @by_chance(), 0.0, days_ahead)
  lean = pull(wander, yesterday.lean, @lean, target, days_ahead)
  (Pull { ..calm, shift: @in_sizes(calm.shift) }, lean)
}

pub fn pull(wander: Wander, yesterday: F64, free: F64, target: F64, days_ahead: Int) -> Pull {
  Pull {
    shift: wander.steer(yesterday, free, target, days_ahead) - free,
    strength: wander.settled_share(days_ahead),
  }
}

// Measures a shift of what chance gave in standard deviations. With no drift, there's none to
// shift.
fn Departure.in_sizes(self, shift: F64) -> F64 {
  if @size == 0.0 { 0.0 } else { shift / @size }
}

// `calm` is in standard deviations, and `lean` is in the departure's own units.
pub fn Departure.shifted(self, calm: F64, lean: F64) -> Departure {
  Departure { ..self, calm: @calm + calm * @size, lean: @lean + lean }
}
