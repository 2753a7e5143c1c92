// How far chance takes a site's day from the usual, such as how many degrees warmer. A script takes
// that away, and puts its own Lean in its place. Those are kept apart, since a neighbor shares the
// first in proportion to its own drift, and the second as it is.

import ./blending/pull { Pull }
import ./wander { Wander }

pub data Departure {
  // What the day would have had with no scripts, and the standard deviation of that. The second
  // takes some days to reach a new month's drift.
  free: F64,
  size: F64,

  // What scripts add in order to cancel `free`.
  calm: F64 = 0.0,
}

// What's left of the departure that chance gave.
pub fn Departure.by_chance(self) -> F64 { @free + @calm }

// Returns the next day's departure, in which a share of `lingering` is left of `calm`.
pub fn Departure.step(self, wander: Wander, score: F64, lingering: F64 = 0.0) -> Departure {
  Departure {
    free: wander.step(@free, score),
    size: wander.size_after(@size),
    calm: lingering * @calm,
  }
}

// Returns the pull on today's `calm` that leaves nothing to chance in `days_ahead`.
pub fn Departure.calming(self, yesterday: Departure, lingering: F64, days_ahead: Int) -> Pull {
  wander = Wander { size: @size, persistence: lingering }
  steered = wander.steer(yesterday.by_chance(), @by_chance(), 0.0, days_ahead)
  Pull { shift: @in_sizes(steered - @by_chance()), strength: wander.settled_share(days_ahead) }
}

// Measures a shift of what chance gave in standard deviations. With no drift, there's none to
// shift.
fn Departure.in_sizes(self, shift: F64) -> F64 {
  if @size == 0.0 { 0.0 } else { shift / @size }
}

// `calm` is in standard deviations.
pub fn Departure.calmed(self, calm: F64) -> Departure {
  Departure { ..self, calm: @calm + calm * @size }
}
