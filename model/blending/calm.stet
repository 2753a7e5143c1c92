// Cancels the warmth that chance gives the days around a script, so that a Lean can take its place.
// The two are kept apart, since a neighbor shares chance in proportion to its own drift, and a lean
// in degrees.

import ../wander { Departure, Wander }
import ./pull { Pull }

// `free` is what the day would have had with no scripts, and they add `calm` in order to cancel it.
pub data Calmed { free: Departure, calm: F64 = 0.0 }

// What's left of the departure that chance gave.
pub fn Calmed.by_chance(self) -> F64 { @free.value + @calm }

// Returns the next day's, in which a share of `lingering` is left of `calm`.
pub fn Calmed.step(self, wander: Wander, score: F64, lingering: F64) -> Calmed {
  Calmed { free: @free.step(wander, score), calm: lingering * @calm }
}

// Returns the pull on today's `calm` that leaves nothing to chance in `days_ahead`.
pub fn Calmed.pull(self, yesterday: Calmed, lingering: F64, days_ahead: Int) -> Pull {
  wander = Wander { size: @free.size, persistence: lingering }
  steered = wander.steer(yesterday.by_chance(), @by_chance(), 0.0, days_ahead)
  Pull { shift: @in_sizes(steered - @by_chance()), strength: wander.settled_share(days_ahead) }
}

// Measures a shift of what chance gave in standard deviations. With no drift, there's none to
// shift.
fn Calmed.in_sizes(self, shift: F64) -> F64 {
  if @free.size == 0.0 { 0.0 } else { shift / @free.size }
}

// Adds what the pulls come to at this site, which is in standard deviations.
pub fn Calmed.shifted(self, shift: F64) -> Calmed {
  Calmed { ..self, calm: @calm + shift * @free.size }
}
