// How warmth, the range from low to high and brightness each go from day to day by chance.

// A quantity that keeps a share of yesterday's value and adds some noise, so that it stays near
// zero, with a standard deviation of `size`.
pub data Wander { size: F64, persistence: F64 }

// Returns today's value, for a `score` from the standard normal distribution.
pub fn Wander.step(self, yesterday: F64, score: F64) -> F64 {
  @persistence * yesterday + @size * (1.0 - @persistence * @persistence).sqrt() * score
}

// Returns the standard deviation of today's value, given that of yesterday's.
pub fn Wander.size_after(self, yesterday: F64) -> F64 {
  @step(yesterday, 0.0).hypot(@step(0.0, 1.0))
}

// Changes the value that `step` gave for today, to allow for reaching `target` in `days_ahead`.
// Paths that are steered each day are distributed like those that get there by chance.
pub fn Wander.steer(self, yesterday: F64, today: F64, target: F64, days_ahead: Int) -> F64 {
  expected = @persistence * yesterday
  memory = @persistence.powi(days_ahead)
  freedom = ((1.0 - memory * memory) / (1.0 - (memory * @persistence).powi(2))).sqrt()
  expected + @mean_shift(expected, target, days_ahead) + freedom * (today - expected)
}

// Returns how far that moves today's mean, which would otherwise be `expected`.
pub fn Wander.mean_shift(self, expected: F64, target: F64, days_ahead: Int) -> F64 {
  memory = @persistence.powi(days_ahead)
  gain = memory * (1.0 - @persistence * @persistence) / (1.0 - (memory * @persistence).powi(2))
  gain * (target - memory * expected)
}

// Returns the share of the variance of today's step that's settled by a target in `days_ahead`.
pub fn Wander.settled_share(self, days_ahead: Int) -> F64 {
  (memory, kept) = (@persistence.powi(days_ahead).powi(2), @persistence * @persistence)
  memory * (1.0 - kept) / (1.0 - memory * kept)
}

// How far chance alone takes a day from the usual, and the standard deviation of that. The second
// takes some days to reach a new month's size.
pub data Departure { value: F64, size: F64 }

// Returns a departure as it would be after a long time at one size.
pub fn Departure.settled(size: F64, score: F64) -> Departure {
  Departure { value: size * score, size }
}

// Returns the next day's.
pub fn Departure.step(self, wander: Wander, score: F64) -> Departure {
  Departure { value: wander.step(@value, score), size: wander.size_after(@size) }
}
