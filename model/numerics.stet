// The few numerical tools that the model needs.

import math { tau }

// Returns the share of a standard normal distribution that lies below `score`.
pub fn normal_share_below(score: F64) -> F64 { (-score / 2.0.sqrt()).erfc() / 2.0 }

// Returns how far a normal quantity goes past a limit on average, counting zero when it falls
// short. The limit is `distance` from its mean, which may be infinite, and `deviation` may be zero.
fn mean_overshoot(distance: F64, deviation: F64) -> F64 {
  if distance >= farthest_score * deviation { return 0.0 }
  score = distance / deviation
  deviation * (-score * score / 2.0).exp() / tau.sqrt() - distance * normal_share_below(-score)
}

// Scores beyond this are too rare to show in a mean.
pub const farthest_score = 8.0

// Returns the mean of a normal quantity that's stopped at `lowest` and `highest`.
pub fn clamped_mean(mean: F64, deviation: F64, lowest: F64, highest: F64) -> F64 {
  mean.clamp(lowest, highest)
    + mean_overshoot((mean - lowest).abs(), deviation)
    - mean_overshoot((mean - highest).abs(), deviation)
}

// Returns where a rising function reaches `target`, or the nearer end if it doesn't do so between
// `from` and `to`.
pub fn solve(target: F64, from: F64, to: F64, rising: fn(F64) -> F64) -> F64 {
  var below = from, above = to
  for _ in 0..50 {
    middle = (below + above) / 2.0
    if rising(middle) < target { below = middle } else { above = middle }
  }

  below
}

// About one day in 30,000 has a score above this.
pub const rarest_score = 4.0

// Undoes `normal_share_below`, but stops at `rarest_score` either way.
pub fn normal_score(share: F64) -> F64 {
  solve(share, -rarest_score, rarest_score, normal_share_below)
}

// The same, but fast enough for every day, and only for a share from 0.0001 to 0.9999. It starts
// from Tukey's estimate, and improves that by Newton's method.
pub fn quick_normal_score(share: F64) -> F64 {
  var score = 4.91 * (share.pow(0.14) - (1.0 - share).pow(0.14))
  for _ in 0..3 {
    score -= (normal_share_below(score) - share) * tau.sqrt() * (score * score / 2.0).exp()
  }

  score
}

// Returns as much of a change as both allow: the one that's nearer to zero, or none of it if they
// go opposite ways.
pub fn milder(one: F64, other: F64) -> F64 { one.clamp(min(other, 0.0), max(other, 0.0)) }

// No accepted figures or scripts take a day this far from its usual rain or temperature.
pub const wildest = 1e20

// Returns a random departure from the usual, or zero if it's NaN or beyond `wildest`. Such a value
// comes through logarithms and powers, which the prover can't bound. Tests check that none is ever
// replaced, and if one were, a game would get a dull day and not a panic.
pub fn tamed(departure: F64) -> F64 {
  claim -wildest <= result <= wildest
  claim if departure.abs() <= wildest { result == departure }

  if departure.abs() <= wildest { departure } else { 0.0 }
}

// Writes a number to one decimal place, and never as -0.0.
pub fn one_place(number: F64) -> Text {
  if number.abs() < 0.05 { "0.0" } else { number.to_fixed(1) }
}

// The same, to two places.
pub fn two_places(number: F64) -> Text {
  if number.abs() < 0.005 { "0.00" } else { number.to_fixed(2) }
}

// Writes an upper limit to four decimal places, so that a user who copies it is within the limit.
pub fn rounded_down(limit: F64) -> Text { ((limit * 1e4).floor() / 1e4).to_fixed(4) }
