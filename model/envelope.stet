// Keeps track of the most unusual scripts around a site, which no day there may go beyond.

// A script is around a day that would feel this share of it, if it were the only one. One that's
// further off counts for less in proportion, so that a remote freak excuses no pile-up.
const near_enough = 0.25

// `nearness` is 1 at a script's own site and date, and falls with distance and with time.
type Felt { size: F64 = 0.0, nearness: F64 = 0.0 }

fn Felt.limit(self) -> F64 { @size * min(@nearness / near_enough, 1.0) }

fn Felt.keep_greater(edit self, other: Felt) {
  (own, offered) = (@limit(), other.limit())
  if offered > own or (offered == own and other.nearness > @nearness) { self = other }
}

// The scripts around one site that are furthest above the usual, and furthest below it.
pub type Envelope { above: Felt, below: Felt }

pub fn Envelope.new() -> Envelope { Envelope { above: Felt {}, below: Felt {} } }

// Returns the next day's, in which a share of `lingering` is left of each script.
pub fn Envelope.faded(self, lingering: F64) -> Envelope {
  Envelope {
    above: Felt { ..@above, nearness: lingering * @above.nearness },
    below: Felt { ..@below, nearness: lingering * @below.nearness },
  }
}

pub fn Envelope.include(edit self, departure: F64, nearness: F64) {
  edit side = if departure > 0.0 { @above } else { @below }
  side.keep_greater(Felt { size: departure.abs(), nearness })
}

// Stops a departure from the usual at that of the most unusual script in its direction. `unit` is
// what a script's departure of 1 comes to.
pub fn Envelope.hold(self, departure: F64, unit: F64 = 1.0) -> F64 {
  departure.clamp(-unit * @below.limit(), unit * @above.limit())
}
