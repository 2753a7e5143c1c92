// Keeps track of the most unusual scripts around a site, which no day there may go beyond.
// Lingering only keeps two sites in step, so this is what stops scripts at several from adding up.

// A script is around a day that would feel this share of it, if it were the only one. One that's
// further off counts for less in proportion, so that a remote freak excuses no pile-up.
const near_enough = 0.25

// `nearness` is 1 at a script's own site and date, and falls with distance and with time.
type Felt { size: F64 = 0.0, nearness: F64 = 0.0 }

fn Felt.limit(self) -> F64 { @size * min(@nearness / near_enough, 1.0) }

// Two of the scripts on one side of the usual: the one with the highest limit today, and the one
// that will have it once they're all far off.
type Side { highest: Felt = Felt {}, lasting: Felt = Felt {} }

fn Side.include(edit self, script: Felt) {
  if script.limit() > @highest.limit() { @highest = script }
  if script.size * script.nearness > @lasting.size * @lasting.nearness { @lasting = script }
}

fn Side.faded(self, lingering: F64) -> Side {
  var side = Side {}
  for script in [@lasting, @highest] {
    side.include(Felt { ..script, nearness: lingering * script.nearness })
  }

  side
}

// The scripts around one site that are furthest above the usual, and furthest below it.
pub type Envelope { above: Side, below: Side }

pub fn Envelope.new() -> Envelope { Envelope { above: Side {}, below: Side {} } }

// Returns the next day's, in which a share of `lingering` is left of each script.
pub fn Envelope.faded(self, lingering: F64) -> Envelope {
  Envelope { above: @above.faded(lingering), below: @below.faded(lingering) }
}

pub fn Envelope.include(edit self, departure: F64, nearness: F64) {
  edit side = if departure > 0.0 { @above } else { @below }
  side.include(Felt { size: departure.abs(), nearness })
}

// Stops a departure from the usual at that of the most unusual script in its direction. `unit` is
// what a script's departure of 1 comes to.
pub fn Envelope.hold(self, departure: F64, unit: F64 = 1.0) -> F64 {
  departure.clamp(-unit * @below.highest.limit(), unit * @above.highest.limit())
}
