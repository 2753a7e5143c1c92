// What scripts add to one measure of the weather, such as its warmth. It builds before a script,
// fades after it, and has no randomness, so it's how far a day averages from the usual.
// README.md in this folder says how it fits with the rest.

import ../neighbors { Field }
import ../wander { Wander }
import ./envelope { Envelope }
import ./lead { Lead }
import ./pull { Pull }

// One site's lean. `nearness` is that of its nearest script.
pub type Lean { pub readonly shift: F64, nearness: F64, pub readonly envelope: Envelope }

pub fn Lean.new() -> Lean { Lean { shift: 0.0, nearness: 0.0, envelope: Envelope() } }

pub fn Lean.is_felt(self) -> Bool { @nearness > 0.0 }

// Returns the share of a day's usual scatter that its nearest script leaves to chance. It's for
// chance that goes through a curve, whose mean would move if it were calmed as warmth is.
pub fn Lean.freedom(self) -> F64 { (1.0 - @nearness * @nearness).sqrt() }

// Scripts are forgotten once they've faded to this share, and then cost no more time.
const forgotten = 1e-30

fn Lean.faded(self, lingering: F64) -> Lean {
  if @nearness < forgotten { return Lean() }
  Lean {
    shift: lingering * @shift,
    nearness: lingering * @nearness,
    envelope: @envelope.faded(lingering),
  }
}

// Says that `advance` would have nothing to do.
pub fn are_idle(leans: [Lean], leads: [Lead]) -> Bool {
  leads.is_empty() and not leans.any(lean => lean.is_felt())
}

// Moves each site's lean on to today. Each lead comes with its aim, of which `measure` picks one
// part. `lingering` gives the share of yesterday's lean that a site keeps.
pub fn advance<Aim: Plain>(
  edit leans: [Lean],
  aims: [(Lead, Aim)],
  measure: fn(Aim) -> F64,
  field: Field,
  lingering: fn(Int) -> F64,
) {
  proved require leans.size == field.site_count()
  proved require every aim in aims { 0 <= aim.0.site < leans.size }

  watch(edit leans, aims, measure, field, lingering)
  if aims.is_empty() { return }

  pulls = aims.map(((lead, aim)) => {
    (lead.site, leans[lead.site].pull(lingering(lead.site), measure(aim), lead.days_ahead))
  })

  // What's spread is each day's change. That can add up to more than any script has, at a site that
  // keeps more of it than theirs do, or that was nearer to them to begin with.
  for site, change in pull.spread(pulls, field) {
    edit lean = leans[site]
    lean.shift = lean.envelope.hold(lean.shift + change)
  }
}

// The same, but the leads add nothing to the shifts. That's enough to keep the envelopes.
pub fn watch<Aim: Plain>(
  edit leans: [Lean],
  aims: [(Lead, Aim)],
  measure: fn(Aim) -> F64,
  field: Field,
  lingering: fn(Int) -> F64,
) {
  proved require leans.size == field.site_count()
  proved require every aim in aims { 0 <= aim.0.site < leans.size }

  scripts = aims.map(((lead, aim)) => {
    (lead.site, measure(aim), lingering(lead.site).powi(lead.days_ahead))
  })

  for site in 0..leans.size {
    var lean = leans[site].faded(lingering(site))
    for (source, departure, memory) in scripts {
      lean.notice(departure, memory * field.correlation(site, source))
    }

    leans[site] = lean
  }
}

fn Lean.pull(self, lingering: F64, target: F64, days_ahead: Int) -> Pull {
  wander = Wander { size: 0.0, persistence: lingering }
  Pull {
    shift: wander.mean_shift(@shift, target, days_ahead),
    strength: wander.settled_share(days_ahead),
  }
}

fn Lean.notice(edit self, departure: F64, nearness: F64) {
  @nearness = max(@nearness, nearness)
  @envelope.include(departure, nearness)
}
