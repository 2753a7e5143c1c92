// Finds the scripts that today's weather leans toward.

import ../calendar { Date, last_date }
import ../day { Day }

// The weather starts to lean toward a scripted day this many days before it.
const lead_in_days = 14

// The scripted days that are still to come, by site and date.
pub type Scripts = Map<(Int, Date), Day>

// A site's next script, once its lead-in has begun. `days_ahead` is 0 if it's today.
pub data Lead { site: Int, scripted: Day, days_ahead: Int }

// Returns at most one lead for each site. A script that doesn't count hides no later one that does.
pub fn find(
  scripts: Scripts,
  today: Date,
  site_count: Size,
  counts: fn(Int, Day) -> Bool,
) -> List<Lead> {
  claim never panics
  claim every lead in result { 0 <= lead.site < site_count }

  var leads = List<Lead>()
  for site in 0..site_count {
    if upcoming(scripts, today, site, day => counts(site, day)) is some((scripted, days_ahead)) {
      leads.push(Lead { site, scripted, days_ahead })
    }
  }

  leads
}

// Returns a site's next script that `counts`, and how many days ahead it is, if its lead-in has
// begun.
fn upcoming(scripts: Scripts, today: Date, site: Int, counts: fn(Day) -> Bool) -> (Day, Int)? {
  var date = today
  for days_ahead in 0..=lead_in_days {
    if scripts.get((site, date)) is some(scripted) and counts(scripted) {
      return (scripted, days_ahead)
    }

    if date == last_date { break }
    date = date.next()
  }

  none
}
