// The share of a script's warmth, or of its brightness, that a site keeps from one day to the next.
// That's the site's own persistence, unless a neighbor's is much lower. A script there has to add
// heat anew each day to keep up a heat wave, and it would pile up at a site that shared the heat
// but not its loss.

import ../figures { Figures }
import ../neighbors { Field }
import ../site { Site }

// Returns the share for each month.
pub fn of_warmth(sites: [Site], site: Int, field: Field) -> [F64; 12] {
  proved require 0 <= site < sites.size and sites.size == field.site_count()

  shares(sites, site, field, month => month.persistence)
}

// A neighbor with no sunshine has none to script, so it sets no limit.
pub fn of_brightness(sites: [Site], site: Int, field: Field) -> [F64; 12] {
  proved require 0 <= site < sites.size and sites.size == field.site_count()

  shares(sites, site, field, month => if month.sunshine is none {
    1.0
  } else {
    month.sunshine_persistence
  })
}

fn shares(sites: [Site], site: Int, field: Field, persistence: fn(Figures) -> F64) -> [F64; 12] {
  proved require 0 <= site < sites.size and sites.size == field.site_count()
  claim never panics

  var kept = [1.0; 12]
  for other, neighbor in sites {
    shared = field.correlation(site, other)
    for i, month in neighbor.climate.months {
      kept[i] = min(kept[i], 1.0 - shared * (1.0 - persistence(month)))
    }
  }

  kept
}
