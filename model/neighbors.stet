// Shares randomness among sites, so that the nearer two are, the more alike their weather is.

import random

// A position on a flat map, in kilometres from any origin.
pub data Place { east: F64 = 0.0, north: F64 = 0.0 }

// The distances, in kilometres, at which two sites share about a third (1/e) of their randomness.
pub data Reach { rain: F64 = 150.0, temperature: F64 = 600.0 }

pub spec fn Place.is_valid(self) -> Bool { @east.is_finite() and @north.is_finite() }

pub spec fn Reach.is_valid(self) -> Bool {
  0.0 < @rain < F64.infinity() and 0.0 < @temperature < F64.infinity()
}

// The random numbers for one kind of weather, at all of the sites.
pub type Field {
  // Row i has site i's correlation with each site up to itself. Scripts need them again each day.
  correlations: List<List<F64>>,

  // Row i says how much of each independent number, up to the i-th, goes into site i's. This is
  // the Cholesky factor of the sites' correlations.
  weights: List<List<F64>>,
}
  claim every i, row in @correlations { row.size == i + 1 }
  claim @weights.size == @correlations.size and every i, row in @weights { row.size == i + 1 }

// A site whose own share of the variance is below this is at the same place as an earlier one, and
// only rounding has left it any.
const no_variance = 1e-12

// The places must be finite, and the reach must be finite and positive.
pub fn Field.new(places: [Place], reach: F64) -> Field {
  claim result.site_count() == places.size

  correlations = List.filled_by(places.size, site => {
    List.filled_by(site + 1, other => places[site].correlation(places[other], reach))
  })

  var weights = List<List<F64>>()
  for site, shared in correlations {
    invariant weights.size == site and every i, row in weights { row.size == i + 1 }

    var row = List<F64>()
    for other, others_row in weights {
      unexplained = shared[other] - dot(row, others_row)
      row.push(if others_row[other] > 0.0 { unexplained / others_row[other] } else { 0.0 })
    }

    own_variance = 1.0 - dot(row, row)
    row.push(if own_variance > no_variance { own_variance.sqrt() } else { 0.0 })
    weights.push(row)
  }

  Field { correlations, weights }
}

// Multiplies `weights` by as many of `values`, and adds up the products.
fn dot(weights: [F64], values: [F64]) -> F64 {
  var total = 0.0
  for i, weight in weights { total += weight * values[i] }
  total
}

pub fn Field.site_count(self) -> Size { @weights.size }

pub fn Field.correlation(self, site: Int, other: Int) -> F64 {
  @correlations[max(site, other)][min(site, other)]
}

fn Place.correlation(self, other: Place, reach: F64) -> F64 {
  (-(@east - other.east).hypot(@north - other.north) / reach).exp()
}

// Returns a standard normal score for each site. Unless it is inlined, a lone site is 8% slower.
pub inline fn Field.draw(self, edit rng: random.Rng) -> List<F64> {
  independent = List.filled_by(@weights.size, _ => rng.normal())
  @weights.map(row => dot(row, independent))
}
