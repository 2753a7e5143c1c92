// Solves simultaneous linear equations, by Gaussian elimination.

// Returns the x for which each `targets[i]` is the sum over j of `coefficient(i, j) * x[j]`. The
// coefficients must be symmetric and positive definite, as covariances are.
pub fn solve(targets: [F64], coefficient: fn(Int, Int) -> F64) -> List<F64> {
  var rows = List.filled_by(targets.size, i => List.filled_by(i + 1, j => coefficient(i, j)))
  var x = copy targets
  for last in reverse 0..targets.size {
    pivot = copy rows[last]
    for i in 0..last {
      factor = pivot[i] / pivot[last]
      subtract(edit rows[i], factor, pivot[..i + 1])
      x[i] -= factor * x[last]
    }
  }

  for i, row in rows {
    for j in 0..i { x[i] -= row[j] * x[j] }
    x[i] /= row[i]
  }

  x
}

fn subtract(edit row: [F64], factor: F64, other: [F64]) {
  require other.size == row.size

  for j in 0..row.size { row[j] -= factor * other[j] }
}
