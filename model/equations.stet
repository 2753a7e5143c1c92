// Solves simultaneous linear equations, by Gaussian elimination.

// Returns the x for which each `targets[i]` is the sum over j of `coefficient(i, j) * x[j]`. The
// coefficients must be symmetric and positive definite, as covariances are.
pub fn solve(targets: [F64], coefficient: fn(Int, Int) -> F64) -> List<F64> {
  claim result.size == targets.size

  var rows = List.filled_by(targets.size, i => List.filled_by(i + 1, j => coefficient(i, j)))
  var x = copy targets
  for last in reverse 0..targets.size {
    invariant x.size == targets.size and is_triangle(rows, targets.size)

    pivot = copy rows[last]
    for i in 0..last {
      invariant x.size == targets.size and is_triangle(rows, targets.size)

      factor = pivot[i] / pivot[last]
      subtract(edit rows[i], factor, pivot[..i + 1])
      x[i] -= factor * x[last]
    }
  }

  for i, row in rows {
    for j in 0..i { x[i] -= row[j] * x[j] }
    x[i] /= row[i]
  }

  x
}

// By symmetry, only the coefficients up to the diagonal are needed.
spec fn is_triangle(rows: [List<F64>], size: Int) -> Bool {
  rows.size == size and every i, row in rows { row.size == i + 1 }
}

fn subtract(edit row: [F64], factor: F64, other: [F64]) {
  require other.size == row.size

  for j in 0..row.size { row[j] -= factor * other[j] }
}
