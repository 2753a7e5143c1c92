test "the answer satisfies every equation" (points: List<(u8, i8)>) {
  targets = points.map(((_, target)) => F64(target))
  matrix = List.filled_by(points.size, i => List.filled_by(points.size, j => {
    if i == j { 1.5 } else { (-(F64(points[i].0) - F64(points[j].0)).abs() / 20.0).exp() }
  }))

  x = solve(targets, (i, j) => matrix[i][j])
  for i, row in matrix {
    expect List.filled_by(x.size, j => row[j] * x[j]).sum(term => term).is_near(targets[i], 1e-9)
  }
}
