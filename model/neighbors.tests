type Step = Int where 0 <= it <= 3

// The small grid puts many sites at the same place, and the small scales put them barely apart.
test "the weights give every pair of sites its correlation" (grid: List<(Step, Step)>) {
  scale = each(1e-13, 1e-10, 1e-7, 40.0, 5e307)
  places = grid.map(((x, y)) => Place { east: scale * F64(x), north: scale * F64(y) })
  field = Field(places, 100.0)
  for site, row in field.weights {
    for other in 0..=site {
      expect dot(field.weights[other], row).is_near(field.correlation(site, other), 1e-9)
    }
  }
}

test "correlation falls to 1/e at the reach" {
  field = Field([Place {}, Place { east: 30.0, north: -40.0 }], 50.0)
  expect field.correlation(0, 1).is_near(0.367879, 1e-6)
  expect field.correlation(1, 1) == 1.0
}
