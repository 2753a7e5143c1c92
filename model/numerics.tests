expect normal_share_below(0.0) == 0.5
expect normal_share_below(-1.959964).is_near(0.025, 1e-8)
expect solve(2.0, 0.0, 5.0, x => x * x).is_near(1.41421356237, 1e-10)
expect solve(99.0, 0.0, 5.0, x => x * x).is_near(5.0, 1e-10)
expect solve(-1.0, 0.0, 5.0, x => x * x) == 0.0
expect normal_score(0.975).is_near(1.959964, 1e-6)
expect normal_score(0.0) == -4.0
expect [-0.04, -0.06, 12.34].map(one_place) == ["0.0", "-0.1", "12.3"]
expect [-2.5, 1e20, F64.nan(), -F64.infinity()].map(tamed) == [-2.5, 1e20, 0.0, 0.0]

test "the quick score gives back its share, to a millionth" {
  for i in 1..10_000 {
    share = F64(i) / 10_000.0
    expect normal_share_below(quick_normal_score(share)).is_near(share, 1e-6)
  }
}

test "a clamped mean agrees with a sum over thin slices" {
  (mean, deviation) = (each(-9.0, 0.0, 1.0, 2.5), each(0.0, 0.5, 3.0))
  (lowest, highest) = (each(-F64.infinity(), -2.0, 1.0), each(1.0, F64.infinity()))
  var total = 0.0
  for i in -800..800 {
    share = normal_share_below(F64(i + 1) / 100.0) - normal_share_below(F64(i) / 100.0)
    total += share * (mean + deviation * (F64(i) + 0.5) / 100.0).clamp(lowest, highest)
  }

  expect clamped_mean(mean, deviation, lowest, highest).is_near(total, 1e-4)
}
