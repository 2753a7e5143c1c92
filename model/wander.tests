import random

test "a wander has the size and the persistence that it was given" {
  wander = Wander { size: 3.0, persistence: 0.7 }
  var rng = random.new(1), value = 0.0, squares = 0.0, products = 0.0
  for _ in 0..100_000 {
    next = wander.step(value, rng.normal())
    squares += next * next
    products += next * value
    value = next
  }

  expect (squares / 100_000.0).sqrt().is_near(3.0, 0.05)
  expect (products / squares).is_near(0.7, 0.01)
}
