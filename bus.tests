test "a bus with room serves a core at its own rate" {
  expect speed(100, demand: each(100, 400), capacity: 400) == 100 * fractions_per_access
}

test "an overloaded bus is shared in proportion to demand" {
  expect speed(100, demand: 800, capacity: 400) == 50 * fractions_per_access
  expect speed(700, demand: 800, capacity: 400) == 350 * fractions_per_access
  expect speed(1 << 20, demand: 1 << 21, capacity: 1 << 20) == (1 << 19) * fractions_per_access
}

test "the cores get all that the bus can give, and no more" (rates: List<Rate>, capacity: Rate) {
  demand = rates.sum()
  served = rates.sum(rate => speed(rate, demand, capacity))
  available = min(demand, capacity) * fractions_per_access
  expect available - rates.size <= served <= available
}
