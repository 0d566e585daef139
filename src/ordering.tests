fn above(high: Size, low: Size) -> Demand { Demand { highs: [high], lows: [low] } }

test "an order that's already right comes back as it is" {
  expect solve([above(0, 2), above(1, 3)], 4) == :ordered([0, 1, 2, 3])
  expect solve([], 0) == :ordered([])
}

test "a low layer sinks to just below its high one, and the rest keep their order" {
  expect solve([above(3, 1)], 5) == :ordered([0, 2, 3, 1, 4])
}

test "a second high layer can break what would be a circle" {
  expect solve([above(0, 1), above(1, 0)], 3) == :stuck([0, 1])
  either = Demand { highs: [1, 2], lows: [0] }
  expect solve([above(0, 1), either], 3) == :ordered([2, 0, 1])
}
