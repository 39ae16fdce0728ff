test "a fuse takes two callers, and a breaker three" {
  expect not is_enough(Policy {}, :fuse, 0, [])
  expect not is_enough(Policy {}, :fuse, 5, [1])
  expect is_enough(Policy {}, :fuse, 5, [1, 1])
  expect not is_enough(Policy {}, :breaker, 5, [1, 1])
  expect is_enough(Policy {}, :breaker, 5, [1, 1, 1])
}

test "a busy lateral doesn't count against its breaker" {
  expect not is_enough(Policy {}, :breaker, 90, [50, 1])
  expect is_enough(Policy {}, :breaker, 90, [50, 2])
}

test "a larger outage takes more callers" {
  expect is_enough(Policy {}, :breaker, 300, [1, 1, 1, 1])
  expect not is_enough(Policy {}, :breaker, 301, [1, 1, 1, 1])
  expect is_enough(Policy { customers_per_caller: 200 }, :breaker, 301, [1, 1, 1])
}
