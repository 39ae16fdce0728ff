fn plain(callers_by_branch: [Size]) -> List<Tally> {
  callers_by_branch.map(people => Tally { people, weight: people })
}

fn with_neighbors(callers_by_branch: [Size]) -> List<Tally> {
  callers_by_branch.map(people => Tally { people, weight: 2 * people })
}

test "a fuse takes two callers, and a breaker three" {
  expect not is_enough(Policy {}, :fuse, 0, plain([]))
  expect not is_enough(Policy {}, :fuse, 5, plain([1]))
  expect is_enough(Policy {}, :fuse, 5, plain([1, 1]))
  expect not is_enough(Policy {}, :breaker, 5, plain([1, 1]))
  expect is_enough(Policy {}, :breaker, 5, plain([1, 1, 1]))
}

test "a busy lateral doesn't count against its breaker" {
  expect not is_enough(Policy {}, :breaker, 90, plain([50, 1]))
  expect is_enough(Policy {}, :breaker, 90, plain([50, 2]))
}

test "a larger outage takes more callers" {
  expect is_enough(Policy {}, :breaker, 300, plain([1, 1, 1, 1]))
  expect not is_enough(Policy {}, :breaker, 301, plain([1, 1, 1, 1]))
  expect is_enough(Policy { customers_per_caller: 200 }, :breaker, 301, plain([1, 1, 1]))
}

test "a caller who tells of their neighbors counts as two, in the busiest branch too" {
  expect is_enough(Policy {}, :fuse, 200, with_neighbors([1, 1]))
  expect not is_enough(Policy {}, :fuse, 201, with_neighbors([1, 1]))

  // The two who count as four are set aside, and not the three.
  expect is_enough(Policy {}, :breaker, 300, with_neighbors([2]) + plain([3]))
  expect not is_enough(Policy {}, :breaker, 301, with_neighbors([2]) + plain([3]))
}

test "a caller who tells of their neighbors is still one stray" {
  kind: Kind = each(:switch, :breaker)
  expect not is_enough(Policy {}, :fuse, 5, with_neighbors([1]))
  expect not is_enough(Policy {}, kind, 5, with_neighbors([1]) + plain([each(1, 2, 50)]))
  expect not is_enough(Policy {}, kind, 5, with_neighbors([1, 1]))
  expect is_enough(Policy {}, kind, 5, with_neighbors([1]) + plain([1, 1]))
}
