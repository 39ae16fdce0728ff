fn plain(callers_by_branch: [Size]) -> List<Tally> {
  callers_by_branch.map(people => Tally { people, weight: people })
}

fn with_neighbors(callers_by_branch: [Size]) -> List<Tally> {
  callers_by_branch.map(people => Tally { people, weight: 2 * people })
}

// Tests callers who are each on just one branch.
fn passes(policy: Policy, kind: Kind, customers: Size, branches: [Tally]) -> Bool {
  is_enough(policy, kind, customers, Evidence.of_branches(branches))
}

test "a fuse takes two callers, and a breaker three" {
  expect not passes(Policy {}, :fuse, 0, plain([]))
  expect not passes(Policy {}, :fuse, 5, plain([1]))
  expect passes(Policy {}, :fuse, 5, plain([1, 1]))
  expect not passes(Policy {}, :breaker, 5, plain([1, 1]))
  expect passes(Policy {}, :breaker, 5, plain([1, 1, 1]))
}

test "a busy lateral doesn't count against its breaker" {
  expect not passes(Policy {}, :breaker, 90, plain([50, 1]))
  expect passes(Policy {}, :breaker, 90, plain([50, 2]))
}

test "a larger outage takes more callers" {
  expect passes(Policy {}, :breaker, 300, plain([1, 1, 1, 1]))
  expect not passes(Policy {}, :breaker, 301, plain([1, 1, 1, 1]))
  expect passes(Policy { customers_per_caller: 200 }, :breaker, 301, plain([1, 1, 1]))
}

test "a caller who tells of their neighbors counts as two, in the busiest branch too" {
  expect passes(Policy {}, :fuse, 200, with_neighbors([1, 1]))
  expect not passes(Policy {}, :fuse, 201, with_neighbors([1, 1]))

  // The two who count as four are set aside, and not the three.
  expect passes(Policy {}, :breaker, 300, with_neighbors([2]) + plain([3]))
  expect not passes(Policy {}, :breaker, 301, with_neighbors([2]) + plain([3]))
}

test "a caller who tells of their neighbors is still one stray" {
  kind: Kind = each(:switch, :breaker)
  expect not passes(Policy {}, :fuse, 5, with_neighbors([1]))
  expect not passes(Policy {}, kind, 5, with_neighbors([1]) + plain([each(1, 2, 50)]))
  expect not passes(Policy {}, kind, 5, with_neighbors([1, 1]))
  expect passes(Policy {}, kind, 5, with_neighbors([1]) + plain([1, 1]))
}

test "smaller outages that overlap are each set aside from all the callers" {
  all = Tally { people: 4, weight: 4 }
  expect is_enough(Policy {}, :breaker, 5, Evidence { all, smaller_outages: plain([2, 2, 2]) })
  expect not is_enough(Policy {}, :breaker, 5, Evidence { all, smaller_outages: plain([2, 3, 2]) })
}
