test "jobs are taken exactly up to the budget" {
  expect choose([5, 1, 3], 9) == [true, true, true]
  expect choose([5, 1, 3], 8) == [false, true, true]
  expect choose([5, 0, 3], 0) == [false, true, false]
  expect choose([], 0).is_empty()
}

test "the earlier of two jobs that tie is taken" {
  expect choose([4, 4, 4, 1], 9) == [true, true, false, true]
}

test "costs may add up to more than an Int holds" {
  most = Int.max_value()
  expect choose([most, most, most], 2 * i128(most)) == [true, true, false]
}

test "a job is taken if it fits along with all that come before it" (small: List<u8>, budget: u16) {
  costs = small.map(cost => Int(cost))
  for job, is_chosen in choose(costs, budget % 1000) {
    needed = costs[..=job].filter(cost => cost <= costs[job]).sum()
      + costs[job + 1..].filter(cost => cost < costs[job]).sum()
    expect is_chosen == (needed <= budget % 1000)
  }
}
