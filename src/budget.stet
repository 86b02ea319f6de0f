// Picks which of many jobs to do, when there may not be time for them all.

pub spec fn total_chosen(costs: [Int], chosen: [Bool]) -> Int {
  range_list(0, chosen.size)
    .sum(job => if chosen.get(job) == true { costs.get(job) else 0 } else { 0 })
}

pub proof fn total_chosen_grows(costs: [Int], chosen: [Bool], job: Int) {
  require 0 <= job < chosen.size, chosen.size == costs.size

  claim total_chosen(costs, chosen[..job + 1])
    == total_chosen(costs, chosen[..job]) + if chosen[job] { costs[job] } else { 0 }
}

// The cost of all the jobs that each cost no more than `most`.
pub spec fn total_up_to(costs: [Int], most: Int) -> Int {
  costs.sum(cost => if cost <= most { cost } else { 0 })
}

// Returns whether to do each job. They're taken from the cheapest up, and in order if they tie, so
// a flood of costly jobs can't crowd out a cheap one.
pub fn choose(costs: [Int], budget: i128) -> List<Bool> {
  proved require budget >= 0, costs.all(cost => cost >= 0)

  claim never panics
  claim result.size == costs.size
  claim total_chosen(costs, result) <= budget
  claim every job, cost in costs { result[job] or total_up_to(costs, cost) > budget }

  var chosen = List.filled(costs.size, false), left = budget
  jobs = List.filled_by(costs.size, at => at).sorted_by(at => costs[at])
  spec rising = jobs.map(job => costs.get(job) else 0)
  prove is_permutation(jobs, range_list(0, costs.size))
  prove range_list(0, costs.size).map(job => costs.get(job) else 0) == costs
  for done, job in jobs {
    invariant 0 <= left and total_chosen(costs, chosen) <= budget - left
    invariant budget - left == rising[..done].sum()
    invariant every other in jobs[..done] { chosen[other] }

    if costs[job] > left {
      prove every other, cost in costs { chosen[other] or cost >= costs[job] }
      prove every cost in costs {
        if cost >= costs[job] { total_up_to(costs, cost) > budget }
      } by {
        first_are_counted(costs, rising, done + 1, cost)
      }

      break
    }

    left -= costs[job]
    chosen[job] = true
  }

  chosen
}

proof fn first_are_counted(costs: [Int], order: [Int], count: Int, most: Int) {
  require is_permutation(order, costs), every cost in costs { cost >= 0 }
  require 0 <= count <= order.size, every cost in order[..count] { cost <= most }

  claim order[..count].sum() <= total_up_to(costs, most)

  permutation_sum(order, costs, cost => if cost <= most { cost } else { 0 })
  prove order == order[..count] + order[count..]
}
